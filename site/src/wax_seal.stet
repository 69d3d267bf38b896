import ./seal { Seal }

// It's as large as the text round it.
pub view WaxSeal(seal: Seal) {
  <span class="wax-seal is-{seal.name}">
    <svg viewBox="-20 -20 40 40" aria-hidden="true">
      <path
        class="wax"
        d="M0-18Q8-21 12-14Q20-11 18-2Q21 7 14 12Q11 20 1 18Q-8 21-13 13Q-20 9-18 0Q-21-9-13-13Q-9-20 0-18"
      />
      <circle r="13"/>
      <path class="star" d="M0-11L2.4-2.4 11 0 2.4 2.4 0 11-2.4 2.4-11 0-2.4-2.4Z"/>
    </svg>
    "{seal.title} seal"
  </span>
}
