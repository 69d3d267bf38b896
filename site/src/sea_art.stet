// The things that the scribe draws in the sea. Each is about 100 units wide, round the origin.

pub view MonsterArt(kind: Int) {
  <g class="beast">
    match kind % 3 {
      0 => <Serpent/>
      1 => <Whale/>
      else => <Kraken/>
    }
    <path
      class="wash"
      d="M-50 17q5 4 10 0q5 4 10 0q5 4 10 0q5 4 10 0q5 4 10 0q5 4 10 0q5 4 10 0q5 4 10 0q5 4 10 0q5 4 10 0M-28 24q4 3 8 0q4 3 8 0M10 25q4 3 8 0q4 3 8 0"
    />
  </g>
}

// A limb is a thick line, which is drawn in ink and then more thinly in color.
view Limb(path: Str) {
  <path class="limb-ink" d={path}/>
  <path class="limb" d={path}/>
}

view Serpent() {
  live coils = "M-25 18C-14 2-16-14-28-16M-8 18C-9-6 13-6 12 18M22 18C21 2 37 2 36 18"

  <g class="serpent">
    <path class="spines" d={@coils}/>
    <Limb path={@coils}/>
    <path class="scales" d={@coils}/>
    <path
      class="fin"
      d="M43 18Q42 8 45 2L40-6 48-2 54-9 52 2Q48 8 48 18ZM-25-21L-17-29-19-20-13-22-21-14Z"
    />
    <path class="tongue" d="M-36-13Q-46-10-50-12L-54-15M-50-12L-55-10"/>
    <path
      class="hide"
      d="M-22-17Q-25-26-34-23L-47-21Q-49-17-44-16L-34-14-43-8Q-36-6-28-10Q-22-11-22-17Z"
    />
    <circle class="eye" cx="-32" cy="-19" r="2.2"/>
    <circle class="pupil" cx="-32.5" cy="-19" r="1"/>
  </g>
}

view Whale() {
  <g class="whale">
    <path class="spout" d="M-20-14C-20-30-32-32-36-24M-19-14C-18-32-6-32-3-24M-19.5-16V-32"/>
    <path
      class="fin"
      d="M34-6Q26-10 24-21Q33-19 37-13Q41-21 50-21Q48-10 40-6ZM-6-11L1-17 2-8 9-12 9-3 15-5 13 3Z"
    />
    <path
      class="hide"
      d="M-40 18L-45 9-26 7-46-2Q-40-15-20-14Q0-13 14 3Q30 14 34-7H40Q43 12 28 18Z"
    />
    <path class="teeth" d="M-44-1l1 5 3-3 1 4 3-2 1 3 3-1M-43 9l2-3 2 2.5 2-3 2 2.5"/>
    <path class="fin" d="M-12 6Q0 4 5 15Q-7 16-12 6Z"/>
    <path class="hatch" d="M-10-8q3 3 0 6M-4-6q3 3 0 6M2-3q3 3 0 6M10 4q3 3 0 6M17 8q3 3 0 6"/>
    <circle class="eye" cx="-25" cy="-4" r="3.2"/>
    <circle class="pupil" cx="-26" cy="-4" r="1.4"/>
  </g>
}

view Kraken() {
  live arms = "M-20 18C-16 2-32-6-28-18C-25-26-15-22-19-16M-33 18C-32 8-48 8-46-3C-45-9-37-8-39-3"
    + "M20 18C18 4 34 0 29-14C26-22 17-18 21-13M33 18C35 10 47 12 47 1C47-5 39-5 41 0"

  <g class="kraken">
    <Limb path={@arms}/>
    <path class="scales" d={@arms}/>
    <path class="hide" d="M-13 18Q-8 8-12-2C-19-26 19-26 12-2Q8 8 13 18Z"/>
    <path class="hatch" d="M-9 2l7 3M9 2l-7 3M4-16q5 2 5 8M-4 18v-4M4 18v-4"/>
    for x in [-5, 5] {
      <circle class="eye" cx={x} cy="7.5" r="3"/>
      <circle class="pupil" cx={x} cy="7.5" r="1.3"/>
    }
  </g>
}

pub view CompassRose() {
  <g class="rose">
    <circle r="23"/>
    <circle r="19.5"/>
    for degrees in [45, 135, 225, 315, 0, 90, 180, 270] {
      <g transform="rotate({degrees}) scale({if degrees % 90 == 0 { 1.0 } else { 0.68 }})">
        <path class="lit" d="M0 0L-5-5 0-31Z"/>
        <path class="shaded" class.north={degrees == 0} d="M0 0L5-5 0-31Z"/>
      </g>
    }
    <text y="-34">"N"</text>
  </g>
}

pub view ScaleBar(day_length: F64) {
  <g class="scale-bar">
    for day in 0..4 {
      <rect
        class={if day % 2 == 0 { "shaded" } else { "lit" }}
        x={(F64(day - 2) * day_length).to_fixed(1)}
        width={day_length.to_fixed(1)}
        height="5"
      />
    }
    <text y="-7">"Four days’ travel"</text>
  </g>
}
