// The merchants whose tales the map was drawn from, what she has learned of each, and whether she
// doubts them.
import ./chart { Standing }
import ./game
import ./lore { Merchant }
import ./session
import ./walking

// The merchant whose button is down.
pub var pressed: Int? = none

table verdict(standing: Standing) -> Str {
  :untried     => "untried"
  :truthful    => "truthful"
  :exaggerates => "exaggerates!"
}

// `hovered` is the one who's under the pointer.
pub view Merchants(edit hovered: Int?) {
  <ul class="merchants" aria-label="The merchants">
    for teller, merchant in Merchant.all key teller {
      standing = game.expedition.chart.standing(teller)
      tales = game.expedition.chart.roads.filter(road => road.teller == teller)
      <li>
        <button
          class="plain is-{standing.name}"
          aria-label="Show the roads of {merchant.title}, {verdict(standing)}"
          aria-pressed={@pressed == teller}
          on.click={@pressed = if @pressed == teller { none } else { teller }}
          on.pointerenter={if not event.touch { @hovered = teller }}
          on.pointerleave={@hovered = none}
        >
          <span class="seal">{merchant.title.first_bytes(1)}</span>
          <span class="who">
            <strong>{merchant.title}</strong> " " <em>{verdict(standing)}</em>
          </span>
          <small>"{tales.count(road => road.is_traveled())} of {tales.size} traveled"</small>
        </button>
        <label class="doubt">
          <input
            type="checkbox"
            aria-label="Doubt {merchant.title}"
            checked={game.doubts.has(teller)}
            disabled={walking.is_traveling}
            on.change={session.set_doubt(teller, checked)}
          />
          "Doubt"
        </label>
      </li>
    }
  </ul>
}
