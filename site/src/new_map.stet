// Asks which map to start on. A map's number is all that's needed to play it again, or to share it.
import widgets/dialog
import ./game
import ./press { Press }
import ./session
import ./world { Seed }

pub view NewMap(asked_by: Press, on.close) {
  var number: Seed? = Seed.of(1 + Random.below(9999))

  fn start() {
    session.start(@number else return)
    on.close()
  }

  <dialog.Dialog aria-label="A new map" on.close={on.close()}>
    <StartOver
      asked_by={asked_by}
      can_start={@number is not none}
      on.start={start()}
      on.cancel={on.close()}
    >
      <h2>"A new map"</h2>
      <p>
        "Each number is a different country, with its own tales. She’s now on number {game.land.seed}. "
        "Enter that to try it again in fewer days, or give it to a friend."
      </p>
      <label>
        "Map number"
        <input inputmode="numeric" autofocus required value={edit @number}/> <small>
          "From 1 to 9999"
        </small>
      </label>
    </StartOver>
  </dialog.Dialog>
}

// A form that starts another game, and so forgets hers. `asked_by` is the press that opened it,
// which may be repeated before she has read the warning.
pub view StartOver(asked_by: Press, children: view(), on.start, on.cancel, can_start: Bool = true) {
  // This is none once she has typed or tabbed, since her next press can't then be a repeat.
  var last_press: Press? = asked_by

  <form
    on.submit={on.start()}
    on.input={@last_press = none}
    on.keydown={if event.key == "Tab" { @last_press = none }}
  >
    children()
    if game.is_under_way {
      <p class="warning">"Her {game.expedition.days_gone()} days on this map will be forgotten."</p>
    }
    <footer>
      <button type="button" on.click={on.cancel()}>"Cancel"</button>
      // Enter in a field clicks this too.
      <button
        class="primary"
        disabled={not can_start}
        on.click={
          latest = Press.of(event)
          if game.is_under_way and @last_press is some(last) and latest.repeats(last) {
            event.prevent_default()
            @last_press = latest
          }
        }
      >
        "Set out"
      </button>
    </footer>
  </form>
}
