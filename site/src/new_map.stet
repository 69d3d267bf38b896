// Asks which map to start on. A map's number is all that's needed to play it again, or to share it.
import widgets/dialog
import ./game
import ./world { Seed }

pub view NewMap(on.close) {
  var number: Seed? = Seed.of(1 + Random.below(9999))

  fn start() {
    game.start(@number else return)
    on.close()
  }

  <dialog.Dialog aria-label="A new map" on.close={on.close()}>
    <form on.submit={start()}>
      <h2>"A new map"</h2>
      <p>
        "Each number is a different country, with its own tales. She’s now on number {game.land.seed}. "
        "Enter that to try it again in fewer days, or give it to a friend."
      </p>
      <label>
        "Map number"
        <input inputmode="numeric" autofocus required value={edit @number}/> <small>
          "From 1 to 9999"
        </small>
      </label>
      <Forgetting/>
      <footer>
        <button type="button" on.click={on.close()}>"Cancel"</button>
        <button class="primary" disabled={@number is none}>"Set out"</button>
      </footer>
    </form>
  </dialog.Dialog>
}

pub view Forgetting() {
  if game.is_under_way {
    <p class="warning">"Her {game.expedition.days_gone()} days on this map will be forgotten."</p>
  }
}
