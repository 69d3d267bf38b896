// Lists the maps that she has made true, and offers each to be played again.
import widgets/dialog
import ./atlas { Entry }
import ./game
import ./new_map { StartOver }
import ./press { Press }
import ./seal
import ./session
import ./shelf
import ./sketch
import ./wax_seal { WaxSeal }
import ./world { Seed }

pub view AtlasPage(on.close) {
  var asking_about: (Seed, Press)? = none
  live entries = shelf.atlas.by_number()

  fn start(seed: Seed) {
    session.start(seed)
    on.close()
  }

  fn play_again(seed: Seed, asked_by: Press) {
    if game.is_under_way { @asking_about = (seed, asked_by) } else { start(seed) }
  }

  <dialog.Dialog class="atlas" aria-label="Her atlas" on.close={on.close()}>
    <header>
      <h2>"Her atlas"</h2>
      <button on.click={on.close()}>"Close"</button>
    </header>
    if not shelf.is_stored {
      <p class="warning">
        "This browser won’t store her latest best, so it may not outlast this page."
      </p>
    }
    if @entries.is_empty() {
      <p>"The atlas is empty. Travel until a map is true, and it will be entered here."</p>
    } else {
      <ol>
        for entry in @entries key entry.seed {
          <Leaf entry={entry} on.play={play_again(entry.seed, value)}/>
        }
      </ol>
    }
  </dialog.Dialog>
  if @asking_about is some((seed, asked_by)) {
    <dialog.AlertDialog aria-label="Give up this game?" on.close={@asking_about = none}>
      <StartOver asked_by={asked_by} on.start={start(seed)} on.cancel={@asking_about = none}>
        <h2>"Give up this game?"</h2>
      </StartOver>
    </dialog.AlertDialog>
  }
}

view Leaf(entry: Entry, on.play: Press) {
  <li>
    <svg viewBox="0 0 {sketch.width} {sketch.height}" role="img" aria-label="Its true coast">
      <path d={entry.coast}/>
    </svg>
    <div>
      <h3 id="map-{entry.seed}">"Map {entry.seed}"</h3>
      <p>"Her best " <b>"{entry.best}"</b></p>
      <p>"Fewest possible " <b>"{entry.fewest}"</b></p>
    </div>
    <WaxSeal seal={seal.award(entry.best, entry.fewest)}/>
    <button aria-describedby="map-{entry.seed}" on.click={on.play(Press.of(event))}>
      "Play again"
    </button>
  </li>
}
