// The journeys on which she lost days, each of which can be shown on the second map.
import ./game
import ./shortest { Loss }

fn trip(from: Int, to: Int) -> Text { "{game.land.names[from].text} to {game.land.names[to].text}" }

fn what_she_did(loss: Loss) -> Text {
  "she took {trip(loss.from, loss.to)}, and lost {loss.days.with_noun("day", "days")}."
}

fn what_was_better(loss: Loss) -> Text { "{trip(loss.from, loss.better_to)} would have lost none." }

pub view LostDays(losses: [Loss], picked: Loss?, on.pick: Loss) {
  <section class="lost-days">
    <h3>"Where the days went"</h3>
    <ol>
      for loss in losses key loss.journey {
        <li>
          <button class="plain" aria-current={picked == loss} on.click={on.pick(loss)}>
            "On day {loss.day} {what_she_did(loss)} {what_was_better(loss)}"
          </button>
        </li>
      }
    </ol>
  </section>
}

// Says which is which of the two roads that are picked out.
pub view Legend(loss: Loss) {
  <ul class="legend">
    <li class="taken">"She took {trip(loss.from, loss.to)}."</li>
    <li class="better">{what_was_better(loss)}</li>
  </ul>
}
