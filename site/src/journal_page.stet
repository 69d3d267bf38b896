// Her journal, with the latest entry on top. It opens with the scribe's advice on how to play.
import ./game
import ./journal

pub view JournalPage() {
  live entries = journal.entries(game.land, game.expedition.journeys)

  <section class="journal" aria-label="Her journal" tabindex="0">
    <ol aria-live="polite">
      for i, entry in @entries.reversed() key @entries.size - i {
        <li class="mood-{entry.mood.name}"><b>"Day {entry.day}. "</b>{entry.text}</li>
      }
    </ol>
    <div class="advice">
      <p>
        <b>"Click a town to set out."</b> " Each road she travels puts its true length on the map."
      </p>
      <p>
        "A merchant who stretches one road stretches them all, and every tall tale breeds a monster in the sea."
      </p>
      <p>"Tall tales are about double the truth. Tick Doubt to halve a merchant’s days."</p>
      <p>"Towns that look alike are one town with two names. Visit both to merge them."</p>
    </div>
  </section>
}
