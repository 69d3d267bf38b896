import ./atlas_page { AtlasPage }
import ./comparison
import ./ending { Ending }
import ./game
import ./journal_page { JournalPage }
import ./live_map { LiveMap }
import ./map_frame { MapFrame }
import ./merchants { Merchants }
import ./new_map { NewMap }
import ./porthole { Porthole }
import ./press { Press }
import ./roads_out { RoadsOut, Whereabouts }
import ./shelf

view Page() {
  // While she's choosing a map, this is the press that asked for one.
  var asked_for_map: Press? = none
  var is_reading_atlas = false

  <div class="desk" class.playing={not comparison.is_open}>
    <header>
      <hgroup>
        <h1>"The Hearsay Map"</h1>
        <p>"Some of the merchants exaggerated. Travel their roads until the map is true."</p>
      </hgroup>
      <div class="progress"><Tallies/><Targets/></div>
      <nav>
        <button on.click={if comparison.is_open { comparison.close() } else { comparison.open() }}>
          if comparison.is_open { "Back to the road" } else { "Compare maps" }
        </button>
        <button on.click={@is_reading_atlas = true}>"Atlas"</button>
        <button
          class.primary={game.expedition.is_map_true()}
          on.click={@asked_for_map = Press.of(event)}
        >
          "New map"
        </button>
      </nav>
    </header>
    if comparison.is_open { <Ending key={game.land.seed}/> } else { <Table key={game.land.seed}/> }
    if @asked_for_map is some(asked_by) {
      <NewMap asked_by={asked_by} on.close={@asked_for_map = none}/>
    }
    if @is_reading_atlas { <AtlasPage on.close={@is_reading_atlas = false}/> }
  </div>
}

view Table() {
  // This goes when the table does, since the pointer's leaving can't be heard after that.
  var hovered_merchant: Int? = none
  live picked: Int? = if @hovered_merchant is none { merchants.pressed } else { @hovered_merchant }

  <main class="table">
    <div class="parchment">
      <MapFrame><LiveMap picked={@picked}/></MapFrame>
    </div>
    <aside>
      <Porthole/>
      <Whereabouts/>
      <RoadsOut/>
      <JournalPage/>
    </aside>
    <Merchants hovered={edit @hovered_merchant}/>
  </main>
}

view Tallies() {
  live tales = game.expedition.tall_tales()
  live towns = game.expedition.doubled_towns()

  <dl class="tallies">
    <div><dt>"Days gone"</dt><dd>"{game.expedition.days_gone()}"</dd></div>
    <div><dt>"Tall tales caught"</dt><dd>"{@tales.found} of {@tales.total}"</dd></div>
    <div><dt>"Twin towns merged"</dt><dd>"{@towns.found} of {@towns.total}"</dd></div>
  </dl>
}

view Targets() {
  <dl class="targets">
    <div><dt>"Map"</dt><dd>"{game.land.seed}"</dd></div>
    <div><dt>"Fewest possible"</dt><dd>"{game.fewest_days}"</dd></div>
    if shelf.atlas.best(game.land.seed) is some(best) {
      <div><dt>"Her best"</dt><dd>"{best}"</dd></div>
    }
  </dl>
}
