import ./drawing
import ./landscape
import ./parchment { InkedRoad, InkedTown, Sheet }
import ./world

var seed: world.Seed = 1
live land = world.generate(@seed)
live chart = @land.set_out().chart
live shown = drawing.draw(@land, landscape.survey(@land), @chart)

view Page() {
  <main>
    <h1>"The Hearsay Map"</h1>
    <svg viewBox="0 0 {drawing.width} {drawing.height}" role="img" aria-label="The map">
      <Sheet id="sheet" drawing={@shown}/>
      for i, road in @chart.roads key i {
        <InkedRoad road={road} curve={parchment.curve_of(i, @chart, @shown)}/>
      }
      for name, at in @shown.towns key name { <InkedTown land={@land} name={name} at={at}/> }
    </svg>
  </main>
}
