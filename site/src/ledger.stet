// Each road that she has traveled, with what was said of it and what she found.
import fields
import extra/data_table
import ./game
import ./lore { Merchant }

pub data Line { road: Text, teller: Text, rumored: Int, traveled: Int, stretch: Int }
pub Line is fields.Fields

live lines = game.expedition.journeys.filter(journey => journey.is_first_time).map(journey => {
  tale = game.land.roads[journey.road]

  // A town may have merged into another since her journey.
  ends = [journey.from, journey.to].map(name => game.land.name_on(game.expedition.chart, name))
  Line {
    road: ends.join(" to "),
    teller: Merchant.all[tale.teller].title,
    rumored: tale.rumor.days,
    traveled: journey.days,
    stretch: tale.rumor.days - journey.days,
  }
})

pub view Ledger() {
  live columns = [
    data_table.column("road", "Road"),
    data_table.column("teller", "Told by"),
    data_table.column("rumored", "Days rumored", numeric: true),
    data_table.column("traveled", "Days traveled", numeric: true),
    data_table.column("stretch", "Days invented", numeric: true),
  ]
  live table =
    data_table.table(@lines, line => line.road, @columns, default_sort: "-stretch", is_paged: false)

  <section class="ledger">
    <h3>"The reckoning"</h3>
    <data_table.Table table={@table} label="The reckoning" empty="She hasn’t traveled a road yet."/>
  </section>
}
