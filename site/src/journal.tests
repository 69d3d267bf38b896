test "the journal gives each journey's true days, and calls a tale out only once" {
  land = world.generate(1)
  var expedition = land.set_out()
  for road in [20, 20, 5, 2, 19] { expect expedition.travel(road) }
  expect entries(land, expedition.journeys)
      .map(entry => "{entry.day} {entry.mood.name}: {entry.text}")
    == [
      "6 tall_tale: Velm to Corvo in 6 days. Oda the salt carrier swore it was 11! A monster slinks off the map.",
      "12 plain: Corvo to Velm in 6 days, by a road that I know.",
      "19 plain: Velm to Farrow in 7 days, just as Yusra the spice dealer said.",
      "26 tall_tale: Farrow to Thole in 7 days. Oda the salt carrier swore it was 11! Something large leaves the sea in a sulk.",
      "31 plain: Thole to Ulver in 5 days, just as Piet the tinker said.",
      "31 twins: I know that gold watchtower! Ulver is only Corvo by another name.",
    ]
}
