import test_tabs { css, wait }
import ./page_helpers {
  bronze_on_5, marked_town, open_game, open_saved, play_to_the_end, points_in, quick_win,
  silver_on_5, silver_on_57, slow_win, tallies, verdict, visit, whereabouts,
}
import ./geometry

with test_tabs

test "the game ends with the first and last maps side by side" {
  set_time_limit(180s)
  tab = open_game()
  first_coast = tab.attribute(css(".map .land"), "d")
  play_to_the_end(tab)
  expect tab.texts(css(".ending hgroup > *")) == [
    "The map is true",
    "In 128 days she traveled 16 of the 23 roads, caught 7 tall tales and merged 3 pairs of twins.",
  ]
  expect tab.texts(css("figcaption > *")) == [
    "The first map",
    "17 towns and 7 monsters. The average town is 2.8 days from its true place.",
    "The last map",
    "14 towns and 0 monsters. The average town is 0.0 days from its true place.",
  ]
  expect tab.attribute(css(".plate-first .land"), "d") == first_coast
  expect tab.count(css(".plate-first .monster")) == 7
    and tab.count(css(".plate-last .monster")) == 0
  expect tab.texts(css(".plate-last .alias")).sorted() == ["or Brannock", "or Kessock", "or Ulver"]

  // The real coast is everywhere within a day of the last map's, and far from the first's.
  tab.click("Trace the real coast over both")
  gaps = ["first", "last"].map(plate => {
    inked = points_in(tab, ".plate-{plate} .land", "d")
    real = points_in(tab, ".plate-{plate} .truth", "d")
    List.filled_by(real.size, i => geometry.distance(real[i], inked[i])).max() else 0.0
  })

  expect gaps[0] > 60.0 and gaps[1] < 27.0

  // She can go on traveling, and isn't sent back to the ending.
  tab.click("Back to the road")
  visit(tab, ["Galata"])
  expect whereabouts(tab)[0] == "Galata" and tallies(tab) == ["133", "7 of 7", "3 of 3"]

  // A finished game opens at its ending.
  tab.reload()
  expect tab.is_visible("The map is true")
}

test "the maps can be compared at any time, without giving the real coast away" {
  set_time_limit(120s)
  tab = open_game()
  tab.click("Compare maps")
  expect tab.texts(css(".summary")) == ["She hasn’t set out yet, so it’s all still hearsay."]
  expect tab.is_visible("She hasn’t traveled a road yet.")

  tab.click("Back to the road")
  visit(tab, ["Jorvale", "Yarrow", "Velm", "Yarrow"])
  tab.click("Compare maps")
  expect tab.texts(css(".ending hgroup > *")) == [
    "The map so far",
    "In 31 days she traveled 3 of the 23 roads, caught 1 tall tale and merged 0 pairs of twins.",
  ]
  expect tab.count(css("input[type=checkbox]")) == 0
  expect tab.texts(css(".ledger tbody td")).chunks(5).map(row => row.join(", ")) == [
    "Yarrow to Velm, Oda, 16, 8, 8",
    "Velm to Jorvale, Ilse, 6, 6, 0",
    "Jorvale to Yarrow, Bram, 9, 9, 0",
  ]

  tab.type("Replay her journeys", "2")
  expect tab.texts(css(".plate-last figcaption > *")) == [
    "The map on day 15",
    "17 towns and 7 monsters. The average town is 2.7 days from its true place.",
  ]
  expect tab.texts(css(".plate-last .traveled .days")) == ["6", "9"]
}

test "comparing in the middle of a route stops her at the next town, and takes that road in" {
  set_time_limit(120s)
  tab = open_game()
  tab.click("Travel to Ilmen")
  wait(1s)
  tab.click("Compare maps")
  wait(20s)
  expect tallies(tab)[0] == "6" and tab.texts(css(".plate-last h3")) == ["The last map"]
  expect tab.texts(css(".plate-last .traveled .days")) == ["6"]
}

test "a finished game keeps its score when she travels on, in any tab and after a reload" {
  set_time_limit(180s)
  score =
    "In 103 days she traveled 15 of the 23 roads, caught 7 tall tales and merged 3 pairs of twins."
  tab = open_saved(1, quick_win)
  other = open_game()
  expect tab.texts(css(".summary")) == [score]

  tab.click("Back to the road")
  for town in ["Ansk", "Korda", "Galata"] {
    tab.press_in("Travel to {town}", "enter")
    wait(5s)
  }

  tab.click("Compare maps")
  later = "{score} She has traveled 16 days since."
  expect tab.texts(css(".summary")) == [later] and other.texts(css(".summary")) == [later]

  tab.reload()
  expect tab.texts(css(".summary")) == [later]

  // All the rest takes in every journey.
  expect tallies(tab)[0] == "119" and tab.count(css(".ledger tbody tr")) == 16
  expect tab.count(css(".plate-last .traveled")) == 16 and tab.value("Replay her journeys") == "19"
}

test "the reckoning calls a merged town by one name, and the journal keeps the name of the day" {
  set_time_limit(120s)
  tab = open_saved(1, quick_win)
  roads = tab.texts(css(".ledger tbody td:first-child"))
  expect ["Farrow to Ulver", "Velm to Korda", "Korda to Ansk"].all(road => roads.has(road))
  expect not ["Corvo", "Kessock", "Brannock"].any(name => tab.has_text(css(".ledger"), name))

  tab.click("Back to the road")
  expect tab.has_text(css(".journal"), "Farrow to Corvo in 6 days")
}

test "on a phone each road of the reckoning has two lines with all five facts, and can be sorted" {
  set_time_limit(120s)
  tab = open_saved(1, quick_win)
  tab.resize(each(390, 320), 800)
  expect tab.bounding_box(css(".ledger")).height < 900.0
  expect not tab.overflows_horizontally(css("html"))
    and not tab.overflows_horizontally(css(".data-table"))

  cells = tab.bounding_boxes(css(".ledger tbody td"))
  expect cells.size == 15 * 5
  for row in cells.chunks(5) {
    expect row.all(cell => cell.y + cell.height < row[0].y + 45.0)
    for i, cell in row { expect not row[..i].any(other => other.overlaps(cell)) }
  }

  expect tab.texts(css(".ledger tbody td"))[..5] == ["Velm to Yarrow", "Oda", "16", "8", "8"]
  tab.type("Sort by", "Days traveled, descending")
  expect tab.texts(css(".ledger tbody td"))[..5] == ["Velm to Korda", "Bram", "9", "9", "0"]
}

test "the ending sets her score against the fewest days, and names her seal" {
  set_time_limit(120s)
  (seed, roads, sentence, metal) = each(
    (1, quick_win, "Nobody could have done it sooner.", "Gold"),
    (1, slow_win, "The shortest way takes 103 days, and she took 25 more.", "Bronze"),
    (1, slow_win + [7], "The shortest way takes 103 days, and she took 25 more.", "Bronze"),
    (57, silver_on_57, "The shortest way takes 67 days, and she took 1 more.", "Silver"),
    (5, silver_on_5, "The shortest way takes 100 days, and she took 10 more.", "Silver"),
    (5, bronze_on_5, "The shortest way takes 100 days, and she took 11 more.", "Bronze"),
  )
  expect verdict(open_saved(seed, roads)) == [sentence, "{metal} seal"]
}

test "until the map is true, comparing shows no seal, no shortest way and no lost days" {
  set_time_limit(120s)
  tab = open_saved(1, slow_win[..each(3, 19)])
  tab.click("Compare maps")
  expect tab.is_visible("The map so far")
  expect not ["seal", "shortest", "sooner", "lost"].any(word => tab.screen().contains(word))
}

test "the second map replays the shortest way, and watching changes nothing" {
  set_time_limit(120s)
  tab = open_saved(57, silver_on_57)
  (save, reckoning) = (tab.stored(:local, "expedition"), tab.texts(css(".ledger td")))
  expect tab.count(css(".stops")) == 0

  tab.click("The shortest way")
  expect tab.texts(css(".stops li")).join(" ")
    == "Norrow Hesper Norrow Farrow Yarrow Ravello Rushey Wendle Kessock Tamsk Eskel Sarn"

  tab.type("Replay the shortest way", "6")
  expect tab.texts(css(".plate-last h3")) == ["The map on day 42"]
    and marked_town(tab) == ["Rushey"]
  expect tab.texts(css(".stops [aria-current=step]")) == ["Rushey"]

  tab.type("Replay the shortest way", "11")
  expect tab.texts(css(".plate-last h3")) == ["The map on day 67"]
  expect tab.has_text(css(".plate-last figcaption"), "14 towns and 0 monsters.")

  expect tallies(tab)[0] == "68" and tab.texts(css(".ledger td")) == reckoning
  expect tab.stored(:local, "expedition") == save
  tab.reload()
  expect tallies(tab)[0] == "68"
}

test "each replay starts from its own end, and hers marks where she stood" {
  set_time_limit(120s)
  tab = open_saved(1, slow_win)
  expect marked_town(tab) == ["Korda"] and tab.count(css(".plate-first .token")) == 0
  tab.type("Replay her journeys", "3")
  expect marked_town(tab) == ["Thole"]

  tab.click("The shortest way")
  expect tab.value("Replay the shortest way") == "{tab.count(css(".stops li")) - 1}"
  expect tab.texts(css(".plate-last h3")) == ["The map on day 103"]
  tab.type("Replay the shortest way", "0")
  expect marked_town(tab) == ["Velm"]

  tab.click("Her journeys")
  expect tab.attribute("Replay her journeys", "aria-valuetext") == "Day 128, at Korda"
  expect tab.value("Replay her journeys") == "20" and tab.count(css(".stops")) == 0
  expect tab.texts(css(".plate-last h3")) == ["The last map"]
}

test "where ways tie, the shortest takes the lowest-numbered road" {
  set_time_limit(120s)
  tab = open_saved(1, slow_win)
  tab.click("The shortest way")

  // They tie at Velm, and twice at Farrow.
  expect tab.texts(css(".stops li")) == [
    "Velm", "Yarrow", "Ilmen", "Sarn", "Ulver", "Thole", "Farrow", "Korda", "Farrow", "Durazzo",
    "Ansk", "Farrow", "Corvo", "Velm", "Kessock", "Brannock", "Dunmarrow",
  ]
}
