import test_tabs { css, open_blank_tab, wait }
import ./helpers { hunt }
import ./page_helpers {
  doubted, names_of, open_game, open_saved, roads_out, shown_days, start_map, store_save, tallies,
  town_at, visit, whereabouts,
}
import ./world { Seed }

with test_tabs

fn winning_roads(seed: Seed) -> List<Int> { hunt(world.generate(seed), 0).roads_taken() }

test "a reload keeps her journeys, apart from one that she hadn't finished" {
  tab = open_game()
  visit(tab, ["Yarrow"])
  yarrow = town_at(tab, "Yarrow")
  tab.click("Travel to Ilmen")
  wait(0.5s)
  tab.reload()
  expect whereabouts(tab)[0] == "Yarrow" and tallies(tab) == ["8", "1 of 7", "0 of 3"]
  expect town_at(tab, "Yarrow") == yarrow
}

test "two tabs that set out at once agree on the journey that ended first" {
  (first, second) = (open_game(), open_game())
  first.click("Travel to Kessock")
  second.click("Travel to Jorvale")
  wait(20s)
  for tab in [first, second] {
    expect whereabouts(tab)[0] == "Jorvale" and tallies(tab)[0] == "6"
  }

  first.click("Travel to Ilmen")
  wait(1s)
  start_map(second, "2")
  wait(20s)
  expect first.texts(css(".town .name")) == names_of(2) and tallies(first)[0] == "0"
}

test "a game that's finished in one tab ends in the other too" {
  set_time_limit(120s)
  land = world.generate(1)
  played = hunt(land, 0)
  last = played.journeys[played.journeys.size - 1]
  first = open_saved(1, played.roads_taken()[..played.journeys.size - 1])
  second = open_game()
  first.press_in("Travel to {land.names[last.to].text}", "enter")
  wait(10s)
  expect first.is_visible("The map is true") and second.is_visible("The map is true")
}

test "a tab that hears of a save shows just what it would after a reload" {
  set_time_limit(120s)
  whole_game = winning_roads(1)
  tab = open_saved(1, whole_game[..each(3, whole_game.size)])
  seed: Seed = each(1, 2)
  roads = winning_roads(seed)
  store_save(tab, seed, roads[..each(0, 5, roads.size)])
  wait(5s)
  before_reload = tab.screen()
  tab.reload()
  expect before_reload == tab.screen()
}

test "a damaged save is played as far as it makes sense" {
  (text, days) =
    each((`{"seed":1,"roads":[6,99,9]}`, 6), (`{"seed":0,"roads":[6]}`, 0), ("nonsense", 0))
  tab = open_blank_tab()
  tab.store(:local, "expedition", text)
  tab.visit("/")
  expect tallies(tab)[0] == "{days}"
}

test "she can travel though nothing can be saved" {
  tab = open_game()
  tab.set_storage_full(true)
  visit(tab, ["Jorvale", "Galata"])
  expect tallies(tab)[0] == "15"
}

test "a doubt lasts through a journey, a reload and another tab, and not into a new game" {
  set_time_limit(120s)
  tab = open_game()
  tab.click("Doubt Cosimo")
  wait(0.5s)
  tab.press_in("Travel to Farrow", "enter")
  wait(0.5s)
  expect whereabouts(tab)[0] == "Bound for Farrow" and tab.is_disabled("Doubt Oda")
  wait(8s)
  expect tallies(tab)[0] == "7" and doubted(tab) == ["Cosimo"]
  expect roads_out(tab).has("Ansk: 6 days, not Cosimo’s 11")
  expect roads_out(tab).has("Thole: 11 days, says Oda")

  (screen, ansk) = (tab.screen(), town_at(tab, "Ansk"))
  tab.reload()
  second = open_game()
  for other in [tab, second] {
    expect other.screen() == screen and town_at(other, "Ansk") == ansk
    expect doubted(other) == ["Cosimo"]
  }

  tab.click("Compare maps")
  expect tab.texts(css(".roads > :nth-child(15) .days")) == ["11", "11"]
  start_map(tab, "1")
  wait(3s)
  for other in [tab, second] {
    expect doubted(other) == [] and shown_days(other)[14] == "11"
  }
}

test "a doubt is saved as soon as it's ticked or cleared, and other tabs follow" {
  set_time_limit(120s)
  (tab, second) = (open_game(), open_game())
  for (name, ticked) in [("Oda", "Oda"), ("Piet", "Oda Piet"), ("Oda", "Piet")] {
    tab.click("Doubt {name}")
    tab.reload()
    wait(3s)
    expect doubted(tab).join(" ") == ticked and doubted(second) == doubted(tab)
    expect shown_days(second) == shown_days(tab)
    expect town_at(second, "Yarrow") == town_at(tab, "Yarrow")
  }
}

test "a doubt from another tab doesn't stop her journey, and both tabs end with both" {
  set_time_limit(120s)
  (walker, doubter) = (open_game(), open_game())
  walker.click("Travel to Galata")

  // She's on her first road, at its end while the map bends, or on her second.
  wait(each(1s, 4.5s, 6s))
  doubter.click("Doubt Oda")
  wait(20s)
  for tab in [walker, doubter] {
    expect whereabouts(tab)[0] == "Galata" and tallies(tab)[0] == "14" and doubted(tab) == ["Oda"]
  }

  expect town_at(walker, "Yarrow") == town_at(doubter, "Yarrow")
}

test "a doubt from another tab doesn't close the comparison" {
  (reader, doubter) = (open_game(), open_game())
  reader.click("Compare maps")
  doubter.click("Doubt Oda")
  wait(3s)
  reader.click("Back to the road")
  expect doubted(reader) == ["Oda"]
}

test "a saved doubt of no merchant is passed over, and she can doubt though nothing can be saved" {
  tab = open_blank_tab()
  store_save(tab, 1, [6], doubts: [5, 99, -1, 5])
  tab.visit("/")
  expect tallies(tab)[0] == "6" and doubted(tab) == ["Cosimo"]
  tab.set_storage_full(true)
  for name in ["Cosimo", "Oda"] { tab.click("Doubt {name}") }
  expect doubted(tab) == ["Oda"]
}
