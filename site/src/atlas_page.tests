import json
import test_tabs { BrowserTab, css, in_row, open_blank_tab, wait }
import ./landscape
import ./page_helpers {
  open_game, open_saved, quick_win, reach, silver_on_5, silver_on_57, slow_win, store_save, tallies,
  targets, verdict, whereabouts,
}

with test_tabs

// Opens the atlas, reads it and closes it.
fn entries(tab: BrowserTab) -> List<Text> {
  tab.click("Atlas")
  found = tab.texts(css(".atlas li")).map(text => text.replace(" Play again", ""))
  tab.click("Close")
  found
}

fn play_again(tab: BrowserTab, seed: Int) {
  tab.click("Atlas")
  tab.click(in_row("Map {seed}", "Play again"))
}

const map_5 = "Map 5 Her best 110 Fewest possible 100 Silver seal"
const map_57 = "Map 57 Her best 68 Fewest possible 67 Silver seal"
const six_days = "Her 6 days on this map will be forgotten."

test "an empty atlas says how to fill it" {
  set_time_limit(120s)
  tab = open_saved(1, [20, 17, 2])
  expect entries(tab) == []
  tab.click("Atlas")
  expect tab.has_text(css(".atlas"), "Travel until a map is true, and it will be entered here.")
}

test "an older finished save can be played again, and only a better game changes its entry" {
  set_time_limit(180s)
  tab = open_saved(1, slow_win + [7])
  expect entries(tab) == ["Map 1 Her best 128 Fewest possible 103 Bronze seal"]
  play_again(tab, 1)
  expect tab.count(css("dialog")) == 0 and whereabouts(tab)[0] == "Velm"
  expect tallies(tab)[0] == "0" and targets(tab)[2] == "Her best 128"

  for (roads, last_town, metal) in [
    (quick_win, "Dunmarrow", "Gold"),
    (slow_win, "Kessock", "Bronze"),
  ] {
    store_save(tab, 1, roads[..roads.size - 1])
    reach(tab, last_town)
    wait(4s)
    expect verdict(tab)[1] == "{metal} seal"
    expect entries(tab) == ["Map 1 Her best 103 Fewest possible 103 Gold seal"]
  }
}

test "two tabs fill one atlas, and playing again asks before it forgets a game" {
  set_time_limit(180s)
  (first, second) = (open_saved(57, silver_on_57[..10]), open_game())
  reach(first, "Rushey")
  store_save(second, 5, silver_on_5[..15])
  reach(second, "Brannock")
  for tab in [first, second] {
    expect entries(tab) == [map_5, map_57]
    tab.reload()
    expect entries(tab) == [map_5, map_57]
  }

  second.close()
  store_save(first, 1, [20])
  play_again(first, 57)
  expect first.is_visible(six_days)
  first.click("Cancel")
  first.click("Close")
  expect whereabouts(first)[0] == "Corvo" and tallies(first)[0] == "6"

  play_again(first, 57)
  first.click("Set out")
  expect first.count(css("dialog")) == 0 and whereabouts(first)[0] == "Norrow"
  expect tallies(first)[0] == "0" and targets(first)[0] == "Map 57"

  // She hasn't set out, so there's nothing to ask.
  play_again(first, 5)
  expect first.count(css("dialog")) == 0 and targets(first)[0] == "Map 5"
}

test "a damaged atlas keeps its readable entries, and leaves her game alone" {
  set_time_limit(180s)
  tab = open_saved(5, silver_on_5)
  store_save(tab, 57, silver_on_57)
  store_save(tab, 1, [20])
  expect entries(tab) == [map_5, map_57]

  tab.store(:local, "atlas/5/110", `{"seed":5,"be`)
  tab.reload()
  expect whereabouts(tab)[0] == "Corvo" and tallies(tab)[0] == "6" and entries(tab) == [map_57]

  store_save(tab, 1, quick_win[..15])
  reach(tab, "Dunmarrow")
  tab.reload()
  expect entries(tab) == ["Map 1 Her best 103 Fewest possible 103 Gold seal", map_57]

  store_save(tab, 1, [20])
  for key in tab.stored_keys(:local) {
    if key != "expedition" { tab.store(:local, key, "nonsense") }
  }

  tab.reload()
  expect whereabouts(tab)[0] == "Corvo" and tallies(tab)[0] == "6" and entries(tab) == []
}

test "each entry has a sketch of its own true coast" {
  set_time_limit(120s)
  tab = open_saved(57, silver_on_57)
  store_save(tab, 5, silver_on_5)
  tab.click("Atlas")
  for i, seed in [Seed(5), 57] {
    expect tab.attribute(css(".atlas li:nth-child({i + 1}) > svg path"), "d")
      == sketch.of(landscape.survey(world.generate(seed)).coasts)
  }
}

test "the atlas says so if the browser won't store an entry" {
  set_time_limit(120s)
  tab = open_saved(57, silver_on_57[..10])
  is_full = each(false, true)
  tab.set_storage_full(is_full)
  reach(tab, "Rushey")
  tab.click("Atlas")
  expect tab.count(css(".atlas li")) == 1 and tab.has_text(css(".atlas"), "won’t store") == is_full
}

test "an atlas of 500 maps lists them all by number" {
  set_time_limit(180s)
  tab = open_blank_tab()
  coast = sketch.of(landscape.survey(world.generate(1)).coasts)
  seeds = List.filled_by(500, i => Seed(1 + i * 20))
  for seed in seeds {
    entry = Entry { seed, best: 100 + seed % 23, fewest: 100, coast }
    tab.store(:local, "atlas/{seed}/{entry.best}", json.encode(entry))
  }

  tab.visit("/")
  tab.click("Atlas")
  expect tab.texts(css(".atlas h3")) == seeds.map(seed => "Map {seed}")
}
