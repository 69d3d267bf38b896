import test_tabs { BrowserTab }
import ./page_helpers { open_saved, quick_win, reach, silver_on_57, slow_win, store_save, targets }

with test_tabs

fn stored_scores(tab: BrowserTab) -> List<Text> {
  tab.stored_keys(:local).filter(key => key.starts_with(prefix)).map(key => key.replace(prefix, ""))
}

test "a game is entered as its map comes true, even if the page closes before the ending" {
  set_time_limit(120s)
  tab = open_saved(57, silver_on_57[..10])
  expect targets(tab).size == 2 and stored_scores(tab) == []
  reach(tab, "Rushey")
  expect targets(tab)[2] == "Her best 68" and not tab.is_visible("The map is true")
  tab.close()

  // The finished save has gone, so it can't be what's entered.
  expect targets(open_saved(57, [])) == ["Map 57", "Fewest possible 67", "Her best 68"]
  expect targets(open_saved(1, [])).size == 2
}

test "a finished save is entered with its score when it's opened, and only a lower one replaces it" {
  set_time_limit(120s)
  for (roads, best) in [(slow_win + [7], 128), (quick_win, 103), (slow_win, 103)] {
    tab = open_saved(1, roads)
    expect targets(tab)[2] == "Her best {best}" and stored_scores(tab) == ["1/{best}"]
    tab.close()
  }
}

fn store_entry(tab: BrowserTab, best: Int, is_heard: Bool) {
  entry = Entry { seed: 57, best, fewest: 67, coast: "" }
  tab.store(:local, key_of(entry), json.encode(entry), is_heard: is_heard)
}

test "if two tabs finish a map at once, the lower score stands, whichever was stored last" {
  set_time_limit(120s)
  tab = open_saved(57, silver_on_57[..10])
  (other_score, is_other_first) = (each(67, 75), each(false, true))
  if is_other_first { store_entry(tab, other_score, is_heard: false) }
  reach(tab, "Rushey")
  if not is_other_first { store_entry(tab, other_score, is_heard: false) }
  store_save(tab, 57, [])
  tab.reload()
  expect targets(tab)[2] == "Her best {min(other_score, 68)}"
}

test "a tab hears of another's entry" {
  set_time_limit(120s)
  tab = open_saved(57, [])
  store_entry(tab, 75, is_heard: true)
  expect targets(tab)[2] == "Her best 75"
}

test "an entry that the browser refused is stored with a later save, and the old one stays till then" {
  set_time_limit(120s)
  tab = open_saved(57, silver_on_57[..10])
  store_entry(tab, 75, is_heard: true)
  tab.set_storage_full(true)
  reach(tab, "Rushey")
  expect targets(tab)[2] == "Her best 68" and stored_scores(tab) == ["57/75"]

  tab.set_storage_full(false)
  tab.click("New map")
  tab.click("Set out")
  expect stored_scores(tab) == ["57/68"]
}

test "an entry that can't be right is passed over, and a real game takes its place" {
  set_time_limit(120s)
  text = each(
    "",
    "null",
    "[]",
    `{"seed":57,"best":68,"fewest":6`,
    `{"seed":57,"best":68}`,
    `{"seed":57,"best":68,"fewest":69,"coast":""}`,
    `{"seed":57,"best":8,"fewest":7,"coast":""}`,
  )
  tab = open_saved(57, silver_on_57[..10])
  tab.store(:local, "atlas/57/68", text)
  tab.reload()
  expect targets(tab).size == 2
  reach(tab, "Rushey")
  expect json.decode<Entry>(tab.stored(:local, "atlas/57/68") else "").fewest == 67
}
