// These measure the lettering as the browser draws it.
import test_tabs { BrowserTab, css }
import ./page_helpers { open_game, open_saved, visit }

fn name_box(tab: BrowserTab, town: Str) -> test_tabs.BoundingBox {
  tab.bounding_box(css("[aria-label='Travel to {town}'] .name"))
}

test "on a phone, Brannock and Dunmarrow don't run together" with test_tabs {
  set_time_limit(120s)
  tab = open_saved(42, [5])
  tab.resize(390, 800)
  expect not name_box(tab, "Brannock").overlaps(name_box(tab, "Dunmarrow"))
}

test "her pin doesn't hide Ulver when she reaches Corvo" with test_tabs {
  set_time_limit(120s)
  tab = open_game()
  visit(tab, ["Corvo"])
  expect not name_box(tab, "Ulver").overlaps(tab.bounding_box(css(".pin")))
}
