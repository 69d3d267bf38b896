import test_tabs { BrowserTab, css, wait }
import ./page_helpers { open_game, visit, whereabouts }

with test_tabs

// The words and the turn of the arrow on the button for the road to a town.
fn arrow_to(tab: BrowserTab, town: Str) -> (Text?, Text?) {
  row = tab.texts(css(".roads-out strong")).find(town) else panic("no road leads to {town}")
  arrow = ".roads-out li:nth-child({row + 1}) svg"
  (tab.attribute(css(arrow), "aria-label"), tab.attribute(css("{arrow} path"), "transform"))
}

test "a road that she knows is counted in its true days, whichever way she walks it" {
  tab = open_game()
  visit(tab, ["Yarrow"])
  for town in ["Velm", "Yarrow"] {
    tab.click("Travel to {town}")

    // She hurries, at 130 ms a day.
    wait(0.55s)
    expect whereabouts(tab) == ["Bound for {town}", "Day 5 of 8"]
    wait(2s)
  }
}

test "a road's arrow follows the rumor until she has traveled it, and then the real road" {
  // Corvo is said to be northeast of Velm, and is really north-northeast.
  tab = open_game()
  expect arrow_to(tab, "Corvo") == ("northeast:", "rotate(45.0)")
  visit(tab, ["Corvo"])
  expect arrow_to(tab, "Velm") == ("south-southwest:", "rotate(202.5)")
  visit(tab, ["Velm"])
  expect arrow_to(tab, "Corvo") == ("north-northeast:", "rotate(22.5)")
}

test "in a merged town, the arrows point away from her under either name" {
  tab = open_game()
  visit(tab, ["Farrow", "Korda"])
  as_korda = [arrow_to(tab, "Farrow"), arrow_to(tab, "Brannock")]
  visit(tab, ["Farrow", "Velm", "Kessock"])
  expect [arrow_to(tab, "Farrow"), arrow_to(tab, "Brannock")] == as_korda
  expect arrow_to(tab, "Velm") == ("east:", "rotate(90.0)")
}
