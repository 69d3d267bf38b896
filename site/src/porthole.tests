import test_tabs { BrowserTab, css, wait }
import ./geometry { distance }
import ./page_helpers { open_game, points_in, visit }
import ./world

with test_tabs

fn looks_at(tab: BrowserTab) -> Point { -points_in(tab, ".ground", "transform")[0] }

test "the window follows her from one real town to the next, by boat where there's sea" {
  tab = open_game()
  land = world.generate(1)
  (velm, yarrow) = (land.country.towns[7], land.country.towns[9])
  expect distance(looks_at(tab), velm) < 0.1 and tab.count(css(".sail")) == 0

  tab.click("Travel to Yarrow")
  wait(1.8s)
  expect distance(looks_at(tab), velm.mix(yarrow, 0.5)) < 30.0 and tab.count(css(".sail")) == 1
  wait(6s)
  expect distance(looks_at(tab), yarrow) < 0.1 and tab.count(css(".sail")) == 0

  // The way back runs against the direction in which the road was told.
  tab.click("Travel to Velm")
  wait(0.3s)
  expect distance(looks_at(tab), yarrow) < distance(looks_at(tab), velm)
  expect tab.count(css(".traveler.west")) == 1
}

test "twins are the same town in the real country" {
  tab = open_game()
  visit(tab, ["Corvo"])
  corvo = looks_at(tab)
  expect tab.count(css("[transform='{ink.translate(corvo)}'] .paint-gold")) == 1
  visit(tab, ["Farrow", "Thole", "Ulver"])
  expect looks_at(tab) == corvo
}
