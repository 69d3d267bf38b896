import test_tabs { css, open_tab }

with test_tabs

test "the first map shows every name, and the days that each merchant told" {
  tab = open_tab("/")
  first = world.generate(1)
  expect tab.texts(css(".town .name")) == first.names.map(name => name.text)
  expect tab.texts(css(".road .days")) == first.roads.map(road => "{road.rumor.days}")
}
