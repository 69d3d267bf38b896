// Each game is chosen to need one kind of repair, and its test first checks that it still does.
import ../world { Seed }

// A game's spans and places, and its towns as the springs leave them.
fn arranged_after(seed: Seed, taken: [Int]) -> (List<Span>, List<Int>, List<Point>) {
  chart = world.generate(seed).replay(taken).chart
  (spans, places) = frozen.between_places(chart)
  (spans, places, frozen.arrange(chart.places.size, spans, places))
}

test "a wedged town is nudged free" {
  (spans, places, arranged) = arranged_after(167, [5, 1, 10, 11, 21, 23, 9, 8, 4, 6])
  expect not is_fit(pushed_apart(copy arranged, spans, places), spans, places)
  expect repaired(arranged, spans, places) is some(points) and is_fit(points, spans, places)
}

test "a map that can't be repaired is rebuilt round her roads" {
  (spans, places, arranged) = arranged_after(152, [4, 15, 22, 21, 9, 8, 0])
  expect repaired(arranged, spans, places) is none
  expect is_fit(make_room(arranged, spans, places), spans, places)
}

test "a repair adds no crossing, though its first try that has room does" {
  (spans, places, arranged) = arranged_after(827, [12, 8, 21])
  turned = turned_to_her_headings(copy arranged, spans, places)
  expect straight_crossings(arranged, spans) == 0 and not keeps_her_evidence(arranged, spans)
  expect uncrowded(turned, spans, places, 99) is some(first)
    and straight_crossings(first, spans) > 0

  points = make_room(arranged, spans, places)
  expect is_fit(points, spans, places) and straight_crossings(points, spans) == 0
}
