// Finds the fewest days in which to run some errands, from any stop and with any of them left. It
// knows nothing of maps or merchants.
//
// Stops are known by number, and a set of errands has a bit for each.

pub type Errands = u32

// A way from one stop to another, which gets some errands done. It's closed while any errand that
// it `waits_for` is left.
pub data Link { from: Int, to: Int, days: Int, does: Errands, waits_for: Errands }

// It stands for the days from a stop from which the errands can't be run.
const no_way = 1_000_000

// `rows[left][stop]` is the fewest days that are needed from that stop, with those errands left.
pub type Timetable { pub readonly links: List<Link>, rows: List<List<Int>> }

pub fn Timetable.new(stop_count: Size, take links: List<Link>, all: Errands) -> Timetable {
  var rows = List<List<Int>>()
  for left in 0..=all { rows.push(next_row(rows, stop_count, links, left)) }
  Timetable { links, rows }
}

pub fn Timetable.days(self, left: Errands, stop: Int) -> Int { @rows[left][stop] }

// A link that gets something done leads to an earlier row. The others stay in this one, so they're
// all tried until none of them helps, which is Bellman and Ford's search.
fn next_row(rows: [List<Int>], stop_count: Size, links: [Link], left: Errands) -> List<Int> {
  var row = List.filled(stop_count, if left == 0 { 0 } else { no_way })
  loop {
    var is_settled = true
    for link in links {
      if (link.waits_for & left) != 0 { continue }
      after = left & ~link.does
      days = link.days + if after == left { row[link.to] } else { rows[after][link.to] }
      if days < row[link.from] {
        row[link.from] = days
        is_settled = false
      }
    }

    if is_settled { return row }
  }
}
