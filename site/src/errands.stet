// Finds the fewest days in which to run some errands, from any stop and with any of them left. It
// knows nothing of maps or merchants.
//
// Stops are known by number, and a set of errands has a bit for each.

pub type Errands = u32

// A way from one stop to another, which gets some errands done. It's closed while any errand that
// it `waits_for` is left.
pub data Link { from: Int, to: Int, days: Int, does: Errands, waits_for: Errands }

fn Link.fits(self, stop_count: Int) -> Bool {
  0 <= @from < stop_count and 0 <= @to < stop_count and @days >= 0
}

// It stands for the days from a stop from which the errands can't be run.
const no_way = 1_000_000

// `rows[left][stop]` is the fewest days that are needed from that stop, with those errands left.
pub type Timetable {
  pub readonly stop_count: Size,
  pub readonly links: List<Link>,
  pub readonly rows: List<List<Int>>,
}
  claim every link in @links { link.fits(@stop_count) }
  claim every row in @rows { row.size == @stop_count }
  claim @rows.size > 0 and (every days in @rows[0] { days == 0 })
  claim every left: Errands {
    if left < @rows.size {
      every link in @links { is_no_shortcut(link, left, @rows[left], @rows) }
    }
  }

// Whether taking this link would save no days on those in the row for `left`.
pub spec fn is_no_shortcut(link: Link, left: Errands, row: [Int], rows: [List<Int>]) -> Bool {
  after = left & ~link.does
  (link.waits_for & left) != 0
    or row[link.from]
      <= link.days + (if after == left { row[link.to] } else { rows[after][link.to] })
}

pub fn Timetable.new(stop_count: Size, take links: List<Link>, all: Errands) -> Timetable {
  require links.all(link => link.fits(stop_count))
  claim result.stop_count == stop_count and result.links == links and result.rows.size == all + 1

  var rows = List<List<Int>>()
  while rows.size <= all {
    rows.push(next_row(rows, stop_count, links, Errands(rows.size)))
  }

  Timetable { stop_count, links, rows }
}

// A link that gets something done leads to an earlier row. The others stay in this one, so they're
// all tried until none of them helps, which is Bellman and Ford's search.
fn next_row(rows: [List<Int>], stop_count: Size, links: [Link], left: Errands) -> List<Int> {
  proved require rows.size == left and (every row in rows { row.size == stop_count })
  proved require every link in links { link.fits(stop_count) }
  claim result.size == stop_count
  claim if left == 0 {
    every days in result { days == 0 }
  }

  claim every link in links { is_no_shortcut(link, left, result, rows) }

  var row = List.filled(stop_count, if left == 0 { 0 } else { no_way })
  loop {
    var is_settled = true
    for link in links {
      if (link.waits_for & left) != 0 { continue }
      after = left & ~link.does
      days = link.days + if after == left { row[link.to] } else { rows[after][link.to] }
      if days < row[link.from] {
        row[link.from] = days
        is_settled = false
      }
    }

    if is_settled { return row }
  }
}
