// The maps that she has made true, each with her best score on it.
import json { Json }
import ./world { Seed }

// `coast` is a sketch of the real one.
pub data Entry { seed: Seed, best: Int, fewest: Int, coast: Text } where 0 <= fewest <= best
Entry is Json { is_saved = true }

pub type Atlas { entries: Map<Seed, Entry> }
  claim every seed, entry in @entries { entry.seed == seed }
  // No entry is ever lost, or gets worse.
  claim every method {
    every seed, was in old @entries { @entries.get(seed) is some(now) and now.best <= was.best }
  }

pub fn Atlas.new() -> Atlas { Atlas { entries: Map() } }

pub fn Atlas.best(self, seed: Seed) -> Int? { @entries.get(seed)?.best }

// Only a lower score replaces an entry.
pub fn Atlas.enter(edit self, entry: Entry) {
  spec is_better = if old @entries.get(entry.seed) is some(was) {
    entry.best < was.best
  } else {
    true
  }

  claim if is_better { @entries.get(entry.seed) == entry } else { identical(self, old self) }
  claim every seed: Seed {
    seed == entry.seed or @entries.get(seed) == old @entries.get(seed)
  }

  if @best(entry.seed) is some(best) and best <= entry.best { return }
  @entries[entry.seed] = entry
}

pub fn Atlas.by_number(self) -> List<Entry> {
  claim is_permutation(result, @entries.values())
  claim every i in 1..result.size { result[i - 1].seed <= result[i].seed }

  @entries.values().sorted_by(entry => entry.seed)
}

test "the atlas keeps the lowest score on each map, by number" {
  var atlas = Atlas()
  for (seed, best) in [(57, 68), (5, 111), (57, 70), (5, 110), (100, 90), (5, 111)] {
    atlas.enter(Entry { seed: Seed(seed), best, fewest: 60, coast: "" })
  }

  expect atlas.by_number().map(entry => (entry.seed, entry.best)) == [(5, 110), (57, 68), (100, 90)]
  expect atlas.best(57) == 68 and atlas.best(1) is none
}
