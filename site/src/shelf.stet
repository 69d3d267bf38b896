// Keeps the atlas in the browser, apart from her save.
//
// Each entry has a key of its own, so damage to one spares the rest. The key has the score in it as
// well as the map. The browser has no lock, and this way no tab can write over a lower score.
import json
import storage
import ./atlas { Atlas, Entry }
import ./game
import ./sketch

const prefix = "atlas/"

pub var atlas = stored_atlas()

// An entry waits here until the browser has taken it.
var unstored: List<Entry> = []
pub live is_stored = @unstored.is_empty()

live other_tabs = storage.watch(prefix, on.outside_change: catch_up())

fn stored_atlas() -> Atlas {
  var found = Atlas()
  for entry in stored_entries(prefix) { found.enter(entry) }
  found
}

fn catch_up() {
  for entry in stored_entries(prefix) { @atlas.enter(entry) }
}

// A finished save may be older than the atlas.
task enter_saved_game { update() }

// Enters her game if it's finished, and offers the browser each entry that it hasn't taken yet.
pub fn update() {
  if game.expedition.is_map_true() {
    enter(Entry {
      seed: game.land.seed,
      best: game.expedition.score.days,
      fewest: game.fewest_days,
      coast: sketch.of(game.real.coasts),
    })
  }

  @unstored.retain(entry => not store(entry))
}

fn enter(entry: Entry) {
  @atlas.enter(entry)
  if not @unstored.has(entry) { @unstored.push(entry) }
}

// Returns false if the browser refuses. What's beaten goes only once this entry is safe.
fn store(entry: Entry) -> Bool {
  rivals = stored_entries("{prefix}{entry.seed}/")
  if rivals.any(rival => rival.best <= entry.best) { return true }
  if not Storage.set(:local, key_of(entry), json.encode(entry)) { return false }
  for beaten in rivals { _ = Storage.set(:local, key_of(beaten), none) }
  true
}

fn key_of(entry: Entry) -> Text { "{prefix}{entry.seed}/{entry.best}" }

// An entry is passed over if it can't be read, or disagrees with its key.
fn stored_entries(start: Str) -> List<Entry> {
  Storage.keys(:local).filter(key => key.starts_with(start)).filter_map(key => {
    entry = try json.try_decode<Entry>(try Storage.get(:local, key))
    if key_of(entry) == key { entry } else { none }
  })
}
