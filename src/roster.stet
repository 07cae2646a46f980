// Says which jobs the shop knows, and how each stands. It only reads the shop's folder, so it works
// with or without a watcher.

import ./notes
import ./releases
import ./shop { Shop }

pub type State = waiting | released

// Returns each job's name in the shop with its state, sorted by name.
pub fn list(shop: Shop) -> List<(Text, State)> {
  // The notes are read first, since a job that's being released gets its record before it loses its
  // note.
  var states = Map<Text, State>()
  for (name, note) in shop.all_notes() {
    if notes.is_about_job(name, note) { states[name] = :waiting }
  }

  for name in releases.on_record(shop) {
    if not states.has(name) { states[name] = :released }
  }

  states.keys().sorted().map(name => (copy name, states[name]))
}
