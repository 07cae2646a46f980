// Lists, closes and reopens the jobs that the shop knows. It only needs the shop's folder, so it
// works with or without a watcher.

import error
import ./closures
import ./locks
import ./notes
import ./older
import ./postings
import ./releases
import ./shop { Shop }
import ./sightings { Sighting }

pub type State = closed | waiting | released

// Returns each job's name in the shop with its state, sorted by name.
pub fn list(shop: Shop) -> List<(Text, State)> {
  // The notes are read first, since a job that's being released gets its record before it loses its
  // note.
  var states = Map<Text, State>()
  for (name, note) in postings.load_all(shop) {
    if notes.is_about_job(name, note) { states[name] = :waiting }
  }

  for name in releases.on_record(shop) {
    if not states.has(name) { states[name] = :released }
  }

  for name in closures.closed(shop) { states[name] = :closed }

  states.keys().sorted().map(name => (copy name, states[name]))
}

pub fn close(shop: Shop, names: [Text]) {
  // No job is closed unless all are known, and none had an undelivered revision once the lock was
  // taken.
  claim before releases.undelivered(_, _) { locks.deliveries returned _ }
  claim before closures.save(_, saved, _) {
    names.has(saved)
      and check_known returned _
      and every name in names { releases.undelivered(_, name) returned none }
  }

  claim if succeeds {
    every name in names { closures.save(_, name, _) returned _ }
  }

  check_known(shop, names)
  _lock = locks.deliveries(shop)
  releases.sync_deliveries(shop)
  for name in names {
    if releases.undelivered(shop, name) is some(revision) {
      fail error.other(
        "can't close {name}: revision {revision.number} is on record but undelivered. A watcher has to put it in ready/ first"
      )
    }
  }

  for name in names {
    closures.save(shop, name, last_look(shop, name))
    postings.remove(shop, name)
  }
}

// A record that can't be read mustn't keep a job from being closed. At worst, its note then names a
// file that hasn't changed.
fn last_look(shop: Shop, name: Str) -> Sighting {
  if (sightings.load(shop, name) catch _ { none }) is some(seen) { return seen }
  if (closures.load(shop, name) catch _ { none }) is some(closed) { return closed }
  older.sighting(shop, name)
}

pub fn reopen(shop: Shop, names: [Text]) {
  check_known(shop, names)
  _lock = locks.deliveries(shop)
  released = Set.of(releases.on_record(shop))
  for name in names {
    if not closures.is_closed(shop, name) { continue }

    // This comes first, so that it can't replace the note from a watcher's next look.
    if postings.load(shop, name) is not none or not released.has(name) {
      postings.save(shop, name, notes.waiting(name, [notes.reopened]))
    }

    closures.reopen(shop, name)
  }
}

fn check_known(shop: Shop, names: [Text]) {
  known = Set.of(list(shop).map(((name, _)) => copy name) + closures.ever_reopened(shop))
  if names.first_where(name => not known.has(name)) is some(unknown) {
    fail error.other("no job is called {unknown}. `gatekeeper jobs` lists them")
  }
}
