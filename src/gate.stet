// Looks at the whole drop folder, a customer at a time, and keeps the shop's notes up to date.

import io
import tasks
import ./answers
import ./closures
import ./customers { Customer }
import ./locks
import ./names
import ./notes
import ./postings
import ./releases
import ./shop { Shop }

// No job's name in the shop is like this, since those end in a hash.
const standstill_note = "EVERY-JOB-IS-HELD"

// `poll` is the longest time between looks at a customer's folder.
pub data Timing { quiet: Duration, poll: Duration }

// `due` says when to look at each customer again. One who isn't in it is looked at next time.
pub type Gate {
  pub readonly drop: Path,
  pub readonly timing: Timing,
  shop: Shop,
  customers: Map<Text, Customer> = Map(),
  due: Map<Text, MonotonicTime> = Map(),
  closures_version: io.Stat? = none,
}

pub fn Gate.new(drop: Path, take shop: Shop, timing: Timing) -> Gate { Gate { drop, shop, timing } }

// Deals with what's in the drop folder now, and returns false if a release failed. It takes two
// looks to see that a file is still.
pub fn Gate.run_once(edit self) -> Bool {
  @look()
  _ = tasks.sleep(@timing.quiet)
  @notice_change("")
  @look()
  releases.staged(@shop).is_empty() and not @customers.any((_, customer) => customer.has_setbacks())
}

// Has the next look take in this path of the drop folder, which is "" for all of it.
pub fn Gate.notice_change(edit self, path: Str) {
  if path.is_empty() { @due.clear() } else { _ = @due.swap_remove(path.cut('/').0) }
}

// Returns whether a job has been closed or reopened since the last look began.
pub fn Gate.have_closures_changed(self) -> Bool { closures.version(@shop) != @closures_version }

pub fn Gate.time_to_next_look(self) -> Duration {
  due = @due.values().min() else return @timing.poll
  max(due - Clock.monotonic(), 0s)
}

pub fn Gate.look(edit self) {
  // Each customer's folder is looked at if it's due, and all of that customer's notes are posted.
  claim if succeeds {
    any io.Folder.list returned entries {
      any postings.replace_all(_, posted) returned _ {
        every entry in entries {
          if is_customer(entry) {
            Gate.look_if_due(name: entry.name) returned _
              and has_notes_of(entry.name, @customers, posted)
          }
        }
      }
    }
  }

  // No job is looked at, and no job's note is changed, without the answers.
  claim before Gate.look_if_due(_, _, _) { answers.load returned _ }
  claim before postings.replace_all(_, _) { answers.load returned _ }

  if @have_closures_changed() {
    @closures_version = closures.version(@shop)
    @notice_change("")
  }

  var posted = @open_shop(), present = Set<Text>()
  (drop_folder, entries) = @open_drop()

  // Trouble with waiting/ needn't stop the releases. `replace_all` tries again, and reports it.
  postings.remove(@shop, standstill_note) catch _ {}

  for at, entry in entries {
    invariant every i in 0..at {
      if is_customer(entries[i]) {
        present.has(entries[i].name) and Gate.look_if_due(name: entries[i].name) returned _
      }
    }

    invariant every name in present { has_notes_of(name, @customers, posted) }

    if names.is_hidden(entry.name) or entry.name == "lost+found" { continue }
    if entry.stat.kind is :folder and not names.is_temporary(entry.name) {
      present.add(entry.name)
      @look_if_due(drop_folder, entry.name)
      add_notes(edit posted, @customers[entry.name].notes)
    } else if why_stray(entry) is some(reason) {
      posted[shop.name_for(entry.name)] = notes.waiting(entry.name, [reason])
    }
  }

  @customers.retain((name, _) => present.has(name))
  @due.retain((name, _) => present.has(name))

  // This takes turns with `reopen`. If the lock's folder is damaged, the notes still have to say
  // so.
  _lock: io.Lock? = locks.deliveries(@shop) catch _ { none }
  if @have_closures_changed() { add_notes(edit posted, @reopened_notes()) }

  prove every name in present { has_notes_of(name, @customers, posted) }
  prove every entry in entries {
    if is_customer(entry) { has_notes_of(entry.name, @customers, posted) }
  }

  postings.replace_all(@shop, posted)
}

// Returns the notes of the jobs that were reopened after this look had found them closed.
fn Gate.reopened_notes(self) -> Map<Text, Text> {
  Map.of_pairs(postings.load_all(@shop).filter(((name, note)) => {
    note == notes.waiting(name, [notes.reopened])
      and @customers.any((_, customer) => customer.found_closed.has(name))
  }))
}

fn add_notes(edit posted: Map<Text, Text>, added: Map<Text, Text>) {
  claim every name: Text {
    posted.has(name) == ((old posted).has(name) or added.has(name))
  }

  for name, note in added { posted[name] = note }
}

spec fn is_customer(entry: io.Entry) -> Bool {
  entry.stat.kind is :folder
    and not names.is_hidden(entry.name)
    and not names.is_temporary(entry.name)
    and entry.name != "lost+found"
}

spec fn has_notes_of(name: Text, customers: Map<Text, Customer>, posted: Map<Text, Text>) -> Bool {
  customers.get(name) is some(customer) and every job, _ in customer.notes { posted.has(job) }
}

fn Gate.look_if_due(edit self, drop_folder: io.Folder, name: Str) {
  claim every other: Text {
    other == name or identical(@customers.get(other), (old @customers).get(other))
  }

  now = Clock.monotonic()
  if @due.get(name) is some(due) and now < due { return }
  edit customer = @customers.get_or_insert_by(name, () => Customer.new(@drop, name, @timing.quiet))
  customer.look(drop_folder, edit @shop)
  next_poll = Clock.monotonic() + @timing.poll
  @due[name] = min(customer.next_look_after(now) else next_poll, next_poll)
}

// Loads the answers, and returns the notes from `recover`. No job can go on if either fails, so one
// note says that for them all, and theirs stay as they were.
fn Gate.open_shop(edit self) -> Map<Text, Text> {
  claim if succeeds { answers.load returned _ } else { postings.save(_, standstill_note, _) called }

  {
    _ = answers.load(edit @shop)
    @recover()
  } catch e {
    @post_standstill("{e}")
    fail e
  }
}

// The folder is opened afresh, since a share may have been mounted again.
fn Gate.open_drop(self) -> (io.Folder, List<io.Entry>) {
  claim if fails { postings.save(_, standstill_note, _) called }

  {
    folder = io.Folder.open_to_read(@drop)
    entries = folder.list()
    (folder, entries)
  } catch e {
    @post_standstill("the drop folder can't be read ({e})")
    fail e
  }
}

// If the note can't be written either, it's still the first failure that's reported.
fn Gate.post_standstill(self, reason: Str) {
  postings.save(@shop, standstill_note, notes.standstill(reason)) catch _ {}
}

// Clears staging of what a crash or a failure left there, even if its job has gone from the drop
// folder. Returns a note for each job that's stuck there.
fn Gate.recover(self) -> Map<Text, Text> {
  var stuck = Map<Text, Text>()
  for (name, _) in releases.staged(@shop) {
    releases.recover(@shop, name) catch e { stuck[name] = notes.setback(name, "{e}") }
  }

  stuck
}

// Explains something beside the customers' folders that may be, or may hold, a job.
fn why_stray(entry: io.Entry) -> Text? {
  if entry.stat.kind is :folder | :link { return copy notes.not_a_customer }
  if names.key(entry.name).ends_with(".job") { copy notes.outside_any_customer } else { none }
}
