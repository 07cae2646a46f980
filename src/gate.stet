// Looks at the whole drop folder, a customer at a time, and keeps the shop's notes up to date.

import io
import tasks
import ./customers { Customer }
import ./names
import ./notes
import ./releases
import ./shop { Shop }

pub type Gate { drop: Path, shop: Shop, quiet: Duration, customers: Map<Text, Customer> = Map() }

pub fn Gate.new(drop: Path, take shop: Shop, quiet: Duration) -> Gate { Gate { drop, shop, quiet } }

// Deals with what's in the drop folder now, and returns false if a release failed. It takes two
// looks to see that a file is still.
pub fn Gate.run_once(edit self) -> Bool {
  @look()
  _ = tasks.sleep(@quiet)
  @look()
  releases.staged(@shop).is_empty() and not @customers.any((_, customer) => customer.has_setbacks())
}

fn Gate.look(edit self) {
  var posted = @recover(), present = Set<Text>()

  // The folder is opened afresh, since a share may have been mounted again.
  drop_folder = io.Folder.open_to_read(@drop)
  for entry in drop_folder.list() {
    if names.is_hidden(entry.name) or entry.name == "lost+found" { continue }
    if entry.stat.kind is :folder and not names.is_temporary(entry.name) {
      present.add(entry.name)
      edit customer =
        @customers.get_or_insert_by(entry.name, () => Customer.new(entry.name, @quiet))
      customer.look(drop_folder, @shop)
      for name, note in customer.notes { posted[name] = note }
    } else if why_stray(entry) is some(reason) {
      posted[shop.name_for(entry.name)] = notes.waiting(entry.name, [reason])
    }
  }

  @customers.retain((name, _) => present.has(name))
  @shop.post_notes(posted)
}

// Clears staging of what a crash or a failure left there, even if its job has gone from the drop
// folder. Returns a note for each job that's stuck there.
fn Gate.recover(self) -> Map<Text, Text> {
  var stuck = Map<Text, Text>()
  for (name, _) in releases.staged(@shop) {
    releases.recover(@shop, name) catch e {
      stuck[name] = notes.waiting(name, [notes.setback("{e}")])
    }
  }

  stuck
}

// Explains something beside the customers' folders that may be, or may hold, a job.
fn why_stray(entry: io.Entry) -> Text? {
  if entry.stat.kind is :folder | :link { return copy notes.not_a_customer }
  if names.key(entry.name).ends_with(".job") { copy notes.outside_any_customer } else { none }
}
