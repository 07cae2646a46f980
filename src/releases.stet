// Moves each revision into ready/ exactly once. It takes three steps:
//
// 1. The revision is built in private/staging/NAME.NUMBER, and synced.
// 2. It's committed, by saving it as private/released/NAME.json, and added to its customer's
//    history.
// 3. Its folder is renamed into ready/.
//
// So whatever a crash leaves in staging is either committed, and has yet to be renamed, or not, and
// is thrown away. Nothing depends on what's in ready/, which the operator empties.
//
// The claims here say when each step is taken, and once.stet proves that this is enough.

import io
import json
import system { FileTime }
import ./closures
import ./history
import ./jobs { Job }
import ./locks
import ./once
import ./repeats { Release }
import ./revisions { Number, Revision }
import ./shop { Shop }

const staging = "private/staging"
pub const folder = "private/released"

fn stage_path(name: Str, number: Number) -> Text { "{staging}/{name}.{number}" }
fn ready_path(name: Str, number: Number) -> Text { "ready/{revisions.folder_name(name, number)}" }
fn record_path(name: Str) -> Text { "{folder}/{name}.json" }

pub fn prepare(shop: Shop) {
  for path in [staging, folder, "ready"] { shop.folder.make_folders(path) }
}

// Returns the name of each job that has a revision on record.
pub fn on_record(shop: Shop) -> List<Text> { shop.names_in(folder, ".json") }

pub fn record_date(shop: Shop, name: Str) -> FileTime? {
  shop.folder.stat(record_path(name))?.modified
}

// Returns the job's last committed revision. A damaged record is a failure, since taking it for a
// missing one would release the job again.
pub fn latest(shop: Shop, name: Str) -> Revision? {
  claim if succeeds and result is none { Shop.read_if_there(_, record_path(name)) returned none }

  // A record reads back as it was saved, or the same files would seem to be a new revision.
  claim every revision: Revision {
    if last Shop.read_if_there returned some(saved) and json.spells(saved, revision) {
      succeeds and result == revision
    }
  }

  shop.load_record<Revision>(record_path(name))
}

// Returns an empty folder to build a revision in, once the job has nothing else in staging.
pub fn begin(shop: Shop, name: Str, number: Number) -> io.Folder {
  // Staging is cleared first, and `recover` may make ready/ and the history's folders as it does
  // so.
  claim before io.Folder.make_folders(_, path, _, durable) {
    path == "ready"
      or history.holds_path(path)
      or (path == stage_path(name, number) and durable and recover(_, name) returned _)
  }

  claim if succeeds {
    any io.Folder.subfolder(_, path) returned stage {
      path == stage_path(name, number) and identical(stage, result)
    }
  }

  recover(shop, name)
  shop.folder.make_folders(stage_path(name, number))
  shop.folder.subfolder(stage_path(name, number))
}

pub type Closed {}

pub Closed is Shown {
  fn text(self) -> LogLine { "the job is closed" }
}

// Releases the revision that has been built and synced in the folder from `begin`. It fails with
// Closed if the job has been closed meanwhile.
pub fn commit(shop: Shop, name: Str, revision: Revision) {
  claim before record_and_rename(_, job, recorded) { job == name and recorded == revision }
  claim if succeeds { record_and_rename returned _ }

  record_and_rename(shop, name, revision)
}

fn record_and_rename(shop: Shop, name: Str, revision: Revision) {
  // A revision is on record before it can be seen in ready/.
  claim before io.Folder.rename_new(_, _, _, _, _) {
    io.Folder.save(path: record_path(name), durable: true) returned _
  }

  // It's only recorded or renamed if its job was found to be open, after the lock was taken.
  claim before closures.is_closed(_, _) { locks.deliveries returned _ }
  claim before io.Folder.save(_, _, _, _, _) { last closures.is_closed(_, name) returned false }
  claim before io.Folder.rename_new(_, _, _, _, _) {
    last closures.is_closed(_, name) returned false
  }

  // What's saved outside the history reads back as this revision, and what's renamed is its own
  // stage.
  claim before io.Folder.save(_, path, saved, _, _) {
    history.holds_path(path) or json.spells(saved, revision)
  }

  claim before io.Folder.rename_new(_, from, to, durable, _) {
    from == stage_path(name, revision.number)
      and to == ready_path(name, revision.number)
      and durable
  }

  claim if succeeds { io.Folder.rename_new returned _ }

  _lock = locks.deliveries(shop)
  if closures.is_closed(shop, name) { fail Closed {} }
  shop.folder.save(record_path(name), json.encode(revision))
  if revision.subject is some(subject) and subject.cut('/') is (customer, some(key)) {
    history.add(shop, customer, [Release.of(Job.of(customer, key), revision)])
  }

  shop.folder.make_folders("ready")
  shop.folder.rename_new(stage_path(name, revision.number), ready_path(name, revision.number))
  Log.line("released {revisions.folder_name(name, revision.number)}")
}

// Returns the name and the number of each revision in staging.
pub fn staged(shop: Shop) -> List<(Text, Number)> {
  shop.folder.list_names(staging).filter_map(stage => {
    (name, number) = stage.cut_last('.')
    (copy name, try Number.of(try (try number).parse_digits(10)))
  })
}

// A watcher may have stopped between a rename and its sync, and a power cut would then put that
// revision back in staging.
pub fn sync_deliveries(shop: Shop) {
  shop.folder.sync("ready") catch io.Error { reason: :missing, .. } {}
  shop.folder.sync(staging)
}

// Returns the job's last committed revision if it's still in staging.
pub fn undelivered(shop: Shop, name: Str) -> Revision? {
  claim if succeeds and result is none {
    last staged returned stages and every stage in stages {
      stage.0 != name or any latest(_, job) returned saved {
        job == name and once.may_close(stage.1, saved?.number else 0)
      }
    }
  }

  for (staged_name, number) in staged(shop) {
    if staged_name == name
        and latest(shop, name) is some(committed)
        and committed.number == number {
      return committed
    }
  }

  none
}

// Finishes or throws away whatever the job has in staging.
pub fn recover(shop: Shop, name: Str) {
  // It only releases a revision that was on record already.
  claim before record_and_rename(_, job, revision) {
    job == name
      and last latest(_, name) returned some(saved)
      and saved == revision
      and once.may_finish(revision.number, saved.number)
  }

  // It never throws that one away.
  claim before discard(_, job, number) {
    job == name
      and last latest(_, name) returned saved
      and once.may_discard(number, saved?.number else 0)
  }

  // It leaves nothing of the job's in staging.
  claim if succeeds {
    last staged returned stages and every stage in stages {
      stage.0 != name
        or discard(number: stage.1) returned _
        or any record_and_rename(_, _, revision) returned _ { revision.number == stage.1 }
    }
  }

  for (staged_name, number) in staged(shop) {
    if staged_name != name { continue }
    if latest(shop, name) is some(committed) and committed.number == number {
      // This saves the record again, since the first save may not have reached the disk.
      record_and_rename(shop, name, committed)
    } else {
      discard(shop, name, number)
    }
  }
}

fn discard(shop: Shop, name: Str, number: Number) {
  claim before io.Folder.remove_tree(_, path, _) { path == stage_path(name, number) }
  claim if succeeds { io.Folder.remove_tree returned _ }

  shop.folder.remove_tree(stage_path(name, number))
}
