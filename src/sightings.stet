// Remembers a job's own files as each look finds them. `close` can't see the drop folder, so this
// is how it knows what a job had when it was closed.

import json { Json }
import system { FileTime }
import ./contents
import ./index { Index }
import ./jobs { Hold, Job, Progress }
import ./needs { Checksum }
import ./shop { Shop }
import ./survey { Survey }

// Unless `is_read`, the file has yet to be read as it stands, and `sha256` is what it last held.
pub data OwnFile { sha256: Checksum?, is_read: Bool }

// `files` are by path. If some were unread, or more may be named in one that was, `horizon` is the
// latest change to any of the customer's files. One that hasn't changed since is as it was then.
pub data Sighting { files: Map<Text, OwnFile>, horizon: FileTime? }

pub Sighting is Json { is_saved = true }

// `last_change` is the survey's, and `earlier` is from the job's look before this one.
pub fn observe(
  job: Job,
  progress: Progress,
  earlier: Sighting?,
  survey: Survey,
  index: Index,
  last_change: FileTime?,
) -> Sighting {
  var paths = Set<Text>()
  for need in progress.wanted(job) { paths.extend(index.arrived(need)) }

  // A file is still the job's while the one that lists it is being edited.
  may_have_more = progress.holds.any(may_hide_files)
  if may_have_more and earlier is some(sighting) { paths.extend(sighting.files.keys()) }

  var files = Map<Text, OwnFile>()
  for path in paths {
    if not job.owns(path) { continue }
    entry = survey.entries.get(path) else continue
    files[path] = match entry.state {
      :settled(found) => OwnFile { sha256: found.sha256, is_read: true }
      :unsettled(_) => OwnFile { sha256: last_held(path, earlier), is_read: false }
    }
  }

  is_partial = may_have_more or files.any((_, file) => not file.is_read)
  Sighting { files, horizon: if is_partial { last_change } else { none } }
}

fn last_held(path: Str, earlier: Sighting?) -> Checksum? {
  (try (try earlier).files.get(path)).sha256
}

fn may_hide_files(hold: Hold) -> Bool {
  hold.problem is :blocked(:unreadable_folder(_))
    or (hold.problem is not :missing and contents.lists_others(hold.need.name))
}

// Adds what a later look has learned of the files that haven't changed since this one.
pub fn Sighting.filled_in(self, later: Sighting, survey: Survey) -> Sighting {
  horizon = @horizon else return self
  var files = copy @files
  for path, file in later.files {
    is_unchanged = survey.entries.get(path) is some(entry) and entry.stamp.changed <= horizon
    if is_unchanged and files.get(path)?.is_read != true { files[path] = file }
  }

  Sighting { files, horizon: if later.horizon is none { none } else { horizon } }
}

// Returns the paths of the files that are new, or that have been found to have other contents.
pub fn Sighting.changes_since(self, before: Sighting) -> List<Text> {
  claim every path: Text {
    result.has(path)
      == (@files.get(path) is some(file)
        and (not before.files.has(path)
          or (file.sha256 is not none and file.sha256 != before.files[path].sha256)))
  }

  var paths = List<Text>()
  for path, file in @files {
    is_same = before.files.get(path) is some(earlier)
      and (file.sha256 is none or file.sha256 == earlier.sha256)
    if not is_same { paths.push(path) }
  }

  paths
}

const folder = "private/seen"

fn record_path(name: Str) -> Text { "{folder}/{name}.json" }

// A damaged record counts as none, since the next look writes it again. Nor is it synced.
pub fn load(shop: Shop, name: Str) -> Sighting? {
  saved = try shop.read_if_there(record_path(name))
  json.decode_saved<Sighting>(saved) catch _ { none }
}

pub fn save(shop: Shop, name: Str, sighting: Sighting) {
  shop.folder.make_folders(folder, durable: false)
  shop.folder.save(record_path(name), json.encode(sighting), durable: false)
}
