// What's known of one customer's folder: which files are there, and how long each has been still.
//
// Quiet is timed on this program's own steady clock. A file's dates only show that it has changed,
// since a copy can carry any date with it.

import system { FileKind, FileTime }
import ./contents { Contents }

// A file has changed if its stamp has. The kernel alone sets `changed`, so a copy that keeps the
// size and puts the old date back still shows.
pub data Stamp {
  kind: FileKind,
  size: Int,
  links: Int,
  device: Int,
  inode: Int,
  modified: FileTime,
  changed: FileTime,
}

// A link of either kind could be to any file on the disk.
pub fn Stamp.is_plain_file(self) -> Bool { @kind is :file and @links == 1 }

// One listing of a customer's folder. `files` has everything but the folders, by path.
pub data Scan {
  began: MonotonicTime,
  ended: MonotonicTime,
  files: Map<Text, Stamp>,
  unreadable_folders: List<Text> = [],
}

pub fn Scan.last_change(self) -> FileTime? { @files.map((_, stamp) => stamp.changed).max() }

pub type Unrest = changing | open_for_writing | unreadable(reason: Text)
pub type State = unsettled(Unrest) | settled(Contents)

// Nothing has been seen to happen to the file after `still_since`.
pub data Entry { stamp: Stamp, still_since: MonotonicTime, state: State }

// `removed` says when each file was first missed, for those that went within the last quiet time.
pub type Survey {
  pub readonly quiet: Duration,
  pub readonly scanned_at: MonotonicTime,
  pub readonly entries: Map<Text, Entry> = Map(),
  pub readonly removed: Map<Text, MonotonicTime> = Map(),
}
  // A file only counts as settled once it has been still for the whole quiet time.
  claim every _, entry in @entries {
    if entry.state is :settled(_) { entry.still_since + @quiet <= @scanned_at }
  }

pub fn Survey.new(quiet: Duration, now: MonotonicTime) -> Survey {
  Survey { quiet, scanned_at: now }
}

pub fn Survey.update(edit self, scan: Scan) {
  require scan.began >= @scanned_at

  // A file that's new, or whose stamp is different, starts its wait again.
  claim every path, entry in @entries {
    scan.files.get(path) == some(entry.stamp)
      and ((old @entries).get(path) == some(entry)
        or entry.state is :unsettled(_) and entry.still_since == scan.ended)
  }

  // A file that has gone is remembered for the whole quiet time.
  claim every path, _ in old @entries { scan.files.has(path) or @removed.get(path) == scan.ended }
  claim every path, missed_at in old @removed {
    @removed.has(path) or missed_at + @quiet <= scan.began
  }

  @removed.retain((_, missed_at) => scan.began < missed_at + @quiet)
  var stale = List<Text>()
  for path, entry in @entries {
    if scan.files.get(path) != entry.stamp { stale.push(path) }
  }

  prove every path, entry in @entries { stale.has(path) or scan.files.get(path) == entry.stamp }
  for at, path in stale {
    invariant every other, entry in @entries { (old @entries).get(other) == some(entry) }
    invariant every gone in stale[..at] {
      not @entries.has(gone) and (scan.files.has(gone) or @removed.get(gone) == scan.ended)
    }

    _ = @entries.swap_remove(path)
    if not scan.files.has(path) { @removed[path] = scan.ended }
  }

  // A scan takes time, so a wait runs from the end of one to the beginning of another.
  for path, stamp in scan.files {
    invariant every other, entry in @entries {
      scan.files.get(other) == some(entry.stamp)
        and ((old @entries).get(other) == some(entry)
          or entry.state is :unsettled(_) and entry.still_since == scan.ended)
    }

    if not @entries.has(path) {
      @entries[path] = Entry { stamp, still_since: scan.ended, state: :unsettled(:changing) }
    }
  }

  @scanned_at = scan.began
}

// `path` is one that the index of the same scan gave.
pub fn Survey.entry_at(self, path: Str) -> read Entry {
  @entries.get(path) else panic("the survey and the index are of the same scan")
}

pub fn Survey.is_quiet(self, path: Str) -> Bool {
  @entries.get(path) is some(entry) and entry.still_since + @quiet <= @scanned_at
}

// Returns the first time after `time` when another file will be quiet, if nothing changes.
pub fn Survey.next_quiet_after(self, time: MonotonicTime) -> MonotonicTime? {
  changes = @entries.map((_, entry) => entry.still_since) + @removed.values()
  changes.map(change => change + @quiet).filter(due => due > time).min()
}

// Records what a quiet file holds.
pub fn Survey.settle(edit self, path: Str, take contents: Contents) {
  require @is_quiet(path)

  // It shortens no file's wait.
  claim every other, entry in @entries {
    (old @entries).get(other) is some(before)
      and before.stamp == entry.stamp
      and before.still_since == entry.still_since
  }

  edit entry = @entries.get(path) else panic("a quiet file has an entry")
  entry.state = :settled(contents)
}

// Starts a file's wait again, for a reason that its stamp doesn't show.
pub fn Survey.disturb(edit self, path: Str, take unrest: Unrest, now: MonotonicTime) {
  claim every other, entry in @entries {
    if other == path {
      entry.state is :unsettled(_) and entry.still_since == now
    } else {
      (old @entries).get(other) == some(entry)
    }
  }

  if edit @entries.get(path) is some(entry) {
    entry = Entry { stamp: entry.stamp, still_since: now, state: :unsettled(unrest) }
  }
}
