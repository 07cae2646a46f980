// Made-up folders, for the tests of the modules that touch no disk.

import system { FileKind, FileTime }
import ./contents
import ./jobs { Job }
import ./survey { Scan, Stamp, Survey }

pub const quiet = 30s

pub fn job(key: Str) -> Job { Job { key, subject: "acme/{key}", name: "job" } }

pub fn stamp(size: Int, kind: FileKind = :file, links: Int = 1) -> Stamp {
  date = FileTime.from_seconds(0)
  Stamp { kind, size, links, device: 1, inode: 1, modified: date, changed: date }
}

pub fn scan_at(now: MonotonicTime, files: [(Text, Stamp)]) -> Scan {
  Scan { began: now, ended: now, files: Map.of_pairs(files) }
}

pub fn read_text(path: Str, text: Str) -> contents.Contents {
  var reader = contents.Reader.new(path)
  reader.add(text)
  reader.finish()
}
