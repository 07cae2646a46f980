// Made-up folders and files, for the tests that call a module directly.

import codec
import sha256
import system { FileKind, FileTime }
import ./contents
import ./jobs { Job }
import ./releases
import ./shop { Shop }
import ./survey { Scan, Stamp, Survey }

pub const quiet = 30s

pub fn job(key: Str) -> Job { Job { key, subject: "acme/{key}", name: "job" } }

pub fn stamp(size: Int, kind: FileKind = :file, links: Int = 1) -> Stamp {
  date = FileTime.from_seconds(0)
  Stamp { kind, size, links, device: 1, inode: 1, modified: date, changed: date }
}

pub fn scan_at(now: MonotonicTime, files: [(Text, Stamp)]) -> Scan {
  Scan { began: now, ended: now, files: Map.of_pairs(files) }
}

pub fn read_text(path: Str, text: Str) -> contents.Contents {
  var reader = contents.Reader.new(path)
  reader.add(text)
  reader.finish()
}

// Returns what a manifest's line says to give the checksum of these bytes.
pub fn checksum(bytes: [u8]) -> Text { "sha256={codec.hex(sha256.sha256(bytes))}" }

// The test has to have a fake disk.
pub fn open_shop() -> Shop {
  shop = Shop.open_or_create("shop")
  releases.prepare(shop)
  shop
}
