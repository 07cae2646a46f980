// Decides whether a complete job is a new revision. Only names and contents count, so a file that's
// touched, or sent again unchanged, doesn't make one.

import error
import json { Json }
import ./needs { Checksum }

pub type Number = Int where it >= 1

// `files` has the checksum of each part, by its path. `subject` is its job's, but a record may have
// none (older.stet).
pub data Revision { number: Number, files: Map<Text, Checksum>, subject: Text? = none }

pub Revision is Json { is_saved = true }

// Returns the revision to release after `latest`, or none if these files are that revision.
pub fn next(latest: Revision?, subject: Str, files: Map<Text, Checksum>) -> Revision? {
  claim fails == (latest is some(last) and last.files != files and last.number == Int.max_value())
  claim if succeeds {
    (result is none) == (latest is some(released) and released.files == files)
  }

  claim if succeeds and result is some(revision) {
    revision.files == files
      and revision.subject == subject
      and revision.number == (latest?.number else 0) + 1
  }

  previous = latest else return Revision { number: 1, files, subject }
  if previous.files == files { return none }
  number = previous.number.checked_add(1)
    else fail error.other("its record is damaged: no number comes after {previous.number}")
  Revision { number, files, subject }
}

// Returns the name of a revision's folder in ready/. A correction has to stand out there, since the
// revision that it replaces may be on its way to the press.
pub fn folder_name(job_name: Str, number: Number) -> Text {
  if number == 1 { "{job_name}-r1" } else { "{job_name}-r{number}-CORRECTION" }
}

pub type Difference = added | changed | removed

pub fn differences(before: Revision, after: Revision) -> List<(Text, Difference)> {
  var found = List<(Text, Difference)>()
  for path, checksum in after.files {
    match before.files.get(path) {
      none => found.push((path, :added))
      some(earlier) => if earlier != checksum { found.push((path, :changed)) }
    }
  }

  for path, _ in before.files {
    if not after.files.has(path) { found.push((path, :removed)) }
  }

  found
}
