// Tells whether a name's matches are copies of one file, and if so, which of them to use.

import system
import ./contents { Contents }
import ./needs { Checksum }
import ./survey { Survey, Unrest }

// Returns a file that has yet to settle. A link or a file that can't be read may never do so, and
// isn't waited for.
pub fn still_arriving(paths: [Text], survey: Survey) -> (Text, Unrest)? {
  for path in paths {
    if survey.entries.get(path) is some(entry)
        and entry.stamp.is_plain_file()
        and entry.state is :unsettled(unrest)
        and unrest is not :unreadable(_) {
      return (path, unrest)
    }
  }

  none
}

pub fn contents_of(path: Str, survey: Survey) -> read Contents? {
  if (try survey.entries.get(path)).state is :settled(contents) { contents } else { none }
}

// Returns whether it makes no difference which of the files is used. One that lists others may mean
// different files from each folder.
pub fn are_alike(paths: [Text], survey: Survey) -> Bool {
  first = contents_of(paths[0], survey) else return false
  paths.all(path => {
    contents_of(path, survey) is some(other)
      and other.sha256 == first.sha256
      and other.needs.is_empty()
  })
}

// `released` has the files of the job's latest revision.
pub fn preferred(paths: [Text], released: Map<Text, Checksum>) -> Text? {
  copy paths.min_by(path => (not released.has(path), path.count("/"), system.raw_name_bytes(path)))
}
