// Tells whether a name's matches are copies of one file, and if so, which of them to use.

import system
import ./contents { Contents }
import ./needs { Checksum }
import ./survey { Survey, Unrest }

// `paths` are the matches that were chosen among with no question. `compared` has the checksum of
// each file that was looked at to show that the choice makes no difference.
pub data Copies { paths: Set<Text> = Set(), compared: Map<Text, Checksum> = Map() }

pub fn Copies.add(edit self, more: Copies) {
  @paths.add_all(more.paths)
  for path, checksum in more.compared { @compared[path] = checksum }
}

// Returns a file that has yet to settle. A link or a file that can't be read may never do so, and
// isn't waited for.
pub fn still_arriving(paths: [Text], survey: Survey) -> (Text, Unrest)? {
  for path in paths {
    if survey.entries.get(path) is some(entry)
        and entry.stamp.is_plain_file()
        and entry.state is :unsettled(unrest)
        and unrest is not :unreadable(_) {
      return (path, unrest)
    }
  }

  none
}

pub fn contents_of(path: Str, survey: Survey) -> read Contents? {
  if (try survey.entries.get(path)).state is :settled(contents) { contents } else { none }
}

// Returns none if it may make a difference which of the files is used. One that lists others may
// mean different files from each folder.
pub fn compare(paths: [Text], survey: Survey) -> Copies? {
  first = try contents_of(paths[0], survey)
  var compared = Map<Text, Checksum>()
  for path in paths {
    other = try contents_of(path, survey)
    if other.sha256 != first.sha256 or not other.needs.is_empty() { return none }
    compared[path] = other.sha256
  }

  Copies { paths: Set.of(paths), compared }
}

// `released` has the files of the job's latest revision.
pub fn preferred(paths: [Text], released: Map<Text, Checksum>) -> Text? {
  copy paths.min_by(path => (not released.has(path), path.count("/"), system.raw_name_bytes(path)))
}
