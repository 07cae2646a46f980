// Tells whether a name's matches are copies of one file, and if so, which of them to use.

import system
import ./contents { Contents }
import ./index { Index }
import ./needs { Checksum }
import ./survey { Survey, Unrest }

// `paths` are the matches that were chosen among with no question. `compared` has the checksum of
// each file that was looked at to show that the choice makes no difference.
pub data Copies { paths: Set<Text> = Set(), compared: Map<Text, Checksum> = Map() }

pub fn Copies.add(edit self, more: Copies) {
  @paths.add_all(more.paths)
  for path, checksum in more.compared { @compared[path] = checksum }
}

// Why a name's matches can't be taken for copies.
pub type Mismatch = unsettled(path: Text, unrest: Unrest) | different

pub fn contents_of(path: Str, survey: Survey) -> read Contents? {
  if (try survey.entries.get(path)).state is :settled(contents) { contents } else { none }
}

pub fn checksum_of(path: Str, survey: Survey) -> Checksum? {
  copy contents_of(path, survey)?.sha256
}

// All of the files have settled, with one checksum.
pub spec fn have_same_bytes(paths: [Text], survey: Survey) -> Bool {
  every path in paths { are_copies(paths[0], path, survey) }
}

// They have the same bytes, and list no other files.
pub spec fn are_plain_copies(paths: [Text], survey: Survey) -> Bool {
  have_same_bytes(paths, survey) and every path in paths {
    survey.entries.get(path)?.state is some(:settled(contents)) and contents.needs.is_empty()
  }
}

spec fn are_copies(path: Text, other_path: Text, survey: Survey) -> Bool {
  survey.entries.get(path)?.state is some(:settled(one))
    and survey.entries.get(other_path)?.state is some(:settled(other))
    and one.sha256 == other.sha256
}

// Fails if it may make a difference which of the files is used. A list or a drawing names
// others from its own folder, so what its copies lead to has to be alike too, at any depth.
pub fn compare(paths: [Text], survey: Survey, index: Index) -> Copies {
  require paths.size > 1
  claim if succeeds { have_same_bytes(paths, survey) }
  claim if are_plain_copies(paths, survey) { succeeds }

  var compared = Map<Text, Checksum>(), seen = Set<(Text, Text)>()
  var pairs = pairs_to_compare(paths, survey)
  while pairs.pop() is some((path, other_path)) {
    invariant every at in 1..paths.size {
      pairs.has((paths[0], paths[at])) or are_copies(paths[0], paths[at], survey)
    }

    invariant if are_plain_copies(paths, survey) {
      every pair in pairs { pair.0 == paths[0] and paths.has(pair.1) }
    }

    one = contents_of(path, survey) else fail Mismatch.different
    other = contents_of(other_path, survey) else fail Mismatch.different
    if one.sha256 != other.sha256 or one.needs.size != other.needs.size { fail Mismatch.different }
    compared[path] = one.sha256
    compared[other_path] = other.sha256
    if one.needs.is_empty() or not seen.add((path, other_path)) { continue }

    for at, need in one.needs {
      (found, other_found) = (index.look_up(need), index.look_up(other.needs[at]))
      if found == other_found { continue }
      (:matches(these), :matches(those)) = (found, other_found) else fail Mismatch.different
      if these.is_empty() or those.is_empty() { fail Mismatch.different }
      pairs.append(pairs_to_compare(these + those, survey))
    }
  }

  Copies { paths: Set.of(paths), compared }
}

// Returns why a file has yet to settle. A link or a file that can't be read may never do so, and
// isn't waited for.
pub fn awaited(path: Str, survey: Survey) -> Unrest? {
  entry = try survey.entries.get(path)
  :unsettled(unrest) = entry.state else return none
  if entry.stamp.is_plain_file() and unrest is not :unreadable(_) { copy unrest } else { none }
}

// Pairs the first file with each other, once all have settled.
fn pairs_to_compare(paths: [Text], survey: Survey) -> List<(Text, Text)> {
  for path in paths {
    if awaited(path, survey) is some(unrest) { fail Mismatch.unsettled(path, unrest) }
  }

  paths[1..].map(path => (copy paths[0], copy path))
}

// `released` has the files of the job's latest revision.
pub fn preferred(paths: [Text], released: Map<Text, Checksum>) -> Text? {
  claim (result is none) == paths.is_empty()
  claim if result is some(chosen) { paths.has(chosen) }

  // No other copy takes the place of one that was released.
  claim if result is some(chosen) {
    every path in paths { released.has(chosen) or not released.has(path) }
  }

  copy paths.min_by(path => (not released.has(path), path.count("/"), system.raw_name_bytes(path)))
}
