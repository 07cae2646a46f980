// What the operator's answers have said of the files that were offered for one slot.

import ./choices { Choice }
import ./names
import ./needs { Checksum }

pub type Verdict = picked | passed_over

// The operator's last word on each path that was offered, and the bytes that it passed over.
pub data Verdicts { paths: Map<Text, Verdict> = Map(), passed_bytes: Set<Checksum> = Set() }

// A file that's sent again may have its path in another case.
pub fn Verdicts.passes_over(self, path: Str, checksum: Checksum?) -> Bool {
  if checksum is some(bytes) and @passed_bytes.has(bytes) { return true }
  if @paths.get(path) is some(verdict) { return verdict is :passed_over }
  @paths.any((other, verdict) => verdict is :passed_over and names.fold(other) == names.fold(path))
}

// Each other path on offer is passed over, and so are all the bytes on offer but the picked ones.
pub spec fn Verdicts.passes_over_rest(self, choice: Choice, picked: Text) -> Bool {
  (every path in choice.paths { path == picked or @paths.get(path) == :passed_over })
    and every _, checksum in choice.checksums {
      choice.checksums.get(picked) == checksum or @passed_bytes.has(checksum)
    }
}

// Passes over all that's on offer, and then takes that back for the pick, which marks it as picked.
pub fn Verdicts.pick(edit self, choice: Choice, picked: Text) {
  claim @passes_over_rest(choice, picked)
  claim not @passes_over(picked, choice.checksums.get(picked))
  claim every path: Text {
    choice.paths.has(path) or path == picked or @paths.get(path) == (old @paths).get(path)
  }

  for path in choice.paths { @paths[path] = :passed_over }
  for _, checksum in choice.checksums { @passed_bytes.add(checksum) }
  @stop_passing_over(picked, choice.checksums.get(picked))
}

// The mark outranks a verdict on the same path in another case, so a file that was passed over
// needs it. Any other is left unmarked, since a mark also lets a copy in another job's folder be
// used, and the operator may have picked it for some other slot.
pub fn Verdicts.stop_passing_over(edit self, picked: Text, checksum: Checksum?) {
  claim not @passes_over(picked, checksum)
  claim every path: Text { path == picked or @paths.get(path) == (old @paths).get(path) }

  if not @passes_over(picked, checksum) { return }
  @paths[picked] = :picked
  if checksum is some(bytes) { _ = @passed_bytes.swap_remove(bytes) }
}
