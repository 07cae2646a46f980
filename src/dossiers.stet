// Gathers what's known about one job, for the code that follows it and chooses its files.

import ./answers { Answers }
import ./copies
import ./index { Index }
import ./jobs { Job }
import ./needs { Checksum, Need }
import ./questions { Question }
import ./slots { Slot }
import ./survey { Survey }

// `survey` and `index` are of one scan of the customer's folder. `released` has the files of the
// job's latest revision.
pub data Dossier {
  job: read Job,
  survey: read Survey,
  index: read Index,
  answers: read Answers,
  released: read Map<Text, Checksum>,
}

pub fn Dossier.slot(self, need: Need) -> Slot { slots.slot(@job, need) }

// It's none until the file has settled.
pub fn Dossier.checksum_of(self, path: Str) -> Checksum? { copies.checksum_of(path, @survey) }

pub fn Dossier.which_of(self, need: Need, paths: [Text]) -> Question {
  questions.which_of(@job, need, paths, @survey)
}

pub fn Dossier.is_passed_over_for_name(self, need: Need, path: Str) -> Bool {
  @answers.passes_over_for_name(@slot(need), need.name, path, @checksum_of(path))
}

pub fn Dossier.is_passed_over_for_slot(self, need: Need, path: Str) -> Bool {
  @answers.passes_over_for_slot(@slot(need), path, @checksum_of(path))
}

// Returns whether the latest revision has the file as it is now.
pub fn Dossier.is_released(self, path: Str) -> Bool {
  copies.contents_of(path, @survey) is some(contents) and @released.get(path) == contents.sha256
}
