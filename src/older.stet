// The older forms of the shop's records that are still read. Builds have no numbers, so each is
// named here for the first feature that it lacked, along with the last file in saved/ that it had.
// A build also has the older forms of each one below it.
//
// The build before passing over (0003):
// - It kept no choices, and its answers have no verdicts. Those answers still count, and its notes'
//   questions can still be answered, but neither passes anything over. See `choices.load`.
//
// The build before closing (0004):
// - Its revisions have no `subject`, and it kept no history. `history.repeated_by` reads each job's
//   latest in, once for each customer, and `add_to_history` saves one that's replaced before that.
// - It kept no sightings, so closing one of its jobs goes by `sighting`.
//
// The build before passing over by bytes (0005):
// - Its answers are an `AnswersV1`, so what they passed over is only known by its path. They're
//   saved in the new form with the next answer, and then that build can't read them.
// - Its choices have only a slot and paths, and `Choice` has defaults for the rest.
// - It recorded no verdict for a yes to an only match in another job's folder. See `has_picked`.

import json { Json }
import ./dossiers { Dossier }
import ./history
import ./jobs { Job }
import ./needs { Need }
import ./postings
import ./questions { Option, Question }
import ./releases
import ./repeats { Release }
import ./revisions { Revision }
import ./shop { Shop }
import ./sightings { OwnFile, Sighting }
import ./slots { Slot }
import ./verdicts { Verdict }

// Call this before a correction replaces the job's record. A newer record is in the history
// already.
pub fn add_to_history(shop: Shop, job: Job, replaced: Revision) {
  if replaced.subject is none {
    history.add(shop, job.customer(), [Release.of(job, replaced)])
  }
}

// Stands in for a job's last sighting. The job was looked at when its note or its record was
// written.
pub fn sighting(shop: Shop, name: Str) -> Sighting {
  noted_at = postings.date(shop, name)
  var files = Map<Text, OwnFile>()
  if (releases.latest(shop, name) catch _ { none }) is some(released) {
    for path, sha256 in released.files {
      files[path] = OwnFile { sha256, is_read: noted_at is none }
    }
  }

  Sighting { files, horizon: noted_at else releases.record_date(shop, name) }
}

pub data AnswersV1 {
  options: Map<Question, Option> = Map(),
  last_options: Map<Question, Option> = Map(),
  verdicts: Map<Slot, Map<Text, Verdict>> = Map(),
}

pub AnswersV1 is Json

// Returns whether the operator agreed to this file when it was the name's only match.
pub fn has_picked(dossier: Dossier, need: Need, path: Text) -> Bool {
  dossier.answers.has_agreed(dossier.which_of(need, [path]))
}
