// Decides whether a job is one that has been released before, under another path.

import codec
import json
import sha256
import ./answers { Answers }
import ./jobs { Job }
import ./names
import ./questions { Question }
import ./revisions { Revision }

// A hash of a set of facts, in hex.
pub type Fingerprint = Text

fn fingerprint(facts: Set<Text>) -> Fingerprint {
  codec.hex(sha256.sha256(json.encode(facts.keys().sorted())))
}

// What's remembered of a revision. `folder` is its name in ready/. `own` covers the checksums of
// its own files, and `shared` and `whole` cover names as well.
pub data Release { folder: Text, own: Fingerprint, shared: Fingerprint, whole: Fingerprint }

pub fn Release.of(job: Job, revision: Revision) -> Release {
  var own = Set<Text>(), shared = Set<Text>(), whole = Set<Text>()
  for path, checksum in revision.files {
    // The manifest is the only file that can be renamed with no change to any file's contents.
    key = names.key(path)
    named = if key == job.key { copy checksum } else { "{checksum} {names.last_name(key)}" }
    whole.add(named)
    if job.owns(path) { own.add(checksum) } else { shared.add(named) }
  }

  Release {
    folder: revisions.folder_name(job.name, revision.number),
    own: fingerprint(own),
    shared: fingerprint(shared),
    whole: fingerprint(whole),
  }
}

// A move can turn an own file into a shared one, or back, and leave the job as a whole the same.
pub fn Release.repeats(self, earlier: Release) -> Bool {
  @own == earlier.own or @whole == earlier.whole
}

pub fn Release.has_shared_files_of(self, earlier: Release) -> Bool {
  @shared == earlier.shared or @whole == earlier.whole
}

// The question is about the job's own files, so a change to a shared one leaves its answer
// standing.
pub fn question(job: Job, revision: Revision, earlier: Release) -> Question {
  own = revision.files.filter_map((path, checksum) => if job.owns(path) {
    "{checksum} {path}"
  } else {
    none
  })

  questions.about([job.subject, "repeats", earlier.folder, fingerprint(Set.of(own))])
}

// Returns the one of these releases that the operator has agreed to repeat.
pub fn agreed(job: Job, revision: Revision, repeated: [Release], answers: Answers) -> Release? {
  copy repeated.first_where(earlier => answers.has_agreed(question(job, revision, earlier)))
}
