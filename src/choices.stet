// Keeps what each of a job's questions about which file to use has on offer. `answer` can't see the
// drop folder, so this is how it knows what a pick passes over.

import json { Json }
import ./dossiers { Dossier }
import ./jobs { Progress }
import ./names
import ./needs { Checksum, Need }
import ./questions { Question }
import ./shop { Shop }
import ./slots { Slot }

// What a question offers for a slot, in the order of its options. `checksums` are by path, for the
// files that could be read. `name` is as it's listed, and `is_listed` says that it still is. A
// record may have none of those three (older.stet).
pub data Choice {
  slot: Slot,
  paths: List<Text>,
  checksums: Map<Text, Checksum> = Map(),
  name: Text? = none,
  is_listed: Bool = true,
}

pub fn Choice.listed_name(self) -> Str { @name else names.last_name(@slot) }

// A job's questions about which file to use, whether or not they've been answered, until they
// lapse.
pub data Choices { by_question: Map<Question, Choice> = Map() }

pub Choices is Json { is_saved = true }

// `earlier` is from the job's look before this one.
pub fn observe(dossier: Dossier, progress: Progress, earlier: Choices) -> Choices {
  wanted = progress.wanted(dossier.job)

  // A question doesn't lapse just because the file that lists its name is being edited.
  listed = Set.of(wanted.map(need => dossier.slot(need)))
  var found = copy earlier
  found.by_question.retain((_, choice) => not listed.has(choice.slot))
  for _, edit choice in found.by_question { choice.is_listed = false }

  for need in wanted {
    :matches(paths) = dossier.index.look_up(need) else continue
    if not may_be_answered(dossier, need, paths) { continue }

    // A file can be unsettled again with the same stamp, and so the same question.
    question = dossier.which_of(need, paths)
    var checksums: Map<Text, Checksum> = earlier.by_question.get(question)?.checksums else Map()
    for path in paths {
      if dossier.checksum_of(path) is some(checksum) { checksums[path] = checksum }
    }

    found.by_question[question] = Choice {
      slot: dossier.slot(need),
      paths,
      checksums,
      name: need.name,
    }
  }

  found
}

// Returns whether a name with these matches may be asked about, or may have an answer that stands.
fn may_be_answered(dossier: Dossier, need: Need, paths: [Text]) -> Bool {
  [only] = paths else return paths.size > 1
  dossier.answers.has_picked(dossier.slot(need), only)
    or dossier.is_passed_over_for_name(need, only)
    or dossier.index.other_job(dossier.job.key, need, only) is not none
}

pub const folder = "private/choices"

fn record_path(name: Str) -> Text { "{folder}/{name}.json" }

// Returns none if the job has never had a choice, or only before they were kept (older.stet). A
// damaged record counts as empty, since the next look works the choices out again.
pub fn load(shop: Shop, name: Str) -> Choices? {
  saved = try shop.read_if_there(record_path(name))
  json.decode_saved<Choices>(saved) catch _ { Choices {} }
}

pub fn save(shop: Shop, name: Str, choices: Choices) {
  shop.folder.make_folders(folder)
  shop.folder.save(record_path(name), json.encode(choices))
}

// Returns the choices of the job that has this question among them.
pub fn find(shop: Shop, question: Question) -> Choices? {
  for name in shop.names_in(folder, ".json") {
    choices = load(shop, name) else continue
    if choices.by_question.has(question) { return choices }
  }

  none
}
