// The operator's answers. One stops counting as soon as the files that its question was about are
// different. Only what it passed over outlasts it.

import io
import json { Json }
import ./choices { Choice, Choices }
import ./needs { Checksum }
import ./older { AnswersV1 }
import ./questions { Option, Question }
import ./shop { Shop, decode_record }
import ./slots { Family, Slot, family_of, reaches }
import ./verdicts { Verdict, Verdicts }

// `options` are the ones that were picked. `last_options` says how far each question's went, since
// its note no longer does.
pub data Answers {
  options: Map<Question, Option> = Map(),
  last_options: Map<Question, Option> = Map(),
  verdicts: Map<Family, Map<Slot, Verdicts>> = Map(),
}

pub Answers is Json {
  is_saved = true
  version = 2

  fn upgrade(take old: AnswersV1) -> Answers {
    var verdicts = Map<Family, Map<Slot, Verdicts>>()
    for slot, paths in old.verdicts {
      verdicts.get_or_insert(family_of(slot), Map())[slot] = Verdicts { paths }
    }

    Answers { options: old.options, last_options: old.last_options, verdicts }
  }
}

fn Answers.verdicts_for(self, slot: Slot) -> read Verdicts? {
  (try @verdicts.get(family_of(slot))).get(slot)
}

// The operator took the one option of a question that asks whether to go ahead.
pub spec fn Answers.says_yes(self, question: Question) -> Bool { @options.get(question) == 1 }

pub fn Answers.has_agreed(self, question: Question) -> Bool {
  claim result == @says_yes(question)

  @options.get(question) == questions.yes
}

spec fn Answers.verdict(self, slot: Slot, path: Text) -> Verdict? {
  (try @verdicts_for(slot)).paths.get(path)
}

// Picks one of a choice's files, and passes over the rest, in each slot that its name reaches.
// Another slot that's in `standing` keeps its own answer, so nothing more is passed over there.
pub fn Answers.pick(edit self, choice: Choice, picked: Text, standing: Set<Slot>) {
  claim @verdicts_for(choice.slot) is some(verdicts) and verdicts.passes_over_rest(choice, picked)

  // The pick is passed over no longer, wherever it was.
  claim not @passes_over_for_name(
    choice.slot,
    choice.listed_name(),
    picked,
    choice.checksums.get(picked),
  )

  // It changes the word on no other path, and on no path in a slot that its name doesn't reach.
  claim every slot: Slot {
    every path: Text {
      (family_of(slot) == family_of(choice.slot)
          and reaches(choice.slot, choice.listed_name(), slot)
          and (choice.paths.has(path) or path == picked))
        or @verdict(slot, path) == (old self).verdict(slot, path)
    }
  }

  edit family = @verdicts.get_or_insert(family_of(choice.slot), Map())
  if not family.has(choice.slot) { family[choice.slot] = Verdicts {} }
  record_in_family(edit family, choice, picked, standing)
}

fn record_in_family(
  edit family: Map<Slot, Verdicts>,
  choice: Choice,
  picked: Text,
  standing: Set<Slot>,
) {
  claim every slot: Slot { family.has(slot) == (old family).has(slot) }
  claim every slot, verdicts in family {
    is_recorded(slot, (old family)[slot], verdicts, choice, picked)
  }

  keys = family.keys()
  for at, slot in keys {
    invariant every other: Slot { family.has(other) == (old family).has(other) }
    invariant every i in at..keys.size { identical(family[keys[i]], (old family)[keys[i]]) }
    invariant every i in 0..at {
      is_recorded(keys[i], (old family)[keys[i]], family[keys[i]], choice, picked)
    }

    if not reaches(choice.slot, choice.listed_name(), slot) { continue }
    if slot != choice.slot and standing.has(slot) {
      family[slot].stop_passing_over(picked, choice.checksums.get(picked))
    } else {
      family[slot].pick(choice, picked)
    }
  }
}

spec fn is_recorded(
  slot: Slot,
  earlier: Verdicts,
  later: Verdicts,
  choice: Choice,
  picked: Text,
) -> Bool {
  if not reaches(choice.slot, choice.listed_name(), slot) { return identical(later, earlier) }
  (slot != choice.slot or later.passes_over_rest(choice, picked))
    and not later.passes_over(picked, choice.checksums.get(picked))
    and every path: Text {
      choice.paths.has(path) or path == picked or later.paths.get(path) == earlier.paths.get(path)
    }
}

// `job_choices` are those of the job that asks, if the question is about which file to use.
pub data Answer { question: Question, option: Option, last_option: Option, job_choices: Choices? }

fn Answers.add(edit self, answer: Answer) {
  @options[answer.question] = answer.option
  @last_options[answer.question] = answer.last_option
  if answer.job_choices is some(all)
      and all.by_question.get(answer.question) is some(choice)
      and choice.paths.get(answer.option - 1) is some(picked) {
    @pick(choice, picked, @standing(all))
  }
}

// Returns the slots that a job still lists, and whose answers haven't lapsed.
fn Answers.standing(self, choices: Choices) -> Set<Slot> {
  Set.of(choices.by_question.filter_map((question, choice) => {
    if choice.is_listed and @options.has(question) { copy choice.slot } else { none }
  }))
}

// Returns whether the file's path or its bytes were passed over in any slot that this one's name
// reaches. If so, the file isn't used unasked.
pub fn Answers.passes_over_for_name(
  self,
  slot: Slot,
  name: Str,
  path: Str,
  checksum: Checksum?,
) -> Bool {
  family = @verdicts.get(family_of(slot)) else return false
  family.any((other, verdicts) => {
    verdicts.passes_over(path, checksum) and reaches(slot, name, other)
  })
}

// Returns whether they were passed over in this very slot. Only that undoes an answer that picked
// the file for it, so that Logo.png and logo.png can each keep the file that the other passed over.
pub fn Answers.passes_over_for_slot(self, slot: Slot, path: Str, checksum: Checksum?) -> Bool {
  @verdicts_for(slot) is some(verdicts) and verdicts.passes_over(path, checksum)
}

pub fn Answers.has_picked(self, slot: Slot, path: Str) -> Bool {
  @verdicts_for(slot) is some(verdicts) and verdicts.paths.get(path) == :picked
}

fn decode(saved: [u8]?) -> Answers {
  decode_record<Answers>(saved else return Answers {}, "private/answers.json")
}

// The answers, and the bytes that they were decoded from. Each release loads them, so they're only
// decoded again if those have changed.
pub type Loaded { pub readonly answers: Answers, saved: List<u8>? }

pub fn Loaded.new() -> Loaded { Loaded { answers: Answers {}, saved: none } }

// Brings `shop.answers()` up to date, and returns whether they've changed.
pub fn load(edit shop: Shop) -> Bool {
  saved = shop.read_if_there("private/answers.json")
  if saved == shop.loaded.saved { return false }
  shop.loaded = Loaded { answers: decode(saved), saved }
  true
}

// This runs beside the watcher, and perhaps beside another operator's answer.
pub fn save(shop: Shop, answer: Answer) {
  io.update("{shop.path}/private/answers.json", saved => {
    var updated = decode(saved)
    updated.add(answer)
    json.encode(updated).into_bytes()
  })
}
