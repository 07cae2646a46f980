// The operator's answers. A question is known by a hash of the files that it's about, so an answer
// stops counting as soon as those are different. Only what it passed over outlasts it.

import codec
import json { Json }
import sha256
import ./names

pub type Question = Text

pub fn question_about(facts: [Text]) -> Question {
  codec.hex(sha256.sha256(json.encode(facts))[..6])
}

// Options are numbered from 1.
pub type Option = Int where it >= 1

// One name in one job, which a file has to fill.
pub type Slot = Text

// What a question offers for a slot, in the order of its options.
pub data Choice { slot: Slot, paths: List<Text> }

// A job's questions about which file to use, whether or not they've been answered, until they
// lapse.
pub data Choices { by_question: Map<Question, Choice> = Map() }

pub Choices is Json { is_saved = true }

pub type Verdict = picked | passed_over

// `options` are the ones that were picked. `last_options` says how far each question's went, since
// its note no longer does. `verdicts` has the operator's last word on each path that was offered.
pub data Answers {
  options: Map<Question, Option> = Map(),
  last_options: Map<Question, Option> = Map(),
  verdicts: Map<Slot, Map<Text, Verdict>> = Map(),
}

pub Answers is Json { is_saved = true }

spec fn Answers.verdict(self, slot: Slot, path: Text) -> Verdict? {
  (try @verdicts.get(slot)).get(path)
}

// Picks one of a choice's paths, and passes over the rest.
pub fn Answers.pick(edit self, choice: Choice, option: Option) {
  claim every path in choice.paths {
    if choice.paths.get(option - 1) != path { @has_passed_over(choice.slot, path) }
  }

  // It changes the word on nothing else.
  claim every slot: Slot {
    every path: Text {
      (slot == choice.slot and choice.paths.has(path))
        or @verdict(slot, path) == (old self).verdict(slot, path)
    }
  }

  edit verdicts = @verdicts.get_or_insert(choice.slot, Map())
  for at, path in choice.paths {
    invariant every other: Text {
      choice.paths.has(other) or verdicts.get(other) == (old self).verdict(choice.slot, other)
    }

    invariant every i in 0..at {
      choice.paths.get(option - 1) == choice.paths[i]
        or verdicts.get(choice.paths[i]) == :passed_over
    }

    verdicts[path] = if at + 1 == option { :picked } else { :passed_over }
  }
}

// A file that's sent again may have its path in another case.
pub fn Answers.has_passed_over(self, slot: Slot, path: Str) -> Bool {
  verdicts = @verdicts.get(slot) else return false
  if verdicts.get(path) is some(verdict) { return verdict is :passed_over }
  verdicts.any(
    (other, verdict) => verdict is :passed_over and names.fold(other) == names.fold(path)
  )
}

pub fn Answers.has_picked(self, slot: Slot, path: Str) -> Bool {
  @verdicts.get(slot) is some(verdicts) and verdicts.get(path) == :picked
}

// Returns what the operator types to give an answer.
pub fn code(question: Question, option: Option) -> Text { "{question}-{option}" }

pub fn parse_code(text: Str) -> (Question, Option)? {
  (question, some(digits)) = text.cut('-') else return none
  (copy question, try Option.of(try digits.parse_digits(10)))
}

expect parse_code(code("abc", 2)) == ("abc", 2)
expect parse_code("abc-0") is none and parse_code("abc") is none
