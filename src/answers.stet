// The operator's answers. A question is known by a hash of the files that it's about, so an answer
// stops counting as soon as those are different.

import codec
import json { Json }
import sha256

pub type Question = Text

pub fn question_about(facts: [Text]) -> Question {
  codec.hex(sha256.sha256(json.encode(facts))[..6])
}

// Options are numbered from 1.
pub type Option = Int where it >= 1

// `options` are the ones that were picked. `last_options` says how far each question's went, since
// its note no longer does.
pub data Answers {
  options: Map<Question, Option> = Map(),
  last_options: Map<Question, Option> = Map(),
}

pub Answers is Json { is_saved = true }

// Returns what the operator types to give an answer.
pub fn code(question: Question, option: Option) -> Text { "{question}-{option}" }

pub fn parse_code(text: Str) -> (Question, Option)? {
  (question, some(digits)) = text.cut('-') else return none
  (copy question, try Option.of(try digits.parse_digits(10)))
}

expect parse_code(code("abc", 2)) == ("abc", 2)
expect parse_code("abc-0") is none and parse_code("abc") is none
