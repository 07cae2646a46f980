// Names the questions that the operator is asked. A question is known by a hash of the files that
// it's about, so an answer stops counting as soon as those are different. Answers are saved under
// these hashes, so a change to what goes into one would lose them.

import codec
import json
import sha256
import ./contents { Contents }
import ./jobs { Job }
import ./needs { Need }
import ./slots
import ./survey { Survey }

pub type Question = Text

// Options are numbered from 1.
pub type Option = Int where it >= 1

// The only option of a question that asks whether to go ahead.
pub const yes: Option = 1

pub fn about(facts: [Text]) -> Question { codec.hex(sha256.sha256(json.encode(facts))[..6]) }

// Asks which of a name's matches to use, or whether to use its only one. The question covers every
// match, since a correction may go to the one that was passed over.
pub fn which_of(job: Job, need: Need, paths: [Text], survey: Survey) -> Question {
  var facts: List<Text> = [job.subject, slots.spelling(need)]
  for path in paths {
    stamp = survey.entry_at(path).stamp
    facts.append([path, "{stamp.size} {stamp.modified} {stamp.changed}"])
  }

  about(facts)
}

// Asks whether to use a file that looks unfinished.
pub fn whether_to_use(job: Job, path: Str, contents: Contents) -> Question {
  about([job.subject, path, contents.sha256])
}

// Returns what the operator types to give an answer.
pub fn code(question: Question, option: Option) -> Text { "{question}-{option}" }

pub fn parse_code(text: Str) -> (Question, Option)? {
  (question, some(digits)) = text.cut('-') else return none
  (copy question, try Option.of(try digits.parse_digits(10)))
}

expect parse_code(code("abc", 2)) == ("abc", 2)
expect parse_code("abc-0") is none and parse_code("abc") is none
