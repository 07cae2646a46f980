// Reads a manifest, or a list, which has the same form:
//
//     # Spring flyer
//     font     Brand Regular.otf
//     artwork  art/cover.tif  size=48213  sha256=9f86d081…
//     end
//
// The last line tells a whole manifest from one whose copy has stalled.

import ./needs { Kind, Malformed, Need }

type BadLine { reason: Text }

const blanks = ascii_set(" \t")

pub fn parse(path: Str, contents: [u8]) -> List<Need> {
  text = contents.utf8() else fail Malformed { reason: "it isn't UTF-8 text" }
  var found = List<Need>(), has_ended = false, line_number = 0
  for raw_line in text.trim_prefix("\u{feff}").split('\n') {
    line_number += 1
    line = raw_line.trim()
    if line.is_empty() or line.starts_with("#") { continue }
    if has_ended {
      fail Malformed { reason: "line {line_number} comes after \"end\"" }
    }

    if line == "end" {
      has_ended = true
      continue
    }

    need = parse_line(path, line) catch e {
      fail Malformed { reason: "line {line_number}: {e.reason}" }
    }

    needs.add(edit found, need)
  }

  if not has_ended {
    fail Malformed { reason: "its last line isn't \"end\", so it may have been cut short" }
  }

  if found.is_empty() { fail Malformed { reason: "it lists no files" } }
  found
}

fn parse_line(path: Str, line: Str) -> Need {
  keyword = line[..line.find_in(blanks) else line.size]
  kind: Kind = match keyword {
    "font" => :font
    "artwork" => :artwork
    "file" => :file
    else => fail BadLine { reason: "expected font, artwork, file or end" }
  }

  // A name may have spaces in it, so the options are taken from the end of the line.
  var need = Need { kind, name: "", listed_in: path }, rest = line[keyword.size..].trim()
  while take_option(last_word(rest), edit need) { rest = rest.trim_suffix(last_word(rest)).trim() }

  if rest.is_empty() {
    fail BadLine { reason: "expected a file's name after {keyword}" }
  }

  need.name = rest.replace("\\", "/")
  need
}

fn last_word(text: Str) -> Str {
  blank = text.bytes.find_last_where(byte => blanks.has(byte)) else return text
  text[blank + 1..]
}

// Returns false if the word isn't an option.
fn take_option(word: Str, edit need: Need) -> Bool {
  if word.strip_prefix("size=") is some(digits) {
    if need.size is not none { fail BadLine { reason: "the size is given twice" } }
    size = digits.parse_digits(10) else fail BadLine { reason: "a size is a number of bytes" }
    need.size = size
    return true
  }

  if word.strip_prefix("sha256=") is some(digits) {
    if need.sha256 is not none { fail BadLine { reason: "the checksum is given twice" } }
    if digits.size != 64 or digits.bytes.any(digit => digit.to_digit(16) is none) {
      fail BadLine { reason: "a checksum has 64 hex digits" }
    }

    need.sha256 = digits.lower_ascii()
    return true
  }

  false
}
