// Turns the addresses in a piece of artwork into the files that it needs.

import system
import ./css
import ./needs { Malformed, Need }
import ./svg

pub type Format = svg | css

pub fn linked_files(path: Str, format: Format, contents: [u8]) -> List<Need> {
  if has_zeros_inside(contents) {
    fail Malformed { reason: "it has zeros in it, so it's unfinished or in UTF-16" }
  }

  if is_latin1(contents) {
    links_in(path, format, Text.from_latin1(contents))
  } else {
    links_in(path, format, contents)
  }
}

fn links_in(path: Str, format: Format, text: [u8]) -> List<Need> {
  var links = Links { listed_in: path }
  match format {
    :svg => svg.each_address(text, address => links.add(address))
    :css => css.each_address(text, address => links.add(address))
  }

  links.found
}

// A file that's been edited by hand may be in UTF-8 whatever it says. Windows-1252 has all of
// Latin-1's letters.
fn is_latin1(text: [u8]) -> Bool {
  if not text.starts_with("<?xml") and not text.starts_with("@charset") { return false }
  declaration = text.first_items(100).lower_ascii().replace("'", "\"")
  (declaration.contains(`"iso-8859-1"`) or declaration.contains(`"windows-1252"`))
    and text.utf8() is none
}

// Some programs end a sound file with a zero, so those at the end are left to doubts.stet.
fn has_zeros_inside(text: [u8]) -> Bool {
  text.find(0) is some(first) and text[first..].any(byte => byte != 0)
}

// A drawing may use one file thousands of times, and `seen` makes that one need.
type Links { listed_in: Text, seen: Set<Text> = Set(), found: List<Need> = [] }

fn Links.add(edit self, address: [u8]) {
  name = file_named_by(address.trim()) else return
  if @seen.add(name) {
    needs.add(edit @found, Need { kind: :linked, name, listed_in: @listed_in })
  }
}

// Returns none for an address that's in the artwork itself.
fn file_named_by(address: [u8]) -> Text? {
  if address.first_items(5).equals_no_case_ascii("data:") { return none }
  path = address.cut('#').0.cut('?').0
  if path.is_empty() { return none }

  // Not every design program escapes its names, so "100%.png" is taken as it is.
  decoded = path.percent_decode() else copy path
  system.decode_file_name(decoded).replace("\\", "/")
}
