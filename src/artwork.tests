fn names_in(addresses: [Str]) -> List<Text> {
  css = addresses.map(address => "src: url('{address}');").join("")
  linked_files("a.css", :css, css).map(need => need.name)
}

test "an address becomes a file's name, once" {
  expect names_in(["my%20logo.svg#a", " my logo.svg?v=2", "100%.png"])
    == ["my logo.svg", "100%.png"]
}

test "what's in the artwork itself isn't needed" {
  expect names_in(["", "#shadow", "DATA:image/png;base64,AAAA"]).is_empty()
}

fn names_in_file(format: Format, contents: [u8]) -> List<Text> {
  linked_files("a", format, contents).map(need => need.name)
}

test "artwork with any stretch not filled in is refused" (format: Format, start: u8, size: u8) {
  var damaged = copy match format {
    :css => "@import 'a'; p \{ fill: url(b) }\n".bytes
    :svg => "<svg><use href='a'/><g fill='url(b)'/></svg>\n".bytes
  }

  expect names_in_file(format, damaged) == ["a", "b"]
  last = damaged.size - 1  // Zeros at the very end are for doubts.stet.
  from = Int(start) % last
  for at in from..min(from + 1 + Int(size), last) { damaged[at] = 0 }
  expect names_in_file(format, damaged) fails Malformed { .. }
}

test "a zero at the end of an SVG is harmless" {
  expect names_in_file(:svg, "<svg><use href='a'/></svg>\u{0}") == ["a"]
}

// A file that has been edited by hand may be in UTF-8, though it still says that it's Latin-1.
type Encoding = utf8 | latin1 | mislabeled

test "a name is the same in any encoding" (format: Format, encoding: Encoding, codes: List<u8>) {
  // The accented letters of Latin-1 are its last 64 characters.
  in_latin1 = concat([codes.map(code => code | 0xc0), ".png"])
  name = Text.from_latin1(in_latin1)
  label = if encoding is :utf8 { "UTF-8" } else { each("ISO-8859-1", "windows-1252") }
  written = if encoding is :latin1 { in_latin1 } else { copy name.bytes }
  contents = match format {
    :svg => concat(["<?xml version='1.0' encoding='{label}'?><svg href='", written, "'/>"])
    :css => concat(["@charset \"{label}\"; @import '", written, "';"])
  }

  expect names_in_file(format, contents) == [name]
}
