fn names_in(addresses: [Str]) -> List<Text> {
  css = addresses.map(address => "src: url('{address}');").join("")
  linked_files("a.css", :css, css).map(need => need.name)
}

test "an address becomes a file's name, once" {
  expect names_in(["my%20logo.svg#a", " my logo.svg?v=2", "100%.png"])
    == ["my logo.svg", "100%.png"]
}

test "what's in the artwork itself isn't needed" {
  expect names_in(["", "#shadow", "DATA:image/png;base64,AAAA"]).is_empty()
}

fn names_in_file(format: Format, contents: [u8]) -> List<Text> {
  linked_files("a", format, contents).map(need => need.name)
}

test "artwork with any stretch not filled in is refused" (format: Format, start: u8, size: u8) {
  var damaged = copy match format {
    :css => "@import 'a'; p \{ fill: url(b) }\n".bytes
    :svg => "<svg><use href='a'/><g fill='url(b)'/></svg>\n".bytes
  }

  expect names_in_file(format, damaged) == ["a", "b"]
  last = damaged.size - 1  // Zeros at the very end are for doubts.stet.
  from = Int(start) % last
  for at in from..min(from + 1 + Int(size), last) { damaged[at] = 0 }
  expect names_in_file(format, damaged) fails Malformed { .. }
}

test "a zero at the end of an SVG is harmless" {
  expect names_in_file(:svg, "<svg><use href='a'/></svg>\u{0}") == ["a"]
}
