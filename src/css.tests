fn addresses(css: [u8]) -> List<Text> {
  var found = List<Text>()
  each_address(css, address => found.push(address.utf8_lossy()))
  found
}

test "imports and urls are found, however they're quoted" {
  css =
    `@IMPORT "a.css"; @import url(b.css); @font-face { src: URL( 'c (1).otf' ) format("opentype") }`
  expect addresses(css) == ["a.css", "b.css", "c (1).otf"]
  expect addresses(`fill: url(caf\e9 \ x\).svg)`) == ["caf\u{e9} x).svg"]
}

test "comments, other strings and namespaces aren't addresses" {
  expect addresses(
    `@namespace url(http://w3.org); /* url(a) */ p { content: "url(b)"; x: blurl(c) }`
  ) == []
}

test "a namespace or an import ends at its semicolon" {
  expect addresses(`@namespace url(a); p { fill: url(b) } @import "c"; p { content: "d"; x: url }`)
    == ["b", "c"]
}

test "two stray apostrophes don't hide the rules between them" {
  css = "// don't edit\np \{ color: red }\n@font-face \{ src: url(a.otf) }\n// that's all\n"
  expect addresses(css) == ["a.otf"]
}

test "styles that stop partway are refused" {
  expect addresses(each("p \{ fill: red", "x: url(a.p", "/* a", "@import 'a")) fails Malformed {
    ..,
  }
}

// `names` are the addresses that a browser finds in the lines, whatever lines are around them.
table Lines    | text: Str                  | names: Str {
  font         | "p \{ src: url(a) }"       | "a"
  import_rule  | "@import 'b';"             | "b"
  apostrophe   | "p \{ font: Bob's;\n}"     | ""
  quote        | "p \{ width: 5\";\r\n}"    | ""
  long_string  | "p \{ x: 'a\\\nurl(no)' }" | ""
  long_name    | "@import 'c\\\r\nd';"      | "cd"
  ended_escape | "@import '\\65\nf';"       | "ef"
  long_comment | "/* it's\nurl(no) */"      | ""
}

test "a style sheet has the addresses of each of its lines" (sheet: List<Lines>) {
  expect addresses(sheet.map(lines => "{lines.text}\n").join(""))
    == sheet.map(lines => copy lines.names).filter(name => name != "")
}

table Piece   | text: Str {
  url         | "url("
  import_rule | "@import"
  quote       | "'"
  escape      | "\\"
  digits      | "d800"
  comment     | "/*"
  close       | "*/)}"
}

test "no mix of pieces makes the reader panic" (pieces: List<Piece>) {
  _ = addresses(pieces.map(piece => piece.text).join("")) catch _ { [] }
}
