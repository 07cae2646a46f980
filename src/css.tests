fn addresses(css: [u8]) -> List<Text> {
  var found = List<Text>()
  each_address(css, address => found.push(address.utf8_lossy()))
  found
}

test "imports and urls are found, however they're quoted" {
  css =
    `@IMPORT "a.css"; @import url(b.css); @font-face { src: URL( 'c (1).otf' ) format("opentype") }`
  expect addresses(css) == ["a.css", "b.css", "c (1).otf"]
  expect addresses(`fill: url(caf\e9 \ x\).svg)`) == ["caf\u{e9} x).svg"]
}

test "comments, other strings and namespaces aren't addresses" {
  expect addresses(
    `@namespace url(http://w3.org); /* url(a) */ p { content: "url(b)"; x: blurl(c) }`
  ) == []
}

test "a namespace or an import ends at its semicolon" {
  expect addresses(`@namespace url(a); p { fill: url(b) } @import "c"; p { content: "d"; x: url }`)
    == ["b", "c"]
}

test "two stray apostrophes don't hide the rules between them" {
  css = "// don't edit\np \{ color: red }\n@font-face \{ src: url(a.otf) }\n// that's all\n"
  expect addresses(css) == ["a.otf"]
}

test "styles that stop partway are refused" {
  expect addresses(each("p \{ fill: red", "x: url(a.p", "/* a", "@import 'a")) fails Malformed {
    ..,
  }
}

// `names` are the addresses that a browser finds in the lines, whatever lines are around them.
table Lines    | text: Str                  | names: Str {
  font         | "p \{ src: url(a) }"       | "a"
  import_rule  | "@import 'b';"             | "b"
  apostrophe   | "p \{ font: Bob's;\n}"     | ""
  quote        | "p \{ width: 5\";\r\n}"    | ""
  long_string  | "p \{ x: 'a\\\nurl(no)' }" | ""
  long_name    | "@import 'c\\\r\nd';"      | "cd"
  ended_escape | "@import '\\65\nf';"       | "ef"
  open_set     | "p \{ x: image-set('g' }"  | "g"
  long_comment | "/* it's\nurl(no) */"      | ""
}

test "a style sheet has the addresses of each of its lines" (sheet: List<Lines>) {
  expect addresses(sheet.map(lines => "{lines.text}\n").join(""))
    == sheet.map(lines => copy lines.names).filter(name => name != "")
}

// The ways to write one option of an image-set, and the address that a browser finds in it.
table Picture | text: Str                             | name: Str {
  quoted      | "\"a\" 1x"                            | "a"
  odd         | "/* ) */ 'b\\'(;)' 2x"                | "b'(;)"
  typed       | "'c' TYPE('image/png') 2x"            | "c"
  bare_url    | "url(d) type(\"image/png\")"          | "d"
  quoted_url  | "url( 'e' ) calc((1x + 1x) * 2)"      | "e"
  gradient    | "linear-gradient(rgb(0 0 0), red) 1x" | ""
  fallback    | "var(--picture, 'f') 1x"              | "f"
  nested      | "cross-fade(image-set('g' 1x), red)"  | "g"
}

test "an image-set has the address of each of its pictures, and of no other string" (
  pictures: List<Picture>,
) {
  function = each("image-set", "-webkit-image-set", "IMAGE-SET")
  set = "{function}({pictures.map(picture => picture.text).join(", ")})"
  expect addresses("p \{ content: 'no' {set} / 'no' my-image-set('no'); x: {set} }")
    == (pictures + pictures).map(picture => copy picture.name).filter(name => name != "")
}

table Piece   | text: Str {
  url         | "url("
  image_set   | "image-set(type("
  import_rule | "@import"
  quote       | "'"
  escape      | "\\"
  digits      | "d800"
  comment     | "/*"
  close       | "*/)}"
}

test "no mix of pieces makes the reader panic" (pieces: List<Piece>) {
  _ = addresses(pieces.map(piece => piece.text).join("")) catch _ { [] }
}
