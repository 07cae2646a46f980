// Finds the addresses in an SVG: its pictures, the files that it borrows shapes from, and whatever
// its styles name. It reads bytes, since not all of these are in UTF-8.

import ./css
import ./needs { Malformed }

const spaces = ascii_set(" \t\r\n")
const name_ends = ascii_set(" \t\r\n=/>?")
const declaration_stops = ascii_set("\"'[>")

// These attributes take a list, so their url(…) needn't come first.
const style_attributes: List<Text> = ["style", "filter", "mask", "clip-path", "cursor"]

// What an entity that the file defines for itself stands for.
type Entity = text(List<u8>) | file(address: List<u8>)

type Markup { has_root: Bool, entities: Map<List<u8>, Entity> }

pub fn each_address(svg: [u8], found: fn([u8]) fails Malformed) {
  var markup = read_markup(svg, found)
  if not markup.has_root { fail Malformed { reason: "it has no <svg> element" } }
  if markup.entities.is_empty() { return }

  // Each entity that's mentioned is read once, by itself, since expanding them can fill any memory.
  for piece in svg.split('&') {
    match markup.entities.swap_remove(piece.cut(';').0) else continue {
      :file(address) => found(address)
      :text(text) if text.has('<') => _ = read_markup(text, found)
      :text(text) => if css.may_have_address(text) { css.each_address(text, found) }
    }
  }
}

fn read_markup(svg: [u8], found: fn([u8]) fails Malformed) -> Markup {
  var at: Size = 0, open_elements = 0, has_root = false, entities = Map<List<u8>, Entity>()
  var style: List<u8>? = none  // The text so far of the <style> that's open.
  while svg[at..].find('<') is some(gap) {
    if edit style is some(text) { text.extend(decode_entities(svg[at..at + gap])) }
    at += gap
    if skip_prefix(svg, edit at, "<!--") {
      _ = read_until(svg, edit at, "-->")
    } else if skip_prefix(svg, edit at, "<![CDATA[") {
      section = read_until(svg, edit at, "]]>")
      if edit style is some(text) { text.extend(section) }
    } else if skip_prefix(svg, edit at, "<!ENTITY") {
      (name, meaning) = read_entity(svg, edit at)
      if not entities.has(name) { entities[name] = meaning }
    } else if skip_prefix(svg, edit at, "<!") {
      _ = read_declaration(svg, edit at)
    } else if skip_prefix(svg, edit at, "<?xml-stylesheet") {
      _ = read_attributes(svg, edit at, "xml-stylesheet", found)
    } else if skip_prefix(svg, edit at, "<?") {
      _ = read_until(svg, edit at, "?>")
    } else if skip_prefix(svg, edit at, "</") {
      _ = read_until(svg, edit at, ">")
      open_elements -= 1
      if style.take() is some(text) { css.each_address(text, found) }
    } else {
      at += 1
      element = read_name(svg, edit at)
      has_root = has_root or element == "svg"
      if read_attributes(svg, edit at, element, found) is :has_content {
        open_elements += 1
        if element == "style" { style = [] }
      }
    }
  }

  if open_elements != 0 { fail cut_short() }
  Markup { has_root, entities }
}

fn cut_short() -> Malformed {
  Malformed { reason: "it stops partway through, or is damaged" }
}

fn skip_prefix(svg: [u8], edit at: Size, prefix: [u8]) -> Bool {
  if not svg[at..].starts_with(prefix) { return false }
  at += prefix.size
  true
}

// Returns what comes before `closer`, and moves past both.
fn read_until(svg: [u8], edit at: Size, closer: [u8]) -> [u8] {
  start = at
  size = svg[start..].find_bytes(closer) else fail cut_short()
  at += size + closer.size
  svg[start..start + size]
}

// Returns an element's or an attribute's name, without any prefix such as xlink:.
fn read_name(svg: [u8], edit at: Size) -> [u8] {
  start = at
  at += svg[start..].find_in(name_ends) else fail cut_short()
  name = svg[start..at]
  name.cut_last(':').1 else name
}

fn read_quoted(svg: [u8], edit at: Size) -> [u8] {
  if skip_prefix(svg, edit at, "\"") { return read_until(svg, edit at, "\"") }
  if skip_prefix(svg, edit at, "'") { return read_until(svg, edit at, "'") }
  fail cut_short()
}

// Returns the last quoted text in it. A DOCTYPE is only read as far as its [, and the declarations
// inside are then met one by one.
fn read_declaration(svg: [u8], edit at: Size) -> [u8] {
  var quoted = svg[..0]
  loop {
    at += svg[at..].find_in(declaration_stops) else fail cut_short()
    if svg[at] is '[' | '>' { return quoted }
    quoted = read_quoted(svg, edit at)
  }
}

// Reads the rest of <!ENTITY name "text">, or of <!ENTITY name SYSTEM "address">.
fn read_entity(svg: [u8], edit at: Size) -> (List<u8>, Entity) {
  at = svg.skip(at, spaces)
  name = copy read_name(svg, edit at)
  is_text = svg.get(svg.skip(at, spaces)) is '"' | '\''
  quoted = read_declaration(svg, edit at)
  (name, if is_text { :text(decode_entities(quoted)) } else { :file(copy quoted) })
}

type TagEnd = has_content | empty

fn read_attributes(
  svg: [u8],
  edit at: Size,
  element: [u8],
  found: fn([u8]) fails Malformed,
) -> TagEnd {
  loop {
    at = svg.skip(at, spaces)
    if skip_prefix(svg, edit at, ">") { return :has_content }
    if skip_prefix(svg, edit at, "/>") or skip_prefix(svg, edit at, "?>") { return :empty }

    attribute = read_name(svg, edit at)
    at = svg.skip(at, spaces)
    if not skip_prefix(svg, edit at, "=") { fail cut_short() }
    at = svg.skip(at, spaces)
    value = decode_entities(read_quoted(svg, edit at))
    if attribute == "href" or attribute == "src" {
      if element != "a" { found(value) }  // A hyperlink isn't printed.
    } else if style_attributes.any(name => attribute == name)
        or css.begins_with_address(value.trim_start()) {
      // In an attribute, XML takes a line break for a space.
      css.each_address(value.replace("\r", " ").replace("\n", " "), found)
    }
  }
}

// An entity that the file defines for itself is left as it is, so a name with one is never found.
fn decode_entities(text: [u8]) -> List<u8> {
  (plain, some(rest)) = text.cut('&') else return copy text
  var decoded = copy plain
  for piece in rest.split('&') {
    if piece.cut(';') is (name, some(after)) and entity(name) is some(char) {
      decoded.extend("{char}")
      decoded.extend(after)
    } else {
      decoded.push('&')
      decoded.extend(piece)
    }
  }

  decoded
}

fn entity(name: [u8]) -> Char? {
  if name.strip_prefix("#x") is some(digits) {
    return Char.of(try u32.of(try digits.parse_digits(16)))
  }

  if name.strip_prefix("#") is some(digits) {
    return Char.of(try u32.of(try digits.parse_digits(10)))
  }

  match try name.utf8() {
    "amp" => '&'
    "lt" => '<'
    "gt" => '>'
    "quot" => '"'
    "apos" => '\''
    else => none
  }
}
