// Finds the addresses in a style sheet: each url(…), each @import, and each picture in an
// image-set(…).

import ./needs { Malformed }

const spaces = ascii_set(" \t\r\n")

const word_bytes =
  ascii_set_where(byte => byte.is_letter() or byte.is_digit() or byte is '-' | '_' | '@')

const hex_digits = ascii_set("0123456789abcdefABCDEF")

const address_functions: List<Text> = ["url(", "image-set(", "-webkit-image-set("]

// How many parentheses are open since an image-set( began, and since a type( in it did.
type Nesting { in_set: Int = 0, in_type: Int = 0 }

fn Nesting.open(edit self, function: [u8]) {
  if @in_type > 0 or (@in_set > 0 and function.equals_no_case_ascii("type")) { @in_type += 1 }
  if @in_set > 0
      or function.equals_no_case_ascii("image-set")
      or function.equals_no_case_ascii("-webkit-image-set") {
    @in_set += 1
  }
}

fn Nesting.close(edit self) {
  if @in_type > 0 { @in_type -= 1 }
  if @in_set > 0 { @in_set -= 1 }
}

fn Nesting.expects_picture(self) -> Bool { @in_set > 0 and @in_type == 0 }

pub fn each_address(css: [u8], found: fn([u8]) fails Malformed) {
  var at: Size = 0, open_blocks = 0, nesting = Nesting {}
  var rule = List<u8>()  // The keyword of the at-rule that has begun, such as @import.
  while at < css.size {
    byte = css[at]
    if css[at..].starts_with("/*") {
      at += 4 + (css[at + 2..].find_bytes("*/") else fail cut_short())
    } else if byte is '"' | '\'' {
      at += 1

      // A string can't outlast its line, so a stray quote hides nothing below it.
      text = read_until(css, edit at, [byte, '\r', '\n'])
      if rule == "@import" or nesting.expects_picture() { found(text) }
    } else if word_bytes.has(byte) {
      word = css[at..css.skip(at, word_bytes)]
      at += word.size
      if byte == '@' { rule = word.lower_ascii() }
      if css.get(at) != '(' { continue }
      at += 1
      nesting.open(word)
      if word.equals_no_case_ascii("url") {
        address = read_url(css, edit at)
        if rule != "@namespace" { found(address) }  // A namespace only looks like an address.
      }
    } else {
      if byte is ';' | '{' | '}' {
        rule.clear()
        nesting = Nesting {}
      }

      if byte == '(' { nesting.open("") }
      if byte == ')' { nesting.close() }
      if byte == '{' { open_blocks += 1 }
      if byte == '}' { open_blocks -= 1 }
      at += if byte == '\\' { 2 } else { 1 }
    }
  }

  if open_blocks > 0 { fail cut_short() }
}

// Tells styles from other text, which may have a stray quote or brace.
pub fn may_have_address(text: [u8]) -> Bool {
  lower = text.lower_ascii()
  address_functions.any(function => lower.contains(function)) or lower.contains("@import")
}

pub fn begins_with_address(text: [u8]) -> Bool {
  address_functions.any(function => text.first_items(function.size).equals_no_case_ascii(function))
}

fn cut_short() -> Malformed { Malformed { reason: "its styles stop partway through" } }

// Reads from after an opening parenthesis to the end of the address, and leaves the closing one.
fn read_url(css: [u8], edit at: Size) -> List<u8> {
  at = css.skip(at, spaces)
  quote = css.get(at) else fail cut_short()
  if quote is not '"' | '\'' {
    address = read_until(css, edit at, ")")
    at -= 1
    return address
  }

  at += 1
  read_until(css, edit at, [quote])
}

// Reads up to one of the `closers` and past it, and undoes the escapes.
fn read_until(css: [u8], edit at: Size, closers: [u8]) -> List<u8> {
  var text = List<u8>()
  loop {
    byte = css.get(at) else fail cut_short()
    at += 1
    if closers.has(byte) { return text }
    if byte == '\\' { read_escape(css, edit at, edit text) } else { text.push(byte) }
  }
}

// After a backslash come up to six hex digits and perhaps a space, or a line break that's left out,
// or one literal byte.
fn read_escape(css: [u8], edit at: Size, edit text: List<u8>) {
  escape = css[at..].first_items(6)
  digits = escape[..escape.skip(0, hex_digits)]
  if digits.parse_digits(16) is some(number) {
    text.extend("{Char.of(u32(number)) else '\u{fffd}'}")
    at += digits.size
    at += if css.get(at) is ' ' | '\t' { 1 } else { line_break_size(css[at..]) }
  } else if line_break_size(escape) > 0 {
    at += line_break_size(escape)
  } else {
    text.push(escape.first() else fail cut_short())
    at += 1
  }
}

fn line_break_size(text: [u8]) -> Size {
  match text {
    ['\r', '\n', ..] => 2
    ['\r' | '\n', ..] => 1
    else => 0
  }
}
