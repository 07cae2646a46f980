// Finds out whether a font is all there, if it's OpenType, TrueType, a collection of those, WOFF or
// Type 1.

import ./excerpts { Excerpt, head_size }

// In a collection, `heads` has the head of each font.
pub type Check { heads: List<List<u8>> = [] }

pub fn Check.new() -> Check { Check {} }

// `file` has just had this chunk added. A collection begins with a list of where its fonts are.
pub fn Check.add(edit self, chunk: [u8], file: Excerpt) {
  if not file.head.starts_with("ttcf") { return }
  chunk_start = file.size - chunk.size
  count = file.head.be32(8) else return
  for font in 0..Int(count) {
    start = file.head.be32(12 + 4 * font) else return
    if font == @heads.size { @heads.push([]) }
    edit head = @heads[font]
    rest = chunk.slice(Int(start) + head.size - chunk_start, chunk.size) else continue
    head.extend(rest.first_items(head_size - head.size))
  }
}

// Returns none if the file isn't one of these fonts.
pub fn Check.is_whole(self, file: Excerpt) -> Bool? {
  match file.head {
    ['w', 'O', 'F', 'F' | '2', ..] => file.head.be32(8) is some(length) and length <= file.size
    ['O', 'T', 'T', 'O', ..] | [0, 1, 0, 0, ..] | ['t', 'r', 'u', 'e', 0, ..] =>
      has_all_tables(file.head, file.size)
    ['t', 't', 'c', 'f', 0, ..] =>
      not @heads.is_empty() and @heads.all(head => has_all_tables(head, file.size))
    _ if is_type_1(file) => file.tail.contains("cleartomark")
    else => none
  }
}

// OpenType and TrueType fonts begin with a list of where their tables are.
fn has_all_tables(head: [u8], file_size: Int) -> Bool {
  count = head.be16(4) else return false
  for table in 0..Int(count) {
    offset = head.be32(20 + 16 * table) else return false
    length = head.be32(24 + 16 * table) else return false
    if Int(offset) + length > file_size { return false }
  }

  true
}

// In a .pfb, six bytes come before the PostScript.
fn is_type_1(file: Excerpt) -> Bool {
  file.head is [0x80, 1, _, _, _, _, '%', '!', ..]
    or file.head.starts_with("%!PS-AdobeFont")
    or file.head.starts_with("%!FontType1")
    or (is_resource(file) and not has_other_font_type(file.head))
}

fn is_resource(file: Excerpt) -> Bool {
  file.head.starts_with("%!PS-Adobe-")
    and file.first_line().words().any(word => word == "Resource-Font")
}

// Fonts of Type 3 or 42 are resources too, and end in no set way.
fn has_other_font_type(head: [u8]) -> Bool {
  head.split('/').any(entry => {
    value = entry.strip_prefix("FontType") else return false
    value.words().first()?.parse_digits(10) is some(number) and number != 1
  })
}
