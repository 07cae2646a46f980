// Finds out whether a PDF is all there.

import ./excerpts { Excerpt }

const blanks = ascii_set("\u{0}\t\n\u{c}\r ")

// A byte order mark is EF BB BF in UTF-8, and FE FF or FF FE in UTF-16.
fn is_in_byte_order_mark(byte: u8) -> Bool { byte is 0xef | 0xbb | 0xbf | 0xfe | 0xff }

// `signature` is the file's first four bytes after any white space and byte order marks. There can
// be more of those than an excerpt's head holds.
pub type Check { signature: List<u8> = [] }

pub fn Check.new() -> Check { Check {} }

pub fn Check.add(edit self, chunk: [u8]) {
  start = if @signature.is_empty() {
    chunk.find_where(byte => not blanks.has(byte) and not is_in_byte_order_mark(byte)) else return
  } else {
    0
  }

  @signature.extend(chunk[start..].first_items(4 - @signature.size))
}

// Returns none if the file isn't a PDF. Each edit adds to one, and leaves the earlier end markers
// in it, so a marker only counts at the very end.
pub fn Check.is_whole(self, file: Excerpt) -> Bool? {
  if @signature != "%PDF" { return none }
  file.tail.find_last_where(byte => not blanks.has(byte)) is some(last)
    and file.tail[..last + 1].ends_with("%%EOF")
}
