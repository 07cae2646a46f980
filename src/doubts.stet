// Spots a copy that has stalled for good, when there's no checksum to show it. A sound file can
// look like one, as a white CMYK picture ends in zeros, so a doubt is a question for the operator.

import ./jpeg
import ./names

pub type Doubt = empty | ends_in_zeros | has_holes | cut_short | garbled

const head_size = 4096      // This has room for a font's list of tables.
const tail_size = 1024      // PDF readers look this far back for the end marker.
const zero_tail_size = 512  // A disk sector. Formats pad with fewer zeros than this.
const block_size = 4096     // What a disk or a copy fills at a time.
const eps_header_size = 30

const pdf_blanks = ascii_set("\u{0}\t\n\u{c}\r ")

// What's kept of a file as it's read. `is_sparse` says that it takes up less room on the disk than
// its size, and `zeros` is the length of the latest run of zeros in such a file. In a collection
// of fonts, `font_heads` has the head of each one. `signature` is the first four bytes after any
// white space and byte order marks.
pub type Sample {
  is_sparse: Bool,
  is_named_eps: Bool,
  size: Int = 0,
  head: List<u8> = [],
  signature: List<u8> = [],
  tail: List<u8> = [],
  zeros: Int = 0,
  font_heads: List<List<u8>> = [],
  markers: jpeg.Walk = jpeg.Walk.new(),
}

pub fn Sample.new(path: Str, is_sparse: Bool) -> Sample {
  Sample { is_sparse, is_named_eps: names.extension(path) is "eps" | "epsf" | "epsi" }
}

pub fn Sample.add(edit self, chunk: [u8]) {
  @head.extend(chunk.first_items(head_size - @head.size))
  @add_to_signature(chunk)
  if @head.starts_with("ttcf") { @add_to_font_heads(chunk) }
  if @head.starts_with([0xff]) { @markers.add(chunk) }
  @size += chunk.size
  @tail.extend(chunk.last_items(tail_size))
  @tail = copy @tail.last_items(tail_size)

  // A disk that compresses makes most files look sparse, so a hole also has to read as one.
  if @is_sparse {
    for byte in chunk {
      if @zeros == block_size { break }
      @zeros = if byte == 0 { @zeros + 1 } else { 0 }
    }
  }
}

fn Sample.add_to_signature(edit self, chunk: [u8]) {
  start = if @signature.is_empty() {
    chunk.find_where(byte => not is_lead(byte)) else return
  } else {
    0
  }

  @signature.extend(chunk[start..].first_items(4 - @signature.size))
}

fn is_lead(byte: u8) -> Bool {
  pdf_blanks.has(byte) or byte is 0xef | 0xbb | 0xbf | 0xfe | 0xff
}

// A collection begins with a list of where its fonts are.
fn Sample.add_to_font_heads(edit self, chunk: [u8]) {
  count = @head.be32(8) else return
  for font in 0..Int(count) {
    start = @head.be32(12 + 4 * font) else return
    if font == @font_heads.size { @font_heads.push([]) }
    edit head = @font_heads[font]
    rest = chunk.slice(Int(start) + head.size - @size, chunk.size) else continue
    head.extend(rest.first_items(head_size - head.size))
  }
}

pub fn Sample.doubt(self) -> Doubt? {
  if @size == 0 { return :empty }

  // The last block may be shorter than a sector.
  end = @tail.last_items(min(zero_tail_size, (@size - 1) % block_size + 1))
  if end.all(byte => byte == 0) { return :ends_in_zeros }
  if @zeros == block_size { return :has_holes }
  if @is_whole() { none } else { :cut_short }
}

// Returns false if the file begins in a format that has an end, and doesn't reach that end.
fn Sample.is_whole(self) -> Bool {
  match @head {
    _ if @signature == "%PDF" => @ends_as_pdf()
    [0x89, 'P', 'N', 'G', ..] => @tail.contains("IEND")
    [0xff, 0xd8, 0xff, ..] => @markers.has_ended and @tail.contains([0xff, 0xd9])  // JPEG
    ['w', 'O', 'F', 'F' | '2', ..] => @head.be32(8) is some(length) and length <= @size
    ['O', 'T', 'T', 'O', ..] | [0, 1, 0, 0, ..] | ['t', 'r', 'u', 'e', 0, ..] =>
      @has_all_font_tables(@head)
    ['t', 't', 'c', 'f', 0, ..] =>
      not @font_heads.is_empty() and @font_heads.all(head => @has_all_font_tables(head))
    [0xc5, 0xd0, 0xd3, 0xc6, ..] => @has_all_eps_sections()
    _ if is_type_1_font(@head) => @tail.contains("cleartomark")
    ['%', '!', ..] if @is_eps() => @tail.contains("%%EOF") or @tail.contains("%AI9_PrivateDataEnd")
    else => true
  }
}

// Each edit adds to a PDF, and leaves the earlier end markers in it.
fn Sample.ends_as_pdf(self) -> Bool {
  @tail.find_last_where(byte => not pdf_blanks.has(byte)) is some(last)
    and @tail[..last + 1].ends_with("%%EOF")
}

// Tells an EPS from other PostScript. Not every program says which it is on the first line.
fn Sample.is_eps(self) -> Bool { @is_named_eps or first_line(@head).contains("EPSF") }

// An EPS with a preview begins with where its PostScript, its metafile and its TIFF are.
fn Sample.has_all_eps_sections(self) -> Bool {
  @size >= eps_header_size and [4, 12, 20].all(at => {
    @head.le32(at) is some(offset)
      and @head.le32(at + 4) is some(length)
      and (length == 0 or Int(offset) + length <= @size)
  })
}

// In a .pfb, six bytes come before the PostScript.
fn is_type_1_font(head: [u8]) -> Bool {
  head is [0x80, 1, _, _, _, _, '%', '!', ..]
    or head.starts_with("%!PS-AdobeFont")
    or head.starts_with("%!FontType1")
    or (is_font_resource(head) and not has_other_font_type(head))
}

fn is_font_resource(head: [u8]) -> Bool {
  head.starts_with("%!PS-Adobe-") and first_line(head).words().any(word => word == "Resource-Font")
}

// Fonts of Type 3 or 42 are resources too, and end in no set way.
fn has_other_font_type(head: [u8]) -> Bool {
  head.split('/').any(entry => {
    value = entry.strip_prefix("FontType") else return false
    value.words().first()?.parse_digits(10) is some(number) and number != 1
  })
}

fn first_line(head: [u8]) -> [u8] { head.cut('\n').0.cut('\r').0 }

// OpenType and TrueType fonts begin with a list of where their tables are.
fn Sample.has_all_font_tables(self, head: [u8]) -> Bool {
  count = head.be16(4) else return false
  for table in 0..Int(count) {
    offset = head.be32(20 + 16 * table) else return false
    length = head.be32(24 + 16 * table) else return false
    if Int(offset) + length > @size { return false }
  }

  true
}
