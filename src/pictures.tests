// Made-up pictures, documents and fonts.

type Count = Int where 1 <= it <= 3

// `pieces` is how many strips or tiles each page has.
pub data Tiff {
  is_big_endian: Bool = false,
  is_bigtiff: Bool = false,
  is_tiled: Bool = false,
  has_directory_last: Bool = false,
  has_profile: Bool = false,
  pages: Count = 1,
  pieces: Count = 1,
}

pub fn Tiff.word_size(self) -> Int {
  if @is_bigtiff { 8 } else { 4 }
}

pub fn Tiff.number(self, value: Int, size: Int) -> List<u8> {
  bytes = copy u64(value).le_bytes()[..size]
  if @is_big_endian { bytes.reversed() } else { bytes }
}

pub fn Tiff.word(self, value: Int) -> List<u8> { @number(value, @word_size()) }

pub fn Tiff.header(self, first_directory: Int) -> List<u8> {
  order = if @is_big_endian { "MM" } else { "II" }
  version = if @is_bigtiff {
    @number(43, 2) + @number(8, 2) + @number(0, 2)
  } else {
    @number(42, 2)
  }

  concat([order, version, @word(first_directory)])
}

// Its values are bytes, shorts, longs or 64-bit longs, by their `size`.
pub data Field { tag: Int, size: Int, values: List<Int> }

// Returns a directory that begins at `start`, followed by the values that don't fit in it.
pub fn Tiff.directory(self, start: Int, fields: [Field], next: Int) -> List<u8> {
  var entries = @number(fields.size, if @is_bigtiff { 8 } else { 2 }), outside = List<u8>()
  end = start + entries.size + fields.size * (4 + 2 * @word_size()) + @word_size()
  for field in fields {
    kind = match field.size {
      1 => 1
      2 => 3
      4 => 4
      else => 16
    }

    entries.extend(@number(field.tag, 2) + @number(kind, 2) + @word(field.values.size))
    var values = field.values.flat_map(value => @number(value, field.size))
    if values.size <= @word_size() {
      values.grow_to(@word_size(), 0)
      entries.extend(values)
    } else {
      entries.extend(@word(end + outside.size))
      outside.extend(values)
    }
  }

  entries + @word(next) + outside
}

// A gray page, 100 pixels square, whose pieces begin at `start`.
fn Tiff.fields(self, start: Int, piece_size: Int) -> List<Field> {
  shape = [(256, 100), (257, 100), (258, 8), (259, 1), (262, 1), (278, 100)]
  var fields = shape.map(((tag, value)) => Field { tag, size: 2, values: [value] })
  (offsets, sizes) = if @is_tiled { (324, 325) } else { (273, 279) }
  starts = List.filled_by(@pieces, piece => start + piece * piece_size)
  fields.push(Field { tag: offsets, size: @word_size(), values: starts })
  fields.push(Field { tag: sizes, size: 2, values: List.filled(@pieces, piece_size) })
  if @has_profile {
    fields.push(Field { tag: 34675, size: 1, values: List.filled(20, 7) })
  }

  fields.sorted_by(field => field.tag)
}

// Every byte of the file is in use, so it can't lose any and be whole.
pub fn Tiff.bytes(self, piece_size: Int = 10_000) -> List<u8> {
  pixels = List.filled(@pieces * piece_size, u8(200))
  directory_size = @directory(0, @fields(0, piece_size), 0).size
  (to_directory, to_pixels) = if @has_directory_last {
    (pixels.size, 0)
  } else {
    (0, directory_size)
  }

  var file = @header(@header(0).size + to_directory)
  for page in 1..=@pages {
    start = file.size
    next = if page == @pages { 0 } else { start + pixels.size + directory_size + to_directory }
    directory = @directory(start + to_directory, @fields(start + to_pixels, piece_size), next)
    file.extend(if @has_directory_last { pixels + directory } else { directory + pixels })
  }

  file
}

pub fn eps(drawing_size: Int = 9000, line_end: Str = "\n", marker: Str = "%%EOF") -> List<u8> {
  concat(["%!PS-Adobe-3.0 EPSF-3.0", line_end, "x".repeat(drawing_size), line_end, marker])
}

// Puts a binary header before an EPS's PostScript and its previews, any of which may be empty.
pub fn with_preview(
  postscript: [u8],
  metafile: [u8],
  tiff: [u8],
  is_reversed: Bool = false,
) -> List<u8> {
  var header: List<u8> = [0xc5, 0xd0, 0xd3, 0xc6], body = List<u8>()
  total = postscript.size + metafile.size + tiff.size
  for section in [postscript, metafile, tiff] {
    before = if is_reversed { total - body.size - section.size } else { body.size }
    header.put_le32(if section.is_empty() { 0 } else { u32(30 + before) })
    header.put_le32(u32(section.size))
    body = if is_reversed { concat([section, body]) } else { concat([body, section]) }
  }

  concat([header, [0xff, 0xff], body])
}

pub fn segment(marker: u8, body: [u8]) -> List<u8> {
  concat([[0xff, marker], u16(body.size + 2).be_bytes(), body])
}

// `extras` are the segments before the picture's own.
pub fn jpeg(extras: [u8], scan: [u8]) -> List<u8> {
  concat([[0xff, 0xd8], extras, segment(0xc0, "frame"), segment(0xda, "scan"), scan, [0xff, 0xd9]])
}

pub fn exif() -> List<u8> {
  segment(0xe1, concat(["Exif", [0, 0], jpeg("", "thumbnail")]))
}

pub const pdf = "%PDF-1.4\n1 0 obj\nnull\nendobj\n%%EOF\n"

// What's added to a PDF when it's edited.
pub fn pdf_update(stream_size: Int) -> Text {
  "2 0 obj\nstream\n{"x".repeat(stream_size)}\nendstream\nendobj\n%%EOF\n"
}

pub fn zeros(count: Size) -> List<u8> { List.filled(count, u8(0)) }

// `start` is where the font is in its file.
pub fn font(signature: [u8], body: [u8], start: Int = 0) -> List<u8> {
  var file = concat([signature, [0, 1], zeros(6), "glyf", zeros(4)])
  file.put_be32(u32(start + 28))
  file.put_be32(u32(body.size))
  concat([file, body])
}
