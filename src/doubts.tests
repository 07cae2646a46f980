import ./pictures { eps, exif, font, jpeg, pdf, pdf_update, segment, zeros }

fn doubt_of(bytes: [u8], is_sparse: Bool = false, path: Str = "a") -> Doubt? {
  var sample = Sample.new(path, is_sparse)
  for chunk in bytes.chunks(each(7, 3000)) { sample.add(chunk) }
  sample.doubt()
}

test "a file that's empty, or not filled in to its end, is in doubt" {
  expect doubt_of("") == :empty
  expect doubt_of(zeros(3)) == :ends_in_zeros
  expect doubt_of(concat(["start", zeros(512)])) == :ends_in_zeros
  expect doubt_of(concat(["start", zeros(511)])) is none
}

type Blocks = Int where 0 <= it <= 3
type Spill = Int where 1 <= it <= 600

test "a file that was filled in up to any block's edge is in doubt, and a padded one isn't" (
  blocks: Blocks,
  spill: Spill,
) {
  filled = "x".repeat(4096 * blocks)
  expect doubt_of(concat([filled, zeros(spill)])) == :ends_in_zeros
  expect (doubt_of(concat([filled, "x", zeros(spill)])) is none) == (spill < 512)
}

test "zeros in the middle only count if the disk has less than the file's size" {
  gapped = concat(["start", zeros(4096), "end"])
  expect doubt_of(gapped, is_sparse: true) == :has_holes
  expect doubt_of(gapped) is none
  expect doubt_of(concat([zeros(4095), "x", zeros(4095), "end"]), is_sparse: true) is none
}

test "a document, a picture or a font that stops before its end is in doubt" {
  body = "x".repeat(5000)
  whole = each(
    concat(["%PDF-1.7 %%EOF", body, "%%EOF"]),
    concat([[0x89], "PNG", body, "IEND"]),
    concat([[0xff, 0xd8, 0xff], body, [0xff, 0xd9]]),
    concat(["wOF2true", u32(5012).be_bytes(), body]),
    font("OTTO", body),
    font([0, 1, 0, 0], body),
  )
  expect doubt_of(whole) is none
  expect doubt_of(whole[..each(6, 2000, whole.size - 1)]) == :cut_short
}

test "a font collection that stops partway is in doubt" {
  header = concat(["ttcf", [0, 1, 0, 0], u32(1).be_bytes(), u32(16).be_bytes()])
  expect doubt_of(concat([header, font("OTTO", "x".repeat(5000))])[..2000]) == :cut_short
}

// Each font's list of tables comes just before its own tables, so it may be far into the file.
fn collection(count: Int, body: [u8]) -> List<u8> {
  var header = concat(["ttcf", [0, 1, 0, 0], u32(count).be_bytes()]), fonts = List<u8>()
  for _ in 0..count {
    start = 12 + 4 * count + fonts.size
    header.put_be32(u32(start))
    fonts.extend(font("OTTO", body, start))
  }

  concat([header, fonts])
}

type FontKind =
  | open_type
  | true_type
  | mac_true_type
  | one_of_one
  | three
  | woff
  | pfb
  | pfa
  | resource

type BodySize = Int where 1 <= it <= 9000

test "a font of any kind is in doubt exactly when it stops early" (
  kind: FontKind,
  body_size: BodySize,
  missing: u16,
) {
  body = "x".repeat(body_size)
  resource_header =
    "%!PS-Adobe-{["3.0", "3.1"][missing % 2]} Resource-Font{["\n", "\r", " \r\n"][missing % 3]}"
  whole = match kind {
    :open_type => font("OTTO", body)
    :true_type => font([0, 1, 0, 0], body)
    :mac_true_type => font("true", body)
    :one_of_one => collection(1, body)
    :three => collection(3, body)
    :woff => concat(["wOFFtrue", u32(12 + body.size).be_bytes(), body])
    :pfb => concat([[0x80, 1, 20, 0, 0, 0], "%!PS-AdobeFont-1.0: ", body, "cleartomark"])
    :pfa => concat(["%!PS-AdobeFont-1.0: ", body, "cleartomark"])
    :resource => concat([resource_header, "/FontType 1 def", body, "cleartomark"])
  }

  expect doubt_of(whole) is none
  signature_size = match kind {
    :resource => "%!PS-Adobe-3.0 Resource-Font".size
    :pfb | :pfa => 20
    else => 6
  }

  size = max(whole.size - 1 - Int(missing) % whole.size, min(signature_size, whole.size - 1))
  expect doubt_of(whole[..size]) == :cut_short
}

test "text that only begins like a font isn't in doubt" {
  expect doubt_of(each("true,false", "%!PS-Adobe-3.0")) is none
}

test "a resource that's another kind of font has no end to look for" {
  expect doubt_of("%!PS-Adobe-3.0 Resource-Font\n/FontType {each(3, 11, 42)} def\n%%EOF") is none
  expect doubt_of("%!PS-Adobe-3.0 Resource-FontSet\n%%EOF") is none
}

test "an EPS's end marker has to be in its last 1,024 bytes" {
  marker = each("%%EOF", "%AI9_PrivateDataEnd")
  expect doubt_of(concat([eps(marker: marker), "x".repeat(1024 - marker.size)])) is none
  expect doubt_of(concat([eps(marker: marker), "x".repeat(1025 - marker.size)])) == :cut_short
}

test "a Type 1 font, or other PostScript, isn't taken for an EPS" {
  expect doubt_of("%!PS-AdobeFont-1.0: EPSFancy\ncleartomark", path: "a.eps") is none
  expect doubt_of("%!PS-AdobeFont-1.0: EPSFancy\n%%EOF", path: "a.eps") == :cut_short
  expect doubt_of("%!PS-Adobe-3.0{each("\n", "\r")}%%Title: EPSF") is none
}

type ChunkSize = Int where 1 <= it <= 40

// Returns the sizes, from `least` up to the whole file's, at which a copy of it isn't in doubt.
fn sizes_that_pass(whole: [u8], least: Int, chunk_size: ChunkSize) -> List<Int> {
  var sizes = List<Int>()
  for size in least..=whole.size {
    var sample = Sample.new("a", is_sparse: false)
    for chunk in whole[..size].chunks(chunk_size) { sample.add(chunk) }
    if sample.doubt() is none { sizes.push(size) }
  }

  sizes
}

// What can come between a JPEG's start and its end.
type Piece = thumbnail | comment(List<u8>) | end_in_comment | fill | restart | scan(List<u8>)

fn bytes_of(piece: Piece) -> List<u8> {
  match piece {
    :thumbnail => exif()
    :comment(text) => segment(0xfe, text.first_items(300))
    :end_in_comment => segment(0xfe, [0xff, 0xd9])
    :fill => [0xff]
    :restart => [0xff, 0xd3]
    :scan(pixels) => segment(0xda, "scan") + pixels.first_items(100).replace([0xff], [0xff, 0])
  }
}

type Pieces = List<Piece> where it.size <= 6

test "a JPEG of any layout is in doubt exactly when it stops early" (
  pieces: Pieces,
  has_second_picture: Bool,
  chunk_size: ChunkSize,
) {
  picture = jpeg(pieces.flat_map(bytes_of), "pixels")
  if has_second_picture {
    // The second can't be told for a picture until it has its first three bytes.
    expect sizes_that_pass(picture + picture, 3, chunk_size)
      == [picture.size, picture.size + 1, picture.size + 2, 2 * picture.size]
  } else {
    expect sizes_that_pass(picture, 3, chunk_size) == [picture.size]
  }
}

type StreamSize = Int where 0 <= it <= 1100
type Updates = List<StreamSize> where it.size <= 2

test "a PDF that has been edited is in doubt unless it stops at one of its ends" (
  updates: Updates,
  chunk_size: ChunkSize,
) {
  var whole = copy pdf, ends: List<Int> = [pdf.size - 1, pdf.size]
  for stream_size in updates {
    whole.add(pdf_update(stream_size))
    ends.append([whole.size - 1, whole.size])
  }

  expect sizes_that_pass(whole, 4, chunk_size) == ends
}

test "only white space and zeros may follow a PDF's end" (extra: List<u8>) {
  padding = extra.first_items(3)
  expect (doubt_of(concat([pdf, "\r\n \t\u{c}\u{0}", padding])) is none)
    == padding.all(byte => byte is 0 | 9 | 10 | 12 | 13 | 32)
}

table Lead  | text: Str {
  mark      | "\u{feff}"
  line      | "\r\n"
  tab       | "\t"
  form_feed | "\u{c}"
  space     | " "
}

test "a PDF is in doubt if it stops early, whatever blanks and marks are in front" (
  leads: List<Lead>,
  chunk_size: ChunkSize,
) {
  lead = leads.map(one => one.text).join("") + " ".repeat(each(0, 4094))
  whole = lead + pdf
  expect sizes_that_pass(whole, lead.size + 4, chunk_size) == [whole.size - 1, whole.size]
}
