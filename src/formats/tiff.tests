import system { FakeDisk }
import ../pictures { Field }

with Fs, Disk, FileInfo, FileControl = FakeDisk.new()

fn doubt_of(bytes: [u8]) -> Doubt? {
  Fs.write_file("a.tif", bytes)
  doubt(io.open("a.tif"))
}

fn each_layout() -> pictures.Tiff {
  pictures.Tiff { is_big_endian: each(false, true), is_bigtiff: each(false, true) }
}

fn field(tag: Int, values: [Int]) -> Field { Field { tag, size: 4, values } }

// Returns a file of pages with the same fields. `nexts` has the page that each one leads to.
fn chain(layout: pictures.Tiff, fields: [Field], nexts: [Int?]) -> List<u8> {
  (first, size) = (layout.header(0).size, layout.directory(0, fields, 0).size)
  var file = layout.header(first)
  for next in nexts {
    file.extend(layout.directory(file.size, fields, next.map(page => first + page * size) else 0))
  }

  file
}

test "directories may come in any order, and are garbled if they loop" {
  (layout, fields) = (each_layout(), [field(strip_offsets, [0]), field(strip_lengths, [1])])
  expect doubt_of(chain(layout, fields, [2, none, 1])) is none

  pages = each(1..=9)
  var nexts = List.filled_by(pages, page => some(page + 1))
  nexts[pages - 1] = each(0..pages)
  expect doubt_of(chain(layout, fields, nexts)) == :garbled
}

test "a directory that doesn't say where its pieces end is garbled" {
  layout = each_layout()
  (offsets, lengths) = each((strip_offsets, strip_lengths), (tile_offsets, tile_lengths))
  cases: List<List<Field>> = [
    [],
    [field(offsets, [0])],
    [field(lengths, [1])],
    [field(offsets, [0, 1]), field(lengths, [1])],
    [field(offsets, [0]), field(lengths, [1_000_000]), field(lengths, [1])],
  ]
  for fields in cases { expect doubt_of(chain(layout, fields, [none])) == :garbled }
  expect doubt_of(concat([layout.header(each(0, 4)), "x".repeat(1000)])) == :garbled
}

test "any one of thousands of strips can be the one that runs past the end" {
  layout = each_layout()
  var lengths = List.filled(3000, 1)
  lengths[each(0, 1023, 1024, 2999)] = 30_000
  whole = chain(
    layout,
    [field(strip_offsets, List.filled(3000, 5)), field(strip_lengths, lengths)],
    [none],
  )
  expect doubt_of(whole + List.filled(30_005 - whole.size, u8(1))) is none
  expect doubt_of(whole + List.filled(30_004 - whole.size, u8(1))) == :cut_short
}

test "a field of an unknown type is skipped, unless it's about the strips" {
  layout = pictures.Tiff {}
  (tag, expected) = each((256, none), (strip_offsets, some(Doubt.garbled)))
  unknown = concat([layout.number(tag, 2), List.filled(10, u8(0xff))])
  expect doubt_of(layout.header(8) + layout.number(1, 2) + unknown + layout.word(0)) == expected
}

type Damage = List<(u16, u8, u8)> where it.size <= 4

test "no damage makes the reader panic or hang" (layout: pictures.Tiff, damage: Damage) {
  var file = layout.bytes(piece_size: 3)
  for (position, length, byte) in damage {
    start = Int(position) % file.size
    for at in start..min(start + 1 + Int(length) % 8, file.size) { file[at] = byte }
  }

  _ = doubt_of(file)
}

test "the largest offset or count that a BigTIFF can give is just past its end" {
  var file = pictures.Tiff { is_bigtiff: true, pieces: 2 }.bytes(piece_size: 3)

  // The first directory, its count, a field's count, the next directory, and a strip's offset.
  start = each(8, 16, 28, 184, 192)
  for at in start..start + 7 { file[at] = 0xff }
  file[start + 7] = each(0x7f, 0xff)
  expect doubt_of(file) == :cut_short
}
