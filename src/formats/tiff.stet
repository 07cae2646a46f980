// Finds out whether a TIFF is all there. It has no end marker. Each page has a directory, which
// says where the page's strips or tiles are, and where the next directory is. Any of those can be
// anywhere in the file, so it's read in place, a little at a time.

import io
import ../doubts { Doubt }

// Returns none for a whole TIFF, and for a file that isn't one.
pub fn doubt(file: io.File) -> Doubt? {
  (order, word_size) = match try file.read_exact(0, 4) {
    ['I', 'I', 42, 0] => (ByteOrder.little, 4)
    ['M', 'M', 0, 42] => (ByteOrder.big, 4)
    ['I', 'I', 43, 0] => (ByteOrder.little, 8)  // BigTIFF
    ['M', 'M', 0, 43] => (ByteOrder.big, 8)
    else => return none
  }

  size = file.size()
  var tiff = Tiff {
    size,
    word_size,
    directories: Window { file, file_size: size, order },
    offsets: Window { file, file_size: size, order },
    lengths: Window { file, file_size: size, order },
    allowance: size,
  }

  tiff.check() catch Doubt(found) { return found }
  none
}

// A word is an offset or a count. `allowance` is how many more fields, strips and tiles there can
// be.
type Tiff {
  size: Int,
  word_size: Int,
  directories: Window,
  offsets: Window,
  lengths: Window,
  allowance: Int,
}

// Where a field's values are.
data Values { start: Int, count: Int, item_size: Int }

const strip_offsets = 273
const strip_lengths = 279
const tile_offsets = 324
const tile_lengths = 325

// It's none for a type that TIFF doesn't have, whose field a reader has to skip.
table item_size_of(field_type: Int) -> Int? {
  1 or 2 or 6 or 7                => 1
  3 or 8                          => 2
  4 or 9 or 11 or 13              => 4
  5 or 10 or 12 or 16 or 17 or 18 => 8
  else                            => none
}

fn Tiff.check(edit self) {
  if @word_size == 8 and @directories.number(4, 2) != 8 { fail Doubt.garbled }
  var directory = @directories.number(@word_size, @word_size)

  // A loop comes back to the mark, which moves on at pages 1, 2, 4, 8 and so on.
  var mark = 0, page = 1
  loop {
    if directory < 2 * @word_size or directory == mark { fail Doubt.garbled }
    if (page & (page - 1)) == 0 { mark = directory }
    directory = @check_page(directory)
    if directory == 0 { return }
    page += 1
  }
}

// Returns where the next page's directory is, or 0 after the last.
fn Tiff.check_page(edit self, directory: Int) -> Int {
  (count_size, field_size) = if @word_size == 8 { (8, 20) } else { (2, 12) }
  count = @directories.number(directory, count_size)
  first = directory + count_size
  @check_fits(first, count, field_size)
  if count == 0 { fail Doubt.garbled }
  @spend(count)

  var pieces = Map<Int, Values>()
  for field in first..first + count * field_size by field_size {
    tag = @directories.number(field, 2)
    values = @values_of(field)
    if [strip_offsets, strip_lengths, tile_offsets, tile_lengths].has(tag) {
      if pieces.has(tag) { fail Doubt.garbled }
      pieces[tag] = values else fail Doubt.garbled
    }
  }

  next = @directories.number(first + count * field_size, @word_size)
  @check_pieces(pieces.get(strip_offsets), pieces.get(strip_lengths))
  @check_pieces(pieces.get(tile_offsets), pieces.get(tile_lengths))
  next
}

// A field has a tag, a type, a count, and then its values if they fit in a word, or else their
// offset.
fn Tiff.values_of(edit self, field: Int) -> Values? {
  item_size = try item_size_of(@directories.number(field + 2, 2))
  count = @directories.number(field + 4, @word_size)
  var start = field + 4 + @word_size
  if count > @word_size / item_size { start = @directories.number(start, @word_size) }
  @check_fits(start, count, item_size)
  Values { start, count, item_size }
}

fn Tiff.check_pieces(edit self, offsets_field: Values?, lengths_field: Values?) {
  if offsets_field is none and lengths_field is none { return }
  (some(offsets), some(lengths)) = (offsets_field, lengths_field) else fail Doubt.garbled
  if offsets.count != lengths.count { fail Doubt.garbled }
  @spend(offsets.count)
  for piece in 0..offsets.count {
    offset = @offsets.item(offsets, piece)
    length = @lengths.item(lengths, piece)
    @check_fits(offset, length, 1)
  }
}

fn Tiff.check_fits(self, start: Int, count: Int, item_size: Int) {
  if start > @size or count > (@size - start) / item_size { fail Doubt.cut_short }
}

// A file can only have more of these than it has bytes if its directories overlap, and going
// through those could take days.
fn Tiff.spend(edit self, count: Int) {
  if count > @allowance { fail Doubt.garbled }
  @allowance -= count
}

type ByteOrder = little | big

const window_size = 4096

// The last stretch of the file that was read, which begins at `start`.
type Window {
  file: read io.File,
  file_size: Int,
  order: ByteOrder,
  start: Int = 0,
  bytes: List<u8> = [],
}

fn Window.item(edit self, values: Values, position: Int) -> Int {
  @number(values.start + position * values.item_size, values.item_size)
}

// A number that's too large for an Int is an offset or a count that no file has room for.
fn Window.number(edit self, at: Int, size: Int) -> Int {
  if at > @file_size - size { fail Doubt.cut_short }
  if at < @start or at + size > @start + @bytes.size {
    @bytes = @file.read_exact(at, min(window_size, @file_size - at)) else fail @file.error(:changed)
    @start = at
  }

  digits = @bytes[at - @start..at - @start + size]
  var number: u64 = 0
  for place in 0..size {
    number = (number << 8) | digits[if @order is :big { place } else { size - 1 - place }]
  }

  Int.of(number) else fail Doubt.cut_short
}
