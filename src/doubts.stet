// Spots a copy that has stalled for good, when there's no checksum to show it. A sound file can
// look like one, as a white CMYK picture ends in zeros, so a doubt is a question for the operator.
// Each format that has an end is checked by its own module in formats/.

import io
import ./formats/eps
import ./formats/excerpts { Excerpt }
import ./formats/fonts
import ./formats/jpeg
import ./formats/pdf
import ./formats/png
import ./formats/tiff
import ./holes { block_size }

pub type Doubt = empty | ends_in_zeros | has_holes | cut_short | garbled

const sector_size = 512  // Formats pad with fewer zeros than this.

// What's kept of a file as it's read, before its format is known.
pub type Sample {
  excerpt: Excerpt = Excerpt.new(),
  holes: holes.Search,
  pdf: pdf.Check = pdf.Check.new(),
  jpeg: jpeg.Check = jpeg.Check.new(),
  fonts: fonts.Check = fonts.Check.new(),
  eps: eps.Check,
}

pub fn Sample.new(path: Str, is_sparse: Bool) -> Sample {
  Sample { holes: holes.Search.new(is_sparse), eps: eps.Check.new(path) }
}

pub fn Sample.add(edit self, chunk: [u8]) {
  @excerpt.add(chunk)
  @holes.add(chunk)
  @pdf.add(chunk)
  @jpeg.add(chunk, @excerpt)
  @fonts.add(chunk, @excerpt)
}

pub fn Sample.doubt(self) -> Doubt? {
  if @excerpt.size == 0 { return :empty }
  if ends_in_zeros(@excerpt) { return :ends_in_zeros }
  if @holes.has_found() { return :has_holes }
  if @is_whole() { none } else { :cut_short }
}

// The file's last sector is all zeros, or its last block is, if that's shorter.
fn ends_in_zeros(file: Excerpt) -> Bool {
  last_block_size = (file.size - 1) % block_size + 1
  file.tail.last_items(min(sector_size, last_block_size)).all(byte => byte == 0)
}

// The first format that knows the file decides. A Type 1 font is PostScript, but is never an EPS.
fn Sample.is_whole(self) -> Bool {
  @pdf.is_whole(@excerpt)
    else png.is_whole(@excerpt)
    else @jpeg.is_whole(@excerpt)
    else @fonts.is_whole(@excerpt)
    else @eps.is_whole(@excerpt)
    else true
}

// Checks a file whose sample showed no doubt. A TIFF can't be checked as its bytes go by, so parts
// of it are read again.
pub fn read_again(file: io.File) -> Doubt? { tiff.doubt(file) }
