// Finds out whether an EPS is all there.

import ../names
import ./excerpts { Excerpt }

const preview_header_size = 30

// Not every program says on the first line that its PostScript is an EPS, so the name counts too.
pub type Check { is_named_eps: Bool }

pub fn Check.new(path: Str) -> Check {
  Check { is_named_eps: names.extension(path) is "eps" | "epsf" | "epsi" }
}

// Returns none if the file isn't an EPS.
pub fn Check.is_whole(self, file: Excerpt) -> Bool? {
  match file.head {
    [0xc5, 0xd0, 0xd3, 0xc6, ..] => has_all_sections(file)
    ['%', '!', ..] if @is_named_eps or file.first_line().contains("EPSF") =>
      file.tail.contains("%%EOF") or file.tail.contains("%AI9_PrivateDataEnd")
    else => none
  }
}

// An EPS with a preview begins with where its PostScript, its metafile and its TIFF are.
fn has_all_sections(file: Excerpt) -> Bool {
  file.size >= preview_header_size and [4, 12, 20].all(at => {
    file.head.le32(at) is some(offset)
      and file.head.le32(at + 4) is some(length)
      and (length == 0 or Int(offset) + length <= file.size)
  })
}
