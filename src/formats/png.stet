// Finds out whether a PNG is all there.

import ./excerpts { Excerpt }

// Returns none if the file isn't a PNG.
pub fn is_whole(file: Excerpt) -> Bool? {
  if file.head is [0x89, 'P', 'N', 'G', ..] { file.tail.contains("IEND") } else { none }
}
