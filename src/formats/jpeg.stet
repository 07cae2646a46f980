// Finds out whether a JPEG is all there, by following its markers as its bytes arrive. A segment
// can hold anything, such as a thumbnail with an end marker of its own, so each is skipped by its
// length. The pixels have no length, but never look like a marker.

import ./excerpts { Excerpt }

const signature: [u8] = [0xff, 0xd8, 0xff]
const end_marker: [u8] = [0xff, 0xd9]

// `start` is just after what may be the start of another picture.
type Place = between_markers | marker | start | length | length_low(high: u8) | body(left: Int)

// `has_ended` says that the latest picture has. A camera may put several in one file.
pub type Check { place: Place = :between_markers, has_ended: Bool = false }

pub fn Check.new() -> Check { Check {} }

// Returns none if the file isn't a JPEG. `has_ended` shows that the photo's own end was reached,
// and not just a thumbnail's. But other data can follow that, and be cut short in a way that can't
// be seen, so an end marker also has to be near the end of the file.
pub fn Check.is_whole(self, file: Excerpt) -> Bool? {
  if not file.head.starts_with(signature) { return none }
  @has_ended and file.tail.contains(end_marker)
}

// `file` has just had this chunk added.
pub fn Check.add(edit self, chunk: [u8], file: Excerpt) {
  // No byte may be missed, so this starts even if only part of the signature has arrived.
  if not signature.starts_with(file.head.first_items(signature.size)) { return }

  var at = 0
  while at < chunk.size {
    if @place is :body(left) {
      skipped = min(left, chunk.size - at)
      at += skipped
      @place = in_body(left - skipped)
      continue
    }

    if @place is :between_markers { at += chunk[at..].find(0xff) else return }
    @step(chunk[at])
    at += 1
  }
}

fn Check.step(edit self, byte: u8) {
  if @place is :marker and byte == 0xd9 { @has_ended = true }
  if @place is :start and byte == 0xff { @has_ended = false }
  @place = match @place {
    :length => :length_low(byte)
    :length_low(high) => in_body(256 * Int(high) + byte - 2)
    _ if byte == 0xff => :marker
    :marker if byte == 0xd8 => :start
    :marker if has_length(byte) and not @has_ended => :length
    else => :between_markers
  }
}

fn in_body(left: Int) -> Place {
  if left > 0 { :body(left) } else { :between_markers }
}

// The restarts, the start and the end have none.
fn has_length(marker: u8) -> Bool { marker is 0xc0..=0xcf | 0xda..=0xfe }
