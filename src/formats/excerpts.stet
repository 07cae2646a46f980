// The two ends of a file, which are all that most formats need to tell whether it's whole.

pub const head_size = 4096  // This has room for a font's list of tables.
const tail_size = 1024      // PDF readers look this far back for the end marker.

// `size` is that of all that's been read.
pub type Excerpt {
  pub readonly size: Int = 0,
  pub readonly head: List<u8> = [],
  pub readonly tail: List<u8> = [],
}

pub fn Excerpt.new() -> Excerpt { Excerpt {} }

pub fn Excerpt.add(edit self, chunk: [u8]) {
  @size += chunk.size
  @head.extend(chunk.first_items(head_size - @head.size))
  @tail.extend(chunk.last_items(tail_size))
  @tail = copy @tail.last_items(tail_size)
}

pub fn Excerpt.first_line(self) -> [u8] { @head.cut('\n').0.cut('\r').0 }
