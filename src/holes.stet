// Looks for a block in the middle of a file that was never written. A hole makes a file take up
// less room on the disk than its size. A disk that compresses makes most files do that, so a hole
// also has to read as a block of zeros.

pub const block_size = 4096  // What a disk or a copy fills at a time.

// `is_sparse` says that the file takes up less room than its size. `run` is the length of its
// latest run of zeros, and stays at `block_size` once it gets there.
pub type Search { is_sparse: Bool, run: Int = 0 }

pub fn Search.new(is_sparse: Bool) -> Search { Search { is_sparse } }

pub fn Search.add(edit self, chunk: [u8]) {
  if not @is_sparse { return }
  for byte in chunk {
    if @has_found() { break }
    @run = if byte == 0 { @run + 1 } else { 0 }
  }
}

pub fn Search.has_found(self) -> Bool { @run == block_size }
