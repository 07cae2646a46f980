// What there is to learn from a file's bytes. They arrive in chunks, since artwork can be huge.

import codec
import io
import sha256 { Sha256 }
import ./artwork
import ./doubts { Doubt, Sample }
import ./manifest
import ./names
import ./needs { Checksum, Malformed, Need }

// If the file lists others and can't be understood, `malformed` says why, and `needs` is empty.
pub data Contents {
  size: Int,
  sha256: Checksum,
  needs: List<Need> = [],
  malformed: Text? = none,
  doubt: Doubt? = none,
}

// A file that lists others is held in memory whole, and a stranger chooses its size.
const max_listing_mib = 256

type Format = manifest | artwork(artwork.Format)

fn format_of(path: Str) -> Format? {
  match names.extension(path) {
    "job" | "list" => :manifest
    "svg" => :artwork(:svg)
    "css" => :artwork(:css)
    else => none
  }
}

pub fn lists_others(path: Str) -> Bool { format_of(path) is not none }

pub type Reader { path: Text, format: Format?, hash: Sha256, sample: Sample, whole: List<u8> = [] }

pub fn Reader.new(path: Str, is_sparse: Bool = false) -> Reader {
  Reader { path, format: format_of(path), hash: Sha256.new(), sample: Sample.new(path, is_sparse) }
}

pub fn Reader.add(edit self, chunk: [u8]) {
  @hash.add(chunk)
  @sample.add(chunk)
  if @format is not none and @fits_in_memory() { @whole.extend(chunk) }
}

fn Reader.fits_in_memory(self) -> Bool { @hash.size() <= max_listing_mib << 20 }

// `file` is the one that was read, in case parts of it have to be read again.
pub fn Reader.finish_file(self, file: io.File) -> Contents {
  found = @finish()
  Contents { ..found, doubt: found.doubt else doubts.read_again(file) }
}

// This only goes by the bytes that were added.
pub fn Reader.finish(self) -> Contents {
  contents = Contents {
    size: @hash.size(),
    sha256: codec.hex(@hash.digest()),
    doubt: @sample.doubt(),
  }

  found = @list_needs() catch e { return Contents { ..contents, malformed: e.reason } }
  Contents { ..contents, needs: found }
}

fn Reader.list_needs(self) -> List<Need> {
  format = @format else return []
  if not @fits_in_memory() { fail Malformed { reason: "it's over {max_listing_mib} MiB" } }
  match format {
    :manifest => manifest.parse(@path, @whole)
    :artwork(kind) => artwork.linked_files(@path, kind, @whole)
  }
}
