// What one file asks of another, whether it's a manifest, a list or a piece of artwork.

pub table Kind | noun: Str {
  manifest     | "manifest"
  font         | "font"
  artwork      | "artwork"
  file         | "file"
  linked       | "linked file"
}

// A SHA-256 checksum, in lower-case hex.
pub type Checksum = Text

// `name` is as the customer wrote it, and `listed_in` is the path of the file that they wrote it
// in.
pub data Need {
  kind: Kind,
  name: Text,
  listed_in: Text,
  size: Int? = none,
  sha256: Checksum? = none,
}

// What a job starts from. `key` is the key of its manifest's path.
pub fn manifest(key: Str) -> Need { Need { kind: :manifest, name: key, listed_in: "" } }

// Why it isn't known what a file needs.
pub data Malformed { reason: Text }

// Strangers write these files, and one of them mustn't be able to use up the shop's memory.
pub const max_needs_in_file = 100_000

pub fn add(edit found: List<Need>, take need: Need) {
  if found.size >= max_needs_in_file {
    fail Malformed { reason: "it lists more than {max_needs_in_file.with_commas()} files" }
  }

  found.push(need)
}
