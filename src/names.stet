// File names and paths, as text. A path here is relative to one customer's folder, which is "".

import unicode

pub fn folder_of(path: Str) -> Str {
  (folder, name) = path.cut_last('/')
  if name is none { "" } else { folder }
}

pub fn last_name(path: Str) -> Str { path.cut_last('/').1 else path }

pub fn join(folder: Str, name: Str) -> Text {
  if folder.is_empty() { copy name } else { "{folder}/{name}" }
}

// Returns whether `path` is somewhere below `folder`.
pub fn is_below(path: Str, folder: Str) -> Bool {
  folder.is_empty() or path.strip_prefix(folder) is some(rest) and rest.starts_with("/")
}

spec fn names_in(path: [u8]) -> [[u8]] {
  if path.size == 0 { [] } else { path.parts('/') }
}

// How many folders further down one step of a path goes.
spec fn descent(step: [u8]) -> Int {
  if step == ".." { -1 } else if step == "" or step == "." { 0 } else { 1 }
}

// The path begins at the customer's folder, and each of its steps goes down.
spec fn is_inside(path: [u8]) -> Bool {
  every step in names_in(path) { descent(step) == 1 }
}

// From this many folders below the customer's, the steps go above it at some point.
spec fn climbs_out(depth: Int, steps: [[u8]]) -> Bool {
  step = steps.first() else return false
  depth + descent(step) < 0 or climbs_out(depth + descent(step), steps[1..])
}

// Returns the path that `name` leads to from `folder`, or none if it leaves the customer's folder
// at any point. An absolute path does, and so does one that begins like `C:/` or `https://`.
pub fn resolve(folder: Str, name: Str) -> Text? {
  claim if is_inside(folder) and result is some(path) { is_inside(path) }
  claim if is_inside(folder) {
    (result is none)
      == (name.starts_with("/")
        or name.cut('/').0.ends_with(":")
        or climbs_out(names_in(folder).size, name.parts('/')))
  }

  if name.starts_with("/") or name.cut('/').0.ends_with(":") { return none }

  var path = copy folder
  for step in name.split('/') {
    invariant if is_inside(folder) { is_inside(path) }
    invariant if is_inside(folder) {
      climbs_out(names_in(folder).size, name.parts('/'))
        == climbs_out(names_in(path).size, _rest.remaining())
    }

    if step == ".." {
      if path.is_empty() { return none }
      proof going_up(path)
      path.truncate(folder_of(path).size)
    } else if step != "" and step != "." {
      if not path.is_empty() { path.push('/') }
      path.add(step)
    }
  }

  path
}

proof fn going_up(path: Str) {
  claim if is_inside(path) and path.size > 0 {
    names_in(path) == names_in(folder_of(path)) + [last_name(path).bytes]
  }
}

// Returns how the path that `name` leads to ends, from whichever folder it's listed.
pub fn last_steps(name: Str) -> Text {
  var steps = List<Str>()
  for step in name.split('/') {
    if step == ".." { _ = steps.pop() } else if step != "" and step != "." { steps.push(step) }
  }

  steps.join("/")
}

const temporary_endings: List<Text> = [
  ".part", ".partial", ".filepart", ".crdownload", ".download", ".tmp",
]

// Returns the name that a file or a folder will have once its copy is complete.
fn final_name(name: Str) -> Str {
  for ending in temporary_endings {
    if not name.last_bytes(ending.size).equals_no_case_ascii(ending) { continue }
    stem = name.first_bytes(name.size - ending.size).trim_prefix(".")
    if not stem.is_empty() { return stem }
  }

  // rsync writes logo.tif as .logo.tif.Xy12ab, but a name like .config.backup is somebody's own.
  if name.strip_prefix(".") is some(rest) and rest.cut_last('.') is (stem, some(random)) {
    is_random = random.size == 6 and random.bytes.all(byte => byte.is_letter() or byte.is_digit())
    is_word = random.bytes.all(byte => byte is 'a'..='z')
    if is_random and not stem.is_empty() and (stem.has('.') or not is_word) { return stem }
  }

  name
}

// Returns the path that a file will have once it, and the folders above it, have been renamed from
// any temporary names.
pub fn final_path(path: Str) -> Text { path.split('/').map(name => final_name(name)).join("/") }

pub fn is_temporary(path: Str) -> Bool { final_path(path) != path }

// Returns whether a path has a name that systems use for their own clutter, such as a trash folder.
pub fn is_hidden(path: Str) -> Bool {
  final_path(path).split('/').any(name => name.starts_with(".") or name == "__MACOSX")
}

// Two paths fold alike if a customer could mean the same file by them. Their computers ignore case,
// and spell an accented letter in either of two ways.
pub fn fold(path: Str) -> Text {
  // The slashes keep `name_key` from trimming, which would turn a folder called " .." into "..".
  copy unicode.name_key("/{path}/").trim_prefix("/").trim_suffix("/")
}

// A file has the same key while it's arriving as it will have afterward.
pub fn key(path: Str) -> Text { fold(final_path(path)) }

// Returns what follows the last dot of the file's name, in lower case.
pub fn extension(path: Str) -> Text { (last_name(path).cut_last('.').1 else "").lower_ascii() }
