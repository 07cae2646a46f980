// Finds the files that a name could mean. It only knows one customer's files, so it can't return
// anyone else's.

import ./names
import ./needs { Need }
import ./survey { Scan }

// `key` is the key of the file's path, and `name` is the last name in that key. Sorting by `name`
// and then `key` puts the files of one name together, and among those, the ones below one folder.
data Row { name: Text, key: Text, path: Text }

fn Row.new(path: Str) -> Row {
  key = names.key(path)
  Row { name: names.last_name(key), key, path }
}

fn Row.is_before(self, name: Str, key: Str) -> Bool {
  @name < name or (@name == name and @key < key)
}

fn Row.is_manifest(self) -> Bool { @key.ends_with(".job") and not names.is_hidden(@path) }

// The files in `removed` have just gone, and still have their rows. `job_folders` has the path of a
// manifest for each folder that directly holds one, by the folder's key.
pub type Index {
  rows: List<Row>,
  removed: Set<Text>,
  symbolic_links: Map<Text, Text>,
  job_folders: Map<Text, Text>,
  pub readonly unreadable_folders: List<Text>,
}
  claim every row in @rows {
    row.key == names.key(row.path) and row.name == names.last_name(row.key)
  }
  claim every row in @rows {
    if row.is_manifest() { @job_folders.has(names.folder_of(row.key)) }
  }
  claim every i in 0..@rows.size {
    every j in 0..i { not @rows[i].is_before(@rows[j].name, @rows[j].key) }
  }

pub spec fn Index.has(self, path: Str) -> Bool { @has_row(path) and not @removed.has(path) }

spec fn Index.has_row(self, path: Str) -> Bool {
  any row in @rows { row.path == path }
}

// Why the files that match a name can't be told.
pub type Obstacle =
  | outside
  | listed_as_temporary
  | just_removed(path: Text)
  | temporary_name(path: Text)
  | unreadable_folder(path: Text)
  | link(path: Text)

pub type Lookup = matches(paths: List<Text>) | blocked(Obstacle)

pub fn Index.empty() -> Index {
  Index {
    rows: [],
    removed: Set(),
    symbolic_links: Map(),
    job_folders: Map(),
    unreadable_folders: [],
  }
}

pub fn Index.new(scan: Scan, just_removed: [Text] = []) -> Index {
  claim every path, _ in scan.files { result.has(path) }
  claim every path: Text {
    if result.has(path) { scan.files.has(path) }
  }

  var rows = List<Row>(), symbolic_links = Map<Text, Text>()
  for path, stamp in scan.files {
    invariant every row in rows { scan.files.has(row.path) }

    rows.push(Row.new(path))
    if stamp.kind is :link { symbolic_links[names.key(path)] = copy path }
  }

  var removed = Set<Text>()
  for path in just_removed {
    invariant every row in rows { scan.files.has(row.path) or removed.has(row.path) }

    if not scan.files.has(path) and removed.add(path) { rows.push(Row.new(path)) }
  }

  // This step only makes the proof quicker.
  prove every path, _ in scan.files {
    not removed.has(path) and any row in rows { row.path == path }
  }

  rows.sort_by(row => (row.name[..], row.key[..], row.path[..]))

  job_folders = job_folders_of(rows)
  Index { rows, removed, symbolic_links, job_folders, unreadable_folders: scan.unreadable_folders }
}

// A manifest that has just been removed still counts, since it may be about to be sent again.
fn job_folders_of(rows: [Row]) -> Map<Text, Text> {
  claim every row in rows {
    if row.is_manifest() { result.has(names.folder_of(row.key)) }
  }

  var folders = Map<Text, Text>()
  for row in rows {
    if row.is_manifest() { folders[names.folder_of(row.key)] = copy row.path }
  }

  folders
}

// A bare name in a manifest or a list may be anywhere below that file's folder. It isn't looked for
// further up, where another job's logo.svg could stand in for one that hasn't arrived yet.
pub spec fn could_mean(need: Need, path: Str) -> Bool {
  folder = names.folder_of(need.listed_in)
  if need.kind is :manifest { return names.key(path) == need.name }
  if need.kind is not :linked and not need.name.has('/') {
    return is_named_below(path, folder, need.name)
  }

  names.resolve(folder, need.name) is some(target) and names.key(path) == names.key(target)
}

spec fn has_listed_name(path: Str, need: Need) -> Bool {
  names.last_name(names.fold(path)) == names.fold(need.name)
    or names.resolve(names.folder_of(need.listed_in), need.name) is some(target)
      and names.fold(path) == names.fold(target)
}

pub fn Index.look_up(self, need: Need) -> Lookup {
  // The matches are all of the files that the name could mean, and no others.
  claim if result is :matches(paths) {
    every path: Text { paths.has(path) == (@has(path) and could_mean(need, path)) }
  }

  // A path is refused if it leads out of the customer's folder.
  claim (result is :blocked(:outside))
    == (need.kind is not :manifest
      and (need.kind is :linked or need.name.has('/'))
      and names.resolve(names.folder_of(need.listed_in), need.name) is none)

  // None of them is still arriving under a temporary name.
  claim if result is :matches(paths) {
    every path in paths { not names.is_temporary(path) }
  }

  // Each of them has the very name that was listed, but for its case and how accents are spelled.
  claim if result is :matches(paths) and need.kind is not :manifest {
    every path in paths { has_listed_name(path, need) }
  }

  found = @find(need)

  // It may have been removed to be sent again, and another match mustn't stand in for it meanwhile.
  if found is :matches(paths) and paths.first_where(path => @removed.has(path)) is some(removed) {
    return :blocked(:just_removed(removed))
  }

  // Even beside a finished file, an unfinished one means that a replacement is on its way.
  if found is :matches(paths) and paths.first_where(names.is_temporary) is some(temporary) {
    return :blocked(:temporary_name(temporary))
  }

  found
}

// Returns the matches that are there under their final names, even if another holds the name up.
pub fn Index.arrived(self, need: Need) -> List<Text> {
  :matches(paths) = @find(need) else return []
  paths.filter(path => not @removed.has(path) and not names.is_temporary(path))
}

// These matches include the files that have a temporary name, or were just removed.
fn Index.find(self, need: Need) -> Lookup {
  folder = names.folder_of(need.listed_in)
  match need.kind {
    :manifest => @find_at(need.name)  // Its name is a key already.
    :font | :artwork | :file if not need.name.has('/') => {
      if names.is_temporary(need.name) { return :blocked(:listed_as_temporary) }
      @search(folder, need.name)
    }
    :font | :artwork | :file | :linked => {
      path = names.resolve(folder, need.name) else return :blocked(:outside)
      if names.is_temporary(path) { return :blocked(:listed_as_temporary) }
      @find_at(names.key(path))
    }
  }
}

// The name is bare, and `path` is in or below a folder that directly holds a manifest, lies below
// the listing file's folder, and isn't the job's own.
pub spec fn Index.is_in_other_job(self, own_key: Str, need: Need, path: Str) -> Bool {
  need.kind is :font | :artwork | :file and not need.name.has('/') and any row in @rows {
    is_manifest(row.path)
      and is_on_the_way(names.folder_of(row.key), need, path)
      and names.folder_of(row.key) != names.folder_of(own_key)
  }
}

spec fn is_on_the_way(folder: Str, need: Need, path: Str) -> Bool {
  not folder.is_empty()
    and names.is_below(folder, names.key(names.folder_of(need.listed_in)))
    and names.is_below(names.key(path), folder)
}

// Returns the manifest of another job, if the search for a bare name went into that job's folder to
// find `path`. `own_key` is the key of the manifest of the job that's searching.
pub fn Index.other_job(self, own_key: Str, need: Need, path: Str) -> Text? {
  claim if @is_in_other_job(own_key, need, path) { result is not none }

  if need.kind is :manifest | :linked or need.name.has('/') { return none }

  (key, start) = (names.key(path), names.key(names.folder_of(need.listed_in)))
  for at in reverse 1..key.size {
    invariant every folder, _ in @job_folders {
      if is_on_the_way(folder, need, path) and folder != names.folder_of(own_key) {
        folder.size < at
      }
    }

    if key[at] != '/' { continue }
    folder = key[..at]
    if names.is_below(folder, start) and folder != names.folder_of(own_key) {
      if @job_folders.get(folder) is some(manifest) { return copy manifest }
    }
  }

  none
}

spec fn is_named_below(path: Str, folder: Str, name: Str) -> Bool {
  names.last_name(names.key(path)) == names.key(name)
    and names.is_below(names.key(path), names.key(folder))
    and not names.is_hidden(names.folder_of(path))
}

fn Index.search(self, folder: Str, name: Str) -> Lookup {
  claim if result is :matches(paths) {
    every row in @rows {
      if is_named_below(row.path, folder, name) { paths.has(row.path) }
    }
  }

  claim if result is :matches(paths) {
    every path in paths { @has_row(path) and is_named_below(path, folder, name) }
  }

  folder_key = names.key(folder)
  for unreadable in @unreadable_folders {
    if names.is_below(names.key(unreadable), folder_key) and not names.is_hidden(unreadable) {
      return :blocked(:unreadable_folder(unreadable))
    }
  }

  (name_key, prefix) = (names.key(name), names.join(folder_key, ""))
  prove every row in @rows {
    names.is_below(row.key, folder_key) == row.key.starts_with(prefix)
  }

  prove every row in @rows {
    if row.key.starts_with(prefix) { not (row.key < prefix) }
  }

  var paths = List<Text>()
  rows = @rows_from(name_key, prefix)
  for at, row in rows {
    invariant every i in 0..at {
      if not names.is_hidden(names.folder_of(rows[i].path)) { paths.has(rows[i].path) }
    }

    // No match comes after the first row that isn't one.
    prove every i in at..rows.size {
      if rows[i].name == name_key and rows[i].key.starts_with(prefix) {
        row.name == name_key and row.key.starts_with(prefix)
      }
    }

    if row.name != name_key or not row.key.starts_with(prefix) { break }
    if not names.is_hidden(names.folder_of(row.path)) { paths.push(row.path) }
  }

  :matches(paths)
}

fn Index.find_at(self, key: Str) -> Lookup {
  claim if result is :matches(paths) {
    every row in @rows {
      if row.key == key { paths.has(row.path) }
    }
  }

  claim if result is :matches(paths) {
    every path in paths {
      any row in @rows { row.key == key and row.path == path }
    }
  }

  for unreadable in @unreadable_folders {
    if names.is_below(key, names.key(unreadable)) {
      return :blocked(:unreadable_folder(unreadable))
    }
  }

  var above = copy names.folder_of(key)
  while not above.is_empty() {
    if @symbolic_links.get(above) is some(link) { return :blocked(:link(link)) }
    above.truncate(names.folder_of(above).size)
  }

  var paths = List<Text>()
  for row in @rows_from(names.last_name(key), key) {
    if row.key != key { break }
    paths.push(row.path)
  }

  :matches(paths)
}

fn Index.rows_from(self, name: Str, key: Str) -> [Row] {
  claim every row in @rows { row.is_before(name, key) or result.has(row) }
  claim every row in result { @rows.has(row) and not row.is_before(name, key) }
  claim every i in 0..result.size {
    every j in 0..i { not result[i].is_before(result[j].name, result[j].key) }
  }

  @rows[@rows.partition_point(row => row.is_before(name, key))..]
}

pub spec fn is_manifest(path: Str) -> Bool {
  names.key(path).ends_with(".job") and not names.is_hidden(path)
}

// Returns the key of each manifest's path, including those that still have a temporary name.
pub fn Index.manifests(self) -> List<Text> {
  claim every path: Text {
    if @has(path) and is_manifest(path) { result.has(names.key(path)) }
  }

  var keys = Set<Text>()
  for at, row in @rows {
    invariant every i in 0..at {
      if is_manifest(@rows[i].path) and not @removed.has(@rows[i].path) { keys.has(@rows[i].key) }
    }

    if @removed.has(row.path) { continue }
    if row.is_manifest() { keys.add(names.key(row.path)) }
  }

  keys.keys()
}
