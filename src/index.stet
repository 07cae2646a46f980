// Finds the files that a name could mean. It only knows one customer's files, so it can't return
// anyone else's.

import ./names
import ./needs { Need }
import ./survey { Scan }

// `key` is the key of the file's name, a slash, and then the key of its path. So sorting puts the
// files of one name together, and among those, the ones below one folder.
data Row { key: Text, path: Text }

pub type Index {
  rows: List<Row>,
  symbolic_links: Map<Text, Text>,
  pub readonly unreadable_folders: List<Text>,
}

// Why the files that match a name can't be told.
pub type Obstacle =
  | outside
  | temporary_name(path: Text)
  | unreadable_folder(path: Text)
  | link(path: Text)

pub type Lookup = matches(paths: List<Text>) | blocked(Obstacle)

pub fn Index.empty() -> Index {
  Index { rows: [], symbolic_links: Map(), unreadable_folders: [] }
}

pub fn Index.new(scan: Scan) -> Index {
  var rows = List<Row>(), symbolic_links = Map<Text, Text>()
  for path, stamp in scan.files {
    key = names.key(path)
    rows.push(Row { key: "{names.last_name(key)}/{key}", path })
    if stamp.kind is :link { symbolic_links[key] = copy path }
  }

  rows.sort_by(row => (row.key[..], row.path[..]))
  Index { rows, symbolic_links, unreadable_folders: scan.unreadable_folders }
}

// A bare name in a manifest or a list may be anywhere below that file's folder. It isn't looked for
// further up, where another job's logo.svg could stand in for one that hasn't arrived yet.
pub fn Index.look_up(self, need: Need) -> Lookup {
  folder = names.folder_of(need.listed_in)
  found = match need.kind {
    :manifest => @find_at(need.name)  // Its name is a key already.
    :font | :artwork | :file if not need.name.has('/') => @search(folder, need.name)
    :font | :artwork | :file | :linked => {
      path = names.resolve(folder, need.name) else return :blocked(:outside)
      @find_at(names.key(path))
    }
  }

  // Even beside a finished file, an unfinished one means that a replacement is on its way.
  if found is :matches(paths) and paths.first_where(names.is_temporary) is some(temporary) {
    return :blocked(:temporary_name(temporary))
  }

  found
}

fn Index.search(self, folder: Str, name: Str) -> Lookup {
  folder_key = names.key(folder)
  for unreadable in @unreadable_folders {
    if names.is_below(names.key(unreadable), folder_key) and not names.is_hidden(unreadable) {
      return :blocked(:unreadable_folder(unreadable))
    }
  }

  prefix = "{names.key(name)}/{names.join(folder_key, "")}"
  var paths = List<Text>()
  for row in @rows_from(prefix) {
    if not row.key.starts_with(prefix) { break }
    if not names.is_hidden(names.folder_of(row.path)) { paths.push(row.path) }
  }

  :matches(paths)
}

fn Index.find_at(self, key: Str) -> Lookup {
  for unreadable in @unreadable_folders {
    if names.is_below(key, names.key(unreadable)) {
      return :blocked(:unreadable_folder(unreadable))
    }
  }

  var above = copy names.folder_of(key)
  while not above.is_empty() {
    if @symbolic_links.get(above) is some(link) { return :blocked(:link(link)) }
    above.truncate(names.folder_of(above).size)
  }

  row_key = "{names.last_name(key)}/{key}"
  var paths = List<Text>()
  for row in @rows_from(row_key) {
    if row.key != row_key { break }
    paths.push(row.path)
  }

  :matches(paths)
}

fn Index.rows_from(self, key: Str) -> [Row] { @rows[@rows.partition_point(row => row.key < key)..] }

// Returns the key of each manifest's path, including those that still have a temporary name.
pub fn Index.manifests(self) -> List<Text> {
  var keys = Set<Text>()
  for row in @rows {
    if row.key.ends_with(".job") and not names.is_hidden(row.path) { keys.add(names.key(row.path)) }
  }

  keys.keys()
}
