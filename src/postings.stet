// Keeps the notes that are posted in waiting/. Their words are in notes.stet. Notes can be written
// again, so they aren't synced.

import io
import system { FileTime }
import ./shop { Shop }

const folder = "waiting"
const ending = ".note.txt"

fn note_path(name: Str) -> Text { "{folder}/{name}{ending}" }

pub fn load(shop: Shop, name: Str) -> Text? {
  shop.read_if_there(note_path(name)).map(bytes => bytes.utf8_lossy())
}

// Returns each note with its name.
pub fn load_all(shop: Shop) -> List<(Text, Text)> {
  shop.names_in(folder, ending).filter_map(name => (copy name, try load(shop, name)))
}

pub fn date(shop: Shop, name: Str) -> FileTime? { shop.folder.stat(note_path(name))?.modified }

// Adds one note, and leaves the others as they are.
pub fn save(shop: Shop, name: Str, text: Str) {
  shop.folder.make_folders(folder, durable: false)
  if load(shop, name) != text { shop.folder.save(note_path(name), text, durable: false) }
}

// Makes these the only notes. One that's still right is left alone, so its date says how long the
// job has been like that.
pub fn replace_all(shop: Shop, notes: Map<Text, Text>) {
  claim if succeeds {
    every name, text in notes {
      load(_, name) returned some(text) or io.Folder.save(_, note_path(name), text) returned _
    }
  }

  claim before io.Folder.remove(_, path, _) {
    every name, _ in notes { path != note_path(name) }
  }

  shop.folder.make_folders(folder, durable: false)
  for file_name in shop.folder.list_names(folder) {
    if file_name.strip_suffix(ending) is some(name) and not notes.has(name) {
      shop.folder.remove("{folder}/{file_name}", durable: false)
    }
  }

  for name, text in notes {
    if load(shop, name) != text { shop.folder.save(note_path(name), text, durable: false) }
  }
}

pub fn remove(shop: Shop, name: Str) { shop.folder.remove(note_path(name), durable: false) }
