// The shop's own folder, which customers can't reach. Each kind of record in it has a module that
// loads and saves it:
//
//     Path                        Module     If it's damaged
//     ready/NAME-r1/              releases   It's never read
//     waiting/NAME.note.txt       postings   The next look writes it again
//     private/answers.json        answers    Every job is held
//     private/choices/NAME.json   choices    The next look writes it again
//     private/closed/NAME.json    closures   Its job is held
//     private/history/CUSTOMER/   history    A release that needs it is held
//     private/released/NAME.json  releases   Its job is held
//     private/seen/NAME.json      sightings  The next look writes it again
//     private/staging/NAME.1/     releases   It's thrown away, unless it was committed
//
// locks.stet says how processes take turns with them, and older.stet what older builds left.

import codec
import error
import io
import json { Json }
import sha256
import unicode
import ./answers { Answers }

// `loaded` is what `answers.load` last read.
pub type Shop {
  pub readonly path: Path,
  pub readonly folder: io.Folder,
  pub loaded: answers.Loaded = answers.Loaded.new(),
}

pub fn Shop.open(path: Path) -> Shop { Shop { path, folder: io.Folder.open_to_edit(path) } }

pub fn Shop.open_or_create(path: Path) -> Shop {
  folder = io.Folder.open_or_create(path)
  folder.make_folders("private", mode: 0o700)
  Shop { path, folder }
}

pub fn Shop.answers(self) -> read Answers { @loaded.answers }

// Returns the name that a path in the drop folder goes by in the shop. The first part is for
// people, and the hash tells apart the paths that look alike there.
pub fn name_for(subject: Str) -> Text {
  "{label_for(subject)}-{codec.hex(sha256.sha256(subject)[..6])}"
}

pub fn label_for(subject: Str) -> Text {
  var label = ""
  for char in subject.trim_suffix(".job").first_bytes(120).chars {
    is_plain = unicode.is_letter(char) or char.is_digit()
    label.push_char(if is_plain { char } else if char == '/' or label == "" { '_' } else { '-' })
  }

  label
}

pub fn Shop.read_if_there(self, path: Str) -> List<u8>? {
  claim if succeeds and result is none {
    io.Folder.read(_, path) failed io.Error { reason: :missing, .. }
  }

  @folder.read(path) catch io.Error { reason: :missing, .. } { none }
}

// Returns none if there's no such record, and fails if it's damaged.
pub fn Shop.load_record<T: Json + Owned>(self, path: Str, advice: LogLine = "") -> T? {
  decode_record<T>(try @read_if_there(path), "{@folder.name_of(path)}", advice)
}

// If the record is damaged, the failure calls it `name`, and says any `advice` just after that.
pub fn decode_record<T: Json + Owned>(saved: [u8], name: LogLine, advice: LogLine = "") -> T {
  json.decode_saved<T>(saved) catch e { fail error.other("{name} is damaged{advice}: {e}") }
}

// Returns the names in a folder that have this ending, without it. A missing folder has none.
pub fn Shop.names_in(self, path: Str, ending: Str) -> List<Text> {
  file_names = @folder.list_names(path) catch io.Error { reason: :missing, .. } { [] }
  file_names.filter_map(file_name => copy try file_name.strip_suffix(ending))
}
