// The shop's own folder, which customers can't reach:
//
//     ready/NAME-r1/           a released job
//     waiting/NAME.note.txt    what's holding a job up
//     private/                 the program's own files

import codec
import error
import io
import json
import sha256
import system { FileTime }
import unicode
import ./answers { Answers }
import ./choices { Choices }
import ./questions { Option, Question }

// `answers` are as of the last `load_answers`, which read them from `saved_answers`.
pub type Shop {
  pub readonly folder: io.Folder,
  pub readonly answers: Answers = Answers {},
  saved_answers: List<u8>? = none,
}

pub fn Shop.open(path: Path) -> Shop { Shop { folder: io.Folder.open_to_edit(path) } }

pub fn Shop.open_or_create(path: Path) -> Shop {
  folder = io.Folder.open_or_create(path)
  folder.make_folders("private", mode: 0o700)
  Shop { folder }
}

// Keeps a second watcher out. The system drops the lock however this process ends.
pub fn Shop.lock(self) -> io.Lock { @folder.subfolder("private").lock(0s) }

// Returns the name that a path in the drop folder goes by in the shop. The first part is for
// people, and the hash tells apart the paths that look alike there.
pub fn name_for(subject: Str) -> Text {
  "{label_for(subject)}-{codec.hex(sha256.sha256(subject)[..6])}"
}

pub fn label_for(subject: Str) -> Text {
  var label = ""
  for char in subject.trim_suffix(".job").first_bytes(120).chars {
    is_plain = unicode.is_letter(char) or char.is_digit()
    label.push_char(if is_plain { char } else if char == '/' or label == "" { '_' } else { '-' })
  }

  label
}

const note_ending = ".note.txt"

fn note_path(name: Str) -> Text { "waiting/{name}{note_ending}" }

pub fn Shop.read_if_there(self, path: Str) -> List<u8>? {
  claim if succeeds and result is none {
    io.Folder.read(_, path) failed io.Error { reason: :missing, .. }
  }

  @folder.read(path) catch io.Error { reason: :missing, .. } { none }
}

// Returns the names in a folder that have this ending, without it. A missing folder has none.
pub fn Shop.names_in(self, path: Str, ending: Str) -> List<Text> {
  file_names = @folder.list_names(path) catch io.Error { reason: :missing, .. } { [] }
  file_names.filter_map(file_name => copy try file_name.strip_suffix(ending))
}

pub fn Shop.note(self, name: Str) -> Text? {
  @read_if_there(note_path(name)).map(bytes => bytes.utf8_lossy())
}

pub fn Shop.note_date(self, name: Str) -> FileTime? { @folder.stat(note_path(name))?.modified }

// Makes these the only notes. One that's still right is left alone, so its date says how long the
// job has been like that. Notes can be written again, so they aren't synced.
pub fn Shop.post_notes(self, notes: Map<Text, Text>) {
  claim if succeeds {
    every name, text in notes {
      Shop.note(_, name) returned some(text) or io.Folder.save(_, note_path(name), text) returned _
    }
  }

  claim before io.Folder.remove(_, path, _) {
    every name, _ in notes { path != note_path(name) }
  }

  @folder.make_folders("waiting", durable: false)
  for file_name in @folder.list_names("waiting") {
    if file_name.strip_suffix(note_ending) is some(name) and not notes.has(name) {
      @folder.remove("waiting/{file_name}", durable: false)
    }
  }

  for name, text in notes {
    if @note(name) != text { @folder.save(note_path(name), text, durable: false) }
  }
}

// Adds one note, and leaves the others as they are.
pub fn Shop.post_note(self, name: Str, text: Str) {
  @folder.make_folders("waiting", durable: false)
  if @note(name) != text { @folder.save(note_path(name), text, durable: false) }
}

pub fn Shop.remove_note(self, name: Str) { @folder.remove(note_path(name), durable: false) }

// Returns each note with its name.
pub fn Shop.all_notes(self) -> List<(Text, Text)> {
  @names_in("waiting", note_ending).filter_map(name => (copy name, try @note(name)))
}

fn decode_answers(saved: [u8]?) -> Answers {
  json.decode_saved<Answers>(saved else return Answers {}) catch e {
    fail error.other("private/answers.json is damaged: {e}")
  }
}

// Returns whether they've changed. Each release calls this, so they're only decoded if so.
pub fn Shop.load_answers(edit self) -> Bool {
  saved = @read_if_there("private/answers.json")
  if saved == @saved_answers { return false }
  @answers = decode_answers(saved)
  @saved_answers = saved
  true
}

// Makes an answer take turns with a release's last check and its commit. It's never held while a
// job is copied.
pub fn Shop.lock_answers(self) -> io.Lock {
  @folder.make_folders(choices.folder, durable: false)
  @folder.subfolder(choices.folder).lock()
}

// This runs beside the watcher, and perhaps beside another operator's answer.
pub fn save_answer(
  shop: Path,
  question: Question,
  option: Option,
  last_option: Option,
  choices: Choices?,
) {
  io.update("{shop}/private/answers.json", saved => {
    var updated = decode_answers(saved)
    updated.options[question] = option
    updated.last_options[question] = last_option
    if choices is some(all)
        and all.by_question.get(question) is some(choice)
        and choice.paths.get(option - 1) is some(picked) {
      updated.pick(choice, picked, updated.standing(all))
    }

    json.encode(updated).into_bytes()
  })
}
