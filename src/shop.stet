// The shop's own folder, which customers can't reach:
//
//     ready/NAME-r1/           a released job
//     waiting/NAME.note.txt    what's holding a job up
//     private/                 the program's own files

import codec
import error
import io
import json
import sha256
import unicode
import ./answers { Answers }
import ./choices { Choices }
import ./questions { Option, Question }

// `answers` are as of the last `load_answers`, which read them from `saved_answers`.
pub type Shop {
  pub readonly folder: io.Folder,
  pub readonly answers: Answers = Answers {},
  saved_answers: List<u8>? = none,
}

pub fn Shop.open(path: Path) -> Shop { Shop { folder: io.Folder.open_to_edit(path) } }

pub fn Shop.open_or_create(path: Path) -> Shop {
  folder = io.Folder.open_or_create(path)
  folder.make_folders("private", mode: 0o700)
  Shop { folder }
}

// Keeps a second watcher out. The system drops the lock however this process ends.
pub fn Shop.lock(self) -> io.Lock { @folder.subfolder("private").lock(0s) }

// Returns the name that a path in the drop folder goes by in the shop. The first part is for
// people, and the hash tells apart the paths that look alike there.
pub fn name_for(subject: Str) -> Text {
  "{label_for(subject)}-{codec.hex(sha256.sha256(subject)[..6])}"
}

pub fn label_for(subject: Str) -> Text {
  var label = ""
  for char in subject.trim_suffix(".job").first_bytes(120).chars {
    is_plain = unicode.is_letter(char) or char.is_digit()
    label.push_char(if is_plain { char } else if char == '/' or label == "" { '_' } else { '-' })
  }

  label
}

pub fn Shop.read_if_there(self, path: Str) -> List<u8>? {
  claim if succeeds and result is none {
    io.Folder.read(_, path) failed io.Error { reason: :missing, .. }
  }

  @folder.read(path) catch io.Error { reason: :missing, .. } { none }
}

// Returns the names in a folder that have this ending, without it. A missing folder has none.
pub fn Shop.names_in(self, path: Str, ending: Str) -> List<Text> {
  file_names = @folder.list_names(path) catch io.Error { reason: :missing, .. } { [] }
  file_names.filter_map(file_name => copy try file_name.strip_suffix(ending))
}

fn decode_answers(saved: [u8]?) -> Answers {
  json.decode_saved<Answers>(saved else return Answers {}) catch e {
    fail error.other("private/answers.json is damaged: {e}")
  }
}

// Returns whether they've changed. Each release calls this, so they're only decoded if so.
pub fn Shop.load_answers(edit self) -> Bool {
  saved = @read_if_there("private/answers.json")
  if saved == @saved_answers { return false }
  @answers = decode_answers(saved)
  @saved_answers = saved
  true
}

// Makes an answer take turns with a release's last check and its commit. It's never held while a
// job is copied.
pub fn Shop.lock_answers(self) -> io.Lock {
  @folder.make_folders(choices.folder, durable: false)
  @folder.subfolder(choices.folder).lock()
}

// This runs beside the watcher, and perhaps beside another operator's answer.
pub fn save_answer(
  shop: Path,
  question: Question,
  option: Option,
  last_option: Option,
  choices: Choices?,
) {
  io.update("{shop}/private/answers.json", saved => {
    var updated = decode_answers(saved)
    updated.options[question] = option
    updated.last_options[question] = last_option
    if choices is some(all)
        and all.by_question.get(question) is some(choice)
        and choice.paths.get(option - 1) is some(picked) {
      updated.pick(choice, picked, updated.standing(all))
    }

    json.encode(updated).into_bytes()
  })
}
