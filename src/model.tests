// Compares a running gatekeeper with a plain model of the spec, while two customers send and remove
// files of the same names, and the process is killed or loses power.

import server/scenarios { power_loss, remove_file, start_command, wait }
import ./scene { all_notes, folders, listing, put, revision_label, take_release, with_empty_drop }
import ./shop { name_for }

with scenarios

type Customer = ann | bo

table File     | path: Str | text: Str {
  manifest     | "a.job"   | "font f\nfile x.list\nend"
  cut_manifest | "a.job"   | "font f\n"
  list         | "x.list"  | "artwork g size=2\nend"
  rivals_list  | "x.list"  | "artwork ../bo/g\nend"
  font         | "f"       | "1"
  other_font   | "f"       | "2"
  twin_font    | "old/F"   | "3"
  art          | "g"       | "45"
  short_art    | "g"       | "4"
  arriving_art | "g.part"  | "6"
  unlisted     | "h"       | "7"
}

type Step = send(Customer, File) | remove(Customer, File) | start_over(Customer) | kill | power_cut

// The steps of a round come a second apart, and then everything has time to settle.
type Round = List<Step> where it.size <= 3
type Rounds = List<Round> where it.size <= 6

// `released` is the last revision's files, as PATH=CONTENTS.
data Folder { files: Map<Text, File> = Map(), revisions: Int = 0, released: List<Text> = [] }

// Returns the job's files if it's complete.
fn Folder.job(self) -> List<Text>? {
  is_complete = [File.manifest, :list, :art].all(file => @files.get(file.path) == file)
    and @files.has("f") != @files.has("old/F")
    and not @files.has("g.part")
  if not is_complete { return none }
  @files.filter_map((path, file) => if path == "h" { none } else { "{path}={file.text}" }).sorted()
}

fn Folder.send(edit self, customer: Customer, file: File) {
  put("{customer.name}/{file.path}", file.text)
  @files[file.path] = file
}

fn Folder.remove(edit self, customer: Customer, path: Str) {
  if @files.swap_remove(path) is not none { remove_file("drop/{customer.name}/{path}") }
}

// Leaves the customer with a complete job, and nothing else.
fn Folder.start_over(edit self, customer: Customer) {
  for path in @files.keys() { @remove(customer, path) }
  for file in [File.manifest, :list, :font, :art] { @send(customer, file) }
}

// Checks the job's note, and takes away the release that's due, if there is one.
fn Folder.check(edit self, customer: Customer) {
  name = name_for("{customer.name}/a.job")
  expect listing("waiting").has("{name}.note.txt") == (@files.has("a.job") and @job() is none)
  if @job() is some(files) and files != @released {
    @revisions += 1
    @released = files
    expect take_release("{name}-{revision_label(@revisions)}").sorted() == @released
  }
}

test "each job is released once for each revision, and otherwise has a note" (rounds: Rounds) {
  set_time_limit(120s)
  with_empty_drop(() => {
    var model = [Folder {}, Folder {}]
    for customer in Customer.all { model[Int(customer)].start_over(customer) }
    var process = start_command("watch {folders}")
    for round in rounds {
      for step in round {
        match step {
          :send(customer, file) => model[Int(customer)].send(customer, file)
          :remove(customer, file) => model[Int(customer)].remove(customer, file.path)
          :start_over(customer) => model[Int(customer)].start_over(customer)
          :kill => process.signal(:kill)
          :power_cut => power_loss()
        }

        wait(1s)
        if step is :kill | :power_cut { process = start_command("watch {folders}") }
      }

      wait(45s)
      for customer in Customer.all { model[Int(customer)].check(customer) }
      expect listing("ready").is_empty() and process.exit_code() is none
    }
  })
}

// The manifest names the font, which is in another folder.
table Piece  | path: Str      | text: Str {
  manifest   | "spring/a.job" | "font ../fonts/f\nfile g\nend"
  art        | "spring/g"     | "1"
  font       | "fonts/f"      | "2"
  new_font   | "fonts/f.part" | "3"
  spare_font | "fonts/spare"  | "4"
}

type Toggles = List<Piece> where it.size <= 8

test "a folder has a note exactly when no job has its manifest or a file there" (toggles: Toggles) {
  set_time_limit(120s)
  with_empty_drop(() => {
    var sent = Set<Piece>()
    put("ann/.keep", "")
    _ = start_command("watch {folders}")
    for piece in [Piece.manifest, :art, :font] + toggles {
      if sent.add(piece) {
        put("ann/{piece.path}", piece.text)
      } else {
        _ = sent.swap_remove(piece)
        remove_file("drop/ann/{piece.path}")
      }

      wait(45s)
      has_font = sent.has(:font) or sent.has(:new_font)
      is_font_used = sent.has(:manifest) and has_font
      expect all_notes().contains("WAITING: ann/spring/\n")
        == (sent.has(:art) and not sent.has(:manifest))
      expect all_notes().contains("WAITING: ann/fonts/\n")
        == ((has_font or sent.has(:spare_font)) and not is_font_used)
    }
  })
}
