// The words that the operator reads.

import printf
import ./doubts { Doubt }
import ./index { Obstacle }
import ./jobs { Flaw, Hold, Job, Suspicion }
import ./questions { Option, Question, yes }
import ./repeats { Release }
import ./revisions { Revision }

// Customers choose the names, so a line is made safe to print, and can't pass for several.
fn page(lines: [Text]) -> Text {
  lines.map(line => "{printf.replace_control_chars(line)}\n").join("")
}

// `subject` is a path in the drop folder.
pub fn waiting(subject: Str, reasons: [Text]) -> Text {
  heading: List<Text> = ["WAITING: {subject}", ""]
  page(heading + reasons)
}

// `latest` is the job's latest revision, which may be on its way to the press.
pub fn held_job(job: Job, reasons: [Text], latest: Revision?) -> Text {
  number = latest?.number else return waiting(job.subject, reasons)
  warning = "Revision {number} has been released, and its files have changed since. Check before you print it."
  waiting(job.subject, reasons + ["", warning])
}

// Tells a job's note from one for a folder, for a stray manifest or for every job. One that was
// written with no manifest at hand is headed by its job's name in the shop.
pub fn is_about_job(name: Str, note: Str) -> Bool {
  subject = note.cut('\n').0.strip_prefix("WAITING: ") else return false
  subject == name or (subject.has('/') and subject.ends_with(".job"))
}

pub fn explain(holds: [Hold]) -> List<Text> {
  var lines = List<Text>()
  for hold in holds {
    what = if hold.need.kind is :manifest {
      "The manifest"
    } else {
      "The {hold.need.kind.noun} \"{hold.need.name}\", listed in {hold.need.listed_in},"
    }

    match hold.problem {
      :missing => lines.push("- {what} hasn't arrived.")
      :blocked(obstacle) => lines.push("- {what} {explain_obstacle(obstacle)}.")
      :flawed(path, flaw) => lines.push("- {what} isn't ready: {path} {explain_flaw(flaw)}.")
      :ambiguous(question, paths) => {
        lines.push("- QUESTION: {what} could be any of these. Which is it?")
        for at, path in paths { lines.push("{offer(question, at + 1)}{path}") }
        lines.push(copy how_to_answer)
      }
      :suspect(question, path, suspicions) => {
        why = suspicions.map(explain_suspicion).join(", and ")
        lines.push("- QUESTION: {what} has only one match, but {why}. Use it?")
        lines.push("{offer(question, yes)}{path}")
        lines.push(copy how_to_answer)
      }
      :in_doubt(question, path, doubt) => {
        lines.push("- QUESTION: {what} looks unfinished: {explain_doubt(doubt)}. Use it as it is?")
        lines.push("{offer(question, yes)}{path}")
        lines.push(copy how_to_answer)
      }
    }
  }

  lines
}

// It asks about the first of the releases, so that its code stays the same as others are added.
pub fn ask_to_repeat(job: Job, revision: Revision, repeated: [Release]) -> Text {
  require not repeated.is_empty()

  (release, first) = (Release.of(job, revision), repeated[0])
  var lines: List<Text> = [
    "- QUESTION: Its own files have already been released, in {first.folder}. Release it again?",
  ]
  if not release.has_shared_files_of(first) {
    is_known = repeated.any(other => release.has_shared_files_of(other))
    ending = if is_known { ", but another release had these very ones" } else { "" }
    lines.push("  The shared files differ from that release's{ending}.")
  }

  lines.push("{offer(repeats.question(job, revision, first), yes)}{job.key}")
  lines.push(copy how_to_answer)
  lines.push("  To decline, run: gatekeeper close --shop FOLDER {job.name}")
  waiting(job.subject, lines)
}

const how_to_answer = "  To answer, run: gatekeeper answer --shop FOLDER CODE"

const offer_indent = "    "

// Returns how the line for one option begins.
fn offer(question: Question, option: Option) -> Text {
  "{offer_indent}{questions.code(question, option)}  "
}

// Returns none if the note doesn't ask this question.
pub fn last_option(note: Str, question: Question) -> Option? {
  note.lines()
    .filter_map(line => {
      (asked, option) = try questions.parse_code((try line.strip_prefix(offer_indent)).cut(' ').0)
      if asked == question { option } else { none }
    })
    .max()
}

fn explain_suspicion(suspicion: Suspicion) -> Text {
  match suspicion {
    :passed_over => "you passed it over"
    :in_other_job(manifest) => "it's in the folder of another job, {manifest}"
  }
}

table explain_doubt(doubt: Doubt) -> Str {
  :empty         => "it's empty"
  :ends_in_zeros => "it ends in zeros, like a copy that was never filled in"
  :has_holes     => "parts of it were never written"
  :cut_short     => "it stops before the end that its format should have"
  :garbled       => "its list of pages goes in a loop, or can't be made out"
}

fn explain_obstacle(obstacle: Obstacle) -> Text {
  match obstacle {
    :outside => "is outside this customer's folder. It has to be sent, and named by a relative path"
    :listed_as_temporary => "has a temporary name. It has to be sent, and listed, under another"
    :just_removed(path) => "hasn't been quiet for long enough: {path} was just removed or renamed"
    :temporary_name(path) => "is still arriving as {path}. If that copy was abandoned, remove it"
    :unreadable_folder(path) => "may be in the folder {path}, which can't be read"
    :link(path) => "is behind {path}, a symbolic link. Links are never followed"
  }
}

fn explain_flaw(flaw: Flaw) -> Text {
  match flaw {
    :symbolic_link => "is a symbolic link. Links are never followed, so send the file itself"
    :hard_link => "has a second hard link, so it may be another customer's. Send a copy"
    :not_a_file => "isn't an ordinary file"
    :unsettled(:changing) => "hasn't been quiet for long enough"
    :unsettled(:open_for_writing) => "is still open for writing"
    :unsettled(:unreadable(reason)) => "can't be read ({reason})"
    :wrong_size(actual, given) =>
      "has {actual.with_noun("byte", "bytes")}, and should have {given.with_commas()}"
    :wrong_checksum => "doesn't match its checksum. It's unfinished, damaged or another version"
    :malformed(reason) => "can't be understood ({reason})"
  }
}

pub const changed_while_copied = "- It changed while it was being copied, and has to settle again."

pub const reopened = "- It has been reopened, and hasn't been looked at since."

pub const no_manifest =
  "- Files have arrived here, but no manifest has. Its name has to end in .job."

pub const outside_any_customer = "- A manifest has to be inside a customer's folder. Move it there."
pub const not_a_customer = "- A customer's folder can't be a link, or have a temporary name."

pub const unreadable_folder = "- This folder can't be read, so any job in it is held up."

pub fn unreadable_customer(reason: Str) -> Text {
  "- This folder can't be read ({reason}), so all of its jobs are held up."
}

pub fn withdrawn_customer(reason: Str) -> Text {
  "- This folder went during a look ({reason}), so none of its remaining jobs was released."
}

// What has been released can't be told from the record here, which may be the very thing that
// failed.
pub fn setback(subject: Str, reason: Str) -> Text {
  warning =
    "If an earlier revision has been released, it may be out of date. Check before you print it."
  waiting(subject, ["- The shop's side failed, and it will be tried again: {reason}", "", warning])
}

pub fn closed_but_changed(job: Job, paths: [Text]) -> Text {
  var lines: List<Text> = ["- This job is closed, but these files are new or have changed:"]
  for path in paths { lines.push("  - {path}") }
  lines.push("  To reopen it, run: gatekeeper reopen --shop FOLDER {job.name}")
  lines.push("  To put this note away, close it again.")
  waiting(job.subject, lines)
}

pub fn may_be_closed(job: Job, reason: Str) -> Text {
  waiting(job.subject, [
    "- It may be closed, so it's held until this is mended: {reason}",
    "  A damaged record is mended by closing or reopening {job.name}.",
  ])
}

// `reason` names the file or the folder.
pub fn standstill(reason: Str) -> Text {
  waiting("every job", [
    "- Every job is held until this is mended: {reason}",
    "",
    "The other notes may be out of date until then.",
  ])
}

// Returns the RELEASE.txt that goes with a revision. `name` is the job's name in the shop.
pub fn receipt(
  subject: Str,
  name: Str,
  revision: Revision,
  previous: Revision?,
  repeated: Release? = none,
  left_out: [Text] = [],
) -> Text {
  var lines: List<Text> = ["RELEASED: {subject}, revision {revision.number}", ""]
  if repeated is some(earlier) { lines.append(["REPEAT: {earlier.folder}", ""]) }
  if previous is some(replaced) {
    lines.push("CORRECTION: this replaces {revisions.folder_name(name, replaced.number)}.")
    for (path, difference) in revisions.differences(replaced, revision) {
      lines.push("- {difference.name}: {path}")
    }

    lines.push("")
  }

  for path in left_out { lines.push("COPY LEFT OUT: {path}") }
  if not left_out.is_empty() { lines.push("") }

  for path, checksum in revision.files { lines.push("{checksum}  files/{path}") }
  page(lines)
}
