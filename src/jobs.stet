// Follows a job's manifest to decide whether the job is complete, and if it isn't, what's holding
// it up. matches.stet says which file each name means.

import system
import ./contents { Contents }
import ./copies { Copies }
import ./dossiers { Dossier }
import ./doubts { Doubt }
import ./index { Index, Obstacle }
import ./matches { is_meant }
import ./names
import ./needs { Checksum, Need }
import ./questions { Question, whether_to_use }
import ./shop { name_for }
import ./slots { spelling }
import ./survey { Entry, Stamp, Survey, Unrest }
import ./vouchers { Vouchers, has_own_voucher }

// `key` is the key of its manifest's path, `subject` is that with the customer's folder in front,
// and `name` is its name in the shop.
pub data Job { key: Text, subject: Text, name: Text }

pub fn Job.of(customer: Str, key: Str) -> Job {
  subject = "{customer}/{key}"
  Job { key, subject, name: name_for(subject) }
}

pub fn Job.customer(self) -> Str { @subject.cut('/').0 }

// A file that can go into a release. `stamp` is the one that it had when `contents` were read.
pub data Part { stamp: Stamp, contents: Contents }

// What's wrong with the one file that a name means.
pub type Flaw =
  | symbolic_link
  | hard_link
  | not_a_file
  | unsettled(Unrest)
  | wrong_size(actual: Int, given: Int)
  | wrong_checksum
  | malformed(reason: Text)

// Why the only match for a name may not be the file that's meant.
pub type Suspicion = passed_over | in_other_job(manifest: Text)

pub type Problem =
  | missing
  | blocked(Obstacle)
  | ambiguous(question: Question, paths: List<Text>)
  | suspect(question: Question, path: Text, suspicions: List<Suspicion>)
  | flawed(path: Text, flaw: Flaw)
  | in_doubt(question: Question, path: Text, doubt: Doubt)

pub data Hold { need: Need, problem: Problem }

// `parts` are by path, and include the manifest.
pub data Progress { parts: Map<Text, Part>, holds: List<Hold>, copies: Copies }

pub fn Progress.is_complete(self) -> Bool { @holds.is_empty() }

// `files` has each part's checksum, and nothing else.
pub spec fn Progress.has_checksums(self, files: Map<Text, Checksum>) -> Bool {
  (every path, part in @parts { files.get(path) == part.contents.sha256 })
    and every path, _ in files { @parts.has(path) }
}

pub fn Progress.checksums(self) -> Map<Text, Checksum> {
  claim @has_checksums(result)

  Map.of_pairs(@parts.map((path, part) => (copy path, copy part.contents.sha256)))
}

// Returns whether a revision with these files has each part, and otherwise only spare copies. Two
// names that were given a copy each may both prefer the same one once the two have been released.
pub fn Progress.is_released_in(self, files: Map<Text, Checksum>) -> Bool {
  claim if @has_checksums(files) { result }
  claim if result and @copies.compared.is_empty() { @has_checksums(files) }

  // A part that's new or has changed always makes a revision.
  claim if result {
    every path, part in @parts { files.get(path) == part.contents.sha256 }
  }

  @parts.all((path, part) => files.get(path) == part.contents.sha256)
    and files.all((path, checksum) => @parts.has(path) or @copies.compared.get(path) == checksum)
}

// Returns the copies that no name needs, in the order of their paths' bytes.
pub fn Progress.left_out(self) -> List<Text> {
  @copies.paths.keys()
    .filter(path => not @parts.has(path))
    .sorted_by(path => system.raw_name_bytes(path))
}

pub fn Job.manifest(self) -> Need { needs.manifest(@key) }

// One of the job's files is its own if it's in or below the manifest's folder, and otherwise
// shared.
pub fn Job.owns(self, path: Str) -> Bool { names.is_below(names.key(path), names.folder_of(@key)) }

// Returns all that the job is known to need so far.
pub fn Progress.wanted(self, job: Job) -> Set<Need> {
  var wanted = Set.of([job.manifest()])
  for _, part in @parts { wanted.extend(part.contents.needs) }
  wanted
}

// The part is an ordinary file of this customer's with no other name, which has settled, and which
// could be understood if it lists others.
spec fn is_sound(path: Str, part: Part, survey: Survey) -> Bool {
  survey.entries.get(path) is some(entry)
    and entry.stamp == part.stamp
    and entry.stamp.kind is :file
    and entry.stamp.links == 1
    and entry.state is :settled(contents)
    and contents == part.contents
    and contents.malformed is none
}

spec fn is_as_given(need: Need, contents: Contents) -> Bool {
  (need.size is none or need.size == contents.size)
    and (need.sha256 is none or need.sha256 == contents.sha256)
}

spec fn has_meant_part(
  dossier: Dossier,
  vouchers: Vouchers,
  need: Need,
  parts: Map<Text, Part>,
) -> Bool {
  any path, part in parts {
    is_meant(dossier, vouchers, path, need) and is_as_given(need, part.contents)
  }
}

// The need's only match is a part, and another line of the job gives its checksum for the same
// name.
spec fn has_vouched_part(dossier: Dossier, need: Need, parts: Map<Text, Part>) -> Bool {
  dossier.index.look_up(need) is :matches([path])
    and parts.get(path) is some(part)
    and is_as_given(need, part.contents)
    and any other: Need {
      is_asked_for(other, dossier.job, parts, parts.size)
        and spelling(other) == spelling(need)
        and other.sha256 == part.contents.sha256
    }
}

spec fn is_met(dossier: Dossier, vouchers: Vouchers, need: Need, parts: Map<Text, Part>) -> Bool {
  has_meant_part(dossier, vouchers, need, parts) or has_vouched_part(dossier, need, parts)
}

// The need is for the job's manifest, or else one of the first `count` parts lists it.
spec fn is_asked_for(need: Need, job: Job, parts: Map<Text, Part>, count: Int) -> Bool {
  need == job.manifest()
    or any at, part in parts.entry_list() { at < count and part.value.contents.needs.has(need) }
}

// The file doesn't look unfinished, or else the customer or the operator has vouched for its bytes.
spec fn is_beyond_doubt(dossier: Dossier, path: Str, contents: Contents, need: Need) -> Bool {
  contents.doubt is none
    or need.sha256 == contents.sha256
    or (need.size == 0 and contents.size == 0)
    or dossier.answers.says_yes(whether_to_use(dossier.job, path, contents))
}

// Follows a job's manifest to everything that it needs, through any number of files in between.
pub fn follow(dossier: Dossier) -> Progress {
  // All that `walk` claims holds of it, and no checksum vouches for a file unless the job gives it.
  claim any walk(walked, vouchers) returned progress {
    identical(walked, dossier)
      and identical(progress, result)
      and vouchers.are_given_by(result.wanted(dossier.job).keys())
  }

  first = walk(dossier, Vouchers {})
  if not first.has_open_choice() { return first }

  // Each line that lists a name has to get the same file, though a later one may give its checksum.
  vouchers = Vouchers.for_other_lines(first.wanted(dossier.job).keys())
  if vouchers.is_empty() { return first }
  second = walk(dossier, vouchers)

  // It may have chosen another copy of a list, and so lost the lines that gave those checksums.
  if Vouchers.of(second.wanted(dossier.job).keys()).has_all(vouchers) { second } else { first }
}

// Returns whether some name might have got another file, if more checksums had been known.
fn Progress.has_open_choice(self) -> Bool {
  not @copies.paths.is_empty()
    or @holds.any(hold => hold.problem is :ambiguous(_, _) | :suspect(_, _, _))
}

fn walk(dossier: Dossier, vouchers: Vouchers) -> Progress {
  claim every path, part in result.parts { is_sound(path, part, dossier.survey) }

  // A complete job has its manifest, and all that any of its parts lists.
  claim if result.is_complete() {
    is_met(dossier, vouchers, dossier.job.manifest(), result.parts)
  }

  claim if result.is_complete() {
    every _, part in result.parts {
      every need in part.contents.needs { is_met(dossier, vouchers, need, result.parts) }
    }
  }

  // A job has only what its manifest leads to, with no doubt left open. Each part is asked for by
  // an earlier one, so files that only list each other don't count.
  claim every at, part in result.parts.entry_list() {
    any need: Need {
      is_asked_for(need, dossier.job, result.parts, at)
        and is_meant(dossier, vouchers, part.key, need)
        and is_as_given(need, part.value.contents)
        and is_beyond_doubt(dossier, part.key, part.value.contents, need)
    }
  }

  var parts = Map<Text, Part>(), holds = List<Hold>(), all_copies = Copies {}
  var wanted: List<Need> = [dossier.job.manifest()], done: Size = 0
  while done < wanted.size {
    invariant done <= wanted.size and wanted.has(dossier.job.manifest())
    invariant every path, part in parts { is_sound(path, part, dossier.survey) }
    invariant every _, part in parts {
      every need in part.contents.needs { wanted.has(need) }
    }

    invariant every at in 0..done {
      has_meant_part(dossier, vouchers, wanted[at], parts)
        or any hold in holds { hold.need == wanted[at] }
    }

    invariant every need in wanted { is_asked_for(need, dossier.job, parts, parts.size) }
    invariant every at, part in parts.entry_list() {
      any need: Need {
        is_asked_for(need, dossier.job, parts, at)
          and is_meant(dossier, vouchers, part.key, need)
          and is_as_given(need, part.value.contents)
          and is_beyond_doubt(dossier, part.key, part.value.contents, need)
      }
    }

    need = copy wanted[done]
    done += 1
    (path, part, among) = supply(dossier, vouchers, need) catch problem {
      holds.push(Hold { need, problem })
      continue
    }

    all_copies.add(among)

    // Each file is followed once, so files may list each other.
    if parts.has(path) { continue }
    if open_doubt(dossier, need, path, part.contents) is some(problem) {
      holds.push(Hold { need, problem })
      continue
    }

    wanted.extend(part.contents.needs)
    parts[path] = part
  }

  open = without_vouched_holds(dossier, vouchers, holds, wanted, parts)
  prove if open.is_empty() {
    every need in wanted { is_met(dossier, vouchers, need, parts) }
  }

  Progress { parts, holds: open, copies: all_copies }
}

// A file that was in doubt or suspect may have become a part since, by another line's checksum.
fn without_vouched_holds(
  dossier: Dossier,
  vouchers: Vouchers,
  take holds: List<Hold>,
  wanted: [Need],
  parts: Map<Text, Part>,
) -> List<Hold> {
  proved require every need in wanted { is_asked_for(need, dossier.job, parts, parts.size) }
  claim if result.is_empty() {
    every hold in old holds { is_met(dossier, vouchers, hold.need, parts) }
  }

  given = Vouchers.of(wanted)
  var open = List<Hold>()
  for at, hold in take holds {
    invariant if open.is_empty() {
      every earlier in (old holds)[..at] { is_met(dossier, vouchers, earlier.need, parts) }
    }

    is_lifted = match hold.problem {
      :in_doubt(_, _, _) => is_supplied(dossier, vouchers, hold.need, parts)
      :suspect(_, _, _) => is_vouched_part(dossier, given, hold.need, parts)
      else => false
    }

    if not is_lifted { open.push(hold) }
  }

  open
}

fn is_vouched_part(dossier: Dossier, given: Vouchers, need: Need, parts: Map<Text, Part>) -> Bool {
  :matches([only]) = dossier.index.look_up(need) else return false
  contents = (parts.get(only) else return false).contents
  not has_own_voucher(need)
    and (need.size is none or need.size == contents.size)
    and given.by_spelling(need, contents.sha256)
}

fn is_supplied(dossier: Dossier, vouchers: Vouchers, need: Need, parts: Map<Text, Part>) -> Bool {
  claim if result { has_meant_part(dossier, vouchers, need, parts) }

  (path, part, _) = supply(dossier, vouchers, need) catch _ { return false }
  parts.get(path) == part
}

fn supply(dossier: Dossier, vouchers: Vouchers, need: Need) -> (Text, Part, Copies) {
  claim if succeeds {
    is_sound(result.0, result.1, dossier.survey) and is_as_given(need, result.1.contents)
  }

  claim if succeeds { is_meant(dossier, vouchers, result.0, need) }

  (path, among) = match dossier.index.look_up(need) {
    :blocked(obstacle) => fail Problem.blocked(obstacle)
    :matches(paths) => matches.choose(dossier, vouchers, need, paths)
  }

  part = accept(need, dossier.survey.entry_at(path)) catch flaw { fail Problem.flawed(path, flaw) }
  (path, part, among)
}

fn accept(need: Need, entry: Entry) -> Part {
  // A good file is never turned away.
  claim if entry.stamp.is_plain_file() and entry.state is :settled(contents) {
    succeeds == (is_as_given(need, contents) and contents.malformed is none)
  }

  if entry.stamp.kind is :link { fail Flaw.symbolic_link }
  if entry.stamp.kind is not :file { fail Flaw.not_a_file }
  if entry.stamp.links != 1 { fail Flaw.hard_link }
  contents = match entry.state {
    :unsettled(unrest) => fail Flaw.unsettled(unrest)
    :settled(settled) => settled
  }

  if need.size is some(given) and contents.size != given {
    fail Flaw.wrong_size(contents.size, given)
  }

  if need.sha256 is some(given) and contents.sha256 != given { fail Flaw.wrong_checksum }
  if contents.malformed is some(reason) { fail Flaw.malformed(reason) }
  Part { stamp: entry.stamp, contents }
}

// A doubt is settled by a checksum, by a size of 0, or by the operator's word on these very bytes.
fn open_doubt(dossier: Dossier, need: Need, path: Str, contents: Contents) -> Problem? {
  claim if is_as_given(need, contents) {
    (result is none) == is_beyond_doubt(dossier, path, contents, need)
  }

  doubt = try contents.doubt
  if has_own_voucher(need) or need.size == 0 { return none }
  question = whether_to_use(dossier.job, path, contents)
  if dossier.answers.has_agreed(question) { none } else { :in_doubt(question, path, doubt) }
}
