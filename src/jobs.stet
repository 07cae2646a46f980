// Decides whether a job is complete, and if it isn't, what's holding it up.

import ./contents { Contents }
import ./index { Index, Obstacle }
import ./needs { Checksum, Need }
import ./survey { Stamp, Survey, Unrest }

// A file that can go into a release. `stamp` is the one that it had when `contents` were read.
pub data Part { stamp: Stamp, contents: Contents }

// What's wrong with the one file that a name means.
pub type Flaw =
  | symbolic_link
  | hard_link
  | not_a_file
  | unsettled(Unrest)
  | wrong_size(actual: Int, given: Int)
  | wrong_checksum
  | malformed(reason: Text)

pub type Problem =
  | missing
  | blocked(Obstacle)
  | ambiguous(paths: List<Text>)
  | flawed(path: Text, flaw: Flaw)

pub data Hold { need: Need, problem: Problem }

// `parts` are by path, and include the manifest.
pub data Progress { parts: Map<Text, Part>, holds: List<Hold> }

pub fn Progress.is_complete(self) -> Bool { @holds.is_empty() }

pub fn Progress.checksums(self) -> Map<Text, Checksum> {
  Map.of_pairs(@parts.map((path, part) => (copy path, copy part.contents.sha256)))
}

// A job is known by the key of its manifest's path.
pub fn manifest_need(job: Str) -> Need { Need { kind: :manifest, name: job, listed_in: "" } }

// Follows a job's manifest to everything that it needs, through any number of files in between.
pub fn follow(job: Str, survey: Survey, index: Index) -> Progress {
  var parts = Map<Text, Part>(), holds = List<Hold>()
  var wanted: List<Need> = [manifest_need(job)], done: Size = 0
  while done < wanted.size {
    need = copy wanted[done]
    done += 1
    (path, part) = supply(need, survey, index) catch problem {
      holds.push(Hold { need, problem })
      continue
    }

    // Each file is followed once, so files may list each other.
    if not parts.has(path) {
      wanted.extend(part.contents.needs)
      parts[path] = part
    }
  }

  Progress { parts, holds }
}

fn supply(need: Need, survey: Survey, index: Index) -> (Text, Part) {
  path = match index.look_up(need) {
    :blocked(obstacle) => fail Problem.blocked(obstacle)
    :matches(paths) => choose(paths)
  }

  entry = survey.entries.get(path) else panic("the survey and the index are of the same scan")
  part = accept(need, entry) catch flaw { fail Problem.flawed(path, flaw) }
  (path, part)
}

fn choose(paths: [Text]) -> Text {
  match paths {
    [] => fail Problem.missing
    [only] => only
    else => fail Problem.ambiguous(paths)
  }
}

fn accept(need: Need, entry: survey.Entry) -> Part {
  if entry.stamp.kind is :link { fail Flaw.symbolic_link }
  if entry.stamp.kind is not :file { fail Flaw.not_a_file }
  if entry.stamp.links != 1 { fail Flaw.hard_link }
  contents = match entry.state {
    :unsettled(unrest) => fail Flaw.unsettled(unrest)
    :settled(settled) => settled
  }

  if need.size is some(given) and contents.size != given {
    fail Flaw.wrong_size(contents.size, given)
  }

  if need.sha256 is some(given) and contents.sha256 != given { fail Flaw.wrong_checksum }
  if contents.malformed is some(reason) { fail Flaw.malformed(reason) }
  Part { stamp: entry.stamp, contents }
}
