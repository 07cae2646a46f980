// Chooses the file that a name means from among its matches, or else says what to ask the operator.

import ./copies { Copies }
import ./dossiers { Dossier }
import ./jobs { Problem, Suspicion }
import ./needs { Need }
import ./older
import ./questions { Question, whether_to_use }
import ./slots { spelling }
import ./vouchers { Vouchers, has_own_voucher }

// The path is the one that the operator picked, by an answer that no later one has undone. Or it's
// the only match for the need's name or one of its copies, and if it was passed over or is in
// another job's folder, the job gives its checksum, or it's a copy that's spoken for.
// `Index.look_up` claims that its matches are all the files that the name could mean.
pub spec fn is_meant(dossier: Dossier, vouchers: Vouchers, path: Text, need: Need) -> Bool {
  :matches(paths) = dossier.index.look_up(need) else return false
  is_suspect = dossier.index.is_in_other_job(dossier.job.key, need, path)
    or (dossier.is_passed_over_for_name(need, path)
      and not vouchers.by_ending(need, dossier.checksum_of(path)))
  (paths.has(path)
      and (paths.size == 1 or copies.have_same_bytes(paths, dossier.survey))
      and (not is_suspect
        or need.sha256 is not none
        or (paths.size > 1 and is_spoken_for(dossier, vouchers, need, path))))
    or (dossier.answers.options.get(dossier.which_of(need, paths)) is some(option)
      and paths.get(option - 1) == path
      and not dossier.answers.passes_over_for_slot(
        dossier.slot(need),
        path,
        dossier.checksum_of(path),
      ))
}

// The job gives this copy's checksum for the name. Or the operator has picked it, and not passed it
// over since, and the latest revision has it as it is.
spec fn is_spoken_for(dossier: Dossier, vouchers: Vouchers, need: Need, path: Text) -> Bool {
  some(:settled(contents)) = dossier.survey.entries.get(path)?.state else return false
  vouchers.spellings.has((spelling(need), contents.sha256))
    or (dossier.released.get(path) == contents.sha256
      and not dossier.is_passed_over_for_name(need, path)
      and (dossier.answers.has_picked(dossier.slot(need), path)
        or dossier.answers.says_yes(dossier.which_of(need, [path]))))
}

// Returns the match to use, and any copies that it was chosen from.
pub fn choose(dossier: Dossier, vouchers: Vouchers, need: Need, paths: [Text]) -> (Text, Copies) {
  proved require dossier.index.look_up(need) is :matches(found) and found == paths
  claim if succeeds { is_meant(dossier, vouchers, result.0, need) }

  // A font or a photo that has only been sent twice needs no answer, if either would do by itself.
  claim if copies.are_plain_copies(paths, dossier.survey) {
    every path in paths {
      succeeds or not suspicions(dossier, vouchers, need, path).is_empty()
    }
  }

  if paths.is_empty() { fail Problem.missing }
  if paths is [only]
      and (has_own_voucher(need) or suspicions(dossier, vouchers, need, only).is_empty()) {
    return (only, Copies {})
  }

  question = dossier.which_of(need, paths)
  if standing_pick(dossier, need, paths, question) is some(picked) { return (picked, Copies {}) }

  if paths is [only] {
    // Picking it has to lift the word on its bytes too, so those have to be known first.
    found = suspicions(dossier, vouchers, need, only)
    if found.has(:passed_over) and copies.awaited(only, dossier.survey) is some(unrest) {
      fail Problem.flawed(only, :unsettled(unrest))
    }

    fail Problem.suspect(question, only, found)
  }

  among = copies.compare(paths, dossier.survey, dossier.index) catch mismatch {
    fail match mismatch {
      :unsettled(path, unrest) => Problem.flawed(path, :unsettled(unrest))
      :different => Problem.ambiguous(question, paths)
    }
  }

  usable = paths.filter(path => may_use_copy(dossier, vouchers, need, path))
  path = preferred(dossier, usable) else fail Problem.ambiguous(question, paths)
  (path, among)
}

// An old answer counts again if the files go back to how they were, but a later one may have passed
// over its pick.
fn standing_pick(dossier: Dossier, need: Need, paths: [Text], question: Question) -> Text? {
  option = try dossier.answers.options.get(question)
  picked = try paths.get(option - 1)
  if dossier.is_passed_over_for_slot(need, picked) { none } else { copy picked }
}

fn suspicions(dossier: Dossier, vouchers: Vouchers, need: Need, path: Str) -> List<Suspicion> {
  var found = List<Suspicion>()
  if dossier.is_passed_over_for_name(need, path)
      and not vouchers.by_ending(need, dossier.checksum_of(path)) {
    found.push(:passed_over)
  }

  if dossier.index.other_job(dossier.job.key, need, path) is some(manifest) {
    found.push(:in_other_job(manifest))
  }

  found
}

fn may_use_copy(dossier: Dossier, vouchers: Vouchers, need: Need, path: Text) -> Bool {
  claim if result
      and ((dossier.is_passed_over_for_name(need, path)
          and not vouchers.by_ending(need, dossier.checksum_of(path)))
        or dossier.index.is_in_other_job(dossier.job.key, need, path)) {
    need.sha256 is not none or is_spoken_for(dossier, vouchers, need, path)
  }

  has_own_voucher(need)
    or suspicions(dossier, vouchers, need, path).is_empty()
    or vouchers.by_spelling(need, dossier.checksum_of(path))
    or is_released_pick(dossier, need, path)
}

// A spare copy's arrival makes an answer lapse, and that mustn't displace the file that was
// released on it.
fn is_released_pick(dossier: Dossier, need: Need, path: Text) -> Bool {
  dossier.is_released(path)
    and not dossier.is_passed_over_for_name(need, path)
    and (dossier.answers.has_picked(dossier.slot(need), path)
      or older.has_picked(dossier, need, path))
}

// The operator's word on a copy that looks unfinished is for that path, so another would be asked
// about again.
fn preferred(dossier: Dossier, usable: [Text]) -> Text? {
  claim (result is none) == usable.is_empty()
  claim if result is some(path) { usable.has(path) }

  agreed = usable.filter(path => {
    copies.contents_of(path, dossier.survey) is some(contents)
      and contents.doubt is not none
      and dossier.answers.has_agreed(whether_to_use(dossier.job, path, contents))
  })

  if agreed.is_empty() or usable.any(path => dossier.is_released(path)) {
    copies.preferred(usable, dossier.released)
  } else {
    copies.preferred(agreed, dossier.released)
  }
}
