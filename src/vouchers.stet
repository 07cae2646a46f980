// Says when a checksum vouches for a file, so that the operator needn't be asked about it.
//
// A checksum on a need's own line leaves nothing to ask about the file, which either fits it or is
// turned away. One on another line of the job counts if that line is enough like the need's, in
// the terms of slots.stet:
//
//     The file                    The other line has to
//     was passed over             have the same ending, or the same spelling
//     is in another job's folder  have the same spelling
//     looks unfinished            lead to that file, by any name
//
// That other line may come later, so `jobs.follow` goes by each checksum as early as it can:
//
// 1. A need's own is known when the need is reached. That's `has_own_voucher`.
// 2. If another line has made the need's file a part, the need only has to stop holding the job up.
//    That's done at the end of a walk, by `without_vouched_holds`.
// 3. If another line's checksum could change which file the need gets, the job is walked a second
//    time, with the first walk's `Vouchers` known from the start.

import ./needs { Checksum, Need }
import ./slots { ending, spelling }

pub fn has_own_voucher(need: Need) -> Bool { need.sha256 is not none }

// Checksums that a job gives, each with the spelling and with the ending of its line.
pub data Vouchers {
  spellings: Set<(Text, Checksum)> = Set(),
  endings: Set<(Text, Checksum)> = Set(),
}

pub spec fn Vouchers.are_given_by(self, wanted: [Need]) -> Bool {
  (every given in @spellings {
    any need in wanted { given.0 == spelling(need) and need.sha256 == given.1 }
  })
    and every given in @endings {
      any need in wanted { given.0 == ending(need.name) and need.sha256 == given.1 }
    }
}

pub fn Vouchers.of(wanted: [Need]) -> Vouchers {
  claim result.are_given_by(wanted)

  var found = Vouchers {}
  for need in wanted {
    checksum = need.sha256 else continue
    found.spellings.add((spelling(need), copy checksum))
    found.endings.add((ending(need.name), copy checksum))
  }

  found
}

// Returns just those that a line with no checksum of its own could use.
pub fn Vouchers.for_other_lines(wanted: [Need]) -> Vouchers {
  var found = Vouchers.of(wanted)
  if found.is_empty() { return found }
  others = wanted.filter(need => not has_own_voucher(need))
  spellings = Set.of(others.map(spelling))
  endings = Set.of(others.map(need => ending(need.name)))
  found.spellings.retain(given => spellings.has(given.0))
  found.endings.retain(given => endings.has(given.0))
  found
}

pub fn Vouchers.is_empty(self) -> Bool { @spellings.is_empty() and @endings.is_empty() }

pub fn Vouchers.has_all(self, others: Vouchers) -> Bool {
  @spellings.has_all(others.spellings) and @endings.has_all(others.endings)
}

// Returns whether a line with the need's spelling gives this checksum.
pub fn Vouchers.by_spelling(self, need: Need, take checksum: Checksum?) -> Bool {
  checksum is some(given) and @spellings.has((spelling(need), given))
}

// Returns whether a line with the need's ending gives this checksum.
pub fn Vouchers.by_ending(self, need: Need, take checksum: Checksum?) -> Bool {
  checksum is some(given) and @endings.has((ending(need.name), given))
}
