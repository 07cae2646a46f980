// Says when two lines of a job count as listing the same name. That can be strict or loose:
//
// - A line's *spelling* is the very path that it leads to, and a *slot* is one spelling in one job.
//   A question and its answer are for one slot, since Logo.png and logo.png have the same matches,
//   and a job may need both.
// - A line's *ending* is what's left of that if its case and its folder don't matter. Its name
//   *reaches* each of the job's slots that ends that way. Passing a file over goes that far, or
//   listing the name another way would let the file out.
//
// In acme's s/f.job, the line `font B.otf` has the slot acme/s/f.job//s/B.otf:
//
//     Line            Listed in   Spelling     Ending     Has that slot  Reaches it
//     font B.otf      s/f.job     s/B.otf      b.otf      yes            yes
//     font ../B.otf   s/d/a.list  s/B.otf      b.otf      yes            yes
//     font ./b.otf    s/f.job     s/b.otf      b.otf      no             yes
//     font B.otf      s/d/a.list  s/d/B.otf    b.otf      no             yes
//     font old/B.otf  s/f.job     s/old/B.otf  old/b.otf  no             no

import ./jobs { Job }
import ./names
import ./needs { Need }

// Returns the path that the need's name leads to from the folder where it's listed.
pub fn spelling(need: Need) -> Text {
  names.resolve(names.folder_of(need.listed_in), need.name) else copy need.name
}

// Returns how the path that a listed name leads to ends, in any case and from any folder.
pub fn ending(name: Str) -> Text { names.fold(names.last_steps(name)) }

// One spelling in one job, which a file has to fill.
pub type Slot = Text

// No subject has two slashes in a row, so no two jobs share a slot.
pub fn slot(job: Job, need: Need) -> Slot { "{job.subject}//{spelling(need)}" }

// Returns whether `name`, which is listed for the slot `own`, reaches another slot of that job.
pub fn reaches(own: Slot, name: Str, other: Slot) -> Bool {
  other == own or names.fold(other).ends_with("/{ending(name)}")
}

// A job's slots that end in the same file name, in any case, as all five of those above do. It
// makes no rule. Verdicts are only filed by it, so that the slots that a name reaches are quick to
// find.
pub type Family = Text

pub fn family_of(slot: Slot) -> Family {
  "{slot.cut_text("//").0}//{names.fold(names.last_name(slot))}"
}
