// Looks after the jobs in one customer's folder. releasing.stet copies and commits a revision.

part releasing

import io
import system { FileTime }
import ./answers
import ./choices { Choices }
import ./closures
import ./dossiers { Dossier }
import ./drop
import ./history
import ./index { Index }
import ./jobs { Job, Progress }
import ./locks
import ./names
import ./needs { Checksum }
import ./notes
import ./older
import ./once
import ./postings
import ./releases
import ./repeats { Release }
import ./revisions { Revision }
import ./shop { Shop, name_for }
import ./sightings { Sighting }
import ./survey { Survey }
import ./unclaimed

// A failed release may have filled the disk, so it isn't tried again at every look.
const retry_delay = 1m

data Setback { reason: Text, retry_at: MonotonicTime }

// `notes`, `found_closed` and `setbacks` are as of the last look, and go by each job's name in the
// shop. `surveyed` is the folder that `survey` is of.
pub type Customer {
  drop_path: Path,
  name: Text,
  surveyed: drop.Identity? = none,
  survey: Survey,
  index: Index,
  last_change: FileTime? = none,
  pub readonly notes: Map<Text, Text> = Map(),
  pub readonly found_closed: Set<Text> = Set(),
  setbacks: Map<Text, Setback> = Map(),
  // Until this time, no file has been watched for long enough to tell how its job stands.
  warm_at: MonotonicTime? = none,
}

pub fn Customer.new(drop_path: Path, name: Str, quiet: Duration) -> Customer {
  Customer { drop_path, name, survey: Survey.new(quiet, Clock.monotonic()), index: Index.empty() }
}

pub fn Customer.has_setbacks(self) -> Bool { not @setbacks.is_empty() }

// Returns when a look will be needed even if nothing changes, after one that began at `time`.
pub fn Customer.next_look_after(self, time: MonotonicTime) -> MonotonicTime? {
  @survey.next_quiet_after(time)
}

// The folder was opened as the one that has this customer's name, directly in the drop folder.
spec fn is_own(folder: io.Folder, customer: Str, drop_folder: io.Folder) -> Bool {
  any io.Folder.subfolder(parent, name) returned opened {
    identical(parent, drop_folder) and name == customer and identical(opened, folder)
  }
}

// Releases each job that's complete, and writes a note for each of the others.
pub fn Customer.look(edit self, drop_folder: io.Folder, edit shop: Shop) {
  // Files are only listed and read through the customer's own folder, which no path can leave.
  claim before drop.scan(folder) { is_own(folder, old @name, drop_folder) }
  claim before drop.read_unchanged(folder, _, _, _) { is_own(folder, old @name, drop_folder) }

  // If it can't get to the jobs, the customer has a note in their place.
  claim Customer.look_at_jobs returned _ or @notes.has(name_for(@name))

  @notes.clear()
  @found_closed.clear()
  @look_at_jobs(drop_folder, edit shop) catch e {
    reason = match e {
      io.Error(failure) => notes.unreadable_customer("{failure.reason}")
      drop.Withdrawn(withdrawn) => notes.withdrawn_customer(withdrawn.reason)
    }

    @notes[name_for(@name)] = notes.waiting(@name, [reason])
  }
}

// The job is on record as it stands, or it's closed.
spec fn needs_no_note(job: Job) -> Bool {
  Customer.advance(job: job) returned :up_to_date
    or closures.load(_, job.name) returned some(_)
    or closures.is_closed(_, job.name) returned true
}

spec fn is_accounted_for(job: Job, posted: Map<Text, Text>) -> Bool {
  posted.has(job.name) or needs_no_note(job)
}

fn Customer.look_at_jobs(edit self, drop_folder: io.Folder, edit shop: Shop) {
  claim @name == old @name

  // Each manifest that a scan found has a note, unless its job has been released or closed.
  claim if succeeds {
    any drop.scan returned scan {
      every path, _ in scan.files {
        if index.is_manifest(path) { is_accounted_for(Job.of(@name, names.key(path)), @notes) }
      }
    }
  }

  now = Clock.monotonic()
  @setbacks.retain((_, setback) => now < setback.retry_at)
  folder = drop_folder.subfolder(@name)
  @forget_other_folder(folder)
  @rescan(folder)
  @handle_all(folder, edit shop, @index.manifests())
  @note_other_folders(shop)
}

// A folder that has taken another's place waits out the quiet time, even for files that were moved
// across.
fn Customer.forget_other_folder(edit self, folder: io.Folder) {
  identity = drop.identity_of(folder)
  if @surveyed != identity { @survey = Survey.new(@survey.quiet, Clock.monotonic()) }
  @surveyed = identity
}

fn Customer.handle_all(edit self, folder: io.Folder, edit shop: Shop, keys: [Text]) {
  claim @name == old @name
  claim if succeeds {
    every key in keys { is_accounted_for(Job.of(@name, key), @notes) }
  }

  for at, key in keys {
    invariant @name == old @name
    invariant every i in 0..at { is_accounted_for(Job.of(@name, keys[i]), @notes) }

    job = Job.of(@name, key)
    if @handle(folder, edit shop, job) is some(note) { @notes[job.name] = note }
  }
}

// Writes a note for each folder where a job may be waiting with no manifest in sight.
fn Customer.note_other_folders(edit self, shop: Shop) {
  claim @name == old @name
  claim every name, _ in old @notes { @notes.has(name) }

  for top_folder in unclaimed.folders(@survey, @index) {
    subject = "{@name}/{names.join(top_folder, "")}"
    name = name_for(subject)
    if not @is_warming_up() {
      @notes[name] = notes.waiting(subject, [notes.no_manifest])
    } else if postings.load(shop, name) is some(earlier_note) {
      @notes[name] = earlier_note
    }
  }

  for path in @index.unreadable_folders {
    if names.is_hidden(path) { continue }
    subject = "{@name}/{path}/"
    @notes[name_for(subject)] = notes.waiting(subject, [notes.unreadable_folder])
  }
}

// After a restart every file has to go quiet again, and the notes needn't all change to say so.
fn Customer.is_warming_up(self) -> Bool {
  @warm_at is some(warm_at) and @survey.scanned_at < warm_at
}

// Returns the job's note, if it needs one. It only fails if the customer's folder has gone, so that
// one job's failure doesn't hold up the others.
fn Customer.handle(edit self, folder: io.Folder, edit shop: Shop, job: Job) -> Text? {
  claim @name == old @name and identical(@notes, old @notes)
  claim if succeeds and result is none { needs_no_note(job) }

  loop {
    invariant @name == old @name and identical(@notes, old @notes)

    {
      if closures.load(shop, job.name) is some(at_close) {
        _ = @setbacks.swap_remove(job.name)
        @found_closed.add(job.name)
        return @note_while_closed(folder, shop, job, at_close)
      }
    } catch e {
      // Nothing was being copied, so this can be tried again at the next look.
      @setbacks[job.name] = Setback { reason: "{e}", retry_at: Clock.monotonic() }
      return notes.may_be_closed(job, "{e}")
    }

    if @setbacks.get(job.name) is some(setback) {
      return notes.setback(job.subject, setback.reason)
    }

    outcome = @advance(folder, edit shop, job) catch e {
      // This frees the space at once. If it fails, the gate tries again at each look, and reports
      // it.
      releases.recover(shop, job.name) catch _ {}
      if e is drop.Withdrawn(withdrawn) { fail withdrawn }
      if e is releases.Closed(_) {
        @found_closed.add(job.name)
        return none
      }

      Log.line("can't release {job.name}: {e}")
      @setbacks[job.name] = Setback { reason: "{e}", retry_at: Clock.monotonic() + retry_delay }
      return notes.setback(job.subject, "{e}")
    }

    match outcome {
      :up_to_date => return none
      :waiting(note) => return note
      :start_again => continue
    }
  }
}

// Returns a closed job's note, if its own files have changed. Its shared files are followed too, or
// they'd seem to have no manifest.
fn Customer.note_while_closed(
  edit self,
  folder: io.Folder,
  shop: Shop,
  job: Job,
  at_close: Sighting,
) -> Text? {
  // The record only says which copies to follow here, so a damaged one needn't bring a note.
  latest = releases.latest(shop, job.name) catch _ { none }
  progress = @follow(folder, shop, job, latest)
  sighting = @update_sighting(shop, job, progress)
  filled_in = at_close.filled_in(sighting, @survey)
  if filled_in != at_close {
    // The job may have been reopened, or closed again, during this look.
    _lock = locks.deliveries(shop)
    if closures.load(shop, job.name) == at_close { closures.save(shop, job.name, filled_in) }
  }

  changes = sighting.changes_since(filled_in)
  if changes.is_empty() { none } else { notes.closed_but_changed(job, changes) }
}

// Where an open job has got to. It starts again if an answer stopped its release.
type Outcome = up_to_date | waiting(note: Text) | start_again

// Takes an open job as far as it can go, which is to a release if it's a complete new revision.
fn Customer.advance(edit self, folder: io.Folder, edit shop: Shop, job: Job) -> Outcome {
  // Only a complete job is released, and the record is of its parts.
  claim before Customer.release(_, from, _, released, progress, revision, _, _) {
    identical(from, folder)
      and released == job
      and revision.subject == job.subject
      and progress.is_complete()
      and progress.has_checksums(revision.files)
  }

  // It takes the number after the one on record, and differs from that revision.
  claim before Customer.release(_, _, _, _, _, revision, _, _) {
    releases.record_and_rename never called and any releases.latest(_, name) returned recorded {
      name == job.name
        and once.may_begin(revision.number, recorded?.number else 0)
        and (recorded is none or recorded is some(previous) and previous.files != revision.files)
    }
  }

  // A first release repeats none that the history gave, or else the operator has agreed to it.
  claim before Customer.release(_, _, _, _, _, revision, _, _) {
    revision.number > 1 or any history.repeated_by(_, customer, sought) returned repeated {
      customer == job.customer()
        and sought == Release.of(job, revision)
        and (repeated.is_empty() or any earlier in repeated {
          (old shop).answers().says_yes(repeats.question(job, revision, earlier))
        })
    }
  }

  // A correction never gets that question.
  claim before notes.ask_to_repeat(_, revision, _) { revision.number == 1 }

  claim Customer.release.calls.size <= 1

  // A job only goes without a note if it has just been released, or is on record as it stands now.
  // While warming up, any revision on record will do.
  claim if succeeds and result is :up_to_date {
    releases.commit(_, job.name) returned _
      or last releases.latest(_, job.name) returned some(released)
        and (@is_warming_up()
          or last jobs.follow returned progress
            and progress.is_complete()
            and progress.is_released_in(released.files))
  }

  latest = releases.latest(shop, job.name)
  progress = @follow(folder, shop, job, latest)
  _ = @update_sighting(shop, job, progress)

  // Just after a start every file is unsettled, so a job that's known stays as it was.
  if @is_warming_up() {
    if postings.load(shop, job.name) is some(earlier_note) { return :waiting(earlier_note) }
    if latest is not none { return :up_to_date }
  }

  @update_choices(shop, job, progress, latest)
  if not progress.is_complete() {
    return :waiting(notes.held_job(job, notes.explain(progress.holds), latest))
  }

  if latest is some(revision) and progress.is_released_in(revision.files) { return :up_to_date }
  @release_unless_repeat(folder, edit shop, job, progress, latest)
}

// Releases a complete job as the revision after `latest`, or else asks whether to repeat a release.
fn Customer.release_unless_repeat(
  edit self,
  folder: io.Folder,
  edit shop: Shop,
  job: Job,
  progress: Progress,
  latest: Revision?,
) -> Outcome {
  revision = revisions.next(latest, job.subject, progress.checksums()) else return :up_to_date
  var agreed: Release? = none
  if latest is some(replaced) {
    older.add_to_history(shop, job, replaced)
  } else {
    repeated = history.repeated_by(shop, job.customer(), Release.of(job, revision))
    agreed = repeats.agreed(job, revision, repeated, shop.answers())
    if agreed is none and not repeated.is_empty() {
      return :waiting(notes.ask_to_repeat(job, revision, repeated))
    }
  }

  receipt = notes.receipt(job.subject, job.name, revision, latest, agreed, progress.left_out())
  match @release(folder, edit shop, job, progress, revision, receipt, latest) {
    :committed => :up_to_date
    :files_changed => :waiting(notes.held_job(job, [notes.changed_while_copied], latest))
    :answers_changed => :start_again
  }
}

fn Customer.update_sighting(self, shop: Shop, job: Job, progress: Progress) -> Sighting {
  earlier = sightings.load(shop, job.name)

  // Just after a start no file has been read, so a look that read them all says more.
  if @is_warming_up() and earlier is some(whole) and whole.horizon is none { return whole }
  sighting = sightings.observe(job, progress, earlier, @survey, @index, @last_change)
  if sighting != earlier { sightings.save(shop, job.name, sighting) }
  sighting
}

// This comes before the note is posted, so that an answer can tell what it passes over even if
// those files have gone by the next look.
fn Customer.update_choices(self, shop: Shop, job: Job, progress: Progress, latest: Revision?) {
  earlier = choices.load(shop, job.name) else Choices {}
  current = choices.observe(@dossier(shop, job, latest), progress, earlier)
  if current != earlier { choices.save(shop, job.name, current) }
}

fn Customer.rescan(edit self, folder: io.Folder) {
  scan = drop.scan(folder)
  @survey.update(scan)
  @index = Index.new(scan, @survey.removed.keys())
  @last_change = scan.last_change()
  if @warm_at is none { @warm_at = scan.ended + @survey.quiet }
}

fn Customer.follow(
  edit self,
  folder: io.Folder,
  shop: Shop,
  job: Job,
  latest: Revision?,
) -> Progress {
  drop.examine_job(folder, job, edit @survey, @index)
  jobs.follow(@dossier(shop, job, latest))
}

const no_files: Map<Text, Checksum> = Map()

fn Customer.dossier(self, shop: Shop, job: Job, latest: Revision?) -> Dossier {
  released = if latest is some(revision) { revision.files } else { no_files }
  Dossier { job, survey: @survey, index: @index, answers: shop.answers(), released }
}
