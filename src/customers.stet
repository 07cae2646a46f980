// Looks after the jobs in one customer's folder.

import io
import system { FileTime }
import ./choices { Choices }
import ./closures
import ./dossiers { Dossier }
import ./drop
import ./history
import ./index { Index }
import ./jobs { Job, Progress }
import ./names
import ./needs { Checksum }
import ./notes
import ./once
import ./releases
import ./repeats { Release }
import ./revisions { Revision }
import ./shop { Shop, name_for }
import ./sightings { Sighting }
import ./survey { Survey }
import ./unclaimed

// A failed release may have filled the disk, so it isn't tried again at every look.
const retry_delay = 1m

data Setback { reason: Text, retry_at: MonotonicTime }

// `notes`, `found_closed` and `setbacks` are as of the last look, and go by each job's name in the
// shop. `surveyed` is the folder that `survey` is of.
pub type Customer {
  drop_path: Path,
  name: Text,
  surveyed: drop.Identity? = none,
  survey: Survey,
  index: Index,
  last_change: FileTime? = none,
  pub readonly notes: Map<Text, Text> = Map(),
  pub readonly found_closed: Set<Text> = Set(),
  setbacks: Map<Text, Setback> = Map(),
  // Until this time, no file has been watched for long enough to tell how its job stands.
  warm_at: MonotonicTime? = none,
}

pub fn Customer.new(drop_path: Path, name: Str, quiet: Duration) -> Customer {
  Customer { drop_path, name, survey: Survey.new(quiet, Clock.monotonic()), index: Index.empty() }
}

pub fn Customer.has_setbacks(self) -> Bool { not @setbacks.is_empty() }

// Returns when a look will be needed even if nothing changes, after one that began at `time`.
pub fn Customer.next_look_after(self, time: MonotonicTime) -> MonotonicTime? {
  @survey.next_quiet_after(time)
}

// The folder was opened as the one that has this customer's name, directly in the drop folder.
spec fn is_own(folder: io.Folder, customer: Str, drop_folder: io.Folder) -> Bool {
  any io.Folder.subfolder(parent, name) returned opened {
    identical(parent, drop_folder) and name == customer and identical(opened, folder)
  }
}

// Releases each job that's complete, and writes a note for each of the others.
pub fn Customer.look(edit self, drop_folder: io.Folder, edit shop: Shop) {
  // Files are only listed and read through the customer's own folder, which no path can leave.
  claim before drop.scan(folder) { is_own(folder, old @name, drop_folder) }
  claim before drop.read_unchanged(folder, _, _, _) { is_own(folder, old @name, drop_folder) }

  // If it can't get to the jobs, the customer has a note in their place.
  claim Customer.look_at_jobs returned _ or @notes.has(name_for(@name))

  @notes.clear()
  @found_closed.clear()
  @look_at_jobs(drop_folder, edit shop) catch e {
    reason = match e {
      io.Error(failure) => notes.unreadable_customer("{failure.reason}")
      drop.Withdrawn(withdrawn) => notes.withdrawn_customer(withdrawn.reason)
    }

    @notes[name_for(@name)] = notes.waiting(@name, [reason])
  }
}

// The job is on record as it stands, or it's closed.
spec fn needs_no_note(job: Job) -> Bool {
  Customer.attend(job: job) returned none
    or closures.load(_, job.name) returned some(_)
    or closures.is_closed(_, job.name) returned true
}

spec fn is_accounted_for(job: Job, posted: Map<Text, Text>) -> Bool {
  posted.has(job.name) or needs_no_note(job)
}

fn Customer.look_at_jobs(edit self, drop_folder: io.Folder, edit shop: Shop) {
  claim @name == old @name

  // Each manifest that a scan found has a note, unless its job has been released or closed.
  claim if succeeds {
    any drop.scan returned scan {
      every path, _ in scan.files {
        if index.is_manifest(path) { is_accounted_for(Job.of(@name, names.key(path)), @notes) }
      }
    }
  }

  now = Clock.monotonic()
  @setbacks.retain((_, setback) => now < setback.retry_at)
  folder = drop_folder.subfolder(@name)
  @forget_other_folder(folder)
  @rescan(folder)
  @attend_to_all(folder, edit shop, @index.manifests())
  @note_other_folders(shop)
}

// A folder that has taken another's place waits out the quiet time, even for files that were moved
// across.
fn Customer.forget_other_folder(edit self, folder: io.Folder) {
  identity = drop.identity_of(folder)
  if @surveyed != identity { @survey = Survey.new(@survey.quiet, Clock.monotonic()) }
  @surveyed = identity
}

fn Customer.attend_to_all(edit self, folder: io.Folder, edit shop: Shop, keys: [Text]) {
  claim @name == old @name
  claim if succeeds {
    every key in keys { is_accounted_for(Job.of(@name, key), @notes) }
  }

  for at, key in keys {
    invariant @name == old @name
    invariant every i in 0..at { is_accounted_for(Job.of(@name, keys[i]), @notes) }

    job = Job.of(@name, key)
    if @attend_by_latest_answers(folder, edit shop, job) is some(note) { @notes[job.name] = note }
  }
}

// An answer that comes while a job is being copied can stop its release, and then it starts again.
fn Customer.attend_by_latest_answers(
  edit self,
  folder: io.Folder,
  edit shop: Shop,
  job: Job,
) -> Text? {
  claim @name == old @name and identical(@notes, old @notes)
  claim if succeeds and result is none { needs_no_note(job) }

  loop {
    version = shop.answers_version
    note = @attend_or_defer(folder, edit shop, job)
    if note is none or shop.answers_version == version { return note }
  }
}

// Writes a note for each folder where a job may be waiting with no manifest in sight.
fn Customer.note_other_folders(edit self, shop: Shop) {
  claim @name == old @name
  claim every name, _ in old @notes { @notes.has(name) }

  for top_folder in unclaimed.folders(@survey, @index) {
    subject = "{@name}/{names.join(top_folder, "")}"
    name = name_for(subject)
    if not @is_warming_up() {
      @notes[name] = notes.waiting(subject, [notes.no_manifest])
    } else if shop.note(name) is some(earlier_note) {
      @notes[name] = earlier_note
    }
  }

  for path in @index.unreadable_folders {
    if names.is_hidden(path) { continue }
    subject = "{@name}/{path}/"
    @notes[name_for(subject)] = notes.waiting(subject, [notes.unreadable_folder])
  }
}

// After a restart every file has to go quiet again, and the notes needn't all change to say so.
fn Customer.is_warming_up(self) -> Bool {
  @warm_at is some(warm_at) and @survey.scanned_at < warm_at
}

// Keeps one job's failure from holding up the others. It only fails if their folder has gone.
fn Customer.attend_or_defer(edit self, folder: io.Folder, edit shop: Shop, job: Job) -> Text? {
  claim @name == old @name and identical(@notes, old @notes)
  claim if succeeds and result is none { needs_no_note(job) }

  {
    if closures.load(shop, job.name) is some(at_close) {
      _ = @setbacks.swap_remove(job.name)
      @found_closed.add(job.name)
      return @attend_closed(folder, shop, job, at_close)
    }
  } catch e {
    // Nothing was being copied, so this can be tried again at the next look.
    @setbacks[job.name] = Setback { reason: "{e}", retry_at: Clock.monotonic() }
    return notes.may_be_closed(job, "{e}")
  }

  if @setbacks.get(job.name) is some(setback) { return notes.setback(job.subject, setback.reason) }
  @attend(folder, edit shop, job) catch e {
    // This frees the space at once. If it fails, the gate tries again at each look, and reports it.
    releases.recover(shop, job.name) catch _ {}
    if e is drop.Withdrawn(withdrawn) { fail withdrawn }
    if e is releases.Closed(_) {
      @found_closed.add(job.name)
      return none
    }

    Log.line("can't release {job.name}: {e}")
    @setbacks[job.name] = Setback { reason: "{e}", retry_at: Clock.monotonic() + retry_delay }
    notes.setback(job.subject, "{e}")
  }
}

// Returns a closed job's note, if its own files have changed. Its shared files are followed too, or
// they'd seem to have no manifest.
fn Customer.attend_closed(
  edit self,
  folder: io.Folder,
  shop: Shop,
  job: Job,
  at_close: Sighting,
) -> Text? {
  // The record only says which copies to follow here, so a damaged one needn't bring a note.
  latest = releases.latest(shop, job.name) catch _ { none }
  progress = @follow(folder, shop, job, latest?.files else Map())
  sighting = @update_sighting(shop, job, progress)
  filled_in = at_close.filled_in(sighting, @survey)
  if filled_in != at_close {
    // The job may have been reopened, or closed again, during this look.
    _lock = releases.lock(shop)
    if closures.load(shop, job.name) == at_close { closures.save(shop, job.name, filled_in) }
  }

  changes = sighting.changes_since(filled_in)
  if changes.is_empty() { none } else { notes.closed_but_changed(job, changes) }
}

// Releases the job if it's a complete new revision. Returns its note, if it's waiting.
fn Customer.attend(edit self, folder: io.Folder, edit shop: Shop, job: Job) -> Text? {
  // Only a complete job is released, and the record is of its parts.
  claim before Customer.release(_, from, _, released, progress, revision, _, _) {
    identical(from, folder)
      and released == job
      and revision.subject == job.subject
      and progress.is_complete()
      and progress.has_checksums(revision.files)
  }

  // It takes the number after the one on record, and differs from that revision.
  claim before Customer.release(_, _, _, _, _, revision, _, _) {
    releases.record_and_rename never called and any releases.latest(_, name) returned recorded {
      name == job.name
        and once.may_begin(revision.number, recorded?.number else 0)
        and (recorded is none or recorded is some(previous) and previous.files != revision.files)
    }
  }

  // A first release repeats none that the history gave, or else the operator has agreed to it.
  claim before Customer.release(_, _, _, _, _, revision, _, _) {
    revision.number > 1 or any history.repeated_by(_, customer, sought) returned repeated {
      customer == job.customer()
        and sought == Release.of(job, revision)
        and (repeated.is_empty() or any earlier in repeated {
          (old shop).answers.says_yes(repeats.question(job, revision, earlier))
        })
    }
  }

  // A correction never gets that question.
  claim before notes.ask_to_repeat(_, revision, _) { revision.number == 1 }

  claim Customer.release.calls.size <= 1

  // A job only goes without a note if it has just been released, or is on record as it stands now.
  // While warming up, any revision on record will do.
  claim if succeeds and result is none {
    releases.commit(_, job.name) returned _
      or last releases.latest(_, job.name) returned some(released)
        and (@is_warming_up()
          or last jobs.follow returned progress
            and progress.is_complete()
            and progress.is_released_in(released.files))
  }

  latest = releases.latest(shop, job.name)
  last_files = latest?.files else Map()
  progress = @follow(folder, shop, job, last_files)
  _ = @update_sighting(shop, job, progress)
  if @is_warming_up() {
    earlier_note = shop.note(job.name)
    if earlier_note is not none or latest is not none { return earlier_note }
  }

  @update_choices(shop, job, progress, last_files)
  var reasons = notes.explain(progress.holds)
  if progress.is_complete() {
    if latest is some(released) and progress.is_released_in(released.files) { return none }
    next = revisions.next(latest, progress.checksums()) else return none
    revision = Revision { ..next, subject: job.subject }

    // An older build's record may have yet to be read into the history, and it's about to go.
    if latest is some(replaced) and replaced.subject is none {
      history.add(shop, job.customer(), [Release.of(job, replaced)])
    }

    repeated: List<Release> = if latest is none {
      history.repeated_by(shop, job.customer(), Release.of(job, revision))
    } else {
      []
    }

    agreed = repeats.agreed(job, revision, repeated, shop.answers)
    if agreed is none and not repeated.is_empty() {
      return notes.ask_to_repeat(job, revision, repeated)
    }

    receipt = notes.receipt(job.subject, job.name, revision, latest, agreed, progress.left_out())
    if @release(folder, edit shop, job, progress, revision, receipt, last_files) { return none }
    reasons.push(copy notes.changed_while_copied)
  }

  if latest is some(released) { reasons.append(["", notes.already_released(released)]) }
  notes.waiting(job.subject, reasons)
}

fn Customer.update_sighting(self, shop: Shop, job: Job, progress: Progress) -> Sighting {
  earlier = sightings.load(shop, job.name)

  // Just after a start no file has been read, so a look that read them all says more.
  if @is_warming_up() and earlier is some(whole) and whole.horizon is none { return whole }
  sighting = sightings.observe(job, progress, earlier, @survey, @index, @last_change)
  if sighting != earlier { sightings.save(shop, job.name, sighting) }
  sighting
}

// This comes before the note is posted, so that an answer can tell what it passes over even if
// those files have gone by the next look.
fn Customer.update_choices(
  self,
  shop: Shop,
  job: Job,
  progress: Progress,
  last_files: Map<Text, Checksum>,
) {
  earlier = choices.load(shop, job.name) else Choices {}
  current = choices.observe(@dossier(shop, job, last_files), progress, earlier)
  if current != earlier { choices.save(shop, job.name, current) }
}

// Returns false, and releases nothing, if the job changed while it was being copied, even by an
// answer.
fn Customer.release(
  edit self,
  folder: io.Folder,
  edit shop: Shop,
  job: Job,
  progress: Progress,
  revision: Revision,
  receipt: Str,
  last_files: Map<Text, Checksum>,
) -> Bool {
  // Nothing is committed until the copy is whole, and a later look has found the job unchanged.
  claim before Customer.lock_if_unchanged(_, _, _, _, _, _) { Customer.copy_parts returned true }
  claim before releases.commit(_, _, _) { Customer.lock_if_unchanged returned some(_) }

  // What's committed is this revision, and its own stage has had these parts copied to it.
  claim before releases.begin(_, name, number) { name == job.name and number == revision.number }
  claim before releases.commit(_, name, committed) { name == job.name and committed == revision }

  claim before Customer.copy_parts(_, from, copied, target) {
    identical(from, folder)
      and identical(copied, progress)
      and any releases.begin returned stage { identical(target, stage) }
  }

  claim before Customer.lock_if_unchanged(_, from, _, checked, copied, _) {
    identical(from, folder) and checked == job and identical(copied, progress)
  }

  // That stage isn't begun again or thrown away before the commit.
  claim before releases.commit(_, _, _) {
    releases.begin.calls.size == 1
      and after releases.begin returned _ { releases.recover never called }
  }

  claim if succeeds { result == (releases.commit returned _) }

  stage = releases.begin(shop, job.name, revision.number)
  stage.save("RELEASE.txt", receipt, durable: false)
  if @copy_parts(folder, progress, stage) {
    lock = @lock_if_unchanged(folder, edit shop, job, progress, last_files)
    if lock is not none {
      releases.commit(shop, job.name, revision)
      return true
    }
  }

  releases.recover(shop, job.name)
  false
}

// Fills the stage and syncs it. Returns false if a part isn't as it was when it was examined.
fn Customer.copy_parts(edit self, folder: io.Folder, progress: Progress, stage: io.Folder) -> Bool {
  // It copies the job's parts from the customer's folder, and nothing else.
  claim before drop.copy_part(from, path, part, target) {
    identical(from, folder)
      and progress.parts.get(path) == part
      and any io.Folder.subfolder(parent, below) returned files {
        identical(parent, stage) and below == "files" and identical(files, target)
      }
  }

  // The stage is synced once every part has been copied.
  claim before io.Folder.sync_tree(synced, below) {
    identical(synced, stage)
      and below == ""
      and every path, _ in progress.parts { drop.copy_part(path: path) returned true }
  }

  claim if succeeds and result { io.Folder.sync_tree returned _ }

  stage.make_folders("files", durable: false)
  target = stage.subfolder("files")
  for path, part in progress.parts {
    if not drop.copy_part(folder, path, part, target) {
      @survey.disturb(path, :changing, Clock.monotonic())
      return false
    }
  }

  stage.sync_tree()
  true
}

// Follows the job again from a new scan. While the last part was copied, the first may have changed
// or been opened for writing, or a second match for its name may have arrived, or an answer may
// have been replaced. If the job is the same, it returns the lock that keeps further answers back.
fn Customer.lock_if_unchanged(
  edit self,
  folder: io.Folder,
  edit shop: Shop,
  job: Job,
  copied: Progress,
  last_files: Map<Text, Checksum>,
) -> io.Lock? {
  // It looks for a writer on each part and each spare copy, and then follows the job through all
  // that a new scan of the customer's folder found.
  claim before drop.check_for_writer(from, _, _) { identical(from, folder) }
  claim before jobs.follow(dossier) {
    dossier.job == job
      and last drop.scan returned scan
      and (every path, _ in scan.files { dossier.index.has(path) })
      and (every path, entry in dossier.survey.entries { scan.files.get(path) == entry.stamp })
      and (every path, _ in copied.parts { drop.check_for_writer(path: path) returned _ })
      and every path, _ in copied.copies.compared { drop.check_for_writer(path: path) returned _ }
  }

  // It goes by the answers as they are once it has the lock.
  claim before Shop.load_answers(_) { Shop.lock_answers returned _ }
  claim before jobs.follow(_) { Shop.load_answers returned _ }
  claim if succeeds {
    every jobs.follow(dossier) returned _ { identical(dossier.answers, shop.answers) }
  }

  // Last of all, it finds that folder still in the drop folder, under the customer's name.
  claim before drop.check_in_place(from, _, name) {
    identical(from, folder) and name == old @name and jobs.follow returned _
  }

  claim if succeeds and result is not none { drop.check_in_place returned _ }

  claim if succeeds {
    last jobs.follow returned progress and (result is not none) == (progress == copied)
  }

  @rescan(folder)
  paths = Set.of(copied.parts.keys() + copied.copies.compared.keys()).keys()
  prove every path, _ in copied.parts { paths.has(path) }
  prove every path, _ in copied.copies.compared { paths.has(path) }
  for at, path in paths {
    invariant every i in 0..at { drop.check_for_writer(path: paths[i]) returned _ }
    invariant last drop.scan returned scan
      and every other, entry in @survey.entries { scan.files.get(other) == entry.stamp }

    drop.check_for_writer(folder, path, edit @survey)
  }

  lock = shop.lock_answers()
  shop.load_answers()
  if jobs.follow(@dossier(shop, job, last_files)) != copied { return none }
  drop.check_in_place(folder, @drop_path, @name)
  lock
}

fn Customer.rescan(edit self, folder: io.Folder) {
  scan = drop.scan(folder)
  @survey.update(scan)
  @index = Index.new(scan, @survey.removed.keys())
  @last_change = scan.last_change()
  if @warm_at is none { @warm_at = scan.ended + @survey.quiet }
}

fn Customer.follow(
  edit self,
  folder: io.Folder,
  shop: Shop,
  job: Job,
  last_files: Map<Text, Checksum>,
) -> Progress {
  drop.examine_job(folder, job, edit @survey, @index)
  jobs.follow(@dossier(shop, job, last_files))
}

fn Customer.dossier(self, shop: Shop, job: Job, released: Map<Text, Checksum>) -> Dossier {
  Dossier { job, survey: @survey, index: @index, answers: shop.answers, released }
}
