// Looks after the jobs in one customer's folder.

import io
import ./drop
import ./index { Index }
import ./jobs { Progress }
import ./notes
import ./shop
import ./survey { Survey }

// `notes` has the note for each job that was waiting at the last look, by its name in the shop.
pub type Customer {
  name: Text,
  survey: Survey,
  index: Index,
  pub readonly notes: Map<Text, Text> = Map(),
}

pub fn Customer.new(name: Str, quiet: Duration) -> Customer {
  Customer { name, survey: Survey.new(quiet, Clock.monotonic()), index: Index.empty() }
}

pub fn Customer.look(edit self, drop_folder: io.Folder) {
  @notes.clear()
  @look_at_jobs(drop_folder) catch e {
    @notes[shop.name_for(@name)] = notes.waiting(@name, [notes.unreadable_customer("{e.reason}")])
  }
}

fn Customer.look_at_jobs(edit self, drop_folder: io.Folder) {
  folder = drop_folder.subfolder(@name)
  @rescan(folder)
  for job in @index.manifests() {
    subject = "{@name}/{job}"
    progress = @follow(folder, job)
    if not progress.is_complete() {
      @notes[shop.name_for(subject)] = notes.waiting(subject, notes.explain(progress.holds))
    }
  }
}

fn Customer.rescan(edit self, folder: io.Folder) {
  scan = drop.scan(folder)
  @survey.update(scan)
  @index = Index.new(scan)
}

fn Customer.follow(edit self, folder: io.Folder, job: Str) -> Progress {
  drop.examine_job(folder, job, edit @survey, @index)
  jobs.follow(job, @survey, @index)
}
