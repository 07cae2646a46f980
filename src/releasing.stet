// Copies a complete job to staging, and commits it if it's still the same afterward.

part of customers

// How a release ended. Unless it was committed, its stage has been thrown away.
type Attempt = committed | files_changed | answers_changed

// `latest` is the revision that this one replaces.
fn Customer.release(
  edit self,
  folder: io.Folder,
  edit shop: Shop,
  job: Job,
  progress: Progress,
  revision: Revision,
  receipt: Str,
  latest: Revision?,
) -> Attempt {
  // The last checks and the commit wait until the copy is whole.
  claim before Customer.check_and_commit(_, _, _, _, _, _, _) { Customer.copy_parts returned true }

  // What's committed is this revision, and its own stage has had these parts copied to it.
  claim before releases.begin(_, name, number) { name == job.name and number == revision.number }
  claim before releases.commit(_, name, committed) { name == job.name and committed == revision }

  claim before Customer.copy_parts(_, from, copied, target) {
    identical(from, folder)
      and identical(copied, progress)
      and any releases.begin returned stage { identical(target, stage) }
  }

  claim before Customer.check_and_commit(_, from, _, checked, copied, _, _) {
    identical(from, folder) and checked == job and identical(copied, progress)
  }

  // That stage isn't begun again or thrown away before the commit.
  claim before releases.commit(_, _, _) {
    releases.begin.calls.size == 1
      and after releases.begin returned _ { releases.recover never called }
  }

  claim if succeeds { (result is :committed) == (releases.commit returned _) }

  stage = releases.begin(shop, job.name, revision.number)
  stage.save("RELEASE.txt", receipt, durable: false)
  attempt: Attempt = if @copy_parts(folder, progress, stage) {
    @check_and_commit(folder, edit shop, job, progress, revision, latest)
  } else {
    :files_changed
  }

  if attempt is not :committed { releases.recover(shop, job.name) }
  attempt
}

// Fills the stage and syncs it. Returns false if a part isn't as it was when it was examined.
fn Customer.copy_parts(edit self, folder: io.Folder, progress: Progress, stage: io.Folder) -> Bool {
  // It copies the job's parts from the customer's folder, and nothing else.
  claim before drop.copy_part(from, path, part, target) {
    identical(from, folder)
      and progress.parts.get(path) == part
      and any io.Folder.subfolder(parent, below) returned files {
        identical(parent, stage) and below == "files" and identical(files, target)
      }
  }

  // The stage is synced once every part has been copied.
  claim before io.Folder.sync_tree(synced, below) {
    identical(synced, stage)
      and below == ""
      and every path, _ in progress.parts { drop.copy_part(path: path) returned true }
  }

  claim if succeeds and result { io.Folder.sync_tree returned _ }

  stage.make_folders("files", durable: false)
  target = stage.subfolder("files")
  for path, part in progress.parts {
    if not drop.copy_part(folder, path, part, target) {
      @survey.disturb(path, :changing, Clock.monotonic())
      return false
    }
  }

  stage.sync_tree()
  true
}

// Commits the revision if it passes four checks, for what may have happened during its copy.
fn Customer.check_and_commit(
  edit self,
  folder: io.Folder,
  edit shop: Shop,
  job: Job,
  copied: Progress,
  revision: Revision,
  latest: Revision?,
) -> Attempt {
  // It looks for a writer on each part and each spare copy, and then follows the job through all
  // that a new scan of the customer's folder found.
  claim before drop.check_for_writer(from, _, _) { identical(from, folder) }
  claim before jobs.follow(dossier) {
    dossier.job == job
      and last drop.scan returned scan
      and (every path, _ in scan.files { dossier.index.has(path) })
      and (every path, entry in dossier.survey.entries { scan.files.get(path) == entry.stamp })
      and (every path, _ in copied.parts { drop.check_for_writer(path: path) returned _ })
      and every path, _ in copied.copies.compared { drop.check_for_writer(path: path) returned _ }
  }

  // It goes by the answers as they are once it has the lock.
  claim before answers.load(_) { locks.answers returned _ }
  claim before jobs.follow(_) { answers.load returned _ }
  claim if succeeds {
    every jobs.follow(dossier) returned _ { identical(dossier.answers, shop.answers()) }
  }

  claim before releases.commit(committed_in, _, _) {
    every jobs.follow(dossier) returned _ { identical(dossier.answers, committed_in.answers()) }
  }

  // Last of all, it finds that folder still in the drop folder, under the customer's name.
  claim before drop.check_in_place(from, _, name) {
    identical(from, folder) and name == old @name and jobs.follow returned _
  }

  // It commits after that, and exactly when the job is as it was copied.
  claim before releases.commit(_, _, _) {
    drop.check_in_place returned _ and last jobs.follow returned progress and progress == copied
  }

  claim if succeeds {
    last jobs.follow returned progress and (result is :committed) == (progress == copied)
  }

  // 1. A file may have changed, or a second match for its name may have arrived.
  @rescan(folder)

  // 2. A file may have been opened for writing, which a scan doesn't show.
  paths = Set.of(copied.parts.keys() + copied.copies.compared.keys()).keys()
  prove every path, _ in copied.parts { paths.has(path) }
  prove every path, _ in copied.copies.compared { paths.has(path) }
  for at, path in paths {
    invariant every i in 0..at { drop.check_for_writer(path: paths[i]) returned _ }
    invariant last drop.scan returned scan
      and every other, entry in @survey.entries { scan.files.get(other) == entry.stamp }

    drop.check_for_writer(folder, path, edit @survey)
  }

  // 3. An answer may have been replaced. The lock keeps any more back until after the commit.
  _lock = locks.answers(shop)
  has_new_answers = answers.load(edit shop)

  // Following the job again shows whether any of those three made a difference to it.
  if jobs.follow(@dossier(shop, job, latest)) != copied {
    return if has_new_answers { :answers_changed } else { :files_changed }
  }

  // 4. The customer's folder may have been moved out of the drop folder.
  drop.check_in_place(folder, @drop_path, @name)

  releases.commit(shop, job.name, revision)
  :committed
}
