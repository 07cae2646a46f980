// Proves that the steps of a release put each revision in ready/ exactly once, however they're cut
// short. Nothing here is run. It's a model of one job's record and staging, in which any step may
// come at any time that the claims in releases.stet, customers.stet, releasing.stet and roster.stet
// allow. So a kill or a failed call needs no step of its own: it only changes which one comes next.
//
// The model takes it that one watcher has the shop, that nothing else changes private/, that the
// lock keeps a close from coming between a check and its step, that what was synced is kept, and
// that a rename is whole and isn't undone once it can be seen.

// The code's claims use these four too. `recorded` is the number on record, or 0 if there's none.
pub spec fn may_begin(number: Int, recorded: Int) -> Bool { number == recorded + 1 }
pub spec fn may_finish(number: Int, recorded: Int) -> Bool { number == recorded }
pub spec fn may_discard(number: Int, recorded: Int) -> Bool { number != recorded }
pub spec fn may_close(staged: Int, recorded: Int) -> Bool { staged != recorded }

spec data Stage { number: Int, is_whole: Bool }

// `recorded` is what a read of the record gives, and `synced` is what a power cut may put back.
// `released` has all that has ever been renamed into ready/, whether or not it's still there.
spec data Disk { recorded: Int, synced: Int, stage: Stage?, released: List<Stage>, is_closed: Bool }

spec type Step =
  | begin(number: Int)
  | copy_and_sync
  | save_record(number: Int)
  | sync_record
  | rename(number: Int)
  | discard(is_done: Bool)
  | close
  | reopen
  | power_cut(keeps_record: Bool, leaves_scraps: Bool)

spec fn whole(number: Int) -> Stage { Stage { number, is_whole: true } }
spec fn partial(number: Int) -> Stage { Stage { number, is_whole: false } }

// A step that the code would never take there leaves the disk as it was.
spec fn after_step(disk: Disk, step: Step) -> Disk {
  match step {
    // `Customer.advance` picks the number, and `releases.begin` clears staging first.
    :begin(number) if may_begin(number, disk.recorded) and disk.stage is none => Disk {
      ..disk,
      stage: partial(number),
    }

    // `Customer.copy_parts`, which is given the stage from `begin`.
    :copy_and_sync if disk.stage is some(stage) => Disk { ..disk, stage: whole(stage.number) }

    // `Customer.release` commits a whole copy, and `releases.recover` saves a record again.
    :save_record(number)
      if not disk.is_closed
        and (disk.stage == whole(number) or may_finish(number, disk.recorded)) => Disk {
          ..disk,
          recorded: number,
        }
    :sync_record => Disk { ..disk, synced: disk.recorded }

    // `releases.record_and_rename`, straight after it has saved this number and synced it.
    :rename(number)
      if not disk.is_closed
        and disk.recorded == number
        and disk.synced == number
        and disk.stage is some(stage)
        and stage.number == number => Disk {
          ..disk,
          stage: none,
          released: disk.released + [stage],
        }

    // `releases.recover`, which may be stopped when it has removed only some of the files.
    :discard(is_done)
      if disk.stage is some(stage) and may_discard(stage.number, disk.recorded) => Disk {
        ..disk,
        stage: if is_done { none } else { partial(stage.number) },
      }

    // `roster.close`, which may come at any point in a copy, and `roster.reopen`.
    :close
      if disk.stage is none
        or (disk.stage is some(stage) and may_close(stage.number, disk.recorded)) => Disk {
          ..disk,
          is_closed: true,
        }
    :reopen => Disk { ..disk, is_closed: false }

    :power_cut(keeps_record, leaves_scraps) => {
      recorded = if keeps_record { disk.recorded } else { disk.synced }
      scraps: Stage? = if leaves_scraps { partial(recorded + 1) } else { none }
      stage = if disk.stage is some(kept) and kept.is_whole { disk.stage } else { scraps }
      Disk { ..disk, recorded, synced: recorded, stage }
    }
    else => disk
  }
}

spec fn after_steps(steps: [Step]) -> Disk {
  claim is_in_order(result)

  last = steps.last()
    else return Disk { recorded: 0, synced: 0, stage: none, released: [], is_closed: false }
  after_step(after_steps(steps[..steps.size - 1]), last)
}

// Only the revision after the last one released can be in staging, and only a whole one on record.
spec fn is_in_order(disk: Disk) -> Bool {
  count = disk.released.size
  (every at, stage in disk.released { stage == whole(at + 1) })
    and (disk.stage is none or disk.stage == whole(count + 1) or disk.stage == partial(count + 1))
    and count <= disk.synced <= disk.recorded <= count + 1
    and (disk.recorded == count or disk.stage == whole(count + 1))
    and (disk.recorded == count or not disk.is_closed)
}

pub proof fn each_revision_is_released_once(steps: [Step]) {
  spec disk = after_steps(steps)

  // The releases so far are revisions 1, 2, 3 and so on, each whole, and none of them twice.
  claim every at, stage in disk.released { stage.is_whole and stage.number == at + 1 }

  // Each is still on record, so it isn't taken for a new revision later.
  claim disk.released.size <= disk.recorded

  // None that's on record is lost. At most the last is still in staging, and it's whole there.
  claim disk.released.size == disk.recorded
    or (disk.released.size == disk.recorded - 1 and disk.stage == whole(disk.recorded))

  // The steps that `releases.recover` takes then release it.
  spec saved = after_step(after_step(disk, :save_record(disk.recorded)), :sync_record)
  claim after_step(saved, :rename(disk.recorded)).released.size == disk.recorded

  // With nothing in staging, the next revision can be built and put on record once the job is open.
  spec next = disk.recorded + 1
  spec built = after_step(after_step(after_step(disk, :reopen), :begin(next)), :copy_and_sync)
  claim if disk.stage is none { after_step(built, :save_record(next)).recorded == next }
}

pub proof fn a_closed_job_is_not_released(steps: [Step], step: Step) {
  spec disk = after_steps(steps)
  spec next = after_step(disk, step)

  // No step releases anything, and only reopening opens it.
  claim if disk.is_closed {
    next.released == disk.released and (next.is_closed or step is :reopen)
  }

  // Closing strands nothing, since all that's on record has been released.
  claim if disk.is_closed { disk.released.size == disk.recorded }
}
