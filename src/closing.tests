// Tries the real main on jobs that are closed and reopened.

import io
import server/scenarios { power_loss, remove_file, run_command, start_command, wait, write_file }
import ./scene {
  all_notes, at_each_file_operation, close, folders, list_jobs, listing, on_machine, once, pick,
  put, reopen, run_once, s_job, s_manifest, take_release, with_s_job,
}
import ./shop { name_for }

with scenarios

// A power cut in the middle of a save can leave a hidden draft in waiting/, which isn't a note.
fn is_quiet_after_run() -> Bool {
  run_once()
  listing("ready").is_empty() and listing("waiting").all(name => name.ends_with(".saving~"))
}

fn release_and_close() {
  run_once()
  _ = take_release("{s_job}-r1")
  close(s_job)
}

test "a closed job isn't corrected by a new font until it's reopened" {
  with_s_job(has_font: true, () => {
    release_and_close()
    put("acme/house/Brand.otf", "newer")
    expect is_quiet_after_run() and list_jobs() == "{s_job} closed 1\n"
    remove_file("drop/acme/s/art.tif")
    expect is_quiet_after_run() and list_jobs() == "{s_job} closed 1\n"
    put("acme/s/art.tif", "art")
    expect is_quiet_after_run() and list_jobs() == "{s_job} closed 1\n"

    reopen(s_job)
    expect list_jobs() == "{s_job} released 1\n"
    run_once()
    expect take_release("{s_job}-r2-CORRECTION").has("house/Brand.otf=newer")
  })
}

test "a waiting job can be closed and reopened, and doing either twice is no error" {
  with_s_job(has_font: false, () => {
    run_once()
    for _ in 0..2 { close(s_job) }
    expect listing("waiting").is_empty()
    put("acme/house/Brand.otf", "brand")
    expect is_quiet_after_run() and list_jobs() == "{s_job} closed 0\n"

    for _ in 0..2 { reopen(s_job) }
    expect list_jobs() == "{s_job} waiting 0\n" and all_notes().contains("reopened")
    run_once()
    expect listing("ready") == ["{s_job}-r1"] and all_notes() == ""
  })
}

test "an unknown name changes no job" {
  unknown = each(copy "nosuch", "../released/{s_job}", name_for("acme/early/"))
  with_s_job(has_font: false, () => {
    put("acme/early/a.tif", "x")
    run_once()
    expect run_command("close --shop shop {s_job} {unknown}").exit_code == 1
    expect run_command("close --shop shop").exit_code == 2
    expect list_jobs() == "{s_job} waiting 0\n"

    close(s_job)
    expect run_command("reopen --shop shop {s_job} {unknown}").exit_code == 1
    expect run_command("reopen --shop shop").exit_code == 2
    expect list_jobs() == "{s_job} closed 0\n"
  })
}

test "closing outlasts a power cut, the manifest's removal and return, and the answers' removal" {
  with_s_job(has_font: true, () => {
    put("acme/s/old/art.tif", "old")
    run_once()
    pick("s/art.tif")
    close(s_job)
    power_loss()
    for path in ["drop/acme/s/f.job", "drop/acme/s/old/art.tif", "shop/private/answers.json"] {
      remove_file(path)
    }

    run_once()
    put("acme/s/f.job", s_manifest)
    expect is_quiet_after_run() and list_jobs() == "{s_job} closed 0\n"
  })
}

test "a job that was closed is still known once it has gone" {
  with_s_job(has_font: false, () => {
    run_once()
    close(s_job)
    on_machine(() => io.remove_tree("drop/acme"))
    for _ in 0..2 {
      reopen(s_job)
      expect is_quiet_after_run() and list_jobs() == ""
    }
  })
}

test "a closed job's folder is still another job's" {
  with_s_job(has_font: true, () => {
    release_and_close()
    put("acme/x.job", "artwork art.tif\nend")
    run_once()
    expect listing("ready").is_empty() and all_notes().contains("folder of another job, s/f.job")
  })
}

test "a reopened job keeps its answers, and what they passed over" {
  with_s_job(has_font: true, () => {
    put("acme/s/old/art.tif", "old")
    run_once()
    pick("s/art.tif")
    close(s_job)
    expect is_quiet_after_run()
    reopen(s_job)
    release_and_close()

    remove_file("drop/acme/s/art.tif")
    expect is_quiet_after_run()
    reopen(s_job)
    run_once()
    expect listing("ready").is_empty() and all_notes().contains("you passed it over")
  })
}

test "no job is closed if one has a revision that's on record but undelivered" {
  with_s_job(has_font: true, () => {
    put("acme/a/a.job", "")
    write_file("shop/ready/{s_job}-r1/in-the-way", "")
    expect run_command(once).exit_code == 1
    refusal = run_command("close --shop shop {name_for("acme/a/a.job")} {s_job}")
    expect refusal.exit_code == 1 and refusal.stderr.contains("on record but undelivered")
    expect not list_jobs().contains("closed")

    on_machine(() => io.Folder.open_to_edit("shop/ready").remove_tree("{s_job}-r1"))
    release_and_close()
  })
}

test "a running watcher soon sees a job closed and reopened, however slow its poll" {
  with_s_job(has_font: false, () => {
    put("bolt/.keep", "")
    _ = start_command("watch {folders} --poll 1h")
    wait(1m)
    close(s_job)
    put("bolt/.keep", "x")  // A look at another customer mustn't put the job's old note back.
    wait(5s)
    expect all_notes() == ""

    put("acme/house/Brand.otf", "brand")
    wait(1m)
    expect listing("ready").is_empty()
    reopen(s_job)
    wait(5s)
    expect listing("ready") == ["{s_job}-r1"] and all_notes() == ""
  })
}

// Takes away what has been released, and checks that nothing more is while the job is closed, and
// that by the time it has been reopened, its revision has come out just once.
fn check_released_once(is_closed: Bool) {
  var taken = listing("ready").map(name => (copy name, take_release(name).size))
  if is_closed { expect is_quiet_after_run() }
  if is_closed { reopen(s_job) }
  run_once()
  taken.append(listing("ready").map(name => (copy name, take_release(name).size)))
  expect taken == [("{s_job}-r1", 3)]
}

test "nothing reaches ready/ after a close, whenever in a run that comes" {
  set_time_limit(120s)
  with_s_job(has_font: false, () => {
    run_once()
    put("acme/house/Brand.otf", "brand")

    ready_at_close = at_each_file_operation(600, 5s, () => {
      close(s_job)
      listing("ready")
    })

    if ready_at_close is some(ready) {
      expect listing("ready") == ready
      check_released_once(is_closed: true)
    }
  })
}

test "a reopened job has a note until it's released, whenever in a run it's reopened" {
  set_time_limit(120s)
  with_s_job(has_font: false, () => {
    run_once()
    close(s_job)
    put("acme/house/Brand.otf", "brand")
    paused = at_each_file_operation(400, 5s, () => reopen(s_job))
    if paused is not none {
      expect listing("waiting").is_empty() == listing("ready").has("{s_job}-r1")
    }
  })
}

test "whatever has failed, closing and reopening neither lose nor repeat a revision" {
  set_time_limit(120s)
  with_s_job(has_font: false, () => {
    run_once()
    put("acme/house/Brand.otf", "brand")
    _ = simulate(() => run_command(once))
    check_released_once(is_closed: run_command("close --shop shop {s_job}").exit_code == 0)
  })
}

test "a power cut after a close doesn't undo a delivery that had yet to be synced" {
  with_s_job(has_font: true, () => {
    run_once()
    on_machine(() => {
      opened = io.Folder.open_to_edit("shop")
      opened.rename("ready/{s_job}-r1", "private/staging/{s_job}.1")
      opened.rename("private/staging/{s_job}.1", "ready/{s_job}-r1", durable: false)
    })

    close(s_job)
    power_loss()
    check_released_once(is_closed: true)
  })
}
