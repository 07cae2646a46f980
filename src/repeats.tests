// Tries the real main on jobs that are moved, renamed or copied.

import io
import server/scenarios { power_loss, read_file, run_command, start_command, wait, write_file }
import ./scene {
  all_notes, close, code_for, first_release, folders, list_jobs, listing, offered, on_machine, once,
  pick, put, run_answer, run_once, s_job, s_manifest, take_release, with_empty_drop, with_s_job,
}
import ./shop { name_for }

with scenarios

fn repeat_lines(manifest: Str) -> List<Text> {
  receipt =
    read_file("shop/ready/{first_release(manifest)}/RELEASE.txt") else panic("it isn't released")
  receipt.lines().filter(line => line.contains("REPEAT")).map(line => copy line)
}

fn put_copy(folder: Str, art: Str = "art") {
  put("{folder}/g.job", s_manifest)
  put("{folder}/art.tif", art)
}

fn release_s_job() {
  run_once()
  _ = take_release("{s_job}-r1")
}

// Leaves the shop as the build before closing would have.
fn make_shop_older() {
  record = "shop/private/released/{s_job}.json"
  (fields, some(_)) =
    (read_file(record) else "").cut_text(`,"subject"`) else panic("it has a subject")
  write_file(record, "{fields}}")
  on_machine(() => {
    for folder in ["history", "seen"] { io.remove_tree("shop/private/{folder}") }
  })
}

test "a moved job is asked about, and is then released as a repeat, or closed" {
  (is_older, is_wanted) = (each(false, true), each(false, true))
  with_s_job(has_font: true, () => {
    release_s_job()
    if is_older { make_shop_older() }
    close(s_job)
    put("acme/house/Brand.otf", "newer")
    on_machine(() => io.rename("drop/acme/s", "drop/acme/t"))
    run_once()
    expect listing("ready").is_empty() and all_notes().contains("{s_job}-r1")
    expect all_notes().contains("shared files differ") and offered().size == 1

    if is_wanted {
      pick("t/f.job")
      run_once()
      expect repeat_lines("acme/t/f.job") == ["REPEAT: {s_job}-r1"]
    } else {
      close(name_for("acme/t/f.job"))
      run_once()
      expect listing("ready").is_empty()
    }

    expect listing("waiting").is_empty()
  })
}

test "a revision that was replaced counts, and another customer's doesn't" {
  with_s_job(has_font: true, () => {
    release_s_job()
    if each(false, true) { make_shop_older() }
    put("acme/s/art.tif", "new")
    run_once()
    _ = take_release("{s_job}-r2-CORRECTION")

    for folder in ["acme/t", "bolt/t"] { put_copy(folder) }
    put("bolt/house/Brand.otf", "brand")
    run_once()
    expect listing("ready").size == 1 and repeat_lines("bolt/t/g.job").is_empty()
    expect all_notes().starts_with("WAITING: acme/t/g.job") and all_notes().contains("{s_job}-r1")
    expect not all_notes().contains("differ") and not all_notes().contains("bolt")
  })
}

test "of two alike that arrive together, one is released, and the other asks until it's edited" {
  with_s_job(has_font: true, () => {
    put_copy("acme/t")
    release_s_job()
    expect listing("ready").is_empty() and all_notes().contains("{s_job}-r1")
    put("acme/t/g.job", "# Again\n{s_manifest}")
    run_once()
    expect repeat_lines("acme/t/g.job").is_empty() and all_notes() == ""

    // A correction isn't asked about, even if it makes the two alike again.
    put_copy("acme/t")
    run_once()
    expect list_jobs().contains("{name_for("acme/t/g.job")} released 2")
  })
}

test "an answer is for one job, and outlasts a change to a shared file" {
  with_s_job(has_font: true, () => {
    for folder in ["acme/t", "acme/u"] { put_copy(folder) }
    release_s_job()
    codes = [code_for("t/g.job"), code_for("u/g.job")]
    close(s_job)
    for at, folder in ["t", "u"] {
      expect run_answer(codes[at]) == 0
      put("acme/house/Brand.otf", folder)
      run_once()
      expect repeat_lines("acme/{folder}/g.job") == ["REPEAT: {s_job}-r1"]
      expect listing("ready").count(name => name.ends_with("-r1")) == at + 1
    }
  })
}

test "an answer lapses if the job's own files change" {
  with_s_job(has_font: true, () => {
    put_copy("acme/t")
    release_s_job()
    pick("t/g.job")
    for folder in ["s", "t"] { put("acme/{folder}/art.tif", "new") }
    run_once()
    expect listing("ready").size == 1 and all_notes().contains("{s_job}-r2-CORRECTION")
  })
}

test "a job isn't made to look new if a later release had its shared files too" {
  with_s_job(has_font: true, () => {
    release_s_job()
    put("acme/house/Brand.otf", "newer")
    put_copy("acme/t")
    run_once()
    expect all_notes().contains("but another release had these very ones")
  })
}

test "a job is asked about even if its move changes which files are its own" {
  folder = each("t", "house")
  manifest = "font ../house/Brand.otf\nartwork ../s/art.tif\nend"
  with_s_job(has_font: true, () => {
    put("acme/s/f.job", manifest)
    release_s_job()
    put("acme/{folder}/g.job", manifest)
    run_once()
    expect listing("ready").is_empty() and all_notes().contains("{s_job}-r1")
    expect not all_notes().contains("differ")
  })
}

test "a file that the job wouldn't release doesn't make it new" {
  with_s_job(has_font: true, () => {
    put_copy("acme/t")
    put("acme/t/old/art.tif", "old")
    release_s_job()
    pick("t/art.tif")
    run_once()
    expect listing("ready").is_empty() and all_notes().contains("{s_job}-r1")
  })
}

test "own files are compared as a set of checksums, whatever their names" {
  one = Revision {
    number: 1,
    files: Map.of_pairs([("s/a.job", "1"), ("s/b", "2"), ("s/c", "2"), ("s2/d", "3")]),
  }

  two = Revision { number: 1, files: Map.of_pairs([("T/e.job", "1"), ("t/deep/f", "2")]) }
  expect Release.of(Job.of("acme", "t/e.job"), two)
    .repeats(Release.of(Job.of("acme", "s/a.job"), one))
}

test "whatever fails, just one of two alike is released" {
  set_time_limit(120s)
  with_s_job(has_font: true, () => {
    put_copy("acme/t")
    _ = simulate(() => run_command(once))
    for _ in 0..2 {
      run_once()
      power_loss()
    }

    // Notes aren't synced, so this one is read while a watcher is up.
    _ = start_command("watch {folders}")
    wait(1m)
    expect listing("ready") is [released] and all_notes().contains(released)
  })
}

test "a job that's renamed only in case makes a correction, with no question" {
  with_s_job(has_font: true, () => {
    release_s_job()
    on_machine(() => io.rename("drop/acme/s", "drop/acme/S"))
    run_once()
    expect take_release("{s_job}-r2-CORRECTION").has("S/art.tif=art") and all_notes() == ""
  })
}

// Answers go by these codes, so if one changed, its question would be asked again after an upgrade.
test "the codes for a file that looks unfinished, and for a repeat, stay as they have been" {
  with_empty_drop(() => {
    put("acme/s/f.job", "artwork a.tif\nend\n")
    put("acme/s/a.tif", "")
    run_once()
    expect code_for("s/a.tif") == "f57085061e97-1" and run_answer("f57085061e97-1") == 0
    release_s_job()

    on_machine(() => io.rename("drop/acme/s", "drop/acme/t"))
    run_once()
    pick("t/a.tif")
    run_once()
    expect listing("ready").is_empty() and all_notes().contains("acme_s_f-b9ace3882a8b-r1")
    expect code_for("t/f.job") == "4d64990f0b56-1"
  })
}

test "a job that's moved onto a released job's path is its correction, with no question" {
  with_empty_drop(() => {
    for (folder, art) in [("s", "a.txt"), ("t", "b.txt")] {
      put("acme/{folder}/f.job", "artwork {art}\nend\n")
      put("acme/{folder}/{art}", art)
    }

    run_once()
    expect listing("ready").size == 2
    on_machine(() => {
      io.remove_tree("drop/acme/s")
      io.rename("drop/acme/t", "drop/acme/s")
    })

    run_once()
    receipt = read_file("shop/ready/{s_job}-r2-CORRECTION/RELEASE.txt") else ""
    expect receipt.contains("\n- changed: s/f.job\n- added: s/b.txt\n- removed: s/a.txt\n")
    expect not receipt.contains("REPEAT:") and all_notes() == ""
  })
}
