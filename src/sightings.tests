// Tries the real main on what it remembers of a job's own files, and on a closed job's note.

import io
import server/scenarios {
  consistently, read_file, remove_file, run_command, start_command, wait, write_file,
}
import ./scene {
  all_notes, close, folders, list_jobs, listing, on_machine, once, put, reopen, run_once, s_job,
  s_manifest, with_s_job,
}

with scenarios

fn last_sighting() -> Sighting {
  json.decode_saved<Sighting>(read_file("shop/{record_path(s_job)}") else "") catch e {
    panic("{e}")
  }
}

test "a look records the manifest and each match below its folder, and no other file" {
  with_s_job(has_font: true, () => {
    for path in ["s/old/ART.tif", "s/art.tif.part", "s/unlisted", "s2/art.tif"] {
      put("acme/{path}", "x")
    }

    write_file("shop/{record_path(s_job)}", "damaged")
    run_once()
    seen = last_sighting()
    expect seen.files.keys().sorted() == ["s/art.tif", "s/f.job", "s/old/ART.tif"]
    expect seen.files.all((_, file) => file.is_read) and seen.horizon is none
  })
}

test "a job's files are remembered while its manifest is cut short" {
  with_s_job(has_font: false, () => {
    run_once()
    before = last_sighting()
    put("acme/s/f.job", "font")
    run_once()
    after = last_sighting()
    expect after.files["s/art.tif"].sha256 == before.files["s/art.tif"].sha256
    expect after.horizon is not none
  })
}

// Returns the files that the closed job's note names.
fn named() -> List<Text> {
  paths = all_notes().lines().filter_map(line => copy try line.strip_prefix("  - "))
  expect paths.is_empty() == (all_notes() == "")
  paths.sorted()
}

fn named_after_run() -> List<Text> {
  run_once()
  named()
}

test "a closed job's note names what has changed since the last look before the close" {
  with_s_job(has_font: true, () => {
    run_once()
    put("acme/s/art.tif", "new")
    close(s_job)
    expect named_after_run() == ["s/art.tif"] and all_notes().contains("This job is closed")
    expect all_notes().contains("gatekeeper reopen --shop FOLDER {s_job}")
    expect list_jobs() == "{s_job} closed 1\n"
    close(s_job)
    expect named_after_run().is_empty()

    put("acme/s/f.job", "artwork back.tif\n{s_manifest}")
    expect named_after_run() == ["s/f.job"]
    reopen(s_job)
    run_once()
    expect all_notes().contains(`"back.tif", listed in s/f.job, hasn't arrived`)
    expect list_jobs() == "{s_job} waiting 1\n" and listing("ready") == ["{s_job}-r1"]
  })
}

test "a second match is a new own file, and a change shows beside an abandoned copy" {
  with_s_job(has_font: true, () => {
    run_once()
    close(s_job)
    put("acme/s/new/art.tif", "art")
    expect named_after_run() == ["s/new/art.tif"]
    for path in ["art.tif.part", "art.tif"] { put("acme/s/{path}", "x") }
    expect named_after_run() == ["s/art.tif", "s/new/art.tif"]

    remove_file("drop/acme/s/new/art.tif")
    put("acme/s/art.tif", "art")
    expect named_after_run().is_empty()
  })
}

test "a job that's closed before it settles has no note until a file really changes" {
  with_s_job(has_font: false, () => {
    first = start_command("watch {folders}")
    wait(5s)
    close(s_job)
    for _ in 0..2 {
      expect consistently(1m, () => all_notes() == "")
      put("acme/s/art.tif", "art")
      put("acme/s/f.job", s_manifest)
    }

    put("acme/s/art.tif", "new")
    wait(1m)

    // The note stays while the same files are sent again, and across a restart.
    put("acme/s/art.tif", "new")
    put("acme/s/f.job", s_manifest)
    expect consistently(1m, () => named() == ["s/art.tif"])
    first.signal(:kill)
    wait(1s)
    _ = start_command("watch {folders}")
    expect consistently(1m, () => named() == ["s/art.tif"])
  })
}

test "a file that changes after the close is named, even if it had never been read" {
  with_s_job(has_font: false, () => {
    _ = start_command("watch {folders}")
    wait(5s)
    close(s_job)
    put("acme/s/art.tif", "new")
    wait(1m)
    expect named() == ["s/art.tif"]
  })
}

test "a job that only the build before closing has looked at goes by its release or its note" {
  is_changed = each(false, true)
  with_s_job(has_font: each(false, true), () => {
    run_once()
    on_machine(() => io.remove_tree("shop/private/seen"))
    wait(1s)
    if is_changed { put("acme/s/art.tif", "new") }
    for _ in 0..2 { close(s_job) }
    expect named_after_run() == if is_changed { ["s/art.tif"] } else { [] }
  })
}

test "a damaged record of a close holds just that job, until it's closed or reopened" {
  is_reopened = each(false, true)
  with_s_job(has_font: false, () => {
    run_once()
    close(s_job)
    write_file("shop/private/closed/{s_job}.json", each("", "\{}", "null"))
    put("acme/house/Brand.otf", "brand")
    put("acme/t/g.job", "font ../house/Brand.otf\nend")
    expect run_command(once).exit_code == 1
    expect listing("ready").size == 1 and listing("waiting") == ["{s_job}.note.txt"]
    expect all_notes().contains("private/closed/{s_job}.json")

    if is_reopened { reopen(s_job) } else { close(s_job) }
    run_once()
    expect listing("ready").has("{s_job}-r1") == is_reopened and all_notes() == ""
  })
}
