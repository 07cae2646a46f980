// Tries the real main on names whose only match is in another job's folder.

import server/scenarios { remove_file }
import ./samples { checksum }
import ./scene {
  all_notes, first_release, listing, offered, pick, put, run_once, s_job, take_release,
  with_empty_drop,
}

with scenarios

const lists_logo = "artwork logo.tif\nend"

// With the old logo, x.job has the very files of old/old.job.
fn agree_to_repeat_old_job() {
  expect not listing("ready").has(first_release("acme/x.job"))
    and all_notes().contains(first_release("acme/old/old.job"))
  pick("x.job")
  run_once()
}

test "a bare name that's only found in another job's folder waits for the operator" {
  with_empty_drop(() => {
    for manifest in ["old/old.job", "x.job"] { put("acme/{manifest}", lists_logo) }
    put("acme/old/logo.tif", "old")
    run_once()
    expect listing("ready") == [first_release("acme/old/old.job")]
    expect all_notes().starts_with("WAITING: acme/x.job\n\n- QUESTION")
    expect all_notes().contains("old/old.job") and offered().size == 1

    pick("old/logo.tif")
    run_once()
    agree_to_repeat_old_job()
    expect take_release(first_release("acme/x.job")) == ["old/logo.tif=old", "x.job={lists_logo}"]
  })
}

test "a path, a checksum, or a folder with no manifest needs no question" {
  with_empty_drop(() => {
    put("acme/old/old.job", lists_logo)
    put("acme/old/logo.tif", "old")
    put("acme/Links/photo.tif", "photo")
    put("acme/a.job", "artwork old/logo.tif\nend")
    put("acme/b.job", "artwork logo.tif {checksum("old")}\nend")
    put("acme/c.job", "artwork photo.tif\nend")
    run_once()
    expect listing("ready").size == 4 and all_notes() == ""
  })
}

test "a checksum only vouches for another job's file on a line that's spelled alike" {
  with_empty_drop(() => {
    put("acme/s/f.job", "font B.otf\nfont b.otf {checksum("brand")}\nend\n")
    put("acme/s/o/B.otf", "brand")
    put("acme/s/o/o.job", "")
    run_once()
    expect listing("ready").is_empty() and all_notes().contains("it's in the folder of another job")

    put("acme/s/f.job", "font B.otf\nfont B.otf {checksum("brand")}\nend\n")
    run_once()
    expect listing("ready") == ["{s_job}-r1"] and offered().is_empty()
  })
}

test "an earlier answer doesn't bring back a file that a later one passed over" {
  with_empty_drop(() => {
    for manifest in ["old/old.job", "x.job"] { put("acme/{manifest}", lists_logo) }
    put("acme/old/logo.tif", "old")
    run_once()
    pick("old/logo.tif")
    put("acme/logo.tif", "new")
    run_once()
    pick("logo.tif")

    remove_file("drop/acme/logo.tif")
    run_once()
    expect listing("ready") == [first_release("acme/old/old.job")]
    expect all_notes()
      .contains("you passed it over, and it's in the folder of another job, old/old.job")

    pick("old/logo.tif")
    run_once()
    agree_to_repeat_old_job()
    expect listing("ready").has(first_release("acme/x.job"))
  })
}
