// Tries the real main on names whose only match may be the wrong file.

import server/scenarios { remove_file }
import ./samples
import ./scene {
  all_notes, code_for, listing, put, run_answer, run_once, take_release, with_empty_drop,
}
import ./shop

with scenarios

const lists_logo = "artwork logo.tif\nend"

// Returns the name in ready/ of a revision of one of acme's jobs.
fn release(manifest: Str, revision: Str = "r1") -> Text {
  "{shop.name_for("acme/{manifest}")}-{revision}"
}

fn codes_offered() -> Int { all_notes().lines().count(line => line.starts_with("    ")) }

test "a bare name that's only found in another job's folder waits for the operator" {
  with_empty_drop(() => {
    for manifest in ["old/old.job", "x.job"] { put("acme/{manifest}", lists_logo) }
    put("acme/old/logo.tif", "old")
    run_once()
    expect listing("ready") == [release("old/old.job")]
    expect all_notes().starts_with("WAITING: acme/x.job\n\n- QUESTION")
    expect all_notes().contains("old/old.job") and codes_offered() == 1

    expect run_answer(code_for("old/logo.tif")) == 0
    run_once()
    expect take_release(release("x.job")) == ["old/logo.tif=old", "x.job={lists_logo}"]
  })
}

test "a path, a checksum, or a folder with no manifest needs no question" {
  with_empty_drop(() => {
    put("acme/old/old.job", lists_logo)
    put("acme/old/logo.tif", "old")
    put("acme/Links/photo.tif", "photo")
    put("acme/a.job", "artwork old/logo.tif\nend")
    put("acme/b.job", "artwork logo.tif sha256={samples.read_text("", "old").sha256}\nend")
    put("acme/c.job", "artwork photo.tif\nend")
    run_once()
    expect listing("ready").size == 4 and all_notes() == ""
  })
}

// Leaves s/f.job asking about its old logo, after a release with a newer one that has since gone.
fn pass_over_old_logo() {
  put("acme/s/f.job", lists_logo)
  put("acme/s/logo.tif", "new")
  put("acme/s/old/logo.tif", "old")
  run_once()
  expect run_answer(code_for("s/logo.tif")) == 0
  run_once()
  expect take_release(release("s/f.job")).has("s/logo.tif=new")

  remove_file("drop/acme/s/logo.tif")
  run_once()
  expect listing("ready").is_empty()
}

test "a file that was passed over isn't released until it's picked, even if it's sent again" {
  with_empty_drop(() => {
    pass_over_old_logo()
    run_once()
    expect listing("ready").is_empty() and codes_offered() == 1
    expect all_notes().contains("you passed it over") and all_notes().contains("  s/old/logo.tif\n")
    expect all_notes().contains("Revision 1 has been released")

    put("acme/s/old/logo.tif", "redone")
    run_once()
    expect listing("ready").is_empty()

    expect run_answer(code_for("s/old/logo.tif")) == 0
    run_once()
    expect take_release(release("s/f.job", "r2-CORRECTION")).has("s/old/logo.tif=redone")
  })
}

test "the file that was picked needs no question when it's sent again" {
  with_empty_drop(() => {
    pass_over_old_logo()
    remove_file("drop/acme/s/old/logo.tif")
    put("acme/s/logo.tif", "newer")
    run_once()
    expect take_release(release("s/f.job", "r2-CORRECTION")).has("s/logo.tif=newer")
    expect all_notes() == ""
  })
}
