// Tries the real main on names whose only match may be the wrong file.

import server/scenarios
import ./samples
import ./scene {
  all_notes, code_for, listing, put, run_answer, run_once, take_release, with_empty_drop,
}
import ./shop

with scenarios

const lists_logo = "artwork logo.tif\nend"

// Returns the name in ready/ of a revision of one of acme's jobs.
fn release(manifest: Str, revision: Str = "r1") -> Text {
  "{shop.name_for("acme/{manifest}")}-{revision}"
}

fn codes_offered() -> Int { all_notes().lines().count(line => line.starts_with("    ")) }

test "a bare name that's only found in another job's folder waits for the operator" {
  with_empty_drop(() => {
    for manifest in ["old/old.job", "x.job"] { put("acme/{manifest}", lists_logo) }
    put("acme/old/logo.tif", "old")
    run_once()
    expect listing("ready") == [release("old/old.job")]
    expect all_notes().starts_with("WAITING: acme/x.job\n\n- QUESTION")
    expect all_notes().contains("old/old.job") and codes_offered() == 1

    expect run_answer(code_for("old/logo.tif")) == 0
    run_once()
    expect take_release(release("x.job")) == ["old/logo.tif=old", "x.job={lists_logo}"]
  })
}

test "a path, a checksum, or a folder with no manifest needs no question" {
  with_empty_drop(() => {
    put("acme/old/old.job", lists_logo)
    put("acme/old/logo.tif", "old")
    put("acme/Links/photo.tif", "photo")
    put("acme/a.job", "artwork old/logo.tif\nend")
    put("acme/b.job", "artwork logo.tif sha256={samples.read_text("", "old").sha256}\nend")
    put("acme/c.job", "artwork photo.tif\nend")
    run_once()
    expect listing("ready").size == 4 and all_notes() == ""
  })
}
