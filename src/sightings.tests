// Tries the real main on what it remembers of a job's own files.

import server/scenarios { read_file, write_file }
import ./scene { put, run_once, spring, with_spring }

with scenarios

fn last_sighting() -> Sighting {
  json.decode_saved<Sighting>(read_file("shop/{record_path(spring)}") else "") catch e {
    panic("{e}")
  }
}

test "a look records the manifest and each match below its folder, and no other file" {
  with_spring(has_font: true, () => {
    for path in ["s/old/ART.tif", "s/art.tif.part", "s/unlisted", "s2/art.tif"] {
      put("acme/{path}", "x")
    }

    write_file("shop/{record_path(spring)}", "damaged")
    run_once()
    seen = last_sighting()
    expect seen.files.keys().sorted() == ["s/art.tif", "s/f.job", "s/old/ART.tif"]
    expect seen.files.all((_, file) => file.is_read) and seen.horizon is none
  })
}

test "a job's files are remembered while its manifest is cut short" {
  with_spring(has_font: false, () => {
    run_once()
    before = last_sighting()
    put("acme/s/f.job", "font")
    run_once()
    after = last_sighting()
    expect after.files["s/art.tif"].sha256 == before.files["s/art.tif"].sha256
    expect after.horizon is not none
  })
}
