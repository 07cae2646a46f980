// Tries the real main on files and folders where no job can be found.

import file_details
import server/scenarios
import ./scene { all_notes, flyer, listing, on_machine, put, run_once, with_flyer }

with scenarios

test "files that are ahead of their manifest have a note, unless a job uses their folder" {
  with_flyer(() => {
    put("acme/spring/flyer.job", "font ../Fonts/Brand.otf\nend")
    for path in ["Fonts/Brand.otf", "Fonts/Spare.otf", "autumn/a.tif", ".DS_Store"] {
      put("acme/{path}", "x")
    }

    run_once()
    expect listing("waiting").size == 1
    expect all_notes()
      .starts_with("WAITING: acme/autumn/\n\n- Files have arrived here, but no manifest")

    put("acme/autumn/card.job", "artwork a.tif\nend")
    run_once()
    expect all_notes() == "" and listing("ready").size == 2
  })
}

test "no folder is said to lack a manifest while a loose one could mean its files" {
  with_flyer(() => {
    put("acme/card.job", "font Gone.otf\nend")
    put("acme/autumn/a.tif", "x")
    run_once()
    expect listing("waiting").size == 2 and not all_notes().contains("no manifest")
  })
}

test "a manifest that's still arriving, or in the wrong place, has a note too" {
  with_flyer(() => {
    for path in ["acme/card.job.part", "lost.job", "new.tmp/a.job", "readme.txt"] { put(path, "") }
    run_once()
    expect listing("waiting").size == 4
    expect all_notes().contains("The manifest is still arriving as card.job.part.")
    expect all_notes().contains("WAITING: lost.job\n\n- A manifest has to be inside a customer's")
    expect all_notes().contains("WAITING: new.tmp\n\n- A customer's folder can't be a link, or")
  })
}

test "a link to a customer's folder isn't a second customer, and nor is the system's clutter" {
  with_flyer(() => {
    put("acme/spring/Brand.otf", "brand")
    for path in [".trash/a.job", "lost+found/a.job", "acme/.trash/a.job"] { put(path, "") }
    on_machine(() => {
      file_details.chmod("drop/acme/.trash", 0)
      file_details.make_symlink("acme", "drop/rival")
    })

    run_once()
    expect listing("ready") == ["{flyer}-r1"] and listing("waiting").size == 1
    expect all_notes().starts_with("WAITING: rival\n\n- A customer's folder can't be a link")
  })
}

test "a job in a folder that can't be read has a note, until it can be" {
  is_whole_customer = each(true, false)
  folder: Path = if is_whole_customer { "drop/acme" } else { "drop/acme/spring" }
  subject = if is_whole_customer { "acme" } else { "acme/spring/" }
  with_flyer(() => {
    put("acme/spring/Brand.otf", "brand")
    on_machine(() => file_details.chmod(folder, 0))
    run_once()
    expect all_notes().starts_with("WAITING: {subject}\n\n- This folder can't be read")

    on_machine(() => file_details.chmod(folder, 0o755))
    run_once()
    expect listing("ready") == ["{flyer}-r1"] and all_notes() == ""
  })
}
