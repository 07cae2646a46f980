import file_details
import io
import server/scenarios {
  becomes_true, consistently, main_host, move_clock, read_file, start_command, wait,
}
import ./scene { all_notes, flyer, folders, listing, on_machine, put, with_flyer }
import ./shop

with scenarios

fn is_released(revision: Str = "r1") -> Bool { listing("ready").has("{flyer}-{revision}") }

test "a job is released when its last file has been quiet for 30 seconds, and no sooner" {
  with_flyer(() => {
    _ = start_command("watch {folders} --poll 1h")
    wait(1m)
    for text in ["b", "br", "bra", "BRAND", "brand"] {
      on_machine(() => io.save("drop/acme/spring/Brand.otf", text))
      move_clock(1h)  // The date has no say in it.
      wait(29s)
      expect not is_released() and all_notes().contains("Brand.otf hasn't been quiet for long")
    }

    wait(3s)
    expect is_released() and all_notes() == ""
  })
}

test "a match that's removed isn't replaced by another until the quiet time has passed" {
  second = each("old/Brand.otf", "Brand.otf.part")
  with_flyer(() => {
    put("acme/spring/Brand.otf", "brand")
    put("acme/spring/{second}", "newer")
    _ = start_command("watch {folders} --poll 1h")
    wait(1m)
    on_machine(() => io.Folder.open_to_edit("drop/acme/spring").remove(second))
    wait(29s)
    expect not is_released() and all_notes().contains("spring/{second} was just removed")
    wait(3s)
    expect is_released() and all_notes() == ""
  })
}

test "a job's note goes as soon as its manifest does" {
  with_flyer(() => {
    _ = start_command("watch {folders} --poll 1h")
    wait(1m)
    on_machine(() => io.remove_tree("drop/acme/spring"))
    wait(2s)
    expect all_notes() == ""
  })
}

test "files that are left when their manifest is misnamed get a note" {
  with_flyer(() => {
    _ = start_command("watch {folders} --poll 1h")
    wait(1m)
    on_machine(() => io.rename("drop/acme/spring/flyer.job", "drop/acme/spring/flyer.job.txt"))
    wait(2s)
    expect all_notes().starts_with("WAITING: acme/spring/\n\n- Files have arrived here, but no")
  })
}

test "a job is found by polling if the system can't watch" {
  with_flyer(() => {
    main_host().edit_disk(disk => disk.max_watches = 0)
    process = start_command("watch {folders}")
    wait(1m)
    put("acme/spring/Brand.otf", "brand")
    wait(45s)
    expect is_released() and process.stderr().count("only polling") == 1
  })
}

test "a restart leaves the notes as they were, and gives a released job none" {
  with_flyer(() => {
    put("acme/spring/Brand.otf", "brand")
    put("acme/card/card.job", "font Gone.otf\nend")
    put("acme/early/a.tif", "x")
    first = start_command("watch {folders}")
    wait(1m)
    notes = all_notes()
    expect is_released() and notes.contains("hasn't arrived") and notes.contains("no manifest")

    first.signal(:term)
    wait(1s)
    second = start_command("watch {folders}")
    expect consistently(1m, () => all_notes() == notes)
    expect listing("ready").size == 1 and second.exit_code() is none
  })
}

test "a new job has a note at once, even just after a start or from a new customer" {
  with_flyer(() => {
    _ = start_command("watch {folders}")
    wait(1s)
    expect all_notes().contains("spring/flyer.job hasn't been quiet for long enough")

    wait(1m)
    put("newcomer/card.job", "font Brand.otf\nend")
    expect becomes_true(12s, () => all_notes().contains("WAITING: newcomer/card.job"))
  })
}

test "it outlasts a drop folder that goes away, and the removal of ready/ and waiting/" {
  with_flyer(() => {
    process = start_command("watch {folders}")
    wait(1m)
    on_machine(() => io.rename("drop", "away"))
    wait(1m)
    expect all_notes().contains("hasn't arrived") and process.stderr().count("can't check") == 1

    on_machine(() => {
      io.rename("away", "drop")
      for folder in ["ready", "waiting"] { io.remove_tree("shop/{folder}") }
    })

    expect becomes_true(15s, () => all_notes().contains("hasn't arrived"))
    put("acme/spring/Brand.otf", "brand")
    expect becomes_true(1m, () => is_released())
  })
}

test "a drop folder that can't be read gets the note that every job is held, until it can be" {
  is_renamed = each(true, false)
  note: Path = "shop/waiting/EVERY-JOB-IS-HELD.note.txt"
  with_flyer(() => {
    _ = start_command("watch {folders}")
    wait(1m)
    before = all_notes()
    on_machine(() => if is_renamed {
      io.rename("drop", "away")
    } else {
      file_details.chmod("drop", 0)
    })

    wait(15s)
    expect all_notes().contains(`the drop folder can't be read ("drop"`)
    expect all_notes().contains(before) and listing("waiting").size == 2

    // It isn't taken down and posted again at each look.
    posted = on_machine(() => io.stat(note))
    wait(1m)
    expect posted is not none and on_machine(() => io.stat(note)) == posted

    on_machine(() => if is_renamed {
      io.rename("away", "drop")
    } else {
      file_details.chmod("drop", 0o755)
    })

    wait(15s)
    expect all_notes() == before
  })
}

test "a release that failed is tried again once there's room" {
  with_flyer(() => {
    put("acme/spring/Brand.otf", "brand")
    put("acme/spring/art/cover.tif", "x".repeat(200_000))
    main_host().edit_disk(disk => disk.free_bytes = 100_000)
    process = start_command("watch {folders}")
    wait(80s)
    expect all_notes().contains("The shop's side failed")
    expect process.stderr().count("can't release") == 1

    main_host().edit_disk(disk => disk.free_bytes = 1_000_000)
    wait(30s)
    expect is_released() and all_notes() == ""
  })
}

table Kept | path: Str {
  answers  | "private/answers.json"
  staging  | "private/staging"
  records  | "private/released"
  choices  | "private/choices"
  seen     | "private/seen"
  closed   | "private/closed"
}

type Harm = junk | no_access

test "whatever in private/ holds a job up, a note names it until it's mended" {
  (kept, harm) = (each(Kept.all), each(Harm.all))
  shop_path: Path = "shop"
  path = shop_path.inside(kept.path) else panic("it's in the shop")
  with_flyer(() => {
    put("acme/card/card.job", "font Gone.otf\nend")
    _ = start_command("watch {folders}")
    wait(1m)
    cards_note = "shop/waiting/{shop.name_for("acme/card/card.job")}.note.txt"
    before = read_file(cards_note)

    on_machine(() => {
      io.remove_tree(path)
      if harm is :junk {
        io.save(path, "junk")
      } else {
        io.make_folders(path)
        file_details.chmod(path, 0)
      }
    })

    put("acme/spring/Brand.otf", "brand")
    wait(2m)
    expect not is_released() and all_notes().contains(kept.path)
    if kept is :answers {
      expect read_file(cards_note) == before and listing("waiting").size == 3
    }

    on_machine(() => {
      io.remove(path)
      if kept is not :answers { io.make_folders(path) }
    })

    wait(2m)
    expect is_released() and all_notes() == before
  })
}
