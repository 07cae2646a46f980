// Tries the real main on trouble on the shop's side, such as a full disk or a damaged record.

import io
import server/scenarios { main_host, read_file, run_command, start_command, wait, write_file }
import ./scene {
  all_notes, close, code_for, flyer, folders, listing, on_machine, once, put, run_answer, run_once,
  take_release, with_flyer,
}

with scenarios

test "a correction that doesn't fit on the disk still warns against printing the job" {
  with_flyer(() => {
    put("acme/spring/Brand.otf", "brand")
    run_once()
    put("acme/spring/art/cover.tif", "x".repeat(200_000))
    main_host().edit_disk(disk => disk.free_bytes = 100_000)
    expect run_command(once).exit_code == 1
    expect all_notes().contains("Check before you print it.")
  })
}

type Holdup = missing_font | twin_font | cut_manifest | name_taken | damaged_record

test "whatever holds up a correction, its note warns against printing the job" {
  holdup = each(Holdup.all)
  with_flyer(() => {
    put("acme/spring/Brand.otf", "brand")
    run_once()
    put("acme/spring/art/cover.tif", "fixed")
    match holdup {
      :missing_font => on_machine(() => io.remove("drop/acme/spring/Brand.otf"))
      :twin_font => put("acme/spring/old/Brand.otf", "older")
      :cut_manifest => put("acme/spring/flyer.job", "font")
      :name_taken => write_file("shop/ready/{flyer}-r2-CORRECTION/in-the-way", "")
      :damaged_record => write_file("shop/private/released/{listing("private/released")[0]}", "")
    }

    // The second run finds what the first left in staging.
    for _ in 0..2 {
      expect run_command(once).exit_code
        == if holdup is :name_taken | :damaged_record { 1 } else { 0 }
      expect all_notes().contains("Check before you print it.")
    }
  })
}

test "a job that doesn't fit on the disk has a note, and doesn't hold up the next" {
  with_flyer(() => {
    put("acme/big.job", "artwork big.tif\nend")
    put("acme/big.tif", "x".repeat(200_000))
    put("acme/spring/Brand.otf", "brand")
    main_host().edit_disk(disk => disk.free_bytes = 100_000)
    expect run_command(once).exit_code == 1
    expect listing("ready") == ["{flyer}-r1"] and all_notes().contains("The shop's side failed")
  })
}

test "a release that's stuck in staging has a note and is finished, even if its job has gone" {
  with_flyer(() => {
    put("acme/spring/Brand.otf", "brand")
    write_file("shop/ready/{flyer}-r1/in-the-way", "")
    expect run_command(once).exit_code == 1

    on_machine(() => io.remove_tree("drop/acme"))
    expect run_command(once).exit_code == 1
    expect all_notes().contains("The shop's side failed")

    on_machine(() => io.Folder.open_to_edit("shop/ready").remove_tree("{flyer}-r1"))
    run_once()
    expect take_release("{flyer}-r1").has("spring/Brand.otf=brand") and all_notes() == ""
  })
}

test "damaged answers are reported, and aren't written over" {
  with_flyer(() => {
    put("acme/spring/Brand.otf", "brand")
    put("acme/spring/old/Brand.otf", "older")
    run_once()
    write_file("shop/private/answers.json", "damaged")
    expect run_answer(code_for("spring/Brand.otf")) == 1
    expect run_command(once).stderr.contains("answers.json is damaged")
    expect read_file("shop/private/answers.json") == "damaged"
  })
}

table Record | folder: Str                         | says: Str {
  answers    | "private"                           | " private/answers.json is damaged: must"
  closure    | "private/closed"                    | `.json" is damaged: must`
  revision   | "private/released"                  | `.json" is damaged: must`
  history    | "private/history/acme-822b33ad87c1" | `.json" is damaged, so mend it or remove its whole folder: must`
}

test "a note says which record is damaged, and how" {
  record = each(Record.all)
  with_flyer(() => {
    put("acme/spring/Brand.otf", "brand")
    run_once()
    write_file("shop/private/answers.json", "\{}")
    if record is :closure { close(flyer) }
    for name in listing(record.folder).filter(name => name.ends_with(".json")) {
      write_file("shop/{record.folder}/{name}", "\{")
    }

    put("acme/spring/again.job", "font Brand.otf size=5\nartwork cover.tif\nend")
    expect run_command(once).exit_code == 1
    expect all_notes().contains(record.says)
  })
}

test "damaged answers hold every job, and one note says so until they're mended" {
  is_watching = each(false, true)
  with_flyer(() => {
    put("acme/spring/Brand.otf", "brand")
    write_file("shop/private/answers.json", "\{")
    expect run_command(once).exit_code == 1
    note = all_notes()
    expect listing("ready").is_empty() and listing("waiting").size == 1
    expect note.contains("private/answers.json") and note.contains("Every job is held")

    if is_watching {
      on_machine(() => io.remove_tree("shop/waiting"))
      _ = start_command("watch {folders}")
      wait(2m)
      expect listing("ready").is_empty() and all_notes() == note
    }

    on_machine(() => io.remove("shop/private/answers.json"))
    if is_watching { wait(1m) } else { run_once() }
    expect listing("ready") == ["{flyer}-r1"] and listing("waiting").is_empty()
  })
}
