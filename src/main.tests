// Tries the real main on a job's plain course from its note to its release, and on how it starts.

import server/scenarios { CommandResult, read_file, run_command, start_command, wait }
import ./scene { all_notes, flyer, folders, listing, put, run_once, take_release, with_flyer }

with scenarios

test "a job's note says what's holding it up, and goes when nothing is" {
  with_flyer(() => {
    run_once()
    expect listing("waiting") == ["{flyer}.note.txt"]
    expect all_notes() == """
      WAITING: acme/spring/flyer.job

      - The font "Brand.otf", listed in spring/flyer.job, hasn't arrived.

      """

    put("acme/spring/Brand.otf", "bra")
    run_once()
    expect all_notes().contains("spring/Brand.otf has 3 bytes, and should have 5.")

    put("acme/spring/Brand.otf", "brand")
    run_once()
    expect all_notes() == ""
  })
}

test "a complete job is released once, even if it's taken away or sent again" {
  with_flyer(() => {
    put("acme/spring/Brand.otf", "brand")
    put("acme/spring/unlisted.txt", "")
    run_once()
    expect listing("ready") == ["{flyer}-r1"]
    expect take_release("{flyer}-r1") == [
      "spring/Brand.otf=brand",
      "spring/art/cover.tif=cover",
      "spring/flyer.job=font Brand.otf size=5\nartwork cover.tif\nend",
    ]

    put("acme/spring/Brand.otf", "brand")
    run_once()
    expect listing("ready").is_empty() and all_notes() == ""
  })
}

test "a late correction is flagged while it waits, and when it's released" {
  with_flyer(() => {
    put("acme/spring/Brand.otf", "brand")
    run_once()
    put("acme/spring/Brand.otf", "bra")
    run_once()
    expect all_notes().contains("Revision 1 has been released, and its files have changed since.")

    put("acme/spring/Brand.otf", "BRAND")
    run_once()
    expect listing("ready") == ["{flyer}-r1", "{flyer}-r2-CORRECTION"]
    expect read_file("shop/ready/{flyer}-r2-CORRECTION/RELEASE.txt") is some(receipt)
      and receipt.contains("this replaces {flyer}-r1.\n- changed: spring/Brand.otf\n\n")
    expect take_release("{flyer}-r1").has("spring/Brand.otf=brand")
  })
}

test "a listed name that looks temporary isn't met by another file" {
  with_flyer(() => {
    put("acme/spring/flyer.job", "file lid.part\nend")
    put("acme/spring/lid", "something else")
    run_once()
    expect listing("ready").is_empty() and all_notes().contains("has a temporary name")
  })
}

test "a customer's names can't add lines to a note, or share one with another job" {
  with_flyer(() => {
    for path in ["acme/a\nb.job", "acme/a b.job"] { put(path, "font \u{1b}[2J\nend") }
    run_once()
    expect listing("waiting").size == 3 and all_notes().lines().size == 9
    expect not all_notes().has(0x1b)
  })
}

test "folders that can't be used are refused" {
  with_flyer(() => {
    expect run_command("watch --drop nowhere --shop shop")
      == CommandResult { exit_code: 1, stderr: "gatekeeper: \"nowhere\": no such file or folder\n" }
    expect run_command("watch --drop drop --shop drop/shop").exit_code == 2
    expect run_command("watch --drop drop --shop .").exit_code == 2
    expect run_command("watch {folders} --quiet 0s").exit_code == 2
  })
}

test "a second gatekeeper refuses to start" {
  with_flyer(() => {
    _ = start_command("watch {folders}")
    wait(1s)
    second = run_command("watch {folders}")
    expect second.exit_code == 1 and second.stderr.contains("another gatekeeper")
  })
}
