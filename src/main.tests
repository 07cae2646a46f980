// These tests run the real main on a simulated machine.
import server/scenarios { CommandResult, run_command, start_command, wait }
import ./scene { all_notes, folders, listing, put }

with scenarios

// The machine starts with a job that's only waiting for its font.
fn with_flyer(scene: fn()) {
  files: [(Str, [u8])] = [
    ("drop/acme/spring/flyer.job", "font Brand.otf size=5\nartwork cover.tif\nend"),
    ("drop/acme/spring/art/cover.tif", "cover"),
  ]
  scenarios.run(main, autostart: false, files: files, scene)
}

fn run_once() { expect run_command("watch {folders}").exit_code == 0 }

test "a job's note says what's holding it up, and goes when nothing is" {
  with_flyer(() => {
    run_once()
    expect listing("waiting") == ["{shop.name_for("acme/spring/flyer.job")}.note.txt"]
    expect all_notes() == """
      WAITING: acme/spring/flyer.job

      - The font "Brand.otf", listed in spring/flyer.job, hasn't arrived.

      """

    put("acme/spring/Brand.otf", "bra")
    run_once()
    expect all_notes().contains("spring/Brand.otf has 3 bytes, and should have 5.")

    put("acme/spring/Brand.otf", "brand")
    run_once()
    expect all_notes() == ""
  })
}

test "a manifest that's still arriving, or in the wrong place, has a note too" {
  with_flyer(() => {
    for path in ["acme/card.job.part", "lost.job", "new.tmp/a.job", "readme.txt"] { put(path, "") }
    run_once()
    expect listing("waiting").size == 4
    expect all_notes().contains("The manifest is still arriving as card.job.part.")
    expect all_notes().contains("WAITING: lost.job\n\n- A manifest has to be inside a customer's")
    expect all_notes().contains("WAITING: new.tmp\n\n- A customer's folder can't be a link, or")
  })
}

test "a customer's names can't add lines to a note, or share one with another job" {
  with_flyer(() => {
    for path in ["acme/a\nb.job", "acme/a b.job"] { put(path, "font \u{1b}[2J\nend") }
    run_once()
    expect listing("waiting").size == 3 and all_notes().lines().size == 9
    expect not all_notes().has(0x1b)
  })
}

test "folders that can't be used are refused" {
  with_flyer(() => {
    expect run_command("watch --drop nowhere --shop shop")
      == CommandResult { exit_code: 1, stderr: "gatekeeper: \"nowhere\": no such file or folder\n" }
    expect run_command("watch --drop drop --shop drop/shop").exit_code == 2
    expect run_command("watch --drop drop --shop .").exit_code == 2
    expect run_command("watch {folders} --quiet 0s").exit_code == 2
  })
}

test "a second gatekeeper refuses to start" {
  with_flyer(() => {
    _ = start_command("watch {folders}")
    wait(1s)
    second = run_command("watch {folders}")
    expect second.exit_code == 1 and second.stderr.contains("another gatekeeper")
  })
}
