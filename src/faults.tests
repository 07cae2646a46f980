// Tries the real main against crashes, a failing disk, and customers who act at the worst moment.

import file_details
import io
import server/scenarios { power_loss, run_command }
import ./scene {
  at_each_file_operation, flyer, listing, on_machine, once, put, take_release, with_flyer,
}

with scenarios

fn flyer_with(cover: Str) -> List<Text> {
  [
    "spring/Brand.otf=brand",
    "spring/art/cover.tif={cover}",
    "spring/flyer.job=font Brand.otf size=5\nartwork cover.tif\nend",
  ]
}

// Empties ready/, as the operator does, and adds each release's name and files to `taken`.
fn take_all(edit taken: List<(Text, List<Text>)>) {
  for name in listing("ready") { taken.push((name, take_release(name))) }
}

test "whatever fails, each revision is released whole, and exactly once" {
  set_time_limit(120s)
  with_flyer(() => {
    var taken = List<(Text, List<Text>)>()
    var expected: List<(Text, List<Text>)> = [("{flyer}-r1", flyer_with("cover"))]
    put("acme/spring/Brand.otf", "brand")
    if each(false, true) {
      expect run_command(once).exit_code == 0
      put("acme/spring/art/cover.tif", "fixed")
      expected.push(("{flyer}-r2-CORRECTION", flyer_with("fixed")))
    }

    _ = simulate(() => run_command(once))
    for _ in 0..2 {
      take_all(edit taken)
      expect run_command(once).exit_code == 0
      power_loss()
    }

    take_all(edit taken)
    expect taken == expected and listing("private/staging").is_empty()
  })
}

type Meddling =
  | truncate_font
  | add_second_cover
  | start_replacement
  | link_to_rival
  | link_folder_to_rival

fn meddle(meddling: Meddling) {
  on_machine(() => match meddling {
    :truncate_font => io.open_to_write("drop/acme/spring/Brand.otf").resize(2)
    :add_second_cover => io.save("drop/acme/spring/cover.tif", "other")
    :start_replacement => io.save("drop/acme/spring/Brand.otf.part", "b")
    :link_to_rival => {
      io.remove("drop/acme/spring/art/cover.tif")
      file_details.make_hard_link("drop/rival/cover.tif", "drop/acme/spring/art/cover.tif")
    }
    :link_folder_to_rival => {
      io.remove_tree("drop/acme/spring/art")
      file_details.make_symlink("../../rival", "drop/acme/spring/art")
    }
  })
}

// Returns whether the copy in staging has its last file, or has left staging.
fn is_copied() -> Bool {
  not listing("ready").is_empty() or listing("private/staging").any(stage => {
    listing("private/staging/{stage}/files/spring/art").has("cover.tif")
  })
}

test "a job that's spoiled before its copy is complete isn't released" {
  set_time_limit(120s)
  meddling = each(Meddling.all)
  with_flyer(() => {
    put("acme/spring/Brand.otf", "brand")
    put("rival/cover.tif", "rival")
    was_copied = at_each_file_operation(450, 1m, () => {
      has_copy = is_copied()
      meddle(meddling)
      has_copy
    })

    if was_copied == false { expect listing("ready").is_empty() }
    for name in listing("ready") { expect take_release(name) == flyer_with("cover") }
  })
}
