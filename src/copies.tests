// Tries the real main on files that have been sent more than once.

import file_details
import server/scenarios { start_command, wait }
import ./scene {
  all_notes, code_for, folders, listing, on_machine, put, run_answer, run_once, spring,
  take_release, with_empty_drop,
}

with scenarios

fn put_manifest(lines: Str) { put("acme/s/f.job", "{lines}\nend") }

fn put_fonts(paths: [Str], bytes: Str = "brand") {
  for path in paths { put("acme/{path}", bytes) }
}

const cover = "s/cover/Brand.otf"
const text = "s/text/Brand.otf"

// The machine starts with a job that lists Brand.otf, and a copy of that at each of these paths.
fn with_copies(paths: [Str], scene: fn()) {
  with_empty_drop(() => {
    put_manifest("font Brand.otf")
    put_fonts(paths)
    scene()
  })
}

// Returns the paths that the notes offer codes for.
fn offered() -> List<Text> {
  all_notes().lines().filter_map(line => copy try (try line.strip_prefix("    ")).cut_text("  ").1)
}

fn pick(path: Str) { expect run_answer(code_for(path)) == 0 }

test "matches aren't asked about until all have settled" {
  with_copies([cover], () => {
    put_manifest("font Brand.otf\nfont Late.otf")
    _ = start_command("watch {folders}")
    wait(1m)
    put_fonts([text], "another")
    wait(15s)
    expect offered().is_empty() and all_notes().contains("{text} hasn't been quiet")
    wait(30s)
    expect offered() == [cover, text]
  })
}

test "a match that can never be compared is asked about, and not waited for" {
  is_link = each(true, false)
  with_copies([cover, text], () => {
    on_machine(() => if is_link {
      file_details.make_symlink("text/Brand.otf", "drop/acme/s/Brand.otf")
    } else {
      file_details.chmod("drop/acme/s/text/Brand.otf", 0)
    })

    run_once()
    expect listing("ready").is_empty() and offered().size == if is_link { 3 } else { 2 }
    pick(cover)
    run_once()
    expect take_release("{spring}-r1").has("{cover}=brand")
  })
}
