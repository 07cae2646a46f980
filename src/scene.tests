// Helpers for the tests that run the real main on a simulated machine.

import io
import sim
import server/scenarios { main_host, read_file, run_command, write_file }
import ./main
import ./shop { name_for }

pub const folders = "--drop drop --shop shop"
pub const once = "watch {folders} --once"

// The name in the shop of acme's spring/flyer.job.
pub const flyer = name_for("acme/spring/flyer.job")

// The machine starts with that job, which is only waiting for its font.
pub fn with_flyer(scene: fn()) {
  files: [(Str, [u8])] = [
    ("drop/acme/spring/flyer.job", "font Brand.otf size=5\nartwork cover.tif\nend"),
    ("drop/acme/spring/art/cover.tif", "cover"),
  ]
  scenarios.run(main.main, autostart: false, files: files, scene)
}

// The name in the shop of acme's s/f.job.
pub const s_job = "acme_s_f-b9ace3882a8b"

pub const s_manifest = "font ../house/Brand.otf\nartwork art.tif\nend"

// The machine starts with that job, whose artwork is its own, and whose font is shared.
pub fn with_s_job(has_font: Bool, scene: fn()) {
  with_empty_drop(() => {
    put("acme/s/f.job", s_manifest)
    put("acme/s/art.tif", "art")
    if has_font { put("acme/house/Brand.otf", "brand") }
    scene()
  })
}

pub fn with_empty_drop(scene: fn()) { scenarios.run(main.main, autostart: false, scene) }

pub fn run_once() { expect run_command(once).exit_code == 0 }

// Runs once, and has `step_in` act just before one of the run's file operations. The test is
// repeated for each of those, and `limit` has to be more than there are. The pause ends by itself
// after `patience`, in case `step_in` is waiting for the run. Returns none if the run ended first.
pub fn at_each_file_operation<R>(
  limit: Int,
  patience: Duration,
  step_in: concurrent fn() -> R,
) -> R? {
  operation = each(1..=limit)
  (run, result) =
    sim.pause_at_file_operation(operation, patience, () => run_command(once), _ => step_in())
  if operation == limit { expect result is none }  // So no operation was left out.
  expect run.exit_code == 0 and listing("private/staging").is_empty()
  result
}

pub fn run_answer(code: Str) -> Int { run_command("answer --shop shop {code}").exit_code }

pub fn close(name: Str) {
  expect run_command("close --shop shop {name}").exit_code == 0
}

pub fn reopen(name: Str) {
  expect run_command("reopen --shop shop {name}").exit_code == 0
}

pub fn list_jobs() -> Text {
  listed = run_command("jobs --shop shop")
  expect listed.exit_code == 0
  listed.stdout
}

// `manifest` is a path in the drop folder.
pub fn first_release(manifest: Str) -> Text { "{name_for(manifest)}-r1" }

// Returns how a revision's name in ready/ ends.
pub fn revision_label(number: Int) -> Text {
  if number > 1 { "r{number}-CORRECTION" } else { "r{number}" }
}

// Puts a file in the drop folder.
pub fn put(path: Str, contents: [u8]) { write_file("drop/{path}", contents) }

pub fn on_machine<R>(f: fn() -> R fails io.Error) -> R {
  main_host().run_function(() => f() catch e { panic("{e}") })
}

// Returns the names in one of the shop's folders.
pub fn listing(folder: Str) -> List<Text> {
  on_machine(
    () => io.Folder.open_to_read("shop")
        .list_names(folder) catch io.Error { reason: :missing, .. } {
      []
    }
  )
}

pub fn is_on_record(name: Str) -> Bool { listing("private/released").has("{name}.json") }

// Returns every note, one after another.
pub fn all_notes() -> Text {
  listing("waiting")
    .map(name => read_file("shop/waiting/{name}") else panic("it was listed"))
    .join("")
}

// Does what the operator does: takes a release out of ready/. Returns its files, as PATH=CONTENTS.
pub fn take_release(name: Str) -> List<Text> {
  on_machine(() => {
    ready = io.Folder.open_to_edit("shop/ready")
    files = ready.subfolder("{name}/files")
    paths = files.walk(enter: _ => true).filter(entry => entry.stat.kind is :file)
    taken = paths.map(entry => "{entry.name}={files.read_text(entry.name)}")
    ready.remove_tree(name)
    taken
  })
}

// One option of a question in a note.
pub data Offer { code: Text, path: Text }

pub fn offers() -> List<Offer> {
  all_notes().lines().filter_map(line => {
    (code, some(path)) = (try line.strip_prefix("    ")).cut_text("  ") else panic("{line}")
    Offer { code, path }
  })
}

pub fn offered() -> List<Text> { offers().map(offer => copy offer.path) }

pub fn code_for(path: Str) -> Text {
  copy offers().first_where(offer => offer.path == path)?.code else panic("no note offers it")
}

pub fn pick(path: Str) { expect run_answer(code_for(path)) == 0 }
