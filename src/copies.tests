// Tries the real main on files that have been sent more than once.

import file_details
import io
import server/scenarios { read_file, remove_file, start_command, wait }
import ./samples { checksum }
import ./scene {
  all_notes, close, folders, list_jobs, listing, offered, on_machine, pick, put, revision_label,
  run_once, s_job, take_release, with_empty_drop,
}

with scenarios

fn put_manifest(lines: Str) { put("acme/s/f.job", "{lines}\nend") }

fn put_fonts(paths: [Str], bytes: Str = "brand") {
  for path in paths { put("acme/{path}", bytes) }
}

const cover = "s/cover/Brand.otf"
const text = "s/text/Brand.otf"

// The machine starts with a job that lists Brand.otf, and a copy of that at each of these paths.
fn with_copies(paths: [Str], scene: fn()) {
  with_empty_drop(() => {
    put_manifest("font Brand.otf")
    put_fonts(paths)
    scene()
  })
}

test "matches aren't asked about until all have settled" {
  with_copies([cover], () => {
    put_manifest("font Brand.otf\nfont Late.otf")
    _ = start_command("watch {folders}")
    wait(1m)
    put_fonts([text], "another")
    wait(15s)
    expect offered().is_empty() and all_notes().contains("{text} hasn't been quiet")
    wait(30s)
    expect offered() == [cover, text]
  })
}

test "a match that can never be compared is asked about, and not waited for" {
  is_link = each(true, false)
  with_copies([cover, text], () => {
    on_machine(() => if is_link {
      file_details.make_symlink("text/Brand.otf", "drop/acme/s/Brand.otf")
    } else {
      file_details.chmod("drop/acme/s/text/Brand.otf", 0)
    })

    run_once()
    expect listing("ready").is_empty() and offered().size == if is_link { 3 } else { 2 }
    pick(cover)
    run_once()
    expect take_release("{s_job}-r1").has("{cover}=brand")
  })
}

// Runs once, and takes away the release that's due. Returns its paths, other than the manifest's.
fn released_as(revision: Str, left_out: [Str] = []) -> List<Text> {
  run_once()
  receipt = read_file("shop/ready/{s_job}-{revision}/RELEASE.txt") else panic("{all_notes()}")
  expect receipt.lines().filter_map(line => line.strip_prefix("COPY LEFT OUT: ")) == left_out
  expect not listing("waiting").has("{s_job}.note.txt")
  paths = take_release("{s_job}-{revision}").map(file => copy file.cut('=').0)
  expect paths.has("s/f.job")
  paths.filter(path => path != "s/f.job").sorted()
}

fn run_without_release() {
  run_once()
  expect listing("ready").is_empty()
}

test "a font that's been sent twice is released once, unless another name needs the other" {
  is_needed = each(false, true)
  with_copies([cover, text], () => {
    if is_needed {
      put_manifest("font Brand.otf\nfont text/Brand.otf")
      expect released_as("r1") == [cover, text]
    } else {
      if each(false, true) { put_manifest("font Brand.otf\nfile BRAND.otf") }
      expect released_as("r1", left_out: [text]) == [cover]
    }

    expect listing("waiting").is_empty()
  })
}

test "the copy with the fewest folders is used, and then the first by bytes" {
  with_copies(["s/a/b/Brand.otf", text, "s/Zed/BRAND.OTF"], () => {
    expect released_as("r1", left_out: ["s/a/b/Brand.otf", text]) == ["s/Zed/BRAND.OTF"]
  })
}

test "a path that isn't UTF-8 goes by its own bytes" {
  latin1 = system.decode_file_name([0xc0, '/', 'a'])
  expect preferred(["é/a", latin1], Map()) == latin1
}

test "the copy that was released is kept when a nearer one arrives" {
  with_copies([text], () => {
    expect released_as("r1") == [text]
    put_fonts(["s/Brand.otf"])
    run_without_release()
    expect listing("waiting").is_empty() and list_jobs() == "{s_job} released 1\n"

    put_manifest("# Again\nfont Brand.otf")
    expect released_as("r2-CORRECTION", left_out: ["s/Brand.otf"]) == [text]
  })
}

test "a spare copy that changes is asked about, and hasn't been passed over" {
  with_copies([cover, text], () => {
    expect released_as("r1", left_out: [text]) == [cover]
    put_fonts([text], "BRAND")
    run_without_release()
    expect offered() == [cover, text] and all_notes().contains("Which is it?")
    expect all_notes().contains("Revision 1 has been released")

    remove_file("drop/acme/{cover}")
    expect released_as("r2-CORRECTION") == [text]
  })
}

test "removing a spare copy makes no correction, and removing the released one does" {
  with_copies(["s/Brand.otf", cover, text, "s/z/Brand.otf"], () => {
    expect released_as("r1", left_out: [cover, text, "s/z/Brand.otf"]) == ["s/Brand.otf"]
    remove_file("drop/acme/{cover}")
    run_without_release()
    remove_file("drop/acme/s/Brand.otf")
    expect released_as("r2-CORRECTION", left_out: ["s/z/Brand.otf"]) == [text]
  })
}

test "no correction is made just because two names have come to prefer the same copy" {
  with_copies([text], () => {
    expect released_as("r1") == [text]
    put_fonts([cover])
    put_manifest("font Brand.otf\nfont cover/Brand.otf")
    expect released_as("r2-CORRECTION") == [cover, text]
    run_without_release()
    put_fonts(["s/Brand.otf"])
    run_without_release()
    expect all_notes() == ""

    remove_file("drop/acme/{text}")
    expect released_as("r3-CORRECTION", left_out: ["s/Brand.otf"]) == [cover]
  })
}

test "all of the matches are offered if any differs" {
  with_copies([cover, text], () => {
    put_fonts(["s/old/Brand.otf"], "older")
    run_without_release()
    expect offered() == [cover, "s/old/Brand.otf", text]
    pick(text)
    expect released_as("r1") == [text]
  })
}

test "copies are held for the wrong size, and asked about once if they look unfinished" {
  with_copies([cover, text], () => {
    put_manifest("font Brand.otf size=9")
    run_without_release()
    expect all_notes().contains("has 5 bytes, and should have 9") and offered().is_empty()

    put_manifest("font Brand.otf")
    put_fonts([cover, text], "")
    run_without_release()
    expect all_notes().contains("looks unfinished") and offered() == [cover]
  })
}

test "a job waits while a spare copy is open for writing" {
  with_copies([cover, text], () => {
    var writer: io.File? = on_machine(() => io.open_to_write("drop/acme/s/text/Brand.otf"))
    _ = start_command("watch {folders}")
    wait(5m)
    expect listing("ready").is_empty() and all_notes().contains("{text} is still open for writing")
    on_machine(() => (writer.take() else panic("it was opened")).close())
    wait(1m)
    expect take_release("{s_job}-r1") == ["{cover}=brand", "s/f.job=font Brand.otf\nend"]
  })
}

test "a moved job with copies is only asked about as a repeat" {
  with_copies([cover, text], () => {
    expect released_as("r1", left_out: [text]) == [cover]
    on_machine(() => io.rename("drop/acme/s", "drop/acme/t"))
    run_without_release()
    expect offered() == ["t/f.job"] and all_notes().contains("{s_job}-r1")
  })
}

test "a copy that was passed over isn't used once the answer has lapsed" {
  with_copies([cover, text], () => {
    put_fonts(["s/old/Brand.otf"], "older")
    run_without_release()
    pick(text)
    remove_file("drop/acme/s/old/Brand.otf")
    expect released_as("r1", left_out: [cover]) == [text]
  })
}

// The other job is never released, since its manifest is empty.
fn give_to_other_job(folder: Str) { put("acme/s/{folder}/other.job", "") }

fn vouched_font() -> Text { "font Brand.otf {checksum("brand")}" }

test "a copy in another job's folder is only used if a checksum vouches for it" {
  with_copies([cover, text], () => {
    for folder in ["cover", "text"] { give_to_other_job(folder) }
    run_without_release()
    expect offered() == [cover, text]

    put_fonts(["s/z/Brand.otf"])
    if each(false, true) {
      put_manifest(vouched_font())
      expect released_as("r1", left_out: [text, "s/z/Brand.otf"]) == [cover]
    } else {
      expect released_as("r1", left_out: [cover, text]) == ["s/z/Brand.otf"]
    }
  })
}

test "a closed job goes on following the copy of a drawing that was released" {
  with_empty_drop(() => {
    put_manifest("artwork logo.svg")
    for package in ["text", "cover"] {
      put("acme/s/{package}/logo.svg", "<svg><image href='photo.tif'/></svg>")
      put("acme/s/{package}/photo.tif", "photo")
      run_once()
    }

    close(s_job)
    run_once()
    expect listing("ready") == ["{s_job}-r1"] and all_notes() == ""
  })
}

test "a spare copy doesn't displace another job's file that was picked and released" {
  (had_rival, spare) = (each(false, true), each("s/Brand.otf", "s/text/more/Brand.otf"))
  with_copies([text], () => {
    give_to_other_job("text")
    if had_rival { put_fonts([spare], "older") }
    run_without_release()
    pick(text)
    expect released_as("r1") == [text]

    put_fonts([spare])
    run_without_release()
    expect offered().is_empty()
    remove_file("drop/acme/{spare}")
    run_without_release()
  })
}

test "a released copy that nobody picked isn't used once its folder is another job's" {
  with_copies([cover, text], () => {
    expect released_as("r1", left_out: [text]) == [cover]
    give_to_other_job("cover")
    expect released_as("r2-CORRECTION", left_out: [cover]) == [text]
  })
}

test "a spare takes the place of a released font that's being asked about, in a correction" {
  with_copies([cover], () => {
    expect released_as("r1") == [cover]
    give_to_other_job("cover")
    run_without_release()
    put_fonts([text])
    expect released_as("r2-CORRECTION", left_out: [cover]) == [text]
  })
}

test "an answer counts again once the spare that made it lapse has gone, in a correction" {
  with_copies([cover, text], () => {
    for folder in ["cover", "text"] { give_to_other_job(folder) }
    run_without_release()
    pick(text)
    put_fonts(["s/z/Brand.otf"])
    put_manifest(vouched_font())
    expect released_as("r1", left_out: [text, "s/z/Brand.otf"]) == [cover]

    remove_file("drop/acme/s/z/Brand.otf")
    expect released_as("r2-CORRECTION") == [text]
  })
}

test "the word on a copy that looks unfinished isn't asked for again when a nearer one arrives" {
  with_copies([], () => {
    put_fonts([text], "%PDF")
    run_without_release()
    pick(text)
    put_fonts(["s/Brand.otf"], "%PDF")
    expect released_as("r1", left_out: ["s/Brand.otf"]) == [text]

    // That word doesn't bring it back once another has been released in its place.
    remove_file("drop/acme/{text}")
    put_manifest("font Brand.otf {checksum("%PDF")}")
    expect released_as("r2-CORRECTION") == ["s/Brand.otf"]
    put_fonts([text], "%PDF")
    run_without_release()
  })
}

test "a checksum on any line vouches for a name's copies, and each line gets the same one" {
  lines = each(
    "font Brand.otf\n{vouched_font()}",
    "{vouched_font()}\nfont Brand.otf",
    copy "font Brand.otf\nfile fonts.list",
  )
  with_copies([cover, text], () => {
    for folder in ["cover", "text"] { give_to_other_job(folder) }
    put_manifest(lines)
    put("acme/s/fonts.list", "{vouched_font()}\nend")
    expect released_as("r1", left_out: [text]).filter(path => path.ends_with(".otf")) == [cover]
    put_fonts(["s/Brand.otf"])
    run_without_release()
    expect offered().is_empty()
  })
}

// These are in the order that copies are preferred, and the first is in another job's folder.
table Place | path: Str {
  rivals    | "s/b/Brand.otf"
  near      | "s/cover/Brand.otf"
  next      | "s/text/Brand.otf"
  deep      | "s/a/a/Brand.otf"
}

// A plain model of the rules for a name's copies, when no question is answered. `released` has the
// fonts of the latest revision, and `is_edited` says that the manifest has changed since then.
data Model {
  fonts: Map<Place, Text> = Map(),
  named_by_path: Place? = none,
  is_vouched: Bool = false,
  edits: Int = 0,
  is_edited: Bool = true,
  released: Map<Place, Text> = Map(),
  revisions: Int = 0,
}

type Change = send_copy(Place) | send_other(Place) | remove(Place) | edit_manifest(Place?, Bool)

fn Model.apply(edit self, change: Change) {
  match change {
    :send_copy(place) | :send_other(place) => {
      @fonts[place] = if change is :send_copy(_) { "brand" } else { "BRAND" }
      put_fonts([place.path], @fonts[place])
    }
    :remove(place) => if @fonts.swap_remove(place) is not none {
      remove_file("drop/acme/{place.path}")
    }
    :edit_manifest(named_by_path, is_vouched) => {
      self = Model { ..self, named_by_path, is_vouched, edits: @edits + 1, is_edited: true }
      bare = if is_vouched { vouched_font() } else { copy "font Brand.otf" }
      by_path = named_by_path.map(place => "font ../{place.path}") else ""
      put_manifest("# {@edits}\n{bare}\n{by_path}")
    }
  }
}

// Returns the fonts that a release would have, if the job is complete.
fn Model.job(self) -> Map<Place, Text>? {
  [bytes] = Set.of(@fonts.values()).keys() else return none
  if @is_vouched and bytes != "brand" { return none }
  usable = Place.all.filter(place => @fonts.has(place) and (@is_vouched or place is not :rivals))
  chosen = usable.first_where(place => @released.has(place)) else try usable.first()
  var used = Map.of_pairs([(chosen, copy bytes)])
  if @named_by_path is some(place) { used[place] = try @fonts.get(place) }
  used
}

fn Model.run(edit self) {
  // A revision is due if the manifest or a released font has changed, whatever the spares have
  // done.
  is_due = @is_edited or @released.any((place, bytes) => @fonts.get(place) != bytes)
  if is_due and @job() is some(used) {
    @revisions += 1
    spares = @fonts.keys().filter(place => not used.has(place)).map(place => place.path).sorted()
    expect released_as(revision_label(@revisions), left_out: spares)
      == used.keys().map(place => copy place.path).sorted()
    @released = used
    @is_edited = false
  }

  run_without_release()
  expect listing("waiting").has("{s_job}.note.txt") == (@job() is none)
}

type Changes = List<Change> where it.size <= 8

test "whatever copies come and go, only a change to what was released makes a revision" (
  changes: Changes,
) {
  set_time_limit(120s)
  with_copies([], () => {
    give_to_other_job("b")
    var model = Model {}
    for change in [Change.send_copy(:deep), :send_copy(:next)] + changes {
      model.apply(change)
      model.run()
    }
  })
}
