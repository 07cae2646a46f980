// Tries the real main on fonts that were passed over, and then come back some other way.

import io
import server/scenarios { remove_file, start_command, wait, write_file }
import ./samples { checksum }
import ./scene {
  all_notes, code_for, first_release, folders, listing, offered, offers, on_machine, pick, put,
  revision_label, run_answer, run_once, s_job, take_release, with_empty_drop,
}

with scenarios

fn put_list(path: Str, lines: Str) { put("acme/{path}", "{lines}\nend") }

fn remove_folder(path: Str) {
  on_machine(() => io.Folder.open_to_edit("drop/acme").remove_tree(path))
}

fn rename(from: Str, to: Str) {
  on_machine(() => io.Folder.open_to_edit("drop/acme").rename(from, to))
}

// Runs once, and returns the paths that are offered in place of a release.
fn run_to_question() -> List<Text> {
  run_once()
  expect listing("ready").is_empty()
  offered()
}

// Runs once, and takes away the release that's due. Returns its fonts and pictures.
fn run_to_release(revision: Str) -> List<Text> {
  run_once()
  expect listing("ready") == ["{s_job}-{revision}"] and all_notes() == ""
  take_release("{s_job}-{revision}")
    .filter(file => file.contains(".otf=") or file.contains(".tif="))
}

const old_font = "s/text/old/B.otf"
const new_font = "s/text/new/B.otf"

// The machine starts with a job that's waiting for a.txt, and for a choice between its list's
// fonts.
fn with_list(scene: fn()) {
  with_empty_drop(() => {
    put_list("s/f.job", "file fonts.list\nartwork a.txt")
    put_list("s/text/fonts.list", "font B.otf")
    put("acme/{old_font}", "older")
    put("acme/{new_font}", "brand")
    run_once()
    scene()
  })
}

test "a font stays passed over when its list is copied, even if the record is an AnswersV1" {
  with_list(() => {
    if each(true, false) {
      pick(new_font)
    } else {
      question = copy code_for(new_font).cut('-').0
      write_file(
        "shop/private/answers.json",
        `{"options":{"Q":1},"last_options":{"Q":2},"verdicts":{"acme/s/f.job//s/text/B.otf":`.replace(
          "Q",
          question,
        ) + `{"s/text/new/B.otf":"picked","s/text/old/B.otf":"passed_over"}}}`,
      )
    }

    remove_folder("s/text/new")
    put("acme/s/a.txt", "a")
    put_list("s/fonts.list", "font B.otf")
    expect run_to_question() == [old_font] and all_notes().contains("you passed it over")
    pick(old_font)
    expect run_to_release("r1") == ["{old_font}=older"]
  })
}

test "a font stays passed over when the copy of its list that was released goes" {
  with_list(() => {
    put_list("s/fonts.list", "font B.otf")
    put("acme/s/a.txt", "a")
    _ = run_to_question()
    pick(new_font)
    expect run_to_release("r1") == ["{new_font}=brand"]

    remove_folder("s/text/new")
    remove_file("drop/acme/s/fonts.list")
    expect run_to_question() == [old_font]
  })
}

// The machine starts with r1 released, and only the font that was passed over left.
fn with_old_font_left(scene: fn()) {
  with_empty_drop(() => {
    put_list("s/f.job", "font B.otf")
    put("acme/s/old/B.otf", "older")
    put("acme/s/new/B.otf", "brand")
    run_once()
    pick("s/new/B.otf")
    expect run_to_release("r1") == ["s/new/B.otf=brand"]
    remove_folder("s/new")
    scene()
  })
}

test "a file that was passed over isn't released until it's picked, even if it's sent again" {
  with_old_font_left(() => {
    for _ in 0..2 { expect run_to_question() == ["s/old/B.otf"] }
    expect all_notes().contains("you passed it over")
    expect all_notes().contains("Revision 1 has been released")

    put("acme/s/old/B.otf", "redone")
    expect run_to_question() == ["s/old/B.otf"]
    pick("s/old/B.otf")
    expect run_to_release("r2-CORRECTION") == ["s/old/B.otf=redone"]
  })
}

test "the file that was picked needs no question when it's sent again" {
  with_old_font_left(() => {
    _ = run_to_question()
    remove_folder("s/old")
    put("acme/s/new/B.otf", "newer")
    expect run_to_release("r2-CORRECTION") == ["s/new/B.otf=newer"]
  })
}

test "a file is passed over for one name in one job, and a checksum that fits outranks that" {
  with_old_font_left(() => {
    _ = run_to_question()
    put_list("s/g.job", "font B.otf")
    put_list("s/f.job", each(copy "font old/B.otf", "font B.otf {checksum("older")}"))
    run_once()
    expect listing("ready") == ["{s_job}-r2-CORRECTION", first_release("acme/s/g.job")]
  })
}

test "a file stays passed over when its path changes case, or its name is listed another way" {
  with_old_font_left(() => {
    _ = run_to_question()
    if each(true, false) {
      remove_file("drop/acme/s/old/B.otf")
      put("acme/s/OLD/b.OTF", each("older", "redone"))
    } else {
      put_list("s/f.job", "file fonts.list")
      put_list("s/fonts.list", "file B.otf size=5")
    }

    expect run_to_question().size == 1 and all_notes().contains("you passed it over")
  })
}

test "a font stays passed over when its folder is copied" {
  with_old_font_left(() => {
    put("acme/s/old copy/B.otf", "older")
    expect run_to_question() == ["s/old copy/B.otf", "s/old/B.otf"]
  })
}

test "a font stays passed over when its folder is renamed, unless a checksum vouches for it" {
  with_old_font_left(() => {
    rename("s/old", "s/archive")
    expect run_to_question() == ["s/archive/B.otf"]
    put_list("s/f.job", "font B.otf {checksum("older")}")
    expect run_to_release("r2-CORRECTION") == ["s/archive/B.otf=older"]
  })
}

test "a font stays passed over when its name is listed in another case" {
  with_old_font_left(() => {
    put_list("s/f.job", "font b.otf")
    expect run_to_question() == ["s/old/B.otf"]
  })
}

test "a font stays passed over when it's listed by a path that could lead to the same place" {
  with_empty_drop(() => {
    put_list("s/f.job", "font B.otf")
    put("acme/s/B.otf", "older")
    put("acme/s/new/B.otf", "brand")
    run_once()
    pick("s/new/B.otf")
    expect run_to_release("r1") == ["s/new/B.otf=brand"]

    remove_folder("s/new")
    put_list("s/d/a.list", "font ../B.otf")
    put_list("s/f.job", each("font ./b.otf", "file d/a.list"))
    expect run_to_question() == ["s/B.otf"] and all_notes().contains("you passed it over")
  })
}

test "a font with another path and other bytes hasn't been passed over" {
  with_old_font_left(() => {
    remove_folder("s/old")
    put("acme/s/third/B.otf", "third")
    expect run_to_release("r2-CORRECTION") == ["s/third/B.otf=third"]
  })
}

test "an answer that still stands comes first, though another has passed its pick over" {
  with_empty_drop(() => {
    put_list("s/f.job", "artwork Logo.tif\nartwork logo.tif")
    put("acme/s/a/logo.tif", "one")
    put("acme/s/b/logo.tif", "two")
    run_once()
    codes = offers().map(offer => copy offer.code)
    for at in each([0, 3], [3, 0]) { expect run_answer(codes[at]) == 0 }
    expect run_to_release("r1") == ["s/a/logo.tif=one", "s/b/logo.tif=two"]
  })
}

test "picking a font doesn't pass over its bytes in a copy" {
  with_empty_drop(() => {
    put_list("s/f.job", "font B.otf")
    for folder in ["cover", "text"] { put("acme/s/{folder}/B.otf", "brand") }
    put("acme/s/old/B.otf", "older")
    run_once()
    pick("s/text/B.otf")
    expect run_to_release("r1") == ["s/text/B.otf=brand"]

    for folder in ["cover", "old"] { remove_folder("s/{folder}") }
    rename("s/text", "s/final")
    expect run_to_release("r2-CORRECTION") == ["s/final/B.otf=brand"]
  })
}

test "a checksum vouches for a passed-over font wherever the job gives it for that name" {
  (line, is_vouched) =
    each(("font B.otf", true), ("font b.OTF", true), ("font text/old/B.otf", false))
  is_copied = each(false, true)
  with_list(() => {
    pick(new_font)
    remove_folder("s/text/new")
    if is_copied { put("acme/s/text/spare/B.otf", "older") }
    put_list("s/f.job", "file fonts.list\n{line} {checksum("older")}")
    if is_vouched {
      expect run_to_release("r1") == ["{old_font}=older"]
    } else {
      expect run_to_question().has(old_font)
    }
  })
}

test "a pick doesn't come back with its list once it has been passed over in the list's copy" {
  with_list(() => {
    pick(old_font)
    put_list("s/fonts.list", "font B.otf")
    expect run_to_question() == [new_font, old_font]
    pick(new_font)

    remove_file("drop/acme/s/fonts.list")
    put("acme/s/a.txt", "a")
    expect run_to_question() == [new_font, old_font]
  })
}

test "an answer about an only match stands while the name is answered for another list" {
  with_list(() => {
    put_list("s/f.job", "file text/fonts.list\nfile cover/fonts.list")
    put_list("s/cover/fonts.list", "font B.otf")
    put("acme/s/cover/B.otf", "older")
    _ = run_to_question()
    code = code_for(new_font)
    expect run_answer(code) == 0 and run_to_question() == ["s/cover/B.otf"]
    pick("s/cover/B.otf")
    expect run_to_release("r1") == ["s/cover/B.otf=older", "{new_font}=brand"]
    expect run_answer(code) == 0 and run_to_question().is_empty() and all_notes() == ""
  })
}

test "a passed-over font that's sent again isn't asked about until one answer will do" {
  with_old_font_left(() => {
    _ = start_command("watch {folders}")
    wait(1m)
    put("acme/s/old/B.otf", "older")
    wait(15s)
    expect all_notes().contains("hasn't been quiet") and not all_notes().contains("QUESTION")
    wait(30s)
    pick("s/old/B.otf")
    wait(15s)
    expect listing("ready") == ["{s_job}-r2-CORRECTION"]
  })
}

test "a question from the build before passing over by bytes can be answered, and passes over paths" {
  with_list(() => {
    question = copy code_for(new_font).cut('-').0
    write_file(
      "shop/private/choices/{s_job}.json",
      `{"by_question":{"Q":{"slot":"acme/s/f.job//s/text/B.otf",`.replace("Q", question)
        + `"paths":["s/text/new/B.otf","s/text/old/B.otf"]}}}`,
    )
    pick(new_font)
    remove_folder("s/text/new")
    put_list("s/f.job", "font b.otf")
    expect run_to_question() == [old_font]
  })
}

// These are in the order that copies are preferred.
table Place | folder: Str {
  a         | "s/text/a"
  b         | "s/text/b"
  c         | "s/text/c"
}

fn Place.path(self) -> Text { "{@folder}/B.otf" }

// The ways that the job can list its font.
table Listing | line: Str {
  plain       | "font B.otf"
  other_case  | "font b.OTF"
  far_list    | "file text/fonts.list"
}

type Design = older | brand | third

// `sent` tells a file from the same bytes sent again.
data Font { design: Design, sent: Int }

// What a question is about.
data Situation { listing: Listing, fonts: Map<Place, Font> }

// A plain model of the rules for passing over. `codes` are from the last note that asked, and
// `asked` is what that was about.
data Model {
  now: Situation = Situation { listing: :plain, fonts: Map() },
  rounds: Int = 0,
  codes: Map<Place, Text> = Map(),
  asked: Situation? = none,
  picks: List<(Situation, Place)> = [],
  passed_places: Set<Place> = Set(),
  passed_designs: Set<Design> = Set(),
  released: Place? = none,
  revisions: Int = 0,
}

type Change = send(Place, Design) | remove(Place) | move(Place, Place) | relist(Listing)

fn Model.apply(edit self, change: Change) {
  match change {
    :send(place, design) => {
      @now.fonts[place] = Font { design, sent: @rounds }
      put("acme/{place.path()}", design.name)
    }
    :remove(place) => {
      _ = @now.fonts.swap_remove(place)
      remove_folder(place.folder)
    }
    :move(from, to) => {
      @now.fonts[to] = @now.fonts.swap_remove(from) else panic("it's there to be moved")
      rename(from.folder, to.folder)
    }
    :relist(way) => @now.listing = way
  }
}

// The operator answers the last question, or changes that answer, unless it has lapsed.
fn Model.answer(edit self, place: Place) {
  if @asked != @now or not @now.fonts.has(place) { return }
  expect run_answer(@codes[place]) == 0
  @picks.push((@now, place))
  @passed_places.extend(@now.fonts.keys())
  @passed_designs.extend(@now.fonts.values().map(font => font.design))
  _ = @passed_places.swap_remove(place)
  _ = @passed_designs.swap_remove(@now.fonts[place].design)
}

fn Model.meant(self) -> Place? {
  usable = Place.all.filter(place => {
    @now.fonts.get(place) is some(font)
      and not @passed_places.has(place)
      and not @passed_designs.has(font.design)
  })

  if @picks.last_where(pick => pick.0 == @now) is some((_, picked)) and usable.has(picked) {
    return picked
  }

  if Set.of(@now.fonts.values().map(font => font.design)).size > 1 { return none }
  usable.first_where(place => @released == place) else usable.first()
}

// The manifest is edited each time, so that a complete job always makes a revision.
fn Model.run(edit self) {
  @rounds += 1
  put_list("s/f.job", "# {@rounds}\n{@now.listing.line}")
  if @meant() is some(place) {
    @revisions += 1
    @released = place
    expect run_to_release(revision_label(@revisions))
      == ["{place.path()}={@now.fonts[place].design.name}"]
  } else {
    expect run_to_question() == @now.fonts.keys().map(place => place.path()).sorted()
    @codes = Map.of(@now.fonts.keys(), place => (place, code_for(place.path())))
    @asked = @now
  }
}

// Returns the changes that would make a difference. Most keep few fonts there, since it's a font's
// last rival going that lets it out.
fn Model.possible_changes(self) -> List<Change> {
  var changes = Listing.all.filter(way => way != @now.listing).map(way => Change.relist(way))
  for place in Place.all {
    changes.push(:send(place, Design.all[(@rounds + Int(place)) % 3]))
    if not @now.fonts.has(place) { continue }
    if @now.fonts.size > 1 { changes.append([:remove(place), :remove(place)]) }
    for to in Place.all.filter(other => not @now.fonts.has(other)) {
      changes.push(:move(place, to))
    }
  }

  changes
}

// The operator answers, the customer makes two changes, and only then does the gatekeeper look.
data Round { answer: Place, changes: [u8; 2] }

test "however fonts are moved, copied and listed, what was passed over waits for the operator" (
  rounds: [Round; 8],
) {
  set_time_limit(120s)
  with_empty_drop(() => {
    put_list("s/text/fonts.list", "font B.otf")
    var model = Model {}
    for change in [Change.send(:a, :older), :send(:b, :brand)] { model.apply(change) }
    model.run()
    for round in rounds {
      model.answer(round.answer)
      for drawn in round.changes {
        possible = model.possible_changes()
        model.apply(possible[drawn % possible.size])
      }

      model.run()
    }
  })
}
