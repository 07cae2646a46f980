// Tries the real main on the record of what each question offers, and on codes that lapse.

import io
import server/scenarios { remove_file, write_file }
import ./scene {
  all_notes, code_for, listing, offered, on_machine, put, revision_label, run_answer, run_once,
  s_job, take_release, with_empty_drop,
}

with scenarios

const lists_logo = "artwork logo.tif\nend"

// Returns the code that picks s/logo.tif over s/old/logo.tif.
fn ask_which_logo() -> Text {
  put("acme/s/f.job", lists_logo)
  for path in ["logo.tif", "old/logo.tif"] { put("acme/s/{path}", path) }
  run_once()
  code_for("s/logo.tif")
}

test "a lapsed code neither picks a file nor passes one over" {
  with_empty_drop(() => {
    expect run_answer(ask_which_logo()) == 0
    lapsed = code_for("s/old/logo.tif")
    (removed, left) = each(("logo.tif", 0), ("old/logo.tif", 1))
    remove_file("drop/acme/s/{removed}")
    run_once()
    expect run_answer(lapsed) == 0
    run_once()
    expect listing("ready").size == left and offered().size == 1 - left
  })
}

test "an answer that's changed while the manifest is being edited passes over the first pick" {
  with_empty_drop(() => {
    expect run_answer(ask_which_logo()) == 0
    older = code_for("s/old/logo.tif")
    put("acme/s/f.job", "artwork")
    run_once()
    expect run_answer(older) == 0

    put("acme/s/f.job", lists_logo)
    remove_file("drop/acme/s/old/logo.tif")
    run_once()
    expect listing("ready").is_empty() and all_notes().contains("you passed it over")
  })
}

test "a code is refused once it has lapsed, even if its note has yet to change" {
  with_empty_drop(() => {
    code = ask_which_logo()
    (note_path, note) = ("shop/waiting/{listing("waiting")[0]}", all_notes())
    put("acme/s/logo.tif", "redone")
    run_once()
    write_file(note_path, note)
    expect run_answer(code) == 1
  })
}

test "a question that the build before passing over asked can be answered, and its answers still count" {
  with_empty_drop(() => {
    code = ask_which_logo()
    on_machine(() => io.remove_tree("shop/private/choices"))
    if each(true, false) {
      expect run_answer(code) == 0
    } else {
      question = code.cut('-').0
      write_file(
        "shop/private/answers.json",
        "\{\"options\":\{\"{question}\":1},\"last_options\":\{\"{question}\":2}}",
      )
    }

    run_once()
    expect take_release("{s_job}-r1").has("s/logo.tif=logo.tif")
  })
}

test "a job's damaged choices are written again, and stop no other job's answer" {
  with_empty_drop(() => {
    code = ask_which_logo()
    for name in listing("private/choices") + ["gone.json"] {
      write_file("shop/private/choices/{name}", "\{")
    }

    expect run_answer(code) == 1
    run_once()
    expect run_answer(code) == 0
  })
}

table Logo | path: Str {
  plain    | "s/logo.tif"
  older    | "s/old/logo.tif"
  odd      | "s/a\tb/logo.tif"
}

// Which version of each logo is there.
type Versions = [Int?; 3]

// A plain model of the rules for one name. `codes` has the last code that a note offered for each
// logo, and the files that its question was about.
data Model {
  versions: Versions = [none; 3],
  sent: Int = 0,
  codes: Map<Logo, (Text, Versions)> = Map(),
  picks: List<(Versions, Logo)> = [],
  passed_over: Set<Logo> = Set(),
  revisions: Int = 0,
  released: Text = "",
}

fn Model.matches(self) -> List<Logo> { Logo.all.filter(logo => @versions[Int(logo)] is not none) }

fn Model.pick_among(self, versions: Versions) -> Logo? {
  @picks.last_where(pick => pick.0 == versions)?.1
}

fn Model.meant(self) -> Logo? {
  logo = if @matches() is [only] { only } else { try @pick_among(@versions) }
  if @passed_over.has(logo) { none } else { logo }
}

fn Model.send(edit self, logo: Logo) {
  @sent += 1
  @versions[Int(logo)] = @sent
  put("acme/{logo.path}", "{@sent}")
}

fn Model.remove(edit self, logo: Logo) {
  if @versions[Int(logo)].take() is not none { remove_file("drop/acme/{logo.path}") }
}

// The code may have lapsed, and then it changes nothing that's been passed over.
fn Model.answer(edit self, logo: Logo) {
  (code, about) = copy @codes.get(logo) else return
  is_accepted = (about == @versions and @meant() is none) or @pick_among(about) is not none
  expect run_answer(code) == if is_accepted { 0 } else { 1 }
  if not is_accepted { return }

  @picks.push((about, logo))
  if about == @versions {
    @passed_over.extend(@matches())
    _ = @passed_over.swap_remove(logo)
  }
}

fn Model.run(edit self) {
  run_once()
  if @meant() is some(logo) {
    expect all_notes() == ""
    file = "{logo.path}={@versions[Int(logo)] else 0}"
    if file != @released {
      @revisions += 1
      @released = file
      expect take_release("{s_job}-{revision_label(@revisions)}").has(@released)
    }
  }

  expect listing("ready").is_empty()
  if @meant() is none {
    expect offered().size == @matches().size
    for logo in @matches() {
      @codes[logo] = (code_for(logo.path.replace("\t", "\u{fffd}")), @versions)
    }
  }
}

type Change = send(Logo) | remove(Logo)

// The operator answers, the customer makes a change, and only then does the gatekeeper look.
data Round { answers: Picks, change: Change? }

type Picks = List<Logo> where it.size <= 2
type Rounds = List<Round> where it.size <= 8

test "whatever comes and goes, a match is used exactly when it's meant and not passed over" (
  rounds: Rounds,
) {
  set_time_limit(120s)
  with_empty_drop(() => {
    var model = Model {}
    put("acme/s/f.job", lists_logo)
    for logo in [Logo.plain, :older] { model.send(logo) }
    model.run()
    for round in rounds {
      for logo in round.answers { model.answer(logo) }
      match round.change {
        some(:send(logo)) => model.send(logo)
        some(:remove(logo)) => model.remove(logo)
        none => {}
      }

      model.run()
    }
  })
}
