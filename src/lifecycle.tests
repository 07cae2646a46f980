// Compares the real main with a plain model of closing and repeats, while three jobs with the same
// manifest change, go, come back, and are closed and reopened.

import server/scenarios { read_file, remove_file, start_command, wait }
import ./scene {
  close, folders, list_jobs, listing, pick, put, reopen, revision_label, run_once, s_manifest,
  take_release, with_empty_drop,
}
import ./shop { name_for }

with scenarios

type Place = s | t | u
type Art = red | blue
type Font = light | bold

type Step =
  | send_art(Place, Art)
  | remove_art(Place)
  | send_font(Font)
  | close(Place)
  | reopen(Place)
  | answer(Place)

type Steps = List<Step> where it.size <= 14

// `releases` has each revision's files, in order.
data Job {
  art: Art? = none,
  is_closed: Bool = false,
  art_at_close: Art? = none,
  is_asking: Bool = false,
  releases: List<(Art, Font)> = [],
}

data Model { font: Font = :light, jobs: List<Job> }

fn name_at(place: Place) -> Text { name_for("acme/{place.name}/f.job") }

fn Model.take_step(edit self, step: Step) {
  match step {
    :send_art(place, art) => {
      put("acme/{place.name}/art.tif", art.name)
      @jobs[Int(place)].art = art
    }
    :remove_art(place) => if @jobs[Int(place)].art.take() is not none {
      remove_file("drop/acme/{place.name}/art.tif")
    }
    :send_font(font) => {
      put("acme/house/Brand.otf", font.name)
      @font = font
    }
    :close(place) => {
      close(name_at(place))
      edit job = @jobs[Int(place)]
      job.is_closed = true
      job.art_at_close = job.art
    }
    :reopen(place) => {
      reopen(name_at(place))
      @jobs[Int(place)].is_closed = false
    }
    :answer(place) => if @jobs[Int(place)].is_asking { pick("{place.name}/f.job") }
  }
}

// Checks the job's note, takes away any release that's due, and returns its line in the listing.
fn Model.check(edit self, place: Place, step: Step) -> Text {
  name = name_at(place)
  note = read_file("shop/waiting/{name}.note.txt") else ""
  released_art = @jobs.flat_map(other => other.releases.map(((art, _)) => art))
  edit job = @jobs[Int(place)]
  is_agreed = job.is_asking and step == :answer(place)
  job.is_asking = false

  var says = ""
  if job.is_closed {
    if job.art is not none and job.art != job.art_at_close { says = "- {place.name}/art.tif" }
  } else if job.art is some(art) {
    if job.releases.is_empty() and released_art.has(art) and not is_agreed {
      job.is_asking = true
      says = "Release it again?"
    } else if job.releases.last() != (art, @font) {
      job.releases.push((art, @font))
      files = take_release("{name}-{revision_label(job.releases.size)}")
      expect files.has("{place.name}/art.tif={art.name}")
        and files.has("house/Brand.otf={@font.name}")
    }
  } else {
    says = "hasn't arrived"
  }

  expect note.contains(says) and note.is_empty() == says.is_empty()
  state = if job.is_closed { "closed" } else if says.is_empty() { "released" } else { "waiting" }
  "{name} {state} {job.releases.size}\n"
}

test "jobs are released, noted and listed as the model says" (steps: Steps, is_watching: Bool) {
  set_time_limit(120s)
  with_empty_drop(() => {
    var model = Model { jobs: Place.all.map(_ => Job {}) }
    for place in Place.all { put("acme/{place.name}/f.job", s_manifest) }
    model.take_step(:send_font(:light))
    if is_watching { _ = start_command("watch {folders}") }
    for step in [Step.send_art(:s, :red)] + steps {
      model.take_step(step)
      if is_watching { wait(45s) } else { run_once() }
      var expected = ""
      for place in Place.all { expected.add(model.check(place, step)) }
      expect listing("ready").is_empty() and list_jobs() == expected
    }
  })
}
