import system { FakeDisk }
import tasks
import ./answers { Answers }
import ./dossiers { Dossier }
import ./doubts { Doubt }
import ./jobs { Problem }
import ./pictures { Tiff, eps, with_preview }
import ./samples { job, quiet }

with Fs, Disk, FileInfo, FileControl = FakeDisk.new()

fn put(path: Str, text: Str) { Fs.write_file("drop/{path}", text) }

// Looks at acme's job a.job, and then lets the quiet time pass.
fn look(edit survey: Survey) -> List<Problem> {
  customer = io.Folder.open_to_read("drop/acme")
  listing = scan(customer)
  index = Index.new(listing)
  survey.update(listing)
  examine_job(customer, job("a.job"), edit survey, index)
  _ = tasks.sleep(quiet)
  jobs.follow(Dossier {
    job: job("a.job"),
    survey,
    index,
    answers: Answers {},
    released: Map(),
  }).holds.map(hold => hold.problem)
}

// Puts a manifest that needs the font b in acme's folder, and looks once.
fn first_look() -> Survey {
  put("acme/a.job", "font b\nend")
  var survey = Survey.new(quiet, Clock.monotonic())
  expect look(edit survey) == [:flawed("a.job", :unsettled(:changing))]
  survey
}

test "a job is complete once its files have been quiet" {
  var survey = first_look()
  put("acme/fonts/b", "x")
  expect look(edit survey) == [:flawed("fonts/b", :unsettled(:changing))]
  expect look(edit survey) == []
}

test "lists that name each other are each read once" {
  var survey = first_look()
  put("acme/a.job", "file b.list\nend")
  put("acme/b.list", "file a.job\nend")
  _ = look(edit survey)
  expect look(edit survey) == []
}

test "a file waits again if it's rewritten under its old date, or its folder is swapped" {
  // Files that are set up this way have the same dates.
  Fs.files["drop/acme/fonts/b"] = copy "old".bytes
  Fs.files["drop/spare/b"] = copy "new".bytes
  var survey = first_look()
  expect look(edit survey) == []

  if each(true, false) {
    io.open_to_write("drop/acme/fonts/b").write_at(0, "new")
    date = survey.entries["fonts/b"].stamp.modified
    file_details.set_times("drop/acme/fonts/b", date, date)
  } else {
    io.remove_tree("drop/acme/fonts")
    io.rename("drop/spare", "drop/acme/fonts")
  }

  expect look(edit survey) == [:flawed("fonts/b", :unsettled(:changing))]
}

test "a file waits again if it can't be checked for a writer" {
  put("acme/sub/b", "x")
  var survey = first_look()
  expect look(edit survey) == []
  file_details.chmod("drop/acme/sub", 0)
  check_for_writer(io.Folder.open_to_read("drop/acme"), "sub/b", edit survey)
  expect survey.entries["sub/b"].state is :unsettled(:unreadable(_))
}

test "links to another customer's files lead nowhere" {
  put("rival/b", "secret")
  var survey = first_look()
  file_details.make_symlink("../rival", "drop/acme/fonts")
  expect look(edit survey) == [:missing]

  file_details.make_symlink("../rival/b", "drop/acme/b")
  for _ in 0..2 { expect look(edit survey) == [:flawed("b", :symbolic_link)] }

  io.remove("drop/acme/b")
  file_details.make_hard_link("drop/rival/b", "drop/acme/b")
  for _ in 0..2 { expect look(edit survey) == [:flawed("b", :hard_link)] }
  expect survey.entries["b"].state is :unsettled(_)  // It was never read.
}

test "a file that's swapped for a link after the scan isn't read" {
  put("rival/b", "secret")
  put("acme/b", "public")
  customer = io.Folder.open_to_read("drop/acme")
  stamp = copy scan(customer).files["b"]
  io.remove("drop/acme/b")
  file_details.make_hard_link("drop/rival/b", "drop/acme/b")
  expect read_unchanged(customer, "b", stamp, _ => panic("it was read")) fails io.Error {
    reason: :changed,
    ..,
  }
}

test "a file that's written to while it's being read doesn't count as read" {
  put("acme/b", "draft")
  customer = io.Folder.open_to_read("drop/acme")
  stamp = copy scan(customer).files["b"]
  _ = tasks.sleep(quiet)
  writer = io.open_to_write("drop/acme/b")
  expect read_unchanged(customer, "b", stamp, _ => writer.write_at(0, "final")) fails io.Error {
    reason: :changed,
    ..,
  }
}

test "a stalled copy waits while it's open, and for the quiet time after that" {
  put("acme/b", "x")
  writer = io.open_to_write("drop/acme/b")
  var survey = first_look()
  for _ in 0..3 {
    expect look(edit survey) == [:flawed("b", :unsettled(:open_for_writing))]
  }

  writer.close()
  expect look(edit survey) == [:flawed("b", :unsettled(:changing))]
  expect look(edit survey) == []
}

test "what can't be read holds the job up, and is tried again" {
  put("acme/sub/b", "x")
  file_details.chmod("drop/acme/sub/b", 0)
  var survey = first_look()
  expect look(edit survey) == [:flawed("sub/b", :unsettled(:unreadable("access is denied")))]

  file_details.chmod("drop/acme/sub/b", 0o644)
  file_details.chmod("drop/acme/sub", 0)
  expect look(edit survey) == [:blocked(:unreadable_folder("sub"))]

  file_details.chmod("drop/acme/sub", 0o755)
  _ = look(edit survey)
  expect look(edit survey) == []
}

fn doubt_about(name: Str, bytes: [u8]) -> Doubt? {
  Fs.write_file("drop/acme/{name}", bytes)
  customer = io.Folder.open_to_read("drop/acme")
  read_contents(customer, name, scan(customer).files[name]).doubt
}

// A file can't be told for a picture with less than its signature.
fn expect_doubt_at_every_cut(name: Str, whole: [u8], signature_size: Size) {
  expect doubt_about(name, whole) is none
  for size in signature_size..whole.size { expect doubt_about(name, whole[..size]) == :cut_short }
}

test "a TIFF of any layout is in doubt exactly when it stops early" (layout: Tiff) {
  set_time_limit(120s)
  expect_doubt_at_every_cut("picture", layout.bytes(piece_size: 3), 4)
}

test "an EPS of any kind is in doubt exactly when it stops early" {
  text = eps(20, each("\n", "\r", "\r\n"), each("%%EOF", "%AI9_PrivateDataEnd"))
  if each(true, false) {
    expect_doubt_at_every_cut("picture", text, "%!PS-Adobe-3.0 EPSF".size)
    expect_doubt_at_every_cut("picture.EPS", text, "%!".size)
  } else {
    previewed = with_preview(text, each("", "metafile"), each("", "tiff"), each(true, false))
    expect_doubt_at_every_cut("picture", previewed, 4)
  }
}
