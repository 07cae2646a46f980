import system { FakeDisk }
import tasks
import ./samples { open_shop, quiet }

with Fs, Disk, FileInfo, FileControl = FakeDisk.new()

type Scene { customer: Customer, shop: Shop }

fn put(path: Str, text: Str) { Fs.write_file("drop/acme/{path}", text) }

// Returns acme's folder once its job has settled, apart from a cover that has yet to be read.
fn nearly_settled() -> Scene {
  put("a.job", "font font\nartwork cover\nend")
  put("font", "brand")
  var scene = Scene { customer: Customer.new("drop", "acme", quiet), shop: open_shop() }
  scene.look()
  put("cover", "cover")
  scene.look()
  expect scene.note().contains("cover hasn't been quiet") and not scene.note().contains("font")
  scene
}

// Looks once, and then lets the quiet time pass.
fn Scene.look(edit self) {
  @customer.look(io.Folder.open_to_read("drop"), edit @shop)
  _ = tasks.sleep(quiet)
}

fn Scene.note(self) -> Text { @customer.notes.values().join("") }

fn Scene.has_released_nothing(self) -> Bool {
  @shop.folder.list_names("ready").is_empty() and releases.staged(@shop).is_empty()
}

fn Scene.released_font(self) -> Text {
  @shop.folder.read_text("ready/{name_for("acme/a.job")}-r1/files/font")
}

test "a file that's opened for writing after it has settled isn't released" {
  var scene = nearly_settled()
  writer = io.open_to_write("drop/acme/font")
  scene.look()
  expect scene.has_released_nothing() and scene.note().contains(notes.changed_while_copied)
  scene.look()
  expect scene.has_released_nothing() and scene.note().contains("font is still open for writing")

  writer.close()
  for _ in 0..2 { scene.look() }
  expect scene.released_font() == "brand" and scene.note() == ""
}

test "a spare copy that's opened for writing after it has settled holds its job up" {
  put("spare/font", "brand")
  var scene = nearly_settled()
  writer = io.open_to_write("drop/acme/spare/font")
  for _ in 0..2 { scene.look() }
  expect scene.has_released_nothing() and scene.note().contains("spare/font is still open")

  writer.close()
  for _ in 0..2 { scene.look() }
  expect scene.released_font() == "brand" and scene.note() == ""
}

// A share's cache, or a write through a memory map, can leave the stamp as it was.
test "bytes that change behind an unchanged stamp are examined again before they're released" {
  var scene = nearly_settled()
  stamp = copy scene.customer.survey.entries["font"].stamp
  Fs.files["drop/acme/font"] = copy "BRAND".bytes
  scene.look()
  expect scene.customer.survey.entries["font"].stamp == stamp
  expect scene.has_released_nothing() and scene.note().contains(notes.changed_while_copied)

  scene.look()
  expect scene.released_font() == "BRAND" and scene.note() == ""
}
