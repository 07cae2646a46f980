import system { FakeDisk }
import ./samples { open_shop }

with Fs, Disk, FileInfo, FileControl = FakeDisk.new()

fn first() -> Revision { Revision { number: 1, files: Map.of_pairs([("a", "1")]) } }

fn build(shop: Shop) { begin(shop, "job", 1).save("a", "whole") }

test "a committed revision is in ready, and is remembered after it's taken away" {
  shop = open_shop()
  build(shop)
  expect latest(shop, "job") is none and shop.folder.list_names("ready").is_empty()
  commit(shop, "job", first())
  expect shop.folder.read_text("ready/job-r1/a") == "whole" and staged(shop).is_empty()

  shop.folder.remove_tree("ready")
  expect latest(shop, "job") == first()
}

test "what wasn't committed is thrown away" {
  shop = open_shop()
  build(shop)
  recover(shop, "job")
  expect staged(shop).is_empty() and shop.folder.list_names("ready").is_empty()
}

test "nothing in ready is replaced, and the job's next revision waits its turn" {
  shop = open_shop()
  shop.folder.make_folders("ready/job-r1")
  build(shop)
  expect commit(shop, "job", first()) fails io.Error { reason: :exists, .. }
  expect begin(shop, "job", 2) fails io.Error { reason: :exists, .. }

  shop.folder.remove("ready/job-r1")
  recover(shop, "job")
  expect shop.folder.read_text("ready/job-r1/a") == "whole"
}

test "a damaged record isn't taken for a job that was never released" {
  shop = open_shop()
  shop.folder.save(record_path("job"), each("", "\{}"))
  expect latest(shop, "job") fails _
}
