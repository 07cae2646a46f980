import system { FakeDisk }
import ./samples { open_shop }

with Fs, Disk, FileInfo, FileControl = FakeDisk.new()

fn revision(number: revisions.Number, folder: Str, art: Str) -> Revision {
  Revision {
    number,
    files: Map.of_pairs([("{folder}/F.job", copy "1"), ("{folder}/art", copy art)]),
  }
}

fn release(shop: Shop, customer: Str, released: Revision) {
  job = Job.of(customer, "s/f.job")
  _ = releases.begin(shop, job.name, released.number)
  releases.commit(shop, job.name, Revision { ..released, subject: job.subject })
}

fn found(shop: Shop, customer: Str, art: Str) -> List<Text> {
  moved = Release.of(Job.of(customer, "t/f.job"), revision(1, "t", art))
  repeated_by(shop, customer, moved).map(earlier => copy earlier.folder)
}

test "a revision is found even after it's replaced, and only for its own customer" {
  shop = open_shop()
  expect found(shop, "a b", "old").is_empty()
  release(shop, "a b", revision(1, "s", "old"))
  release(shop, "a b", revision(2, "s", "new"))
  name = name_for("a b/s/f.job")
  expect found(shop, "a b", "old").first() == "{name}-r1"
  expect found(shop, "a b", "new").first() == "{name}-r2-CORRECTION"
  expect found(shop, "a b", "other").is_empty()
  expect found(shop, each("a-b", "A b", "a"), "new").is_empty()
}

test "a record from the build before closing is read in, and isn't skipped if it's damaged" {
  shop = open_shop()
  customer = each(copy "acme", "é".repeat(70), "_")
  name = name_for("{customer}/s/f.job")
  shop.folder.save("private/released/{name}.json", "")
  expect found(shop, customer, "2") fails _
  expect found(shop, "bolt", "2").is_empty()

  shop.folder.save(
    "private/released/{name}.json",
    `{"number":1,"files":{"S/F.job":"1","S/art":"2"}}`,
  )
  expect found(shop, customer, "2").first() == "{name}-r1"
}

test "a revision that's on record counts before it has been added" {
  shop = open_shop()
  expect found(shop, "acme", "2").is_empty()
  name = name_for("acme/s/f.job")
  _ = releases.begin(shop, name, 1)
  shop.folder.save("private/released/{name}.json", json.encode(revision(1, "s", "2")))
  expect found(shop, "acme", "2") == ["{name}-r1"]
}

test "a damaged history isn't taken for an empty one, and is made again if it's removed" {
  shop = open_shop()
  expect found(shop, "acme", "2").is_empty()
  release(shop, "acme", revision(1, "s", "2"))
  page = copy shop.names_in(folder_of("acme"), ".json")[0]
  shop.folder.save("{folder_of("acme")}/{page}.json", each("", "\{}"))
  expect found(shop, "acme", "2") fails _

  shop.folder.remove_tree(folder_of("acme"))
  expect not found(shop, "acme", "2").is_empty()
}
