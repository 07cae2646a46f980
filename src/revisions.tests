const job = "acme/a.job"

fn files(pairs: [(Text, Text)]) -> Map<Text, Checksum> { Map.of_pairs(pairs) }

test "the same files in another order aren't a new revision" {
  first = next(none, job, files([("a", "1"), ("b", "2")]))
  expect first?.number == 1 and next(first, job, files([("b", "2"), ("a", "1")])) is none
}

test "going back to earlier contents is a correction too" {
  second = next(next(none, job, files([("a", "1")])), job, files([("a", "2")]))
  expect next(second, job, files([("a", "1")]))?.number == 3
}

test "a correction is flagged, with what it changes" {
  before = Revision { number: 1, files: files([("a", "1"), ("b", "2"), ("c", "3")]) }
  after = Revision { number: 2, files: files([("a", "1"), ("b", "9"), ("d", "3")]) }
  expect differences(before, after) == [("b", :changed), ("d", :added), ("c", :removed)]
  expect folder_name("job", 1) == "job-r1" and folder_name("job", 2) == "job-r2-CORRECTION"
}

test "a record whose number is damaged is a failure, and not a panic that stops every job" {
  expect next(Revision { number: Int.max_value(), files: files([]) }, job, files([
    ("a", "1"),
  ])) fails _
}
