import ./samples { quiet, read_text, scan_at, stamp }

test "a file is quiet once scans have shown it unchanged for the whole time" {
  start = Clock.monotonic()
  var survey = Survey.new(quiet, start)
  survey.update(Scan { ..scan_at(start, [("a", stamp(1))]), ended: start + 5s })
  survey.update(Scan { ..scan_at(start + 34s, [("a", stamp(1))]), ended: start + 40s })
  expect not survey.is_quiet("a")
  survey.update(scan_at(start + 35s, [("a", stamp(1)), ("b", stamp(1))]))
  expect survey.is_quiet("a") and not survey.is_quiet("b") and not survey.is_quiet("c")
}

test "any change starts the wait again, even if the size and the date are the same" {
  start = Clock.monotonic()
  var survey = Survey.new(quiet, start)
  for seconds in [0, 30] {
    survey.update(scan_at(start + 1s * seconds, [("a", stamp(1))]))
  }

  survey.settle("a", read_text("a", "x"))

  changed = each(
    stamp(2),
    Stamp { ..stamp(1), inode: 2 },
    Stamp { ..stamp(1), changed: FileTime.from_seconds(0, 1) },
  )
  survey.update(scan_at(start + 1h, [("a", changed)]))
  expect not survey.is_quiet("a") and survey.entries["a"].state is :unsettled(:changing)
}

test "a file that goes away and comes back, or is disturbed, waits again" {
  start = Clock.monotonic()
  files: List<(Text, Stamp)> = [("a", stamp(1)), ("b", stamp(1))]
  var survey = Survey.new(quiet, start)
  survey.update(scan_at(start, files))
  survey.update(scan_at(start + 10s, files[1..]))
  survey.disturb("b", :open_for_writing, start + 10s)
  survey.update(scan_at(start + 30s, files))
  expect not survey.is_quiet("a") and not survey.is_quiet("b")
}
