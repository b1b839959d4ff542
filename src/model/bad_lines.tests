fn tally_after_bad_lines(take tracker: Tracker, count: Int) -> Tally {
  for _ in 0..count { tracker.note_bad_line() }
  tracker.tally
}

// This is the example in the comment on Tally.
test "a resumed run counts just the new bad line, wherever its input begins" {
  var first_run = Tracker.for_new_input(Tally {})
  first_run.note_event()
  finished = tally_after_bad_lines(first_run, 2)
  expect finished == Tally { total: 2, since_event: 2, leading: 0 }

  killed = tally_after_bad_lines(Tracker.for_new_input(finished), 1)
  expect killed == Tally { total: 3, since_event: 3, leading: 1 }
  expect tally_after_bad_lines(Tracker.resuming(killed, skipped: 0), 2).total == 4
  expect tally_after_bad_lines(Tracker.resuming(killed, skipped: 1), 4).total == 4
}
