// Lemmas for the claims about training.
part of training

// What the line at `at` adds to a run's progress. Without this, `handle_parsed` takes a long
// search.
proof fn one_more_line(start: Progress, parsed: [ParsedLine], at: Int) {
  require 0 <= at < parsed.size, start.to_skip >= 0

  spec earlier = start.after(parsed[..at])
  spec expected = match parsed[at] {
    :good(:learn(_)) if earlier.to_skip > 0 => Progress { ..earlier, to_skip: earlier.to_skip - 1 }
    :good(:learn(event)) => Progress {
      ..earlier,
      model: trained_on(earlier.model, [event]),
      tracker: earlier.tracker.after_event(),
    }
    :left_out(_, _) if earlier.to_skip == 0 => {
      Progress { ..earlier, tracker: earlier.tracker.after_bad_line() }
    }
    else => earlier
  }

  claim identical(start.after(parsed[..at + 1]), expected)
}

proof fn questions_stay(parsed: [ParsedLine], count: Int, skipped: Int, leaves_out_bad: Bool) {
  require 0 <= count <= parsed.size
  claim questions_in(parsed[..count], skipped, leaves_out_bad)
    .is_prefix_of(questions_in(parsed, skipped, leaves_out_bad))

  if count < parsed.size {
    questions_stay(parsed[..parsed.size - 1], count, skipped, leaves_out_bad)
  }
}

proof fn every_question_is_owed(
  parsed: [ParsedLine],
  lines: [Line],
  skipped: Int,
  leaves_out_bad: Bool,
) {
  require are_parses_of(parsed, lines, leaves_out_bad)
  claim if leaves_out_bad {
    questions_in(parsed, skipped, leaves_out_bad).size == question_count(lines)
  }

  if lines.size > 0 {
    every_question_is_owed(
      parsed[..lines.size - 1],
      lines[..lines.size - 1],
      skipped,
      leaves_out_bad,
    )
  }
}

proof fn events_add_up(first: [ParsedLine], second: [ParsedLine]) {
  claim identical(events_in(first + second), events_in(first) + events_in(second))

  if second.size > 0 { events_add_up(first, second[..second.size - 1]) }
}

proof fn groups_add_up(start: Model, first: [ParsedLine], second: [ParsedLine], skipped: Int) {
  require skipped >= 0

  spec left = max(skipped - events_in(first).size, 0)
  claim events_in(first + second).size == events_in(first).size + events_in(second).size
  claim identical(
    model_after(model_after(start, first, skipped), second, left),
    model_after(start, first + second, skipped),
  )

  events_add_up(first, second)
}

proof fn tracking_adds_up(
  start: ExactTracker,
  first: [ParsedLine],
  second: [ParsedLine],
  skipped: Int,
) {
  spec left = max(skipped - events_in(first).size, 0)
  claim tracker_after(tracker_after(start, first, skipped), second, left)
    == tracker_after(start, first + second, skipped)

  if second.size > 0 {
    tracking_adds_up(start, first, second[..second.size - 1], skipped)
    events_add_up(first, second[..second.size - 1])
  }
}

proof fn new_lines_are_counted(
  start: ExactTracker,
  parsed: [ParsedLine],
  lines: [Line],
  leaves_out_bad: Bool,
) {
  require are_parses_of(parsed, lines, leaves_out_bad)

  spec end = tracker_after(start, parsed, 0)
  claim if start.already_counted == 0 {
    end.already_counted == 0 and end.total == start.total + lines.count(line => not is_good(line))
  }

  if lines.size > 0 {
    new_lines_are_counted(start, parsed[..lines.size - 1], lines[..lines.size - 1], leaves_out_bad)
  }
}

// How many lines were left out after the last event.
spec fn trailing(parsed: [ParsedLine]) -> Int {
  claim result >= 0

  last = parsed.last() else return 0
  if last is :good(:learn(_)) { return 0 }
  trailing(parsed[..parsed.size - 1]) + Int(last is :left_out(_, _))
}

proof fn new_input_leaves(start: ExactTracker, parsed: [ParsedLine]) {
  require start.already_counted == 0, start.leading == 0, start.is_leading

  spec end = tracker_after(start, parsed, 0)
  claim end.already_counted == 0 and end.is_leading == events_in(parsed).is_empty()
  claim trailing(parsed) == if end.is_leading { end.leading } else { end.since_event }

  if parsed.size > 0 { new_input_leaves(start, parsed[..parsed.size - 1]) }
}

proof fn already_counted_is_used_up(start: ExactTracker, parsed: [ParsedLine], skipped: Int) {
  spec used = if events_in(parsed).size == skipped { trailing(parsed) } else { 0 }

  require events_in(parsed).size <= skipped, used <= start.already_counted

  claim tracker_after(start, parsed, skipped)
    == ExactTracker { ..start, already_counted: start.already_counted - used }

  if parsed.size > 0 {
    already_counted_is_used_up(start, parsed[..parsed.size - 1], skipped)
  }
}
