// The count of the lines that training has left out. It's kept beside the model and not in it, so
// that such a line has no way to change what's been learned.
pub module

import bytes { Bytes }

// What's saved. --after finds its place by counting events, so the last two fields say how far
// beyond the last event the count has got, and a resumed run doesn't count those lines again.
//
// Which of them applies depends on where the resumed input begins. Say that a new model is given a
// first input, and is then killed partway through a second:
//
//     input   line    total  since_event  leading
//     first   1 a=1   0      0            0
//             bad     1      1            0
//             bad     2      2            0
//     second  bad     3      3            1         It's killed here.
//             bad
//
// - Resumed on the second input, with --after 1, it has no event to skip. One of the bad lines
//   ahead has been counted, which is `leading`. Going by `since_event`, it would miss the last one.
// - Resumed on both inputs joined, with --after 0, it skips an event. Three of the bad lines ahead
//   have been counted, which is `since_event`. Going by `leading`, it would count two of them
//   again.
pub data Tally {
  total: Int = 0,        // over the model's whole life
  since_event: Int = 0,  // those that came after the last event
  leading: Int = 0,      // those of the latest input, if it has had no event yet
}

pub Tally is Bytes

// Keeps the tally during one run.
pub data Tracker {
  tally: Tally,
  already_counted: Int,  // how many of the next bad lines the tally has
  is_leading: Bool,      // whether the input has had no event yet
}

pub fn Tracker.for_new_input(tally: Tally) -> Tracker {
  Tracker { tally: Tally { ..tally, leading: 0 }, already_counted: 0, is_leading: true }
}

// The tracker for the rest of an input whose first `skipped` events have been learned. If there are
// none, some of the bad lines since the last event may belong to the input before it.
pub fn Tracker.resuming(tally: Tally, skipped: Int) -> Tracker {
  is_leading = skipped == 0
  already_counted = if is_leading { tally.leading } else { tally.since_event }
  Tracker { tally, already_counted, is_leading }
}

pub fn Tracker.note_event(edit self) {
  claim @exact() == (old self).exact().after_event()

  self = Tracker { tally: Tally { total: @tally.total }, already_counted: 0, is_leading: false }
}

pub fn Tracker.note_bad_line(edit self) {
  claim @exact() == (old self).exact().after_bad_line()

  if @already_counted > 0 {
    @already_counted -= 1
    return
  }

  @tally.total += 1
  @tally.since_event += 1
  if @is_leading { @tally.leading += 1 }
}

// A Tracker as claims see it, with numbers that can't overflow.
pub spec data ExactTracker {
  total: Int,
  since_event: Int,
  leading: Int,
  already_counted: Int,
  is_leading: Bool,
}

pub spec fn Tracker.exact(self) -> ExactTracker {
  ExactTracker {
    total: @tally.total,
    since_event: @tally.since_event,
    leading: @tally.leading,
    already_counted: @already_counted,
    is_leading: @is_leading,
  }
}

pub spec fn ExactTracker.is_at(self, tally: Tally) -> Bool {
  (@total, @since_event, @leading) == (tally.total, tally.since_event, tally.leading)
}

pub spec fn ExactTracker.after_event(self) -> ExactTracker {
  ExactTracker { total: @total, since_event: 0, leading: 0, already_counted: 0, is_leading: false }
}

pub spec fn ExactTracker.after_bad_line(self) -> ExactTracker {
  if @already_counted > 0 {
    return ExactTracker { ..self, already_counted: @already_counted - 1 }
  }

  leading = @leading + Int(@is_leading)
  ExactTracker { ..self, total: @total + 1, since_event: @since_event + 1, leading }
}
