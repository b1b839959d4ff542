// The count of the lines that training has left out. It's kept beside the model and not in it, so
// that such a line has no way to change what's been learned.
pub module

import bytes { Bytes }

// --after finds its place by counting events. The last two fields say how far beyond the last event
// the count has got, so that a resumed run doesn't count those lines again.
pub data Tally {
  total: Int = 0,        // over the model's whole life
  since_event: Int = 0,  // those that came after the last event
  leading: Int = 0,      // those of the latest input, if it has had no event yet
}

pub Tally is Bytes

// Keeps the tally during one run.
pub data Counter {
  tally: Tally,
  repeats: Int,      // how many of the next bad lines are in the tally already
  is_leading: Bool,  // whether the input has had no event yet
}

// A counter as claims see it, with numbers that can't overflow.
pub spec data Count { total: Int, since_event: Int, leading: Int, repeats: Int, is_leading: Bool }

pub spec fn Counter.count(self) -> Count {
  Count {
    total: @tally.total,
    since_event: @tally.since_event,
    leading: @tally.leading,
    repeats: @repeats,
    is_leading: @is_leading,
  }
}

pub spec fn Count.is_at(self, tally: Tally) -> Bool {
  (@total, @since_event, @leading) == (tally.total, tally.since_event, tally.leading)
}

pub spec fn Count.after_event(self) -> Count {
  Count { total: @total, since_event: 0, leading: 0, repeats: 0, is_leading: false }
}

pub spec fn Count.after_bad_line(self) -> Count {
  if @repeats > 0 { return Count { ..self, repeats: @repeats - 1 } }
  leading = @leading + Int(@is_leading)
  Count { ..self, total: @total + 1, since_event: @since_event + 1, leading }
}

pub fn Counter.for_new_input(tally: Tally) -> Counter {
  Counter { tally: Tally { ..tally, leading: 0 }, repeats: 0, is_leading: true }
}

// The counter for the rest of an input whose first `skipped` events have been learned. If there are
// none, some of the bad lines since the last event may belong to the input before it.
pub fn Counter.resuming(tally: Tally, skipped: Int) -> Counter {
  is_leading = skipped == 0
  Counter { tally, repeats: if is_leading { tally.leading } else { tally.since_event }, is_leading }
}

pub fn Counter.note_event(edit self) {
  claim @count() == (old self).count().after_event()

  self = Counter { tally: Tally { total: @tally.total }, repeats: 0, is_leading: false }
}

pub fn Counter.note_bad_line(edit self) {
  claim @count() == (old self).count().after_bad_line()

  if @repeats > 0 {
    @repeats -= 1
    return
  }

  @tally.total += 1
  @tally.since_event += 1
  if @is_leading { @tally.leading += 1 }
}
