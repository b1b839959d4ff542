// How well a model is doing, going by the score that each event had just before it was learned.
pub module

import bytes { Bytes }

pub type Probability = F64 where 0.0 <= it <= 1.0

// The most is -ln(1e-15), which is about 34.54.
pub type Loss = F64 where 0.0 <= it <= 35.0

const min_probability = 1e-15
const recent_events = 10_000

// Nothing is clamped. Rounding would lose a loss that's added to this much.
const max_total = 1e20

// The loss of giving this score to an event with this label.
fn loss_of(score: Probability, is_positive: Bool) -> Loss {
  given = if is_positive { score } else { 1.0 - score }

  // Negating would turn the loss of a perfect score into -0, which prints with a sign.
  0.0 - max(given, min_probability).ln()
}

pub type Losses {
  pub readonly count: Int = 0,
  positive_count: Int = 0,
  total: F64 = 0.0,
  moving_mean: F64 = 0.0,
}
  claim 0 <= @positive_count <= @count
  claim 0.0 <= @total <= max_total and 0.0 <= @moving_mean <= max_total

pub Losses is Bytes, Equal

pub fn Losses.new() -> Losses { Losses {} }

pub fn Losses.measure(edit self, score: Probability, is_positive: Bool) {
  loss = loss_of(score, is_positive)
  @count += 1
  if is_positive { @positive_count += 1 }
  @total += loss
  @moving_mean += (loss - @moving_mean) / F64(min(@count, recent_events))
}

pub fn Losses.mean(self) -> F64? {
  if @count == 0 { return none }
  @total / F64(@count)
}

pub fn Losses.recent(self) -> F64? {
  if @count == 0 { return none }
  @moving_mean
}

// The mean loss of always answering the share of the events that were positive.
pub fn Losses.baseline(self) -> F64? {
  if @count == 0 { return none }
  share = F64(@positive_count) / F64(@count)
  share * loss_of(share, true) + (1.0 - share) * loss_of(share, false)
}
