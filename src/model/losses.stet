// How well a model is doing, going by the score that each event had just before it was learned.
pub module

import bytes { Bytes }

pub type Probability = F64 where 0.0 <= it <= 1.0

// The most is -ln(1e-15), which is about 34.54.
pub type Loss = F64 where 0.0 <= it <= 35.0

const min_probability = 1e-15
const recent_events = 10_000

// Nothing is clamped. Rounding would lose a loss that's added to this much.
const max_total = 1e20

// The loss of giving this score to an event with this label.
fn loss_of(score: Probability, is_positive: Bool) -> Loss {
  given = if is_positive { score } else { 1.0 - score }

  // Negating would turn the loss of a perfect score into -0, which prints with a sign.
  0.0 - max(given, min_probability).ln()
}

fn moved_toward(mean: F64, loss: Loss, window: F64) -> F64 {
  proved require 0.0 <= mean <= max_total, 1.0 <= window <= 10_000.0
  claim 0.0 <= result <= max_total

  change = (loss - mean) / window
  prove -mean <= loss - mean <= 35.0
  prove -mean <= change <= 35.0
  mean + change
}

pub type Losses {
  pub readonly count: Int = 0,
  positive_count: Int = 0,
  total: F64 = 0.0,
  moving_mean: F64 = 0.0,
}
  claim 0 <= @positive_count <= @count
  claim 0.0 <= @total <= max_total and 0.0 <= @moving_mean <= max_total

pub Losses is Bytes, Equal

pub fn Losses.new() -> Losses { Losses {} }

// Whether `losses` is `start` with one more event.
pub spec fn is_measured(losses: Losses, start: Losses, score: F64, is_positive: Bool) -> Bool {
  loss = 0.0 - max(if is_positive { score } else { 1.0 - score }, 1e-15).ln()
  r = start.moving_mean
  losses.count == start.count + 1
    and losses.positive_count == start.positive_count + Int(is_positive)
    and identical(losses.total, start.total + loss)
    and identical(losses.moving_mean, r + (loss - r) / F64(min(losses.count, 10_000)))
}

pub fn Losses.measure(edit self, score: Probability, is_positive: Bool) {
  claim is_measured(self, old self, score, is_positive)

  loss = loss_of(score, is_positive)
  @count += 1
  if is_positive { @positive_count += 1 }
  @total += loss
  @moving_mean = moved_toward(@moving_mean, loss, F64(min(@count, recent_events)))
}

// There's a figure just when something has been measured, and it's finite and not negative.
spec fn is_figure(figure: F64?, count: Int) -> Bool {
  if figure is some(loss) { count > 0 and loss >= 0.0 and loss.is_finite() } else { count == 0 }
}

pub fn Losses.mean(self) -> F64? {
  claim is_figure(result, @count)

  if @count == 0 { return none }
  @total / F64(@count)
}

pub fn Losses.recent(self) -> F64? {
  claim is_figure(result, @count)

  if @count == 0 { return none }
  @moving_mean
}

// The mean loss of always answering the share of the events that were positive.
pub fn Losses.baseline(self) -> F64? {
  claim is_figure(result, @count)

  if @count == 0 { return none }
  share = F64(@positive_count) / F64(@count)
  share * loss_of(share, true) + (1.0 - share) * loss_of(share, false)
}
