// Logistic regression, trained by stochastic gradient descent with one step for each event. Each
// kind of model has its arithmetic in a part, and this file has what they share.
//
// Replay repeats this arithmetic, so changing it, or even its order, changes saved models.
pub module

part adaptive, plain

import bytes { Bytes }
import ./events { Event, Feature }
import ./hashing { SlotCount, slot_of }
import ./losses { Losses, Probability }

pub type Rate = F64 where 0.0 < it <= 1000.0
pub type Decay = Int where it >= 1

// No weight is ever clamped. A change is so much smaller than this that rounding would lose it, so
// no number of events can carry a weight past here.
const max_weight = 1e45

// A plain model has one rate, which decays. In an adaptive one, each slot has its own scale and
// rate.
pub type Method = plain(decay: Decay) | adaptive

// These are fixed when a model is made.
pub data Settings { slots: SlotCount, rate: Rate, method: Method }

pub Settings is Bytes {
  version = 2

  fn upgrade(take old: SettingsV1) -> Settings {
    Settings { slots: old.slots, rate: old.rate, method: :plain(old.decay) }
  }
}

// The settings as they were saved when every model was plain.
data SettingsV1 { slots: SlotCount, rate: Rate, decay: Decay }

pub SettingsV1 is Bytes

// A plain model has no scales or sums, and takes no memory for them.
fn Settings.adaptive_slots(self) -> Size {
  if @method is :adaptive { @slots } else { 0 }
}

pub type Model {
  pub readonly settings: Settings,
  pub readonly event_count: Int,
  pub readonly bias: F64,
  pub readonly weights: List<F64>,
  pub readonly losses: Losses = Losses.new(),
  pub readonly scales: List<F64> = [],  // the largest input that each slot has learned from
  pub readonly sums: List<F64> = [],    // the sum of the squares of each slot's gradients
  pub readonly bias_sum: F64 = 0.0,
}
  claim @weights.size == @settings.slots and @event_count >= 0
  claim @bias.abs() <= max_weight and every weight in @weights { weight.abs() <= max_weight }
  claim @scales.size == @settings.adaptive_slots() and @sums.size == @scales.size
  claim every scale in @scales { 0.0 <= scale <= max_weight }
  claim 0.0 <= @bias_sum <= max_weight and every sum in @sums { 0.0 <= sum <= max_weight }

pub Model is Bytes { is_saved = true }

pub fn Model.new(settings: Settings) -> Model {
  claim identical(result.settings, settings) and result.event_count == 0
  claim result.bias == 0.0 and every weight in result.weights { weight == 0.0 }
  claim result.bias_sum == 0.0 and every sum in result.sums { sum == 0.0 }
  claim every scale in result.scales { scale == 0.0 }
  claim identical(result.losses, Losses.new())

  Model {
    settings,
    event_count: 0,
    bias: 0.0,
    weights: List.filled(settings.slots, 0.0),
    scales: List.filled(settings.adaptive_slots(), 0.0),
    sums: List.filled(settings.adaptive_slots(), 0.0),
  }
}

// The probability that an event with these features is positive.
pub fn Model.score(self, features: [Feature]) -> Probability {
  spec full_margin = match @settings.method {
    :plain(_) => plain_margin_of(self, features)
    :adaptive => adaptive_margin_of(self, features, slots_in(features, @settings.slots))
  }

  claim identical(result, 1.0 / (1.0 + (-full_margin).exp()))

  margin = match @settings.method {
    :plain(_) => @plain_margin(features)
    :adaptive => @adaptive_margin(features)
  }

  1.0 / (1.0 + (-margin).exp())
}

fn moved(weight: F64, change: F64) -> F64 {
  proved require weight.abs() <= max_weight, change.abs() <= 1e24
  claim result.abs() <= max_weight

  weight + change
}

fn Model.learn(edit self, event: Event) {
  // A plain step is the rate times the error, both from before the event. The bias takes all of it.
  spec full_error = (if event.is_positive { 1.0 } else { 0.0 }) - (old @score(event.features))
  claim if @settings.method is :plain(decay) {
    full_step = (old @plain_rate(decay)) * full_error
    identical(@bias, old @bias + full_step) and every slot, weight in @weights {
      identical(weight, plain_weight_after(old self, slot, event.features, full_step))
    }
  }

  claim if @settings.method is :adaptive { is_adapted(self, old self, event.features, full_error) }

  // An event is measured once, by the score that it had before it was learned.
  claim losses.is_measured(@losses, old @losses, old @score(event.features), event.is_positive)

  // An event never disturbs what was learned about names in other slots.
  claim every slot, weight in @weights {
    identical(weight, old @weights[slot])
      or any feature in event.features { slot_of(feature.name, @settings.slots) == slot }
  }

  claim @event_count == old @event_count + 1
  claim identical(@settings, old @settings)

  score = @score(event.features)
  error = (if event.is_positive { 1.0 } else { 0.0 }) - score
  match @settings.method {
    :plain(decay) => @plain_step(event.features, error, decay)
    :adaptive => @adaptive_step(event.features, error)
  }

  @losses.measure(score, event.is_positive)
  @event_count += 1
}

fn Model.with_event(self, event: Event) -> Model {
  var next = copy self
  next.learn(event)
  next
}

// The model that an uninterrupted run leaves, learning one event at a time.
pub spec fn trained_on(model: Model, history: [Event]) -> Model {
  last = history.last() else return model
  trained_on(model, history[..history.size - 1]).with_event(last)
}

pub fn Model.learn_all(edit self, batch: [Event]) {
  claim identical(self, trained_on(old self, batch))
  claim @event_count == old @event_count + batch.size
  claim @losses.count == old @losses.count + batch.size
  claim identical(@settings, old @settings)

  for at, event in batch {
    invariant identical(self, trained_on(old self, batch[..at]))

    @learn(event)
  }
}

pub proof fn batching_is_ignored(model: Model, first: [Event], second: [Event]) {
  claim identical(trained_on(trained_on(model, first), second), trained_on(model, first + second))

  if second.size > 0 { batching_is_ignored(model, first, second[..second.size - 1]) }
}
