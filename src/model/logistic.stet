// Logistic regression, trained by stochastic gradient descent with one step for each event.
//
// Replay repeats this arithmetic, so changing it, or even its order, changes saved models.
pub module

import bytes { Bytes }
import ./events { Event, Feature }
import ./hashing { SlotCount, slot_of }

pub type Rate = F64 where 0.0 < it <= 1000.0
pub type Decay = Int where it >= 1
pub type Probability = F64 where 0.0 <= it <= 1.0

// No weight is ever clamped. A change is so much smaller than this that rounding would lose it, so
// no number of events can carry a weight past here.
const max_weight = 1e45

// These are fixed when a model is made.
pub data Settings { slots: SlotCount, rate: Rate, decay: Decay }

pub type Model {
  pub readonly settings: Settings,
  pub readonly event_count: Int,
  pub readonly bias: F64,
  pub readonly weights: List<F64>,
}
  claim @weights.size == @settings.slots and @event_count >= 0
  claim @bias.abs() <= max_weight and every weight in @weights { weight.abs() <= max_weight }

pub Model is Bytes

pub fn Model.new(settings: Settings) -> Model {
  Model { settings, event_count: 0, bias: 0.0, weights: List.filled(settings.slots, 0.0) }
}

// The learning rate for the next event.
pub fn Model.rate(self) -> F64 {
  claim 0.0 <= result <= 1001.0

  @settings.rate / (1.0 + F64(@event_count) / F64(@settings.decay)).sqrt()
}

// The probability that an event with these features is positive.
pub fn Model.score(self, features: [Feature]) -> Probability {
  var margin = @bias
  for feature in features {
    margin += @weights[slot_of(feature.name, @settings.slots)] * feature.value
  }

  1.0 / (1.0 + (-margin).exp())
}

fn moved(weight: F64, change: F64) -> F64 {
  proved require weight.abs() <= max_weight, change.abs() <= 1e24
  claim result.abs() <= max_weight

  weight + change
}

fn Model.learn(edit self, event: Event) {
  claim @event_count == old @event_count + 1
  claim identical(@settings, old @settings)

  target = if event.is_positive { 1.0 } else { 0.0 }
  step = @rate() * (target - @score(event.features))
  @bias = moved(@bias, step)
  for feature in event.features {
    slot = slot_of(feature.name, @settings.slots)
    @weights[slot] = moved(@weights[slot], step * feature.value)
  }

  @event_count += 1
}

fn Model.with_event(self, event: Event) -> Model {
  var next = copy self
  next.learn(event)
  next
}

// The model that an uninterrupted run leaves, learning one event at a time.
pub spec fn trained_on(model: Model, history: [Event]) -> Model {
  last = history.last() else return model
  trained_on(model, history[..history.size - 1]).with_event(last)
}

pub fn Model.learn_all(edit self, batch: [Event]) {
  claim identical(self, trained_on(old self, batch))
  claim @event_count == old @event_count + batch.size
  claim identical(@settings, old @settings)

  for at, event in batch {
    invariant identical(self, trained_on(old self, batch[..at]))

    @learn(event)
  }
}

pub proof fn batching_is_ignored(model: Model, first: [Event], second: [Event]) {
  claim identical(trained_on(trained_on(model, first), second), trained_on(model, first + second))

  if second.size > 0 { batching_is_ignored(model, first, second[..second.size - 1]) }
}
