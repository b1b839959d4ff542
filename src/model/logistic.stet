// Logistic regression, trained by stochastic gradient descent with one step for each event.
//
// Replay repeats this arithmetic, so changing it, or even its order, changes saved models.
pub module

import bytes { Bytes }
import ./events { Event, Feature }
import ./hashing { SlotCount, slot_of }
import ./losses { Losses, Probability }

pub type Rate = F64 where 0.0 < it <= 1000.0
pub type Decay = Int where it >= 1

// No weight is ever clamped. A change is so much smaller than this that rounding would lose it, so
// no number of events can carry a weight past here.
const max_weight = 1e45

// These are fixed when a model is made.
pub data Settings { slots: SlotCount, rate: Rate, decay: Decay }

pub type Model {
  pub readonly settings: Settings,
  pub readonly event_count: Int,
  pub readonly bias: F64,
  pub readonly weights: List<F64>,
  pub readonly losses: Losses = Losses.new(),
}
  claim @weights.size == @settings.slots and @event_count >= 0
  claim @bias.abs() <= max_weight and every weight in @weights { weight.abs() <= max_weight }

pub Model is Bytes

pub fn Model.new(settings: Settings) -> Model {
  claim identical(result.settings, settings) and result.event_count == 0
  claim result.bias == 0.0 and every weight in result.weights { weight == 0.0 }

  Model { settings, event_count: 0, bias: 0.0, weights: List.filled(settings.slots, 0.0) }
}

// The learning rate for the next event.
pub fn Model.rate(self) -> F64 {
  claim 0.0 <= result <= 1001.0
  claim identical(result, @settings.rate / (1.0 + F64(@event_count) / F64(@settings.decay)).sqrt())

  @settings.rate / (1.0 + F64(@event_count) / F64(@settings.decay)).sqrt()
}

// The bias, plus each feature's value times the weight in its slot, added in order.
spec fn margin_of(model: Model, features: [Feature]) -> F64 {
  last = features.last() else return model.bias
  weight = model.weights[slot_of(last.name, model.settings.slots)]
  margin_of(model, features[..features.size - 1]) + weight * last.value
}

// The probability that an event with these features is positive.
pub fn Model.score(self, features: [Feature]) -> Probability {
  claim identical(result, 1.0 / (1.0 + (-margin_of(self, features)).exp()))

  var margin = @bias
  for at, feature in features {
    invariant identical(margin, margin_of(self, features[..at]))

    margin += @weights[slot_of(feature.name, @settings.slots)] * feature.value
  }

  1.0 / (1.0 + (-margin).exp())
}

fn moved(weight: F64, change: F64) -> F64 {
  proved require weight.abs() <= max_weight, change.abs() <= 1e24
  claim result.abs() <= max_weight

  weight + change
}

// What a slot's weight becomes, when each feature in that slot adds `step` times its value.
spec fn weight_after(model: Model, slot: Int, features: [Feature], step: F64) -> F64 {
  require 0 <= slot < model.weights.size

  last = features.last() else return model.weights[slot]
  weight = weight_after(model, slot, features[..features.size - 1], step)
  if slot_of(last.name, model.settings.slots) == slot { weight + step * last.value } else { weight }
}

fn Model.learn(edit self, event: Event) {
  // The step is the rate times the error, both from before the event. The bias takes all of it.
  spec error = (if event.is_positive { 1.0 } else { 0.0 }) - (old @score(event.features))
  spec full_step = (old @rate()) * error
  claim identical(@bias, old @bias + full_step)
  claim every slot, weight in @weights {
    identical(weight, weight_after(old self, slot, event.features, full_step))
  }

  // An event never disturbs what was learned about names in other slots.
  claim every slot, weight in @weights {
    identical(weight, old @weights[slot])
      or any feature in event.features { slot_of(feature.name, @settings.slots) == slot }
  }

  claim @event_count == old @event_count + 1
  claim identical(@settings, old @settings)

  target = if event.is_positive { 1.0 } else { 0.0 }
  score = @score(event.features)
  step = @rate() * (target - score)
  @bias = moved(@bias, step)
  for at, feature in event.features {
    invariant every each, weight in @weights {
      identical(weight, weight_after(old self, each, event.features[..at], step))
    }

    slot = slot_of(feature.name, @settings.slots)
    @weights[slot] = moved(@weights[slot], step * feature.value)
  }

  @losses.measure(score, event.is_positive)
  @event_count += 1
}

fn Model.with_event(self, event: Event) -> Model {
  var next = copy self
  next.learn(event)
  next
}

// The model that an uninterrupted run leaves, learning one event at a time.
pub spec fn trained_on(model: Model, history: [Event]) -> Model {
  last = history.last() else return model
  trained_on(model, history[..history.size - 1]).with_event(last)
}

pub fn Model.learn_all(edit self, batch: [Event]) {
  claim identical(self, trained_on(old self, batch))
  claim @event_count == old @event_count + batch.size
  claim identical(@settings, old @settings)

  for at, event in batch {
    invariant identical(self, trained_on(old self, batch[..at]))

    @learn(event)
  }
}

pub proof fn batching_is_ignored(model: Model, first: [Event], second: [Event]) {
  claim identical(trained_on(trained_on(model, first), second), trained_on(model, first + second))

  if second.size > 0 { batching_is_ignored(model, first, second[..second.size - 1]) }
}
