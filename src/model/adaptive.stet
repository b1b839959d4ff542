// The arithmetic of an adaptive model, in which each slot has its own scale and rate.
part of logistic

// A slot's input is the sum of the values of its features, added in order.
spec fn input_in(slot: Int, features: [Feature], slots: SlotCount) -> F64 {
  claim result == 0.0 or any feature in features { slot_of(feature.name, slots) == slot }

  last = features.last() else return 0.0
  input = input_in(slot, features[..features.size - 1], slots)
  if slot_of(last.name, slots) == slot { input + last.value } else { input }
}

// The features' slots, each just once, in the order that they're first named.
spec fn slots_in(features: [Feature], slots: SlotCount) -> [Int] {
  claim every slot in result { 0 <= slot < slots }

  last = features.last() else return []
  earlier = slots_in(features[..features.size - 1], slots)
  slot = slot_of(last.name, slots)
  if earlier.has(slot) { earlier } else { earlier + [slot] }
}

fn inputs_of(features: [Feature], slots: SlotCount) -> Map<Int, F64> {
  claim result.keys() == slots_in(features, slots)
  claim every _, input in result { input.abs() <= max_weight }
  claim every slot: Int {
    identical(result.get(slot) else 0.0, input_in(slot, features, slots))
  }

  var inputs = Map<Int, F64>()
  for at, feature in features {
    invariant inputs.keys() == slots_in(features[..at], slots)
    invariant every _, input in inputs { input.abs() <= max_weight }
    invariant every slot: Int {
      identical(inputs.get(slot) else 0.0, input_in(slot, features[..at], slots))
    }

    edit input = inputs.get_or_insert(slot_of(feature.name, slots), 0.0)
    input = moved(input, feature.value)
  }

  inputs
}

// This divides, since the reciprocal of a tiny scale would be infinite.
fn scaled(input: F64, scale: F64) -> F64 {
  proved require input != 0.0, input.abs() <= max_weight, 0.0 <= scale <= max_weight
  claim result.abs() <= 1.0

  input / max(scale, input.abs())
}

// The bias, plus the weight times the scaled input for each of the `named` slots, added in order.
spec fn adaptive_margin_of(model: Model, features: [Feature], named: [Int]) -> F64 {
  require every slot in named { 0 <= slot < model.scales.size }

  slot = named.last() else return model.bias
  margin = adaptive_margin_of(model, features, named[..named.size - 1])
  x = input_in(slot, features, model.settings.slots)
  if x == 0.0 {
    margin
  } else {
    margin + model.weights[slot] * (x / max(model.scales[slot], x.abs()))
  }
}

fn Model.adaptive_margin(self, features: [Feature]) -> F64 {
  proved require @settings.method is :adaptive
  spec named = slots_in(features, @settings.slots)
  claim identical(result, adaptive_margin_of(self, features, named))

  var margin = @bias
  spec var done = 0
  for slot, input in inputs_of(features, @settings.slots) {
    invariant identical(margin, adaptive_margin_of(self, features, named[..done]))

    if input != 0.0 { margin += @weights[slot] * scaled(input, @scales[slot]) }
    spec done += 1
  }

  margin
}

fn adapt(edit weight: F64, edit sum: F64, rate: Rate, gradient: F64) {
  proved require weight.abs() <= max_weight, 0.0 <= sum <= max_weight, gradient.abs() <= 2.0
  claim weight.abs() <= max_weight and 0.0 <= sum <= max_weight
  claim identical(sum, old sum + gradient * gradient)
  claim identical(weight, old weight + rate * gradient / (1.0 + sum).sqrt())

  sum = moved(sum, gradient * gradient)
  weight = moved(weight, rate * gradient / (1.0 + sum).sqrt())
}

// A slot's weight, scale and sum.
spec fn Model.slot_at(self, slot: Int) -> (F64, F64, F64) {
  require 0 <= slot < @scales.size

  (@weights[slot], @scales[slot], @sums[slot])
}

// What those become, when the slot learns from an event with these features and this error.
spec fn adaptive_slot_after(
  model: Model,
  slot: Int,
  features: [Feature],
  error: F64,
) -> (F64, F64, F64) {
  require 0 <= slot < model.scales.size

  (w, s, g) = model.slot_at(slot)
  x = input_in(slot, features, model.settings.slots)
  if x == 0.0 { return (w, s, g) }
  d = error * (x / max(s, x.abs()))
  (w + model.settings.rate * d / (1.0 + (g + d * d)).sqrt(), max(s, x.abs()), g + d * d)
}

spec fn is_adapted(model: Model, start: Model, features: [Feature], error: F64) -> Bool {
  identical(model.bias_sum, start.bias_sum + error * error)
    and identical(
      model.bias,
      start.bias + start.settings.rate * error / (1.0 + model.bias_sum).sqrt(),
    )
    and model.scales.size == start.scales.size
    and every slot in 0..start.scales.size {
      identical(model.slot_at(slot), adaptive_slot_after(start, slot, features, error))
    }
}

fn Model.adaptive_step(edit self, features: [Feature], error: F64) {
  proved require @settings.method is :adaptive, error.abs() <= 1.0
  claim is_adapted(self, old self, features, error)
  claim identical((@settings, @event_count, @losses), old (@settings, @event_count, @losses))

  adapt(edit @bias, edit @bias_sum, @settings.rate, error)
  inputs = inputs_of(features, @settings.slots)
  for slot, input in inputs {
    invariant every each in 0..@scales.size {
      identical(
        (@weights[each], @scales[each], @sums[each]),
        if _rest.has(each) {
          (old self).slot_at(each)
        } else {
          adaptive_slot_after(old self, each, features, error)
        },
      )
    }

    if input == 0.0 { continue }
    gradient = error * scaled(input, @scales[slot])
    @scales[slot] = max(@scales[slot], input.abs())
    adapt(edit @weights[slot], edit @sums[slot], @settings.rate, gradient)
  }
}
