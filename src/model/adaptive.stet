// The arithmetic of an adaptive model, in which each slot has its own scale and rate.
part of logistic

// Each slot's input is the sum of its features' values. The slots are in the order that the
// features first name them.
fn inputs_of(features: [Feature], slots: SlotCount) -> Map<Size, F64> {
  var inputs = Map<Size, F64>()
  for feature in features {
    edit input = inputs.get_or_insert(slot_of(feature.name, slots), 0.0)
    input = moved(input, feature.value)
  }

  inputs
}

// This divides, since the reciprocal of a tiny scale would be infinite.
fn scaled(input: F64, scale: F64) -> F64 { input / max(scale, input.abs()) }

fn Model.adaptive_margin(self, features: [Feature]) -> F64 {
  var margin = @bias
  for slot, input in inputs_of(features, @settings.slots) {
    if input != 0.0 { margin += @weights[slot] * scaled(input, @scales[slot]) }
  }

  margin
}

fn adapt(edit weight: F64, edit sum: F64, rate: Rate, gradient: F64) {
  sum = moved(sum, gradient * gradient)
  weight = moved(weight, rate * gradient / (1.0 + sum).sqrt())
}

fn Model.adaptive_step(edit self, features: [Feature], error: F64) {
  adapt(edit @bias, edit @bias_sum, @settings.rate, error)
  for slot, input in inputs_of(features, @settings.slots) {
    if input == 0.0 { continue }
    gradient = error * scaled(input, @scales[slot])
    @scales[slot] = max(@scales[slot], input.abs())
    adapt(edit @weights[slot], edit @sums[slot], @settings.rate, gradient)
  }
}
