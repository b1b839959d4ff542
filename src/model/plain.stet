// The arithmetic of a plain model, which has one rate for all of its slots.
part of logistic

// The learning rate for the next event.
pub fn Model.plain_rate(self, decay: Decay) -> F64 {
  claim 0.0 <= result <= 1001.0
  claim identical(result, @settings.rate / (1.0 + F64(@event_count) / F64(decay)).sqrt())

  @settings.rate / (1.0 + F64(@event_count) / F64(decay)).sqrt()
}

// The bias, plus each feature's value times the weight in its slot, added in order.
spec fn plain_margin_of(model: Model, features: [Feature]) -> F64 {
  last = features.last() else return model.bias
  weight = model.weights[slot_of(last.name, model.settings.slots)]
  plain_margin_of(model, features[..features.size - 1]) + weight * last.value
}

fn Model.plain_margin(self, features: [Feature]) -> F64 {
  claim identical(result, plain_margin_of(self, features))

  var margin = @bias
  for at, feature in features {
    invariant identical(margin, plain_margin_of(self, features[..at]))

    margin += @weights[slot_of(feature.name, @settings.slots)] * feature.value
  }

  margin
}

// What a slot's weight becomes, when each feature in that slot adds `step` times its value.
spec fn plain_weight_after(model: Model, slot: Int, features: [Feature], step: F64) -> F64 {
  require 0 <= slot < model.weights.size
  claim identical(result, model.weights[slot])
    or any feature in features { slot_of(feature.name, model.settings.slots) == slot }

  last = features.last() else return model.weights[slot]
  weight = plain_weight_after(model, slot, features[..features.size - 1], step)
  if slot_of(last.name, model.settings.slots) == slot { weight + step * last.value } else { weight }
}

fn Model.plain_step(edit self, features: [Feature], error: F64, decay: Decay) {
  proved require error.abs() <= 1.0
  claim identical(self, Model { ..old self, bias: @bias, weights: @weights })
  claim identical(@bias, old @bias + (old @plain_rate(decay)) * error)
  claim every slot, weight in @weights {
    identical(
      weight,
      plain_weight_after(old self, slot, features, (old @plain_rate(decay)) * error),
    )
  }

  step = @plain_rate(decay) * error
  @bias = moved(@bias, step)
  for at, feature in features {
    invariant every each, weight in @weights {
      identical(weight, plain_weight_after(old self, each, features[..at], step))
    }

    slot = slot_of(feature.name, @settings.slots)
    @weights[slot] = moved(@weights[slot], step * feature.value)
  }
}
