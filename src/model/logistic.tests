import random
import ./events { Value, parse_labeled, parse_unlabeled }

const usual_decay = 100
const usual = Settings { slots: 1024, rate: 0.5, method: :plain(usual_decay) }

const adaptive = Settings { ..usual, method: :adaptive }

fn trained(settings: Settings, lines: [Text]) -> Model {
  var model = Model.new(settings)
  model.learn_all(lines.map(line => parse_labeled(line)))
  model
}

fn Model.weight_of(self, name: Str) -> F64 { @weights[slot_of(name, @settings.slots)] }

test "a new model has no opinion" { expect Model.new(usual).score(parse_unlabeled("a=5")) == 0.5 }

test "an event moves the bias and its own weights, and no others" {
  model = trained(usual, ["1 a=2 b=-1"])
  expect (model.bias, model.weight_of("a"), model.weight_of("b")) == (0.25, 0.5, -0.25)
  expect model.weights.count(weight => weight != 0.0) == 2
}

test "the values of a repeated name add up" {
  expect trained(usual, ["0 a=1 a=2"]) == trained(usual, ["0 a=3"])
}

test "the rate shrinks with every event, and has halved after three times the decay" {
  var model = Model.new(usual)
  for _ in 0..300 {
    earlier = model.plain_rate(usual_decay)
    model.learn(parse_labeled("1"))
    expect 0.0 < model.plain_rate(usual_decay) < earlier
  }

  expect model.plain_rate(usual_decay) == 0.25
}

test "it learns how often each word is positive" {
  var lines = List<Text>()
  for i in 0..10_000 {
    lines.push("{if i % 10 < 9 { 1 } else { 0 }} winner=1")
    lines.push("{if i % 10 < 2 { 1 } else { 0 }} meeting=1")
  }

  model = trained(Settings { ..usual, rate: 0.1 }, lines)
  expect model.score(parse_unlabeled("winner=1")).is_near(0.9, 0.005)
  expect model.score(parse_unlabeled("meeting=1")).is_near(0.2, 0.005)
}

// The score was worked out separately, in Python. It's above 0.2 because a quarter of the last 500
// meetings happen to be positive. If its bits ever change, old logs replay to other weights.
test "a long, noisy run gives the same bits as it always has" {
  var rng = random.new(7), lines = List<Text>()
  for _ in 0..20_000 {
    (word, chance) = if rng.below(2) == 0 { ("winner", 0.9) } else { ("meeting", 0.2) }
    lines.push("{if rng.float() < chance { 1 } else { 0 }} {word}=1")
  }

  model = trained(Settings { ..usual, rate: 0.1 }, lines)
  expect model.score(parse_unlabeled("meeting=1")) == 0.23815334637896995
}

test "it matches the textbook's dense version" (examples: List<(Bool, [i8; 3])>) {
  var model = Model.new(usual), dense = [0.0; 4]
  for t, (is_positive, values) in examples {
    x = [F64(values[0]) / 128.0, F64(values[1]) / 128.0, F64(values[2]) / 128.0, 1.0]
    label = if is_positive { 1 } else { 0 }
    model.learn(parse_labeled("{label} a={x[0]} b={x[1]} c={x[2]}"))

    odds = (dense[0] * x[0] + dense[1] * x[1] + dense[2] * x[2] + dense[3]).exp()
    for i in 0..4 {
      dense[i] -= 5.0 / F64(100 + t).sqrt() * (odds / (odds + 1.0) - F64(label)) * x[i]
    }
  }

  found = [model.weight_of("a"), model.weight_of("b"), model.weight_of("c"), model.bias]
  for i in 0..4 { expect (found[i] - dense[i]).abs() < 1e-9 }
}

test "how events are batched makes no difference" (first: List<Event>, second: List<Event>) {
  var apart = Model.new(usual), together = Model.new(usual)
  apart.learn_all(first)
  apart.learn_all(second)
  together.learn_all(first + second)
  expect apart == together
}

table Extreme | value: Value {
  highest     | 1e20
  lowest      | -1e20
  tiny        | 5e-324
  zero        | 0.0
}

test "extreme events leave the weights and losses finite, and a score from 0 to 1" (
  examples: List<(Bool, List<(u8, Extreme)>)>,
) {
  method = each(Method.plain(Int.max_value()), Method.adaptive)
  var model = Model.new(Settings { slots: 3, rate: 1000.0, method })
  for (is_positive, pairs) in examples {
    features = pairs.map(((name, extreme)) => Feature { name: [name], value: extreme.value })
    model.learn(Event { is_positive, features })
    expect model.bias.is_finite() and model.weights.all(weight => weight.is_finite())
    expect 0.0 <= model.score(features) <= 1.0
    for loss in [model.losses.mean(), model.losses.recent(), model.losses.baseline()] {
      expect loss is some(figure) and 0.0 <= figure <= 34.54
    }
  }
}

// The prover can't follow numbers this large, or `exp`. No run that a test has time for gets here.
test "the largest weights that a model can have still give a score" {
  weight = each(max_weight, -max_weight)
  (first, second) = (each(Extreme.all), each(Extreme.all))
  var model = Model {
    settings: Settings { ..usual, slots: 1 },
    event_count: 0,
    bias: weight,
    weights: [weight],
  }

  features = List.filled(1000, Feature { name: "a".bytes, value: first.value })
    + List.filled(1000, Feature { name: "b".bytes, value: second.value })
  expect 0.0 <= model.score(features) <= 1.0

  model.learn(Event { is_positive: each(true, false), features })
  expect model.bias == weight and model.weights == [weight]
}

test "learning an event moves its score toward its label" (
  history: List<Event>,
  is_positive: Bool,
  value: i8,
) {
  var model = Model.new(each(usual, adaptive))
  model.learn_all(history)
  features = parse_unlabeled("a={value}")
  earlier = model.score(features)
  model.learn(Event { is_positive, features })
  expect if is_positive {
    model.score(features) >= earlier
  } else {
    model.score(features) <= earlier
  }
}

test "an adaptive slot learns once from the sum of its values, unless that's zero" {
  expect trained(adaptive, ["0 a=1 b=5 a=2 c=0 b=-5"]) == trained(adaptive, ["0 a=3"])
  expect trained(Settings { ..adaptive, slots: 1 }, ["1 a=1e20 b=1e20"]).scales == [2e20]
}

test "a plain model keeps no scales or sums" {
  model = trained(usual, ["1 a=2"])
  expect model.scales.is_empty() and model.sums.is_empty()
}

type Letter = u8 where it < 6

// A value that can be doubled.
type Half = usual(i8) | tiny(i8) | huge(i8) | any_bits(HalfValue)
type HalfValue = F64 where -5e19 <= it <= 5e19

fn Half.value(self) -> F64 {
  match self {
    :usual(n) => F64(n) / 10.0
    :tiny(n) => F64(n) * 5e-324
    :huge(n) => F64(n) / 128.0 * 5e19
    :any_bits(value) => value
  }
}

// Six names have to share three slots.
test "doubling every value in a slot changes no adaptive score" (
  examples: List<(Bool, List<(Letter, Half)>)>,
) {
  doubled_slot = each(0..3)
  var model = Model.new(Settings { ..adaptive, slots: 3 }), other = copy model
  for (is_positive, pairs) in examples {
    features = pairs.map(((name, half)) => Feature { name: [name], value: half.value() })
    doubled = features.map(feature => {
      factor = if slot_of(feature.name, 3) == doubled_slot { 2.0 } else { 1.0 }
      Feature { ..feature, value: feature.value * factor }
    })

    expect model.score(features).bits() == other.score(doubled).bits()
    model.learn(Event { is_positive, features })
    other.learn(Event { is_positive, features: doubled })
    expect model.score(features).bits() == other.score(doubled).bits()
  }
}

// Clicks depend on the ad, and the price is noise.
fn click_log() -> List<Text> {
  var rng = random.new(7), lines = List<Text>()
  for _ in 0..20_000 {
    ad = rng.below(10)
    is_clicked = rng.float() < if ad == 0 { 0.4 } else { 0.02 }
    lines.push("{Int(is_clicked)} ad{ad}=1 price={1 + rng.below(300)}")
  }

  lines
}

test "a raw price spoils a plain model but not an adaptive one, and the losses show it" {
  method = each(Method.plain(1000), Method.adaptive)
  losses = trained(Settings { slots: 1024, rate: 0.1, method }, click_log()).losses
  (some(recent), some(baseline)) = (losses.recent(), losses.baseline()) else panic("it has events")
  expect if method is :adaptive { recent < 0.8 * baseline } else { recent > 4.0 * baseline }
}
