// Events, and the lines that they're read from, such as `1 free=2 winner=1`.
pub module

// Without some limit, one event could overflow a weight, and the model would never recover.
pub type Value = F64 where -1e20 <= it <= 1e20

pub data Feature { name: List<u8>, value: Value }
pub data Event { is_positive: Bool, features: List<Feature> }

// What a line asks of a trainer. A question has `?` in place of a label.
pub type Request = learn(Event) | score(List<Feature>) | blank

pub type Problem = bad_label | no_equals_sign | no_name | bad_value

// Fields are counted from 1, and the label is one of them.
pub data BadField { number: Int, text: List<u8>, problem: Problem }

spec fn is_label(field: [u8]) -> Bool { field == ['0'] or field == ['1'] }

spec fn is_feature(field: [u8]) -> Bool {
  field.find('=') is some(at)
    and at > 0
    and field[at + 1..].to_float() is some(value)
    and -1e20 <= value <= 1e20
}

spec fn spells(field: [u8], feature: Feature) -> Bool {
  field.find('=') is some(at)
    and feature.name == field[..at]
    and field[at + 1..].to_float() is some(value)
    and identical(value, feature.value)
}

// Whether `features` has all of the fields from `start` on, in order.
spec fn spell_all(fields: [[u8]], start: Int, features: [Feature]) -> Bool {
  0 <= start
    and features.size == fields.size - start
    and every i in 0..features.size { spells(fields[start + i], features[i]) }
}

// Whether `bad` names the first field from `start` on that isn't a feature.
spec fn is_first_bad_feature(fields: [[u8]], start: Int, bad: BadField) -> Bool {
  0 <= start < bad.number <= fields.size
    and bad.text == fields[bad.number - 1]
    and not is_feature(bad.text)
    and every i in start..bad.number - 1 { is_feature(fields[i]) }
}

fn parse_feature(field: [u8]) -> Feature {
  claim succeeds == is_feature(field)
  claim if succeeds { spells(field, result) }

  at = field.find('=') else fail Problem.no_equals_sign
  if at == 0 { fail Problem.no_name }
  number = field[at + 1..].to_float() else fail Problem.bad_value
  value = Value.of(number) else fail Problem.bad_value
  Feature { name: field[..at], value }
}

// Reads the fields from `start` on.
fn parse_features(fields: [[u8]], start: Size) -> List<Feature> {
  require start <= fields.size
  claim succeeds == every i in start..fields.size { is_feature(fields[i]) }
  claim if succeeds { spell_all(fields, start, result) }
  claim if fails bad { is_first_bad_feature(fields, start, bad) }

  var features = List<Feature>()
  for at in start..fields.size {
    invariant every i in start..at { is_feature(fields[i]) }
    invariant features.size == at - start
    invariant every i in 0..features.size { spells(fields[start + i], features[i]) }

    feature = parse_feature(fields[at]) catch problem {
      fail BadField { number: at + 1, text: fields[at], problem }
    }

    features.push(feature)
  }

  features
}

pub fn parse_labeled(line: [u8]) -> Event fails BadField {
  spec words = line.words().list()
  spec has_label = words.size > 0 and is_label(words[0])
  claim succeeds == (has_label and every i in 1..words.size { is_feature(words[i]) })
  claim if succeeds {
    result.is_positive == (words[0] == ['1']) and spell_all(words, 1, result.features)
  }

  claim if fails bad {
    if has_label {
      is_first_bad_feature(words, 1, bad)
    } else {
      bad.number == 1 and bad.text == (words.first() else [])
    }
  }

  fields = line.words().list()
  label = fields.first() else []
  if label != "0" and label != "1" {
    fail BadField { number: 1, text: label, problem: :bad_label }
  }

  Event { is_positive: label == "1", features: parse_features(fields, 1) }
}

pub fn parse_unlabeled(line: [u8]) -> List<Feature> fails BadField {
  spec words = line.words().list()
  claim succeeds == every i in 0..words.size { is_feature(words[i]) }
  claim if succeeds { spell_all(words, 0, result) }
  claim if fails bad { is_first_bad_feature(words, 0, bad) }

  parse_features(line.words().list(), 0)
}

spec fn is_head(field: [u8]) -> Bool { is_label(field) or field == ['?'] }

// Whether a trainer should accept a line that has these fields.
pub spec fn is_request(fields: [[u8]]) -> Bool {
  fields.size == 0 or (is_head(fields[0]) and every i in 1..fields.size { is_feature(fields[i]) })
}

pub spec fn spells_request(fields: [[u8]], request: Request) -> Bool {
  match request {
    :blank => fields.size == 0
    :score(features) => fields.size > 0 and fields[0] == ['?'] and spell_all(fields, 1, features)
    :learn(event) => {
      fields.size > 0
        and fields[0] == (if event.is_positive { ['1'] } else { ['0'] })
        and spell_all(fields, 1, event.features)
    }
  }
}

pub spec fn is_first_bad_field(fields: [[u8]], bad: BadField) -> Bool {
  if fields.size > 0 and is_head(fields[0]) { return is_first_bad_feature(fields, 1, bad) }
  fields.size > 0 and bad.number == 1 and bad.text == fields[0]
}

pub fn parse_request(line: [u8]) -> Request fails BadField {
  spec words = line.words().list()
  claim succeeds == is_request(words)
  claim if succeeds { spells_request(words, result) }
  claim if fails bad { is_first_bad_field(words, bad) }

  head = line.words().first() else return :blank
  if head == "?" { return :score(parse_features(line.words().list(), 1)) }
  :learn(parse_labeled(line))
}
