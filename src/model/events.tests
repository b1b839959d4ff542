fn feature(name: Str, value: Value) -> Feature { Feature { name: name.bytes, value } }

fn first_bad_field(line: Str) -> (Int, Text, Problem)? {
  _ = parse_labeled(line) catch bad { return (bad.number, bad.text.utf8_lossy(), bad.problem) }
  none
}

test "a line gives its label and its features, in order" {
  expect parse_labeled("1 free=2 é=-.5 free=1e3") == Event {
    is_positive: true,
    features: [feature("free", 2.0), feature("é", -0.5), feature("free", 1000.0)],
  }

  expect parse_labeled(" 0\ta=1  \r") == Event { is_positive: false, features: [feature("a", 1.0)] }
  expect parse_labeled("1") == Event { is_positive: true, features: [] }
}

test "a name needn't be UTF-8" {
  expect parse_unlabeled([0xff, '=', '1']) == [Feature { name: [0xff], value: 1.0 }]
}

test "an error names the first bad field" {
  expect first_bad_field("") == (1, "", :bad_label)
  expect first_bad_field("-1 a") == (1, "-1", :bad_label)
  expect first_bad_field("a=1 b=1") == (1, "a=1", :bad_label)
  expect first_bad_field("1 a=1 b c") == (3, "b", :no_equals_sign)
  expect first_bad_field("1 =1 b") == (2, "=1", :no_name)
  expect first_bad_field("1 a=1b=2") == (2, "a=1b=2", :bad_value)
}

test "a value that could ruin the weights is refused" {
  value = each("", "x", "nan", "inf", "-inf", "1e999", "1.0001e20", "-1.0001e20")
  expect first_bad_field("1 a={value}") == (2, "a={value}", :bad_value)
  expect first_bad_field("1 a=1e20 b=-1e20 c=1e-999") is none
}

test "an unlabeled line has only features" {
  expect parse_unlabeled("") == []
  expect parse_unlabeled("a=1 b=2") == [feature("a", 1.0), feature("b", 2.0)]
  expect parse_unlabeled("1 a=1") fails BadField { number: 1, problem: :no_equals_sign, .. }
}

test "an event that's written out reads back" (is_positive: Bool, values: List<Value>) {
  var line = if is_positive { "1" } else { "0" }, features = List<Feature>()
  for i, value in values {
    line.add(" name{i}={value}")
    features.push(feature("name{i}", value))
  }

  expect parse_labeled(line) == Event { is_positive, features }
}

test "a trainer's line is an event, a question or blank" {
  expect parse_request("0 a=1")
    == :learn(Event { is_positive: false, features: [feature("a", 1.0)] })
  expect parse_request(" ?\ta=1 b=2\r") == :score([feature("a", 1.0), feature("b", 2.0)])
  expect parse_request("?") == :score([])
  expect parse_request(each("", " \t\r")) == :blank
  expect parse_request("? a=1 ? c") fails BadField { number: 3, problem: :no_equals_sign, .. }
  expect parse_request(each("?? a=1", "?a=1")) fails BadField { number: 1, problem: :bad_label, .. }
}
