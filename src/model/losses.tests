fn measured(examples: [(Probability, Bool)]) -> Losses {
  var losses = Losses.new()
  for (score, is_positive) in examples { losses.measure(score, is_positive) }
  losses
}

// The mean, the recent and the baseline loss.
fn Losses.figures(self) -> List<Text?> {
  [@mean(), @recent(), @baseline()].map(figure => figure.map(loss => loss.to_fixed(6)))
}

test "there are no figures until something is measured" {
  expect Losses.new().figures() == [none, none, none]
}

// The losses are ln 2, ln 4 and ln 4/3, and a third of the labels are 1.
test "a loss goes by the probability that was given to the true label" {
  expect measured([(0.5, false), (0.25, true), (0.25, false)]).figures()
    == ["0.789041", "0.789041", "0.636514"]
}

test "a sure answer loses nothing if it's right, and a finite amount if it's wrong" {
  (score, is_positive) = each((1.0, true), (0.0, false))
  expect measured([(score, is_positive)]).figures() == ["0.000000", "0.000000", "0.000000"]
  expect measured([(score, not is_positive)]).figures() == ["34.538776", "34.538776", "0.000000"]
}

test "the recent loss is the mean of the first 10,000, and then forgets" {
  var losses = measured(List.filled(9999, (1.0, true)))
  losses.measure(0.0, true)
  expect losses.figures()[..2] == ["0.003454", "0.003454"]

  // These leave 0.9999^10,000 of the gap to their own loss, which is ln 2.
  for _ in 0..10_000 { losses.measure(0.5, true) }
  expect losses.figures()[..2] == ["0.348301", "0.439436"]
}

test "the baseline is the loss of a model that always answers the share" (
  first: Bool,
  rest: List<Bool>,
) {
  labels = rest + [first]
  share = F64(labels.count(label => label)) / F64(labels.size)
  losses = measured(labels.map(label => (share, label)))
  expect losses.baseline() is some(baseline)
    and losses.mean() is some(mean)
    and baseline.is_near(mean, 1e-12)
}
