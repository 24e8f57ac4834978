fn children(groups: [(Size, Ratio)]) -> List<Ratio> {
  groups.flat_map(((count, ratio)) => List.filled(count, ratio))
}

test "each rule has its own answer for two babies among older children" {
  mixed = children([(2, 3), (10, 8)])
  expect adults_needed(:strictest, mixed) == 4
  expect adults_needed(:majority, mixed) == 2
  expect adults_needed(:weighted, mixed) == 2
  expect adults_needed(:majority, mixed + [8]) == 2
  expect adults_needed(:weighted, mixed + [8]) == 3
}

test "the rules agree when the children are all of one age" (
  rule: MixedAges,
  count: u8,
  ratio: Ratio,
) {
  expect adults_needed(rule, children([(count, ratio)])) == Int(count).ceil_div(ratio)
}

test "a tied majority goes to the stricter ratio" {
  expect adults_needed(:majority, children([(4, 8), (4, 3)])) == 3
}

test "shares that make exactly one adult aren't rounded up to two" {
  expect adults_needed(:weighted, children([(1, 3), (2, 4), (1, 6)])) == 1
  expect adults_needed(:weighted, children([(9, 9)])) == 1
  expect adults_needed(:weighted, children([(10_000, 1)])) == 10_000
}

test "a child moves up a band on reaching its age" {
  ratios = Ratios {
    mixed_ages: :strictest,
    bands: [Band { from_months: 0, ratio: 3 }, Band { from_months: 24, ratio: 5 }],
  }

  expect ratios.at_age(each(0, 23)) == 3
  expect ratios.at_age(each(24, 200)) == 5
  expect ratios.at_age(none) == 3
}
