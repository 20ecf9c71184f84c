test "with no rules, the price follows the formula" (last: Price, target: Price) {
  expect StepRules {}.step(last, target) == Step { price: target, outcome: :followed }
}

test "a move of exactly the minimum counts, and a smaller one doesn't" {
  rules = StepRules { min_move: each(Movement.percent(2), Movement.amount(0.04)) }
  expect rules.step(2, 2.0399) == Step { price: 2, outcome: :held }
  expect rules.step(2, 1.9601) == Step { price: 2, outcome: :held }
  expect rules.step(2, 2.04) == Step { price: 2.04, outcome: :followed }
  expect rules.step(2, 1.96) == Step { price: 1.96, outcome: :followed }
}

test "a rise and a fall each have their own limit" {
  rules = StepRules { max_rise: :percent(5), max_fall: :amount(0.25) }
  expect rules.step(2, 2.1) == Step { price: 2.1, outcome: :followed }
  expect rules.step(2, 2.1001) == Step { price: 2.1, outcome: :rise_limited }
  expect rules.step(2, 1.75) == Step { price: 1.75, outcome: :followed }
  expect rules.step(2, 1.7499) == Step { price: 1.75, outcome: :fall_limited }
}

test "rounding never takes a price past its limit" {
  // 5% of 1.9999 is 0.099995.
  rules = StepRules { max_rise: :percent(5), max_fall: :percent(5) }
  expect rules.step(1.9999, 3).price == 2.0998
  expect rules.step(1.9999, 1).price == 1.9
}

test "the minimum is tested before the limit, so a lower limit doesn't freeze the price" {
  rules = StepRules { min_move: :percent(10), max_rise: :percent(1) }
  expect rules.step(2, 3) == Step { price: 2.02, outcome: :rise_limited }
}

test "a step ends between the last price and the formula's" (
  rules: StepRules,
  last: Price,
  target: Price,
) {
  expect min(last, target) <= rules.step(last, target).price <= max(last, target)
}
