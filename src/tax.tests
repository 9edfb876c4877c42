test "tax is rounded to the nearest cent, and half a cent goes up" {
  expect on(77, 8.25) == 6.35 and on(23.78, 6.25) == 1.49
  expect on(10, 8.25) == 0.83 and on(0.01, 50) == 0.01 and on(0.01, 49.999) == 0
  expect on(26, 0) == 0 and on(26, 100) == 26 and on(0, 100) == 0
  expect added_to(77, 8.25) == 83.35 and added_to(77, none) == 77
}

test "the tax on a huge bill is exact" {
  expect on(20_000_000_000_000.01, 99.999) == 19_999_800_000_000.01
}

test "a budget has to cover the rounded tax, and no more" {
  expect spendable(83.35, 8.25) == 77 and spendable(83.34, 8.25) == 76.99
  expect spendable(10.83, 8.25) == 10 and spendable(10.82, 8.25) == 9.99
  expect spendable(0.01, 100) == 0 and spendable(0, 8.25) == 0
  expect spendable(20, each<Rate?>(none, 0)) == 20
}

test "what's spendable is within the budget, and a cent more isn't" (budget: Price, rate: Rate?) {
  most = spendable(budget, rate)
  expect added_to(most, rate) <= budget < added_to(most + 0.01, rate)
}
