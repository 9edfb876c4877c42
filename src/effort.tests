test "a cutoff stops a search as soon as it's reached, even if it has found nothing" {
  has_found = each(false, true)
  expect not Stop.cut_off(10).is_reached(Spent { effort: 9, rough: 99 }, has_found)
  expect Stop.cut_off(10).is_reached(Spent { effort: 10, rough: 0 }, has_found)
}

test "a side search settles once it has a purchase, and either count has passed its allowance" {
  stop = Stop.settle(Allowance { rough: 5, effort: 50 }, Spent { effort: 100, rough: 10 })
  expect not stop.is_reached(Spent { effort: 150, rough: 15 }, has_found: true)

  over = each(Spent { effort: 151, rough: 15 }, Spent { effort: 150, rough: 16 })
  expect stop.is_reached(over, has_found: true) and not stop.is_reached(over, has_found: false)
}

test "a turn runs out only if another search is waiting" {
  expect Turn(10, 100, has_rival: true).check(110) succeeds
  expect Turn(10, 100, has_rival: true).check(111) fails GaveUp {}
  expect Turn(10, 100, has_rival: false).check(1 << 60) succeeds
}
