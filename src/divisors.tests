import ./fixtures { bar, plate, weight }

fn blocking_at(sizes: [Str], total: Str, tolerance: Str = "0 lb") -> Divisors? {
  lots = sizes.map(size => Lot { plate: plate(size, "1 in"), count: 2 })
  target = Target { bar: bar("45 lb", "9 in"), weight: weight(total), tolerance: weight(tolerance) }
  blocking(lots + [Lot { plate: plate("1 lb", "1 in"), count: 0 }], target)
}

test "10s and 25s move the bar in steps of 10 lb" {
  expect blocking_at(["10 lb", "25 lb"], "100 lb")
    == Divisors { pounds: weight("5 lb").mass(), kilos: 0 }
  expect blocking_at(["10 lb", "25 lb"], "100 lb", "4.999 lb") is not none
  expect blocking_at(["10 lb", "25 lb"], "100 lb", "5 lb") is none

  // No stack makes 15 lb, but the divisor isn't to blame.
  expect blocking_at(["10 lb", "25 lb"], "75 lb") is none
}

test "steps in pounds and in kilograms combine" {
  // 45 lb + 2 x (10 lb + 5 kg) is 87.046 lb.
  expect blocking_at(["10 lb", "5 kg"], "87 lb", "0.05 lb") is none
  expect blocking_at(["10 lb", "5 kg"], "87 lb", "0.04 lb")
    == Divisors { pounds: weight("10 lb").mass(), kilos: weight("5 kg").mass() }
}
