import ./fixtures { bar, lot, pair, target }

test "one sleeve of a pair may differ from the other three" {
  lots = [lot(3, "10 lb", "22 mm"), lot(2, "5 lb", "16 mm")]
  press = Demand { first: target(pair("10 lb", "5 in"), "30 lb") }
  expect can_satisfy(lots, press, false) and not can_satisfy(lots, press, true)
}

test "a pair's handles can't weigh different amounts, even within the tolerance" {
  lots = [lot(3, "10 lb", "22 mm"), lot(2, "5 kg", "22 mm")]
  expect not can_satisfy(
    lots,
    Demand { first: target(pair("10 lb", "5 in"), "31 lb", "1.5 lb") },
    false,
  )
}

test "the short bar of a round gets the thin plates, whichever comes first" {
  round = Demand {
    first: target(bar("45 lb", "16 in"), "65 lb"),
    second: target(bar("15 lb", "25 mm"), "35 lb"),
  }

  lots = [lot(2, "10 lb", "22 mm"), lot(4, "5 lb", "16 mm")]
  expect can_satisfy(lots, each(round, round.flipped()), each(false, true))
}

test "the thick pounds go with the thin kilograms on each of four sleeves" {
  lots = [("10 lb", "3 in"), ("10 lb", "1 in"), ("5 kg", "3 in"), ("5 kg", "1 in")].map(
    ((size, thickness)) => lot(2, size, thickness)
  )
  expect can_satisfy(lots, Demand { first: target(pair("10 kg", "4 in"), "29 kg", "1 lb") }, false)
  expect not can_satisfy(
    lots,
    Demand { first: target(pair("10 kg", "3.9 in"), "29 kg", "1 lb") },
    false,
  )
}
