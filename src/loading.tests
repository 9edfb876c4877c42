import ./fixtures { bar, plate, weight }

fn five() -> Plate { plate("5 lb", "1 in") }
fn ten() -> Plate { plate("10 lb", "1.5 in") }

fn lots() -> List<Lot> {
  [Lot { plate: five(), count: 1 }, Lot { plate: ten(), count: 1 }, Lot { plate: five(), count: 1 }]
}

fn target(total: Str, tolerance: Str = "0 lb", sleeve: Str = "50.8 mm") -> Target {
  Target { bar: bar("45 lb", sleeve), weight: weight(total), tolerance: weight(tolerance) }
}

test "a 10 may face two 5s, which may fill the sleeve exactly" {
  expect Loading { left: [ten()], right: [five(), five()] }.is_valid(target("65 lb"), lots(), false)
  expect Loading {}.is_valid(target("45 lb"), [], false)
}

test "each rule can refuse a loading by itself" {
  uneven = Loading { left: [ten()], right: [five(), five()] }
  expect not Loading { left: [ten()], right: [five()] }.is_valid(target("60 lb"), lots(), false)
  expect not Loading { left: [ten()], right: [ten()] }.is_valid(target("65 lb"), lots(), false)
  expect not uneven.is_valid(target("65 lb", sleeve: "50.799 mm"), lots(), false)
  expect not uneven.is_valid(target(each("64.999 lb", "65.001 lb")), lots(), false)
}

test "65 lb is 29.48350405 kg" {
  uneven = Loading { left: [ten()], right: [five(), five()] }
  expect not uneven.is_valid(target(each("29.483 kg", "29.484 kg")), lots(), false)
  expect uneven.is_valid(target(each("29.483 kg", "29.484 kg"), "0.001 kg"), lots(), false)
  expect not uneven.is_valid(target(each("29.482 kg", "29.485 kg"), "0.001 kg"), lots(), false)
}

test "mirrored sides hold the same plates, in any order" {
  pairs = [five(), ten()].map(size => Lot { plate: size, count: 2 })
  swapped = Loading { left: [ten(), five()], right: [five(), ten()] }
  expect swapped.is_valid(target("75 lb", sleeve: "3 in"), pairs, true)
  expect not Loading { left: [ten()], right: [five(), five()] }.is_valid(
    target("65 lb"),
    pairs,
    true,
  )
}
