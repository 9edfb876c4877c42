import ./fixtures { bar, plate, weight }
import ./plan { Offer }

fn ten() -> plan.Plate { plate("10 lb", "1 in") }
fn offer() -> Offer { Offer { plate: ten(), pack: :each, price: 7, stock: 2 } }

fn lift() -> Lift {
  Lift { name: "press", bar: bar("45 lb", "9 in"), weights: [weight("65 lb")] }
}

fn one_ten() -> Plan {
  Plan { owned: [Lot { plate: ten(), count: 1 }], offers: [offer()], lifts: [lift()] }
}

fn workout() -> Workout {
  Workout { lift: lift(), loadings: [Loading { left: [ten()], right: [ten()] }] }
}

fn passes(given: Plan, packs: Size, workouts: [Workout]) -> Bool {
  Advice.checked(given, false, [Item { offer: offer(), packs }], workouts) is not none
}

test "a loading may use what's owned and what's bought" {
  expect passes(Plan { ..one_ten(), budget: 7 }, 1, [workout()])
  expect not passes(one_ten(), 0, [workout()])
}

test "a list has to be affordable, listed and in stock" {
  expect not passes(Plan { ..one_ten(), budget: 6.99 }, 1, [workout()])
  expect not passes(Plan { ..one_ten(), offers: [] }, 1, [workout()])
  expect passes(one_ten(), 2, [workout()]) and not passes(one_ten(), 3, [workout()])
}

test "an offer's stock is for the whole list, however many lines ask for it" {
  twice = [Item { offer: offer(), packs: 2 }, Item { offer: offer(), packs: 1 }]
  expect Advice.checked(one_ten(), false, twice, [workout()]) is none
  two_sellers = Plan { ..one_ten(), offers: [offer(), offer()] }
  expect Advice.checked(two_sellers, false, twice, [workout()]) is not none
}

test "no lift or set may be left out" {
  expect not passes(one_ten(), 1, [])
  expect not passes(one_ten(), 1, [Workout { lift: lift(), loadings: [] }])
}

test "mirrored advice can't have a 10 face two 5s" {
  five = plate("5 lb", "1 in")
  given = Plan { ..one_ten(), owned: one_ten().owned + [Lot { plate: five, count: 2 }] }
  uneven = Workout { lift: lift(), loadings: [Loading { left: [ten()], right: [five, five] }] }
  is_mirrored = each(false, true)
  expect (Advice.checked(given, is_mirrored, [], [uneven]) is none) == is_mirrored
}

test "a set goes without a loading only if it has none" {
  skipped = Workout { lift: lift(), loadings: [none] }
  expect not passes(one_ten(), 1, [skipped])
  expect Advice.checked(one_ten(), false, [], [skipped])?.is_complete() == false
  bought = [Item { offer: offer(), packs: 1 }]
  expect Advice.checked(one_ten(), false, bought, [workout()])?.is_complete() == true
}
