import ./fixtures { bar, plate, weight }
import ./loading { Loading }
import ./plan { Bar, Offer }

fn ten() -> plan.Plate { plate("10 lb", "1 in") }
fn offer() -> Offer { Offer { plate: ten(), pack: :each, price: 7, stock: 2 } }

fn lift() -> Lift {
  Lift { name: "press", bar: bar("45 lb", "9 in"), weights: [weight("65 lb")] }
}

fn one_ten() -> Plan {
  Plan { owned: [Lot { plate: ten(), count: 1 }], offers: [offer()], lifts: [lift()] }
}

fn workout() -> Workout {
  Workout { lift: lift(), setups: [Setup { bar: Loading { left: [ten()], right: [ten()] } }] }
}

fn passes(given: Plan, packs: Size, workouts: [Workout]) -> Bool {
  Advice.checked(given, false, [Item { offer: offer(), packs }], workouts) is not none
}

test "a loading may use what's owned and what's bought" {
  expect passes(Plan { ..one_ten(), budget: 7 }, 1, [workout()])
  expect not passes(one_ten(), 0, [workout()])
}

test "the budget has to cover a list's tax" {
  expect passes(Plan { ..one_ten(), budget: 7.58, tax: 8.25 }, 1, [workout()])
  expect not passes(Plan { ..one_ten(), budget: 7.57, tax: 8.25 }, 1, [workout()])
}

test "a list has to be affordable, listed and in stock" {
  expect not passes(Plan { ..one_ten(), budget: 6.99 }, 1, [workout()])
  expect not passes(Plan { ..one_ten(), offers: [] }, 1, [workout()])
  expect passes(Plan { ..one_ten(), owned: [] }, 2, [workout()])
  expect not passes_with_four_tens([offer()], [Item { offer: offer(), packs: 3 }])
  one_more = Offer { ..offer(), stock: 3 }
  expect passes_with_four_tens([one_more], [Item { offer: one_more, packs: 3 }])
}

// He owns one 10, and has to buy three more.
fn passes_with_four_tens(offers: [Offer], items: [Item]) -> Bool {
  heavier = Lift { ..lift(), weights: [weight("85 lb")] }
  sets = Workout {
    lift: heavier,
    setups: [Setup { bar: Loading { left: [ten(), ten()], right: [ten(), ten()] } }],
  }

  Advice.checked(Plan { ..one_ten(), offers, lifts: [heavier] }, false, items, [sets]) is not none
}

test "an offer's stock is for the whole list, however many lines ask for it" {
  twice = [Item { offer: offer(), packs: 2 }, Item { offer: offer(), packs: 1 }]
  expect not passes_with_four_tens([offer()], twice)
  expect passes_with_four_tens([offer(), offer()], twice)
}

test "a list can't have a pack that he could do without, or an empty line" {
  expect not passes(one_ten(), 2, [workout()])
  two_tens = Plan { ..one_ten(), owned: [Lot { plate: ten(), count: 2 }] }
  expect not passes(two_tens, each(0, 1), [workout()])
}

test "half of a pair may be spare" {
  pair = Offer { ..offer(), pack: :pair }
  given = Plan { ..one_ten(), offers: [pair] }
  item = Item { offer: pair, packs: 1 }
  expect Advice.checked(given, false, [item], [workout()])?.needs
    == [Need { item, lost: demands.planned(given), has_spare: true }]
}

test "no lift or set may be left out" {
  expect not passes(one_ten(), 1, [])
  expect not passes(one_ten(), 1, [Workout { lift: lift(), setups: [] }])
}

test "mirrored advice can't have a 10 face two 5s" {
  five = plate("5 lb", "1 in")
  given = Plan { ..one_ten(), owned: one_ten().owned + [Lot { plate: five, count: 2 }] }
  uneven = Workout {
    lift: lift(),
    setups: [Setup { bar: Loading { left: [ten()], right: [five, five] } }],
  }

  is_mirrored = each(false, true)
  expect (Advice.checked(given, is_mirrored, [], [uneven]) is none) == is_mirrored
}

test "a set goes without a loading only if it has none" {
  skipped = Workout { lift: lift(), setups: [none] }
  expect not passes(one_ten(), 1, [skipped])
  expect Advice.checked(one_ten(), false, [], [skipped])?.is_complete() == false
  bought = [Item { offer: offer(), packs: 1 }]
  expect Advice.checked(one_ten(), false, bought, [workout()])?.is_complete() == true
}

// A superset of 65 lb on each of two bars, with these setups for the two sets.
fn passes_round(tens: Size, first: Setup?, second: Setup?) -> Bool {
  lifts: List<Lift> = [
    Lift { ..lift(), partner: 1 },
    Lift { ..lift(), bar: Bar { ..lift().bar, name: "other" }, partner: 0 },
  ]

  given = Plan { owned: [Lot { plate: ten(), count: tens }], lifts }
  workouts = [
    Workout { lift: lifts[0], setups: [first] },
    Workout { lift: lifts[1], setups: [second] },
  ]
  Advice.checked(given, false, [], workouts) is not none
}

test "a round's sets can't use the same plates, and are loaded together or not at all" {
  setup = workout().setups[0]
  expect passes_round(4, setup, setup) and not passes_round(3, setup, setup)
  expect passes_round(3, none, none) and not passes_round(4, none, none)
  expect not passes_round(each(3, 4), setup, none) and not passes_round(each(3, 4), none, setup)
}
