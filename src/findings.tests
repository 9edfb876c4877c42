import random
import ./fixtures { bar, plate, weight }
import ./garages { Garage, random_garage }
import ./loading { Target }
import ./model
import ./plan { Lift, Offer, Pack }
import ./plan_file
import ./shopping { expect_no_needless_pack }
import ./units

test "all that's said about a plan is true in the model" (
  seed: u64,
  is_mirrored: Bool,
  has_budget: Bool,
) {
  var rng = random.new(seed)
  given = model.random_plan(edit rng, has_budget)
  found = work_out(given, is_mirrored, 2, effort.usual_limit)
  bought = found.advice.items.map(item => item.lot())
  for_sale = model.all_purchases(given.offers).last() else panic("there's always a purchase")
  today = model.balanced_bars(given.owned, is_mirrored)
  after = model.balanced_bars(given.owned + bought, is_mirrored)
  at_best = model.balanced_bars(given.owned + for_sale.1, is_mirrored)

  targets = model.targets_in(given)
  expect found.advice.planned == model.demands_in(given)
  for workout in found.advice.workouts {
    for at, weight in workout.lift.weights {
      target = Target { bar: workout.lift.bar, weight, tolerance: given.tolerance }
      expect found.advice.planned.count(listed => listed.first == target) == 1
      expect (workout.setups[at] is not none) == model.reaches(after, target)
    }
  }

  expect found.gaps.map(gap => gap.demand.first)
    == targets.filter(target => not model.reaches(today, target))
  for gap in found.gaps {
    expect (gap.fate is :filled) == model.reaches(after, gap.demand.first)
    expect (gap.fate is :out_of_reach(_)) == not model.reaches(at_best, gap.demand.first)
  }

  most = targets.count(target => model.reaches(at_best, target))
  expect (found.unaffordable is none) == (found.purchases[0].loads == most)
  if found.unaffordable is some(purchase) {
    expect purchase.is_cheapest
    expect purchase.loads == most and given.budget is some(budget) and purchase.cost() > budget
  }

  expect found.advice.needs.map(need => need.item) == found.advice.items
  var without_spares = copy bought
  for at, need in found.advice.needs {
    without_spares[at].count -= 1
    expect need.has_spare
      == (model.count_loadable(given.owned + without_spares, targets, is_mirrored)
        == found.purchases[0].loads)
    if not need.has_spare { without_spares[at].count += 1 }

    var fewer = copy bought
    fewer[at].count -= if need.item.offer.pack is :pair { 2 } else { 1 }
    without = model.balanced_bars(given.owned + fewer, is_mirrored)
    expect need.lost.map(demand => demand.first) == targets.filter(
      target => model.reaches(after, target) and not model.reaches(without, target)
    )
  }
}

test "in a full garage, each purchase is the best for its money" (seed: u64, is_mirrored: Bool) {
  set_time_limit(120s)
  var rng = random.new(seed)
  given = random_garage(edit rng, "9 in", 44)
  garage = Garage(given, is_mirrored)
  outcomes = garage.outcomes()
  found = work_out(given, is_mirrored, 99, effort.usual_limit)

  var limit = given.budget?.units else Int.max_value()
  for purchase in found.purchases {
    expect (purchase.cost().units, purchase.loads) == model.best_within(outcomes, limit)
    expect_no_needless_pack(purchase, lots => garage.loaded_with(lots).size)
    limit = purchase.cost().units - 1
  }

  expect limit == -1  // The rows went all the way down to a purchase that costs nothing.
  expect found.unaffordable?.is_cheapest != false
  top = found.unaffordable else found.purchases[0]
  expect (top.cost().units, top.loads) == model.best_within(outcomes, Int.max_value())

  today = garage.loaded_with([])
  at_best = garage.loaded_with(top.items.map(item => item.lot()))
  expect found.gaps.map(gap => gap.demand)
    == model.demands_in(given).filter(demand => not today.has(demand))
  for gap in found.gaps {
    expect (gap.fate is :out_of_reach(_)) == not at_best.has(gap.demand)
  }
}

test "with tax, each purchase is the best for what's paid at the till" (
  seed: u64,
  rate: units.Rate,
  is_mirrored: Bool,
) {
  set_time_limit(120s)
  var rng = random.new(seed)
  var given = random_garage(edit rng, "6 in", 30)
  given.tax = rate
  outcomes = model.taxed(Garage(given, is_mirrored).outcomes(), given)

  // The budget is just enough for a purchase that's worth making, or a cent short of it.
  (price, _) = model.best_within(outcomes, model.pick(edit rng, outcomes).0)
    else panic("a purchase is within its own price")
  var limit = max(price - rng.below(2), 0)
  given.budget = units.Money.units(limit)

  found = work_out(given, is_mirrored, 99, effort.usual_limit)
  for purchase in found.purchases {
    paid = model.at_till(purchase.cost().units, given)
    expect (paid, purchase.loads) == model.best_within(outcomes, limit)
    limit = paid - 1
  }

  expect limit == -1
  top = found.unaffordable else found.purchases[0]
  expect (model.at_till(top.cost().units, given), top.loads)
    == model.best_within(outcomes, Int.max_value())
}

// He owns odd plates, and many offers have the same price, whether for one plate or for two.
fn plan_with_ties(edit rng: random.Rng) -> Plan {
  plates = ["5 lb", "10 lb", "15 lb"].map(size => plate(size, "1 in"))
  weights = List.filled_by(2, _ => weight("{10 + 10 * rng.below(5)} lb"))
  Plan {
    owned: plates.map(kind => Lot { plate: kind, count: rng.below(2) }),
    offers: List.filled_by(4, _ => Offer {
      plate: model.pick(edit rng, plates),
      pack: model.pick(edit rng, Pack.all),
      price: units.Money.units(rng.below(3)),
      stock: 1 + rng.below(2),
    }),
    lifts: [Lift { name: "lift", bar: bar("0 lb", "3 in"), weights }],
  }
}

fn needs_every_plate(bought: [Lot], garage: Garage) -> Bool {
  loaded = garage.loaded_with(bought)
  every at, lot in bought {
    lot.count == 0
      or garage.loaded_with(bought[..at] + [Lot { ..lot, count: lot.count - 1 }] + bought[at + 1..])
        != loaded
  }
}

test "he's told to buy a plate that he can do without only if any other list is worse" (
  seed: u64,
  is_mirrored: Bool,
) {
  var rng = random.new(seed)
  given = plan_with_ties(edit rng)
  garage = Garage(given, is_mirrored)
  best = work_out(given, is_mirrored, 1, effort.usual_limit).purchases[0]
  expect (best.cost().units, best.loads) == model.best_within(garage.outcomes(), Int.max_value())
  as_good = model.all_purchases(given.offers).filter(((cents, lots)) => {
    cents == best.cost().units and garage.loaded_with(lots).size == best.loads
  })

  expect needs_every_plate(best.items.map(item => item.lot()), garage)
    == as_good.any(((_, lots)) => needs_every_plate(lots, garage))
}

// Each 10 lb on this bar takes two more 5s, and he can afford four of the six in stock. A row of
// the comparison is given as a number of 5s and a number of weights.
fn passes(rows: [(Size, Int)], over_budget: (Size, Int)? = none) -> Bool {
  text = """
    bar bar: 45 lb, sleeve 9 in
    sale: 5 lb, 1 in thick, 6 each, 6 in stock
    lift press: bar, 55 lb, 65 lb, 75 lb, 85 lb
    budget: 24
    """
  given = work_out(plan_file.read(text), false, 1, effort.usual_limit).advice
  compared = Comparison {
    purchases: rows.map(row => fives(row, given)),
    unaffordable: over_budget.map(row => fives(row, given)),
  }

  Findings.checked(given, compared, gaps_in(given, false)) is not none
}

fn fives(row: (Size, Int), given: Advice) -> Purchase {
  Purchase {
    items: [Item { offer: given.plan.offers[0], packs: row.0 }],
    loads: row.1,
    is_cheapest: true,
  }
}

test "a comparison is refused unless every row is true" {
  expect passes([(4, 2), (2, 1)], (6, 3))
  expect not passes([]) and not passes([(2, 1)])
  expect not passes([(4, 3)]) and not passes([(4, 2), (2, 0)]) and not passes([(4, 2)], (6, 4))
  expect not passes([(4, 2), (3, 1), (2, 1)])
  expect not passes([(4, 2)], each((4, 2), (5, 2), (8, 4)))
}
