import random
import ./fixtures { bar, pair, plate, weight }
import ./garages { Garage, random_garage }
import ./loading { Target }
import ./model

fn offer(size: Str, price: units.Price) -> Offer {
  Offer { plate: plate(size, "1 in"), pack: :each, price, stock: none }
}

fn singly(targets: [Target]) -> List<Demand> { targets.map(target => Demand { first: target }) }

// Describes each purchase for these weights on a 45 lb bar.
fn rows_for(owned: [Lot], offers: [Offer], weights: [Str], budget: Money? = none) -> List<Text> {
  targets = weights.map(total => {
    Target { bar: bar("45 lb", "6 in"), weight: weight(total), tolerance: weight("0 lb") }
  })

  var shop = Shop(owned, offers, singly(targets), false)
  shop.compare(budget, 9, none).purchases.map(purchase => {
    items = purchase.items.map(item => "{item.lot().count} x {item.offer.plate.weight}")
    "{purchase.cost()} loads {purchase.loads}: {items.join(", ")}"
  })
}

// The purchase loads as many weights as it says, and fewer if any pack is dropped. `loads_with` is
// a model's count of the weights that he can load if he buys some lots.
pub fn expect_no_needless_pack(purchase: Purchase, loads_with: fn([Lot]) -> Int) {
  bought = purchase.items.map(item => item.lot())
  expect loads_with(bought) == purchase.loads
  for at, item in purchase.items {
    fewer = bought[..at] + [Item { ..item, packs: item.packs - 1 }.lot()] + bought[at + 1..]
    expect loads_with(fewer) < purchase.loads
  }
}

test "one plate is enough if it completes an uneven loading" {
  owned = [
    Lot { plate: plate("10 lb", "1 in"), count: 1 },
    Lot { plate: plate("5 lb", "1 in"), count: 1 },
  ]
  expect rows_for(owned, [offer("10 lb", 9), offer("5 lb", 6)], ["65 lb"])
    == ["6.00 loads 1: 1 x 5 lb", "0.00 loads 0: "]
}

test "plates are shared between weights, and the budget may be spent to the cent" {
  offers = [offer("10 lb", 9), offer("5 lb", 6)]
  weights = ["55 lb", "65 lb", "75 lb"]
  expect rows_for([], offers, weights, 30)[0] == "30.00 loads 3: 2 x 10 lb, 2 x 5 lb"
  expect rows_for([], offers, weights, 29.99)
    == ["21.00 loads 2: 1 x 10 lb, 2 x 5 lb", "12.00 loads 1: 2 x 5 lb", "0.00 loads 0: "]
}

test "an offer with no limit can fill both sleeves, and no more" {
  expect rows_for([], [offer("5 lb", 1)], ["105 lb", "115 lb"])[0] == "12.00 loads 1: 12 x 5 lb"
}

test "cheap plates that would overrun the sleeve lose to dear ones" {
  expect rows_for([], [offer("5 lb", 1), offer("10 lb", 9)], ["115 lb"])[0]
    == "28.00 loads 1: 2 x 10 lb, 10 x 5 lb"
}

test "free plates aren't taken unless they're needed" {
  expect rows_for([], [offer("5 lb", 0), offer("25 lb", 0)], ["55 lb"])
    == ["0.00 loads 1: 2 x 5 lb"]
}

test "the compared purchases agree with trying every purchase" (
  seed: u64,
  is_mirrored: Bool,
  has_budget: Bool,
) {
  var rng = random.new(seed)
  owned = model.random_lots(edit rng, 3)
  offers = model.random_offers(edit rng, 3)
  tolerance = model.random_tolerance(edit rng)
  targets = List.filled_by(12, _ => model.random_target(edit rng, tolerance))
  budget: Money? = if has_budget { Money.units(100 * rng.below(20)) } else { none }
  outcomes = model.all_purchases(offers).map(((cents, lots)) => {
    (cents, model.count_loadable(owned + lots, targets, is_mirrored))
  })

  var shop = Shop(owned, offers, singly(targets), is_mirrored), limit = budget?.units else 1_000_000
  for purchase in shop.compare(budget, 99, none).purchases {
    best =
      outcomes.filter(((cents, _)) => cents <= limit).min_by(((cents, loads)) => (-loads, cents))
    expect (purchase.cost().units, purchase.loads) == best
    expect_no_needless_pack(
      purchase,
      lots => model.count_loadable(owned + lots, targets, is_mirrored),
    )
    for item in purchase.items {
      expect item.offer.stock is some(stock) and 1 <= item.packs <= stock
    }

    limit = purchase.cost().units - 1
  }

  expect limit == -1  // The rows went all the way down to a purchase that costs nothing.
}

test "an estimate loads the most with no needless pack, and is the cheapest if it says so" (
  seed: u64,
  is_mirrored: Bool,
) {
  set_time_limit(120s)
  var rng = random.new(seed)
  given = random_garage(edit rng, "6 in", 30)
  garage = Garage(given, is_mirrored)
  (cents, most) =
    model.best_within(garage.outcomes(), Int.max_value()) else panic("he can always buy nothing")
  for rough in [0, 3000, 30_000, Int.max_value()] {
    var shop = Shop(given.owned, given.offers, model.demands_in(given), is_mirrored)
    purchase = shop.estimate(Allowance { rough })
    expect purchase.loads == most
    expect_no_needless_pack(purchase, lots => garage.loaded_with(lots).size)
    expect purchase.is_cheapest or rough < Int.max_value()
    if purchase.is_cheapest { expect purchase.cost().units == cents }
  }
}

// With no limit on stock, the search rules out buying many small plates that a big one can replace.
// With a stock, however large, it doesn't, and that search is compared with the model above.
test "an unlimited stock is as good as a huge one" (seed: u64, is_mirrored: Bool) {
  var rng = random.new(seed)
  sizes: List<Str> = ["1 lb", "2 lb", "3 lb", "4 lb", "6 lb"]
  offers = List.filled_by(3, _ => {
    pounds = model.pick(edit rng, sizes)
    Offer {
      plate: plate(pounds, model.pick(edit rng, ["5 mm", "10 mm", "15 mm"])),
      pack: model.pick(edit rng, plan.Pack.all),
      price: Money.units(1 + rng.below(6)),
      stock: none,
    }
  })

  owned = [Lot { plate: offers[0].plate, count: rng.below(10) }]
  targets = List.filled_by(8, _ => {
    Target {
      bar: bar("0 lb", "12 cm"),
      weight: weight("{2 * rng.below(30)} lb"),
      tolerance: weight("0 lb"),
    }
  })

  var unlimited = Shop(owned, offers, singly(targets), is_mirrored)
  var stocked = Shop(
    owned,
    offers.map(each_offer => Offer { ..each_offer, stock: 999 }),
    singly(targets),
    is_mirrored,
  )
  expect unlimited.compare(none, 99, none).purchases
      .map(purchase => (purchase.cost(), purchase.loads))
    == stocked.compare(none, 99, none).purchases.map(purchase => (purchase.cost(), purchase.loads))
}

// Judges the purchases of a comparison that may have been cut short.
fn expect_honest(
  compared: Comparison,
  given: plan.Plan,
  garage: Garage,
  outcomes: [(Int, Int)],
  row_count: Int,
) {
  var limit = given.budget?.units else Int.max_value(), loads_above = Int.max_value()
  for row, purchase in compared.purchases {
    is_in_doubt = if row == 0 { compared.cut_short.list } else { compared.cut_short.cheaper }
    expect (is_in_doubt and not purchase.is_cheapest)
      or (purchase.cost().units, purchase.loads) == model.best_within(outcomes, limit)
    expect purchase.cost().units <= limit and purchase.loads < loads_above
    expect_no_needless_pack(purchase, lots => garage.loaded_with(lots).size)
    for item in purchase.items { expect 1 <= item.packs <= (item.offer.stock else item.packs) }

    limit = purchase.cost().units - 1
    loads_above = purchase.loads
  }

  expect 1 <= compared.purchases.size <= row_count
  expect compared.cut_short.cheaper or compared.purchases.size == row_count or limit == -1
  list = compared.purchases[0]
  if row_count == 1 or list.cost() == 0 { expect not compared.cut_short.cheaper }

  most = garage.loaded_with(garages.all_for_sale(given)).size
  expect (compared.unaffordable is none) == (list.loads == most)
  if compared.unaffordable is some(purchase) {
    expect purchase.loads == most and given.budget is some(budget) and purchase.cost() > budget
  }
}

test "wherever the searches stop, each purchase is sound, and is the best unless it's marked" (
  seed: u64,
  is_mirrored: Bool,
) {
  set_time_limit(120s)
  var rng = random.new(seed)
  expect_honest_wherever_stopped(random_garage(edit rng, "6 in", 30), is_mirrored, edit rng)
}

test "with pairs and rounds, each purchase is sound wherever the searches stop, and best unless marked" (
  seed: u64,
  is_mirrored: Bool,
) {
  set_time_limit(120s)
  var rng = random.new(seed)
  expect_honest_wherever_stopped(garages.random_shared_garage(edit rng), is_mirrored, edit rng)
}

fn expect_honest_wherever_stopped(given: plan.Plan, is_mirrored: Bool, edit rng: random.Rng) {
  garage = Garage(given, is_mirrored)
  outcomes = garage.outcomes()
  row_count = model.pick(edit rng, [1, 2, 4, 99])
  fresh = Shop(given.owned, given.offers, model.demands_in(given), is_mirrored)
  var unlimited = copy fresh
  exact = unlimited.compare(given.budget, row_count, none)
  expect exact.cut_short == CutShort {}

  enough = unlimited.spent().effort + 1
  for search in [0, rng.below(enough) / 4, rng.below(enough), enough] {
    var shop = copy fresh
    fallback = model.pick(edit rng, [0, rng.below(enough), 100 * enough])
    compared = shop.compare(given.budget, row_count, Limit { search, fallback })
    expect_honest(compared, given, garage, outcomes, row_count)
    if not compared.cut_short.list { expect compared.purchases[0] == exact.purchases[0] }
    if compared.cut_short == (CutShort {}) or search == enough { expect compared == exact }
  }
}

test "a search that found nothing still gives good purchases" {
  targets = ["55 lb", "60 lb", "135 lb", "145 lb"].map(total => {
    Target { bar: bar("45 lb", "3 in"), weight: weight(total), tolerance: weight("0 lb") }
  })

  var shop =
    Shop([], [offer("45 lb", 20), offer("5 lb", 3), offer("2.5 lb", 4)], singly(targets), false)
  compared = shop.compare(50, 2, Limit { search: 0, fallback: 1_000_000 })
  expect compared.cut_short == CutShort { list: true, cheaper: true }
  expect compared.purchases.map(row => "{row.cost()} loads {row.loads}")
    == ["46.00 loads 3", "14.00 loads 2"]
}

test "with effort to spare, the fallback finds purchases as good as the best" (
  seed: u64,
  is_mirrored: Bool,
) {
  set_time_limit(120s)
  var rng = random.new(seed)
  given = random_garage(edit rng, "6 in", 30)
  var shop = Shop(given.owned, given.offers, model.demands_in(given), is_mirrored)
  rough = shop.compare(given.budget, 4, Limit { search: 0, fallback: 1 << 50 })
  exact = shop.compare(given.budget, 4, none)
  expect rough.purchases.map(row => (row.cost(), row.loads))
    == exact.purchases.map(row => (row.cost(), row.loads))
}

test "a list that was cut short has no spare if a single plate costs the same" {
  single = offer("5 lb", 8)
  two = Offer { ..single, pack: :pair }
  target = Target { bar: bar("45 lb", "6 in"), weight: weight("55 lb"), tolerance: weight("0 lb") }
  var shop = Shop(
    [Lot { plate: single.plate, count: 1 }],
    each([two, single], [single, two]),
    singly([target]),
    false,
  )
  compared = shop.compare(none, 4, Limit { search: 0, fallback: 0 })
  expect compared.cut_short.list
  expect compared.purchases[0].items == [Item { offer: single, packs: 1 }]
}

test "two pairs may need eight of the smallest plate, though a bigger one is a better buy" {
  round = Demand {
    first: Target {
      bar: pair("10 lb", "5 in"),
      weight: weight("20 lb"),
      tolerance: weight("0 lb"),
    },
    second: Target {
      bar: pair("5 lb", "5 in"),
      weight: weight("35 lb"),
      tolerance: weight("0 lb"),
    },
  }

  var shop = Shop([], [offer("10 lb", 6), offer("5 lb", 5)], [round], each(false, true))
  expect shop.compare(none, 1, none).purchases[0].items
    == [Item { offer: offer("10 lb", 6), packs: 4 }, Item { offer: offer("5 lb", 5), packs: 8 }]
}

test "with pairs and rounds, the compared purchases agree with trying every purchase" (
  seed: u64,
  is_mirrored: Bool,
) {
  set_time_limit(120s)
  var rng = random.new(seed)
  owned = model.random_lots(edit rng, 2)
  offers = model.random_offers(edit rng, 2).map(drawn => Offer { ..drawn, stock: rng.below(5) })
  tolerance = model.random_tolerance(edit rng)
  wanted = List.filled_by(10, _ => Demand {
    first: model.random_light_target(edit rng, tolerance),
    second: if rng.below(2) == 0 { none } else { model.random_light_target(edit rng, tolerance) },
  })

  outcomes = model.all_purchases(offers).map(((cents, lots)) => {
    (cents, wanted.count(demand => model.can_share(owned + lots, demand, is_mirrored)))
  })

  var shop = Shop(owned, offers, wanted, is_mirrored), limit = Int.max_value()
  for purchase in shop.compare(none, 99, none).purchases {
    expect (purchase.cost().units, purchase.loads) == model.best_within(outcomes, limit)
    limit = purchase.cost().units - 1
  }

  expect limit == -1
}
