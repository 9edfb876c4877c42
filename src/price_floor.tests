import random
import ./fixtures { bar, plate, weight }
import ./loading { Target }
import ./model
import ./wants { totals_of, want_of, whole_of }

// He owns two 5 kg plates. 10 lb plates are sold cheap and thick, or dear and thin.
fn may_afford(sleeve: Str, cents: Int, next: Int = 0) -> Bool {
  offers = [
    Offer { plate: plate("10 lb", "1 in"), pack: :each, price: 8, stock: none },
    Offer { plate: plate("10 lb", "3 in"), pack: :pair, price: 10, stock: 1 },
  ]

  target = Target { bar: bar("10 kg", sleeve), weight: weight("29 kg"), tolerance: weight("1 lb") }

  whole = whole_of([want_of(target)])
  kinds = [plate("5 kg", "1 in"), offers[0].plate, offers[1].plate]
  open = [
    Choice { offer: offers[0], kind: 1, most: 9 },
    Choice { offer: offers[1], kind: 2, most: 1 },
  ]
  var floor = PriceFloor(kinds, [2, 0, 0], open, totals_of([whole]))
  prices = floor.prices([2, 0, 0], next, cents)
  floor.may_afford(prices, whole, cents)
}

test "the floor counts the owned plates as free, and minds the sleeve" {
  expect may_afford("4 in", 1000) and not may_afford("4 in", 999)
  expect may_afford("2 in", 1600) and not may_afford("2 in", 1599)
}

test "offers that have been passed are no help" {
  expect may_afford("4 in", 9999, next: 1) and not may_afford("2 in", 9999, next: 1)
}

test "tables that are made from others have the prices of trying everything" (seed: u64) {
  var rng = random.new(seed)
  offers = model.random_offers(edit rng, 4).map(offer => Offer { ..offer, pack: :each })
  kinds = offers.map(offer => offer.plate)
  open = List.filled_by(offers.size, kind => Choice { offer: offers[kind], kind, most: 2 })
  owned = kinds.map(_ => rng.below(2))
  var floor = PriceFloor(kinds, owned, open, Totals { mass: units.max_mass, length: 1 << 40 })
  for _ in 0..20 {
    counts = owned.map(count => count + rng.below(4))
    next = rng.below(offers.size + 1)
    cents = 100 * rng.below(15)

    // Every mass that he can afford, with its length.
    var piles: List<Sum> = [Sum {}]
    for kind, offer in offers {
      piles = piles.flat_map(pile => {
        List.filled_by(counts[kind] + if kind < next { 1 } else { 3 }, count => Sum {
          mass: pile.mass + count * model.mass(offer.plate.weight),
          cost: pile.cost + max(count - counts[kind], 0) * offer.price.units,
          length: pile.length + count * model.span(offer.plate.thickness),
        })
      })
    }

    prices = floor.prices(counts, next, cents)
    for _ in 0..10 {
      Sum { mass, length, .. } = model.pick(edit rng, piles)
      expect floor.may_afford(prices, Window { low: mass, high: mass, sleeve: length }, cents)
        == piles.any(pile => pile.mass == mass and pile.length <= length and pile.cost <= cents)
    }
  }
}
