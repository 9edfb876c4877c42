import ./fixtures { bar, plate, weight }
import ./loading { Target }
import ./sharing { totals_of, want_of, whole_of }

// He owns two 5 kg plates. 10 lb plates are sold cheap and thick, or dear and thin.
fn may_afford(sleeve: Str, cents: Int, next: Int = 0) -> Bool {
  offers = [
    Offer { plate: plate("10 lb", "1 in"), pack: :each, price: 8, stock: none },
    Offer { plate: plate("10 lb", "3 in"), pack: :pair, price: 10, stock: 1 },
  ]

  target = Target { bar: bar("10 kg", sleeve), weight: weight("29 kg"), tolerance: weight("1 lb") }

  whole = whole_of([want_of(target)])
  kinds = [plate("5 kg", "1 in"), offers[0].plate, offers[1].plate]
  open = [
    Choice { offer: offers[0], kind: 1, most: 9 },
    Choice { offer: offers[1], kind: 2, most: 1 },
  ]
  var floor = PriceFloor(kinds, open, totals_of([whole]))
  prices = floor.prices([2, 0, 0], next)
  floor.may_afford(prices, whole, cents)
}

test "the floor counts the owned plates as free, and minds the sleeve" {
  expect may_afford("4 in", 1000) and not may_afford("4 in", 999)
  expect may_afford("2 in", 1600) and not may_afford("2 in", 1599)
}

test "offers that have been passed are no help" {
  expect may_afford("4 in", 9999, next: 1) and not may_afford("2 in", 9999, next: 1)
}
