// Tells the search for purchases when a weight is certainly too dear. It asks an easier question
// than the loader does: can some plates make the total, in the length of both sleeves together? So
// it may pass a weight that can't be loaded, but it never refuses one that can.
import ./loader { counts_in }
import ./loading { Window }
import ./plan { Offer, Plate }
import ./rack { Counts, Scope }
import ./sums { Sum, Sums }
import ./units { WeightUnit }

// Bounds the memory that remembered tables take. They can always be built again.
const max_remembered_sums = 4_000_000

// All that a table depends on. `offer_count` is how many of the unit's offers are still open.
type Situation { unit: WeightUnit, counts: Counts, offer_count: Int }

pub type PriceFloor {
  kinds: List<Plate>,
  offers: List<Offer>,
  // Positions in `offers`, with the most weight for the money first.
  by_value: List<Int>,
  scope: Scope,
  tables: Map<Situation, Frozen<Sums>> = Map(),
  sum_count: Int = 0,
}

pub fn PriceFloor.new(kinds: [Plate], offers: [Offer], scope: Scope) -> PriceFloor {
  var by_value = List.filled_by(offers.size, at => at)
  by_value.sort_with((a, b) => {
    offers[a].price.units * pack_mass(offers[b]) < offers[b].price.units * pack_mass(offers[a])
  })

  PriceFloor { kinds, offers, by_value, scope }
}

fn pack_mass(offer: Offer) -> i128 { i128(offer.pack.plates) * offer.plate.weight.mass() }

// The most mass that he could have after spending `cents`, even if plates could be cut up. This is
// a much rougher test than a table of prices, and much quicker.
pub fn PriceFloor.most_mass(self, counts: [Int], next: Int, cents: Int) -> i128 {
  var mass: i128 = 0, unspent = cents
  for kind, count in counts { mass += i128(count) * @kinds[kind].weight.mass() }
  for at in @by_value {
    if at < next { continue }
    offer = @offers[at]
    packs = offer.stock else @scope.room_for(offer.plate)
    if packs * offer.price.units > unspent {
      return mass + unspent * pack_mass(offer) / offer.price.units
    }

    mass += packs * pack_mass(offer)
    unspent -= packs * offer.price.units
  }

  mass
}

fn PriceFloor.with_plates(self, take table: Sums, count: Int, plate: Plate, cents: Int) -> Sums {
  item = Sum { mass: plate.weight.mass(), cents, length: plate.thickness.nanometers() }
  sums.with_copies(table, count, item, 2 * @scope.mass, 2 * @scope.sleeve)
}

fn PriceFloor.build(self, situation: Situation, next: Int) -> Sums {
  var table = sums.no_plates()
  for kind, count in situation.counts { table = @with_plates(table, count, @kinds[kind], 0) }
  for offer in @offers[next..] {
    if offer.plate.weight.unit != situation.unit { continue }
    count = offer.plates_in_stock() else @scope.room_for(offer.plate)

    // Half of a pair's price, rounded down, is never more than he'd pay.
    table = @with_plates(table, count, offer.plate, offer.price.units / offer.pack.plates)
  }

  table
}

// The search tries one more pack of an offer at a time, so the table for one pack fewer is usually
// at hand, and adding to that is much quicker than building.
fn PriceFloor.extend_previous(self, situation: Situation, next: Int) -> Sums? {
  offer = try @offers.get(next - 1)
  if offer.plate.weight.unit != situation.unit { return none }
  kind = try @kinds.find(offer.plate)
  var previous = copy situation
  previous.counts[kind] -= offer.pack.plates
  table: Sums = try @tables.get(previous)
  @with_plates(table, offer.pack.plates, offer.plate, 0)
}

fn PriceFloor.table_for(edit self, unit: WeightUnit, counts: [Int], next: Int) -> Frozen<Sums> {
  situation = Situation {
    unit,
    counts: counts_in(unit, @kinds, counts),
    offer_count: @offers[next..].count(offer => offer.plate.weight.unit == unit),
  }

  if @tables.get(situation) is some(known) { return known }
  if @sum_count > max_remembered_sums {
    @tables.clear()
    @sum_count = 0
  }

  table = Frozen.of(@extend_previous(situation, next) else @build(situation, next))
  @sum_count += table.size
  @tables[situation] = table
  table
}

pub type Prices { pounds: Frozen<Sums>, kilos: Frozen<Sums> }

// The prices for someone who has `counts`, and may still buy from the offers that start at `next`.
pub fn PriceFloor.prices(edit self, counts: [Int], next: Int) -> Prices {
  Prices { pounds: @table_for(:lb, counts, next), kilos: @table_for(:kg, counts, next) }
}

pub fn Prices.may_afford(self, window: Window, cents: Int) -> Bool {
  var first = @kilos.size
  for a in @pounds {
    if a.mass > 2 * window.high { break }
    if a.cents > cents { continue }
    while first > 0 and a.mass + @kilos[first - 1].mass >= 2 * window.low { first -= 1 }
    for b in @kilos[first..] {
      if a.mass + b.mass > 2 * window.high { break }
      if a.cents + b.cents <= cents and a.length + b.length <= 2 * window.sleeve { return true }
    }
  }

  false
}
