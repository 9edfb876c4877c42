// Tells the search for purchases when a weight is certainly too dear. It asks an easier question
// than the loader does: can some plates make the total, in the length of all the sleeves together?
// So it may pass a weight that can't be loaded, but it never refuses one that can.
import ./choices { Choice }
import ./effort
import ./loader { counts_in }
import ./loading { Window }
import ./piles { Totals }
import ./plan { Offer, Plate }
import ./rack { Counts }
import ./sums { Sum, Sums }
import ./units { WeightUnit }

// Bounds the memory that remembered tables take. They can always be built again.
const max_remembered_sums = 4_000_000

// All that a table depends on. `offer_count` is how many of the unit's offers are still open.
type Situation { unit: WeightUnit, counts: Counts, offer_count: Int }

pub type PriceFloor {
  kinds: List<Plate>,
  choices: List<Choice>,
  // Positions in `choices`, with the most weight for the money first.
  by_value: List<Int>,
  most: Totals,
  tables: Map<Situation, Frozen<Sums>> = Map(),
  sum_count: Int = 0,
  // The effort that has gone into making and reading tables so far.
  pub readonly spent: Int = 0,
}

pub fn PriceFloor.new(kinds: [Plate], choices: [Choice], most: Totals) -> PriceFloor {
  var by_value = List.filled_by(choices.size, at => at)
  by_value.sort_with((a, b) => is_better_value(choices[a].offer, choices[b].offer))
  PriceFloor { kinds, choices, by_value, most }
}

fn pack_mass(offer: Offer) -> i128 { i128(offer.pack.plates) * offer.plate.weight.mass() }

fn is_better_value(a: Offer, b: Offer) -> Bool {
  a.price.units * pack_mass(b) < b.price.units * pack_mass(a)
}

// The most mass that he could have after spending `cents`, even if plates could be cut up. This is
// a much rougher test than a table of prices, and much quicker.
pub fn PriceFloor.most_mass(self, counts: [Int], next: Int, cents: Int) -> i128 {
  var mass: i128 = 0, unspent = cents
  for kind, count in counts { mass += i128(count) * @kinds[kind].weight.mass() }
  for at in @by_value {
    if at < next { continue }
    offer = @choices[at].offer
    packs = @choices[at].most
    if packs * offer.price.units > unspent {
      return mass + unspent * pack_mass(offer) / offer.price.units
    }

    mass += packs * pack_mass(offer)
    unspent -= packs * offer.price.units
  }

  mass
}

fn PriceFloor.with_plates(self, take table: Sums, count: Int, plate: Plate, cents: Int) -> Sums {
  item = Sum { mass: plate.weight.mass(), cents, length: plate.thickness.nanometers() }
  sums.with_copies(table, count, item, @most.mass, @most.length)
}

fn PriceFloor.build(self, situation: Situation, next: Int) -> Sums {
  var table = sums.no_plates()
  for kind, count in situation.counts { table = @with_plates(table, count, @kinds[kind], 0) }
  for choice in @choices[next..] {
    offer = choice.offer
    if offer.plate.weight.unit != situation.unit { continue }
    count = choice.most * offer.pack.plates

    // Half of a pair's price, rounded down, is never more than he'd pay.
    table = @with_plates(table, count, offer.plate, offer.price.units / offer.pack.plates)
  }

  table
}

// The search tries one more pack of an offer at a time, so the table for one pack fewer is usually
// at hand, and adding to that is much quicker than building.
fn PriceFloor.extend_previous(self, situation: Situation, next: Int) -> Sums? {
  choice = try @choices.get(next - 1)
  offer = choice.offer
  if offer.plate.weight.unit != situation.unit { return none }
  var previous = copy situation
  previous.counts[choice.kind] -= offer.pack.plates
  table: Sums = try @tables.get(previous)
  @with_plates(table, offer.pack.plates, offer.plate, 0)
}

fn PriceFloor.table_for(edit self, unit: WeightUnit, counts: [Int], next: Int) -> Frozen<Sums> {
  situation = Situation {
    unit,
    counts: counts_in(unit, @kinds, counts),
    offer_count: @choices[next..].count(choice => choice.offer.plate.weight.unit == unit),
  }

  if @tables.get(situation) is some(known) { return known }
  if @sum_count > max_remembered_sums {
    @tables.clear()
    @sum_count = 0
  }

  extended = @extend_previous(situation, next)
  per_price = if extended is none { effort.per_built_price } else { effort.per_extended_price }
  table = Frozen.of(extended else @build(situation, next))
  @spent += table.size * per_price
  @sum_count += table.size
  @tables[situation] = table
  table
}

pub type Prices { pounds: Frozen<Sums>, kilos: Frozen<Sums> }

// The prices for someone who has `counts`, and may still buy from the choices that start at `next`.
pub fn PriceFloor.prices(edit self, counts: [Int], next: Int) -> Prices {
  Prices { pounds: @table_for(:lb, counts, next), kilos: @table_for(:kg, counts, next) }
}

// A measure of the work that these prices take to build and to read.
pub fn Prices.sum_count(self) -> Int { @pounds.size + @kilos.size }

// `whole` is what all the sleeves have to meet between them.
pub fn PriceFloor.may_afford(edit self, prices: Prices, whole: Window, cents: Int) -> Bool {
  kilos = prices.kilos[..]
  var first = kilos.size
  for a in prices.pounds {
    if a.mass > whole.high { break }
    @spent += effort.per_read_price
    if a.cents > cents { continue }
    while first > 0 and a.mass + kilos[first - 1].mass >= whole.low {
      first -= 1
      @spent += effort.per_read_price
    }

    for b in kilos[first..] {
      if a.mass + b.mass > whole.high { break }
      @spent += effort.per_read_price
      if a.cents + b.cents <= cents and a.length + b.length <= whole.sleeve { return true }
    }
  }

  false
}
