// Tells the search for purchases when a weight is certainly too dear. It asks an easier question
// than the loader does: can some plates make the total, in the length of all the sleeves together?
// So it may pass a weight that can't be loaded, but it never refuses one that can.
import ./choices { Choice }
import ./counts { Counts, counts_in, first_over }
import ./effort
import ./loading { Window }
import ./plan { Offer, Plate }
import ./slots { Totals }
import ./sums { Sum, Sums }
import ./tables { Tables }
import ./units { WeightUnit }

// Bounds the memory that remembered tables take. They can always be built again.
const max_remembered_sums = 4_000_000

// All that a table depends on. `next` is the first choice in this unit that's still open.
type Situation { unit: WeightUnit, counts: Counts, next: Int }

// Sums that cost more than `max_cents` may be missing. Deep in a search, that's most of them.
type Table { sums: Frozen<Sums>, max_cents: Int }

pub type PriceFloor {
  kinds: List<Plate>,
  owned: Counts,
  choices: List<Choice>,
  // Positions in `choices`, with the most weight for the money first.
  by_value: List<Int>,
  most: Totals,
  tables: Map<Situation, Table> = Map(),
  sum_count: Int = 0,
  // The effort that has gone into making and reading tables so far.
  pub readonly spent: Int = 0,
}

pub fn PriceFloor.new(kinds: [Plate], owned: [Int], choices: [Choice], most: Totals) -> PriceFloor {
  var by_value = List.filled_by(choices.size, at => at)
  by_value.sort_with((a, b) => is_better_value(choices[a].offer, choices[b].offer))
  PriceFloor { kinds, owned, choices, by_value, most }
}

fn pack_mass(offer: Offer) -> i128 { i128(offer.pack.plates) * offer.plate.weight.mass() }

fn is_better_value(a: Offer, b: Offer) -> Bool {
  a.price.units * pack_mass(b) < b.price.units * pack_mass(a)
}

// The most mass that he could have after spending `cents`, even if plates could be cut up. This is
// a much rougher test than a table of prices, and much quicker.
pub fn PriceFloor.most_mass(self, counts: [Int], next: Int, cents: Int) -> i128 {
  var mass: i128 = 0, unspent = cents
  for kind, count in counts { mass += i128(count) * @kinds[kind].weight.mass() }
  for at in @by_value {
    if at < next { continue }
    offer = @choices[at].offer
    packs = @choices[at].most
    if packs * offer.price.units > unspent {
      return mass + unspent * pack_mass(offer) / offer.price.units
    }

    mass += packs * pack_mass(offer)
    unspent -= packs * offer.price.units
  }

  mass
}

fn PriceFloor.with_plates(
  edit self,
  take table: Sums,
  count: Int,
  plate: Plate,
  cents: Int,
) -> Sums {
  item = Sum { mass: plate.weight.mass(), cost: cents, length: plate.thickness.nanometers() }
  grown = sums.with_copies(table, count, item, @most.mass, @most.length)

  // The plates are merged in batches that double in size.
  var unmerged = count
  while unmerged > 0 {
    @spent += grown.size * effort.per_merged_price
    unmerged /= 2
  }

  grown
}

// The table for someone who has bought nothing. It's the one for the later offers, and one more.
fn PriceFloor.build(edit self, situation: Situation) -> Sums {
  if situation.next == @choices.size {
    var table = sums.no_plates()
    for kind, count in situation.counts { table = @with_plates(table, count, @kinds[kind], 0) }
    return table
  }

  Choice { offer, most, .. } = @choices[situation.next]
  later = @table_for(situation.unit, situation.counts, situation.next + 1, Int.max_value())

  // Half of a pair's price, rounded down, is never more than he'd pay.
  @with_plates(later, most * offer.pack.plates, offer.plate, offer.price.units / offer.pack.plates)
}

// The table for someone who has bought some of `kind`, from the one for fewer of those. The search
// tries one more pack at a time, so the table for one pack fewer is usually at hand.
fn PriceFloor.extend(edit self, situation: Situation, kind: Int, cents: Int) -> Sums {
  var fewer = copy situation
  for plates in [1, 2, situation.counts[kind] - @owned[kind]] {
    fewer.counts[kind] = situation.counts[kind] - plates
    if @known(fewer, cents) is not none { break }
  }

  table = @table_for(fewer.unit, fewer.counts, fewer.next, cents)
  @spent += table.size * effort.per_read_price
  affordable = table.filter(sum => sum.cost <= cents)
  @with_plates(affordable, situation.counts[kind] - fewer.counts[kind], @kinds[kind], 0)
}

fn PriceFloor.known(self, situation: Situation, cents: Int) -> Frozen<Sums>? {
  table = try @tables.get(situation)
  if cents <= table.max_cents { table.sums } else { none }
}

fn PriceFloor.table_for(
  edit self,
  unit: WeightUnit,
  counts: [Int],
  next: Int,
  cents: Int,
) -> Frozen<Sums> {
  skipped = @choices[next..].find_where(choice => choice.offer.plate.weight.unit == unit)
  situation = Situation {
    unit,
    counts: counts_in(unit, @kinds, counts),
    next: next + (skipped else @choices.size - next),
  }

  if @known(situation, cents) is some(known) { return known }
  table = match first_over(situation.counts, @owned) {
    some(kind) => Table { sums: Frozen.of(@extend(situation, kind, cents)), max_cents: cents }
    none => Table { sums: Frozen.of(@build(situation)), max_cents: Int.max_value() }
  }

  if @sum_count > max_remembered_sums {
    @tables.clear()
    @sum_count = 0
  }

  @sum_count += table.sums.size
  @tables[situation] = table
  table.sums
}

// The prices up to `cents` for someone who has `counts`, which include all that he owns, and may
// still buy from the choices that start at `next`.
pub fn PriceFloor.prices(edit self, counts: [Int], next: Int, cents: Int) -> Tables {
  Tables {
    pounds: @table_for(:lb, counts, next, cents),
    kilos: @table_for(:kg, counts, next, cents),
  }
}

// `whole` is what all the sleeves have to meet between them.
pub fn PriceFloor.may_afford(edit self, prices: Tables, whole: Window, cents: Int) -> Bool {
  kilos = prices.kilos[..]
  var first = kilos.size
  for a in prices.pounds {
    if a.mass > whole.high { break }
    @spent += effort.per_read_price
    if a.cost > cents { continue }
    while first > 0 and a.mass + kilos[first - 1].mass >= whole.low {
      first -= 1
      @spent += effort.per_read_price
    }

    for b in kilos[first..] {
      if a.mass + b.mass > whole.high { break }
      @spent += effort.per_read_price
      if a.cost + b.cost <= cents and a.length + b.length <= whole.sleeve { return true }
    }
  }

  false
}
