// Random gyms with as many plates as a real garage, and a model that can cope with them. Like
// model.tests it tries everything and shares nothing with the searches, but it lists each stack
// once, where that one lists each pair of stacks for each purchase.
import random
import ./demands { Demand }
import ./fixtures { length, plate, weight }
import ./loading { Target }
import ./model { mass, pick, span }
import ./plan { Bar, Lift, Lot, Offer, Pack, Plan, Plate }
import ./units { Money }

// A plate's weight, its two usual thicknesses, and about what it costs.
const catalog: List<(Text, Text, Text, Int)> = [
  ("45 lb", "1.4 in", "60 mm", 40),
  ("35 lb", "1.3 in", "50 mm", 32),
  ("25 lb", "1.2 in", "40 mm", 24),
  ("10 lb", "0.9 in", "1 in", 11),
  ("5 lb", "0.7 in", "2 cm", 6),
  ("2.5 lb", "0.6 in", "0.7 in", 4),
  ("20 kg", "35 mm", "55 mm", 42),
  ("10 kg", "28 mm", "4 cm", 22),
  ("5 kg", "24 mm", "26 mm", 12),
  ("2.5 kg", "19 mm", "22 mm", 7),
  ("1.25 kg", "16 mm", "18 mm", 4),
]

fn random_listing(edit rng: random.Rng) -> (Plate, Int) {
  (size, thin, thick, price) = pick(edit rng, catalog)
  (plate(size, if rng.below(4) == 0 { thick } else { thin }), price)
}

// Three offers in four have no limit on their stock.
fn random_offer(edit rng: random.Rng) -> Offer {
  (listed, usual_price) = random_listing(edit rng)
  pack = pick(edit rng, Pack.all)
  cents = usual_price * pick(edit rng, [0, 60, 75, 99, 100, 100, 125, 150])
  Offer {
    plate: listed,
    pack,
    price: Money.units(if pack is :pair { 2 * cents - cents / 10 } else { cents }),
    stock: if rng.below(4) == 0 { rng.below(4) } else { none },
  }
}

fn random_lift(edit rng: random.Rng, bar: Bar, steps: Int) -> Lift {
  weights = List.filled_by(4, _ => {
    step = rng.below(steps)
    weight(if rng.below(3) == 0 { "{20 + step * 5 / 2} kg" } else { "{40 + 5 * step} lb" })
  })

  Lift { name: "lift", bar, weights }
}

// Has 7 to 10 lots, 4 to 7 offers and 12 sets. The weights go up to about five times `steps`, in
// pounds above the bar.
pub fn random_garage(edit rng: random.Rng, sleeve: Str, steps: Int) -> Plan {
  long = Bar { name: "long", weight: weight("45 lb"), sleeve: length(sleeve) }
  short = Bar { name: "short", weight: weight("10 kg"), sleeve: length("3 in") }
  Plan {
    owned: List.filled_by(7 + rng.below(4), _ => Lot {
      plate: random_listing(edit rng).0,
      count: pick(edit rng, [1, 1, 2, 3]),
    }),
    offers: List.filled_by(4 + rng.below(4), _ => random_offer(edit rng)),
    lifts: [long, short, long].map(bar => random_lift(edit rng, bar, steps)),
    tolerance: weight(pick(edit rng, ["0 kg", "0.25 kg", "0.5 lb", "1 lb"])),
    budget: if rng.below(2) == 0 { Money.units(100 * rng.below(60)) } else { none },
  }
}

// Has four lifts of three sets on short sleeves. At least one is on a pair or in a superset.
pub fn random_shared_garage(edit rng: random.Rng) -> Plan {
  var given = random_garage(edit rng, "1 in", 1)
  given.owned.truncate(5)
  given.offers.truncate(4)
  bars = [("20 lb", "3.5 in"), ("10 lb", "2.5 in"), ("5 kg", "2 in")].map(((size, sleeve)) => {
    Bar {
      name: "bar of {size}",
      weight: weight(size),
      sleeve: length(sleeve),
      is_pair: size == "10 lb" or rng.below(4) == 0,
    }
  })

  given.lifts = List.filled_by(4, at => {
    bar = if at == 0 { bars[1] } else { pick(edit rng, bars) }
    weights = List.filled_by(3, _ => {
      step = rng.below(9)
      weight(if bar.weight.unit is :kg { "{5 + 5 * (step / 2)} kg" } else { "{20 + 5 * step} lb" })
    })

    Lift { name: "lift {at}", bar, weights }
  })

  for (a, b) in pick(edit rng, [[(0, 1), (2, 3)], [(0, 2), (1, 3)], [(0, 3), (1, 2)]]) {
    if given.lifts[a].bar == given.lifts[b].bar or rng.below(4) == 0 { continue }
    given.lifts[a].partner = b
    given.lifts[b].partner = a
  }

  given
}

// A number for each kind of plate in the garage.
type Tally = List<Int>

type Stack { counts: Tally = [], mass: Int = 0, span: Int = 0 }

pub type Garage {
  kinds: List<Plate>,
  offers: List<Offer>,
  // For each planned weight, the extra plates that each of its loadings would take. A loading is
  // left out if another takes only some of those.
  shortfalls: Map<Demand, List<Tally>>,
}

fn tally_of(kinds: [Plate], lots: [Lot]) -> Tally {
  kinds.map(kind => lots.sum(lot => if lot.plate == kind { lot.count } else { 0 }))
}

fn is_within(some_plates: [Int], others: [Int]) -> Bool {
  every kind, count in some_plates { count <= others[kind] }
}

// Every stack of the plates that there are, up to these limits.
fn all_stacks(kinds: [Plate], most: [Int], max_mass: Int, max_span: Int) -> List<Stack> {
  var stacks: List<Stack> = [Stack {}]
  for at, kind in kinds {
    var longer = List<Stack>()
    for stack in stacks {
      for count in 0..=most[at] {
        total = stack.mass + count * mass(kind.weight)
        used = stack.span + count * span(kind.thickness)
        if total > max_mass or used > max_span { break }
        longer.push(Stack { counts: stack.counts + [count], mass: total, span: used })
      }
    }

    stacks = longer
  }

  stacks
}

// The plates that one of `firsts` and one of `seconds` would take together, if there are so many.
fn totals_of(firsts: [Tally], seconds: [Tally], most: [Int]) -> List<Tally> {
  var totals = Set<Tally>()
  for a in firsts {
    for b in seconds {
      if any kind, limit in most { a[kind] + b[kind] > limit } { continue }
      totals.add(List.filled_by(most.size, kind => a[kind] + b[kind]))
    }
  }

  totals.keys()
}

// The plates that each way to load a bar or a pair would take.
fn uses_of(target: Target, stacks: [Stack], most: [Int], is_mirrored: Bool) -> List<Tally> {
  sides = stacks.filter(stack => model.reaches([(stack.mass, stack.span)], target))
  sides.group_by(stack => stack.mass).values().flat_map(equals => {
    tallies = equals.map(stack => stack.counts)
    if is_mirrored {
      copies = tallies.map(tally => tally.map(count => count * model.sleeve_count(target.bar)))
      return copies.filter(tally => is_within(tally, most))
    }

    handles = totals_of(tallies, tallies, most)
    if target.bar.is_pair { totals_of(handles, handles, most) } else { handles }
  })
}

fn shortfalls_of(
  demand: Demand,
  stacks: [Stack],
  owned: [Int],
  most: [Int],
  is_mirrored: Bool,
) -> List<Tally> {
  var uses = uses_of(demand.first, stacks, most, is_mirrored), least = List<Tally>()
  if demand.second is some(second) {
    uses = totals_of(uses, uses_of(second, stacks, most, is_mirrored), most)
  }

  for used in uses {
    short = List.filled_by(owned.size, kind => max(used[kind] - owned[kind], 0))
    if least.any(other => is_within(other, short)) { continue }
    least.retain(other => not is_within(short, other))
    least.push(short)
  }

  least
}

// More plates than any of these bars can hold.
const plenty = 99

fn plates_in(offer: Offer, packs: Int) -> Int {
  if offer.pack is :pair { 2 * packs } else { packs }
}

pub fn all_for_sale(given: Plan) -> List<Lot> {
  given.offers.map(offer => Lot {
    plate: offer.plate,
    count: plates_in(offer, offer.stock else plenty),
  })
}

pub fn Garage.new(given: Plan, is_mirrored: Bool) -> Garage {
  for_sale = all_for_sale(given)
  kinds = Set.of((given.owned + for_sale).map(lot => lot.plate)).keys()
  owned = tally_of(kinds, given.owned)
  most = tally_of(kinds, given.owned + for_sale)
  targets = model.targets_in(given)
  heaviest = targets
      .map(target => mass(target.weight) + mass(target.tolerance) - mass(target.bar.weight))
      .max()
    else 0
  longest = targets.map(target => span(target.bar.sleeve)).max() else 0
  stacks = all_stacks(kinds, most, heaviest / 2, longest)
  Garage {
    kinds,
    offers: given.offers,
    shortfalls: Map.of(
      model.demands_in(given),
      demand => (copy demand, shortfalls_of(demand, stacks, owned, most, is_mirrored)),
    ),
  }
}

fn Garage.loaded_by(self, extra: [Int]) -> List<Demand> {
  @shortfalls.keys().filter(demand => @shortfalls[demand].any(short => is_within(short, extra)))
}

// The planned weights that he can load if he buys these.
pub fn Garage.loaded_with(self, bought: [Lot]) -> List<Demand> {
  @loaded_by(tally_of(@kinds, bought))
}

// The lowest price of at least `count` plates from these offers, or none if there aren't so many.
fn cheapest(offers: [Offer], count: Int) -> Int? {
  if count <= 0 { return 0 }
  offer = try offers.first()
  List
    .filled_by(min(offer.stock else count, count) + 1, packs => packs)
    .filter_map(
      packs => packs * offer.price.units
        + try cheapest(offers[1..], count - plates_in(offer, packs))
    )
    .min()
}

// The price in cents of each purchase that could be worth making, and how many weights it loads.
// Such a purchase is just enough for one loading each of some of the weights.
pub fn Garage.outcomes(self) -> List<(Int, Int)> {
  var baskets = Set.of([List.filled(@kinds.size, 0)])
  for _, ways in @shortfalls {
    for basket in baskets.keys() {
      if ways.any(short => is_within(short, basket)) { continue }
      for short in ways {
        baskets.add(List.filled_by(short.size, kind => max(short[kind], basket[kind])))
      }
    }
  }

  by_kind = @kinds.map(kind => @offers.filter(offer => offer.plate == kind))
  baskets.keys().map(basket => {
    var cents = 0
    for kind, count in basket {
      cents += cheapest(by_kind[kind], count) else panic("it's in stock")
    }

    (cents, @loaded_by(basket).size)
  })
}

test "the two models agree on small gyms" (seed: u64, is_mirrored: Bool) {
  var rng = random.new(seed)
  given = model.random_plan(edit rng, false)
  targets = model.targets_in(given)
  garage = Garage(given, is_mirrored)
  outcomes = garage.outcomes()
  plain = model.all_purchases(given.offers).map(((cents, lots)) => {
    bars = model.balanced_bars(given.owned + lots, is_mirrored)
    expect garage.loaded_with(lots).map(demand => demand.first)
      == targets.filter(target => model.reaches(bars, target))
    (cents, garage.loaded_with(lots).size)
  })

  for (limit, _) in plain {
    expect model.best_within(outcomes, limit) == model.best_within(plain, limit)
  }
}

test "the two models agree on pairs and rounds" (seed: u64, is_mirrored: Bool) {
  set_time_limit(120s)
  var rng = random.new(seed)
  var given = random_shared_garage(edit rng)
  given.offers.clear()
  for edit lot in given.owned { lot.count = 1 + rng.below(5) }
  expect Garage(given, is_mirrored).loaded_with([])
    == model.demands_in(given).filter(demand => model.can_share(given.owned, demand, is_mirrored))
}
