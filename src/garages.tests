// Random gyms with as many plates as a real garage, and a model that can cope with them. Like
// model.tests it tries everything and shares nothing with the searches, but it lists each stack
// once, where that one lists each pair of stacks for each purchase.
import random
import ./fixtures { length, plate, weight }
import ./loading { Target }
import ./model { mass, pick, span }
import ./plan { Bar, Lift, Lot, Offer, Pack, Plan, Plate }
import ./units { Money }

// A plate's weight, its two usual thicknesses, and about what it costs.
const catalog: List<(Text, Text, Text, Int)> = [
  ("45 lb", "1.4 in", "60 mm", 40),
  ("35 lb", "1.3 in", "50 mm", 32),
  ("25 lb", "1.2 in", "40 mm", 24),
  ("10 lb", "0.9 in", "1 in", 11),
  ("5 lb", "0.7 in", "2 cm", 6),
  ("2.5 lb", "0.6 in", "0.7 in", 4),
  ("20 kg", "35 mm", "55 mm", 42),
  ("10 kg", "28 mm", "4 cm", 22),
  ("5 kg", "24 mm", "26 mm", 12),
  ("2.5 kg", "19 mm", "22 mm", 7),
  ("1.25 kg", "16 mm", "18 mm", 4),
]

fn random_listing(edit rng: random.Rng) -> (Plate, Int) {
  (size, thin, thick, price) = pick(edit rng, catalog)
  (plate(size, if rng.below(4) == 0 { thick } else { thin }), price)
}

// Three offers in four have no limit on their stock.
fn random_offer(edit rng: random.Rng) -> Offer {
  (listed, usual_price) = random_listing(edit rng)
  pack = pick(edit rng, Pack.all)
  cents = usual_price * pick(edit rng, [0, 60, 75, 99, 100, 100, 125, 150])
  Offer {
    plate: listed,
    pack,
    price: Money.units(if pack is :pair { 2 * cents - cents / 10 } else { cents }),
    stock: if rng.below(4) == 0 { rng.below(4) } else { none },
  }
}

fn random_lift(edit rng: random.Rng, bar: Bar, steps: Int) -> Lift {
  weights = List.filled_by(4, _ => {
    step = rng.below(steps)
    weight(if rng.below(3) == 0 { "{20 + step * 5 / 2} kg" } else { "{40 + 5 * step} lb" })
  })

  Lift { name: "lift", bar, weights }
}

// Has 7 to 10 lots, 4 to 7 offers and 12 sets. The weights go up to about five times `steps`, in
// pounds above the bar.
pub fn random_garage(edit rng: random.Rng, sleeve: Str, steps: Int) -> Plan {
  long = Bar { name: "long", weight: weight("45 lb"), sleeve: length(sleeve) }
  short = Bar { name: "short", weight: weight("10 kg"), sleeve: length("3 in") }
  Plan {
    owned: List.filled_by(7 + rng.below(4), _ => Lot {
      plate: random_listing(edit rng).0,
      count: pick(edit rng, [1, 1, 2, 3]),
    }),
    offers: List.filled_by(4 + rng.below(4), _ => random_offer(edit rng)),
    lifts: [long, short, long].map(bar => random_lift(edit rng, bar, steps)),
    tolerance: weight(pick(edit rng, ["0 kg", "0.25 kg", "0.5 lb", "1 lb"])),
    budget: if rng.below(2) == 0 { Money.units(100 * rng.below(60)) } else { none },
  }
}

// A number for each kind of plate in the garage.
type Tally = List<Int>

type Stack { counts: Tally = [], mass: Int = 0, span: Int = 0 }

pub type Garage {
  kinds: List<Plate>,
  offers: List<Offer>,
  // For each target, the extra plates that each of its loadings would take. A loading is left out
  // if another takes only some of those.
  shortfalls: Map<Target, List<Tally>>,
}

fn tally_of(kinds: [Plate], lots: [Lot]) -> Tally {
  kinds.map(kind => lots.sum(lot => if lot.plate == kind { lot.count } else { 0 }))
}

fn is_within(some_plates: [Int], others: [Int]) -> Bool {
  every kind, count in some_plates { count <= others[kind] }
}

// Every stack of the plates that there are, up to these limits.
fn all_stacks(kinds: [Plate], most: [Int], max_mass: Int, max_span: Int) -> List<Stack> {
  var stacks: List<Stack> = [Stack {}]
  for at, kind in kinds {
    var longer = List<Stack>()
    for stack in stacks {
      for count in 0..=most[at] {
        total = stack.mass + count * mass(kind.weight)
        used = stack.span + count * span(kind.thickness)
        if total > max_mass or used > max_span { break }
        longer.push(Stack { counts: stack.counts + [count], mass: total, span: used })
      }
    }

    stacks = longer
  }

  stacks
}

fn shortfalls_of(
  target: Target,
  stacks: [Stack],
  owned: [Int],
  most: [Int],
  is_mirrored: Bool,
) -> List<Tally> {
  sides = stacks.filter(stack => model.reaches([(stack.mass, stack.span)], target))
  var least = List<Tally>()
  for _, equals in sides.group_by(stack => stack.mass) {
    for at, left in equals {
      for right in if is_mirrored { equals[at..at + 1] } else { equals[at..] } {
        if any kind, limit in most { left.counts[kind] + right.counts[kind] > limit } { continue }
        short = List.filled_by(
          owned.size,
          kind => max(left.counts[kind] + right.counts[kind] - owned[kind], 0),
        )
        if least.any(other => is_within(other, short)) { continue }
        least.retain(other => not is_within(short, other))
        least.push(short)
      }
    }
  }

  least
}

// More plates than any of these bars can hold.
const plenty = 99

fn plates_in(offer: Offer, packs: Int) -> Int {
  if offer.pack is :pair { 2 * packs } else { packs }
}

pub fn all_for_sale(given: Plan) -> List<Lot> {
  given.offers.map(offer => Lot {
    plate: offer.plate,
    count: plates_in(offer, offer.stock else plenty),
  })
}

pub fn Garage.new(given: Plan, is_mirrored: Bool) -> Garage {
  for_sale = all_for_sale(given)
  kinds = Set.of((given.owned + for_sale).map(lot => lot.plate)).keys()
  owned = tally_of(kinds, given.owned)
  most = tally_of(kinds, given.owned + for_sale)
  targets = model.targets_in(given)
  heaviest = targets
      .map(target => mass(target.weight) + mass(target.tolerance) - mass(target.bar.weight))
      .max()
    else 0
  longest = targets.map(target => span(target.bar.sleeve)).max() else 0
  stacks = all_stacks(kinds, most, heaviest / 2, longest)
  Garage {
    kinds,
    offers: given.offers,
    shortfalls: Map.of(
      targets,
      target => (copy target, shortfalls_of(target, stacks, owned, most, is_mirrored)),
    ),
  }
}

fn Garage.loaded_by(self, extra: [Int]) -> List<Target> {
  @shortfalls.keys().filter(target => @shortfalls[target].any(short => is_within(short, extra)))
}

// The planned weights that he can load if he buys these.
pub fn Garage.loaded_with(self, bought: [Lot]) -> List<Target> {
  @loaded_by(tally_of(@kinds, bought))
}

// The lowest price of at least `count` plates from these offers, or none if there aren't so many.
fn cheapest(offers: [Offer], count: Int) -> Int? {
  if count <= 0 { return 0 }
  offer = try offers.first()
  List
    .filled_by(min(offer.stock else count, count) + 1, packs => packs)
    .filter_map(
      packs => packs * offer.price.units
        + try cheapest(offers[1..], count - plates_in(offer, packs))
    )
    .min()
}

// The price in cents of each purchase that could be worth making, and how many weights it loads.
// Such a purchase is just enough for one loading each of some of the weights.
pub fn Garage.outcomes(self) -> List<(Int, Int)> {
  var baskets = Set.of([List.filled(@kinds.size, 0)])
  for _, ways in @shortfalls {
    for basket in baskets.keys() {
      if ways.any(short => is_within(short, basket)) { continue }
      for short in ways {
        baskets.add(List.filled_by(short.size, kind => max(short[kind], basket[kind])))
      }
    }
  }

  by_kind = @kinds.map(kind => @offers.filter(offer => offer.plate == kind))
  baskets.keys().map(basket => {
    var cents = 0
    for kind, count in basket {
      cents += cheapest(by_kind[kind], count) else panic("it's in stock")
    }

    (cents, @loaded_by(basket).size)
  })
}

test "the two models agree on small gyms" (seed: u64, is_mirrored: Bool) {
  var rng = random.new(seed)
  given = model.random_plan(edit rng, false)
  targets = model.targets_in(given)
  garage = Garage(given, is_mirrored)
  outcomes = garage.outcomes()
  plain = model.all_purchases(given.offers).map(((cents, lots)) => {
    bars = model.balanced_bars(given.owned + lots, is_mirrored)
    expect garage.loaded_with(lots) == targets.filter(target => model.reaches(bars, target))
    (cents, garage.loaded_with(lots).size)
  })

  for (limit, _) in plain {
    expect model.best_within(outcomes, limit) == model.best_within(plain, limit)
  }
}
