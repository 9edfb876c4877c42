// A slow, plain model of SPEC.md, and small random gyms to try it on. It shares no arithmetic with
// the program.
import random
import ./demands { Demand }
import ./fixtures { bar, plate, weight }
import ./loading { Target }
import ./plan { Bar, Lift, Lot, Offer, Pack, Plan, Plate }
import ./units { Length, Money, Weight }

// In hundred-billionths of a kilogram.
pub fn mass(amount: Weight) -> Int {
  amount.thousandths * if amount.unit is :lb { 45_359_237 } else { 100_000_000 }
}

// In nanometers.
pub fn span(length: Length) -> Int {
  length.thousandths * match length.unit {
    :mm => 1000
    :cm => 10_000
    :inch => 25_400
  }
}

// A bar whose sides may not balance yet.
type Partial { left: Int = 0, right: Int = 0, left_span: Int = 0, right_span: Int = 0 }

// Tries every way to put plates on the left and the right, and returns each side's mass and the
// longer side's length for those that balance.
pub fn balanced_bars(lots: [Lot], is_mirrored: Bool) -> List<(Int, Int)> {
  var counts = Map<Plate, Int>(), bars = Set.of([Partial {}])
  for lot in lots { counts.get_or_insert(lot.plate, 0) += lot.count }
  for kind, count in counts {
    for partial in bars.keys() {
      for left in 0..=count {
        for right in 0..=count - left {
          if is_mirrored and left != right { continue }
          bars.add(Partial {
            left: partial.left + left * mass(kind.weight),
            right: partial.right + right * mass(kind.weight),
            left_span: partial.left_span + left * span(kind.thickness),
            right_span: partial.right_span + right * span(kind.thickness),
          })
        }
      }
    }
  }

  bars.keys()
    .filter(partial => partial.left == partial.right)
    .map(partial => (partial.left, max(partial.left_span, partial.right_span)))
}

pub fn reaches(bars: [(Int, Int)], target: Target) -> Bool {
  bars.any(((side, length)) => {
    error = mass(target.bar.weight) + 2 * side - mass(target.weight)
    length <= span(target.bar.sleeve) and error.abs() <= mass(target.tolerance)
  })
}

// A stack of plates, with how many it has of each kind.
type Stack { counts: List<Int> = [], mass: Int = 0, span: Int = 0 }

fn stacks_of(kinds: [Plate], counts: [Int]) -> List<Stack> {
  kind = kinds.last() else return [Stack {}]
  stacks_of(kinds[..kinds.size - 1], counts).flat_map(stack => {
    List.filled_by(counts[kinds.size - 1] + 1, count => Stack {
      counts: stack.counts + [count],
      mass: stack.mass + count * mass(kind.weight),
      span: stack.span + count * span(kind.thickness),
    })
  })
}

// Each way to take one of the stacks, `copies` times over, from each of the piles.
fn left_after(piles: [List<Int>], stacks: [Stack], copies: Int) -> List<List<Int>> {
  var rests = Set<List<Int>>()
  for pile in piles {
    for stack in stacks {
      if any kind, count in pile { count < copies * stack.counts[kind] } { continue }
      rests.add(List.filled_by(pile.size, kind => pile[kind] - copies * stack.counts[kind]))
    }
  }

  rests.keys()
}

pub fn sleeve_count(on: Bar) -> Int {
  if on.is_pair { 4 } else { 2 }
}

pub fn targets_of(demand: Demand) -> List<Target> {
  if demand.second is some(second) { [demand.first, second] } else { [demand.first] }
}

// Each way to fill a bar's or a pair's sleeves with stacks from `equals`.
fn left_after_bar(
  piles: [List<Int>],
  equals: [Stack],
  on: Bar,
  is_mirrored: Bool,
) -> List<List<Int>> {
  if is_mirrored { return left_after(piles, equals, sleeve_count(on)) }
  var rests = copy piles
  for _ in 0..sleeve_count(on) { rests = left_after(rests, equals, 1) }
  rests
}

fn counts_of(lots: [Lot]) -> Map<Plate, Int> {
  var counts = Map<Plate, Int>()
  for lot in lots { counts.get_or_insert(lot.plate, 0) += lot.count }
  counts
}

// Tries every stack on every sleeve of a bar, a pair or a round.
pub fn can_share(lots: [Lot], demand: Demand, is_mirrored: Bool) -> Bool {
  counts = counts_of(lots)
  stacks = stacks_of(counts.keys(), counts.values())
  var piles: List<List<Int>> = [counts.values()]
  for target in targets_of(demand) {
    sides = stacks.filter(stack => reaches([(stack.mass, stack.span)], target))
    piles = sides
      .group_by(stack => stack.mass)
      .values()
      .flat_map(equals => left_after_bar(piles, equals, target.bar, is_mirrored))
  }

  not piles.is_empty()
}

// Every mass that can go on all the sleeves of a bar or a pair at once.
pub fn sides_at_once(lots: [Lot], on: Bar, is_mirrored: Bool) -> List<Int> {
  counts = counts_of(lots)
  stacks = stacks_of(counts.keys(), counts.values()).filter(stack => stack.span <= span(on.sleeve))
  stacks.group_by(stack => stack.mass).filter_map((side, equals) => {
    if left_after_bar([counts.values()], equals, on, is_mirrored).is_empty() { none } else { side }
  })
}

// README.md's plain way to load each of a lift's sets, leaving out those whose sleeves can't
// match. A set has several stacks if they tie. Each is heaviest first, and goes on every sleeve.
pub fn plain_stacks(lots: [Lot], targets: [Target]) -> List<List<List<Plate>>> {
  counts = counts_of(lots)
  kinds = counts.keys().sorted_by(kind => (-mass(kind.weight), span(kind.thickness)))
  stacks = stacks_of(kinds, kinds.map(kind => counts[kind] / sleeve_count(targets[0].bar)))
  targets.filter_map(target => {
    ranked = stacks.filter(stack => reaches([(stack.mass, stack.span)], target)).map(stack => {
      error = (mass(target.bar.weight) + 2 * stack.mass - mass(target.weight)).abs()
      ((error != 0, stack.counts.sum(), error), copy stack.counts)
    })

    best = try ranked.map(((rank, _)) => rank).min()
    ranked.filter(((rank, _)) => rank == best).map(((_, used)) => {
      var plates = List<Plate>()
      for at, kind in kinds { plates.grow_by(used[at], kind) }
      plates
    })
  })
}

pub fn pick<T: Copy>(edit rng: random.Rng, choices: [T]) -> T { choices[rng.below(choices.size)] }

// The sizes are few and close, so that many stacks weigh the same, and thick enough to fill
// sleeves.
pub fn random_plate(edit rng: random.Rng) -> Plate {
  size = pick(edit rng, ["2.5 lb", "5 lb", "10 lb", "15 lb", "1 kg", "2 kg", "3 kg", "5 kg"])
  plate(size, pick(edit rng, ["10 mm", "1 in", "4 cm"]))
}

pub fn random_lots(edit rng: random.Rng, most: Int) -> List<Lot> {
  List.filled_by(rng.below(most + 1), _ => Lot {
    plate: random_plate(edit rng),
    count: 1 + rng.below(3),
  })
}

pub fn random_tolerance(edit rng: random.Rng) -> Weight {
  weight(pick(edit rng, ["0 kg", "0.25 kg", "1 lb", "1 kg"]))
}

pub fn random_target(edit rng: random.Rng, tolerance: Weight) -> Target {
  sleeve = pick(edit rng, ["2 in", "8 cm", "150 mm"])
  if rng.below(2) == 0 {
    Target { bar: bar("10 kg", sleeve), weight: weight("{8 + 2 * rng.below(16)} kg"), tolerance }
  } else {
    Target { bar: bar("15 lb", sleeve), weight: weight("{10 + 5 * rng.below(14)} lb"), tolerance }
  }
}

// A light weight on a short bar, which is a pair half the time.
pub fn random_light_target(edit rng: random.Rng, tolerance: Weight) -> Target {
  var target = random_target(edit rng, tolerance)
  target.bar.is_pair = rng.below(2) == 0
  target.weight = weight(
    if target.weight.unit is :kg {
      "{10 + 2 * rng.below(8)} kg"
    } else {
      "{10 + 5 * rng.below(10)} lb"
    }
  )

  target
}

// Free plates and equal prices are common, so that there are ties.
pub fn random_offers(edit rng: random.Rng, most: Int) -> List<Offer> {
  List.filled_by(rng.below(most + 1), _ => Offer {
    plate: random_plate(edit rng),
    pack: pick(edit rng, Pack.all),
    price: Money.units(pick(edit rng, [0, 1, 300, 301, 500, 500, 1000])),
    stock: rng.below(4),
  })
}

pub fn random_plan(edit rng: random.Rng, has_budget: Bool) -> Plan {
  tolerance = random_tolerance(edit rng)
  lifts = List.filled_by(3, _ => {
    targets = List.filled_by(4, _ => random_target(edit rng, tolerance))
    Lift { name: "lift", bar: targets[0].bar, weights: targets.map(target => target.weight) }
  })

  Plan {
    owned: random_lots(edit rng, 3),
    offers: random_offers(edit rng, 3),
    lifts,
    tolerance,
    budget: if has_budget { Money.units(100 * rng.below(12)) } else { none },
  }
}

// Each planned weight on each bar, once.
pub fn targets_in(given: Plan) -> List<Target> {
  var targets = List<Target>()
  for lift in given.lifts {
    for planned in lift.weights {
      targets.push_unique(Target { bar: lift.bar, weight: planned, tolerance: given.tolerance })
    }
  }

  targets
}

// Each planned weight once: a weight on a bar or a pair, or a round in either order.
pub fn demands_in(given: Plan) -> List<Demand> {
  var found = List<Demand>()
  for at, lift in given.lifts {
    for set, planned in lift.weights {
      first = Target { bar: lift.bar, weight: planned, tolerance: given.tolerance }
      other = lift.partner else {
        found.push_unique(Demand { first })
        continue
      }

      second = Target {
        ..first,
        bar: given.lifts[other].bar,
        weight: given.lifts[other].weights[set],
      }

      if other > at and not found.has(Demand { first: second, second: first }) {
        found.push_unique(Demand { first, second })
      }
    }
  }

  found
}

// What the till asks for goods that come to `cents`. Half a cent of tax goes up.
pub fn at_till(cents: Int, given: Plan) -> Int {
  rate = given.tax else return cents
  exact = cents * rate.units  // in hundred-thousandths of a cent
  cents + exact / 100_000 + if exact % 100_000 >= 50_000 { 1 } else { 0 }
}

// The same outcomes, with each price as it's paid at the till.
pub fn taxed(outcomes: [(Int, Int)], given: Plan) -> List<(Int, Int)> {
  outcomes.map(((cents, loads)) => (at_till(cents, given), loads))
}

// Of some prices, each with a number of weights, returns the cheapest of those that load the most.
pub fn best_within(outcomes: [(Int, Int)], max_cents: Int) -> (Int, Int)? {
  outcomes.filter(((cents, _)) => cents <= max_cents).min_by(((cents, loads)) => (-loads, cents))
}

pub fn count_loadable(lots: [Lot], targets: [Target], is_mirrored: Bool) -> Int {
  bars = balanced_bars(lots, is_mirrored)
  targets.count(target => reaches(bars, target))
}

// Returns the price and the plates of every purchase that can be made from offers with a stock.
pub fn all_purchases(offers: [Offer]) -> List<(Int, List<Lot>)> {
  offer = offers.last() else return [(0, [])]
  stock = offer.stock else panic("the model needs a stock")
  all_purchases(offers[..offers.size - 1]).flat_map(((cents, lots)) => {
    List.filled_by(stock + 1, packs => {
      count = if offer.pack is :pair { 2 * packs } else { packs }
      (cents + packs * offer.price.units, lots + [Lot { plate: offer.plate, count }])
    })
  })
}
