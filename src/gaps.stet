// Explains why some plates can't load a weight, and finds the nearest weights that they can.
import ./demands { Demand }
import ./divisors { Divisors, are_to_blame }
import ./loader { Loader, scope_of }
import ./loading { Target, Window, stack_mass }
import ./plan { Lot, Offer }
import ./rack { Scope }
import ./shopping { Shop }
import ./units

// The first of these that's true is given.
pub type Reason =
  | below_bar
  // The bar with all the plates on it has only this mass.
  | too_heavy(Int)
  | divisors(Divisors)
  // A longer sleeve would hold a loading.
  | sleeve
  // These are the fewest extra plates, of the same kinds, that would do.
  | too_few(List<Lot>)
  // These would do, but it would take too long to find out whether they're the fewest.
  | more_would_do(List<Lot>)
  // No number of these kinds of plates would do, on this sleeve.
  | wrong_sizes

const endless_sleeve = 1 << 60

// About a third of a second.
const patience_per_gap = 10_000_000

fn can_meet(lots: [Lot], window: Window, is_mirrored: Bool) -> Bool {
  var loader = Loader(lots.map(lot => lot.plate), scope_of([window], is_mirrored))
  loader.find(loader.counts_of(lots), window) is not none
}

fn total_mass(lots: [Lot]) -> i128 { lots.sum(lot => i128(lot.count) * lot.plate.weight.mass()) }

// If every plate has the same price, the cheapest purchase is the one with the fewest plates.
fn shortage(lots: [Lot], target: Target, is_mirrored: Bool, patience: Int) -> Reason {
  claim result is not :divisors(_)

  kinds = Set.of(lots.filter(lot => lot.count > 0).map(lot => lot.plate)).keys()
  offers = kinds.map(plate => Offer { plate, pack: :each, price: 1, stock: none })
  var shop = Shop(lots, offers, [Demand { first: target }], is_mirrored)
  found = shop.estimate(patience)
  if found.purchase.loads == 0 { return :wrong_sizes }
  extras = found.purchase.items.map(item => item.lot())
  if found.is_cheapest { :too_few(extras) } else { :more_would_do(extras) }
}

// The target has to be one that the plates can't load.
pub fn explain(lots: [Lot], target: Target, is_mirrored: Bool) -> Reason {
  claim if result is :divisors(found) { are_to_blame(found, lots, target) }

  window = target.window()
  if window.high < 0 { return :below_bar }
  with_everything = total_mass(lots) + target.bar.weight.mass()
  if with_everything < target.weight.mass() - target.tolerance.mass() {
    return :too_heavy(Int(with_everything))
  }

  if divisors.blocking(lots, target) is some(found) { return :divisors(found) }
  if can_meet(lots, Window { ..window, sleeve: endless_sleeve }, is_mirrored) { return :sleeve }
  shortage(lots, target, is_mirrored, patience_per_gap)
}

// The masses of the loadable bars that are nearest to a target, outside its tolerance.
pub data Neighbors { below: Int?, above: Int? }

type Direction = down | up

// Returns the loadable side that's furthest in `direction` within `range`, by halving the range.
fn furthest_side(edit loader: Loader, counts: [Int], range: Window, direction: Direction) -> Int? {
  var open = range, best: Int? = none
  while open.low <= open.high {
    middle = (open.low + open.high) / 2
    half = if direction is :up {
      Window { ..open, low: middle }
    } else {
      Window { ..open, high: middle }
    }

    if loader.find(counts, half) is some(sides) {
      side = stack_mass(loader.plates_of(sides.left))
      best = side
      if direction is :up { open.low = side + 1 } else { open.high = side - 1 }
    } else if direction is :up {
      open.high = middle - 1
    } else {
      open.low = middle + 1
    }
  }

  best
}

pub fn neighbors(lots: [Lot], target: Target, is_mirrored: Bool) -> Neighbors {
  window = target.window()

  // The loader is exact up to the heaviest weight that a plan can name.
  heaviest = Int(min(total_mass(lots) / 2, units.max_mass))
  var loader =
    Loader(lots.map(lot => lot.plate), Scope { mass: heaviest, sleeve: window.sleeve, is_mirrored })
  counts = loader.counts_of(lots)
  lighter = Window { ..window, low: 0, high: min(window.low - 1, heaviest) }
  heavier = Window { ..window, low: max(window.high + 1, 0), high: heaviest }
  Neighbors {
    below: furthest_side(edit loader, counts, lighter, :up)
      .map(side => target.bar.weight.mass() + 2 * side),
    above: furthest_side(edit loader, counts, heavier, :down)
      .map(side => target.bar.weight.mass() + 2 * side),
  }
}
