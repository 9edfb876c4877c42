// Explains why some plates can't load a weight, and finds the nearest weights that they can.
import ./counts { Counts }
import ./demands { Demand }
import ./divisors { Divisors, are_to_blame }
import ./effort { Allowance }
import ./loader { Loader, can_load, scope_of }
import ./loading { Target, Window, is_loadable, stack_mass }
import ./plan { Bar, Lot, Offer }
import ./rack { Scope }
import ./sharing { Sharer }
import ./shopping { Purchase, Shop }
import ./units
import ./wants { Want, want_of }

// Why one bar or handle can't be loaded. The first of these that's true is given.
pub type Reason =
  | below_bar
  // The bar with all the plates on it has only this mass.
  | too_heavy(Int)
  | divisors(Divisors)
  // A longer sleeve would hold a loading.
  | sleeve
  // These are the fewest extra plates, of the same kinds, that would do.
  | too_few(List<Lot>)
  // These would do, but it would take too long to find out whether they're the fewest.
  | more_would_do(List<Lot>)
  // No number of these kinds of plates would do, on this sleeve.
  | wrong_sizes

pub type Cause =
  // This bar or handle can't be loaded even with all the plates to itself.
  | alone(Target, Reason)
  // Each could be loaded by itself, and it takes these extra plates to load them at once.
  | at_once(extras: List<Lot>, are_fewest: Bool)

const endless_sleeve = 1 << 60

fn can_meet(lots: [Lot], window: Window, is_mirrored: Bool) -> Bool {
  var loader = Loader(lots.map(lot => lot.plate), scope_of([window], is_mirrored))
  loader.find(loader.counts_of(lots), window) is not none
}

fn total_mass(lots: [Lot]) -> i128 { lots.sum(lot => i128(lot.count) * lot.plate.weight.mass()) }

// Finds extra plates, of the kinds that he has, that would load the demand. If every plate has the
// same price, the cheapest purchase is the one with the fewest plates.
fn extras_for(lots: [Lot], demand: Demand, is_mirrored: Bool, allowed: Allowance) -> Purchase {
  kinds = Set.of(lots.filter(lot => lot.count > 0).map(lot => lot.plate)).keys()
  offers = kinds.map(plate => Offer { plate, pack: :each, price: 1, stock: none })
  var shop = Shop(lots, offers, [demand], is_mirrored)
  shop.estimate(allowed)
}

fn shortage(lots: [Lot], target: Target, is_mirrored: Bool, allowed: Allowance) -> Reason {
  claim result is not :divisors(_)

  handle = Target { ..target, bar: Bar { ..target.bar, is_pair: false } }
  found = extras_for(lots, Demand { first: handle }, is_mirrored, allowed)
  if found.loads == 0 { return :wrong_sizes }
  extras = found.items.map(item => item.lot())
  if found.is_cheapest { :too_few(extras) } else { :more_would_do(extras) }
}

// The plates have to be unable to load the target on one bar or handle.
pub fn explain(lots: [Lot], target: Target, is_mirrored: Bool) -> Reason {
  claim if result is :divisors(found) { are_to_blame(found, lots, target) }

  window = target.window()
  if window.high < 0 { return :below_bar }
  with_everything = total_mass(lots) + target.bar.weight.mass()
  if with_everything < target.weight.mass() - target.tolerance.mass() {
    return :too_heavy(Int(with_everything))
  }

  if divisors.blocking(lots, target) is some(found) { return :divisors(found) }
  if can_meet(lots, Window { ..window, sleeve: endless_sleeve }, is_mirrored) { return :sleeve }
  shortage(lots, target, is_mirrored, effort.for_gap)
}

// A pair or a round blames the first of its bars that can't be loaded alone, just if there is one.
// Any divisors that are blamed deserve it.
pub spec fn blames_truly(cause: Cause, lots: [Lot], demand: Demand, is_mirrored: Bool) -> Bool {
  loads_first = not demand.is_single() and is_loadable(demand.first, lots, is_mirrored)
  match cause {
    :alone(target, reason) => (if loads_first {
      target == demand.second and not is_loadable(target, lots, is_mirrored)
    } else {
      target == demand.first
    }) and if reason is :divisors(found) { are_to_blame(found, lots, target) }
    :at_once(_, _) => loads_first
      and if demand.second is some(second) { is_loadable(second, lots, is_mirrored) }
  }
}

// The demand has to be one that the plates can't load.
pub fn cause_of(
  lots: [Lot],
  demand: Demand,
  is_mirrored: Bool,
  allowed: Allowance = effort.for_gap,
) -> Cause {
  claim blames_truly(result, lots, demand, is_mirrored)

  for target in demand.targets() {
    if demand.is_single() or not can_load(lots, target, is_mirrored) {
      return :alone(target, explain(lots, target, is_mirrored))
    }
  }

  found = extras_for(lots, demand, is_mirrored, allowed)
  if found.loads == 0 {
    panic("with enough plates, each bar can be loaded as it is alone")
  }

  :at_once(found.items.map(item => item.lot()), found.is_cheapest)
}

// The masses of the loadable bars that are nearest to a target, outside its tolerance.
pub data Neighbors { below: Int?, above: Int? }

type Direction = down | up

// Some plates, and the bar or the pair that they're for.
type Trial { loader: Loader, counts: Counts, sharer: Sharer? }

// Returns the mass of a side that meets the window, on both handles at once if it's for a pair.
fn Trial.side_within(edit self, window: Window) -> Int? {
  stack: Counts = if edit @sharer is some(sharer) {
    (try sharer.find(@counts, [Want { window, sleeves: 4 }]))[0]
  } else {
    (try @loader.find(@counts, window)).left
  }

  stack_mass(@loader.plates_of(stack))
}

// Returns the loadable side that's furthest in `direction` within `range`, by halving the range.
fn Trial.furthest_side(edit self, range: Window, direction: Direction) -> Int? {
  var open = range, best: Int? = none
  while open.low <= open.high {
    middle = (open.low + open.high) / 2
    half = if direction is :up {
      Window { ..open, low: middle }
    } else {
      Window { ..open, high: middle }
    }

    if @side_within(half) is some(side) {
      best = side
      if direction is :up { open.low = side + 1 } else { open.high = side - 1 }
    } else if direction is :up {
      open.high = middle - 1
    } else {
      open.low = middle + 1
    }
  }

  best
}

pub fn neighbors(lots: [Lot], target: Target, is_mirrored: Bool) -> Neighbors {
  window = target.window()

  // The loader is exact up to the heaviest weight that a plan can name.
  sleeves = want_of(target).sleeves
  heaviest = Int(min(total_mass(lots) / sleeves, units.max_mass))
  loader =
    Loader(lots.map(lot => lot.plate), Scope { mass: heaviest, sleeve: window.sleeve, is_mirrored })
  widest = Want { window: Window { ..window, low: 0, high: heaviest }, sleeves }
  sharer: Sharer? = if target.bar.is_pair { Sharer(loader, [[widest]]) } else { none }
  var trial = Trial { counts: loader.counts_of(lots), sharer, loader }
  lighter = Window { ..window, low: 0, high: min(window.low - 1, heaviest) }
  heavier = Window { ..window, low: max(window.high + 1, 0), high: heaviest }
  Neighbors {
    below: trial.furthest_side(lighter, :up).map(side => target.bar.weight.mass() + 2 * side),
    above: trial.furthest_side(heavier, :down).map(side => target.bar.weight.mass() + 2 * side),
  }
}
