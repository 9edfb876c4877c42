// Shows that a weight is out of reach because of the plates' common divisors.
import ./loading { Loading, Target, Window, is_balanced, is_within_tolerance, mass_of }
import ./plan { Lot, Plate }
import ./units { WeightUnit }

// The greatest common divisor of the masses of each unit's plates, or 0 if there are none.
pub data Divisors { pounds: Size, kilos: Size }

spec fn divides(divisor: Int, mass: Int) -> Bool { divisor > 0 and mass % divisor == 0 }

spec fn is_multiple(plate: Plate, divisors: Divisors) -> Bool {
  divides(
    if plate.weight.unit is :lb { divisors.pounds } else { divisors.kilos },
    plate.weight.mass(),
  )
}

// All of his plates are multiples of these, and no plates that are could make the weight, however
// many he had and however long the sleeve.
pub spec fn are_to_blame(divisors: Divisors, lots: [Lot], target: Target) -> Bool {
  (every lot in lots {
    if lot.count > 0 { is_multiple(lot.plate, divisors) }
  })
    and every loading: Loading {
      if is_balanced(loading) and every plate in loading.left { is_multiple(plate, divisors) } {
        not is_within_tolerance(loading, target)
      }
    }
}

fn divisor_of(lots: [Lot], unit: WeightUnit) -> Size {
  claim every lot in lots {
    if lot.count > 0 and lot.plate.weight.unit == unit { divides(result, lot.plate.weight.mass()) }
  }

  var divisor: Size = 0
  for lot in lots {
    if lot.count > 0 and lot.plate.weight.unit == unit {
      divisor = divisor.gcd(lot.plate.weight.mass())
    }
  }

  divisor
}

// Whether some multiple of `step` is from `low` to `high`.
fn has_multiple(step: Size, low: Int, high: Int) -> Bool {
  claim if not result {
    every n: Int {
      if n >= 0 { not (low <= n * step <= high) }
    }
  }

  high >= 0 and low <= if step == 0 { 0 } else { high - high % step }
}

spec fn combined(divisors: Divisors, a: Int, b: Int) -> Int {
  a * divisors.pounds + b * divisors.kilos
}

spec fn is_missed(divisors: Divisors, window: Window) -> Bool {
  every a: Int, b: Int {
    if a >= 0 and b >= 0 { not (window.low <= combined(divisors, a, b) <= window.high) }
  }
}

fn Divisors.reach(self, window: Window) -> Bool {
  claim if not result { is_missed(self, window) }

  most = if @pounds == 0 { 0 } else { window.high / @pounds }
  for a in 0..most + 1 {
    invariant every done in 0..a {
      every b: Int {
        if b >= 0 { not (window.low <= combined(self, done, b) <= window.high) }
      }
    }

    if has_multiple(@kilos, window.low - a * @pounds, window.high - a * @pounds) { return true }
  }

  false
}

// How many times `divisor` goes into those of the plates that are in `unit`.
spec fn steps(plates: [Plate], unit: WeightUnit, divisor: Int) -> Int {
  claim result >= 0

  last = plates.last() else return 0
  own = if last.weight.unit == unit and divisor > 0 { last.weight.mass() / divisor } else { 0 }
  steps(plates[..plates.size - 1], unit, divisor) + own
}

proof fn stack_is_whole_steps(plates: [Plate], divisors: Divisors) {
  require every plate in plates { is_multiple(plate, divisors) }
  claim mass_of(plates)
    == combined(divisors, steps(plates, :lb, divisors.pounds), steps(plates, :kg, divisors.kilos))

  if plates.size > 0 { stack_is_whole_steps(plates[..plates.size - 1], divisors) }
}

// Returns the divisors if they alone keep the target out of reach, even for sides that don't match.
pub fn blocking(lots: [Lot], target: Target) -> Divisors? {
  claim if result is some(found) { are_to_blame(found, lots, target) }

  divisors = Divisors { pounds: divisor_of(lots, :lb), kilos: divisor_of(lots, :kg) }
  window = target.window()
  if divisors.reach(window) { return none }
  prove every loading: Loading {
    if every plate in loading.left { is_multiple(plate, divisors) } {
      not (window.low <= mass_of(loading.left) <= window.high)
    }
  } by {
    stack_is_whole_steps(loading.left, divisors)
  }

  divisors
}
