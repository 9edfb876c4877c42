// The rules for a loaded bar. They know nothing about how a loading is found, so that they can
// judge the search's answers. They're for one bar or one handle, and demands.stet has the rest.
import ./plan { Bar, Lift, Lot, Plan, Plate }
import ./units { Weight }

// A planned weight on a particular bar.
pub data Target { bar: Bar, weight: Weight, tolerance: Weight }

pub fn target_of(lift: Lift, weight: Weight, plan: Plan) -> Target {
  claim result.bar == lift.bar and result.weight == weight and result.tolerance == plan.tolerance

  Target { bar: lift.bar, weight, tolerance: plan.tolerance }
}

// The plates on each sleeve, innermost first.
pub data Loading { left: List<Plate> = [], right: List<Plate> = [] }

pub spec fn mass_of(plates: [Plate]) -> Int { plates.sum(plate => plate.weight.mass()) }
pub spec fn length_of(plates: [Plate]) -> Int { plates.sum(plate => plate.thickness.nanometers()) }

pub spec fn supply_of(lots: [Lot], plate: Plate) -> Int {
  lots.sum(lot => if lot.plate == plate { lot.count } else { 0 })
}

pub spec fn is_balanced(loading: Loading) -> Bool {
  mass_of(loading.left) == mass_of(loading.right)
}

pub spec fn fits_sleeves(loading: Loading, bar: Bar) -> Bool {
  length_of(loading.left) <= bar.sleeve.nanometers()
    and length_of(loading.right) <= bar.sleeve.nanometers()
}

pub spec fn is_within_tolerance(loading: Loading, target: Target) -> Bool {
  total = target.bar.weight.mass() + mass_of(loading.left) + mass_of(loading.right)
  -target.tolerance.mass() <= total - target.weight.mass() <= target.tolerance.mass()
}

pub spec fn copies_of(plates: [Plate], plate: Plate) -> Int { plates.count(used => used == plate) }

pub spec fn is_supplied(loading: Loading, lots: [Lot]) -> Bool {
  every plate in loading.left + loading.right {
    copies_of(loading.left, plate) + copies_of(loading.right, plate) <= supply_of(lots, plate)
  }
}

// The sides hold the same plates, though perhaps in different orders.
pub spec fn sides_match(left: [Plate], right: [Plate]) -> Bool {
  every plate in left + right { copies_of(left, plate) == copies_of(right, plate) }
}

pub spec fn obeys_rules(loading: Loading, target: Target, lots: [Lot], is_mirrored: Bool) -> Bool {
  is_balanced(loading)
    and fits_sleeves(loading, target.bar)
    and is_within_tolerance(loading, target)
    and is_supplied(loading, lots)
    and if is_mirrored { sides_match(loading.left, loading.right) }
}

pub spec fn is_loadable(target: Target, lots: [Lot], is_mirrored: Bool) -> Bool {
  any loading: Loading { obeys_rules(loading, target, lots, is_mirrored) }
}

pub fn stack_mass(plates: [Plate]) -> Int {
  claim result == mass_of(plates)

  plates.sum(plate => plate.weight.mass())
}

pub fn stack_length(plates: [Plate]) -> Int {
  claim result == length_of(plates)

  plates.sum(plate => plate.thickness.nanometers())
}

// The mass of the bar with its plates.
pub fn Loading.mass(self, bar: Bar) -> Int {
  claim result == bar.weight.mass() + mass_of(@left) + mass_of(@right)

  bar.weight.mass() + stack_mass(@left) + stack_mass(@right)
}

pub fn Loading.count(self, plate: Plate) -> Int {
  claim result == copies_of(@left, plate) + copies_of(@right, plate)

  @left.count(used => used == plate) + @right.count(used => used == plate)
}

fn Loading.may_use(self, plate: Plate, lots: [Lot], is_mirrored: Bool) -> Bool {
  on_left = @left.count(used => used == plate)
  on_right = @right.count(used => used == plate)
  on_left + on_right <= lots.sum(lot => if lot.plate == plate { lot.count } else { 0 })
    and (on_left == on_right or not is_mirrored)
}

pub fn Loading.is_valid(self, target: Target, lots: [Lot], is_mirrored: Bool) -> Bool {
  claim result == obeys_rules(self, target, lots, is_mirrored)

  stack_mass(@left) == stack_mass(@right)
    and max(stack_length(@left), stack_length(@right)) <= target.bar.sleeve.nanometers()
    and (@mass(target.bar) - target.weight.mass()).abs() <= target.tolerance.mass()
    and (@left + @right).all(plate => lots.any(lot => lot.plate == plate))
    and lots.all(lot => @may_use(lot.plate, lots, is_mirrored))
}

// What each side has to meet: a mass from `low` to `high`, in no more than `sleeve` nanometers.
// `high` is negative if the bar alone is too heavy.
pub data Window { low: Int, high: Int, sleeve: Int }

pub spec fn meets(loading: Loading, window: Window) -> Bool {
  is_balanced(loading)
    and window.low <= mass_of(loading.left) <= window.high
    and max(length_of(loading.left), length_of(loading.right)) <= window.sleeve
}

pub fn Target.window(self) -> Window {
  claim every side: Int {
    error = @bar.weight.mass() + 2 * side - @weight.mass()
    (result.low <= side <= result.high)
      == (side >= 0 and -@tolerance.mass() <= error <= @tolerance.mass())
  }

  claim result.sleeve == @bar.sleeve.nanometers()

  plates = @weight.mass() - @bar.weight.mass()
  Window {
    low: max((plates - @tolerance.mass()).ceil_div(2), 0),
    high: (plates + @tolerance.mass()).floor_div(2),
    sleeve: @bar.sleeve.nanometers(),
  }
}
