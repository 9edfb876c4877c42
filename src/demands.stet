// The rules for bars that are loaded at once: the two handles of a pair, and the two lifts of a
// superset. Like loading.stet, they know nothing about how the plates are shared out.
import ./loading {
  Loading, Target, copies_of, fits_sleeves, is_balanced, is_loadable, is_within_tolerance, mass_of,
  obeys_rules, sides_match, stack_mass, supply_of, target_of,
}
import ./plan { Lift, Lot, Plan, Plate }

// What counts as one planned weight: a set by itself, or a round of a superset.
pub data Demand { first: Target, second: Target? = none }

// The same round, with its bars in the other order.
pub fn Demand.flipped(self) -> Demand {
  claim if @second is none {
    result == self
  } else {
    result.first == @second and result.second == @first
  }

  if @second is some(second) { Demand { first: second, second: @first } } else { self }
}

pub fn Demand.targets(self) -> List<Target> {
  if @second is some(second) { [@first, second] } else { [@first] }
}

// Whether just one bar is loaded, which has all the plates to itself.
pub fn Demand.is_single(self) -> Bool { @second is none and not @first.bar.is_pair }

// What's loaded for one of a lift's sets, with that lift's bar first.
pub fn demand_of(lift: Lift, set: Int, plan: Plan) -> Demand {
  require 0 <= set < lift.weights.size
  claim result.first == target_of(lift, lift.weights[set], plan)
  claim if lift.partner is none { result.second is none }
  claim every at, other in plan.lifts {
    if lift.partner == at and other.weights.size == lift.weights.size {
      result.second == target_of(other, other.weights[set], plan)
    }
  }

  first = target_of(lift, lift.weights[set], plan)
  if lift.partner is some(at)
      and plan.lifts.get(at) is some(other)
      and other.weights.get(set) is some(weight) {
    return Demand { first, second: target_of(other, weight, plan) }
  }

  Demand { first }
}

pub spec fn is_planned(demand: Demand, plan: Plan) -> Bool {
  any lift in plan.lifts {
    any set in 0..lift.weights.size { demand == demand_of(lift, set, plan) }
  }
}

// These are all that the plan calls for, and no two are the same in either order.
pub spec fn are_planned(listed: [Demand], plan: Plan) -> Bool {
  (every demand in listed { is_planned(demand, plan) })
    and (every demand: Demand {
      if is_planned(demand, plan) { listed.has(demand) or listed.has(demand.flipped()) }
    })
    and are_different(listed)
}

spec fn are_different(listed: [Demand]) -> Bool {
  every i in 0..listed.size, j in 0..i {
    listed[j] != listed[i] and listed[j] != listed[i].flipped()
  }
}

// What's loaded for each of a lift's sets.
pub fn sets_of(lift: Lift, plan: Plan) -> List<Demand> {
  claim result.size == lift.weights.size
  claim every set in 0..result.size { result[set] == demand_of(lift, set, plan) }

  List.filled_by(lift.weights.size, set => demand_of(lift, set, plan))
}

// Each demand is listed where it first comes up, so a round has its earlier lift first.
pub fn planned(plan: Plan) -> List<Demand> {
  claim are_planned(result, plan)

  sets = plan.lifts.flat_map(lift => sets_of(lift, plan))
  var seen = Set<Demand>(), listed = List<Demand>()
  for at, demand in sets {
    invariant every other: Demand { seen.has(other) == listed.has(other) }
    invariant every done in sets[..at] { seen.has(done) or seen.has(done.flipped()) }
    invariant are_different(listed)

    if not seen.has(demand.flipped()) and seen.add(demand) { listed.push(demand) }
  }

  listed
}

// The plates for one set: on the bar, and for a pair on its twin as well.
pub data Setup { bar: Loading = Loading {}, twin: Loading? = none }

// The left and the right of the bar, and then those of any twin.
pub fn Setup.sleeves(self) -> List<List<Plate>> {
  twin = @twin else return [@bar.left, @bar.right]
  [@bar.left, @bar.right, twin.left, twin.right]
}

pub fn Setup.of_sleeves(sleeves: [List<Plate>]) -> Setup {
  match sleeves {
    [left, right] => Setup { bar: Loading { left, right } }
    [left, right, twin_left, twin_right] => Setup {
      bar: Loading { left, right },
      twin: Loading { left: twin_left, right: twin_right },
    }
    else => panic("a set has two sleeves or four")
  }
}

// The plates for each of a demand's targets.
pub data Layout { first: Setup, second: Setup? = none }

pub spec fn makes(loading: Loading, target: Target, is_mirrored: Bool) -> Bool {
  is_balanced(loading)
    and fits_sleeves(loading, target.bar)
    and is_within_tolerance(loading, target)
    and if is_mirrored { sides_match(loading.left, loading.right) }
}

// A pair's twin weighs exactly what its bar does.
pub spec fn sets_up(setup: Setup, target: Target, is_mirrored: Bool) -> Bool {
  makes(setup.bar, target, is_mirrored) and match setup.twin {
    some(twin) => target.bar.is_pair
      and makes(twin, target, is_mirrored)
      and mass_of(twin.left) == mass_of(setup.bar.left)
      and if is_mirrored { sides_match(setup.bar.left, twin.left) }
    none => not target.bar.is_pair
  }
}

pub spec fn copies_on(setup: Setup, plate: Plate) -> Int {
  copies_of(setup.bar.left, plate) + copies_of(setup.bar.right, plate) + match setup.twin {
    some(twin) => copies_of(twin.left, plate) + copies_of(twin.right, plate)
    none => 0
  }
}

pub spec fn copies_in(layout: Layout, plate: Plate) -> Int {
  copies_on(layout.first, plate)
    + if layout.second is some(setup) { copies_on(setup, plate) } else { 0 }
}

// Every bar is loaded by the rules, and there are plates enough for all of them together.
pub spec fn satisfies(layout: Layout, demand: Demand, lots: [Lot], is_mirrored: Bool) -> Bool {
  sets_up(layout.first, demand.first, is_mirrored)
    and (match demand.second {
      some(target) => layout.second is some(setup) and sets_up(setup, target, is_mirrored)
      none => layout.second is none
    })
    and every plate: Plate { copies_in(layout, plate) <= supply_of(lots, plate) }
}

pub spec fn is_satisfiable(demand: Demand, lots: [Lot], is_mirrored: Bool) -> Bool {
  any layout: Layout { satisfies(layout, demand, lots, is_mirrored) }
}

// For one bar, these rules are the same as loading.stet's.
pub proof fn single_is_a_bar(demand: Demand, lots: [Lot], is_mirrored: Bool) {
  require demand.is_single()
  claim is_satisfiable(demand, lots, is_mirrored) == is_loadable(demand.first, lots, is_mirrored)

  prove every bar: Loading {
    obeys_rules(bar, demand.first, lots, is_mirrored)
      == satisfies(Layout { first: Setup { bar } }, demand, lots, is_mirrored)
  }
}

// It doesn't matter which of a round's bars is named first.
pub proof fn order_is_ignored(demand: Demand, lots: [Lot], is_mirrored: Bool) {
  claim is_satisfiable(demand.flipped(), lots, is_mirrored)
    == is_satisfiable(demand, lots, is_mirrored)

  prove every first: Setup, second: Setup {
    if demand.second is not none {
      satisfies(Layout { first, second }, demand, lots, is_mirrored)
        == satisfies(Layout { first: second, second: first }, demand.flipped(), lots, is_mirrored)
    }
  }
}

fn Setup.count(self, plate: Plate) -> Int {
  claim result == copies_on(self, plate)

  @bar.count(plate) + (@twin?.count(plate) else 0)
}

// `lots` only has to supply each handle by itself.
fn Setup.is_valid(self, target: Target, lots: [Lot], is_mirrored: Bool) -> Bool {
  claim if result {
    sets_up(self, target, is_mirrored) and every plate: Plate {
      if copies_on(self, plate) > 0 {
        any lot in lots { lot.plate == plate }
      }
    }
  }

  claim if sets_up(self, target, is_mirrored)
      and every plate: Plate { copies_on(self, plate) <= supply_of(lots, plate) } {
    result
  }

  if not @bar.is_valid(target, lots, is_mirrored) { return false }
  twin = @twin else return not target.bar.is_pair
  target.bar.is_pair
    and twin.is_valid(target, lots, is_mirrored)
    and stack_mass(twin.left) == stack_mass(@bar.left)
    and (not is_mirrored or lots.all(lot => twin.count(lot.plate) == @bar.count(lot.plate)))
}

pub fn Layout.is_valid(self, demand: Demand, lots: [Lot], is_mirrored: Bool) -> Bool {
  claim result == satisfies(self, demand, lots, is_mirrored)

  is_second_valid = match demand.second {
    some(target) => @second is some(setup) and setup.is_valid(target, lots, is_mirrored)
    none => @second is none
  }

  is_second_valid and @first.is_valid(demand.first, lots, is_mirrored) and lots.all(lot => {
    @first.count(lot.plate) + (@second?.count(lot.plate) else 0)
      <= lots.sum(other => if other.plate == lot.plate { other.count } else { 0 })
  })
}
