// A shopping list and the loadings that go with it. The searches only propose these: an Advice
// can't be made unless it passes the checks here, and the report prints nothing else as one.
import ./demands {
  Demand, Layout, Setup, are_planned, copies_in, demand_of, is_satisfiable, satisfies,
}
import ./feasibility { satisfiable }
import ./loading { mass_of, supply_of }
import ./plan { Lift, Lot, Offer, Plan, Plate }
import ./shopping { Item, cents_of }
import ./tax { cents_paid }
import ./units { Money }

part proofs/advice

// A setup for each of a lift's weights, or none for a set that can't be loaded.
pub data Workout { lift: Lift, setups: List<Setup?> }

// Why an item is on the list: with one pack fewer, the `lost` demands couldn't be loaded.
// `has_spare` is true of pairs that would do with one plate fewer, on top of the other spares.
pub data Need { item: Item, lost: List<Demand>, has_spare: Bool }

pub type Advice {
  pub readonly plan: Plan,
  pub readonly is_mirrored: Bool,
  pub readonly items: List<Item>,
  pub readonly supply: List<Lot>,
  pub readonly workouts: List<Workout>,
  // Each planned weight once, and those of them that the supply can load.
  pub readonly planned: List<Demand>,
  pub readonly loaded: List<Demand>,
  pub readonly needs: List<Need>,
}
  // The supply is the plates that he owns and those that he's told to buy.
  claim @supply == @plan.owned + @items.map(item => item.lot())
  claim @workouts.map(workout => workout.lift) == @plan.lifts
  claim every workout in @workouts { is_sound(workout, @workouts, @plan, @supply, @is_mirrored) }

  // He never lifts two dumbbells of different weights, or one alone.
  claim every workout in @workouts {
    every found in workout.setups {
      if workout.lift.bar.is_pair and found is some(setup) {
        setup.twin is some(twin)
          and mass_of(twin.left) + mass_of(twin.right)
            == mass_of(setup.bar.left) + mass_of(setup.bar.right)
      }
    }
  }

  claim are_planned(@planned, @plan)
  claim @loaded == @planned.filter(demand => is_satisfiable(demand, @supply, @is_mirrored))
  claim @needs.map(need => need.item) == @items
  claim every need in @needs { is_true_need(need, @supply, @loaded, @is_mirrored) }

  // Dropping a pack of anything on the list would lose a planned weight.
  claim every item in @items { is_needed(item, @supply, @loaded, @is_mirrored) }

  // He can part with all of the spares at once, and then with no other plate on the list.
  claim every demand in @loaded { survives_spares(demand, @supply, @needs, @is_mirrored) }
  claim every item in @items {
    is_used_up(item.offer.plate, @supply, @needs, @loaded, @is_mirrored)
  }

  claim every item in @items { is_in_stock(item.offer, @items, @plan.offers) }

  // The list is within his budget at the till.
  claim if @plan.budget is some(budget) { cents_paid(cents_of(@items), @plan.tax) <= budget.units }

// The whole list asks for no more of this offer than there is. A price list may have the same line
// twice, as from two sellers, and then each has its own stock.
pub spec fn is_in_stock(offer: Offer, items: [Item], offers: [Offer]) -> Bool {
  offers.has(offer)
    and if offer.stock is some(stock) {
      items.sum(item => if item.offer == offer { item.packs } else { 0 })
        <= offers.sum(listed => if listed == offer { stock } else { 0 })
    }
}

// What's on the bars during one of a workout's sets, with its own bar first. It's none unless they
// all have their plates.
fn layout_of(workout: Workout, set: Int, workouts: [Workout]) -> Layout? {
  first = try (try workout.setups.get(set))
  partner = workout.lift.partner else return Layout { first }
  other = try workouts.get(partner)
  Layout { first, second: try (try other.setups.get(set)) }
}

// Each set has a setup that obeys the rules, along with the other one of its round, unless there's
// no way to load them.
spec fn is_sound(
  workout: Workout,
  workouts: [Workout],
  plan: Plan,
  supply: [Lot],
  is_mirrored: Bool,
) -> Bool {
  lift = workout.lift
  workout.setups.size == lift.weights.size and every set in 0..lift.weights.size {
    demand = demand_of(lift, set, plan)
    match layout_of(workout, set, workouts) {
      some(found) => satisfies(found, demand, supply, is_mirrored)
      none => workout.setups[set] is none and not is_satisfiable(demand, supply, is_mirrored)
    }
  }
}

fn Workout.is_valid(
  self,
  workouts: [Workout],
  plan: Plan,
  supply: [Lot],
  loaded: Set<Demand>,
  is_mirrored: Bool,
) -> Bool {
  proved require every set in 0..@lift.weights.size {
    demand = demand_of(@lift, set, plan)
    (loaded.has(demand) or loaded.has(demand.flipped()))
      == is_satisfiable(demand, supply, is_mirrored)
  }

  claim result == is_sound(self, workouts, plan, supply, is_mirrored)

  if @setups.size != @lift.weights.size { return false }
  for set, setup in @setups {
    demand = demand_of(@lift, set, plan)
    is_right = match layout_of(self, set, workouts) {
      some(found) => found.is_valid(demand, supply, is_mirrored)
      none => setup is none and not loaded.has(demand) and not loaded.has(demand.flipped())
    }

    if not is_right { return false }
  }

  true
}

pub fn is_for_sale(offer: Offer, items: [Item], offers: [Offer]) -> Bool {
  claim result == is_in_stock(offer, items, offers)

  if not offers.has(offer) { return false }
  stock = offer.stock else return true
  wanted = items.sum(item => if item.offer == offer { item.packs } else { 0 })
  wanted <= offers.sum(listed => if listed == offer { stock } else { 0 })
}

// The demand can still be loaded after giving up `count` of this plate.
spec fn survives(
  demand: Demand,
  supply: [Lot],
  plate: Plate,
  count: Int,
  is_mirrored: Bool,
) -> Bool {
  any layout: Layout {
    satisfies(layout, demand, supply, is_mirrored)
      and copies_in(layout, plate) <= supply_of(supply, plate) - count
  }
}

spec fn spares_of(needs: [Need], plate: Plate) -> Int {
  needs.count(need => need.has_spare and need.item.offer.plate == plate)
}

spec fn leaves_spares(layout: Layout, supply: [Lot], needs: [Need]) -> Bool {
  every plate: Plate {
    copies_in(layout, plate) <= supply_of(supply, plate) - spares_of(needs, plate)
  }
}

spec fn survives_spares(demand: Demand, supply: [Lot], needs: [Need], is_mirrored: Bool) -> Bool {
  any layout: Layout {
    satisfies(layout, demand, supply, is_mirrored) and leaves_spares(layout, supply, needs)
  }
}

// Some demand takes all that's left of this plate once the spares are gone.
spec fn is_used_up(
  plate: Plate,
  supply: [Lot],
  needs: [Need],
  loaded: [Demand],
  is_mirrored: Bool,
) -> Bool {
  any demand in loaded {
    every layout: Layout {
      if satisfies(layout, demand, supply, is_mirrored) and leaves_spares(layout, supply, needs) {
        copies_in(layout, plate) == supply_of(supply, plate) - spares_of(needs, plate)
      }
    }
  }
}

spec fn is_needed(item: Item, supply: [Lot], loaded: [Demand], is_mirrored: Bool) -> Bool {
  item.packs >= 1 and any demand in loaded {
    not survives(demand, supply, item.offer.plate, item.offer.pack.plates, is_mirrored)
  }
}

spec fn is_true_need(need: Need, supply: [Lot], loaded: [Demand], is_mirrored: Bool) -> Bool {
  offer = need.item.offer
  need.lost == loaded.filter(
    demand => not survives(demand, supply, offer.plate, offer.pack.plates, is_mirrored)
  )
}

// The demands that couldn't be loaded if the lot at `at` had `count` plates fewer.
fn lost_without(
  count: Size,
  at: Int,
  supply: [Lot],
  wanted: [Demand],
  is_mirrored: Bool,
) -> List<Demand> {
  require 0 <= at < supply.size
  claim result
    == wanted.filter(demand => not survives(demand, supply, supply[at].plate, count, is_mirrored))

  var fewer = copy supply
  fewer[at].count = supply[at].count - count

  prove every demand: Demand {
    is_satisfiable(demand, fewer, is_mirrored)
      == survives(demand, supply, supply[at].plate, count, is_mirrored)
  }

  kept = Set.of(satisfiable(fewer, wanted, is_mirrored))
  wanted.filter(demand => not kept.has(demand))
}

// Takes a plate out of the lot at `at`, if all the demands can do without it.
fn give_up_spare(edit supply: List<Lot>, at: Int, wanted: [Demand], is_mirrored: Bool) -> Bool {
  require 0 <= at < supply.size
  proved require every demand in wanted { is_satisfiable(demand, supply, is_mirrored) }
  spec plate = (old supply)[at].plate
  claim result == can_spare(plate, 1, old supply, wanted, is_mirrored)
  claim has_same_plates(supply, old supply)
  claim every kind: Plate {
    supply_of(supply, kind)
      == supply_of(old supply, kind) - if result and kind == plate { 1 } else { 0 }
  }

  claim every demand in wanted { is_satisfiable(demand, supply, is_mirrored) }

  if not lost_without(1, at, supply, wanted, is_mirrored).is_empty() { return false }
  supply[at].count -= 1
  true
}

// Returns none if he could do with a pack fewer. `supply` ends with a lot for each item.
fn needs_for(items: [Item], supply: [Lot], loaded: [Demand], is_mirrored: Bool) -> List<Need>? {
  proved require items.size <= supply.size
  proved require every at, item in items {
    supply[supply.size - items.size + at].plate == item.offer.plate
  }

  proved require every demand in loaded { is_satisfiable(demand, supply, is_mirrored) }
  claim if result is some(needs) {
    needs.map(need => need.item) == items
      and (every need in needs { is_true_need(need, supply, loaded, is_mirrored) })
      and (every item in items { is_needed(item, supply, loaded, is_mirrored) })
      and (every demand in loaded { survives_spares(demand, supply, needs, is_mirrored) })
      and every item in items {
        is_used_up(item.offer.plate, supply, needs, loaded, is_mirrored)
      }
  }

  var needs = List<Need>(), without_spares = copy supply
  for line, item in items {
    // The spares so far are gone, and nothing has been lost with them.
    invariant is_without_spares(without_spares, supply, needs)
      and every demand in loaded { is_satisfiable(demand, without_spares, is_mirrored) }

    invariant every done in items[..line] {
      not can_spare(done.offer.plate, 1, without_spares, loaded, is_mirrored)
    }

    if item.packs == 0 { return none }
    at = supply.size - items.size + line
    lost = lost_without(item.offer.pack.plates, at, supply, loaded, is_mirrored)
    if lost.is_empty() { return none }
    spec before = without_spares
    has_spare = give_up_spare(edit without_spares, at, loaded, is_mirrored)
    need = Need { item, lost, has_spare }
    prove is_true_need(need, supply, loaded, is_mirrored)
    prove is_needed(item, supply, loaded, is_mirrored)
    proof fewer_spare_less(before, without_spares, loaded, is_mirrored)
    proof fewer_spare_less(supply, without_spares, loaded, is_mirrored)
    needs.push(need)
  }

  proof spares_are_gone(without_spares, supply, needs, loaded, is_mirrored)
  needs
}

pub fn supply_after(plan: Plan, items: [Item]) -> List<Lot> {
  plan.owned + items.map(item => item.lot())
}

// Returns none if any rule is broken.
pub fn Advice.checked(
  plan: Plan,
  is_mirrored: Bool,
  items: [Item],
  workouts: [Workout],
) -> Advice? {
  claim if result is some(advice) {
    advice.plan == plan and advice.is_mirrored == is_mirrored and advice.items == items
  }

  supply = supply_after(plan, items)
  subtotal = Money.units(items.sum(item => item.packs * item.offer.price.units))
  if plan.budget is some(budget) and tax.added_to(subtotal, plan.tax) > budget { return none }
  if not items.all(item => is_for_sale(item.offer, items, plan.offers)) { return none }
  if workouts.map(workout => workout.lift) != plan.lifts { return none }
  planned = demands.planned(plan)
  loaded = satisfiable(supply, planned, is_mirrored)
  known = Set.of(loaded)
  proof order_is_always_ignored(supply, is_mirrored)
  if not workouts.all(workout => workout.is_valid(workouts, plan, supply, known, is_mirrored)) {
    return none
  }

  needs = try needs_for(items, supply, loaded, is_mirrored)
  Advice { plan, is_mirrored, items, supply, workouts, planned, loaded, needs }
}

// Whether he can load the whole plan once he's been shopping.
pub fn Advice.is_complete(self) -> Bool {
  claim result == every workout in @workouts {
    every found in workout.setups { found is not none }
  }

  proof order_is_always_ignored(@supply, @is_mirrored)
  prove if @loaded.size == @planned.size {
    every demand: Demand {
      if demands.is_planned(demand, @plan) { is_satisfiable(demand, @supply, @is_mirrored) }
    }
  }

  @loaded.size == @planned.size
}
