// A shopping list and the loadings that go with it. The searches only propose these: an Advice
// can't be made unless it passes the checks here, and the report prints nothing else as one.
import ./loader { loadable }
import ./loading { Loading, Target, copies_of, is_loadable, obeys_rules, supply_of, target_of }
import ./plan { Lift, Lot, Offer, Plan, Plate }
import ./shopping { Item, cents_of }

part proofs/advice

// A loading for each of a lift's weights, or none for a weight that can't be loaded.
pub data Workout { lift: Lift, loadings: List<Loading?> }

// Why an item is on the list: with one pack fewer, the `lost` targets couldn't be loaded.
// `has_spare` is true of pairs that would do with one plate fewer, on top of the other spares.
pub data Need { item: Item, lost: List<Target>, has_spare: Bool }

pub type Advice {
  pub readonly plan: Plan,
  pub readonly is_mirrored: Bool,
  pub readonly items: List<Item>,
  pub readonly supply: List<Lot>,
  pub readonly workouts: List<Workout>,
  // Each planned weight on each bar, once, and those of them that the supply can load.
  pub readonly targets: List<Target>,
  pub readonly loaded: List<Target>,
  pub readonly needs: List<Need>,
}
  // The supply is the plates that he owns and those that he's told to buy.
  claim @supply == @plan.owned + @items.map(item => item.lot())
  claim @workouts.map(workout => workout.lift) == @plan.lifts
  claim every workout in @workouts { is_sound(workout, @plan, @supply, @is_mirrored) }
  claim @targets.all_distinct(target => target)
  claim every target: Target { @targets.has(target) == is_planned(target, @plan) }
  claim @loaded == @targets.filter(target => is_loadable(target, @supply, @is_mirrored))
  claim @needs.map(need => need.item) == @items
  claim every need in @needs { is_true_need(need, @supply, @loaded, @is_mirrored) }

  // Dropping a pack of anything on the list would lose a planned weight.
  claim every item in @items { is_needed(item, @supply, @loaded, @is_mirrored) }

  // He can part with all of the spares at once, and then with no other plate on the list.
  claim every target in @loaded { survives_spares(target, @supply, @needs, @is_mirrored) }
  claim every item in @items {
    is_used_up(item.offer.plate, @supply, @needs, @loaded, @is_mirrored)
  }

  claim every item in @items { is_in_stock(item.offer, @items, @plan.offers) }
  claim if @plan.budget is some(budget) { cents_of(@items) <= budget.units }

// The whole list asks for no more of this offer than there is. A price list may have the same line
// twice, as from two sellers, and then each has its own stock.
pub spec fn is_in_stock(offer: Offer, items: [Item], offers: [Offer]) -> Bool {
  offers.has(offer)
    and if offer.stock is some(stock) {
      items.sum(item => if item.offer == offer { item.packs } else { 0 })
        <= offers.sum(listed => if listed == offer { stock } else { 0 })
    }
}

spec fn is_planned(target: Target, plan: Plan) -> Bool {
  any lift in plan.lifts {
    any weight in lift.weights { target == target_of(lift, weight, plan) }
  }
}

// Each set has a loading that obeys the rules, unless there's no such loading.
spec fn is_sound(workout: Workout, plan: Plan, supply: [Lot], is_mirrored: Bool) -> Bool {
  lift = workout.lift
  workout.loadings.size == lift.weights.size and every at, weight in lift.weights {
    target = target_of(lift, weight, plan)
    match workout.loadings[at] {
      some(found) => obeys_rules(found, target, supply, is_mirrored)
      none => not is_loadable(target, supply, is_mirrored)
    }
  }
}

fn Workout.is_valid(
  self,
  plan: Plan,
  supply: [Lot],
  loaded: Set<Target>,
  is_mirrored: Bool,
) -> Bool {
  proved require every weight in @lift.weights {
    target = target_of(@lift, weight, plan)
    loaded.has(target) == is_loadable(target, supply, is_mirrored)
  }

  claim result == is_sound(self, plan, supply, is_mirrored)

  if @loadings.size != @lift.weights.size { return false }
  for at, weight in @lift.weights {
    target = target_of(@lift, weight, plan)
    is_right = match @loadings[at] {
      some(found) => found.is_valid(target, supply, is_mirrored)
      none => not loaded.has(target)
    }

    if not is_right { return false }
  }

  true
}

pub fn targets_of(lift: Lift, plan: Plan) -> List<Target> {
  lift.weights.map(weight => target_of(lift, weight, plan))
}

pub fn planned_targets(plan: Plan) -> List<Target> {
  claim result.all_distinct(target => target)
  claim every target: Target { result.has(target) == is_planned(target, plan) }

  Set.of(plan.lifts.flat_map(lift => targets_of(lift, plan))).keys()
}

pub fn is_for_sale(offer: Offer, items: [Item], offers: [Offer]) -> Bool {
  claim result == is_in_stock(offer, items, offers)

  if not offers.has(offer) { return false }
  stock = offer.stock else return true
  wanted = items.sum(item => if item.offer == offer { item.packs } else { 0 })
  wanted <= offers.sum(listed => if listed == offer { stock } else { 0 })
}

// The target can still be loaded after giving up `count` of this plate.
spec fn survives(
  target: Target,
  supply: [Lot],
  plate: Plate,
  count: Int,
  is_mirrored: Bool,
) -> Bool {
  any loading: Loading {
    obeys_rules(loading, target, supply, is_mirrored)
      and copies_of(loading.left, plate) + copies_of(loading.right, plate)
        <= supply_of(supply, plate) - count
  }
}

spec fn spares_of(needs: [Need], plate: Plate) -> Int {
  needs.count(need => need.has_spare and need.item.offer.plate == plate)
}

spec fn leaves_spares(loading: Loading, supply: [Lot], needs: [Need]) -> Bool {
  every plate: Plate {
    copies_of(loading.left, plate) + copies_of(loading.right, plate)
      <= supply_of(supply, plate) - spares_of(needs, plate)
  }
}

spec fn survives_spares(target: Target, supply: [Lot], needs: [Need], is_mirrored: Bool) -> Bool {
  any loading: Loading {
    obeys_rules(loading, target, supply, is_mirrored) and leaves_spares(loading, supply, needs)
  }
}

// Some target takes all that's left of this plate once the spares are gone.
spec fn is_used_up(
  plate: Plate,
  supply: [Lot],
  needs: [Need],
  loaded: [Target],
  is_mirrored: Bool,
) -> Bool {
  any target in loaded {
    every loading: Loading {
      if obeys_rules(loading, target, supply, is_mirrored)
          and leaves_spares(loading, supply, needs) {
        copies_of(loading.left, plate) + copies_of(loading.right, plate)
          == supply_of(supply, plate) - spares_of(needs, plate)
      }
    }
  }
}

spec fn is_needed(item: Item, supply: [Lot], loaded: [Target], is_mirrored: Bool) -> Bool {
  item.packs >= 1 and any target in loaded {
    not survives(target, supply, item.offer.plate, item.offer.pack.plates, is_mirrored)
  }
}

spec fn is_true_need(need: Need, supply: [Lot], loaded: [Target], is_mirrored: Bool) -> Bool {
  offer = need.item.offer
  need.lost == loaded.filter(
    target => not survives(target, supply, offer.plate, offer.pack.plates, is_mirrored)
  )
}

// The targets that couldn't be loaded if the lot at `at` had `count` plates fewer.
fn lost_without(
  count: Size,
  at: Int,
  supply: [Lot],
  targets: [Target],
  is_mirrored: Bool,
) -> List<Target> {
  require 0 <= at < supply.size
  claim result
    == targets.filter(target => not survives(target, supply, supply[at].plate, count, is_mirrored))

  var fewer = copy supply
  fewer[at].count = supply[at].count - count
  prove every kind: Plate {
    supply_of(fewer, kind)
      == supply_of(supply, kind) - if kind == supply[at].plate { count } else { 0 }
  }

  prove every target: Target {
    is_loadable(target, fewer, is_mirrored)
      == survives(target, supply, supply[at].plate, count, is_mirrored)
  }

  kept = Set.of(loadable(fewer, targets, is_mirrored))
  targets.filter(target => not kept.has(target))
}

// Takes a plate out of the lot at `at`, if all the targets can do without it.
fn give_up_spare(edit supply: List<Lot>, at: Int, targets: [Target], is_mirrored: Bool) -> Bool {
  require 0 <= at < supply.size
  proved require every target in targets { is_loadable(target, supply, is_mirrored) }
  spec plate = (old supply)[at].plate
  claim result == can_spare(plate, 1, old supply, targets, is_mirrored)
  claim has_same_plates(supply, old supply)
  claim every kind: Plate {
    supply_of(supply, kind)
      == supply_of(old supply, kind) - if result and kind == plate { 1 } else { 0 }
  }

  claim every target in targets { is_loadable(target, supply, is_mirrored) }

  if not lost_without(1, at, supply, targets, is_mirrored).is_empty() { return false }
  supply[at].count -= 1
  true
}

// Returns none if he could do with a pack fewer. `supply` ends with a lot for each item.
fn needs_for(items: [Item], supply: [Lot], loaded: [Target], is_mirrored: Bool) -> List<Need>? {
  proved require items.size <= supply.size
  proved require every at, item in items {
    supply[supply.size - items.size + at].plate == item.offer.plate
  }

  proved require every target in loaded { is_loadable(target, supply, is_mirrored) }
  claim if result is some(needs) {
    needs.map(need => need.item) == items
      and (every need in needs { is_true_need(need, supply, loaded, is_mirrored) })
      and (every item in items { is_needed(item, supply, loaded, is_mirrored) })
      and (every target in loaded { survives_spares(target, supply, needs, is_mirrored) })
      and every item in items {
        is_used_up(item.offer.plate, supply, needs, loaded, is_mirrored)
      }
  }

  var needs = List<Need>(), without_spares = copy supply
  for line, item in items {
    // The spares so far are gone, and nothing has been lost with them.
    invariant is_without_spares(without_spares, supply, needs)
      and every target in loaded { is_loadable(target, without_spares, is_mirrored) }

    invariant every done in items[..line] {
      not can_spare(done.offer.plate, 1, without_spares, loaded, is_mirrored)
    }

    if item.packs == 0 { return none }
    at = supply.size - items.size + line
    lost = lost_without(item.offer.pack.plates, at, supply, loaded, is_mirrored)
    if lost.is_empty() { return none }
    spec before = without_spares
    has_spare = give_up_spare(edit without_spares, at, loaded, is_mirrored)
    need = Need { item, lost, has_spare }
    prove is_true_need(need, supply, loaded, is_mirrored)
    prove is_needed(item, supply, loaded, is_mirrored)
    proof fewer_spare_less(before, without_spares, loaded, is_mirrored)
    proof fewer_spare_less(supply, without_spares, loaded, is_mirrored)
    prove not can_spare(item.offer.plate, 1, without_spares, loaded, is_mirrored)
    needs.push(need)
  }

  proof spares_are_gone(without_spares, supply, needs, loaded, is_mirrored)
  needs
}

pub fn supply_after(plan: Plan, items: [Item]) -> List<Lot> {
  plan.owned + items.map(item => item.lot())
}

// Returns none if any rule is broken.
pub fn Advice.checked(
  plan: Plan,
  is_mirrored: Bool,
  items: [Item],
  workouts: [Workout],
) -> Advice? {
  claim if result is some(advice) {
    advice.plan == plan and advice.is_mirrored == is_mirrored and advice.items == items
  }

  supply = supply_after(plan, items)
  cents = items.sum(item => item.packs * item.offer.price.units)
  if plan.budget is some(budget) and cents > budget.units { return none }
  if not items.all(item => is_for_sale(item.offer, items, plan.offers)) { return none }
  if workouts.map(workout => workout.lift) != plan.lifts { return none }
  targets = planned_targets(plan)
  loaded = loadable(supply, targets, is_mirrored)
  known = Set.of(loaded)
  if not workouts.all(workout => workout.is_valid(plan, supply, known, is_mirrored)) { return none }
  needs = try needs_for(items, supply, loaded, is_mirrored)
  Advice { plan, is_mirrored, items, supply, workouts, targets, loaded, needs }
}

// Whether he can load the whole plan once he's been shopping.
pub fn Advice.is_complete(self) -> Bool {
  claim result == every workout in @workouts {
    every found in workout.loadings { found is not none }
  }

  @loaded.size == @targets.size
}
