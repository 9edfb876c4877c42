// A shopping list and the loadings that go with it. The searches only propose these: an Advice
// can't be made unless it passes the checks here, and the report prints nothing else as one.
import ./loader { loadable }
import ./loading { Loading, Target, is_loadable, obeys_rules, target_of }
import ./plan { Lift, Lot, Offer, Plan }
import ./shopping { Item }

// A loading for each of a lift's weights, or none for a weight that can't be loaded.
pub data Workout { lift: Lift, loadings: List<Loading?> }

pub type Advice {
  pub readonly plan: Plan,
  pub readonly is_mirrored: Bool,
  pub readonly items: List<Item>,
  pub readonly supply: List<Lot>,
  pub readonly workouts: List<Workout>,
  // Each planned weight on each bar, once, and those of them that the supply can load.
  pub readonly targets: List<Target>,
  pub readonly loaded: List<Target>,
}
  // The supply is the plates that he owns and those that he's told to buy.
  claim @supply == @plan.owned + @items.map(item => item.lot())
  claim @workouts.map(workout => workout.lift) == @plan.lifts
  claim every workout in @workouts { is_sound(workout, @plan, @supply, @is_mirrored) }
  claim @targets.all_distinct(target => target)
  claim every target: Target { @targets.has(target) == is_planned(target, @plan) }
  claim @loaded == @targets.filter(target => is_loadable(target, @supply, @is_mirrored))
  claim every item in @items { is_in_stock(item.offer, @items, @plan.offers) }
  claim if @plan.budget is some(budget) {
    @items.sum(item => item.packs * item.offer.price.units) <= budget.units
  }

// The whole list asks for no more of this offer than there is. A price list may have the same line
// twice, as from two sellers, and then each has its own stock.
spec fn is_in_stock(offer: Offer, items: [Item], offers: [Offer]) -> Bool {
  offers.has(offer)
    and if offer.stock is some(stock) {
      items.sum(item => if item.offer == offer { item.packs } else { 0 })
        <= offers.sum(listed => if listed == offer { stock } else { 0 })
    }
}

spec fn is_planned(target: Target, plan: Plan) -> Bool {
  any lift in plan.lifts {
    any weight in lift.weights { target == target_of(lift, weight, plan) }
  }
}

// Each set has a loading that obeys the rules, unless there's no such loading.
spec fn is_sound(workout: Workout, plan: Plan, supply: [Lot], is_mirrored: Bool) -> Bool {
  lift = workout.lift
  workout.loadings.size == lift.weights.size and every at, weight in lift.weights {
    target = target_of(lift, weight, plan)
    match workout.loadings[at] {
      some(found) => obeys_rules(found, target, supply, is_mirrored)
      none => not is_loadable(target, supply, is_mirrored)
    }
  }
}

fn Workout.is_valid(
  self,
  plan: Plan,
  supply: [Lot],
  loaded: Set<Target>,
  is_mirrored: Bool,
) -> Bool {
  proved require every weight in @lift.weights {
    target = target_of(@lift, weight, plan)
    loaded.has(target) == is_loadable(target, supply, is_mirrored)
  }

  claim result == is_sound(self, plan, supply, is_mirrored)

  if @loadings.size != @lift.weights.size { return false }
  for at, weight in @lift.weights {
    target = target_of(@lift, weight, plan)
    is_right = match @loadings[at] {
      some(found) => found.is_valid(target, supply, is_mirrored)
      none => not loaded.has(target)
    }

    if not is_right { return false }
  }

  true
}

pub fn targets_of(lift: Lift, plan: Plan) -> List<Target> {
  lift.weights.map(weight => target_of(lift, weight, plan))
}

pub fn planned_targets(plan: Plan) -> List<Target> {
  claim result.all_distinct(target => target)
  claim every target: Target { result.has(target) == is_planned(target, plan) }

  Set.of(plan.lifts.flat_map(lift => targets_of(lift, plan))).keys()
}

fn is_for_sale(offer: Offer, items: [Item], offers: [Offer]) -> Bool {
  claim result == is_in_stock(offer, items, offers)

  if not offers.has(offer) { return false }
  stock = offer.stock else return true
  wanted = items.sum(item => if item.offer == offer { item.packs } else { 0 })
  wanted <= offers.sum(listed => if listed == offer { stock } else { 0 })
}

pub fn supply_after(plan: Plan, items: [Item]) -> List<Lot> {
  plan.owned + items.map(item => item.lot())
}

// Returns none if any rule is broken.
pub fn Advice.checked(
  plan: Plan,
  is_mirrored: Bool,
  items: [Item],
  workouts: [Workout],
) -> Advice? {
  claim if result is some(advice) {
    advice.plan == plan and advice.is_mirrored == is_mirrored and advice.items == items
  }

  supply = supply_after(plan, items)
  cents = items.sum(item => item.packs * item.offer.price.units)
  if plan.budget is some(budget) and cents > budget.units { return none }
  if not items.all(item => is_for_sale(item.offer, items, plan.offers)) { return none }
  if workouts.map(workout => workout.lift) != plan.lifts { return none }
  targets = planned_targets(plan)
  loaded = loadable(supply, targets, is_mirrored)
  known = Set.of(loaded)
  if not workouts.all(workout => workout.is_valid(plan, supply, known, is_mirrored)) { return none }
  Advice { plan, is_mirrored, items, supply, workouts, targets, loaded }
}

// Whether he can load the whole plan once he's been shopping.
pub fn Advice.is_complete(self) -> Bool {
  claim result == every workout in @workouts {
    every found in workout.loadings { found is not none }
  }

  @loaded.size == @targets.size
}
