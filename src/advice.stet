// A shopping list and the loadings that go with it. The searches only propose these: an Advice
// can't be made unless it passes the checks here, and the report prints nothing else as one.
import ./loading { Loading, Target, obeys_rules }
import ./plan { Lift, Lot, Offer, Plan }
import ./shopping { Item }

// A loading for each of a lift's weights, or none for a weight that can't be loaded.
pub data Workout { lift: Lift, loadings: List<Loading?> }

pub type Advice {
  pub readonly plan: Plan,
  pub readonly is_mirrored: Bool,
  pub readonly items: List<Item>,
  pub readonly supply: List<Lot>,
  pub readonly workouts: List<Workout>,
}
  // The supply is the plates that he owns and those that he's told to buy.
  claim @supply == @plan.owned + @items.map(item => item.lot())
  claim @workouts.map(workout => workout.lift) == @plan.lifts
  claim every workout in @workouts { is_sound(workout, @plan, @supply, @is_mirrored) }
  claim every item in @items { is_in_stock(item.offer, @items, @plan.offers) }
  claim if @plan.budget is some(budget) {
    @items.sum(item => item.packs * item.offer.price.units) <= budget.units
  }

// The whole list asks for no more of this offer than there is. A price list may have the same line
// twice, as from two sellers, and then each has its own stock.
spec fn is_in_stock(offer: Offer, items: [Item], offers: [Offer]) -> Bool {
  offers.has(offer)
    and if offer.stock is some(stock) {
      items.sum(item => if item.offer == offer { item.packs } else { 0 })
        <= offers.sum(listed => if listed == offer { stock } else { 0 })
    }
}

spec fn is_sound(workout: Workout, plan: Plan, supply: [Lot], is_mirrored: Bool) -> Bool {
  lift = workout.lift
  workout.loadings.size == lift.weights.size and every at, weight in lift.weights {
    if workout.loadings[at] is some(found) {
      target = Target { bar: lift.bar, weight, tolerance: plan.tolerance }
      obeys_rules(found, target, supply, is_mirrored)
    }
  }
}

fn Workout.is_valid(self, plan: Plan, supply: [Lot], is_mirrored: Bool) -> Bool {
  claim result == is_sound(self, plan, supply, is_mirrored)

  if @loadings.size != @lift.weights.size { return false }
  for at, weight in @lift.weights {
    target = Target { bar: @lift.bar, weight, tolerance: plan.tolerance }
    if @loadings[at] is some(found) and not found.is_valid(target, supply, is_mirrored) {
      return false
    }
  }

  true
}

fn is_for_sale(offer: Offer, items: [Item], offers: [Offer]) -> Bool {
  claim result == is_in_stock(offer, items, offers)

  if not offers.has(offer) { return false }
  stock = offer.stock else return true
  wanted = items.sum(item => if item.offer == offer { item.packs } else { 0 })
  wanted <= offers.sum(listed => if listed == offer { stock } else { 0 })
}

pub fn supply_after(plan: Plan, items: [Item]) -> List<Lot> {
  plan.owned + items.map(item => item.lot())
}

// Returns none if any rule is broken.
pub fn Advice.checked(
  plan: Plan,
  is_mirrored: Bool,
  items: [Item],
  workouts: [Workout],
) -> Advice? {
  supply = supply_after(plan, items)
  cents = items.sum(item => item.packs * item.offer.price.units)
  if plan.budget is some(budget) and cents > budget.units { return none }
  if not items.all(item => is_for_sale(item.offer, items, plan.offers)) { return none }
  if workouts.map(workout => workout.lift) != plan.lifts { return none }
  if not workouts.all(workout => workout.is_valid(plan, supply, is_mirrored)) { return none }
  Advice { plan, is_mirrored, items, supply, workouts }
}
