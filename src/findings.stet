// Runs the searches on a plan, and gathers all that the report says.
import ./advice { Advice, Workout, is_for_sale, is_in_stock }
import ./demands { Demand, is_satisfiable, sets_of }
import ./effort { Limit }
import ./feasibility { can_satisfy, satisfiable }
import ./gaps { Cause, Neighbors, blames_truly }
import ./ordering
import ./plan { Lot, Plan }
import ./shopping { Comparison, CutShort, Item, Purchase, Shop, cents_of }
import ./tax { cents_paid }

// A demand that his own plates can't load. A round has no neighbors.
pub data Gap { demand: Demand, cause: Cause, neighbors: Neighbors?, fate: Fate }

pub type Fate =
  | filled
  | over_budget
  // It could be bought, and the search stopped too soon to say whether he can afford it.
  | left_out
  // It couldn't be loaded even with everything on the price list, for this reason.
  | out_of_reach(Cause)

pub type Findings {
  pub readonly advice: Advice,
  // The recommended purchase, and then cheaper ones.
  pub readonly purchases: List<Purchase>,
  // A purchase that loads as much as he could with no budget, if that's more.
  pub readonly unaffordable: Purchase?,
  pub readonly cut_short: CutShort,
  pub readonly gaps: List<Gap>,
}
  claim @purchases.size > 0 and @purchases[0].items == @advice.items
  claim @purchases[0].loads == @advice.loaded.size
  claim every purchase in @purchases { is_true_purchase(purchase, @advice) }
  claim every at in 1..@purchases.size { is_step_up(@purchases[at], @purchases[at - 1]) }
  claim if @unaffordable is some(purchase) {
    is_true_purchase(purchase, @advice)
      and is_step_up(@purchases[0], purchase)
      and @advice.plan.budget is some(budget)
      and cents_paid(cents_of(purchase.items), @advice.plan.tax) > budget.units
  }

  // A row that's called cheaper is cheaper at the till too.
  claim every at in 1..@purchases.size {
    cents_paid(cents_of(@purchases[at].items), @advice.plan.tax)
      < cents_paid(cents_of(@purchases[at - 1].items), @advice.plan.tax)
  }

  claim are_true_gaps(@gaps, @advice)
  claim every gap in @gaps { may_be_said(gap.fate, @cut_short.list) }

  // No other row that he can afford loads as much as the list.
  claim every at in 1..@purchases.size { @purchases[at].loads < @advice.loaded.size }

// The budget is blamed for a gap only if the search for the list finished.
spec fn may_be_said(fate: Fate, is_cut_short: Bool) -> Bool {
  if is_cut_short { fate is not :over_budget } else { fate is not :left_out }
}

// They're just the planned weights that his own plates can't load, and are marked as filled just if
// the list lets him load them. Any divisors that are blamed for one deserve it.
spec fn are_true_gaps(missing: [Gap], given: Advice) -> Bool {
  missing.map(gap => gap.demand) == given.planned.filter(
    demand => not is_satisfiable(demand, given.plan.owned, given.is_mirrored)
  )
    and every gap in missing {
      (gap.fate is :filled) == is_satisfiable(gap.demand, given.supply, given.is_mirrored)
        and blames_truly(gap.cause, given.plan.owned, gap.demand, given.is_mirrored)
    }
}

// It can be bought, and then loads just as many planned weights as it says.
spec fn is_true_purchase(purchase: Purchase, given: Advice) -> Bool {
  supply = given.plan.owned + purchase.items.map(item => item.lot())
  purchase.loads == given.planned.count(demand => is_satisfiable(demand, supply, given.is_mirrored))
    and every item in purchase.items { is_in_stock(item.offer, purchase.items, given.plan.offers) }
}

spec fn is_step_up(cheaper: Purchase, dearer: Purchase) -> Bool {
  cents_of(cheaper.items) < cents_of(dearer.items) and cheaper.loads < dearer.loads
}

fn is_valid(purchase: Purchase, given: Advice) -> Bool {
  claim result == is_true_purchase(purchase, given)

  supply = advice.supply_after(given.plan, purchase.items)
  purchase.loads == satisfiable(supply, given.planned, given.is_mirrored).size
    and purchase.items.all(item => is_for_sale(item.offer, purchase.items, given.plan.offers))
}

fn costs_and_loads_less(cheaper: Purchase, dearer: Purchase) -> Bool {
  claim result == is_step_up(cheaper, dearer)

  cheaper.cost() < dearer.cost() and cheaper.loads < dearer.loads
}

// The lifts of a superset are loaded together, when the first of them comes up.
fn workouts_for(plan: Plan, supply: [Lot], is_mirrored: Bool) -> List<Workout> {
  var workouts = plan.lifts.map(lift => Workout { lift, setups: [] })
  for at, lift in plan.lifts {
    sets = sets_of(lift, plan)
    partner = lift.partner else {
      workouts[at].setups = ordering.setups_for(supply, sets.map(set => set.first), is_mirrored)
      continue
    }

    if partner < at { continue }
    (own, other) = ordering.setups_for_rounds(supply, sets, is_mirrored)
    workouts[at].setups = own
    workouts[partner].setups = other
  }

  workouts
}

fn advise(plan: Plan, items: [Item], is_mirrored: Bool) -> Advice {
  claim result.plan == plan and result.is_mirrored == is_mirrored and result.items == items

  workouts = workouts_for(plan, advice.supply_after(plan, items), is_mirrored)
  Advice.checked(plan, is_mirrored, items, workouts) else panic("the searches broke a rule")
}

// For an offer with no limit, this has more plates than the demand could use.
fn with_all_for_sale(plan: Plan, demand: Demand) -> List<Lot> {
  plenty = demand.targets().sum(target => {
    (target.weight.mass() + target.tolerance.mass()) * if target.bar.is_pair { 2 } else { 1 }
  })

  plan.owned + plan.offers.map(offer => {
    Lot {
      plate: offer.plate,
      count: offer.plates_in_stock() else plenty / offer.plate.weight.mass() + 1,
    }
  })
}

fn fate_of(demand: Demand, given: Advice, is_cut_short: Bool) -> Fate {
  claim (result is :filled) == is_satisfiable(demand, given.supply, given.is_mirrored)
  claim may_be_said(result, is_cut_short)

  if can_satisfy(given.supply, demand, given.is_mirrored) { return :filled }
  everything = with_all_for_sale(given.plan, demand)
  if can_satisfy(everything, demand, given.is_mirrored) {
    return if is_cut_short { :left_out } else { :over_budget }
  }

  :out_of_reach(gaps.cause_of(everything, demand, given.is_mirrored))
}

fn gaps_in(given: Advice, is_cut_short: Bool) -> List<Gap> {
  claim are_true_gaps(result, given)
  claim every gap in result { may_be_said(gap.fate, is_cut_short) }

  owned = given.plan.owned
  loaded = Set.of(satisfiable(owned, given.planned, given.is_mirrored))
  missing = given.planned.filter(demand => not loaded.has(demand))
  prove missing
    == given.planned.filter(demand => not is_satisfiable(demand, owned, given.is_mirrored))
  missing.map(demand => Gap {
    demand,
    cause: gaps.cause_of(owned, demand, given.is_mirrored),
    neighbors: if demand.second is none {
      gaps.neighbors(owned, demand.first, given.is_mirrored)
    } else {
      none
    },
    fate: fate_of(demand, given, is_cut_short),
  })
}

// Returns none if the comparison would say anything that isn't so.
fn Findings.checked(given: Advice, compared: Comparison, missing: [Gap]) -> Findings? {
  proved require are_true_gaps(missing, given)
  proved require every gap in missing { may_be_said(gap.fate, compared.cut_short.list) }
  claim if result is some(found) {
    found.advice == given and found.cut_short == compared.cut_short
  }

  Comparison { purchases, unaffordable, cut_short } = compared
  best = try purchases.first()
  if best.items != given.items or not purchases.all(purchase => is_valid(purchase, given)) {
    return none
  }

  for at in 1..purchases.size {
    if not costs_and_loads_less(purchases[at], purchases[at - 1]) { return none }
  }

  if unaffordable is some(purchase) {
    budget = try given.plan.budget
    if tax.added_to(purchase.cost(), given.plan.tax) <= budget { return none }
    if purchase.loads <= best.loads or not is_valid(purchase, given) { return none }
  }

  Findings { advice: given, purchases, unaffordable, cut_short, gaps: missing }
}

pub fn work_out(plan: Plan, is_mirrored: Bool, purchase_count: Int, limit: Limit?) -> Findings {
  claim result.advice.plan == plan and result.advice.is_mirrored == is_mirrored
  claim if limit is none { not result.cut_short.list and not result.cut_short.cheaper }

  var shop = Shop(plan.owned, plan.offers, demands.planned(plan), is_mirrored)

  // Tax never changes which of two purchases is cheaper, so the searches go by the shop's prices.
  spendable = plan.budget.map(budget => tax.spendable(budget, plan.tax))
  compared = shop.compare(spendable, purchase_count, limit)
  given = advise(plan, compared.purchases[0].items, is_mirrored)
  Findings.checked(given, compared, gaps_in(given, compared.cut_short.list))
    else panic("the searches miscounted a purchase")
}
