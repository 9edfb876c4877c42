// Runs the searches on a plan, and gathers all that the report says.
import ./advice { Advice, Workout, targets_of }
import ./gaps { Neighbors, Reason }
import ./loader { can_load, loadable }
import ./loading { Target }
import ./ordering
import ./plan { Lot, Plan }
import ./shopping { Item, Purchase, Shop }

// Why an item is on the list: with one pack fewer, the `lost` targets couldn't be loaded.
// `has_spare` is true of pairs that would do with one plate fewer.
pub data Need { item: Item, lost: List<Target>, has_spare: Bool }

// A target that his own plates can't load.
pub data Gap { target: Target, reason: Reason, neighbors: Neighbors, fate: Fate }

pub type Fate =
  | filled
  | over_budget
  // It couldn't be loaded even with everything on the price list, for this reason.
  | out_of_reach(Reason)

pub data Findings {
  advice: Advice,
  needs: List<Need>,
  // The recommended purchase, and then cheaper ones.
  purchases: List<Purchase>,
  // The purchase that he'd be told to make with no budget, if that loads more.
  unaffordable: Purchase?,
  gaps: List<Gap>,
}

// `supply` ends with a lot for each item.
fn needs_for(items: [Item], supply: [Lot], loaded: [Target], is_mirrored: Bool) -> List<Need> {
  List.filled_by(items.size, at => {
    item = items[at]
    lot = supply.size - items.size + at
    var fewer = copy supply
    fewer[lot].count = supply[lot].count - 1
    has_spare = loadable(fewer, loaded, is_mirrored).size == loaded.size
    fewer[lot].count = supply[lot].count - item.offer.pack.plates
    kept = Set.of(loadable(fewer, loaded, is_mirrored))
    lost = loaded.filter(target => not kept.has(target))
    if lost.is_empty() { panic("the search recommended a plate that isn't needed") }
    Need { item, lost, has_spare }
  })
}

fn advise(plan: Plan, items: [Item], is_mirrored: Bool) -> Advice {
  supply = advice.supply_after(plan, items)
  workouts = plan.lifts.map(lift => {
    Workout { lift, loadings: ordering.loadings_for(supply, targets_of(lift, plan), is_mirrored) }
  })

  Advice.checked(plan, is_mirrored, items, workouts) else panic("the searches broke a rule")
}

// For an offer with no limit, this has more plates than the target could use.
fn with_all_for_sale(plan: Plan, target: Target) -> List<Lot> {
  plan.owned + plan.offers.map(offer => {
    plenty = target.weight.mass() + target.tolerance.mass()
    Lot {
      plate: offer.plate,
      count: offer.plates_in_stock() else plenty / offer.plate.weight.mass() + 1,
    }
  })
}

fn fate_of(target: Target, checked: Advice, is_mirrored: Bool) -> Fate {
  if can_load(checked.supply, target, is_mirrored) { return :filled }
  everything = with_all_for_sale(checked.plan, target)
  if can_load(everything, target, is_mirrored) { return :over_budget }
  :out_of_reach(gaps.explain(everything, target, is_mirrored))
}

fn gaps_in(targets: [Target], checked: Advice, is_mirrored: Bool) -> List<Gap> {
  owned = checked.plan.owned
  loaded = Set.of(loadable(owned, targets, is_mirrored))
  targets.filter(target => not loaded.has(target)).map(target => Gap {
    target,
    reason: gaps.explain(owned, target, is_mirrored),
    neighbors: gaps.neighbors(owned, target, is_mirrored),
    fate: fate_of(target, checked, is_mirrored),
  })
}

pub fn work_out(plan: Plan, is_mirrored: Bool, purchase_count: Int) -> Findings {
  targets = advice.planned_targets(plan)
  var shop = Shop(plan.owned, plan.offers, targets, is_mirrored)
  purchases = shop.compare(plan.budget, purchase_count)
  checked = advise(plan, purchases[0].items, is_mirrored)
  needs = needs_for(checked.items, checked.supply, checked.loaded, is_mirrored)
  missing = gaps_in(targets, checked, is_mirrored)
  unaffordable: Purchase? = if missing.any(gap => gap.fate is :over_budget) {
    shop.compare(none, 1)[0]
  } else {
    none
  }

  Findings { advice: checked, needs, purchases, unaffordable, gaps: missing }
}
