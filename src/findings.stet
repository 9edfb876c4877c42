// Runs the searches on a plan, and gathers all that the report says.
import ./advice { Advice, Workout }
import ./loader { Loader, scope_of }
import ./loading { Target }
import ./ordering
import ./plan { Lift, Lot, Plan }
import ./shopping { Item, Purchase, Shop }

// Why an item is on the list: with one pack fewer, the `lost` targets couldn't be loaded.
// `has_spare` is true of pairs that would do with one plate fewer.
pub data Need { item: Item, lost: List<Target>, has_spare: Bool }

pub data Findings {
  advice: Advice,
  // Each planned weight on each bar, once.
  targets: List<Target>,
  needs: List<Need>,
  // The recommended purchase, and then cheaper ones.
  purchases: List<Purchase>,
}

fn targets_of(lift: Lift, plan: Plan) -> List<Target> {
  lift.weights.map(weight => Target { bar: lift.bar, weight, tolerance: plan.tolerance })
}

fn loadable(lots: [Lot], targets: [Target], is_mirrored: Bool) -> List<Target> {
  scope = scope_of(targets.map(target => target.window()), is_mirrored)
  var loader = Loader(lots.map(lot => lot.plate), scope)
  counts = loader.counts_of(lots)
  targets.filter(target => loader.find(counts, target.window()) is not none)
}

// `supply` ends with a lot for each item.
fn needs_for(items: [Item], supply: [Lot], targets: [Target], is_mirrored: Bool) -> List<Need> {
  loaded = loadable(supply, targets, is_mirrored)
  List.filled_by(items.size, at => {
    item = items[at]
    lot = supply.size - items.size + at
    var fewer = copy supply
    fewer[lot].count = supply[lot].count - 1
    has_spare = loadable(fewer, loaded, is_mirrored).size == loaded.size
    fewer[lot].count = supply[lot].count - item.offer.pack.plates
    kept = Set.of(loadable(fewer, loaded, is_mirrored))
    lost = loaded.filter(target => not kept.has(target))
    if lost.is_empty() { panic("the search recommended a plate that isn't needed") }
    Need { item, lost, has_spare }
  })
}

fn advise(plan: Plan, items: [Item], is_mirrored: Bool) -> Advice {
  supply = advice.supply_after(plan, items)
  workouts = plan.lifts.map(lift => {
    Workout { lift, loadings: ordering.loadings_for(supply, targets_of(lift, plan), is_mirrored) }
  })

  Advice.checked(plan, items, workouts) else panic("the searches broke a rule")
}

pub fn work_out(plan: Plan, is_mirrored: Bool, purchase_count: Int) -> Findings {
  targets = Set.of(plan.lifts.flat_map(lift => targets_of(lift, plan))).keys()
  var shop = Shop(plan.owned, plan.offers, targets, is_mirrored)
  purchases = shop.compare(plan.budget, purchase_count)
  checked = advise(plan, purchases[0].items, is_mirrored)
  needs = needs_for(checked.items, checked.supply, targets, is_mirrored)
  Findings { advice: checked, targets, needs, purchases }
}
