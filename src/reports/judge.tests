// Judges a printed report, as printed.tests reads it back, by the rules and the slow models.
import ../demands { Demand }
import ../fixtures { weight }
import ../garages { Garage }
import ../loading { Target }
import ../model { mass, span }
import ../plan { Bar, Lift, Lot, Plan, Plate }
import ../printed { LiftTable, Page, SetRow }

// The plates on each of a set's sleeves. It's empty if the set can't be loaded.
pub fn sleeves_of(set: SetRow, bar: Bar) -> List<List<Plate>> {
  if set.sleeves.size <= 1 {
    expect set.labels.is_empty()
    return set.sleeves.flat_map(stack => List.filled(model.sleeve_count(bar), stack))
  }

  expect set.labels.join(", ")
    == if bar.is_pair { "left 1, right 1, left 2, right 2" } else { "left, right" }
  expect set.sleeves.any(stack => stack != set.sleeves[0])
  set.sleeves
}

fn expect_safe(sleeves: [List<Plate>], target: Target, is_mirrored: Bool) {
  side = sleeves[0].sum(on => mass(on.weight))
  for stack in sleeves {
    expect stack.sum(on => mass(on.weight)) == side
    expect model.reaches([(side, stack.sum(on => span(on.thickness)))], target)
    expect not is_mirrored
      or stack.all(
        on => stack.count(other => other == on) == sleeves[0].count(other => other == on)
      )
  }
}

fn expect_supplied(sleeves: [List<Plate>], supply: [Lot]) {
  plates = sleeves.flat_map(stack => stack)
  for on in plates {
    expect plates.count(other => other == on)
      <= supply.filter(lot => lot.plate == on).sum(lot => lot.count)
  }
}

// Takes off plates until the rest are where they're wanted, and puts on the others.
fn moves_between(from: [Plate], to: [Plate]) -> Int {
  if from == to.first_items(from.size) { return to.size - from.size }
  1 + moves_between(from[..from.size - 1], to)
}

// Follows a lift's table set by set, and returns the sleeves of each.
fn follow(table: LiftTable, lift: Lift, given: Plan, is_mirrored: Bool) -> List<List<List<Plate>>> {
  expect table.sets.map(set => weight(set.planned)) == lift.weights
  var on_bar = List.filled(model.sleeve_count(lift.bar), List<Plate>()), total = 0
  for set in table.sets {
    sleeves = sleeves_of(set, lift.bar)
    if sleeves.is_empty() { continue }
    target = Target { bar: lift.bar, weight: weight(set.planned), tolerance: given.tolerance }
    expect_safe(sleeves, target, is_mirrored)

    shown = weight(set.loaded.trim_prefix("~"))
    error = mass(lift.bar.weight) + 2 * sleeves[0].sum(on => mass(on.weight)) - mass(shown)
    expect set.loaded.starts_with("~") == (error != 0)
    expect shown.unit == target.weight.unit
      and 2 * error.abs() <= mass(weight("0.001 {shown.unit.name}"))

    moves = List.filled_by(sleeves.size, at => moves_between(on_bar[at], sleeves[at])).sum()
    expect set.moves == "{moves}"
    total += moves
    on_bar = sleeves
  }

  total += on_bar.sum(stack => stack.size)
  aside = match (lift.bar.is_pair, lift.partner) {
    (false, none) => ""
    (true, none) => " (a pair)"
    (false, some(at)) => " (superset with {given.lifts[at].name})"
    (true, some(at)) => " (a pair, superset with {given.lifts[at].name})"
  }

  expect table.title == "{lift.name} on {lift.bar.name}{aside}: {total} plate moves, with unloading"
  table.sets.map(set => sleeves_of(set, lift.bar))
}

// Returns the planned weights that the tables give loadings for, which they do every time or never.
fn loaded_on(page: Page, given: Plan, is_mirrored: Bool) -> List<Demand> {
  expect page.lifts.size == given.lifts.size
  supply = given.owned + page.list.map(row => row.lot)
  tables = List.filled_by(
    given.lifts.size,
    at => follow(page.lifts[at], given.lifts[at], given, is_mirrored),
  )
  var is_loaded = Map<Demand, Bool>()
  for at, lift in given.lifts {
    for set, sleeves in tables[at] {
      first = Target { bar: lift.bar, weight: lift.weights[set], tolerance: given.tolerance }
      var demand = Demand { first }, all_sleeves = copy sleeves
      if lift.partner is some(other) {
        demand.second = Target {
          ..first,
          bar: given.lifts[other].bar,
          weight: given.lifts[other].weights[set],
        }

        expect tables[other][set].is_empty() == sleeves.is_empty()
        all_sleeves.extend(tables[other][set])
      }

      expect_supplied(all_sleeves, supply)
      expect is_loaded.get_or_insert(demand, not sleeves.is_empty()) == not sleeves.is_empty()
    }
  }

  model.demands_in(given).filter(demand => is_loaded[demand])
}

fn expect_for_sale(page: Page, given: Plan) {
  for row in page.list {
    offers = given.offers.filter(
      offer => (offer.plate, offer.pack, offer.price) == (row.lot.plate, row.pack, row.price)
    )
    plates = if row.pack is :pair { 2 } else { 1 }
    wanted = page.list
      .filter(
        other => (other.lot.plate, other.pack, other.price) == (row.lot.plate, row.pack, row.price)
      )
      .sum(other => other.lot.count)
    expect wanted <= offers.sum(offer => plates * (offer.stock else wanted))
    expect row.lot.count % plates == 0 and row.cost == row.price * (row.lot.count / plates)
  }

  subtotal = page.list.sum(row => row.cost)
  expect page.tax?.rate == if page.list.is_empty() { none } else { given.tax }
  expect page.total == subtotal + (page.tax?.cost else 0)
  expect page.total.units == model.at_till(subtotal.units, given)
  expect page.total <= (given.budget else page.total)
}

// Checks all that he could check with only the page and the plan, and returns the planned weights
// that have a loading.
pub fn expect_consistent(
  page: Page,
  exit_code: Int,
  given: Plan,
  is_mirrored: Bool,
) -> List<Demand> {
  expect_for_sale(page, given)
  wanted = model.demands_in(given)
  loaded = loaded_on(page, given, is_mirrored)
  expect exit_code == if loaded == wanted { 0 } else { 1 }
  opening = if page.list.is_empty() {
    "Buy nothing. Your plates load"
  } else {
    "With these you can load"
  }

  planned = wanted.size.with_noun("planned weight", "planned weights")
  share = if loaded == wanted { "every planned weight" } else { "{loaded.size} of {planned}" }
  expect page.promise == "{opening} {share}."
  loaded
}

fn name_of(demand: Demand, given: Plan) -> Text {
  if given.lifts.all(lift => lift.bar == demand.first.bar) { return "{demand.first.weight}" }
  model.targets_of(demand).map(target => "{target.weight} on {target.bar.name}").join(" + ")
}

fn expect_needed(page: Page, given: Plan, garage: Garage) {
  bought = page.list.map(row => row.lot)
  loaded = garage.loaded_with(bought)
  var without_spares = copy bought
  for at, row in page.list {
    without_spares[at].count -= 1
    has_spare = garage.loaded_with(without_spares) == loaded
    if not has_spare { without_spares[at].count += 1 }

    var fewer = copy bought
    fewer[at].count -= if row.pack is :pair { 2 } else { 1 }
    kept = garage.loaded_with(fewer)
    lost = loaded.filter(demand => not kept.has(demand))
    expect not lost.is_empty()

    var expected = lost.first_items(3).map(demand => name_of(demand, given)).join(", ")
    if lost.size > 3 { expected += " and {lost.size - 3} more" }
    if has_spare { expected += " (sold in pairs, so one is spare)" }
    expect row.needed_for == expected
  }
}

fn expect_compared(page: Page, given: Plan, garage: Garage) {
  outcomes = model.taxed(garage.outcomes(), given)
  bought = page.list.map(row => row.lot)
  best = model.best_within(outcomes, given.budget?.units else Int.max_value())
  expect page.is_list_cut_short or (page.total.units, garage.loaded_with(bought).size) == best
  is_short_of_money = garage.loaded_with(bought) != garage.loaded_with(garages.all_for_sale(given))
  expect page.compared.is_empty() == (bought.is_empty() and not is_short_of_money)

  var limit = Int.max_value()
  for at, row in page.compared {
    loads = garage.loaded_with(row.lots).size
    expect row.loads == "{loads} of {model.demands_in(given).size}"
    if at == Int(is_short_of_money) {
      expect (row.verdict, row.cost, row.lots) == ("recommended", page.total, bought)
    } else if row.lots.is_empty() {
      expect (row.verdict, row.cost) == ("today", 0)
    } else {
      expect row.verdict == if at == 0 { "over budget" } else { "cheaper" }
      expect (at > 0 and page.are_cheaper_cut_short)
        or (row.cost.units, loads) == model.best_within(outcomes, limit)
      expect row.cost > (given.budget else row.cost) or loads < garage.loaded_with(bought).size
    }

    limit = row.cost.units - 1
  }

  if page.compared.last() is some(row) { expect row.lots.is_empty() }
}

fn expect_gaps(page: Page, given: Plan, garage: Garage) {
  today = garage.loaded_with([])
  after = garage.loaded_with(page.list.map(row => row.lot))
  at_best = garage.loaded_with(garages.all_for_sale(given))
  expected = model.demands_in(given).filter(demand => not today.has(demand)).map(demand => {
    fate = if after.has(demand) {
      "fixed by the list"
    } else if at_best.has(demand) {
      if page.is_list_cut_short { "left out" } else { "over budget" }
    } else {
      "can't be fixed"
    }

    "{name_of(demand, given)}: {demand.second is none} {fate}"
  })

  expect page.gaps.map(row => "{row.target}: {row.has_nearest} {row.fate}").sorted()
    == expected.sorted()
}

// Checks the whole page, and that it's what the model of his gym allows.
pub fn expect_true(page: Page, exit_code: Int, given: Plan, garage: Garage, is_mirrored: Bool) {
  expect expect_consistent(page, exit_code, given, is_mirrored)
    == garage.loaded_with(page.list.map(row => row.lot))
  expect_needed(page, given, garage)
  expect_compared(page, given, garage)
  expect_gaps(page, given, garage)
}
