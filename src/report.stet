// Words the findings for the lifter.
import printf
import unicode
import ./advice { Advice, Need, Workout }
import ./demands { Demand, Setup }
import ./divisors { Divisors }
import ./findings { Findings, Gap }
import ./gaps { Cause, Reason }
import ./loading { Target }
import ./ordering
import ./plan { Lift, Lot, Plan, Plate }
import ./shopping { Purchase }
import ./tax
import ./units { WeightUnit }

const weights_named_per_item = 3

// What has to be said to tell one plate or one target from another.
type Names { has_twin: Set<Plate>, has_one_bar: Bool }

fn Names.new(plan: Plan) -> Names {
  plates = Set.of(plan.owned.map(lot => lot.plate) + plan.offers.map(offer => offer.plate)).keys()
  twins = plates.filter(plate => plates.count(other => other.weight == plate.weight) > 1)
  Names {
    has_twin: Set.of(twins),
    has_one_bar: plan.lifts.all(lift => lift.bar == plan.lifts[0].bar),
  }
}

fn Names.plate(self, plate: Plate) -> Text {
  if @has_twin.has(plate) { "{plate.weight} ({plate.thickness})" } else { "{plate.weight}" }
}

fn Names.target(self, target: Target) -> Text {
  if @has_one_bar { "{target.weight}" } else { "{target.weight} on {target.bar.name}" }
}

fn Names.demand(self, demand: Demand) -> Text {
  demand.targets().map(target => @target(target)).join(" + ")
}

fn Names.stack(self, plates: [Plate]) -> Text { plates.map(plate => @plate(plate)).join(", ") }

fn Names.lot(self, lot: Lot) -> Text { "{lot.count} x {@plate(lot.plate)}" }

fn Names.lots(self, lots: [Lot]) -> Text { lots.map(lot => @lot(lot)).join(", ") }

fn indented_table(rows: [List<Text>], alignments: [unicode.Align], indent: Str = "  ") -> Text {
  unicode.format_table(rows, alignments).lines().map(line => "{indent}{line}\n").join("")
}

fn need_row(need: Need, names: Names) -> List<Text> {
  item = need.item
  var why =
    need.lost.first_items(weights_named_per_item).map(demand => names.demand(demand)).join(", ")
  if need.lost.size > weights_named_per_item {
    why += " and {need.lost.size - weights_named_per_item} more"
  }

  if need.has_spare { why += " (sold in pairs, so one is spare)" }
  [
    names.lot(item.lot()),
    "{item.offer.price} {if item.offer.pack is :pair { "a pair" } else { "each" }}",
    "{item.cost()}",
    why,
  ]
}

fn share_of_plan(given: Advice) -> Text {
  planned = given.planned.size.with_noun("planned weight", "planned weights")
  if given.is_complete() { "every planned weight" } else { "{given.loaded.size} of {planned}" }
}

fn shopping_list(found: Findings, names: Names) -> Text {
  subtotal = found.purchases[0].cost()
  outcome = share_of_plan(found.advice)
  caveat = if found.cut_short.list {
    "  The search was cut short, so there may be a better list. --exact searches to the end.\n"
  } else {
    ""
  }

  if found.advice.needs.is_empty() {
    return "SHOPPING LIST\n  Buy nothing. Your plates load {outcome}.\n{caveat}"
  }

  budget = if found.advice.plan.budget is some(limit) { "of a budget of {limit}" } else { "" }
  var rows: List<List<Text>> = [["buy", "price", "cost", "needed for"]]
  for need in found.advice.needs { rows.push(need_row(need, names)) }
  if found.advice.plan.tax is some(rate) {
    rows.push(["tax", units.rate_text(rate), "{tax.on(subtotal, rate)}"])
  }

  rows.push(["total", "", "{tax.added_to(subtotal, found.advice.plan.tax)}", budget])
  listing = indented_table(rows, [:left, :right, :right])
  "SHOPPING LIST\n{listing}  With these you can load {outcome}.\n{caveat}"
}

fn purchase_row(purchase: Purchase, verdict: Str, found: Findings, names: Names) -> List<Text> {
  plates = names.lots(purchase.items.map(item => item.lot()))
  [
    verdict,
    "{tax.added_to(purchase.cost(), found.advice.plan.tax)}",
    "{purchase.loads} of {found.advice.planned.size}",
    if plates.is_empty() { "nothing" } else { plates },
  ]
}

fn comparison(found: Findings, names: Names) -> Text? {
  if found.advice.needs.is_empty() and found.unaffordable is none { return none }
  var rows: List<List<Text>> = [["", "cost", "loads", "buy"]]
  if found.unaffordable is some(purchase) {
    rows.push(purchase_row(purchase, "over budget", found, names))
  }

  for at, purchase in found.purchases {
    verdict = if at == 0 {
      "recommended"
    } else if purchase.items.is_empty() {
      "today"
    } else {
      "cheaper"
    }

    rows.push(purchase_row(purchase, verdict, found, names))
  }

  if found.purchases.all(purchase => not purchase.items.is_empty()) {
    today = Purchase {
      items: [],
      loads: found.advice.planned.size - found.gaps.size,
      is_cheapest: true,
    }

    rows.push(purchase_row(today, "today", found, names))
  }

  var section = "PURCHASES COMPARED\n" + indented_table(rows, [:left, :right, :right])
  if found.unaffordable is some(purchase) and not purchase.is_cheapest {
    section += "  The search over budget was cut short, so that row may not be the cheapest.\n"
  }

  if found.cut_short.cheaper {
    section += "  The search for cheaper purchases was cut short, so there may be better ones.\n"
  }

  section
}

fn divisors_text(found: Divisors) -> Text {
  present =
    [(WeightUnit.lb, found.pounds), (WeightUnit.kg, found.kilos)].filter(((_, mass)) => mass > 0)
  sizes = present.map(((unit, mass)) => unit.show(mass)).join(" or ")
  steps = present.map(((unit, mass)) => unit.show(2 * mass)).join(" and ")
  "every plate is a multiple of {sizes}, so the bar only goes up in steps of {steps}"
}

fn extras_text(extras: [Lot], are_fewest: Bool, names: Names) -> Text {
  plates = names.lots(extras)
  if are_fewest {
    "it takes another {plates}"
  } else {
    "another {plates} would do, and fewer might"
  }
}

fn reason_text(reason: Reason, target: Target, names: Names) -> Text {
  match reason {
    :below_bar => "the empty bar already weighs {target.bar.weight}"
    :too_heavy(mass) =>
      "too few plates: the bar and all of them come to only {target.weight.unit.show(mass)}"
    :divisors(found) => divisors_text(found)
    :sleeve => "the plates that add up to it overrun the {target.bar.sleeve} sleeve"
    :too_few(extras) => "too few plates of these sizes: {extras_text(extras, true, names)}"
    :more_would_do(extras) => "too few plates of these sizes: {extras_text(extras, false, names)}"
    :wrong_sizes => "no number of plates of these sizes makes it within the sleeve"
  }
}

fn cause_text(cause: Cause, demand: Demand, names: Names) -> Text {
  match cause {
    :alone(target, reason) => {
      why = reason_text(reason, target, names)
      if demand.is_single() { return why }
      bar = printf.replace_control_chars(target.bar.name)
      "one {bar} alone can't be loaded to {target.weight}: {why}"
    }
    :at_once(extras, are_fewest) =>
      "too few plates to load them at once: {extras_text(extras, are_fewest, names)}"
  }
}

fn gap_row(gap: Gap, names: Names) -> List<Text> {
  var row: List<Text> = [names.demand(gap.demand)]
  if gap.neighbors is some(neighbors) {
    nearest = [neighbors.below, neighbors.above].filter_map(mass => mass)
    row.push(
      "nearest: " + nearest.map(mass => gap.demand.first.weight.unit.show(mass)).join(" or ")
    )
  }

  row.push(match gap.fate {
    :filled => "fixed by the list"
    :over_budget => "over budget"
    :left_out => "left out"
    :out_of_reach(_) => "can't be fixed"
  })

  row
}

// Gives each reason once, above the rows that it explains.
fn by_reason(heading: Str, explained: [(Text, List<Text>)]) -> Text? {
  if explained.is_empty() { return none }
  var groups = Map<Text, List<List<Text>>>()
  for (reason, row) in explained { groups.get_or_insert(reason, []).push(row) }
  "{heading}\n"
    + groups.map((reason, rows) => "  {reason}\n{indented_table(rows, [], "    ")}").join("")
}

fn gaps_today(found: Findings, names: Names) -> Text? {
  explained = found.gaps.map(gap => (cause_text(gap.cause, gap.demand, names), gap_row(gap, names)))
  by_reason("WHY YOUR OWN PLATES FALL SHORT", explained)
}

fn gaps_for_good(found: Findings, names: Names) -> Text? {
  if found.advice.plan.offers.is_empty() { return none }
  explained = found.gaps.filter_map(gap => {
    :out_of_reach(cause) = gap.fate else return none
    row: List<Text> = [names.demand(gap.demand)]
    (cause_text(cause, gap.demand, names), row)
  })

  by_reason("WHY THE WHOLE PRICE LIST WOULD STILL FALL SHORT", explained)
}

// One line if the sleeves match, and otherwise one for each.
fn sleeve_lines(setup: Setup, names: Names) -> List<Text> {
  sleeves = setup.sleeves()
  if sleeves[0].is_empty() { return ["empty bar"] }
  if sleeves.all(stack => stack == sleeves[0]) { return [names.stack(sleeves[0])] }
  labels: List<Str> = if setup.twin is none {
    ["left: ", "right:"]
  } else {
    ["left 1: ", "right 1:", "left 2: ", "right 2:"]
  }

  List.filled_by(sleeves.size, at => "{labels[at]} {names.stack(sleeves[at])}")
}

fn lift_title(lift: Lift, plan: Plan) -> Text {
  var notes = List<Text>()
  if lift.bar.is_pair { notes.push("a pair") }
  if lift.partner is some(at) { notes.push("superset with {plan.lifts[at].name}") }
  aside = if notes.is_empty() { "" } else { " ({notes.join(", ")})" }
  printf.replace_control_chars("{lift.name} on {lift.bar.name}{aside}")
}

fn workout_text(workout: Workout, plan: Plan, names: Names) -> Text {
  lift = workout.lift
  var rows: List<List<Text>> = [["planned", "loaded", "moves", "each side, inside first"]]
  var on_bar = Setup {}, total = 0
  for at, weight in lift.weights {
    setup = workout.setups[at] else {
      rows.push(["{weight}", "-", "-", "can't be loaded"])
      continue
    }

    moves = ordering.moves(on_bar, setup)
    lines = sleeve_lines(setup, names)
    rows.push(["{weight}", weight.unit.show(setup.bar.mass(lift.bar)), "{moves}", lines[0]])
    for line in lines[1..] { rows.push(["", "", "", line]) }
    total += moves
    on_bar = setup
  }

  total += ordering.moves(on_bar, Setup {})
  listing = indented_table(rows, [:right, :right, :right], "    ")
  "  {lift_title(lift, plan)}: {total} plate moves, with unloading\n{listing}"
}

fn loading_orders(found: Findings, names: Names) -> Text {
  tables = found.advice.workouts.map(workout => workout_text(workout, found.advice.plan, names))
  "LOADING ORDERS\n" + tables.join("\n")
}

pub fn text(found: Findings) -> Text {
  names = Names(found.advice.plan)
  sections: List<Text?> = [
    shopping_list(found, names),
    comparison(found, names),
    gaps_today(found, names),
    gaps_for_good(found, names),
    loading_orders(found, names),
  ]

  sections.filter_map(section => section).join("\n")
}
