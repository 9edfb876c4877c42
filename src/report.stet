// Words the findings for the lifter.
import printf
import unicode
import ./advice { Advice, Need, Workout }
import ./demands { Setup }
import ./divisors { Divisors }
import ./findings { Findings, Gap }
import ./gaps { Reason }
import ./loading { Loading, Target }
import ./ordering
import ./plan { Lot, Plan, Plate }
import ./shopping { Purchase }
import ./units { WeightUnit }

const weights_named_per_item = 3

// What has to be said to tell one plate or one target from another.
type Names { has_twin: Set<Plate>, has_one_bar: Bool }

fn Names.new(plan: Plan) -> Names {
  plates = Set.of(plan.owned.map(lot => lot.plate) + plan.offers.map(offer => offer.plate)).keys()
  twins = plates.filter(plate => plates.count(other => other.weight == plate.weight) > 1)
  Names {
    has_twin: Set.of(twins),
    has_one_bar: plan.lifts.all(lift => lift.bar == plan.lifts[0].bar),
  }
}

fn Names.plate(self, plate: Plate) -> Text {
  if @has_twin.has(plate) { "{plate.weight} ({plate.thickness})" } else { "{plate.weight}" }
}

fn Names.target(self, target: Target) -> Text {
  if @has_one_bar { "{target.weight}" } else { "{target.weight} on {target.bar.name}" }
}

fn Names.stack(self, plates: [Plate]) -> Text { plates.map(plate => @plate(plate)).join(", ") }

fn Names.lot(self, lot: Lot) -> Text { "{lot.count} x {@plate(lot.plate)}" }

fn Names.lots(self, lots: [Lot]) -> Text { lots.map(lot => @lot(lot)).join(", ") }

fn indented_table(rows: [List<Text>], alignments: [unicode.Align], indent: Str = "  ") -> Text {
  unicode.format_table(rows, alignments).lines().map(line => "{indent}{line}\n").join("")
}

fn need_row(need: Need, names: Names) -> List<Text> {
  item = need.item
  var why =
    need.lost.first_items(weights_named_per_item).map(target => names.target(target)).join(", ")
  if need.lost.size > weights_named_per_item {
    why += " and {need.lost.size - weights_named_per_item} more"
  }

  if need.has_spare { why += " (sold in pairs, so one is spare)" }
  [
    names.lot(item.lot()),
    "{item.offer.price} {if item.offer.pack is :pair { "a pair" } else { "each" }}",
    "{item.cost()}",
    why,
  ]
}

fn share_of_plan(given: Advice) -> Text {
  planned = given.targets.size.with_noun("planned weight", "planned weights")
  if given.is_complete() { "every planned weight" } else { "{given.loaded.size} of {planned}" }
}

fn shopping_list(found: Findings, names: Names) -> Text {
  purchase = found.purchases[0]
  outcome = share_of_plan(found.advice)
  caveat = if found.cut_short.list {
    "  The search was cut short, so there may be a better list. --exact searches to the end.\n"
  } else {
    ""
  }

  if found.advice.needs.is_empty() {
    return "SHOPPING LIST\n  Buy nothing. Your plates load {outcome}.\n{caveat}"
  }

  budget = if found.advice.plan.budget is some(limit) { "of a budget of {limit}" } else { "" }
  var rows: List<List<Text>> = [["buy", "price", "cost", "needed for"]]
  for need in found.advice.needs { rows.push(need_row(need, names)) }
  rows.push(["total", "", "{purchase.cost()}", budget])
  listing = indented_table(rows, [:left, :right, :right])
  "SHOPPING LIST\n{listing}  With these you can load {outcome}.\n{caveat}"
}

fn purchase_row(purchase: Purchase, verdict: Str, found: Findings, names: Names) -> List<Text> {
  plates = names.lots(purchase.items.map(item => item.lot()))
  [
    verdict,
    "{purchase.cost()}",
    "{purchase.loads} of {found.advice.targets.size}",
    if plates.is_empty() { "nothing" } else { plates },
  ]
}

fn comparison(found: Findings, names: Names) -> Text? {
  if found.advice.needs.is_empty() and found.unaffordable is none { return none }
  var rows: List<List<Text>> = [["", "cost", "loads", "buy"]]
  if found.unaffordable?.purchase is some(purchase) {
    rows.push(purchase_row(purchase, "over budget", found, names))
  }

  for at, purchase in found.purchases {
    verdict = if at == 0 {
      "recommended"
    } else if purchase.items.is_empty() {
      "today"
    } else {
      "cheaper"
    }

    rows.push(purchase_row(purchase, verdict, found, names))
  }

  if found.purchases.all(purchase => not purchase.items.is_empty()) {
    today = Purchase { items: [], loads: found.advice.targets.size - found.gaps.size }
    rows.push(purchase_row(today, "today", found, names))
  }

  var section = "PURCHASES COMPARED\n" + indented_table(rows, [:left, :right, :right])
  if found.unaffordable is some(estimate) and not estimate.is_cheapest {
    section += "  The search over budget was cut short, so that row may not be the cheapest.\n"
  }

  if found.cut_short.cheaper {
    section += "  The search for cheaper purchases was cut short, so there may be better ones.\n"
  }

  section
}

fn divisors_text(found: Divisors) -> Text {
  present =
    [(WeightUnit.lb, found.pounds), (WeightUnit.kg, found.kilos)].filter(((_, mass)) => mass > 0)
  sizes = present.map(((unit, mass)) => unit.show(mass)).join(" or ")
  steps = present.map(((unit, mass)) => unit.show(2 * mass)).join(" and ")
  "every plate is a multiple of {sizes}, so the bar only goes up in steps of {steps}"
}

fn reason_text(reason: Reason, target: Target, names: Names) -> Text {
  match reason {
    :below_bar => "the empty bar already weighs {target.bar.weight}"
    :too_heavy(mass) =>
      "too few plates: the bar and all of them come to only {target.weight.unit.show(mass)}"
    :divisors(found) => divisors_text(found)
    :sleeve => "the plates that add up to it overrun the {target.bar.sleeve} sleeve"
    :too_few(extras) => "too few plates of these sizes: it takes another {names.lots(extras)}"
    :more_would_do(extras) =>
      "too few plates of these sizes: another {names.lots(extras)} would do, and fewer might"
    :wrong_sizes => "no number of plates of these sizes makes it within the sleeve"
  }
}

fn gap_row(gap: Gap, names: Names) -> List<Text> {
  nearest = [gap.neighbors.below, gap.neighbors.above].filter_map(mass => mass)
  [
    names.target(gap.target),
    "nearest: " + nearest.map(mass => gap.target.weight.unit.show(mass)).join(" or "),
    match gap.fate {
      :filled => "fixed by the list"
      :over_budget => "over budget"
      :left_out => "left out"
      :out_of_reach(_) => "can't be fixed"
    },
  ]
}

// Gives each reason once, above the rows that it explains.
fn by_reason(heading: Str, explained: [(Text, List<Text>)]) -> Text? {
  if explained.is_empty() { return none }
  var groups = Map<Text, List<List<Text>>>()
  for (reason, row) in explained { groups.get_or_insert(reason, []).push(row) }
  "{heading}\n"
    + groups.map((reason, rows) => "  {reason}\n{indented_table(rows, [], "    ")}").join("")
}

fn gaps_today(found: Findings, names: Names) -> Text? {
  explained =
    found.gaps.map(gap => (reason_text(gap.reason, gap.target, names), gap_row(gap, names)))
  by_reason("WHY YOUR OWN PLATES FALL SHORT", explained)
}

fn gaps_for_good(found: Findings, names: Names) -> Text? {
  if found.advice.plan.offers.is_empty() { return none }
  explained = found.gaps.filter_map(gap => {
    :out_of_reach(reason) = gap.fate else return none
    row: List<Text> = [names.target(gap.target)]
    (reason_text(reason, gap.target, names), row)
  })

  by_reason("WHY THE WHOLE PRICE LIST WOULD STILL FALL SHORT", explained)
}

// One line if the sides match, and otherwise one for each.
fn sides_lines(sides: Loading, names: Names) -> List<Text> {
  if sides.left.is_empty() { return ["empty bar"] }
  if sides.left == sides.right { return [names.stack(sides.left)] }
  ["left:  {names.stack(sides.left)}", "right: {names.stack(sides.right)}"]
}

fn workout_text(workout: Workout, names: Names) -> Text {
  lift = workout.lift
  var rows: List<List<Text>> = [["planned", "loaded", "moves", "each side, inside first"]]
  var on_bar = Loading {}, total = 0
  for at, weight in lift.weights {
    sides = workout.loadings[at] else {
      rows.push(["{weight}", "-", "-", "can't be loaded"])
      continue
    }

    moves = ordering.moves(Setup { bar: on_bar }, Setup { bar: sides })
    lines = sides_lines(sides, names)
    rows.push(["{weight}", weight.unit.show(sides.mass(lift.bar)), "{moves}", lines[0]])
    for line in lines[1..] { rows.push(["", "", "", line]) }
    total += moves
    on_bar = sides
  }

  total += ordering.moves(Setup { bar: on_bar }, Setup {})
  title = printf.replace_control_chars("{lift.name} on {lift.bar.name}")
  listing = indented_table(rows, [:right, :right, :right], "    ")
  "  {title}: {total} plate moves, with unloading\n{listing}"
}

fn loading_orders(found: Findings, names: Names) -> Text {
  "LOADING ORDERS\n" + found.advice.workouts.map(workout => workout_text(workout, names)).join("\n")
}

pub fn text(found: Findings) -> Text {
  names = Names(found.advice.plan)
  sections: List<Text?> = [
    shopping_list(found, names),
    comparison(found, names),
    gaps_today(found, names),
    gaps_for_good(found, names),
    loading_orders(found, names),
  ]

  sections.filter_map(section => section).join("\n")
}
