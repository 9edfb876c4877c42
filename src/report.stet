// Words the findings for the lifter.
import printf
import unicode
import ./advice { Workout }
import ./findings { Findings, Need }
import ./loading { Loading, Target }
import ./ordering
import ./plan { Plan, Plate }

const weights_named_per_item = 3

// What has to be said to tell one plate or one target from another.
type Names { has_twin: Set<Plate>, has_one_bar: Bool }

fn Names.new(plan: Plan) -> Names {
  plates = Set.of(plan.owned.map(lot => lot.plate) + plan.offers.map(offer => offer.plate)).keys()
  twins = plates.filter(plate => plates.count(other => other.weight == plate.weight) > 1)
  Names {
    has_twin: Set.of(twins),
    has_one_bar: plan.lifts.all(lift => lift.bar == plan.lifts[0].bar),
  }
}

fn Names.plate(self, plate: Plate) -> Text {
  if @has_twin.has(plate) { "{plate.weight} ({plate.thickness})" } else { "{plate.weight}" }
}

fn Names.target(self, target: Target) -> Text {
  if @has_one_bar { "{target.weight}" } else { "{target.weight} on {target.bar.name}" }
}

fn Names.stack(self, plates: [Plate]) -> Text { plates.map(plate => @plate(plate)).join(", ") }

fn indented_table(rows: [List<Text>], alignments: [unicode.Align], indent: Str = "  ") -> Text {
  unicode.format_table(rows, alignments).lines().map(line => "{indent}{line}\n").join("")
}

fn need_row(need: Need, names: Names) -> List<Text> {
  item = need.item
  var why =
    need.lost.first_items(weights_named_per_item).map(target => names.target(target)).join(", ")
  if need.lost.size > weights_named_per_item {
    why += " and {need.lost.size - weights_named_per_item} more"
  }

  if need.has_spare { why += " (sold in pairs, so one is spare)" }
  [
    "{item.lot().count} x {names.plate(item.offer.plate)}",
    "{item.offer.price} {if item.offer.pack is :pair { "a pair" } else { "each" }}",
    "{item.cost()}",
    why,
  ]
}

fn share_of_plan(loads: Int, found: Findings) -> Text {
  planned = found.targets.size.with_noun("planned weight", "planned weights")
  if loads == found.targets.size { "every planned weight" } else { "{loads} of {planned}" }
}

fn shopping_list(found: Findings, names: Names) -> Text {
  purchase = found.purchases[0]
  outcome = share_of_plan(purchase.loads, found)
  if found.needs.is_empty() {
    return "SHOPPING LIST\n  Buy nothing. Your plates load {outcome}.\n"
  }

  budget = if found.advice.plan.budget is some(limit) { "of a budget of {limit}" } else { "" }
  var rows: List<List<Text>> = [["buy", "price", "cost", "needed for"]]
  for need in found.needs { rows.push(need_row(need, names)) }
  rows.push(["total", "", "{purchase.cost()}", budget])
  listing = indented_table(rows, [:left, :right, :right])
  "SHOPPING LIST\n{listing}  With these you can load {outcome}.\n"
}

// One line if the sides match, and otherwise one for each.
fn sides_lines(sides: Loading, names: Names) -> List<Text> {
  if sides.left.is_empty() { return ["empty bar"] }
  if sides.left == sides.right { return [names.stack(sides.left)] }
  ["left:  {names.stack(sides.left)}", "right: {names.stack(sides.right)}"]
}

fn workout_text(workout: Workout, names: Names) -> Text {
  lift = workout.lift
  var rows: List<List<Text>> = [["planned", "loaded", "moves", "each side, inside first"]]
  var on_bar = Loading {}, total = 0
  for at, weight in lift.weights {
    sides = workout.loadings[at] else {
      rows.push(["{weight}", "-", "-", "can't be loaded"])
      continue
    }

    moves = ordering.moves(on_bar, sides)
    lines = sides_lines(sides, names)
    rows.push(["{weight}", weight.unit.show(sides.mass(lift.bar)), "{moves}", lines[0]])
    for line in lines[1..] { rows.push(["", "", "", line]) }
    total += moves
    on_bar = sides
  }

  total += ordering.moves(on_bar, Loading {})
  title = printf.replace_control_chars("{lift.name} on {lift.bar.name}")
  listing = indented_table(rows, [:right, :right, :right], "    ")
  "  {title}: {total} plate moves, with unloading\n{listing}"
}

fn loading_orders(found: Findings, names: Names) -> Text {
  "LOADING ORDERS\n" + found.advice.workouts.map(workout => workout_text(workout, names)).join("\n")
}

pub fn text(found: Findings) -> Text {
  names = Names(found.advice.plan)
  [shopping_list(found, names), loading_orders(found, names)].join("\n")
}
