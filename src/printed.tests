// Writes a plan as the lifter would, and reads a report as he would. It uses nothing of
// report.stet, so that tests can judge what's on the page and not what was meant to be.
import ./fixtures { length, weight }
import ./plan { Lot, Pack, Plan, Plate }
import ./units { Money, Percent }

pub fn plan_text(given: Plan) -> Text {
  var text = "tolerance: {given.tolerance}\n"
  if given.budget is some(budget) { text.add("budget: {budget}\n") }
  if given.tax is some(rate) { text.add("tax: {rate}%\n") }
  for bar in Set.of(given.lifts.map(lift => lift.bar)) {
    text.add("bar {bar.name}: {bar.weight}, sleeve {bar.sleeve}")
    text.add(if bar.is_pair { ", a pair\n" } else { "\n" })
  }

  for lot in given.owned {
    text.add("own: {lot.count} x {lot.plate.weight}, {lot.plate.thickness} thick\n")
  }

  for offer in given.offers {
    pack = if offer.pack is :pair { "a pair" } else { "each" }
    text.add("sale: {offer.plate.weight}, {offer.plate.thickness} thick, {offer.price} {pack}")
    text.add(if offer.stock is some(stock) { ", {stock} in stock\n" } else { "\n" })
  }

  for lift in given.lifts {
    weights = lift.weights.map(planned => "{planned}").join(", ")
    text.add("lift {lift.name}: {lift.bar.name}, {weights}\n")
  }

  // The later lift is named first, since the order on this line shouldn't matter.
  for at, lift in given.lifts {
    if lift.partner is some(other) and other < at {
      text.add("superset: {lift.name}, {given.lifts[other].name}\n")
    }
  }

  text
}

pub data ListRow { lot: Lot, pack: Pack, price: Money, cost: Money, needed_for: Text }
pub data TaxRow { rate: Percent, cost: Money }
pub data ComparedRow { verdict: Text, cost: Money, loads: Text, lots: List<Lot> }
pub data GapRow { target: Text, has_nearest: Bool, fate: Text }

// `sleeves` has one stack if they're all alike, and none if the set can't be loaded.
pub data SetRow {
  planned: Text,
  loaded: Text,
  moves: Text,
  sleeves: List<List<Plate>>,
  labels: List<Text> = [],
}

pub data LiftTable { title: Text, sets: List<SetRow> = [] }

pub data Page {
  list: List<ListRow> = [],
  tax: TaxRow? = none,
  total: Money = 0,
  // The sentence that ends the shopping list.
  promise: Text = "",
  is_list_cut_short: Bool = false,
  compared: List<ComparedRow> = [],
  are_cheaper_cut_short: Bool = false,
  gaps: List<GapRow> = [],
  lifts: List<LiftTable> = [],
}

fn money(text: Str) -> Money { Money.read(text) else panic("a price can't be read") }

// The name has to tell him which of the plan's plates is meant.
fn plate_named(name: Str, given: Plan) -> Plate {
  (size, thickness) = name.trim_suffix(")").cut_text(" (")
  plates = Set.of(given.owned.map(lot => lot.plate) + given.offers.map(offer => offer.plate)).keys()
  [meant] = plates.filter(plate => {
    plate.weight == weight(size)
      and (thickness is not some(text) or plate.thickness == length(text))
  }) else panic("a plate's name doesn't fit just one plate")

  meant
}

fn lot_named(name: Str, given: Plan) -> Lot {
  (count, some(plate)) = name.cut_text(" x ") else panic("a lot has no count")
  Lot {
    plate: plate_named(plate, given),
    count: count.to_int() else panic("a count can't be read"),
  }
}

fn stack_named(names: Str, given: Plan) -> List<Plate> {
  if names == "empty bar" { return [] }
  names.split_text(", ").map(name => plate_named(name, given))
}

fn Page.read_list(edit self, cells: [Str], given: Plan) {
  match cells {
    ["buy", "price", "cost", "needed for"] => {}
    ["tax", rate, cost] => @tax = TaxRow {
      rate: Percent.read(rate.trim_suffix("%")) else panic("a rate can't be read"),
      cost: money(cost),
    }
    ["total", total, ..] => @total = money(total)
    ["The search was cut short, so there may be a better list. --exact searches to the end."] =>
      @is_list_cut_short = true
    [promise] => @promise = promise
    [lot, price, cost, needed_for] => {
      (amount, pack) = price.cut(' ')
      @list.push(ListRow {
        lot: lot_named(lot, given),
        pack: if pack == "a pair" { :pair } else { :each },
        price: money(amount),
        cost: money(cost),
        needed_for,
      })
    }
    else => panic("a line of the list can't be read")
  }
}

fn Page.read_compared(edit self, cells: [Str], given: Plan) {
  if cells is ["cost", "loads", "buy"] { return }
  if cells is ["The search for cheaper purchases was cut short, so there may be better ones."] {
    @are_cheaper_cut_short = true
    return
  }

  [verdict, cost, loads, buy] = cells else panic("a compared purchase can't be read")
  lots: List<Lot> = if buy == "nothing" {
    []
  } else {
    buy.split_text(", ").map(name => lot_named(name, given))
  }

  @compared.push(ComparedRow { verdict, cost: money(cost), loads, lots })
}

fn Page.read_order(edit self, cells: [Str], given: Plan) {
  if cells is [title] and title.ends_with("with unloading") {
    return @lifts.push(LiftTable { title })
  }

  if cells is ["planned", "loaded", "moves", "each side, inside first"] { return }
  edit sets = @lifts[@lifts.size - 1].sets
  if cells is [planned, loaded, moves, _, ..] {
    sets.push(SetRow { planned, loaded, moves, sleeves: [] })
  }

  edit set = sets[sets.size - 1]
  line = cells[if cells.size > 3 { 3 } else { 0 }..].join(" ")
  if line == "can't be loaded" { return }
  (label, names) = line.cut_text(": ")
  if names is not none { set.labels.push(label) }
  set.sleeves.push(stack_named(names else label, given))
}

pub fn read(report: Str, given: Plan) -> Page {
  var page = Page {}, heading: Str = ""
  for line in report.lines() {
    if not line.starts_with(" ") {
      if not line.is_empty() { heading = line }
      continue
    }

    cells = line.split_text("  ").map(cell => cell.trim()).filter(cell => not cell.is_empty())
    match heading {
      "SHOPPING LIST" => page.read_list(cells, given)
      "PURCHASES COMPARED" => page.read_compared(cells, given)
      "WHY YOUR OWN PLATES FALL SHORT" => if cells.size > 1 {
        page.gaps.push(GapRow {
          target: cells[0],
          has_nearest: cells.size == 3,
          fate: cells[cells.size - 1],
        })
      }
      "WHY THE WHOLE PRICE LIST WOULD STILL FALL SHORT" => {}
      "LOADING ORDERS" => page.read_order(cells, given)
      else => panic("the report has an unknown heading")
    }
  }

  page
}
