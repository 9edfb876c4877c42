// Reads a plan from its text. README.md describes the format.
import ./plan { Bar, Count, Lift, Lot, Offer, Pack, Plan, Plate }
import ./units { Length, Price, Rate, Weight }

// `line` is none for a mistake that belongs to the whole file.
pub data Mistake { line: Int?, message: Text }

type BadLine { message: Text }

table Keyword | example: Str {
  bar         | "bar olympic: 20 kg, sleeve 415 mm"
  own         | "own: 4 x 45 lb, 1.4 in thick"
  sale        | "sale: 1.25 kg, 12 mm thick, 6.50 each, 4 in stock"
  lift        | "lift squat: olympic, 135 lb, 185 lb, 100 kg"
  superset    | "superset: bench, curl"
  tolerance   | "tolerance: 0.5 lb"
  budget      | "budget: 60"
  tax         | "tax: 8.25%"
}

// A line of the form "KEYWORD NAME: FIELD, FIELD". Only bars and lifts have a name.
type Line { keyword: Keyword, name: Str, fields: List<Str> }

fn Keyword.misuse(self) -> BadLine { BadLine { message: "expected a line like \"{@example}\"" } }

fn unexpected(wanted: Str, found: Str) -> BadLine {
  BadLine { message: "expected {wanted}, but found \"{found}\"" }
}

fn split_line(text: Str) -> Line {
  (head, rest) = text.cut(':')
  word = head.words().first() else ""
  keyword = Keyword.from_name(word)
    else fail unexpected("bar, own, sale, lift, superset, tolerance, budget or tax", word)
  fields = rest else fail keyword.misuse()
  name = head.trim().trim_prefix(word).trim()
  if name.is_empty() == (keyword is :bar | :lift) { fail keyword.misuse() }
  Line { keyword, name, fields: fields.split(',').map(field => field.trim()) }
}

fn read_weight(text: Str) -> Weight {
  Weight.read(text)
    else fail unexpected("a weight in lb or kg (0 to 10000, up to 3 decimals)", text)
}

fn read_length(text: Str) -> Length {
  Length.read(text)
    else fail unexpected("a length in mm, cm or in (0 to 10000, up to 3 decimals)", text)
}

fn read_price(text: Str) -> Price {
  units.read_price(text) else fail unexpected("an amount of money (0 to 1000000.00)", text)
}

fn read_rate(text: Str) -> Rate {
  units.read_rate(text) else fail unexpected("a rate in % (0 to 100, up to 3 decimals)", text)
}

fn read_count(text: Str) -> Count {
  number = text.parse_digits(10) else fail unexpected("a count (0 to 1000000)", text)
  Count.of(number) else fail unexpected("a count (0 to 1000000)", text)
}

fn read_plate(weight_text: Str, thickness_text: Str) -> Plate {
  weight = read_weight(weight_text)
  length_text = thickness_text.strip_suffix("thick")
    else fail unexpected("a thickness like \"12 mm thick\"", thickness_text)
  thickness = read_length(length_text.trim())
  if weight.thousandths == 0 or thickness.thousandths == 0 {
    fail BadLine { message: "a plate's weight and thickness have to be above 0" }
  }

  Plate { weight, thickness }
}

fn read_bar(line: Line) -> Bar {
  is_pair = match line.fields {
    [_, _] => false
    [_, _, field] if field.words().list() is ["a", "pair"] => true
    else => fail line.keyword.misuse()
  }

  sleeve = line.fields[1].strip_prefix("sleeve") else fail line.keyword.misuse()
  if line.name.has(',') { fail BadLine { message: "a bar's name can't have a comma" } }
  Bar {
    name: line.name,
    weight: read_weight(line.fields[0]),
    sleeve: read_length(sleeve.trim()),
    is_pair,
  }
}

fn read_lot(line: Line) -> Lot {
  [plates, thickness] = line.fields else fail line.keyword.misuse()
  (count, some(weight)) = plates.cut('x') else fail line.keyword.misuse()
  Lot { count: read_count(count.trim()), plate: read_plate(weight.trim(), thickness) }
}

fn read_offer(line: Line) -> Offer {
  stock: Count? = match line.fields {
    [_, _, _] => none
    [_, _, _, field] => {
      count = field.strip_suffix("in stock") else fail line.keyword.misuse()
      read_count(count.trim())
    }
    else => fail line.keyword.misuse()
  }

  (price, pack) = match line.fields[2].words().list() {
    [amount, "each"] => (read_price(amount), Pack.each)
    [amount, "a", "pair"] => (read_price(amount), Pack.pair)
    else => fail unexpected("a price like \"6.50 each\" or \"12 a pair\"", line.fields[2])
  }

  Offer { plate: read_plate(line.fields[0], line.fields[1]), pack, price, stock }
}

fn read_lift(line: Line, bars: [Bar]) -> Lift {
  [bar_name, _, ..] = line.fields else fail line.keyword.misuse()
  bar = bars.first_where(known => known.name == bar_name)
    else fail BadLine { message: "no bar above this line is named \"{bar_name}\"" }
  Lift { name: line.name, bar, weights: line.fields[1..].map(field => read_weight(field)) }
}

// Returns the position of the one lift with this name, which mustn't be in a superset yet.
fn free_lift(name: Str, lifts: [Lift]) -> Size {
  at = lifts.find_where(lift => lift.name == name)
    else fail BadLine { message: "no lift above this line is named \"{name}\"" }
  if lifts.count(lift => lift.name == name) > 1 {
    fail BadLine { message: "more than one lift above this line is named \"{name}\"" }
  }

  if lifts[at].partner is not none {
    fail BadLine { message: "\"{name}\" is already in a superset" }
  }

  at
}

fn read_superset(line: Line, edit lifts: List<Lift>) {
  [first_name, second_name] = line.fields else fail line.keyword.misuse()
  first = free_lift(first_name, lifts)
  second = free_lift(second_name, lifts)
  if lifts[first].bar == lifts[second].bar {
    fail BadLine { message: "a superset's lifts have to be on different bars" }
  }

  if lifts[first].weights.size != lifts[second].weights.size {
    fail BadLine { message: "a superset's lifts have to have the same number of sets" }
  }

  lifts[first].partner = second
  lifts[second].partner = first
}

type Draft {
  plan: Plan = Plan {},
  bars: List<Bar> = [],
  settings_given: List<Keyword> = [],
  plates: Map<(Weight, Int), Plate> = Map(),
}

// Returns the one field of a line that a plan may have only once.
fn Draft.setting(edit self, line: Line) -> Text {
  [value] = line.fields else fail line.keyword.misuse()
  if @settings_given.has(line.keyword) {
    fail BadLine { message: "the {line.keyword.name} is given twice" }
  }

  @settings_given.push(line.keyword)
  value
}

// A plate that's 1 cm thick is the same as one that's 10 mm thick, so it's always given as it was
// first written. Otherwise the two couldn't face each other on a mirrored bar.
fn Draft.as_first_written(edit self, plate: Plate) -> Plate {
  @plates.get_or_insert((plate.weight, plate.thickness.nanometers()), plate)
}

fn Draft.add(edit self, line: Line) {
  match line.keyword {
    :bar => {
      if @bars.any(bar => bar.name == line.name) {
        fail BadLine { message: "there's already a bar named \"{line.name}\"" }
      }

      @bars.push(read_bar(line))
    }
    :own => {
      var lot = read_lot(line)
      lot.plate = @as_first_written(lot.plate)
      @plan.owned.push(lot)
    }
    :sale => {
      var offer = read_offer(line)
      offer.plate = @as_first_written(offer.plate)
      @plan.offers.push(offer)
    }
    :lift => @plan.lifts.push(read_lift(line, @bars))
    :superset => read_superset(line, edit @plan.lifts)
    :tolerance => @plan.tolerance = read_weight(@setting(line))
    :budget => @plan.budget = read_price(@setting(line))
    :tax => @plan.tax = read_rate(@setting(line))
  }
}

pub fn read(text: Str) -> Plan {
  var draft = Draft {}
  for index, whole_line in text.trim_prefix("\u{feff}").lines() {
    (content, _) = whole_line.cut('#')
    if content.is_blank() { continue }
    draft.add(split_line(content)) catch bad {
      fail Mistake { line: index + 1, message: bad.message }
    }
  }

  if draft.plan.lifts.is_empty() {
    fail Mistake { line: none, message: "the plan has no lifts: {Keyword.lift.misuse().message}" }
  }

  draft.plan
}
