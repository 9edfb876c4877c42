import ./fixtures { bar, plate, weight }

test "reads every kind of line" {
  text = """
    # The garage
    bar bar: 20 kg, sleeve 415 mm

    own: 3 x 45 lb, 1.4 in thick  # one is rusty
    sale: 1.25kg, 12mm thick, 6.50 each, 4 in stock
    sale: 5 lb, 2 cm thick, 12 a pair
    lift front squat: bar, 135 lb, 100 kg
    tolerance: 0.5 lb
    budget: 60
    tax: 8.25%
    """
  expect read(text) == Plan {
    owned: [Lot { plate: plate("45 lb", "1.4 in"), count: 3 }],
    offers: [
      Offer { plate: plate("1.25 kg", "12 mm"), pack: :each, price: 6.50, stock: 4 },
      Offer { plate: plate("5 lb", "2 cm"), pack: :pair, price: 12, stock: none },
    ],
    lifts: [
      Lift {
        name: "front squat",
        bar: bar("20 kg", "415 mm"),
        weights: [weight("135 lb"), weight("100 kg")],
      },
    ],
    tolerance: weight("0.5 lb"),
    budget: 60,
    tax: 8.25,
  }
}

test "reads a file that was saved on Windows" {
  expect read("\u{feff}bar b: 20 kg, sleeve 1 mm\r\nlift a: b, 20 kg\r\n").lifts.size == 1
}

// Returns the message for a bad third line.
fn complaint(line: Str) -> Text {
  _ = read("bar b: 20 kg, sleeve 415 mm\nbudget: 5\n{line}\nlift a: b, 20 kg") catch mistake {
    expect mistake.line == 3
    return mistake.message
  }

  "accepted"
}

test "a mistake gives its line and what was expected" {
  expect complaint("plate: 5 lb")
    == `expected bar, own, sale, lift, superset, tolerance, budget or tax, but found "plate"`
  expect complaint(each("own 2 x 5 lb", "own: 5 lb, 1 in thick", "own a: 2 x 5 lb, 1 in thick"))
    == `expected a line like "own: 4 x 45 lb, 1.4 in thick"`
  expect complaint("own: -2 x 5 lb, 1 in thick")
    == `expected a count (0 to 1000000), but found "-2"`
  expect complaint("own: 1000001 x 5 lb, 1 in thick")
    == `expected a count (0 to 1000000), but found "1000001"`
  expect complaint("own: 2 x 5 lb, 1 in")
    == `expected a thickness like "12 mm thick", but found "1 in"`
  expect complaint(each("own: 2 x 0 lb, 1 in thick", "sale: 5 lb, 0 in thick, 1 each"))
    == "a plate's weight and thickness have to be above 0"
  expect complaint("sale: 5 lb, 1 in thick, 6")
    == `expected a price like "6.50 each" or "12 a pair", but found "6"`
  expect complaint("lift a: b, 1,000 lb")
    == `expected a weight in lb or kg (0 to 10000, up to 3 decimals), but found "1"`
  expect complaint("lift a: c, 5 lb") == `no bar above this line is named "c"`
  expect complaint("bar b: 15 kg, sleeve 1 in") == `there's already a bar named "b"`
  expect complaint("bar a, b: 15 kg, sleeve 1 in") == "a bar's name can't have a comma"
  expect complaint("budget: 7") == "the budget is given twice"
  expect complaint(each("tax", "tax: 8,25%", "tax state: 6%"))
    == `expected a line like "tax: 8.25%"`
  expect complaint("tax: 101%")
    == `expected a rate in % (0 to 100, up to 3 decimals), but found "101%"`
}

test "a bar may be a pair" {
  expect read("bar b: 10 lb, sleeve 5 in, a  pair\nlift a: b, 20 lb").lifts[0].bar.is_pair
  expect complaint("bar c: 10 lb, sleeve 5 in, {each("pair", "", "a pair, a pair")}")
    == `expected a line like "bar olympic: 20 kg, sleeve 415 mm"`
}

const lifts_on_two_bars = """
  bar long: 45 lb, sleeve 16 in
  bar short: 20 lb, sleeve 7 in
  lift bench: long, 95 lb
  lift squat: long, 135 lb
  lift twice: long, 95 lb
  lift twice: long, 95 lb
  lift two sets: long, 95 lb, 95 lb
  lift front raise: short, 30 lb
  lift curl: short, 70 lb
  superset: front raise, squat
  """

test "a superset joins two lifts from above, whatever comes below" {
  given = read("{lifts_on_two_bars}\nsuperset: bench, curl\nlift curl: short, 30 lb")
  expect given.lifts.map(lift => lift.partner) == [6, 5, none, none, none, 1, 0, none]
}

test "a bad superset is refused, with its line" {
  (names, message) = each(
    ("bench", `expected a line like "superset: bench, curl"`),
    ("bench, curl, squat", `expected a line like "superset: bench, curl"`),
    ("bench,", `no lift above this line is named ""`),
    ("below, curl", `no lift above this line is named "below"`),
    ("curl, twice", `more than one lift above this line is named "twice"`),
    ("bench, bench", "a superset's lifts have to be on different bars"),
    ("bench, two sets", "a superset's lifts have to be on different bars"),
    ("two sets, curl", "a superset's lifts have to have the same number of sets"),
    ("squat, curl", `"squat" is already in a superset`),
    ("bench, front raise", `"front raise" is already in a superset`),
  )
  _ = read("{lifts_on_two_bars}\nsuperset: {names}\nlift below: long, 95 lb") catch mistake {
    expect mistake == Mistake { line: 11, message }
    return
  }

  panic("the superset was accepted")
}

test "a plan needs a lift" { expect read("") fails Mistake { line: none, .. } }

test "a damaged line is read or refused, and never panics" (keyword: Keyword, at: u8, junk: Text) {
  cut = at % keyword.example.size
  _ = complaint("{keyword.example[..cut]}{junk.replace("\n", "")}{keyword.example[cut + 1..]}")
}
