import ./fixtures { bar, pair, plate, target, weight }

fn five() -> Plate { plate("5 lb", "16 mm") }
fn ten() -> Plate { plate("10 lb", "22 mm") }

fn lots(tens: Size, fives: Size) -> List<Lot> {
  [Lot { plate: ten(), count: tens }, Lot { plate: five(), count: fives }]
}

fn tens() -> Loading { Loading { left: [ten()], right: [ten()] } }
fn fives() -> Loading { Loading { left: [five(), five()], right: [five(), five()] } }

fn loads_pair(twin: Loading?, supply: [Lot], is_mirrored: Bool = false) -> Bool {
  demand = Demand { first: target(pair("10 lb", "5 in"), "30 lb", "10 lb") }
  Layout { first: Setup { bar: tens(), twin } }.is_valid(demand, supply, is_mirrored)
}

test "a pair needs both handles, and plates enough for both" {
  expect loads_pair(tens(), lots(4, 0))
  expect not loads_pair(tens(), lots(3, 9)) and not loads_pair(none, lots(4, 0))
}

test "the handles weigh the same, even where the tolerance would allow either" {
  expect not loads_pair(Loading { left: [five()], right: [five()] }, lots(4, 4))
}

test "mirrored handles hold the same plates" {
  expect loads_pair(fives(), lots(2, 4))
  expect not loads_pair(fives(), lots(2, 4), is_mirrored: true)
}

test "a round's bars share the plates, and needn't match each other" {
  round = Demand {
    first: target(bar("45 lb", "16 in"), "65 lb"),
    second: target(bar("15 lb", "25 mm"), "35 lb"),
  }

  layout = Layout { first: Setup { bar: fives() }, second: Setup { bar: tens() } }
  expect layout.is_valid(round, lots(2, 4), each(false, true))
  expect not layout.is_valid(round.flipped(), lots(2, 4), false)
  expect not Layout { ..layout, second: none }.is_valid(round, lots(2, 4), false)
  expect not layout.is_valid(Demand { first: round.first }, lots(2, 4), false)
  expect not Layout { ..layout, first: Setup { bar: tens() } }.is_valid(round, lots(3, 4), false)
}

test "a round counts once in either order, where its earlier lift stands" {
  long = bar("45 lb", "16 in")
  short = bar("15 lb", "7 in")
  lifts: List<Lift> = [
    Lift { name: "a", bar: long, weights: [weight("95 lb"), weight("95 lb")], partner: 2 },
    Lift { name: "b", bar: long, weights: [weight("95 lb")] },
    Lift { name: "c", bar: short, weights: [weight("35 lb"), weight("35 lb")], partner: 0 },
    Lift { name: "d", bar: short, weights: [weight("35 lb"), weight("25 lb")], partner: 4 },
    Lift { name: "e", bar: long, weights: [weight("95 lb"), weight("95 lb")], partner: 3 },
  ]

  expect planned(Plan { lifts }).map(demand => {
    "{demand.first.weight}" + (demand.second.map(other => " + {other.weight}") else "")
  }) == ["95 lb + 35 lb", "95 lb", "25 lb + 95 lb"]
}
