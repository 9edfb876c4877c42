import random
import ./demands { Layout }
import ./feasibility { can_satisfy }
import ./fixtures { bar, pair, plate, weight }
import ./loading { Loading }
import ./model

// Describes each set on a 45 lb bar, given the number of plates of each size in pounds.
fn sets_for(stock: [(Int, Size)], totals: [Int], tolerance: Str = "0 lb") -> List<Text> {
  lots = stock.map(((size, count)) => Lot { plate: plate("{size} lb", "1 in"), count })
  targets = totals.map(total => {
    Target { bar: bar("45 lb", "9 in"), weight: weight("{total} lb"), tolerance: weight(tolerance) }
  })

  setups_for(lots, targets, false).map(found => {
    setup = found else return "none"
    setup.sleeves()
      .map(side => side.map(on => "{on.weight.thousandths / 1000}").join(" "))
      .join(" | ")
  })
}

test "plates go heaviest first when that costs nothing" {
  expect sets_for([(10, 2), (45, 2), (25, 2)], [205]) == ["45 25 10 | 45 25 10"]
}

test "a plate that the next set keeps goes inside" {
  expect sets_for([(10, 2), (45, 2)], [155, 65]) == ["10 45 | 10 45", "10 | 10"]
}

test "an early set uses the plates that a later one will want" {
  stock: List<(Int, Size)> = [(25, 2), (20, 2), (10, 2), (5, 2)]
  expect sets_for(stock, [105, 65]) == ["10 20 | 10 20", "10 | 10"]
  expect sets_for(stock, [105, 95]) == ["25 5 | 25 5", "25 | 25"]
}

test "a set that can't be loaded is passed over" {
  expect sets_for([(10, 4)], [45, 65, 70, 85]) == [" | ", "10 | 10", "none", "10 10 | 10 10"]
}

test "the sides differ only when they have to" {
  expect sets_for([(10, 1), (5, 4)], [65, 75]) == ["5 5 | 5 5", "5 10 | 5 5 5"]
}

test "of loadings that take as many moves, the closest is chosen" {
  expect sets_for([(10, 2), (11, 2), (12, 2)], [67], "2 lb") == ["11 | 11"]
}

// Every stack that one side of a mirrored bar can hold, in every order.
fn all_stacks(pairs: [Plate]) -> List<List<Plate>> {
  var stacks = Set<List<Plate>>.of([[]])
  for at, inner in pairs {
    for outer in all_stacks(pairs[..at] + pairs[at + 1..]) { stacks.add([inner] + outer) }
  }

  stacks.keys()
}

fn total_moves(setups: [Setup]) -> Int {
  var total = 0, last = Setup {}
  for next in setups + [Setup {}] {
    total += moves(last, next)
    last = next
  }

  total
}

fn pounds(stack: [Plate]) -> Int { stack.sum(on => on.weight.thousandths) / 1000 }

// The fewest moves that load each of `sides` in turn from these stacks, and then empty the bar.
fn fewest_moves(stacks: [List<Plate>], sides: [Int]) -> Int {
  fewest_through(sides.map(side => stacks.filter(stack => pounds(stack) == side)))
}

// The fewest moves that put one of each set's stacks on both sides in turn, and then empty the bar.
fn fewest_through(sets: [List<List<Plate>>]) -> Int {
  var best: List<(Setup, Int)> = [(Setup {}, 0)]
  for stacks in sets + [[[]]] {
    best = stacks.map(stack => {
      next = Setup { bar: Loading { left: stack, right: stack } }
      totals = best.map(((last, count)) => count + moves(last, next))
      (next, totals.min() else panic("each side has a stack"))
    })
  }

  best[0].1
}

type MoveCounts { found: Int, fewest: Int, fewest_heaviest_first: Int }

// Plans five random sets with five random pairs of plates.
fn move_counts(seed: u64) -> MoveCounts {
  var rng = random.new(seed)
  sizes: List<Str> = ["5 lb", "10 lb", "15 lb", "25 lb"]
  pairs = List.filled_by(5, _ => plate(model.pick(edit rng, sizes), "1 in"))
  stacks = all_stacks(pairs)
  sides = List.filled_by(5, _ => pounds(model.pick(edit rng, stacks).first_items(1 + rng.below(5))))
  targets = sides.map(side => {
    Target { bar: bar("0 lb", "9 in"), weight: weight("{2 * side} lb"), tolerance: weight("0 lb") }
  })

  found = setups_for(pairs.map(one => Lot { plate: one, count: 2 }), targets, true)
  heaviest_first = stacks.filter(stack => stack.map(on => -on.weight.thousandths).is_sorted())
  MoveCounts {
    found: total_moves(found.map(set => set else panic("each side has a stack"))),
    fewest: fewest_moves(stacks, sides),
    fewest_heaviest_first: fewest_moves(heaviest_first, sides),
  }
}

test "a lift takes no more moves than the best that loading heaviest first can do" (seed: u64) {
  counts = move_counts(seed)
  expect counts.fewest <= counts.found <= counts.fewest_heaviest_first
}

test "a plate comes off early if loading heaviest first would save moves" {
  expect move_counts(2186791635188586429).found == 24
}

// The spec asks for few moves and not the fewest. Seed 11882290 is one of the misses.
test "the fewest moves of any order are found 99 times in 100" {
  trials = List.filled_by(200, seed => move_counts(u64(seed)))
  expect trials.count(counts => counts.found > counts.fewest) <= 2
  expect move_counts(11882290).found <= 28
}

// A few kinds of big plate, of any thickness, and many small ones in both units.
fn random_bumper_gym(edit rng: random.Rng, sleeves: Int) -> List<Lot> {
  big: List<Str> = ["45 lb", "45 lb", "35 lb", "25 lb", "25 kg", "20 kg"]
  var small: List<Str> = [
    "10 lb", "5 lb", "2.5 lb", "1.25 lb", "1 lb", "0.75 lb", "10 kg", "5 kg", "2.5 kg", "1.25 kg",
    "0.5 kg",
  ]

  rng.shuffle(edit small)
  bumpers = List.filled_by(3, _ => Lot {
    plate: plate(model.pick(edit rng, big), "{35 + 15 * rng.below(6)} mm"),
    count: sleeves * (1 + rng.below(2)) + rng.below(2),
  })

  bumpers + small.first_items(9).map(size => Lot {
    plate: plate(size, "{4 + rng.below(8)} mm"),
    count: sleeves * (1 + rng.below(2)),
  })
}

test "a lift whose sleeves can match takes no more moves than the plain way" (
  seed: u64,
  is_pair: Bool,
  is_mirrored: Bool,
) {
  set_time_limit(120s)
  var rng = random.new(seed)
  on = if is_pair { pair("45 lb", "9 in") } else { bar("45 lb", "16 in") }
  lots = random_bumper_gym(edit rng, model.sleeve_count(on))
  tolerance = weight(model.pick(edit rng, ["0 lb", "1 lb", "2 lb", "5 lb", "5 lb"]))
  drawn = List.filled_by(1 + rng.below(5), _ => {
    total = 45 + model.pick(edit rng, [90, 50, 5]) * rng.below(3) + 90 * rng.below(2)
    Target { bar: on, weight: weight("{total}{model.pick(edit rng, ["", ".3"])} lb"), tolerance }
  })

  targets = drawn.filter(target => can_satisfy(lots, Demand { first: target }, true))
  if targets.is_empty() { return }
  found = setups_for(lots, targets, is_mirrored).map(set => set else panic("it can be loaded"))
  plain = fewest_through(model.plain_stacks(lots, targets)) * model.sleeve_count(on) / 2
  expect total_moves(found) <= plain
}

test "thick bumpers are used on sleeves that can't match" {
  sizes: List<(Str, Int)> = [
    ("45 lb", 82),
    ("10 lb", 12),
    ("5 lb", 8),
    ("5 lb", 10),
    ("2.5 lb", 6),
    ("1.25 lb", 4),
    ("1 lb", 3),
    ("0.75 lb", 2),
    ("10 kg", 20),
    ("5 kg", 12),
    ("2.5 kg", 8),
    ("1.25 kg", 5),
    ("0.5 kg", 3),
  ]

  // No two plates are quite alike.
  lots = sizes.flat_map(((size, mm)) => {
    List.filled_by(2, more => Lot { plate: plate(size, "{mm + more} mm"), count: 1 })
  })

  target = Target {
    bar: bar("45 lb", "16 in"),
    weight: weight("135.3 lb"),
    tolerance: weight("2 lb"),
  }

  [some(setup)] = setups_for(lots, [target], false) else panic("it can be loaded")
  expect total_moves([setup]) == 4
}

test "each set gets a valid loading if it has any" (seed: u64, is_mirrored: Bool) {
  var rng = random.new(seed)
  lots = model.random_lots(edit rng, 6)
  tolerance = model.random_tolerance(edit rng)
  targets = List.filled_by(10, _ => model.random_target(edit rng, tolerance))
  bars = model.balanced_bars(lots, is_mirrored)
  mirrored_bars = model.balanced_bars(lots, true)
  for at, found in setups_for(lots, targets, is_mirrored) {
    expect (found is not none) == model.reaches(bars, targets[at])
    sides = found?.bar else continue
    expect sides.is_valid(targets[at], lots, is_mirrored)
    is_even = sides.left.all(
      on => sides.left.count(other => other == on) == sides.right.count(other => other == on)
    )
    expect is_even == model.reaches(mirrored_bars, targets[at])
  }
}

test "moves are counted from the first plate that differs" {
  a = plate("5 lb", "1 in")
  b = plate("10 lb", "1 in")
  from = Loading { left: [a, b, a], right: [b] }
  to = Loading { left: [a, a], right: [b, a] }
  expect moves(Setup { bar: from }, Setup { bar: to }) == 4
  expect moves(Setup { bar: from, twin: to }, Setup { bar: to, twin: from }) == 8
  expect moves(Setup {}, Setup { bar: from, twin: to }) == 8
}

test "a pair keeps its odd stack on the same sleeve" {
  lots = [("10 lb", Size(3)), ("5 lb", 2), ("25 lb", 4)].map(((size, count)) => Lot {
    plate: plate(size, "1 in"),
    count,
  })

  targets = ["30 lb", "80 lb", "60 lb"].map(total => {
    Target { bar: pair("10 lb", "5 in"), weight: weight(total), tolerance: weight("0 lb") }
  })

  setups = setups_for(lots, targets, false).map(set => set else panic("each set can be loaded"))
  expect total_moves(setups[..2]) == 18 and total_moves(setups) == 26
}

test "each set of a pair gets a valid setup if it has any, and matching sleeves if it can" (
  seed: u64,
  is_mirrored: Bool,
) {
  var rng = random.new(seed)
  lots = model.random_lots(edit rng, 4).map(lot => Lot { ..lot, count: 1 + rng.below(6) })
  tolerance = model.random_tolerance(edit rng)
  var targets = List.filled_by(10, _ => model.random_light_target(edit rng, tolerance))
  for edit target in targets { target.bar.is_pair = true }
  for at, found in setups_for(lots, targets, is_mirrored) {
    demand = Demand { first: targets[at] }
    expect (found is not none) == model.can_share(lots, demand, is_mirrored)
    first = found else continue
    expect Layout { first }.is_valid(demand, lots, model.can_share(lots, demand, true))
  }
}

test "each round gets a valid layout if it has any, and matching sleeves if it can" (
  seed: u64,
  is_mirrored: Bool,
) {
  set_time_limit(120s)
  var rng = random.new(seed)
  lots = model.random_lots(edit rng, 4).map(lot => Lot { ..lot, count: 1 + rng.below(7) })
  tolerance = model.random_tolerance(edit rng)
  var rounds = List<Demand>()
  pairs = [rng.below(2) == 0, rng.below(2) == 0]
  for _ in 0..10 {
    var targets = List.filled_by(2, _ => model.random_light_target(edit rng, tolerance))
    for at, is_pair in pairs { targets[at].bar.is_pair = is_pair }
    rounds.push(Demand { first: targets[0], second: targets[1] })
  }

  (firsts, seconds) = setups_for_rounds(lots, rounds, is_mirrored)
  for at, round in rounds {
    expect (firsts[at] is not none) == model.can_share(lots, round, is_mirrored)
    expect (seconds[at] is none) == (firsts[at] is none)
    first = firsts[at] else continue
    expect Layout { first, second: seconds[at] }.is_valid(
      round,
      lots,
      model.can_share(lots, round, true),
    )
  }
}

fn mirrored(stack: [Plate]) -> Setup { Setup { bar: Loading { left: stack, right: stack } } }

// Plans four random rounds on two bars that share six random pairs of plates. Returns how many more
// moves that takes than the fewest.
fn extra_moves_in_superset(seed: u64) -> Int {
  var rng = random.new(seed)
  sizes: List<Str> = ["5 lb", "10 lb", "15 lb", "25 lb"]
  pairs = List.filled_by(6, _ => plate(model.pick(edit rng, sizes), "1 in"))
  stacks = all_stacks(pairs)
  splits =
    stacks.flat_map(both => List.filled_by(both.size + 1, at => (copy both[..at], copy both[at..])))
  sides = List.filled_by(4, _ => {
    (a, b) = model.pick(edit rng, splits)
    (pounds(a.first_items(1 + rng.below(4))), pounds(b.first_items(1 + rng.below(4))))
  })

  var best: List<(Setup, Setup, Int)> = [(Setup {}, Setup {}, 0)]
  for wanted in sides + [(0, 0)] {
    best = splits.filter(((a, b)) => (pounds(a), pounds(b)) == wanted).map(((a, b)) => {
      totals = best.map(((c, d, count)) => count + moves(c, mirrored(a)) + moves(d, mirrored(b)))
      (mirrored(a), mirrored(b), totals.min() else panic("each round has a layout"))
    })
  }

  rounds = sides.map(((a, b)) => {
    first = Target {
      bar: bar("0 lb", "9 in"),
      weight: weight("{2 * a} lb"),
      tolerance: weight("0 lb"),
    }

    Demand { first, second: Target { ..first, weight: weight("{2 * b} lb") } }
  })

  (firsts, seconds) =
    setups_for_rounds(pairs.map(one => Lot { plate: one, count: 2 }), rounds, true)
  found = [firsts, seconds].sum(
    sets => total_moves(sets.map(set => set else panic("each round has a layout")))
  )
  found - best[0].2
}

// Its lifts are searched in turn, which misses about one time in 100.
test "a superset takes the fewest moves 98 times in 100" {
  set_time_limit(120s)
  extras = List.filled_by(1000, seed => extra_moves_in_superset(u64(seed)))
  expect extras.all(extra => extra >= 0) and extras.count(extra => extra > 0) <= 20
}
