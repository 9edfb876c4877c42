import random
import ./fixtures { bar, plate, weight }
import ./model

// Describes each set on a 45 lb bar, given the number of plates of each size in pounds.
fn sets_for(stock: [(Int, Size)], totals: [Int], tolerance: Str = "0 lb") -> List<Text> {
  lots = stock.map(((size, count)) => Lot { plate: plate("{size} lb", "1 in"), count })
  targets = totals.map(total => {
    Target { bar: bar("45 lb", "9 in"), weight: weight("{total} lb"), tolerance: weight(tolerance) }
  })

  loadings_for(lots, targets, false).map(found => {
    sides = found else return "none"
    [sides.left, sides.right]
      .map(side => side.map(on => "{on.weight.thousandths / 1000}").join(" "))
      .join(" | ")
  })
}

test "plates go heaviest first when that costs nothing" {
  expect sets_for([(10, 2), (45, 2), (25, 2)], [205]) == ["45 25 10 | 45 25 10"]
}

test "a plate that the next set keeps goes inside" {
  expect sets_for([(10, 2), (45, 2)], [155, 65]) == ["10 45 | 10 45", "10 | 10"]
}

test "an early set uses the plates that a later one will want" {
  stock: List<(Int, Size)> = [(25, 2), (20, 2), (10, 2), (5, 2)]
  expect sets_for(stock, [105, 65]) == ["10 20 | 10 20", "10 | 10"]
  expect sets_for(stock, [105, 95]) == ["25 5 | 25 5", "25 | 25"]
}

test "a set that can't be loaded is passed over" {
  expect sets_for([(10, 4)], [45, 65, 70, 85]) == [" | ", "10 | 10", "none", "10 10 | 10 10"]
}

test "the sides differ only when they have to" {
  expect sets_for([(10, 1), (5, 4)], [65, 75]) == ["5 5 | 5 5", "5 10 | 5 5 5"]
}

test "of loadings that take as many moves, the closest is chosen" {
  expect sets_for([(10, 2), (11, 2), (12, 2)], [67], "2 lb") == ["11 | 11"]
}

// Every stack that one side of a mirrored bar can hold, in every order.
fn all_stacks(pairs: [Plate]) -> List<List<Plate>> {
  var stacks = Set<List<Plate>>.of([[]])
  for at, inner in pairs {
    for outer in all_stacks(pairs[..at] + pairs[at + 1..]) { stacks.add([inner] + outer) }
  }

  stacks.keys()
}

fn total_moves(loadings: [Loading]) -> Int {
  var total = 0, last = Loading {}
  for next in loadings + [Loading {}] {
    total += moves(last, next)
    last = next
  }

  total
}

fn pounds(stack: [Plate]) -> Int { stack.sum(on => on.weight.thousandths) / 1000 }

// The fewest moves that load each of `sides` in turn from these stacks, and then empty the bar.
fn fewest_moves(stacks: [List<Plate>], sides: [Int]) -> Int {
  var best: List<(Loading, Int)> = [(Loading {}, 0)]
  for side in sides + [0] {
    best = stacks.filter(stack => pounds(stack) == side).map(stack => {
      next = Loading { left: stack, right: stack }
      totals = best.map(((last, count)) => count + moves(last, next))
      (next, totals.min() else panic("each side has a stack"))
    })
  }

  best[0].1
}

type MoveCounts { found: Int, fewest: Int, fewest_heaviest_first: Int }

// Plans five random sets with five random pairs of plates.
fn move_counts(seed: u64) -> MoveCounts {
  var rng = random.new(seed)
  sizes: List<Str> = ["5 lb", "10 lb", "15 lb", "25 lb"]
  pairs = List.filled_by(5, _ => plate(model.pick(edit rng, sizes), "1 in"))
  stacks = all_stacks(pairs)
  sides = List.filled_by(5, _ => pounds(model.pick(edit rng, stacks).first_items(1 + rng.below(5))))
  targets = sides.map(side => {
    Target { bar: bar("0 lb", "9 in"), weight: weight("{2 * side} lb"), tolerance: weight("0 lb") }
  })

  found = loadings_for(pairs.map(one => Lot { plate: one, count: 2 }), targets, true)
  heaviest_first = stacks.filter(stack => stack.map(on => -on.weight.thousandths).is_sorted())
  MoveCounts {
    found: total_moves(found.map(set => set else panic("each side has a stack"))),
    fewest: fewest_moves(stacks, sides),
    fewest_heaviest_first: fewest_moves(heaviest_first, sides),
  }
}

test "takes no more moves than the best that loading heaviest first can do" (seed: u64) {
  counts = move_counts(seed)
  expect counts.fewest <= counts.found <= counts.fewest_heaviest_first
}

test "a plate comes off early if loading heaviest first would save moves" {
  expect move_counts(2186791635188586429).found == 24
}

// The spec asks for few moves and not the fewest. Seed 11882290 is one of the misses.
test "the fewest moves of any order are found 99 times in 100" {
  trials = List.filled_by(200, seed => move_counts(u64(seed)))
  expect trials.count(counts => counts.found > counts.fewest) <= 2
  expect move_counts(11882290).found <= 28
}

test "each set gets a valid loading if it has any" (seed: u64, is_mirrored: Bool) {
  var rng = random.new(seed)
  lots = model.random_lots(edit rng, 6)
  tolerance = model.random_tolerance(edit rng)
  targets = List.filled_by(10, _ => model.random_target(edit rng, tolerance))
  bars = model.balanced_bars(lots, is_mirrored)
  mirrored_bars = model.balanced_bars(lots, true)
  for at, found in loadings_for(lots, targets, is_mirrored) {
    expect (found is not none) == model.reaches(bars, targets[at])
    sides = found else continue
    expect sides.is_valid(targets[at], lots, is_mirrored)
    is_even = sides.left.all(
      on => sides.left.count(other => other == on) == sides.right.count(other => other == on)
    )
    expect is_even == model.reaches(mirrored_bars, targets[at])
  }
}

test "moves are counted from the first plate that differs" {
  a = plate("5 lb", "1 in")
  b = plate("10 lb", "1 in")
  expect moves(Loading { left: [a, b, a], right: [b] }, Loading { left: [a, a], right: [b, a] })
    == 4
}
