import random
import ./feasibility { can_satisfy, layout_of, satisfiable }
import ./fixtures { lot, pair, target, weight }
import ./model
import ./wants { wants_of }

test "the sharer loads a pair or a round just when trying everything can" (
  seed: u64,
  is_mirrored: Bool,
) {
  set_time_limit(120s)
  var rng = random.new(seed)
  lots = List.filled_by(2 + rng.below(4), _ => Lot {
    plate: model.random_plate(edit rng),
    count: rng.below(7),
  })

  wanted = List.filled_by(20, _ => {
    tolerance = model.random_tolerance(edit rng)
    Demand {
      first: model.random_light_target(edit rng, tolerance),
      second: if rng.below(3) == 0 { none } else { model.random_light_target(edit rng, tolerance) },
    }
  })

  // One sharer answers for several sets of plates, so that it can't mix up what it remembers.
  counter = Loader(lots.map(each_lot => each_lot.plate), scope_of([], is_mirrored))
  var sharer = Sharer(counter, wanted.map(demand => wants_of(demand)))
  for size in reverse lots.size - 1..=lots.size {
    expected = wanted.filter(demand => model.can_share(lots[..size], demand, is_mirrored))
    expect satisfiable(lots[..size], wanted, is_mirrored) == expected
    counts = counter.counts_of(lots[..size])
    expect wanted.filter(demand => sharer.find(counts, wants_of(demand)) is not none) == expected
  }
}

// Some stacks for a pair or a round have to be a true layout, and there have to be some if it has
// any.
fn expect_right(found: Stacks?, round: Demand, lots: [Lot], counter: Loader) {
  is_mirrored = counter.scope.is_mirrored
  expect (found is not none) == model.can_share(lots, round, is_mirrored)
  stacks = found else return
  expect layout_of(stacks, round, counter).is_valid(round, lots, is_mirrored)
}

test "a round gets the model's answer from its bars apart, and however often the searches give up" (
  seed: u64,
  is_mirrored: Bool,
) {
  set_time_limit(120s)
  var rng = random.new(seed)
  lots = List.filled_by(3 + rng.below(3), _ => Lot {
    plate: model.random_plate(edit rng),
    count: 1 + rng.below(6),
  })

  // Each bar can be loaded alone, so that it's the sharing that decides.
  tolerance = model.random_tolerance(edit rng)
  alone = List
    .filled_by(30, _ => model.random_light_target(edit rng, tolerance))
    .filter(one => can_satisfy(lots, Demand { first: one }, is_mirrored))
  rounds = alone.chunks(2).map(bars => Demand { first: bars[0], second: bars.last() })

  counter = Loader(lots.map(each_lot => each_lot.plate), scope_of([], is_mirrored))
  counts = counter.counts_of(lots)
  var apart = Sharer(counter, rounds.map(round => wants_of(round)))
  var hurried = copy apart
  endless = Turn { per_fill: 1 << 60, cutoff: none }
  for round in rounds {
    wants = wants_of(round)
    expect_right(apart.find_apart(counts, wants[0], wants[1], endless), round, lots, counter)
    expect_right(
      hurried.find(counts, wants, first_length: 1 + rng.below(5000)),
      round,
      lots,
      counter,
    )
  }
}

test "a pair gets the model's answer, however often the searches give up" (seed: u64) {
  set_time_limit(120s)
  var rng = random.new(seed)
  lots = List.filled_by(3 + rng.below(3), _ => Lot {
    plate: model.random_plate(edit rng),
    count: 1 + rng.below(5),
  })

  // With a wide tolerance, there are many ways to make up a side.
  tolerance = weight(model.pick(edit rng, ["0 lb", "1 kg", "5 lb", "5 kg"]))
  counter = Loader(lots.map(each_lot => each_lot.plate), scope_of([], false))
  counts = counter.counts_of(lots)
  for _ in 0..8 {
    var set = Demand { first: model.random_light_target(edit rng, tolerance) }
    set.first.bar.is_pair = true
    wants = wants_of(set)
    var hurried = Sharer(counter, [wants])
    expect_right(hurried.find(counts, wants, first_length: 1 + rng.below(5000)), set, lots, counter)
  }
}

// He has a few small plates each from several shops. Some of these weights only just fit the
// sleeves, and some only just don't.
fn effort_for_crowded_pair(seed: u64) -> Int {
  var rng = random.new(seed)
  sizes: List<(Str, Int)> = [
    ("10 lb", 22),
    ("5 lb", 16),
    ("2.5 lb", 12),
    ("1.25 lb", 8),
    ("2.5 kg", 16),
    ("1.25 kg", 12),
    ("0.5 kg", 8),
  ]

  lots = sizes.flat_map(((size, mm)) => {
    List.filled_by(
      3,
      shop => lot(rng.below(if mm > 20 { 3 } else { 7 }), size, "{mm + shop * mm / 4} mm"),
    )
  })

  wanted = List.filled_by(6, step => {
    wants_of(Demand { first: target(pair("5 lb", "6.5 in"), "{70 + 10 * step} lb", "2 lb") })
  })

  counter = Loader(lots.map(each_lot => each_lot.plate), scope_of([], false))
  var sharer = Sharer(counter, wanted)
  for wants in wanted { _ = sharer.find(counter.counts_of(lots), wants) }
  sharer.spent
}

test "a pair with many kinds of plate is decided in about a second" (seed: u64) {
  set_time_limit(120s)
  expect effort_for_crowded_pair(seed) < 1_000_000_000
}

test "the crowded pairs that once took several seconds are decided in about one" {
  expect effort_for_crowded_pair(each(12, 44, 118, 325)) < 1_000_000_000
}
