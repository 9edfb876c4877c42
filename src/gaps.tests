import random
import ./fixtures { bar, length, pair, plate, weight }
import ./garages { Garage, random_garage, random_shared_garage }
import ./model
import ./plan { Bar, Lift, Plan }
import ./units { WeightUnit }

fn lots() -> List<Lot> {
  [Lot { plate: plate("25 lb", "2 in"), count: 4 }, Lot { plate: plate("10 lb", "1 in"), count: 3 }]
}

fn target(total: Str, sleeve: Str = "9 in") -> Target {
  Target { bar: bar("45 lb", sleeve), weight: weight(total), tolerance: weight("0 lb") }
}

test "each kind of gap gets its own reason" {
  expect explain(lots(), target("40 lb"), false) == :below_bar
  expect explain(lots(), target("185 lb"), false) == :too_heavy(weight("175 lb").mass())
  expect explain([], target("55 lb"), false) == :too_heavy(weight("45 lb").mass())
  expect explain(lots(), target("100 lb"), false) is :divisors(_)
  expect explain(lots(), target("145 lb", "3.9 in"), false) == :sleeve
  expect explain(lots(), target("85 lb"), false)
    == :too_few([Lot { plate: plate("10 lb", "1 in"), count: 1 }])
  expect explain(lots(), target("75 lb"), false) == :wrong_sizes
}

test "extra plates aren't called the fewest if the search was cut short" {
  extras: List<Lot> = [Lot { plate: plate("10 lb", "1 in"), count: 1 }]
  expect shortage(lots(), target("85 lb"), false, Allowance { rough: 0 }) == :more_would_do(extras)
  expect shortage(lots(), target("75 lb"), false, Allowance { rough: 0 }) == :wrong_sizes
}

test "the neighbors of a gap" {
  expect neighbors(lots(), target("85 lb"), false)
    == Neighbors { below: weight("65 lb").mass(), above: weight("95 lb").mass() }
  expect neighbors(lots(), target("40 lb"), false)
    == Neighbors { below: none, above: weight("45 lb").mass() }
  expect neighbors(lots(), target("500 lb"), false)
    == Neighbors { below: weight("165 lb").mass(), above: none }
}

test "every reason and neighbor is true in the model" (seed: u64, is_mirrored: Bool) {
  var rng = random.new(seed)
  owned = model.random_lots(edit rng, 3)
  bars = model.balanced_bars(owned, is_mirrored)
  for _ in 0..8 {
    tolerance = model.random_tolerance(edit rng)
    gap = model.random_target(edit rng, tolerance)
    if model.reaches(bars, gap) { continue }
    bar_mass = model.mass(gap.bar.weight)
    wanted = model.mass(gap.weight)
    totals = bars
      .filter(((_, stack)) => stack <= model.span(gap.bar.sleeve))
      .map(((side, _)) => bar_mass + 2 * side)
    expect neighbors(owned, gap, is_mirrored) == Neighbors {
      below: totals.filter(total => total < wanted).max(),
      above: totals.filter(total => total > wanted).min(),
    }

    on_long_bar = Target { ..gap, bar: Bar { ..gap.bar, sleeve: length("10000 in") } }
    reason = explain(owned, gap, is_mirrored)
    expect (reason is :sleeve) == model.reaches(bars, on_long_bar)
    expect (reason is :below_bar) == (wanted + model.mass(tolerance) < bar_mass)
    match reason {
      :below_bar | :sleeve => {}
      :too_heavy(total) => {
        expect total == bar_mass + owned.sum(lot => lot.count * model.mass(lot.plate.weight))
        expect total < wanted - model.mass(tolerance)
      }
      :more_would_do(_) => panic("a small gym is searched in full")
      :too_few(extras) => {
        expect extras.all(extra => owned.any(lot => lot.plate == extra.plate))
        expect model.count_loadable(owned + extras, [gap], is_mirrored) == 1
      }
      :divisors(_) | :wrong_sizes => {
        // With plenty of every kind, the right side can always copy the left.
        plenty = owned.map(lot => Lot { ..lot, count: 30 })
        expect model.count_loadable(plenty, [gap], true) == 0
      }
    }
  }
}

// The fewest extra plates, of the kinds that he owns, that would load the demand.
fn fewest_in_model(owned: [Lot], gap: Demand, is_mirrored: Bool) -> Int? {
  var lifts =
    model.targets_of(gap).map(set => Lift { name: "lift", bar: set.bar, weights: [set.weight] })
  if lifts.size == 2 {
    lifts[0].partner = 1
    lifts[1].partner = 0
  }

  given = Plan {
    owned,
    offers: owned.map(lot => Offer { plate: lot.plate, pack: :each, price: 0.01, stock: none }),
    lifts,
    tolerance: gap.first.tolerance,
  }

  Garage(given, is_mirrored)
    .outcomes()
    .filter(((_, loads)) => loads == 1)
    .map(((cents, _)) => cents)
    .min()
}

test "in a full garage, a gap asks for the fewest extra plates, and names the greatest divisors" (
  seed: u64,
  is_mirrored: Bool,
) {
  set_time_limit(120s)
  var rng = random.new(seed)
  given = random_garage(edit rng, "6 in", 30)
  loaded = Garage(given, is_mirrored).loaded_with([])
  for gap in model.targets_in(given)
      .filter(planned => not loaded.has(Demand { first: planned }))
      .first_items(4) {
    match explain(given.owned, gap, is_mirrored) {
      :below_bar | :too_heavy(_) | :sleeve => {}
      :too_few(extras) => expect fewest_in_model(given.owned, Demand { first: gap }, is_mirrored)
        == extras.sum(lot => lot.count)
      :more_would_do(_) => panic("plates of round weights are searched in full")
      :wrong_sizes =>
        expect fewest_in_model(given.owned, Demand { first: gap }, is_mirrored) is none
      :divisors(found) => for (unit, divisor) in [
        (WeightUnit.lb, found.pounds),
        (WeightUnit.kg, found.kilos),
      ] {
        var greatest = 0
        for lot in given.owned {
          if lot.plate.weight.unit == unit { greatest = greatest.gcd(model.mass(lot.plate.weight)) }
        }

        expect divisor == greatest
      }
    }
  }
}

fn on_pair(total: Str) -> Target { Target { ..target(total), bar: pair("10 lb", "9 in") } }

test "a round blames the first bar that can't be loaded alone" {
  round = Demand { first: target("40 lb"), second: on_pair("500 lb") }
  expect cause_of(lots(), round, false) == :alone(round.first, :below_bar)
  expect cause_of(lots(), round.flipped(), false) is :alone(_, :too_heavy(_))
  expect cause_of(lots(), Demand { ..round, first: target("95 lb") }, false)
    == :alone(on_pair("500 lb"), :too_heavy(weight("140 lb").mass()))
}

test "a handle that can't be loaded alone asks only for its own plates" {
  expect cause_of(lots(), Demand { first: on_pair("50 lb") }, false)
    == :alone(on_pair("50 lb"), :too_few([Lot { plate: plate("10 lb", "1 in"), count: 1 }]))
}

test "bars that can each be loaded alone ask for the plates to load them at once" {
  round = Demand { first: target("95 lb"), second: on_pair("60 lb") }
  extras: List<Lot> = [Lot { plate: plate("25 lb", "2 in"), count: 2 }]
  expect cause_of(lots(), round, false) == :at_once(extras, true)
  expect cause_of(lots(), round, false, Allowance { rough: 0 }) == :at_once(extras, false)
}

test "a pair's neighbors are the nearest that the model can load on both handles" (
  seed: u64,
  is_mirrored: Bool,
) {
  set_time_limit(120s)
  var rng = random.new(seed)
  owned = model.random_lots(edit rng, 3).map(lot => Lot { ..lot, count: 1 + rng.below(6) })
  tolerance = model.random_tolerance(edit rng)
  var gap = model.random_light_target(edit rng, tolerance)
  gap.bar.is_pair = true
  totals = model.sides_at_once(owned, gap.bar, is_mirrored)
    .map(side => model.mass(gap.bar.weight) + 2 * side)
  expect neighbors(owned, gap, is_mirrored) == Neighbors {
    below: totals.filter(total => total < model.mass(gap.weight) - model.mass(tolerance)).max(),
    above: totals.filter(total => total > model.mass(gap.weight) + model.mass(tolerance)).min(),
  }
}

test "a pair or a round blames a bar that the model can't load alone, or asks for the fewest plates" (
  seed: u64,
  is_mirrored: Bool,
) {
  set_time_limit(120s)
  var rng = random.new(seed)
  given = random_shared_garage(edit rng)
  bars = model.balanced_bars(given.owned, is_mirrored)
  for gap in model.demands_in(given) {
    if model.can_share(given.owned, gap, is_mirrored) { continue }
    blamed = model.targets_of(gap).filter(set => not model.reaches(bars, set))
    match cause_of(given.owned, gap, is_mirrored) {
      :alone(named, reason) => {
        expect blamed.first() == named
        handle = Target { ..named, bar: Bar { ..named.bar, is_pair: false } }
        expect reason == explain(given.owned, handle, is_mirrored)
      }
      :at_once(extras, are_fewest) => {
        expect blamed.is_empty() and are_fewest
        expect extras.all(extra => given.owned.any(lot => lot.plate == extra.plate))
        expect model.can_share(given.owned + extras, gap, is_mirrored)
        expect fewest_in_model(given.owned, gap, is_mirrored) == extras.sum(lot => lot.count)
      }
    }
  }
}
