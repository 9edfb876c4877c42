// Runs the command on random plans, and has judge.tests judge what it prints.
import random
import server/scenarios
import ../demands { Demand }
import ../effort
import ../findings
import ../fixtures { weight }
import ../garages { Garage, random_garage }
import ../loading { Target }
import ../main { run_piped }
import ../model { mass, span }
import ../plan { Bar, Lift, Lot, Plan, Plate }
import ../printed { Page }
import ../report
import ../units { Money, Rate, Weight }
import ./judge { expect_consistent, expect_true, sleeves_of }

// Runs the command on a drawn plan, and returns its report as read back, and its exit code.
fn page_for(given: Plan, is_mirrored: Bool) -> (Page, Int) {
  ended = run_piped(printed.plan_text(given), if is_mirrored { "--mirrored" } else { "" })
  expect ended.stderr == ""
  (printed.read(ended.stdout, given), ended.exit_code)
}

type Gym = small | garage

test "the printed report of a drawn plan is true in the model" (
  seed: u64,
  size: Gym,
  is_mirrored: Bool,
) with scenarios {
  set_time_limit(120s)
  var rng = random.new(seed)
  var given = match size {
    :small => model.random_plan(edit rng, seed % 2 == 0)
    :garage => random_garage(edit rng, "9 in", 44)
  }

  given.lifts.truncate(1 + rng.below(3))
  for edit lift in given.lifts { lift.bar.name = "{lift.bar.weight} by {lift.bar.sleeve}" }
  expect_true_wherever_stopped(given, is_mirrored, edit rng)
}

test "the printed report of a drawn plan with pairs and supersets is true in the model" (
  seed: u64,
  is_mirrored: Bool,
) with scenarios {
  set_time_limit(120s)
  var rng = random.new(seed)
  expect_true_wherever_stopped(garages.random_shared_garage(edit rng), is_mirrored, edit rng)
}

test "the printed report of a drawn plan with tax is true in the model" (
  seed: u64,
  rate: Rate,
  is_mirrored: Bool,
) with scenarios {
  set_time_limit(120s)
  var rng = random.new(seed)
  var given = garages.random_shared_garage(edit rng)
  given.tax = rate
  expect_true_wherever_stopped(given, is_mirrored, edit rng)
}

fn expect_true_wherever_stopped(given: Plan, is_mirrored: Bool, edit rng: random.Rng) {
  garage = Garage(given, is_mirrored)
  (page, exit_code) = page_for(given, is_mirrored)
  expect not page.is_list_cut_short and not page.are_cheaper_cut_short
  expect_true(page, exit_code, given, garage, is_mirrored)

  // It's just as true wherever the searches stop.
  limit = effort.Limit {
    search: rng.below(1 << (10 + rng.below(13))),
    fallback: rng.below(1 << rng.below(23)),
  }

  found = findings.work_out(given, is_mirrored, 4, limit)
  cut_page = printed.read(report.text(found), given)
  expect_true(cut_page, if found.advice.is_complete() { 0 } else { 1 }, given, garage, is_mirrored)
}

// The sleeves that the page shows for a set, with the weight that was planned for them. A round has
// two of these.
fn bars_shown(page: Page, given: Plan, lift: Int, set: Int) -> List<(Target, List<List<Plate>>)> {
  lifts: List<Int> = if given.lifts[lift].partner is some(other) { [lift, other] } else { [lift] }
  lifts.map(at => {
    Lift { bar, weights, .. } = given.lifts[at]
    target = Target { bar, weight: weights[set], tolerance: given.tolerance }
    (target, sleeves_of(page.lifts[at].sets[set], bar))
  })
}

fn are_alike(sleeves: [List<Plate>]) -> Bool {
  every stack in sleeves, on in sleeves.flat_map(plates => plates) {
    stack.count(other => other == on) == sleeves[0].count(other => other == on)
  }
}

test "sleeves match if they can, and then a set or a round is exact if it can be" (
  seed: u64,
  is_mirrored: Bool,
) with scenarios {
  set_time_limit(120s)
  var rng = random.new(seed)
  var given = garages.random_shared_garage(edit rng)
  given.offers.truncate(1)
  given.tolerance = weight(model.pick(edit rng, ["1 lb", "5 lb", "5 kg"]))
  for edit lot in given.owned { lot.count = 1 + rng.below(5) }
  (page, _) = page_for(given, is_mirrored)
  supply = given.owned + page.list.map(row => row.lot)
  for at, lift in given.lifts {
    for set in 0..lift.weights.size {
      bars = bars_shown(page, given, at, set)
      if bars[0].1.is_empty() { continue }
      targets = bars.map(shown => shown.0)
      can_match =
        model.can_share(supply, Demand { first: targets[0], second: targets.get(1) }, true)
      expect bars.all(shown => are_alike(shown.1)) == can_match

      exact = targets.map(target => Target { ..target, tolerance: weight("0 lb") })
      is_exact = bars.all(((target, sleeves)) => {
        mass(target.bar.weight) + 2 * sleeves[0].sum(on => mass(on.weight)) == mass(target.weight)
      })

      expect is_exact
        == model.can_share(supply, Demand { first: exact[0], second: exact.get(1) }, can_match)
    }
  }
}

// No model can try everything on a real sleeve at real weights. So this test goes shopping first,
// and then plans weights that it has loaded from what it owns and bought.
test "a plan that some purchase can load is loaded for no more money" (seed: u64, is_mirrored: Bool)
    with scenarios {
  set_time_limit(120s)
  var rng = random.new(seed)
  var given = random_garage(edit rng, "16 in", 1)
  var supply = copy given.owned, spent: Money = 0
  for offer in given.offers {
    packs = rng.below(1 + (offer.stock else 3))
    supply.push(Lot {
      plate: offer.plate,
      count: if offer.pack is :pair { 2 * packs } else { packs },
    })

    spent += offer.price * packs
  }

  given.budget = spent
  given.tolerance = weight("0.001 kg")
  for edit lift in given.lifts {
    lift.weights = List.filled_by(4, _ => loaded_at_random(edit rng, lift.bar, supply))
  }

  (page, exit_code) = page_for(given, is_mirrored)
  expect expect_consistent(page, exit_code, given, is_mirrored) == model.demands_in(given)
}

// Puts some pairs on the bar, and returns its weight to the gram.
fn loaded_at_random(edit rng: random.Rng, bar: Bar, supply: [Lot]) -> Weight {
  var total = mass(bar.weight), room = span(bar.sleeve)
  for lot in supply {
    pairs = min(rng.below(lot.count / 2 + 1), room / span(lot.plate.thickness))
    total += 2 * pairs * mass(lot.plate.weight)
    room -= pairs * span(lot.plate.thickness)
  }

  Weight { thousandths: total / mass(weight("0.001 kg")), unit: :kg }
}
