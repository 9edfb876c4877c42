import random
import ./fixtures { bar, plate, weight }
import ./model

fn loading_for(lots: [Lot], target: Target, is_mirrored: Bool = false) -> Loading? {
  var loader = Loader(lots.map(lot => lot.plate), scope_of([target.window()], is_mirrored))
  sides = try loader.find(loader.counts_of(lots), target.window())
  loader.loading_of(sides)
}

test "pounds and kilograms are mixed without rounding" {
  big = plate("45 lb", "30 mm")
  small = plate("10 kg", "30 mm")
  lots = [Lot { plate: small, count: 2 }, Lot { plate: big, count: 2 }]

  // The bar comes to 80.8233133 kg.
  near = Target {
    bar: bar("20 kg", "60 mm"),
    weight: weight("81 kg"),
    tolerance: weight("0.177 kg"),
  }

  expect loading_for(lots, near) == Loading { left: [big, small], right: [big, small] }
  expect loading_for(lots, Target { ..near, tolerance: weight("0.176 kg") }) is none
}

test "an answer that's remembered takes little effort" {
  window = Window { low: weight("10 lb").mass(), high: weight("10 lb").mass(), sleeve: 1 << 40 }
  var loader = Loader([plate("5 lb", "1 in")], scope_of([window], false))
  _ = loader.find([4], window)
  at_first = loader.spent
  expect at_first > effort.per_question + effort.per_rack_sum + effort.per_split_step
  _ = loader.find([4], window)
  expect loader.spent == at_first + effort.per_question
}

test "a 45 lb plate doesn't balance one of 20.412 kg" {
  lots = ["45 lb", "20.412 kg"].map(size => Lot { plate: plate(size, "1 in"), count: 1 })
  target = Target { bar: bar("45 lb", "9 in"), weight: weight("135 lb"), tolerance: weight("5 lb") }
  expect loading_for(lots, target) is none
}

test "the thick pounds go opposite the thick kilograms" {
  lots = [("10 lb", "3 in"), ("10 lb", "1 in"), ("5 kg", "3 in"), ("5 kg", "1 in")].map(
    ((size, thickness)) => Lot { plate: plate(size, thickness), count: 1 }
  )
  target = Target { bar: bar("10 kg", "4 in"), weight: weight("29 kg"), tolerance: weight("1 lb") }
  expect loading_for(lots, target)?.is_valid(target, lots, false) == true
}

test "the loader finds a loading just when trying everything does" (seed: u64, is_mirrored: Bool) {
  var rng = random.new(seed)
  lots = model.random_lots(edit rng, 6)
  targets = List.filled_by(30, _ => {
    tolerance = model.random_tolerance(edit rng)
    model.random_target(edit rng, tolerance)
  })

  // One loader answers for several sets of plates, so that it can't mix up what it remembers.
  scope = scope_of(targets.map(target => target.window()), is_mirrored)
  var loader = Loader(lots.map(lot => lot.plate), scope)
  for size in reverse 0..=lots.size {
    bars = model.balanced_bars(lots[..size], is_mirrored)
    expect loadable(lots[..size], targets, is_mirrored)
      == targets.filter(target => model.reaches(bars, target))
    for target in targets {
      counts = loader.counts_of(lots[..size])
      expect (loader.find(counts, target.window()) is not none) == model.reaches(bars, target)

      // The options begin with what `find` returns.
      options = loader.options(counts, target.window())
      expect options.first() == loader.find(counts, target.window())
      for sides in options {
        expect loader.loading_of(sides).is_valid(target, lots[..size], is_mirrored)
        expect sides.left == sides.right or not is_mirrored
      }
    }
  }
}
