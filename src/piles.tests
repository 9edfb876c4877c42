import random
import ./fixtures { length, plate, weight }
import ./model
import ./slots { Copies }
import ./units

fn slot(pounds: Int, room: Str = "16 in", copies: Copies = 1, kilos: Int = 0) -> Slot {
  Slot {
    pounds: weight("{pounds} lb").mass(),
    kilos: weight("{kilos} kg").mass(),
    room: length(room).nanometers(),
    copies,
  }
}

// The counts are of 25 lb, 5 kg, 10 lb, 5 lb and 1 lb plates. It also returns the effort.
fn filled(counts: [Int], slots: [Slot], max_effort: Int = 1 << 60) -> (List<Counts>?, Int) {
  kinds = ["25 lb", "5 kg", "10 lb", "5 lb", "1 lb"].map(size => plate(size, "1 in"))
  most = Totals { mass: units.max_mass, length: 1 << 50 }
  var spent = 0
  found = Pile(kinds, counts, most).fill(slots, max_effort, edit spent)
  (found, spent)
}

test "an early sleeve leaves the plate that a later one needs" {
  expect filled([0, 0, 1, 2, 0], [slot(10), slot(10, "1 in")]).0
    == [[0, 0, 0, 2, 0], [0, 0, 1, 0, 0]]
  expect filled([0, 0, 1, 2, 0], [slot(10, "1 in"), slot(10, "1 in")]).0 is none
}

test "a slot takes all of its copies" {
  expect filled([0, 0, 4, 0, 0], [slot(10, copies: 4)]).0 == [[0, 0, 1, 0, 0]]
  expect filled([0, 0, 3, 2, 0], [slot(10, copies: 4)]).0 is none
}

test "pounds and kilograms share the sleeve" {
  expect filled([0, 2, 1, 2, 0], [slot(10, "2 in", kilos: 5), slot(10, "3 in", kilos: 5)]).0
    == [[0, 1, 1, 0, 0], [0, 1, 0, 2, 0]]
  expect filled([0, 2, 1, 2, 0], [slot(10, "2 in", kilos: 5), slot(10, "2.9 in", kilos: 5)]).0
    is none
}

test "a lack of small plates is found without trying the big ones" {
  // The total is a multiple of 5 lb, but each sleeve needs a 1 lb plate.
  (found, spent) = filled([99, 0, 99, 99, 4], List.filled(5, slot(201, "40 in")))
  expect found is none and spent < effort.per_pile_search + 100 * effort.per_pile_step
}

test "plates that are too heavy for any sleeve don't hide a lack of others" {
  // Only the 25s would bring the total up to 96 lb.
  (found, spent) = filled([9, 0, 2, 9, 30], List.filled(4, slot(24)))
  expect found is none and spent == effort.per_pile_search
}

test "a search that runs out of effort gives no answer, whether or not there's a way" {
  slots = [slot(10), slot(10, "1 in"), slot(10, "1 in")]
  tens = each(1, 2)
  expect filled([0, 0, tens, 4, 0], slots, max_effort: 0) fails GaveUp {}
  expect (filled([0, 0, tens, 4, 0], slots, max_effort: 1_000_000).0 is none) == (tens == 1)
}

test "dealing fills the slots just when filling them in turn does" (seed: u64) {
  var rng = random.new(seed)
  kinds = Set.of(List.filled_by(5, _ => model.random_plate(edit rng))).keys()
  counts = kinds.map(_ => rng.below(9))
  most = Totals { mass: units.max_mass, length: 1 << 50 }
  scarce = Pile(kinds, counts, most)
  dense = Pile(kinds, counts, most, :densest)
  var spent = 0
  for _ in 0..20 {
    // Each slot could be filled if it had the plates to itself, often with no room to spare.
    slots = List.filled_by(1 + rng.below(4), _ => {
      var wanted = slot(0, "{10 * rng.below(2)} mm", model.pick(edit rng, [1, 1, 2]))
      for kind, one in kinds { wanted = wanted.after(-rng.below(1 + counts[kind] / 2), one) }
      wanted
    })

    dealt = dense.deal(slots, 1 << 60, edit spent)
    expect (dealt is none) == (scarce.fill(slots, 1 << 60, edit spent) is none)
    stacks = dealt else continue
    var rests = copy slots, unused = copy counts
    for at, stack in stacks {
      for kind, count in stack {
        rests[at] = rests[at].after(count, kinds[kind])
        unused[kind] -= count * slots[at].copies
      }
    }

    expect rests.all(rest => rest.pounds == 0 and rest.kilos == 0 and rest.room >= 0)
    expect unused.all(count => count >= 0)
  }
}
