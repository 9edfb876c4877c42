import ./fixtures { length, plate, weight }
import ./units

fn slot(pounds: Int, room: Str = "16 in", copies: Copies = 1, kilos: Int = 0) -> Slot {
  Slot {
    pounds: weight("{pounds} lb").mass(),
    kilos: weight("{kilos} kg").mass(),
    room: length(room).nanometers(),
    copies,
  }
}

// The counts are of 25 lb, 5 kg, 10 lb, 5 lb and 1 lb plates. It also returns the effort.
fn filled(counts: [Int], slots: [Slot], cutoff: Int? = none) -> (List<Counts>?, Int) {
  kinds = ["25 lb", "5 kg", "10 lb", "5 lb", "1 lb"].map(size => plate(size, "1 in"))
  most = Totals { mass: units.max_mass, length: 1 << 50 }
  var spent = 0
  found = Pile(kinds, counts, most).fill(slots, cutoff, edit spent)
  (found, spent)
}

test "an early sleeve leaves the plate that a later one needs" {
  expect filled([0, 0, 1, 2, 0], [slot(10), slot(10, "1 in")]).0
    == [[0, 0, 0, 2, 0], [0, 0, 1, 0, 0]]
  expect filled([0, 0, 1, 2, 0], [slot(10, "1 in"), slot(10, "1 in")]).0 is none
}

test "a slot takes all of its copies" {
  expect filled([0, 0, 4, 0, 0], [slot(10, copies: 4)]).0 == [[0, 0, 1, 0, 0]]
  expect filled([0, 0, 3, 2, 0], [slot(10, copies: 4)]).0 is none
}

test "pounds and kilograms share the sleeve" {
  expect filled([0, 2, 1, 2, 0], [slot(10, "2 in", kilos: 5), slot(10, "3 in", kilos: 5)]).0
    == [[0, 1, 1, 0, 0], [0, 1, 0, 2, 0]]
  expect filled([0, 2, 1, 2, 0], [slot(10, "2 in", kilos: 5), slot(10, "2.9 in", kilos: 5)]).0
    is none
}

test "a lack of small plates is found without trying the big ones" {
  // The total is a multiple of 5 lb, but each sleeve needs a 1 lb plate.
  (found, spent) = filled([99, 0, 99, 99, 4], List.filled(5, slot(201, "40 in")))
  expect found is none and spent < effort.per_pile_search + 100 * effort.per_pile_step
}

test "plates that are too heavy for any sleeve don't hide a lack of others" {
  // Only the 25s would bring the total up to 96 lb.
  (found, spent) = filled([9, 0, 2, 9, 30], List.filled(4, slot(24)))
  expect found is none and spent == effort.per_pile_search
}

test "a search that reaches its cutoff gives no answer, whether or not there's a way" {
  slots = [slot(10), slot(10, "1 in"), slot(10, "1 in")]
  tens = each(1, 2)
  expect filled([0, 0, tens, 4, 0], slots, cutoff: 0) fails GaveUp {}
  expect (filled([0, 0, tens, 4, 0], slots, cutoff: 1_000_000).0 is none) == (tens == 1)
}
