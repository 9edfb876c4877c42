import ./fixtures { length, plate, weight }

fn rack_of(counts: [Int], sleeve: Str = "100 in", is_mirrored: Bool = false) -> Rack {
  kinds = [plate("25 lb", "2 in"), plate("10 lb", "1 in"), plate("5 lb", "0.75 in")]
  scope = Scope { mass: weight("100 lb").mass(), sleeve: length(sleeve).nanometers(), is_mirrored }
  Rack(kinds, counts, scope)
}

fn ways(take rack: Rack, side: Str, wanted: Wanted = :thinnest) -> List<(Counts, Counts)> {
  var spent = 0
  rack.splits(weight(side).mass(), wanted, edit spent)
    .map(sides => (copy sides.left, copy sides.right))
}

test "an odd plate is balanced by smaller ones, either way round" {
  expect ways(rack_of([1, 2, 1]), "25 lb") == [([1, 0, 0], [0, 2, 1]), ([0, 2, 1], [1, 0, 0])]
  expect ways(rack_of([1, 2, 1], is_mirrored: true), "25 lb") == []
}

test "only the thinnest way is kept" {
  expect ways(rack_of([4, 9, 9]), "50 lb") == [([2, 0, 0], [2, 0, 0])]
  expect ways(rack_of([0, 0, 0]), "0 lb") == [([0, 0, 0], [0, 0, 0])]
}

test "a plate isn't used on both sides at once" {
  // One side can be 15 lb, and 30 lb can be made too, but not as two 15s.
  expect ways(rack_of([1, 1, 1]), "15 lb") == []
}

test "both sides have to fit the sleeve" {
  expect ways(rack_of([1, 2, 1], "2.75 in"), "25 lb").size == 2
  expect ways(rack_of([1, 2, 1], "2.749 in"), "25 lb") == []
}

test "every count up to the stock can be used" {
  set_time_limit(120s)
  count = each(0..=41)
  per_side = each(0..=20)
  expect ways(rack_of([0, 0, count]), "{5 * per_side} lb").is_empty() == (2 * per_side > count)
}

test "the first few ways needn't be the thinnest" {
  expect ways(rack_of([0, 2, 4]), "10 lb", :up_to(1)) == [([0, 1, 0], [0, 1, 0])]
  expect ways(rack_of([0, 2, 4]), "10 lb", :up_to(9)).size == 4
  expect ways(rack_of([0, 2, 4], is_mirrored: true), "10 lb", :up_to(9))
    == [([0, 1, 0], [0, 1, 0]), ([0, 0, 2], [0, 0, 2])]
}
