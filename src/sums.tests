type Small = Int where 1 <= it <= 4

test "a table has just the sums that no other of the same mass beats" (
  items: [(Small, Small, Small, Small); 3],
) {
  var sums = no_plates(), all = [Sum {}].map(sum => sum)
  for (count, mass, cents, length) in items {
    sums = with_copies(sums, count, Sum { mass, cost: cents - 1, length }, 15, 12)
    all = all.flat_map(sum => List.filled_by(count + 1, n => Sum {
      mass: sum.mass + n * mass,
      cost: sum.cost + n * (cents - 1),
      length: sum.length + n * length,
    }))
  }

  allowed = Set.of(all).keys().filter(sum => sum.mass <= 15 and sum.length <= 12)
  unbeaten = allowed.filter(sum => not allowed.any(other => {
    other != sum
      and other.mass == sum.mass
      and other.cost <= sum.cost
      and other.length <= sum.length
  }))

  expect sums == unbeaten.sorted_by(sum => (sum.mass, sum.cost))
}

test "a table of items with no length has each mass once, at its lowest cost" {
  ones = with_copies(no_plates(), 3, Sum { mass: 1, cost: 1 }, 4, 0)
  both = with_copies(ones, 2, Sum { mass: 2, cost: 1 }, 4, 0)
  expect both.map(sum => (sum.mass, sum.cost)) == [(0, 0), (1, 1), (2, 1), (3, 2), (4, 2)]
}
