// Bounded whole-number sums: a table of every mass that some plates add up to.

// A mass, with the price and the length of one way to make it.
pub data Sum { mass: Int = 0, cents: Int = 0, length: Int = 0 }

// In order of mass and then of price. A mass appears again only if paying more makes it thinner, so
// with plates that cost nothing it appears once, at its thinnest.
pub type Sums = List<Sum>

pub fn no_plates() -> Sums { [Sum {}] }

fn Sum.order(self) -> (Int, Int, Int) { (@mass, @cents, @length) }

fn Sum.plus(self, count: Int, item: Sum) -> Sum {
  Sum {
    mass: @mass + count * item.mass,
    cents: @cents + count * item.cents,
    length: @length + count * item.length,
  }
}

fn push_unless_beaten(edit sums: Sums, sum: Sum) {
  if sums.last() is some(last) and last.mass == sum.mass and last.length <= sum.length { return }
  sums.push(sum)
}

// Merges the sums as they are with the sums that have exactly `count` more of `item`.
fn with_batch(sums: [Sum], count: Int, item: Sum, max_mass: Int, max_length: Int) -> Sums {
  var merged = List<Sum>(), next = 0
  merged.reserve(2 * sums.size)
  for base in sums {
    added = base.plus(count, item)
    if added.mass > max_mass { break }
    if added.length > max_length { continue }
    while sums.get(next) is some(plain) and plain.order() <= added.order() {
      push_unless_beaten(edit merged, plain)
      next += 1
    }

    push_unless_beaten(edit merged, added)
  }

  for plain in sums[next..] { push_unless_beaten(edit merged, plain) }
  merged
}

// Allows up to `count` more of `item` in each sum, as far as the limits go.
pub fn with_copies(take sums: Sums, count: Int, item: Sum, max_mass: Int, max_length: Int) -> Sums {
  require item.mass > 0 and item.length > 0

  // Batches of 1, 2, 4 … and then the rest can make up any count.
  var grown = sums
  var unused = min(count, min(max_mass / item.mass, max_length / item.length))
  var size = 1
  while unused > 0 {
    grown = with_batch(grown, size, item, max_mass, max_length)
    unused -= size
    size = min(2 * size, unused)
  }

  grown
}

pub fn between(sums: [Sum], low: Int, high: Int) -> [Sum] {
  rest = sums[sums.partition_point(sum => sum.mass < low)..]
  rest[..rest.find_where(sum => sum.mass > high) else rest.size]
}

// The length of the cheapest way to make `mass`.
pub fn length_for(sums: [Sum], mass: Int) -> Int? {
  found = try sums.get(sums.partition_point(sum => sum.mass < mass))
  if found.mass == mass { found.length } else { none }
}
