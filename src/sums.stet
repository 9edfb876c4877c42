// Bounded whole-number sums: a table of every mass that some plates add up to.

// A mass, with the cost and the length of one way to make it. The cost is whatever a table keeps
// low: cents in a table of prices, or plates in a table of the fewest plates.
pub data Sum { mass: Int = 0, cost: Int = 0, length: Int = 0 }

// In order of mass and then of cost. A mass appears again only if paying more makes it thinner, so
// with plates that cost nothing it appears once, at its thinnest.
pub type Sums = List<Sum>

// The claims here are about plates that cost nothing, since those are all that the loader has.
pub spec fn is_free_table(sums: [Sum]) -> Bool {
  (every sum in sums { sum.cost == 0 and sum.mass >= 0 and sum.length >= 0 })
    and every i in 0..sums.size, j in i + 1..sums.size { sums[i].mass < sums[j].mass }
}

// The table has a way to make `mass` that's no longer than `length`.
pub spec fn covers(sums: [Sum], mass: Int, length: Int) -> Bool {
  any sum in sums { sum.mass == mass and sum.length <= length }
}

// Each of `sums` is covered by `grown` with `count` more of `item`, if that's within the limits.
pub spec fn adds_copies(
  grown: [Sum],
  sums: [Sum],
  count: Int,
  item: Sum,
  max_mass: Int,
  max_length: Int,
) -> Bool {
  every base in sums {
    mass = base.mass + count * item.mass
    length = base.length + count * item.length
    if mass <= max_mass and length <= max_length { covers(grown, mass, length) }
  }
}

pub fn no_plates() -> Sums { [Sum {}] }

fn Sum.order(self) -> (Int, Int, Int) { (@mass, @cost, @length) }

fn Sum.plus(self, count: Int, item: Sum) -> Sum {
  Sum {
    mass: @mass + count * item.mass,
    cost: @cost + count * item.cost,
    length: @length + count * item.length,
  }
}

spec fn may_follow(sums: [Sum], next: Sum) -> Bool {
  every sum in sums {
    sum.mass < next.mass or (sum.mass == next.mass and sum.length <= next.length)
  }
}

fn push_unless_beaten(edit sums: Sums, sum: Sum) {
  claim sums == old sums or sums == old sums + [sum]
  claim covers(sums, sum.mass, sum.length)
  claim if is_free_table(old sums)
      and may_follow(old sums, sum)
      and sum.cost == 0
      and sum.mass >= 0
      and sum.length >= 0 {
    is_free_table(sums)
  }

  if sums.last() is some(last) and last.mass == sum.mass and last.length <= sum.length { return }
  sums.push(sum)
}

// Merges the sums as they are with the sums that have exactly `count` more of `item`.
fn with_batch(sums: [Sum], count: Int, item: Sum, max_mass: Int, max_length: Int) -> Sums {
  proved require count > 0 and item.mass > 0 and item.length >= 0
  spec is_free = is_free_table(sums) and item.cost == 0
  claim if is_free { is_free_table(result) }
  claim every plain in sums { covers(result, plain.mass, plain.length) }
  claim if is_free { adds_copies(result, sums, count, item, max_mass, max_length) }

  var merged = List<Sum>(), next = 0
  merged.reserve(2 * sums.size)
  for at, base in sums {
    // The sums before `next` have been merged as they are.
    invariant 0 <= next <= sums.size
    invariant if is_free { is_free_table(merged) }
    invariant if is_free and at < sums.size {
      every sum in merged { sum.mass < sums[at].mass + count * item.mass }
    }

    // Nothing that's been passed, in either list, has been lost.
    invariant (every i in 0..next { covers(merged, sums[i].mass, sums[i].length) })
      and adds_copies(merged, sums[..at], count, item, max_mass, max_length)

    added = base.plus(count, item)
    if added.mass > max_mass { break }
    if added.length > max_length { continue }
    while sums.get(next) is some(plain) and plain.order() <= added.order() {
      invariant if is_free { is_free_table(merged) and may_follow(merged, added) }
      invariant if is_free and next < sums.size { may_follow(merged, sums[next]) }

      push_unless_beaten(edit merged, plain)
      next += 1
    }

    push_unless_beaten(edit merged, added)
  }

  for at, plain in sums[next..] {
    invariant if is_free and next + at < sums.size { may_follow(merged, sums[next + at]) }

    push_unless_beaten(edit merged, plain)
  }

  merged
}

proof fn batches_add_up(
  start: [Sum],
  middle: [Sum],
  end: [Sum],
  first: Int,
  second: Int,
  item: Sum,
  max_mass: Int,
  max_length: Int,
) {
  require second >= 0 and item.mass > 0 and item.length >= 0
  require adds_copies(middle, start, first, item, max_mass, max_length)
  require adds_copies(end, middle, second, item, max_mass, max_length)
  claim adds_copies(end, start, first + second, item, max_mass, max_length)
}

// Allows up to `count` more of `item` in each sum, as far as the limits go.
pub fn with_copies(take sums: Sums, count: Int, item: Sum, max_mass: Int, max_length: Int) -> Sums {
  require item.mass > 0 and item.length >= 0
  spec is_free = is_free_table(old sums) and item.cost == 0
  claim if is_free { is_free_table(result) }
  claim if is_free {
    every n in 0..=count { adds_copies(result, old sums, n, item, max_mass, max_length) }
  }

  // Batches of 1, 2, 4 … and then the rest can make up any count.
  var grown = sums
  var unused = min(count, max_mass / item.mass)
  if item.length > 0 { unused = min(unused, max_length / item.length) }
  var size = 1
  spec total = unused
  spec start = grown
  while unused > 0 {
    invariant if unused > 0 { 1 <= size <= unused and size <= total - unused + 1 }
    invariant if is_free {
      every n in 0..=total - unused { adds_copies(grown, start, n, item, max_mass, max_length) }
    }

    spec before = grown
    grown = with_batch(grown, size, item, max_mass, max_length)
    prove every n in 0..=total - unused + size {
      if is_free { adds_copies(grown, start, n, item, max_mass, max_length) }
    } by {
      if n > total - unused {
        batches_add_up(start, before, grown, n - size, size, item, max_mass, max_length)
      }
    }

    unused -= size
    size = min(2 * size, unused)
  }

  grown
}

pub fn between(sums: [Sum], low: Int, high: Int) -> [Sum] {
  claim if is_free_table(sums) {
    every sum in sums {
      if low <= sum.mass <= high { result.has(sum) }
    }
  }

  rest = sums[sums.partition_point(sum => sum.mass < low)..]
  rest[..rest.find_where(sum => sum.mass > high) else rest.size]
}

// The length of the cheapest way to make `mass`.
pub fn length_for(sums: [Sum], mass: Int) -> Int? {
  claim if is_free_table(sums) {
    every sum in sums {
      if sum.mass == mass { result == sum.length }
    }
  }

  claim if result is some(length) {
    any sum in sums { sum.mass == mass and sum.length == length }
  }

  found = try sums.get(sums.partition_point(sum => sum.mass < mass))
  if found.mass == mass { found.length } else { none }
}
