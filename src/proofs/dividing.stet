part of sharing

spec fn meets_from(
  loading: Loading,
  window: Window,
  kinds: [Plate],
  counts: [Int],
  is_mirrored: Bool,
) -> Bool {
  meets(loading, window) and are_drawn_from(loading.left, loading.right, kinds, counts, is_mirrored)
}

// No plate is lighter than 0.001 lb, so a stack whose mass is an Int is short enough to be a List.
proof fn plates_have_mass(stack: [Plate]) { claim 45_359_237 * stack.size <= mass_of(stack) }

// The loader answers the same question about a single bar as the sharer would.
proof fn bar_is_a_loading(want: Want, kinds: [Plate], counts: [Int], is_mirrored: Bool) {
  require want.sleeves == 2
  claim if can_share([want], kinds, counts, is_mirrored) {
    any loading: Loading { meets_from(loading, want.window, kinds, counts, is_mirrored) }
  }

  prove every filled: List<Filled> {
    if serves(filled, want, is_mirrored) and is_drawn(filled, kinds, counts) {
      any loading: Loading { meets_from(loading, want.window, kinds, counts, is_mirrored) }
    }
  } by {
    left = filled[0].stack
    right = filled[filled.size - 1].stack
    splitting_units(left)
    splitting_units(right)
    plates_have_mass(left)
    plates_have_mass(right)
    prove every plate: Plate {
      copies_taken(filled, plate) == copies_of(left, plate) + copies_of(right, plate)
    }

    prove meets(Loading { left, right }, want.window)
    prove every plate in left + right { copies_taken(filled, plate) > 0 and kinds.has(plate) }
    prove are_drawn_from(left, right, kinds, counts, is_mirrored)
    prove meets_from(Loading { left, right }, want.window, kinds, counts, is_mirrored)
  }
}

// The plates of a bar or a pair, as one stack.
proof fn pooling_a_bar(filled: [Filled], want: Want, is_mirrored: Bool) {
  require serves(filled, want, is_mirrored)

  spec pool = piles.pool_of(filled)
  claim want.sleeves * want.window.low <= mass_of(pool) <= want.sleeves * want.window.high
  claim length_of(pool) <= want.sleeves * want.window.sleeve
  claim every plate: Plate { copies_of(pool, plate) == copies_taken(filled, plate) }

  slot = filled[0].slot
  piles.pooling(filled, List.filled(filled.size, slot))
  splitting_units(pool)
}

// Two bars that can be loaded at once would fit if all their sleeves were one.
proof fn sleeves_as_one(
  first: Want,
  second: Want,
  whole: Want,
  kinds: [Plate],
  counts: [Int],
  is_mirrored: Bool,
) {
  require whole.sleeves == 1 and whole.window == whole_of([first, second])
  claim if can_share([first, second], kinds, counts, is_mirrored) {
    can_share([whole], kinds, counts, is_mirrored)
  }

  round_has_two_bars(first, second, kinds, counts, is_mirrored)
  prove every a: List<Filled>, b: List<Filled> {
    if serves(a, first, is_mirrored)
        and serves(b, second, is_mirrored)
        and is_drawn(a + b, kinds, counts) {
      can_share([whole], kinds, counts, is_mirrored)
    }
  } by {
    pooling_a_bar(a, first, is_mirrored)
    pooling_a_bar(b, second, is_mirrored)
    stack = piles.pool_of(a) + piles.pool_of(b)
    splitting_units(stack)
    plates_have_mass(stack)
    slot = Slot {
      pounds: mass_in(:lb, stack),
      kilos: mass_in(:kg, stack),
      room: whole.window.sleeve,
      copies: 1,
    }

    one = [Filled { slot, stack }]
    prove every plate: Plate { copies_taken(one, plate) == copies_taken(a + b, plate) }
    serving_one(one, whole, kinds, counts, is_mirrored)
  }
}

proof fn serving_one(
  filled: [Filled],
  want: Want,
  kinds: [Plate],
  counts: [Int],
  is_mirrored: Bool,
) {
  require serves(filled, want, is_mirrored) and is_drawn(filled, kinds, counts)
  claim can_share([want], kinds, counts, is_mirrored)
}

// What's still to be found out: whether a round can be loaded from `counts`, with neither bar
// taking more than its own most.
spec data Division {
  first: Want,
  first_most: List<Int>,
  second: Want,
  second_most: List<Int>,
  kinds: List<Plate>,
  counts: List<Int>,
  is_mirrored: Bool,
}

spec fn Division.is_done_by(self, a: [Filled], b: [Filled]) -> Bool {
  serves(a, @first, @is_mirrored)
    and serves(b, @second, @is_mirrored)
    and is_drawn(a, @kinds, @first_most)
    and is_drawn(b, @kinds, @second_most)
    and is_drawn(a + b, @kinds, @counts)
}

spec fn Division.can_be_done(self) -> Bool {
  any a: List<Filled>, b: List<Filled> { @is_done_by(a, b) }
}

proof fn round_has_two_bars(
  first: Want,
  second: Want,
  kinds: [Plate],
  counts: [Int],
  is_mirrored: Bool,
) {
  spec division = Division {
    first,
    first_most: counts,
    second,
    second_most: counts,
    kinds,
    counts,
    is_mirrored,
  }

  claim if can_share([first, second], kinds, counts, is_mirrored) {
    division.can_be_done()
      and can_share([first], kinds, counts, is_mirrored)
      and can_share([second], kinds, counts, is_mirrored)
  }

  prove every filled: List<Filled> {
    if serves_all(filled, [first, second], is_mirrored) and is_drawn(filled, kinds, counts) {
      division.can_be_done()
    }
  } by {
    count = slot_count(first, is_mirrored)
    drawing_fewer(filled, 0, count, kinds, counts)
    drawing_fewer(filled, count, filled.size, kinds, counts)
  }
}

proof fn Division.needs_each_bar(self) {
  claim if @can_be_done() {
    can_share([@first], @kinds, @first_most, @is_mirrored)
      and can_share([@second], @kinds, @second_most, @is_mirrored)
  }
}

spec fn is_changed_at(now: [Int], before: [Int], kind: Int, count: Int) -> Bool {
  now.size == before.size and 0 <= kind < now.size and every at in 0..now.size {
    now[at] == if at == kind { count } else { before[at] }
  }
}

// Any way to load the round gives the first bar at most `most` of a kind, or the second bar fewer
// than the rest.
proof fn Division.goes_one_way(self, kind: Int, most: Int, first_most: [Int], second_most: [Int]) {
  require 0 <= kind < @counts.size and is_changed_at(first_most, @first_most, kind, most)
  require is_changed_at(second_most, @second_most, kind, @counts[kind] - most - 1)

  spec one_way = Division { ..self, first_most }
  spec other_way = Division { ..self, second_most }
  claim if @can_be_done() {
    (one_way.can_be_done() and can_share([@first], @kinds, first_most, @is_mirrored))
      or (other_way.can_be_done() and can_share([@second], @kinds, second_most, @is_mirrored))
  }

  // The search goes on only if the bar that has fewer can still be loaded by itself.
  one_way.needs_each_bar()
  other_way.needs_each_bar()
  prove every a: List<Filled>, b: List<Filled> {
    if @is_done_by(a, b) { one_way.is_done_by(a, b) or other_way.is_done_by(a, b) }
  }
}
