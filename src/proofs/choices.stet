part of choices

spec fn copies(plate: Plate, count: Int) -> [Plate] {
  claim result.size == max(count, 0)
  claim mass_of(result) == max(count, 0) * plate.weight.mass()
  claim length_of(result) == max(count, 0) * plate.thickness.nanometers()
  claim every other: Plate {
    copies_of(result, other) == if other == plate { max(count, 0) } else { 0 }
  }

  if count <= 0 { [] } else { copies(plate, count - 1) + [plate] }
}

// The stack with a big plate in place of each of some groups of m small ones.
spec fn swapped(stack: [Plate], groups: Int, big: Plate, small: Plate, m: Int) -> [Plate] {
  stacks.without(stack, small)
    + copies(small, copies_of(stack, small) - groups * m)
    + copies(big, groups)
}

proof fn swapping(stack: [Plate], groups: Int, big: Plate, small: Plate, m: Int) {
  require m >= 2 and can_replace(big, small, m)
  require 0 <= groups <= 2 and groups * m <= copies_of(stack, small)

  spec after = swapped(stack, groups, big, small, m)
  claim after.size <= stack.size
  claim mass_of(after) == mass_of(stack) and length_of(after) <= length_of(stack)
  claim every plate: Plate {
    change = if plate == big { groups } else if plate == small { -groups * m } else { 0 }
    copies_of(after, plate) == copies_of(stack, plate) + change
  }

  stacks.taking_off(stack, small)
  prove big != small
  prove stacks.without(stack, small).size == stack.size - copies_of(stack, small)
}

// If he had 5m - 2 small plates, a loading that's short of them after the trade has at least 3m - 1
// on the bar. Among those are two groups of m that each share a side.
proof fn loading_survives(
  loading: Loading,
  target: Target,
  before: [Lot],
  after: [Lot],
  big: Plate,
  small: Plate,
  m: Int,
  is_mirrored: Bool,
) {
  require m >= 2 and can_replace(big, small, m)
  require supply_of(before, small) >= 5 * m - 2 and is_traded(before, after, big, small, m)
  require obeys_rules(loading, target, before, is_mirrored)
  claim is_loadable(target, after, is_mirrored)

  on_left = copies_of(loading.left, small)
  on_right = copies_of(loading.right, small)
  if on_left + on_right < 3 * m - 1 {
    // He still has enough small plates for this very loading.
    prove obeys_rules(loading, target, after, is_mirrored)
    return
  }

  left_groups = if on_left < m { 0 } else if on_right < m { 2 } else { 1 }
  swapping(loading.left, left_groups, big, small, m)
  swapping(loading.right, 2 - left_groups, big, small, m)
  traded = Loading {
    left: swapped(loading.left, left_groups, big, small, m),
    right: swapped(loading.right, 2 - left_groups, big, small, m),
  }

  prove every plate: Plate {
    copies_of(loading.left, plate) + copies_of(loading.right, plate) <= supply_of(before, plate)
  }

  prove if is_mirrored {
    every plate: Plate {
      copies_of(loading.left, plate) == copies_of(loading.right, plate)
    }
  }

  prove obeys_rules(traded, target, after, is_mirrored)
}

proof fn enough_to_trade(big: Plate, small: Plate, m: Int) {
  require m >= 2 and can_replace(big, small, m)
  claim trade_loses_nothing(big, small, m, 5 * m - 2)

  prove every before: List<Lot>, after: List<Lot>, target: Target, is_mirrored: Bool, loading: Loading {
    if supply_of(before, small) >= 5 * m - 2
        and is_traded(before, after, big, small, m)
        and obeys_rules(loading, target, before, is_mirrored) {
      is_loadable(target, after, is_mirrored)
    }
  } by {
    loading_survives(loading, target, before, after, big, small, m, is_mirrored)
  }
}
