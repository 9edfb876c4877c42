part of advice

spec fn has_same_plates(a: [Lot], b: [Lot]) -> Bool {
  a.size == b.size and every at, lot in b { a[at].plate == lot.plate }
}

spec fn is_without_spares(rest: [Lot], supply: [Lot], needs: [Need]) -> Bool {
  every plate: Plate {
    supply_of(rest, plate) == supply_of(supply, plate) - spares_of(needs, plate)
  }
}

spec fn can_spare(
  plate: Plate,
  count: Int,
  supply: [Lot],
  wanted: [Demand],
  is_mirrored: Bool,
) -> Bool {
  every demand in wanted { survives(demand, supply, plate, count, is_mirrored) }
}

// What can be spared from fewer plates can be spared from more, along with the difference.
proof fn fewer_spare_less(more: [Lot], fewer: [Lot], wanted: [Demand], is_mirrored: Bool) {
  require every plate: Plate { supply_of(fewer, plate) <= supply_of(more, plate) }
  claim every plate: Plate, count: Int {
    if count <= 1 + supply_of(more, plate) - supply_of(fewer, plate)
        and can_spare(plate, 1, fewer, wanted, is_mirrored) {
      can_spare(plate, count, more, wanted, is_mirrored)
    }
  }
}

proof fn spares_are_gone(
  rest: [Lot],
  supply: [Lot],
  needs: [Need],
  wanted: [Demand],
  is_mirrored: Bool,
) {
  require is_without_spares(rest, supply, needs)
  claim every demand in wanted {
    if is_satisfiable(demand, rest, is_mirrored) {
      survives_spares(demand, supply, needs, is_mirrored)
    }
  }

  claim every plate: Plate {
    if not can_spare(plate, 1, rest, wanted, is_mirrored) {
      is_used_up(plate, supply, needs, wanted, is_mirrored)
    }
  }
}

proof fn order_is_always_ignored(supply: [Lot], is_mirrored: Bool) {
  claim every demand: Demand {
    is_satisfiable(demand.flipped(), supply, is_mirrored)
      == is_satisfiable(demand, supply, is_mirrored)
  } by {
    demands.order_is_ignored(demand, supply, is_mirrored)
  }
}
