part of loader

spec fn Racks.are_true_to(self, kinds: [Plate], scope: Scope) -> Bool {
  every counts, built in @by_counts { built.is_made_of(kinds, counts, scope) }
}

spec fn fit_together(a: Lengths, b: Lengths, sleeve: Int) -> Bool {
  a.left + b.left <= sleeve and a.right + b.right <= sleeve
}

// The window can be met with these masses in pounds and in kilograms on each side.
spec fn can_share(
  pounds: Rack,
  in_pounds: Int,
  kilos: Rack,
  in_kilos: Int,
  window: Window,
) -> Bool {
  window.low <= in_pounds + in_kilos <= window.high and any a: Lengths, b: Lengths {
    pounds.can_make(in_pounds, a)
      and kilos.can_make(in_kilos, b)
      and fit_together(a, b, window.sleeve)
  }
}

proof fn loading_is_shared(
  loading: Loading,
  window: Window,
  pounds: Rack,
  kilos: Rack,
  kinds: List<Plate>,
  counts: List<Int>,
  scope: Scope,
) {
  require window.high <= scope.mass and window.sleeve <= scope.sleeve
  require pounds.is_made_of(kinds, counts_in(:lb, kinds, counts), scope)
  require kilos.is_made_of(kinds, counts_in(:kg, kinds, counts), scope)
  require meets(loading, window)
    and are_drawn_from(loading.left, loading.right, kinds, counts, scope.is_mirrored)
  claim any a: Int, b: Int { can_share(pounds, a, kilos, b, window) }

  stacks.sorting_by_unit(loading.left)
  stacks.sorting_by_unit(loading.right)
  stacks.each_unit_balances(loading.left, loading.right)
  a = Lengths {
    left: length_of(part_in(:lb, loading.left)),
    right: length_of(part_in(:lb, loading.right)),
  }

  b = Lengths {
    left: length_of(part_in(:kg, loading.left)),
    right: length_of(part_in(:kg, loading.right)),
  }

  pounds.makes_stacks(
    kinds,
    counts_in(:lb, kinds, counts),
    scope,
    part_in(:lb, loading.left),
    part_in(:lb, loading.right),
    a,
  )
  kilos.makes_stacks(
    kinds,
    counts_in(:kg, kinds, counts),
    scope,
    part_in(:kg, loading.left),
    part_in(:kg, loading.right),
    b,
  )
  prove can_share(
    pounds,
    mass_of(part_in(:lb, loading.left)),
    kilos,
    mass_of(part_in(:kg, loading.left)),
    window,
  )
}

spec fn are_counts_of(counts: [Int], kinds: [Plate], lots: [Lot]) -> Bool {
  counts.size == kinds.size and every plate: Plate {
    supply_of(lots, plate) == if kinds.find(plate) is some(kind) { counts[kind] } else { 0 }
  }
}
