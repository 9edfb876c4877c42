part of sharing

// The sharers differ only in what they remember.
pub spec fn Sharer.is_like(self, other: Sharer) -> Bool {
  @kinds == other.kinds and @shelves.are_like(other.shelves) and @is_mirrored == other.is_mirrored
}

spec fn has_masses(
  table: [Sum],
  unit: WeightUnit,
  kinds: [Plate],
  counts: [Int],
  most: Totals,
) -> Bool {
  is_free_table(table) and every slot: Slot {
    if slot.is_within(most) and can_fill([slot], kinds, counts) {
      covers(table, slot.mass_in(unit), slot.room)
    }
  }
}

spec fn is_part(part: [Int], unit: WeightUnit, kinds: [Plate], counts: [Int]) -> Bool {
  part.size == kinds.size and every kind in 0..kinds.size {
    if kinds[kind].weight.unit == unit { counts.get(kind) == part[kind] } else { part[kind] == 0 }
  }
}

spec fn Supply.is_true_to(self, kinds: [Plate], most: Totals) -> Bool {
  is_part(@pounds, :lb, kinds, @counts)
    and is_part(@kilos, :kg, kinds, @counts)
    and has_masses(@sums.pounds, :lb, kinds, @pounds, most)
    and has_masses(@sums.kilos, :kg, kinds, @kilos, most)
}

// They're the stacks of one bar or pair.
spec fn serves(filled: [Filled], want: Want, is_mirrored: Bool) -> Bool {
  filled.size == slot_count(want, is_mirrored)
    and is_shaped(filled[0].slot, want, is_mirrored)
    and want.window.low <= filled[0].slot.pounds + filled[0].slot.kilos <= want.window.high
    and every at in 0..filled.size {
      filled[at].slot == filled[0].slot and fits(filled[at].stack, filled[0].slot)
    }
}

spec fn serves_all(filled: [Filled], wants: [Want], is_mirrored: Bool) -> Bool {
  decreases wants.size

  want = wants.first() else return filled.size == 0
  count = slot_count(want, is_mirrored)
  filled.size >= count
    and serves(filled[..count], want, is_mirrored)
    and serves_all(filled[count..], wants[1..], is_mirrored)
}

// What's still to be found out: whether the plates can fill the chosen slots and meet the wants.
spec data Task {
  chosen: List<Slot>,
  wants: List<Want>,
  kinds: List<Plate>,
  counts: List<Int>,
  is_mirrored: Bool,
}

spec fn Task.is_done_by(self, filled: [Filled]) -> Bool {
  filled.size >= @chosen.size
    and fills(filled[..@chosen.size], @chosen)
    and serves_all(filled[@chosen.size..], @wants, @is_mirrored)
    and is_drawn(filled, @kinds, @counts)
}

spec fn Task.can_be_done(self) -> Bool {
  any filled: List<Filled> { @is_done_by(filled) }
}

spec fn Task.is_begun(self, filled: [Filled], pounds: Int, kilos: Int) -> Bool {
  @is_done_by(filled)
    and filled.size > @chosen.size
    and filled[@chosen.size].slot.pounds == pounds
    and filled[@chosen.size].slot.kilos == kilos
}

// It can be done with these masses on each sleeve of the first want.
spec fn Task.can_begin(self, pounds: Int, kilos: Int) -> Bool {
  any filled: List<Filled> { @is_begun(filled, pounds, kilos) }
}

pub spec fn can_share(wants: [Want], kinds: [Plate], counts: [Int], is_mirrored: Bool) -> Bool {
  Task { chosen: [], wants, kinds, counts, is_mirrored }.can_be_done()
}

proof fn drawing_fewer(filled: [Filled], from: Int, to: Int, kinds: [Plate], counts: [Int]) {
  require 0 <= from <= to <= filled.size and is_drawn(filled, kinds, counts)
  claim is_drawn(filled[from..to], kinds, counts)

  prove every plate: Plate {
    copies_taken(filled[from..to], plate) <= copies_taken(filled, plate)
  }
}

// The plates of one unit, out of stacks that fill slots, fill those slots' share of that unit.
proof fn keeping_one_unit(
  filled: [Filled],
  unit: WeightUnit,
  slots: [Slot],
  kinds: [Plate],
  counts: [Int],
  part: [Int],
) {
  require filled.size <= Size.max_items()
  require is_drawn(filled, kinds, counts) and is_part(part, unit, kinds, counts)
  require slots.size == filled.size
    and every at in 0..slots.size { slots[at].copies == filled[at].slot.copies }
  require every at in 0..slots.size { fits(part_in(unit, filled[at].stack), slots[at]) }
  claim can_fill(slots, kinds, part)

  kept = parts_of(filled, unit, slots)
  prove fills(kept, slots) and is_drawn(kept, kinds, part)
}

spec fn parts_of(filled: [Filled], unit: WeightUnit, slots: [Slot]) -> [Filled] {
  decreases filled.size
  claim if slots.size == filled.size {
    result.size == filled.size and every at in 0..filled.size {
      result[at].slot == slots[at] and result[at].stack == part_in(unit, filled[at].stack)
    }
  }

  claim if slots.size == filled.size
      and every at in 0..filled.size { slots[at].copies == filled[at].slot.copies } {
    every plate: Plate {
      copies_taken(result, plate)
        == if plate.weight.unit == unit { copies_taken(filled, plate) } else { 0 }
    }
  }

  if filled.size == 0 or slots.size != filled.size { return [] }
  last = filled.size - 1
  parts_of(filled[..last], unit, slots[..last])
    + [Filled { slot: slots[last], stack: part_in(unit, filled[last].stack) }]
}

proof fn splitting_units(stack: [Plate]) {
  claim every unit: WeightUnit, other: WeightUnit {
    mass_in(other, part_in(unit, stack)) == if other == unit { mass_in(unit, stack) } else { 0 }
  }

  claim length_of(part_in(:lb, stack)) + length_of(part_in(:kg, stack)) == length_of(stack)
  claim min(length_of(part_in(:lb, stack)), length_of(part_in(:kg, stack))) >= 0
  claim mass_in(:lb, stack) + mass_in(:kg, stack) == mass_of(stack)
}

proof fn table_has_part(
  one: Filled,
  unit: WeightUnit,
  table: [Sum],
  kinds: [Plate],
  counts: [Int],
  part: [Int],
  most: Totals,
) {
  require fits(one.stack, one.slot) and one.slot.is_within(most) and is_drawn([one], kinds, counts)
  require is_part(part, unit, kinds, counts) and has_masses(table, unit, kinds, part, most)
  claim covers(table, one.slot.mass_in(unit), length_of(part_in(unit, one.stack)))

  splitting_units(one.stack)
  slot = Slot { ..one.slot.only(unit), room: length_of(part_in(unit, one.stack)) }
  keeping_one_unit([one], unit, [slot], kinds, counts, part)
}

spec fn are_listed(pounds: Int, kilos: Int, window: Window, supply: Supply) -> Bool {
  window.low <= pounds + kilos <= window.high
    and any a in supply.sums.pounds, b in supply.sums.kilos {
      a.mass == pounds and b.mass == kilos and a.length + b.length <= window.sleeve
    }
}

proof fn Task.begins_with_sums(self, supply: Supply, most: Totals) {
  require @wants.size >= 1
    and @wants[0].window.high <= most.mass
    and @wants[0].window.sleeve <= most.length
  require supply.is_true_to(@kinds, most) and supply.counts == @counts
  claim if @can_be_done() {
    any pounds: Int, kilos: Int { @can_begin(pounds, kilos) }
  }

  claim every pounds: Int, kilos: Int {
    if @can_begin(pounds, kilos) { are_listed(pounds, kilos, @wants[0].window, supply) }
  }

  prove every filled: List<Filled> {
    if @is_done_by(filled) {
      filled.size > @chosen.size
        and @can_begin(filled[@chosen.size].slot.pounds, filled[@chosen.size].slot.kilos)
        and are_listed(
          filled[@chosen.size].slot.pounds,
          filled[@chosen.size].slot.kilos,
          @wants[0].window,
          supply,
        )
    }
  } by {
    one = filled[@chosen.size]
    drawing_fewer(filled, @chosen.size, @chosen.size + 1, @kinds, @counts)
    splitting_units(one.stack)
    table_has_part(one, :lb, supply.sums.pounds, @kinds, @counts, supply.pounds, most)
    table_has_part(one, :kg, supply.sums.kilos, @kinds, @counts, supply.kilos, most)
  }
}

// The slots are the chosen ones, and then the first want's with these masses.
spec fn Task.leads_to(self, slots: [Slot], pounds: Int, kilos: Int) -> Bool {
  @wants.size >= 1
    and slots.size == @chosen.size + slot_count(@wants[0], @is_mirrored)
    and (every at in 0..@chosen.size { slots[at] == @chosen[at] })
    and every at in @chosen.size..slots.size {
      slots[at].pounds == pounds
        and slots[at].kilos == kilos
        and is_shaped(slots[at], @wants[0], @is_mirrored)
    }
}

proof fn Task.one_unit_fills(
  self,
  unit: WeightUnit,
  pounds: Int,
  kilos: Int,
  slots: [Slot],
  only: [Slot],
  part: [Int],
) {
  require @leads_to(slots, pounds, kilos) and is_part(part, unit, @kinds, @counts)
  require only.size == slots.size and every at in 0..slots.size { only[at] == slots[at].only(unit) }
  claim every a: Int, b: Int {
    if @can_begin(a, b) and (if unit is :lb { a == pounds } else { b == kilos }) {
      can_fill(only, @kinds, part)
    }
  }

  prove every filled: List<Filled>, a: Int, b: Int {
    if @is_begun(filled, a, b) and (if unit is :lb { a == pounds } else { b == kilos }) {
      can_fill(only, @kinds, part)
    }
  } by {
    prove every at in 0..slots.size {
      fits(filled[at].stack, filled[at].slot) and only[at] == filled[at].slot.only(unit)
    }

    prove every at in 0..slots.size { fits(part_in(unit, filled[at].stack), only[at]) } by {
      splitting_units(filled[at].stack)
    }

    drawing_fewer(filled, 0, slots.size, @kinds, @counts)
    begun = filled[..slots.size]
    keeping_one_unit(begun, unit, only, @kinds, @counts, part)
  }
}

proof fn Task.goes_on(self, pounds: Int, kilos: Int, slots: [Slot]) {
  require @leads_to(slots, pounds, kilos)

  spec next = Task { ..self, chosen: slots, wants: @wants[1..] }
  claim if @can_begin(pounds, kilos) { next.can_be_done() and can_fill(slots, @kinds, @counts) }

  prove every filled: List<Filled> {
    if @is_begun(filled, pounds, kilos) {
      next.is_done_by(filled) and can_fill(slots, @kinds, @counts)
    }
  } by {
    drawing_fewer(filled, 0, slots.size, @kinds, @counts)
  }
}

proof fn serving_two(
  a: [Filled],
  b: [Filled],
  first: Want,
  second: Want,
  kinds: [Plate],
  counts: [Int],
  is_mirrored: Bool,
) {
  require serves(a, first, is_mirrored)
    and serves(b, second, is_mirrored)
    and is_drawn(a + b, kinds, counts)
  claim can_share([first, second], kinds, counts, is_mirrored)
}

// Bars that can be loaded at once can be loaded in either order, and each without the other.
proof fn bars_are_independent(wants: [Want], kinds: [Plate], counts: [Int], is_mirrored: Bool) {
  require 1 <= wants.size <= 2

  spec follows = (every want in wants { want.window.high >= 0 })
    and if wants.size == 2 {
      can_share(wants[1..], kinds, counts, is_mirrored)
        and can_share([wants[1], wants[0]], kinds, counts, is_mirrored)
    }

  claim if can_share(wants, kinds, counts, is_mirrored) { follows }

  prove every filled: List<Filled> {
    if serves_all(filled, wants, is_mirrored) and is_drawn(filled, kinds, counts) { follows }
  } by {
    count = slot_count(wants[0], is_mirrored)
    if wants.size == 2 {
      drawing_fewer(filled, count, filled.size, kinds, counts)
      serving_two(filled[count..], filled[..count], wants[1], wants[0], kinds, counts, is_mirrored)
    }
  }
}

// The stacks have just the plates of the setup.
spec fn stands_for(filled: [Filled], setup: Setup, want: Want, is_mirrored: Bool) -> Bool {
  serves(filled, want, is_mirrored)
    and every plate: Plate { copies_taken(filled, plate) == copies_on(setup, plate) }
}

proof fn matching(left: [Plate], right: [Plate]) {
  require loading.sides_match(left, right)
  claim every plate: Plate { copies_of(left, plate) == copies_of(right, plate) }
}

proof fn setting_up(setup: Setup, target: Target, want: Want, is_mirrored: Bool) {
  require sets_up(setup, target, is_mirrored) and want == want_of(target)
  claim any filled: List<Filled> { stands_for(filled, setup, want, is_mirrored) }

  left = setup.bar.left
  prove want.window.low <= mass_of(left) <= want.window.high <= units.max_mass
  splitting_units(left)
  slot = Slot {
    pounds: mass_in(:lb, left),
    kilos: mass_in(:kg, left),
    room: want.window.sleeve,
    copies: if is_mirrored { want.sleeves } else { 1 },
  }

  first = Filled { slot, stack: left }
  if is_mirrored {
    matching(left, setup.bar.right)
    if setup.twin is some(twin) {
      matching(left, twin.left)
      matching(twin.left, twin.right)
    }

    prove stands_for([first], setup, want, is_mirrored)
    return
  }

  // Sleeves that balance have the same pounds and the same kilograms.
  stack_facts.each_unit_balances(left, setup.bar.right)
  second = Filled { slot, stack: setup.bar.right }
  if setup.twin is some(twin) {
    stack_facts.each_unit_balances(left, twin.left)
    stack_facts.each_unit_balances(left, twin.right)
    prove stands_for(
      [first, second, Filled { slot, stack: twin.left }, Filled { slot, stack: twin.right }],
      setup,
      want,
      is_mirrored,
    )
  } else {
    prove stands_for([first, second], setup, want, is_mirrored)
  }
}

pub spec fn is_tally(counts: [Int], kinds: [Plate], lots: [Lot]) -> Bool {
  counts.size == kinds.size
    and (every plate: Plate {
      if supply_of(lots, plate) > 0 { kinds.has(plate) }
    })
    and every kind in 0..kinds.size { counts[kind] == supply_of(lots, kinds[kind]) }
}

proof fn layout_is_shared(
  layout: Layout,
  demand: Demand,
  wants: [Want],
  lots: [Lot],
  kinds: [Plate],
  counts: [Int],
  is_mirrored: Bool,
) {
  require are_wants_of(wants, demand) and is_tally(counts, kinds, lots)
  require satisfies(layout, demand, lots, is_mirrored)
  claim can_share(wants, kinds, counts, is_mirrored)

  setting_up(layout.first, demand.first, wants[0], is_mirrored)
  if layout.second is some(setup) and demand.second is some(target) {
    setting_up(setup, target, wants[1], is_mirrored)
    prove every a: List<Filled>, b: List<Filled> {
      if stands_for(a, layout.first, wants[0], is_mirrored)
          and stands_for(b, setup, wants[1], is_mirrored) {
        can_share(wants, kinds, counts, is_mirrored)
      }
    } by {
      prove every plate: Plate { copies_taken(a + b, plate) == copies_in(layout, plate) }
      serving_two(a, b, wants[0], wants[1], kinds, counts, is_mirrored)
    }
  } else {
    prove every a: List<Filled> {
      if stands_for(a, layout.first, wants[0], is_mirrored) {
        can_share(wants, kinds, counts, is_mirrored)
      }
    } by {
      prove every plate: Plate { copies_taken(a, plate) == copies_in(layout, plate) }
    }
  }
}

pub spec fn are_wants_of(wants: [Want], demand: Demand) -> Bool {
  wants.get(0) == want_of(demand.first) and match demand.second {
    some(second) => wants.size == 2 and wants[1] == want_of(second)
    none => wants.size == 1
  }
}

// Whatever layout obeys the rules, the search is asked a question that it answers.
pub proof fn layouts_are_shared(
  demand: Demand,
  wants: [Want],
  lots: [Lot],
  kinds: [Plate],
  counts: [Int],
  is_mirrored: Bool,
) {
  require are_wants_of(wants, demand) and is_tally(counts, kinds, lots)
  claim if is_satisfiable(demand, lots, is_mirrored) {
    can_share(wants, kinds, counts, is_mirrored)
  }

  prove every layout: Layout {
    if satisfies(layout, demand, lots, is_mirrored) { can_share(wants, kinds, counts, is_mirrored) }
  } by {
    layout_is_shared(layout, demand, wants, lots, kinds, counts, is_mirrored)
  }
}
