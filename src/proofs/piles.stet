// The search is compared with real stacks of plates: wherever it gives up, there are none that
// would have done.
part of piles

// A slot, and a stack for it.
pub spec data Filled { slot: Slot, stack: List<Plate> }

pub spec fn fits(stack: [Plate], slot: Slot) -> Bool {
  mass_in(:lb, stack) == slot.pounds
    and mass_in(:kg, stack) == slot.kilos
    and length_of(stack) <= slot.room
}

pub spec fn fills(filled: [Filled], slots: [Slot]) -> Bool {
  filled.size == slots.size and every at in 0..slots.size {
    filled[at].slot == slots[at] and fits(filled[at].stack, slots[at])
  }
}

pub spec fn copies_taken(filled: [Filled], plate: Plate) -> Int {
  claim result >= 0

  filled.sum(one => one.slot.copies * copies_of(one.stack, plate))
}

// The stacks take no more plates than there are.
pub spec fn is_drawn(filled: [Filled], plates: [Plate], counts: [Int]) -> Bool {
  counts.size == plates.size
    and (every plate: Plate {
      if copies_taken(filled, plate) > 0 { plates.has(plate) }
    })
    and every row in 0..plates.size { copies_taken(filled, plates[row]) <= counts[row] }
}

pub spec fn can_fill(slots: [Slot], plates: [Plate], counts: [Int]) -> Bool {
  any filled: List<Filled> { fills(filled, slots) and is_drawn(filled, plates, counts) }
}

pub spec fn Pile.can_fill(self, slots: [Slot]) -> Bool { can_fill(slots, @plates, @counts) }

// It has all of these plates.
pub spec fn Pile.is_made_of(self, kinds: [Plate], counts: [Int], most: Totals) -> Bool {
  @most == most and every filled: List<Filled> {
    if is_drawn(filled, kinds, counts) { is_drawn(filled, @plates, @counts) }
  }
}

// Any number of plates.
spec data Heap { plates: List<Plate> }

spec fn has_only(stack: [Plate], plates: [Plate], open: Int) -> Bool {
  every plate: Plate {
    if copies_of(stack, plate) > 0 {
      any row in 0..open { plates.get(row) == plate }
    }
  }
}

spec fn is_in_reach(
  stack: [Plate],
  plates: [Plate],
  counts: [Int],
  open: Int,
  most: Totals,
) -> Bool {
  counts.size == plates.size
    and has_only(stack, plates, open)
    and (every row in 0..plates.size { copies_of(stack, plates[row]) <= counts[row] })
    and max(mass_in(:lb, stack), mass_in(:kg, stack)) <= most.mass
    and length_of(stack) <= most.length
}

spec fn has_stack(table: Tables, stack: [Plate]) -> Bool {
  table.allow(mass_in(:lb, stack), mass_in(:kg, stack), length_of(stack))
}

spec fn misses_nothing(
  table: Tables,
  plates: [Plate],
  counts: [Int],
  open: Int,
  most: Totals,
) -> Bool {
  table.are_free() and every heap: Heap {
    if is_in_reach(heap.plates, plates, counts, open, most) { has_stack(table, heap.plates) }
  }
}

proof fn having_nothing(stack: [Plate], plates: [Plate]) {
  require has_only(stack, plates, 0)
  claim stack.size == 0
}

proof fn no_rows(table: Tables, plates: [Plate], counts: [Int], most: Totals) {
  require table.are_free() and table.allow(0, 0, 0)
  claim misses_nothing(table, plates, counts, 0, most)

  prove every heap: Heap {
    if is_in_reach(heap.plates, plates, counts, 0, most) { has_stack(table, heap.plates) }
  } by {
    having_nothing(heap.plates, plates)
  }
}

// What's left of a stack when the last of its rows is taken off.
proof fn taking_off_row(stack: [Plate], plates: [Plate], row: Int) {
  require 0 <= row < plates.size and has_only(stack, plates, row + 1)

  spec plate = plates[row]
  spec rest = without(stack, plate)
  spec mass = copies_of(stack, plate) * plate.weight.mass()
  claim has_only(rest, plates, row)
  claim mass_in(:lb, rest) == mass_in(:lb, stack) - if plate.weight.unit is :lb { mass } else { 0 }
  claim mass_in(:kg, rest) == mass_in(:kg, stack) - if plate.weight.unit is :kg { mass } else { 0 }
  claim length_of(rest) == length_of(stack) - copies_of(stack, plate) * plate.thickness.nanometers()
  claim length_of(rest) >= 0
  claim every other: Plate {
    copies_of(rest, other) == if other == plate { 0 } else { copies_of(stack, other) }
  }

  stack_facts.taking_off(stack, plate)
  stack_facts.taking_off_in(:lb, stack, plate)
  stack_facts.taking_off_in(:kg, stack, plate)
}

proof fn having_a_heap(
  table: Tables,
  heap: Heap,
  plates: [Plate],
  counts: [Int],
  open: Int,
  most: Totals,
) {
  require misses_nothing(table, plates, counts, open, most)
  require is_in_reach(heap.plates, plates, counts, open, most)
  claim has_stack(table, heap.plates)
}

proof fn adding_plates(
  grown: Tables,
  before: Tables,
  count: Int,
  plate: Plate,
  most: Totals,
  n: Int,
  pounds: Int,
  kilos: Int,
  room: Int,
) {
  require before.are_free() and adds_plates(grown, before, count, plate, most) and 0 <= n <= count

  spec more_pounds = pounds + if plate.weight.unit is :lb { n * plate.weight.mass() } else { 0 }
  spec more_kilos = kilos + if plate.weight.unit is :kg { n * plate.weight.mass() } else { 0 }
  spec more_room = room + n * plate.thickness.nanometers()

  require before.allow(pounds, kilos, room)
  require max(more_pounds, more_kilos) <= most.mass and more_room <= most.length

  claim grown.allow(more_pounds, more_kilos, more_room)
}

proof fn one_more_row(
  grown: Tables,
  before: Tables,
  plates: [Plate],
  counts: [Int],
  row: Int,
  most: Totals,
) {
  require 0 <= row < plates.size and counts.size == plates.size
  require misses_nothing(before, plates, counts, row, most)
  require grown.are_free() and adds_plates(grown, before, counts[row], plates[row], most)
  claim misses_nothing(grown, plates, counts, row + 1, most)

  prove every heap: Heap {
    if is_in_reach(heap.plates, plates, counts, row + 1, most) { has_stack(grown, heap.plates) }
  } by {
    taking_off_row(heap.plates, plates, row)
    rest = without(heap.plates, plates[row])
    adding_plates(
      grown,
      before,
      counts[row],
      plates[row],
      most,
      copies_of(heap.plates, plates[row]),
      mass_in(:lb, rest),
      mass_in(:kg, rest),
      length_of(rest),
    )
  }
}

spec fn mass_wanted(unit: WeightUnit, slots: [Slot]) -> Int {
  slots.sum(slot => slot.copies * slot.mass_in(unit))
}

spec fn room_in(slots: [Slot]) -> Int { slots.sum(slot => slot.copies * slot.room) }

spec fn most_in(slots: [Slot], plate: Plate) -> Int { slots.sum(slot => most_of(plate, slot)) }

proof fn fitting_few(stack: [Plate], slot: Slot, plate: Plate) {
  require fits(stack, slot)
  claim copies_of(stack, plate) <= slot.mass_in(plate.weight.unit) / plate.weight.mass()
  claim copies_of(stack, plate) * plate.thickness.nanometers() <= slot.room
  claim slot.copies * copies_of(stack, plate) <= most_of(plate, slot)

  stack_facts.taking_off(stack, plate)
  stack_facts.taking_off_in(plate.weight.unit, stack, plate)
}

spec fn repeated(stack: [Plate], times: Int) -> [Plate] {
  claim every unit: WeightUnit {
    mass_in(unit, result) == max(times, 0) * mass_in(unit, stack)
  }

  claim length_of(result) == max(times, 0) * length_of(stack)
  claim every plate: Plate {
    copies_of(result, plate) == max(times, 0) * copies_of(stack, plate)
  }

  if times <= 0 { [] } else { repeated(stack, times - 1) + stack }
}

// The plates of all the stacks together.
pub spec fn pool_of(filled: [Filled]) -> [Plate] {
  last = filled.last() else return []
  pool_of(filled[..filled.size - 1]) + repeated(last.stack, last.slot.copies)
}

pub proof fn pooling(filled: [Filled], slots: [Slot]) {
  decreases filled.size
  require fills(filled, slots)
  claim every unit: WeightUnit { mass_in(unit, pool_of(filled)) == mass_wanted(unit, slots) }
  claim length_of(pool_of(filled)) <= room_in(slots)
  claim every plate: Plate {
    copies_of(pool_of(filled), plate) == copies_taken(filled, plate)
  }

  claim every plate: Plate { copies_taken(filled, plate) <= most_in(slots, plate) }

  last = filled.last() else return
  pooling(filled[..filled.size - 1], slots[..slots.size - 1])
  prove every plate: Plate {
    last.slot.copies * copies_of(last.stack, plate) <= most_of(plate, last.slot)
  } by {
    fitting_few(last.stack, last.slot, plate)
  }
}

proof fn Pile.tables_allow_all(self, slots: [Slot], whole: Slot) {
  require whole.pounds == mass_wanted(:lb, slots) and whole.kilos == mass_wanted(:kg, slots)
  require whole.room == room_in(slots) and whole.is_within(@most)
  claim if @can_fill(slots) {
    @tables[@plates.size].allow(whole.pounds, whole.kilos, whole.room)
  }

  prove every filled: List<Filled> {
    if fills(filled, slots) and is_drawn(filled, @plates, @counts) {
      @tables[@plates.size].allow(whole.pounds, whole.kilos, whole.room)
    }
  } by {
    pooling(filled, slots)
    having_a_heap(
      @tables[@plates.size],
      Heap { plates: pool_of(filled) },
      @plates,
      @counts,
      @plates.size,
      @most,
    )
  }
}

// The mass of those plates in the first `open` rows that the slots have room for.
spec fn usable_mass(
  plates: [Plate],
  unused: [Int],
  slots: [Slot],
  unit: WeightUnit,
  open: Int,
) -> Int {
  decreases open

  if open <= 0 or open > plates.size or open > unused.size { return 0 }
  plate = plates[open - 1]
  count = min(unused[open - 1], most_in(slots, plate))
  usable_mass(plates, unused, slots, unit, open - 1)
    + if plate.weight.unit == unit { count * plate.weight.mass() } else { 0 }
}

proof fn stack_is_usable(
  stack: [Plate],
  plates: [Plate],
  unused: [Int],
  slots: [Slot],
  unit: WeightUnit,
  open: Int,
) {
  decreases open
  require 0 <= open <= plates.size and unused.size == plates.size and has_only(stack, plates, open)
  require every row in 0..open {
    copies_of(stack, plates[row]) <= min(unused[row], most_in(slots, plates[row]))
  }

  claim mass_in(unit, stack) <= usable_mass(plates, unused, slots, unit, open)

  if open == 0 { return }

  taking_off_row(stack, plates, open - 1)
  stack_is_usable(without(stack, plates[open - 1]), plates, unused, slots, unit, open - 1)
}

proof fn usable_is_enough(plates: [Plate], unused: [Int], slots: [Slot], unit: WeightUnit) {
  claim if can_fill(slots, plates, unused) {
    mass_wanted(unit, slots) <= usable_mass(plates, unused, slots, unit, plates.size)
  }

  prove every filled: List<Filled> {
    if fills(filled, slots) and is_drawn(filled, plates, unused) {
      mass_wanted(unit, slots) <= usable_mass(plates, unused, slots, unit, plates.size)
    }
  } by {
    pooling(filled, slots)
    stack_is_usable(pool_of(filled), plates, unused, slots, unit, plates.size)
  }
}

// The rest of one slot's stack, and stacks for the slots after it.
spec data Way { stack: List<Plate>, others: List<Filled> }

spec fn Pile.finishes(self, way: Way, rest: Slot, open: Int, later: [Slot], unused: [Int]) -> Bool {
  fits(way.stack, rest)
    and has_only(way.stack, @plates, open)
    and fills(way.others, later)
    and is_drawn(way.others, @plates, unused)
    and every row in 0..@plates.size {
      rest.copies * copies_of(way.stack, @plates[row]) + copies_taken(way.others, @plates[row])
        <= unused[row]
    }
}

spec fn Pile.can_finish(self, rest: Slot, open: Int, later: [Slot], unused: [Int]) -> Bool {
  any way: Way { @finishes(way, rest, open, later, unused) }
}

spec fn Pile.has_no_more_than(self, unused: [Int]) -> Bool {
  unused.size == @counts.size and every row in 0..unused.size { unused[row] <= @counts[row] }
}

spec fn Pile.is_true_to(self, search: Search, slots: [Slot]) -> Bool {
  @has_no_more_than(search.unused) and every point in search.dead_ends {
    point.0 <= slots.size and not can_fill(slots[point.0..], @plates, point.1)
  }
}

proof fn Pile.starting_a_slot(self, slots: [Slot], at: Int, unused: [Int]) {
  require 0 <= at < slots.size
  claim if can_fill(slots[at..], @plates, unused) {
    @can_finish(slots[at], @plates.size, slots[at + 1..], unused)
  }

  prove every filled: List<Filled> {
    if fills(filled, slots[at..]) and is_drawn(filled, @plates, unused) {
      @can_finish(slots[at], @plates.size, slots[at + 1..], unused)
    }
  } by {
    prove every plate: Plate {
      copies_taken(filled, plate)
        == slots[at].copies * copies_of(filled[0].stack, plate) + copies_taken(filled[1..], plate)
    }

    prove @finishes(
      Way { stack: filled[0].stack, others: filled[1..] },
      slots[at],
      @plates.size,
      slots[at + 1..],
      unused,
    )
  }
}

proof fn Pile.tables_allow(self, rest: Slot, open: Int, later: [Slot], unused: [Int]) {
  require 0 <= open <= @plates.size and rest.is_within(@most) and @has_no_more_than(unused)
  claim if @can_finish(rest, open, later, unused) {
    @tables[open].allow(rest.pounds, rest.kilos, rest.room)
  }
}

// The tables have the sums of any slot that the pile can fill.
pub spec fn Pile.has_sums(self, table: Tables) -> Bool {
  every slot: Slot {
    if slot.is_within(@most) and @can_fill([slot]) {
      table.allow(slot.pounds, slot.kilos, slot.room)
    }
  }
}

// Any way to finish takes at least `count` plates from this row, the last that's open.
spec fn Pile.takes_at_least(
  self,
  count: Int,
  rest: Slot,
  row: Int,
  later: [Slot],
  unused: [Int],
) -> Bool {
  0 <= row < @plates.size and every way: Way {
    if @finishes(way, rest, row + 1, later, unused) { copies_of(way.stack, @plates[row]) >= count }
  }
}

proof fn Pile.count_is_bounded(self, rest: Slot, row: Int, later: [Slot], unused: [Int]) {
  require 0 <= row < @plates.size and unused.size == @plates.size

  spec plate = @plates[row]
  claim every way: Way {
    if @finishes(way, rest, row + 1, later, unused) {
      copies_of(way.stack, plate)
        <= min(unused[row] / rest.copies, rest.mass_in(plate.weight.unit) / plate.weight.mass())
    }
  } by {
    fitting_few(way.stack, rest, plate)
  }
}

proof fn Pile.out_of_room(self, count: Int, rest: Slot, row: Int, later: [Slot], unused: [Int]) {
  require @takes_at_least(count, rest, row, later, unused)
  require rest.room < count * @plates[row].thickness.nanometers()
  claim every way: Way { not @finishes(way, rest, row + 1, later, unused) } by {
    if @finishes(way, rest, row + 1, later, unused) { fitting_few(way.stack, rest, @plates[row]) }
  }
}

spec fn differs_only_at(now: [Int], before: [Int], row: Int) -> Bool {
  now.size == before.size
    and every other in 0..now.size { other == row or now[other] == before[other] }
}

// If there's no way on after taking just `count` plates from the row, then it takes more.
proof fn Pile.taking(
  self,
  count: Int,
  rest: Slot,
  next: Slot,
  row: Int,
  later: [Slot],
  unused: [Int],
  left: [Int],
) {
  require @takes_at_least(count, rest, row, later, unused) and unused.size == @plates.size
  require is_after(next, rest, count, @plates[row])
  require differs_only_at(left, unused, row) and left[row] == unused[row] - count * rest.copies
  claim @can_finish(next, row, later, left) or @takes_at_least(count + 1, rest, row, later, unused)

  prove every way: Way {
    if @finishes(way, rest, row + 1, later, unused)
        and copies_of(way.stack, @plates[row]) == count {
      @can_finish(next, row, later, left)
    }
  } by {
    taking_off_row(way.stack, @plates, row)
    prove @finishes(Way { ..way, stack: without(way.stack, @plates[row]) }, next, row, later, left)
  }
}
