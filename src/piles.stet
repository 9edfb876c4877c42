// Fills several sleeves from one pile of plates, once it's been decided how many pounds and how
// many kilograms go on each.
//
// The sleeves are filled one after another, lightest plates first. What he's short of is usually a
// small plate, and trying every way to place the big ones wouldn't mend that. So the search first
// shares out only the lightest kind and lets each sleeve have all of the others, then shares out
// the two lightest, and so on.
import ./effort
import ./plan { Plate }
import ./rack { Counts }
import ./sums { Sum, Sums, length_for }
import ./units { WeightUnit }

// A stack that's wanted, with these masses in no more than `room` nanometers. On a mirrored bar,
// one slot stands for all the sleeves, and takes that many copies of its stack.
pub data Slot { pounds: Int, kilos: Int, room: Int, copies: Copies }

pub type Copies = Int where 1 <= it <= 4

pub fn Slot.mass_in(self, unit: WeightUnit) -> Int {
  if unit is :lb { @pounds } else { @kilos }
}

// The slot without the other unit's mass.
pub fn Slot.only(self, unit: WeightUnit) -> Slot {
  if unit is :lb { Slot { ..self, kilos: 0 } } else { Slot { ..self, pounds: 0 } }
}

fn Slot.after(self, count: Int, plate: Plate) -> Slot {
  mass = count * plate.weight.mass()
  room = @room - count * plate.thickness.nanometers()
  if plate.weight.unit is :lb {
    Slot { ..self, pounds: @pounds - mass, room }
  } else {
    Slot { ..self, kilos: @kilos - mass, room }
  }
}

// The most that any question will ask for, on all of its sleeves together.
pub data Totals { mass: Int, length: Int }

// The sums of one unit's plates. The table at `n` has those of the first n kinds.
type Tables = List<Frozen<Sums>>

fn tables_of(unit: WeightUnit, kinds: [Plate], counts: [Int], most: Totals) -> Tables {
  var tables: Tables = [Frozen.of(sums.no_plates())]
  for kind, plate in kinds {
    if plate.weight.unit != unit or counts[kind] == 0 {
      tables.push(tables[kind])
      continue
    }

    item = Sum { mass: plate.weight.mass(), length: plate.thickness.nanometers() }
    grown = sums.with_copies(tables[kind], counts[kind], item, most.mass, most.length)
    tables.push(Frozen.of(grown))
  }

  tables
}

pub type Pile { kinds: List<Plate>, counts: Counts, pounds: Tables, kilos: Tables }

// The search is quickest if `kinds` has the heaviest first.
pub fn Pile.new(kinds: [Plate], counts: [Int], most: Totals) -> Pile {
  Pile {
    kinds,
    counts,
    pounds: tables_of(:lb, kinds, counts, most),
    kilos: tables_of(:kg, kinds, counts, most),
  }
}

// Every mass that the plates of one unit add up to.
pub fn Pile.sums_in(self, unit: WeightUnit) -> Frozen<Sums> {
  if unit is :lb { @pounds[@kinds.size] } else { @kilos[@kinds.size] }
}

// A measure of the memory that the pile takes, and of the work that went into it.
pub fn Pile.sum_count(self) -> Int {
  var total = 0
  for kind, count in @counts {
    if count == 0 { continue }
    total += if @kinds[kind].weight.unit is :lb {
      @pounds[kind + 1].size
    } else {
      @kilos[kind + 1].size
    }
  }

  total
}

// Whether the first `open` kinds might fill the slot, if it had them all to itself.
fn Pile.may_fill(self, slot: Slot, open: Int) -> Bool {
  in_pounds = length_for(@pounds[open], slot.pounds) else return false
  in_kilos = length_for(@kilos[open], slot.kilos) else return false
  in_pounds + in_kilos <= slot.room
}

// Whether the plates might fill all the slots, if those were one long sleeve.
fn Pile.may_fill_all(self, slots: [Slot]) -> Bool {
  whole = Slot {
    pounds: slots.sum(slot => slot.copies * slot.pounds),
    kilos: slots.sum(slot => slot.copies * slot.kilos),
    room: slots.sum(slot => slot.copies * slot.room),
    copies: 1,
  }

  @may_fill(whole, @kinds.size)
}

type Search {
  // The kinds before this one aren't shared out.
  first_shared: Int,
  unused: Counts,
  // A stack for each slot. It has only the kinds that are shared out.
  stacks: List<Counts>,
  // The slots from this position on can't be filled with these plates.
  dead_ends: Set<(Int, Counts)> = Set(),
  steps: Int = 0,
}

fn Pile.fill_from(self, slots: [Slot], at: Int, edit search: Search) -> Bool {
  slot = slots.get(at) else return true
  point = (at, copy search.unused)
  if search.dead_ends.has(point) or not @may_fill(slot, @kinds.size) { return false }
  if @finish(slots, at, slot, @kinds.size, edit search) { return true }
  search.dead_ends.add(point)
  false
}

// Makes the `rest` of the slot at `at` from the first `open` kinds, and then fills the later slots.
fn Pile.finish(self, slots: [Slot], at: Int, rest: Slot, open: Int, edit search: Search) -> Bool {
  search.steps += 1
  if open <= search.first_shared or (rest.pounds == 0 and rest.kilos == 0) {
    return @fill_from(slots, at + 1, edit search)
  }

  kind = open - 1
  plate = @kinds[kind]
  unused = search.unused[kind]
  for count in 0..=min(
    unused / rest.copies,
    rest.mass_in(plate.weight.unit) / plate.weight.mass(),
  ) {
    search.steps += 1
    later = rest.after(count, plate)
    if not @may_fill(later, kind) { continue }
    search.unused[kind] = unused - count * rest.copies
    search.stacks[at][kind] = count
    if @finish(slots, at, later, kind, edit search) { return true }
  }

  search.unused[kind] = unused
  search.stacks[at][kind] = 0
  false
}

// Returns a stack for each slot, or none if there's no way to fill them all. It adds the effort of
// finding out to `spent`.
pub fn Pile.fill(self, slots: [Slot], edit spent: Int) -> List<Counts>? {
  if not @may_fill_all(slots) { return none }
  empty = List.filled(slots.size, List.filled(@kinds.size, 0))
  var stacks = copy empty
  for first_shared in reverse 0..@kinds.size {
    if @counts[first_shared] == 0 { continue }
    var search = Search { first_shared, unused: @counts, stacks: empty }
    is_filled = @fill_from(slots, 0, edit search)
    spent += effort.per_pile_search + search.steps * effort.per_pile_step
    if not is_filled { return none }
    stacks = take search.stacks
  }

  stacks
}
