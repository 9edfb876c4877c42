// Fills several sleeves from one pile of plates, once it's been decided how many pounds and how
// many kilograms go on each.
//
// The sleeves are filled one after another. What he's short of is usually a few small plates, and
// trying every way to place the others wouldn't mend that. So the search first shares out only the
// scarcest kind and lets each sleeve have all of the others, then shares out the two scarcest, and
// so on.
import ./effort
import ./plan { Plate }
import ./rack { Counts }
import ./sums { Sum, Sums, length_for }
import ./units { WeightUnit }

// A stack that's wanted, with these masses in no more than `room` nanometers. On a mirrored bar,
// one slot stands for all the sleeves, and takes that many copies of its stack.
pub data Slot { pounds: Int, kilos: Int, room: Int, copies: Copies }

pub type Copies = Int where 1 <= it <= 4

pub fn Slot.mass_in(self, unit: WeightUnit) -> Int {
  if unit is :lb { @pounds } else { @kilos }
}

// The slot without the other unit's mass.
pub fn Slot.only(self, unit: WeightUnit) -> Slot {
  if unit is :lb { Slot { ..self, kilos: 0 } } else { Slot { ..self, pounds: 0 } }
}

fn Slot.after(self, count: Int, plate: Plate) -> Slot {
  mass = count * plate.weight.mass()
  room = @room - count * plate.thickness.nanometers()
  if plate.weight.unit is :lb {
    Slot { ..self, pounds: @pounds - mass, room }
  } else {
    Slot { ..self, kilos: @kilos - mass, room }
  }
}

// How many plates of one kind the slot could take.
fn Slot.room_for(self, plate: Plate) -> Int {
  @copies
    * min(@mass_in(plate.weight.unit) / plate.weight.mass(), @room / plate.thickness.nanometers())
}

// The most that any question will ask for, on all of its sleeves together.
pub data Totals { mass: Int, length: Int }

// The plates of one kind. `kind` is its position in the list that the pile was made from.
type Row { kind: Int, plate: Plate, count: Int }

// The sums that some plates make, in each unit.
type Tables { pounds: Frozen<Sums>, kilos: Frozen<Sums> }

fn Tables.with_row(self, row: Row, most: Totals) -> Tables {
  item = Sum { mass: row.plate.weight.mass(), length: row.plate.thickness.nanometers() }
  if row.plate.weight.unit is :lb {
    Tables {
      ..self,
      pounds: Frozen.of(sums.with_copies(@pounds, row.count, item, most.mass, most.length)),
    }
  } else {
    Tables {
      ..self,
      kilos: Frozen.of(sums.with_copies(@kilos, row.count, item, most.mass, most.length)),
    }
  }
}

fn Tables.sums_in(self, unit: WeightUnit) -> Frozen<Sums> {
  if unit is :lb { @pounds } else { @kilos }
}

// Whether the plates might fill the slot, if it had them all to itself.
fn Tables.may_fill(self, slot: Slot) -> Bool {
  in_pounds = length_for(@pounds, slot.pounds) else return false
  in_kilos = length_for(@kilos, slot.kilos) else return false
  in_pounds + in_kilos <= slot.room
}

pub type Pile {
  kind_count: Size,
  most: Totals,
  // The scarcest are last: those that weigh the least all together.
  rows: List<Row>,
  // tables[n] has the sums of rows[..n].
  tables: List<Tables>,
}

pub fn Pile.new(kinds: [Plate], counts: [Int], most: Totals) -> Pile {
  rows = List
    .filled_by(kinds.size, kind => Row { kind, plate: kinds[kind], count: counts[kind] })
    .filter(row => row.count > 0)
    .sorted_by(row => -i128(row.count) * row.plate.weight.mass())
  empty = Frozen.of(sums.no_plates())
  var tables: List<Tables> = [Tables { pounds: empty, kilos: empty }]
  for at, row in rows { tables.push(tables[at].with_row(row, most)) }
  Pile { kind_count: kinds.size, most, rows, tables }
}

// Every mass that the plates of one unit add up to.
pub fn Pile.sums_in(self, unit: WeightUnit) -> Frozen<Sums> { @tables[@rows.size].sums_in(unit) }

// A measure of the memory that the pile takes, and of the work that went into it.
pub fn Pile.sum_count(self) -> Int {
  var total = 0
  for at, row in @rows { total += @tables[at + 1].sums_in(row.plate.weight.unit).size }
  total
}

// All the slots as one long sleeve.
fn merged(slots: [Slot]) -> Slot {
  Slot {
    pounds: slots.sum(slot => slot.copies * slot.pounds),
    kilos: slots.sum(slot => slot.copies * slot.kilos),
    room: slots.sum(slot => slot.copies * slot.room),
    copies: 1,
  }
}

fn Slot.is_within(self, most: Totals) -> Bool {
  max(@pounds, @kilos) <= most.mass and @room <= most.length
}

// Whether the plates weigh enough in this unit, leaving out those that no slot has room for.
fn Pile.weighs_enough(self, unused: [Int], slots: [Slot], unit: WeightUnit) -> Bool {
  var missing = slots.sum(slot => slot.copies * slot.mass_in(unit))
  for at, row in @rows {
    if missing <= 0 { break }
    if row.plate.weight.unit != unit { continue }
    missing -= min(unused[at], slots.sum(slot => slot.room_for(row.plate)))
      * row.plate.weight.mass()
  }

  missing <= 0
}

type Search {
  // The rows before this one aren't shared out.
  first_shared: Int,
  // How many plates are left in each row.
  unused: List<Int>,
  // A stack for each slot. It has only the plates that are shared out.
  stacks: List<Counts>,
  // The slots from this position on can't be filled with these plates.
  dead_ends: Set<(Int, List<Int>)> = Set(),
  steps: Int = 0,
}

fn Pile.fill_from(self, slots: [Slot], at: Int, edit search: Search) -> Bool {
  slot = slots.get(at) else return true
  point = (at, copy search.unused)
  if search.dead_ends.has(point) or not @tables[@rows.size].may_fill(slot) { return false }
  if not WeightUnit.all.all(unit => @weighs_enough(search.unused, slots[at..], unit)) {
    return false
  }

  if @finish(slots, at, slot, @rows.size, edit search) { return true }
  search.dead_ends.add(point)
  false
}

// Makes the `rest` of the slot at `at` from the first `open` rows, and then fills the later slots.
fn Pile.finish(self, slots: [Slot], at: Int, rest: Slot, open: Int, edit search: Search) -> Bool {
  search.steps += 1
  if open <= search.first_shared or (rest.pounds == 0 and rest.kilos == 0) {
    return @fill_from(slots, at + 1, edit search)
  }

  next = open - 1
  Row { kind, plate, .. } = @rows[next]
  unused = search.unused[next]
  most = min(unused / rest.copies, rest.mass_in(plate.weight.unit) / plate.weight.mass())
  for count in 0..=most {
    search.steps += 1
    later = rest.after(count, plate)
    if later.room < 0 { break }
    if not @tables[next].may_fill(later) { continue }
    search.unused[next] = unused - count * rest.copies
    search.stacks[at][kind] = count
    if @finish(slots, at, later, next, edit search) { return true }
  }

  search.unused[next] = unused
  search.stacks[at][kind] = 0
  false
}

// Returns a stack for each slot, or none if there's no way to fill them all. It adds the effort of
// finding out to `spent`.
pub fn Pile.fill(self, slots: [Slot], edit spent: Int) -> List<Counts>? {
  require merged(slots).is_within(@most) and slots.all(slot => slot.is_within(@most))

  if not @tables[@rows.size].may_fill(merged(slots)) { return none }
  empty = List.filled(slots.size, List.filled(@kind_count, 0))
  var stacks = copy empty
  for first_shared in reverse 0..@rows.size {
    var search = Search { first_shared, unused: @rows.map(row => row.count), stacks: empty }
    is_filled = @fill_from(slots, 0, edit search)
    spent += effort.per_pile_search + search.steps * effort.per_pile_step
    if not is_filled { return none }
    stacks = take search.stacks
  }

  stacks
}
