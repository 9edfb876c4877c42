// Fills several sleeves from one pile of plates, once it's been decided how many pounds and how
// many kilograms go on each.
//
// The sleeves are filled one after another. What he's short of is usually a few small plates, and
// trying every way to place the others wouldn't mend that. So the search first shares out only the
// scarcest kind and lets each sleeve have all of the others, then shares out the two scarcest, and
// so on.
import ./counts { Counts }
import ./effort { GaveUp }
import ./loading { copies_of, length_of }
import ./plan { Plate }
import ./slots { Slot, Totals, is_after, most_of }
import ./stacks as stack_facts { mass_in, without }
import ./tables { Tables, adds_plates }
import ./units { WeightUnit }

part dealing, proofs/dealing, proofs/piles

// The table at `n` has the sums of the first n rows.
fn tables_of(plates: [Plate], counts: [Int], most: Totals) -> List<Tables> {
  proved require counts.size == plates.size
  claim result.size == plates.size + 1
  claim every open, table in result { misses_nothing(table, plates, counts, open, most) }

  var tables: List<Tables> = [Tables.of_no_plates()]
  proof no_rows(tables[0], plates, counts, most)
  for row, plate in plates {
    grown = tables[row].with_copies(counts[row], plate, most)
    proof one_more_row(grown, tables[row], plates, counts, row, most)
    tables.push(grown)
  }

  tables
}

// Which rows of a pile are last. The scarcest are those that weigh the least all together.
pub type Last = scarcest | densest

fn rank_of(plate: Plate, count: Int, last: Last) -> i128 {
  mass = i128(plate.weight.mass())
  if last is :scarcest { -mass * count } else { mass / plate.thickness.nanometers() }
}

// It has a row for each kind of plate that there are any of.
pub type Pile {
  plates: List<Plate>,
  counts: List<Int>,
  // Each row's position among the `kind_count` kinds that the pile was made from.
  kinds: List<Int>,
  kind_count: Size,
  most: Totals,
  tables: List<Tables>,
}
  claim @counts.size == @plates.size and @tables.size == @plates.size + 1
  claim every open, table in @tables { misses_nothing(table, @plates, @counts, open, @most) }

pub fn Pile.new(kinds: [Plate], counts: [Int], most: Totals, last: Last = :scarcest) -> Pile {
  claim result.is_made_of(kinds, counts, most)

  rows = List
    .filled_by(kinds.size, kind => kind)
    .filter(kind => counts[kind] > 0)
    .sorted_by(kind => rank_of(kinds[kind], counts[kind], last))
  plates = rows.map(kind => kinds[kind])
  held = rows.map(kind => counts[kind])
  Pile {
    tables: tables_of(plates, held, most),
    plates,
    counts: held,
    kinds: rows,
    kind_count: kinds.size,
    most,
  }
}

// Every mass that the plates of each unit add up to.
pub fn Pile.sums(self) -> Tables {
  claim result.are_free() and @has_sums(result)

  @tables[@plates.size]
}

// A measure of the memory that the pile takes, and of the work that went into it.
pub fn Pile.sum_count(self) -> Int {
  var total = 0
  for row, plate in @plates {
    table = @tables[row + 1]
    total += if plate.weight.unit is :lb { table.pounds.size } else { table.kilos.size }
  }

  total
}

// All the slots as one long sleeve.
fn merged(slots: [Slot]) -> Slot {
  claim result.pounds == mass_wanted(:lb, slots) and result.kilos == mass_wanted(:kg, slots)
  claim result.room == room_in(slots)

  Slot {
    pounds: slots.sum(slot => slot.copies * slot.mass_in(:lb)),
    kilos: slots.sum(slot => slot.copies * slot.mass_in(:kg)),
    room: slots.sum(slot => slot.copies * slot.room),
    copies: 1,
  }
}

// Whether the plates weigh enough in this unit, leaving out those that no slot has room for.
fn weighs_enough(plates: [Plate], unused: [Int], slots: [Slot], unit: WeightUnit) -> Bool {
  proved require unused.size == plates.size
  claim if can_fill(slots, plates, unused) { result }

  proof usable_is_enough(plates, unused, slots, unit)
  var missing = slots.sum(slot => slot.copies * slot.mass_in(unit))
  for row, plate in plates {
    invariant missing == mass_wanted(unit, slots) - usable_mass(plates, unused, slots, unit, row)

    if missing <= 0 { return true }
    if plate.weight.unit != unit { continue }
    missing -= min(unused[row], slots.sum(slot => slot.room_for(plate))) * plate.weight.mass()
  }

  missing <= 0
}

type Search {
  // The rows before this one aren't shared out.
  first_shared: Size,
  // How many plates are left in each row.
  unused: List<Int>,
  // A stack for each slot. It has only the plates that are shared out.
  stacks: List<Counts>,
  // The slots from this position on can't be filled with these plates.
  dead_ends: Set<(Size, List<Int>)> = Set(),
  steps: Int = 0,
  max_steps: Int,
}

fn Pile.fill_from(self, slots: [Slot], at: Size, edit search: Search) -> Bool {
  proved require at <= slots.size and @is_true_to(search, slots)
  proved require every slot in slots { slot.is_within(@most) }
  claim if succeeds and not result {
    search.unused == old search.unused
      and @is_true_to(search, slots)
      and not can_fill(slots[at..], @plates, old search.unused)
  }

  slot = slots.get(at) else return true
  point = (at, copy search.unused)
  if search.dead_ends.has(point) { return false }
  proof @starting_a_slot(slots, at, search.unused)
  proof @tables_allow(slot, @plates.size, slots[at + 1..], search.unused)
  if not @tables[@plates.size].may_fill(slot)
      or not weighs_enough(@plates, search.unused, slots[at..], :lb)
      or not weighs_enough(@plates, search.unused, slots[at..], :kg) {
    return false
  }

  if @finish(slots, at, slot, @plates.size, edit search) { return true }
  search.dead_ends.add(point)
  false
}

// Makes the `rest` of the slot at `at` from the first `open` rows, and then fills the later slots.
fn Pile.finish(self, slots: [Slot], at: Size, rest: Slot, open: Size, edit search: Search) -> Bool {
  proved require at < slots.size and open <= @plates.size and @is_true_to(search, slots)
  proved require rest.is_within(@most) and every slot in slots { slot.is_within(@most) }
  claim if succeeds and not result {
    search.unused == old search.unused
      and @is_true_to(search, slots)
      and not @can_finish(rest, open, slots[at + 1..], old search.unused)
  }

  if search.steps > search.max_steps { fail GaveUp {} }
  search.steps += 1
  spec start = search.unused
  if open <= search.first_shared or (rest.pounds == 0 and rest.kilos == 0) {
    return @fill_from(slots, at + 1, edit search)
  }

  row = open - 1
  plate = @plates[row]
  unused = search.unused[row]
  most = min(unused / rest.copies, rest.mass_in(plate.weight.unit) / plate.weight.mass())
  proof @count_is_bounded(rest, row, slots[at + 1..], start)
  for count in 0..most + 1 {
    // Each smaller count has been ruled out.
    invariant @takes_at_least(count, rest, row, slots[at + 1..], start)

    // The other rows are as they were.
    invariant @is_true_to(search, slots) and differs_only_at(search.unused, start, row)

    search.steps += 1
    later = rest.after(count, plate)
    if later.room < 0 {
      proof @out_of_room(count, rest, row, slots[at + 1..], start)
      break
    }

    search.unused[row] = unused - count * rest.copies
    proof @taking(count, rest, later, row, slots[at + 1..], start, search.unused)
    proof @tables_allow(later, row, slots[at + 1..], search.unused)
    if not @tables[row].may_fill(later) { continue }
    search.stacks[at][@kinds[row]] = count
    if @finish(slots, at, later, row, edit search) { return true }
  }

  search.unused[row] = unused
  search.stacks[at][@kinds[row]] = 0
  false
}

// Returns a stack for each slot, or none if there's no way to fill them all. It adds the effort of
// finding out to `spent`, and gives up if that passes `max_effort`.
pub fn Pile.fill(self, slots: [Slot], max_effort: Int, edit spent: Int) -> List<Counts>? {
  require merged(slots).is_within(@most) and slots.all(slot => slot.is_within(@most))
  claim if succeeds and result is none { not @can_fill(slots) }

  whole = merged(slots)
  proof @tables_allow_all(slots, whole)
  if not @tables[@plates.size].may_fill(whole) { return none }
  empty = List.filled(slots.size, List.filled(@kind_count, 0))
  var stacks = copy empty
  cutoff = spent + max_effort
  for first_shared in reverse 0..@plates.size {
    max_steps = (cutoff - spent) / effort.per_pile_step
    var search = Search { first_shared, unused: @counts, stacks: empty, max_steps }
    outcome: Bool? = @fill_from(slots, 0, edit search) catch _ { none }
    spent += effort.per_pile_search + search.steps * effort.per_pile_step
    is_filled = outcome else fail GaveUp {}
    if not is_filled { return none }
    stacks = take search.stacks
  }

  stacks
}
