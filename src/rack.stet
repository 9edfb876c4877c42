// Works out, for one set of plates, which masses can go on both sides at once, and in how little
// sleeve.
import ./counts { Counts }
import ./effort
import ./loading { copies_of, length_of, mass_of, sides_match }
import ./plan { Plate }
import ./stacks
import ./sums { Sum, Sums, adds_copies, covers, is_free_table, length_for }
import ./units { Mass }

part proofs/rack

// The most that any question will ask for on one side. A mirrored bar has the same plates on both.
// The limit on a Mass is what lets the loader balance each unit by itself.
pub data Scope { mass: Mass, sleeve: Int, is_mirrored: Bool }

pub data Lengths { left: Int = 0, right: Int = 0 }

pub data Sides { left: Counts, right: Counts, lengths: Lengths }

pub fn Sides.are_within(self, counts: [Int]) -> Bool {
  every kind in 0..counts.size { @left[kind] + @right[kind] <= counts[kind] }
}

// Which of the ways to put a mass on each side to look for.
pub type Wanted =
  // The first few, which are quick to find, and favor heavy plates.
  | up_to(Few)
  // Enough that any other way is at least as long, on both sides, as one of them. Lopsided ways
  // are kept, since other plates may be lopsided the other way.
  | thinnest

pub type Few = Int where it >= 1

// `found` can stand in for a way that takes these lengths.
pub spec fn serves(found: [Sides], wanted: Wanted, lengths: Lengths) -> Bool {
  if wanted is :up_to(_) { return found.size > 0 }
  any sides in found {
    sides.lengths.left <= lengths.left and sides.lengths.right <= lengths.right
  }
}

type Row { kind: Int, mass: Int, thickness: Int, count: Int }
  where mass > 0, thickness > 0, count > 0

// Some masses that are still to be made, and the length that each sleeve has left for them.
spec data Task { left: Int, right: Int, left_room: Int, right_room: Int }

spec fn Task.after(self, row: Row, on_left: Int, on_right: Int) -> Task {
  Task {
    left: @left - on_left * row.mass,
    right: @right - on_right * row.mass,
    left_room: @left_room - on_left * row.thickness,
    right_room: @right_room - on_right * row.thickness,
  }
}

spec fn may_place(row: Row, on_left: Int, on_right: Int, scope: Scope) -> Bool {
  on_left >= 0
    and on_right >= 0
    and on_left + on_right <= row.count
    and if scope.is_mirrored { on_left == on_right }
}

// What the search has to find out, said the slow way: can the rows from `at` on do the task?
spec fn can_do(rows: [Row], at: Int, task: Task, scope: Scope) -> Bool {
  decreases rows.size - at
  claim if result {
    task.left >= 0 and task.right >= 0 and task.left_room >= 0 and task.right_room >= 0
  }

  row = rows.get(at)
    else return task.left == 0 and task.right == 0 and task.left_room >= 0 and task.right_room >= 0
  any on_left in 0..=row.count, on_right in 0..=row.count {
    may_place(row, on_left, on_right, scope)
      and can_do(rows, at + 1, task.after(row, on_left, on_right), scope)
  }
}

spec fn is_in_scope(task: Task, scope: Scope) -> Bool {
  max(task.left, task.right) <= scope.mass and max(task.left_room, task.right_room) <= scope.sleeve
}

// The rows can put `mass` on each side, in no more than these lengths.
spec fn can_split(rows: [Row], scope: Scope, mass: Int, room: Lengths) -> Bool {
  task = Task { left: mass, right: mass, left_room: room.left, right_room: room.right }
  is_in_scope(task, scope) and can_do(rows, 0, task, scope)
}

spec fn answers(found: [Sides], rows: [Row], scope: Scope, mass: Int, wanted: Wanted) -> Bool {
  every room: Lengths {
    if can_split(rows, scope, mass, room) { serves(found, wanted, room) }
  }
}

// The table has each side's mass, and the two together, for every task that rows[at..] can do.
spec fn misses_nothing(table: [Sum], rows: [Row], at: Int, scope: Scope) -> Bool {
  is_free_table(table) and every task: Task {
    if is_in_scope(task, scope) and can_do(rows, at, task, scope) {
      covers(table, task.left, task.left_room)
        and covers(table, task.right, task.right_room)
        and covers(table, task.left + task.right, task.left_room + task.right_room)
    }
  }
}

pub type Rack {
  kind_count: Size,
  scope: Scope,
  rows: List<Row>,
  // sums_from[i] has the sums of rows[i..], lightest first, up to what both sides hold together.
  sums_from: List<Sums>,
  // Every mass that can go on both sides is here, though not all of these can. The two sides need
  // at least its length between them.
  pub readonly side_sums: Frozen<Sums>,
  known_splits: Map<(Int, Wanted), Frozen<List<Sides>>> = Map(),
}
  claim @sums_from.size == @rows.size + 1
  claim every at, table in @sums_from { misses_nothing(table, @rows, at, @scope) }
  claim is_free_table(@side_sums)
  claim every mass: Int, room: Lengths {
    if can_split(@rows, @scope, mass, room) { covers(@side_sums, mass, room.left + room.right) }
  }
  claim every question, found in @known_splits {
    answers(found, @rows, @scope, question.0, question.1)
  }

// How many plates of one kind the two sides could hold between them.
pub fn Scope.room_for(self, plate: Plate) -> Int {
  2 * min(@mass / plate.weight.mass(), @sleeve / plate.thickness.nanometers())
}

fn rows_of(kinds: [Plate], counts: [Int], scope: Scope) -> List<Row> {
  claim are_rows_for(result, kinds, counts, scope)

  var rows = List<Row>()
  for kind, plate in kinds {
    usable = min(counts[kind], scope.room_for(plate))
    count = if scope.is_mirrored { usable - usable % 2 } else { usable }
    if count == 0 { continue }
    rows.push(Row {
      kind,
      mass: plate.weight.mass(),
      thickness: plate.thickness.nanometers(),
      count,
    })
  }

  rows
}

fn tables_of(rows: [Row], scope: Scope) -> List<Sums> {
  claim result.size == rows.size + 1
  claim every at, table in result { misses_nothing(table, rows, at, scope) }

  var sums_from = List.filled(rows.size + 1, sums.no_plates())
  for i, row in reverse rows {
    invariant every at in i..=rows.size { misses_nothing(sums_from[at], rows, at, scope) }

    item = Sum { mass: row.mass, length: row.thickness }
    sums_from[i] =
      sums.with_copies(sums_from[i + 1], row.count, item, 2 * scope.mass, 2 * scope.sleeve)
    proof one_more_row(sums_from[i], sums_from[i + 1], rows, i, item, scope)
  }

  sums_from
}

fn side_sums_of(table: [Sum], sleeve: Int) -> Sums {
  proved require is_free_table(table)
  claim is_free_table(result)
  claim every side in table, both in table {
    if side.length <= sleeve and both.mass == 2 * side.mass {
      covers(result, side.mass, both.length)
    }
  }

  table.filter_map(side => {
    if side.length > sleeve { return none }
    Sum { mass: side.mass, length: try length_for(table, 2 * side.mass) }
  })
}

// The search is quickest if `kinds` has the heaviest first.
pub fn Rack.new(kinds: [Plate], counts: [Int], scope: Scope) -> Rack {
  claim result.is_made_of(kinds, counts, scope)

  rows = rows_of(kinds, counts, scope)
  sums_from = tables_of(rows, scope)
  side_sums = side_sums_of(sums_from[0], scope.sleeve)
  Rack { kind_count: kinds.size, scope, rows, sums_from, side_sums: Frozen.of(side_sums) }
}

fn Lengths.is_within(self, other: Lengths) -> Bool { @left <= other.left and @right <= other.right }

// A point in the search: the rows before `row` are decided, and these masses are still to be made.
type Remainder { row: Int, left: Int, right: Int }

type Search {
  wanted: Wanted,
  trial: Sides,
  found: List<Sides> = [],
  // Coming back to one of these, with as much of both sleeves used, would find nothing new.
  exhausted: Map<Remainder, List<Lengths>> = Map(),
  // Setting the search up counts as one.
  steps: Int = 1,
}

fn Search.is_done(self) -> Bool { @wanted is :up_to(count) and @found.size >= count }

fn Search.has_use_for(self, lengths: Lengths) -> Bool {
  @wanted is :up_to(_) or not @found.any(other => other.lengths.is_within(lengths))
}

fn Search.keep_trial(edit self, lengths: Lengths) {
  claim loses_nothing(self, old self)
  claim serves(@found, @wanted, lengths)

  if @wanted is :thinnest { @found.retain(other => not lengths.is_within(other.lengths)) }
  @found.push(Sides { ..@trial, lengths })
}

fn Rack.explore(self, rest: Remainder, used: Lengths, edit search: Search) {
  proved require min(used.left, used.right) >= 0 and @remembers_truly(search)
  claim loses_nothing(search, old search) and @remembers_truly(search)
  claim @is_settled(rest, used, search.found, search.wanted)

  if rest.left == 0 and rest.right == 0 { return search.keep_trial(used) }
  if search.exhausted.get(rest) is some(earlier)
      and earlier.any(lengths => lengths.is_within(used)) {
    prove every lengths in earlier {
      if lengths.is_within(used) { @is_settled(rest, used, search.found, search.wanted) }
    } by {
      @longer_is_settled(rest, lengths, used, search.found, search.wanted)
    }

    return
  }

  search.steps += 1
  found_before = search.found.size
  @place_row(rest, used, edit search)
  if search.wanted is :thinnest or search.found.size == found_before {
    search.exhausted.get_or_insert(rest, []).push(used)
  }
}

// Tries each number of this row's plates on each side.
fn Rack.place_row(self, rest: Remainder, used: Lengths, edit search: Search) {
  proved require min(used.left, used.right) >= 0 and @remembers_truly(search)
  claim loses_nothing(search, old search) and @remembers_truly(search)
  claim @is_settled(rest, used, search.found, search.wanted)

  row = @rows[rest.row]
  later = @sums_from[rest.row + 1]
  for on_left in reverse 0..=min(row.count, rest.left / row.mass) {
    invariant every a: Int, b: Int {
      if a > on_left { @has_tried(rest, used, a, b, search.found, search.wanted) }
    }

    left = rest.left - on_left * row.mass
    left_to_come = length_for(later, left) else continue
    for on_right in reverse 0..=min(row.count - on_left, rest.right / row.mass) {
      invariant loses_nothing(search, old search) and @remembers_truly(search)
      invariant every a: Int, b: Int {
        if a > on_left or (a == on_left and b > on_right) {
          @has_tried(rest, used, a, b, search.found, search.wanted)
        }
      }

      if @scope.is_mirrored and on_right != on_left { continue }
      right = rest.right - on_right * row.mass
      right_to_come = length_for(later, right) else continue
      now = Lengths {
        left: used.left + on_left * row.thickness,
        right: used.right + on_right * row.thickness,
      }

      at_best = Lengths { left: now.left + left_to_come, right: now.right + right_to_come }
      if max(at_best.left, at_best.right) > @scope.sleeve { continue }
      if not search.has_use_for(at_best) { continue }
      both_to_come = length_for(later, left + right) else continue
      if now.left + now.right + both_to_come > 2 * @scope.sleeve { continue }

      search.trial.left[row.kind] = on_left
      search.trial.right[row.kind] = on_right
      @explore(Remainder { row: rest.row + 1, left, right }, now, edit search)
      if search.is_done() { return }
    }
  }

  search.trial.left[row.kind] = 0
  search.trial.right[row.kind] = 0
}

pub spec fn Rack.can_make(self, mass: Int, room: Lengths) -> Bool {
  can_split(@rows, @scope, mass, room)
}

pub spec fn Rack.is_made_of(self, kinds: [Plate], counts: [Int], scope: Scope) -> Bool {
  @scope == scope and are_rows_for(@rows, kinds, counts, scope)
}

// The racks differ only in the answers that they remember.
pub spec fn Rack.has_plates_of(self, other: Rack) -> Bool {
  @rows == other.rows and @scope == other.scope and @side_sums == other.side_sums
}

// Two stacks that need no more plates than there are, and that match if they have to.
pub spec fn are_drawn_from(
  left: [Plate],
  right: [Plate],
  kinds: [Plate],
  counts: [Int],
  is_mirrored: Bool,
) -> Bool {
  counts.size == kinds.size
    and (if is_mirrored { sides_match(left, right) })
    and every plate in left + right {
      any kind in 0..kinds.size {
        kinds[kind] == plate and copies_of(left, plate) + copies_of(right, plate) <= counts[kind]
      }
    }
}

// Returns ways to put `mass` on each side, and adds the effort of finding them to `spent`.
pub fn Rack.splits(edit self, mass: Int, wanted: Wanted, edit spent: Int) -> Frozen<List<Sides>> {
  claim @has_plates_of(old self)
  claim every room: Lengths {
    if @can_make(mass, room) { serves(result, wanted, room) }
  }

  if @known_splits.get((mass, wanted)) is some(known) { return known }

  empty = List.filled(@kind_count, 0)
  var search = Search { wanted, trial: Sides { left: empty, right: empty, lengths: Lengths {} } }
  if length_for(@side_sums, mass) is not none {
    @explore(Remainder { row: 0, left: mass, right: mass }, Lengths {}, edit search)
  }

  spent += search.steps * effort.per_split_step
  found = Frozen.of(search.found)
  @known_splits[(mass, wanted)] = found
  found
}

// A measure of the memory that the rack takes.
pub fn Rack.sum_count(self) -> Int { @sums_from.sum(row_sums => row_sums.size) }
