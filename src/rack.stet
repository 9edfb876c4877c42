// Solves the bounded sums for one set of plates: which masses can go on both sides at once, and
// in how little sleeve.
import ./plan { Plate }

// A number for each kind of plate, in the order of the list of kinds that a search was given.
pub type Counts = List<Int>

// The most that any question will ask for on one side. A mirrored bar has the same plates on both.
pub data Scope { mass: Int, sleeve: Int, is_mirrored: Bool }

// A mass that some of the plates add up to, and the length of the thinnest stack that does.
pub data Sum { mass: Int, length: Int }

pub data Lengths { left: Int = 0, right: Int = 0 }

pub data Sides { left: Counts, right: Counts, lengths: Lengths }

type Row { kind: Int, mass: Int, thickness: Int, count: Int }

pub type Rack {
  kind_count: Size,
  scope: Scope,
  rows: List<Row>,
  // sums_from[i] has the sums of rows[i..], lightest first, up to what both sides hold together.
  sums_from: List<List<Sum>>,
  // Every mass that can go on both sides is here, though not all of these can.
  pub readonly side_sums: List<Sum>,
  known_splits: Map<Int, Frozen<List<Sides>>> = Map(),
}

fn thinnest(sums: [Sum], mass: Int) -> Int? {
  found = try sums.get(sums.partition_point(sum => sum.mass < mass))
  if found.mass == mass { found.length } else { none }
}

// Returns the sums that can be made with or without `batch`, up to `limit`.
fn with_batch(sums: [Sum], batch: Sum, limit: Sum) -> List<Sum> {
  var merged = List<Sum>(), next = 0
  for base in sums {
    var added = Sum { mass: base.mass + batch.mass, length: base.length + batch.length }
    if added.mass > limit.mass { break }
    if added.length > limit.length { continue }
    while sums.get(next) is some(plain) and plain.mass <= added.mass {
      if plain.mass < added.mass {
        merged.push(plain)
      } else {
        added.length = min(added.length, plain.length)
      }

      next += 1
    }

    merged.push(added)
  }

  merged.extend(sums[next..])
  merged
}

// Batches of 1, 2, 4 … plates and then the rest can make up any count.
fn with_row(take sums: List<Sum>, row: Row, limit: Sum) -> List<Sum> {
  var grown = sums, unused = row.count, size = 1
  while unused > 0 {
    grown = with_batch(grown, Sum { mass: size * row.mass, length: size * row.thickness }, limit)
    unused -= size
    size = min(2 * size, unused)
  }

  grown
}

// How many plates of one kind the two sides could hold between them.
pub fn Scope.room_for(self, plate: Plate) -> Int {
  2 * min(@mass / plate.weight.mass(), @sleeve / plate.thickness.nanometers())
}

// The search is quickest if `kinds` has the heaviest first.
pub fn Rack.new(kinds: [Plate], counts: [Int], scope: Scope) -> Rack {
  var rows = List<Row>()
  for kind, plate in kinds {
    usable = min(counts[kind], scope.room_for(plate))
    count = if scope.is_mirrored { usable - usable % 2 } else { usable }
    if count == 0 { continue }
    rows.push(Row {
      kind,
      mass: plate.weight.mass(),
      thickness: plate.thickness.nanometers(),
      count,
    })
  }

  both_sides = Sum { mass: 2 * scope.mass, length: 2 * scope.sleeve }
  var sums_from = List<List<Sum>>.filled(rows.size + 1, [Sum { mass: 0, length: 0 }])
  for i, row in reverse rows { sums_from[i] = with_row(sums_from[i + 1], row, both_sides) }

  side_sums = sums_from[0].filter(sum => {
    sum.length <= scope.sleeve and thinnest(sums_from[0], 2 * sum.mass) is not none
  })

  Rack { kind_count: kinds.size, scope, rows, sums_from, side_sums }
}

fn Lengths.is_within(self, other: Lengths) -> Bool { @left <= other.left and @right <= other.right }

// A point in the search: the rows before `row` are decided, and these masses are still to be made.
type Remainder { row: Int, left: Int, right: Int }

type Search {
  trial: Sides,
  found: List<Sides> = [],
  visited: Map<Remainder, List<Lengths>> = Map(),
}

fn Rack.explore(self, rest: Remainder, used: Lengths, edit search: Search) {
  if rest.left == 0 and rest.right == 0 {
    search.found.retain(other => not used.is_within(other.lengths))
    search.found.push(Sides { ..search.trial, lengths: used })
    return
  }

  edit earlier = search.visited.get_or_insert(rest, [])
  if earlier.any(lengths => lengths.is_within(used)) { return }
  earlier.push(used)

  row = @rows[rest.row]
  later = @sums_from[rest.row + 1]
  for on_left in reverse 0..=min(row.count, rest.left / row.mass) {
    left = rest.left - on_left * row.mass
    left_to_come = thinnest(later, left) else continue
    for on_right in reverse 0..=min(row.count - on_left, rest.right / row.mass) {
      if @scope.is_mirrored and on_right != on_left { continue }
      right = rest.right - on_right * row.mass
      right_to_come = thinnest(later, right) else continue
      now = Lengths {
        left: used.left + on_left * row.thickness,
        right: used.right + on_right * row.thickness,
      }

      at_best = Lengths { left: now.left + left_to_come, right: now.right + right_to_come }
      if max(at_best.left, at_best.right) > @scope.sleeve { continue }
      if search.found.any(other => other.lengths.is_within(at_best)) { continue }
      if thinnest(later, left + right) is none { continue }

      search.trial.left[row.kind] = on_left
      search.trial.right[row.kind] = on_right
      @explore(Remainder { row: rest.row + 1, left, right }, now, edit search)
    }
  }

  search.trial.left[row.kind] = 0
  search.trial.right[row.kind] = 0
}

// Returns ways to put `mass` on each side. Any other way is at least as long, on both sides, as
// one of these. Lopsided ways are kept, since other plates may be lopsided the other way.
pub fn Rack.splits(edit self, mass: Int) -> Frozen<List<Sides>> {
  if not @known_splits.has(mass) {
    empty = List.filled(@kind_count, 0)
    var search = Search { trial: Sides { left: empty, right: empty, lengths: Lengths {} } }
    if thinnest(@side_sums, mass) is not none {
      @explore(Remainder { row: 0, left: mass, right: mass }, Lengths {}, edit search)
    }

    @known_splits[mass] = Frozen.of(search.found)
  }

  @known_splits.get(mass) else panic("the splits were just stored")
}

// A measure of the memory that the rack takes.
pub fn Rack.sum_count(self) -> Int { @sums_from.sum(sums => sums.size) }
