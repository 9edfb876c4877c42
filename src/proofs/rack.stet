part of rack

proof fn one_more_row(table: [Sum], later: [Sum], rows: [Row], at: Int, item: Sum, scope: Scope) {
  require 0 <= at < rows.size and item.mass == rows[at].mass and item.length == rows[at].thickness
  require is_free_table(table) and misses_nothing(later, rows, at + 1, scope)
  require every n in 0..=rows[at].count {
    adds_copies(table, later, n, item, 2 * scope.mass, 2 * scope.sleeve)
  }

  claim misses_nothing(table, rows, at, scope)

  row = rows[at]
  prove every task: Task, on_left: Int, on_right: Int {
    if is_in_scope(task, scope)
        and may_place(row, on_left, on_right, scope)
        and can_do(rows, at + 1, task.after(row, on_left, on_right), scope) {
      covers(table, task.left, task.left_room)
        and covers(table, task.right, task.right_room)
        and covers(table, task.left + task.right, task.left_room + task.right_room)
    }
  } by {
    prove adds_copies(table, later, on_left + on_right, item, 2 * scope.mass, 2 * scope.sleeve)
  }
}

// The task that's left at a point in the search, if the sides are to come to no more than `goal`.
spec fn task_at(rest: Remainder, used: Lengths, goal: Lengths) -> Task {
  Task {
    left: rest.left,
    right: rest.right,
    left_room: goal.left - used.left,
    right_room: goal.right - used.right,
  }
}

spec fn is_asked(rest: Remainder, goal: Lengths, scope: Scope) -> Bool {
  max(rest.left, rest.right) <= scope.mass and max(goal.left, goal.right) <= scope.sleeve
}

// Going on from this point could add nothing to what's been found.
spec fn Rack.is_settled(
  self,
  rest: Remainder,
  used: Lengths,
  found: [Sides],
  wanted: Wanted,
) -> Bool {
  every goal: Lengths {
    if is_asked(rest, goal, @scope) and can_do(@rows, rest.row, task_at(rest, used, goal), @scope) {
      serves(found, wanted, goal)
    }
  }
}

// The same, for one choice of how many of the next row's plates go on each side.
spec fn Rack.has_tried(
  self,
  rest: Remainder,
  used: Lengths,
  on_left: Int,
  on_right: Int,
  found: [Sides],
  wanted: Wanted,
) -> Bool {
  row = @rows.get(rest.row) else return true
  every goal: Lengths {
    if is_asked(rest, goal, @scope)
        and may_place(row, on_left, on_right, @scope)
        and can_do(
          @rows,
          rest.row + 1,
          task_at(rest, used, goal).after(row, on_left, on_right),
          @scope,
        ) {
      serves(found, wanted, goal)
    }
  }
}

spec fn Rack.remembers_truly(self, search: Search) -> Bool {
  every rest, earlier in search.exhausted {
    every used in earlier { @is_settled(rest, used, search.found, search.wanted) }
  }
}

spec fn loses_nothing(now: Search, before: Search) -> Bool {
  now.wanted == before.wanted and every goal: Lengths {
    if serves(before.found, before.wanted, goal) { serves(now.found, now.wanted, goal) }
  }
}

proof fn more_room_helps(rows: [Row], at: Int, task: Task, roomier: Task, scope: Scope) {
  decreases rows.size - at
  require roomier.left == task.left and roomier.right == task.right
  require roomier.left_room >= task.left_room and roomier.right_room >= task.right_room
  claim if can_do(rows, at, task, scope) { can_do(rows, at, roomier, scope) }

  row = rows.get(at) else return
  prove every a: Int, b: Int {
    if can_do(rows, at + 1, task.after(row, a, b), scope) {
      can_do(rows, at + 1, roomier.after(row, a, b), scope)
    }
  } by {
    more_room_helps(rows, at + 1, task.after(row, a, b), roomier.after(row, a, b), scope)
  }
}

proof fn Rack.longer_is_settled(
  self,
  rest: Remainder,
  shorter: Lengths,
  used: Lengths,
  found: [Sides],
  wanted: Wanted,
) {
  require shorter.left <= used.left and shorter.right <= used.right
  require @is_settled(rest, shorter, found, wanted)
  claim @is_settled(rest, used, found, wanted)

  prove every goal: Lengths {
    if can_do(@rows, rest.row, task_at(rest, used, goal), @scope) {
      can_do(@rows, rest.row, task_at(rest, shorter, goal), @scope)
    }
  } by {
    more_room_helps(
      @rows,
      rest.row,
      task_at(rest, used, goal),
      task_at(rest, shorter, goal),
      @scope,
    )
  }
}

spec fn is_row_of(row: Row, kinds: [Plate], plate: Plate) -> Bool {
  kinds.get(row.kind) == plate
    and row.mass == plate.weight.mass()
    and row.thickness == plate.thickness.nanometers()
}

// There's a row with as many of this kind as the bar could use, unless that's none.
spec fn has_row(rows: [Row], kinds: [Plate], kind: Int, count: Int, scope: Scope) -> Bool {
  plate = kinds.get(kind) else return false
  room = 2 * min(scope.mass / plate.weight.mass(), scope.sleeve / plate.thickness.nanometers())
  usable = min(count, room)
  if usable <= if scope.is_mirrored { 1 } else { 0 } { return true }
  any row in rows {
    is_row_of(row, kinds, plate)
      and row.count >= usable - if scope.is_mirrored { usable % 2 } else { 0 }
  }
}

spec fn are_rows_for(rows: [Row], kinds: [Plate], counts: [Int], scope: Scope) -> Bool {
  counts.size >= kinds.size
    and every kind in 0..kinds.size { has_row(rows, kinds, kind, counts[kind], scope) }
}

spec fn is_in_rows(rows: [Row], at: Int, kinds: [Plate], plate: Plate, count: Int) -> Bool {
  at >= 0 and any i in at..rows.size { is_row_of(rows[i], kinds, plate) and count <= rows[i].count }
}

spec fn task_of(left: [Plate], right: [Plate]) -> Task {
  Task {
    left: mass_of(left),
    right: mass_of(right),
    left_room: length_of(left),
    right_room: length_of(right),
  }
}

proof fn rows_do_stacks(
  rows: [Row],
  at: Int,
  kinds: [Plate],
  left: [Plate],
  right: [Plate],
  scope: Scope,
) {
  decreases rows.size - at
  require at >= 0 and if scope.is_mirrored { sides_match(left, right) }
  require every plate in left + right {
    is_in_rows(rows, at, kinds, plate, copies_of(left, plate) + copies_of(right, plate))
  }

  claim can_do(rows, at, task_of(left, right), scope)

  row = rows.get(at) else {
    prove (left + right).size == 0 by {
      if (left + right).size > 0 { prove (left + right).has((left + right)[0]) }
    }

    return
  }

  if kinds.get(row.kind) is some(plate)
      and is_row_of(row, kinds, plate)
      and copies_of(left, plate) + copies_of(right, plate) <= row.count {
    stacks.taking_off(left, plate)
    stacks.taking_off(right, plate)
    rows_do_stacks(
      rows,
      at + 1,
      kinds,
      stacks.without(left, plate),
      stacks.without(right, plate),
      scope,
    )
    prove may_place(row, copies_of(left, plate), copies_of(right, plate), scope)
  } else {
    rows_do_stacks(rows, at + 1, kinds, left, right, scope)
  }
}

// A rack can do whatever two real stacks of its plates can.
pub proof fn Rack.makes_stacks(
  self,
  kinds: [Plate],
  counts: [Int],
  scope: Scope,
  left: [Plate],
  right: [Plate],
  room: Lengths,
) {
  require @is_made_of(kinds, counts, scope)
  require are_drawn_from(left, right, kinds, counts, scope.is_mirrored)
  require mass_of(left) == mass_of(right) and mass_of(left) <= scope.mass
  require room.left == length_of(left) and room.right == length_of(right)
  require max(room.left, room.right) <= scope.sleeve
  claim @can_make(mass_of(left), room)

  prove every plate in left + right {
    is_in_rows(@rows, 0, kinds, plate, copies_of(left, plate) + copies_of(right, plate))
  } by {
    stacks.taking_off(left, plate)
    stacks.taking_off(right, plate)
    prove max(copies_of(left, plate), copies_of(right, plate)) <= scope.mass / plate.weight.mass()
    prove max(copies_of(left, plate), copies_of(right, plate))
      <= scope.sleeve / plate.thickness.nanometers()
    prove copies_of(left, plate) + copies_of(right, plate) > 0
  }

  rows_do_stacks(@rows, 0, kinds, left, right, scope)
}
