part of rack

proof fn one_more_row(table: [Sum], later: [Sum], rows: [Row], at: Int, item: Sum, scope: Scope) {
  require 0 <= at < rows.size and item.mass == rows[at].mass and item.length == rows[at].thickness
  require is_free_table(table) and misses_nothing(later, rows, at + 1, scope)
  require every n in 0..=rows[at].count {
    adds_copies(table, later, n, item, 2 * scope.mass, 2 * scope.sleeve)
  }

  claim misses_nothing(table, rows, at, scope)

  row = rows[at]
  prove every task: Task, on_left: Int, on_right: Int {
    if is_in_scope(task, scope)
        and may_place(row, on_left, on_right, scope)
        and can_do(rows, at + 1, task.after(row, on_left, on_right), scope) {
      covers(table, task.left, task.left_room)
        and covers(table, task.right, task.right_room)
        and covers(table, task.left + task.right, task.left_room + task.right_room)
    }
  } by {
    prove is_in_scope(task.after(row, on_left, on_right), scope)
    prove adds_copies(table, later, on_left, item, 2 * scope.mass, 2 * scope.sleeve)
    prove adds_copies(table, later, on_right, item, 2 * scope.mass, 2 * scope.sleeve)
    prove adds_copies(table, later, on_left + on_right, item, 2 * scope.mass, 2 * scope.sleeve)
  }
}

// The task that's left at a point in the search, if the sides are to come to no more than `goal`.
spec fn task_at(rest: Remainder, used: Lengths, goal: Lengths) -> Task {
  Task {
    left: rest.left,
    right: rest.right,
    left_room: goal.left - used.left,
    right_room: goal.right - used.right,
  }
}

spec fn is_asked(rest: Remainder, goal: Lengths, scope: Scope) -> Bool {
  max(rest.left, rest.right) <= scope.mass and max(goal.left, goal.right) <= scope.sleeve
}

// Going on from this point could add nothing to what's been found.
spec fn Rack.is_settled(
  self,
  rest: Remainder,
  used: Lengths,
  found: [Sides],
  wanted: Wanted,
) -> Bool {
  every goal: Lengths {
    if is_asked(rest, goal, @scope) and can_do(@rows, rest.row, task_at(rest, used, goal), @scope) {
      serves(found, wanted, goal)
    }
  }
}

// The same, for one choice of how many of the next row's plates go on each side.
spec fn Rack.has_tried(
  self,
  rest: Remainder,
  used: Lengths,
  on_left: Int,
  on_right: Int,
  found: [Sides],
  wanted: Wanted,
) -> Bool {
  row = @rows.get(rest.row) else return true
  every goal: Lengths {
    if is_asked(rest, goal, @scope)
        and may_place(row, on_left, on_right, @scope)
        and can_do(
          @rows,
          rest.row + 1,
          task_at(rest, used, goal).after(row, on_left, on_right),
          @scope,
        ) {
      serves(found, wanted, goal)
    }
  }
}

spec fn Rack.remembers_truly(self, search: Search) -> Bool {
  every rest, earlier in search.exhausted {
    every used in earlier { @is_settled(rest, used, search.found, search.wanted) }
  }
}

spec fn loses_nothing(now: Search, before: Search) -> Bool {
  now.wanted == before.wanted and every goal: Lengths {
    if serves(before.found, before.wanted, goal) { serves(now.found, now.wanted, goal) }
  }
}

proof fn more_room_helps(rows: [Row], at: Int, task: Task, roomier: Task, scope: Scope) {
  decreases rows.size - at
  require roomier.left == task.left and roomier.right == task.right
  require roomier.left_room >= task.left_room and roomier.right_room >= task.right_room
  claim if can_do(rows, at, task, scope) { can_do(rows, at, roomier, scope) }

  row = rows.get(at) else return
  prove every a: Int, b: Int {
    if can_do(rows, at + 1, task.after(row, a, b), scope) {
      can_do(rows, at + 1, roomier.after(row, a, b), scope)
    }
  } by {
    more_room_helps(rows, at + 1, task.after(row, a, b), roomier.after(row, a, b), scope)
  }
}

proof fn Rack.longer_is_settled(
  self,
  rest: Remainder,
  shorter: Lengths,
  used: Lengths,
  found: [Sides],
  wanted: Wanted,
) {
  require shorter.left <= used.left and shorter.right <= used.right
  require @is_settled(rest, shorter, found, wanted)
  claim @is_settled(rest, used, found, wanted)

  prove every goal: Lengths {
    if can_do(@rows, rest.row, task_at(rest, used, goal), @scope) {
      can_do(@rows, rest.row, task_at(rest, shorter, goal), @scope)
    }
  } by {
    more_room_helps(
      @rows,
      rest.row,
      task_at(rest, used, goal),
      task_at(rest, shorter, goal),
      @scope,
    )
  }
}
