part of rack

proof fn one_more_row(table: [Sum], later: [Sum], rows: [Row], at: Int, item: Sum, scope: Scope) {
  require 0 <= at < rows.size and item.mass == rows[at].mass and item.length == rows[at].thickness
  require is_free_table(table) and misses_nothing(later, rows, at + 1, scope)
  require every n in 0..=rows[at].count {
    adds_copies(table, later, n, item, 2 * scope.mass, 2 * scope.sleeve)
  }

  claim misses_nothing(table, rows, at, scope)

  row = rows[at]
  prove every task: Task, on_left: Int, on_right: Int {
    if is_in_scope(task, scope)
        and may_place(row, on_left, on_right, scope)
        and can_do(rows, at + 1, task.after(row, on_left, on_right), scope) {
      covers(table, task.left, task.left_room)
        and covers(table, task.right, task.right_room)
        and covers(table, task.left + task.right, task.left_room + task.right_room)
    }
  } by {
    prove is_in_scope(task.after(row, on_left, on_right), scope)
    prove adds_copies(table, later, on_left, item, 2 * scope.mass, 2 * scope.sleeve)
    prove adds_copies(table, later, on_right, item, 2 * scope.mass, 2 * scope.sleeve)
    prove adds_copies(table, later, on_left + on_right, item, 2 * scope.mass, 2 * scope.sleeve)
  }
}
