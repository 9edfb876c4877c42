// A second way to load a round, which is quick where the first is slow: when the sleeves are nearly
// full, and both bars want the same few big plates. It loads each bar by itself. If the two then
// take more of some kind than there are, one of them has to make do with fewer, so it tries both.
part of sharing

// The most plates that one bar of a round may have, and a way to load it from those.
type Portion { want: Want, counts: Counts, stacks: Stacks }

// Returns none if the bar or pair can't be loaded from these plates.
fn Sharer.portion(edit self, want: Want, counts: [Int], turn: Turn) -> Portion? {
  claim @is_like(old self)
  claim if succeeds and result is none { not can_share([want], @kinds, counts, @is_mirrored) }
  claim if succeeds and result is some(found) { found.want == want and found.counts == counts }

  if want.sleeves != 2 {
    return Portion { want, counts, stacks: try @find_together(counts, [want], turn) }
  }

  turn.check(@spent)
  proof bar_is_a_loading(want, @kinds, counts, @is_mirrored)
  before = @loader.spent
  found = @loader.find(counts, want.window)
  @spent += @loader.spent - before
  sides = try found
  Portion { want, counts, stacks: [sides.left, sides.right] }
}

// Returns stacks for both bars that take no more than `counts` between them.
fn Sharer.divide(edit self, counts: [Int], first: Portion, second: Portion, turn: Turn) -> Stacks? {
  spec division = Division {
    first: first.want,
    first_most: first.counts,
    second: second.want,
    second_most: second.counts,
    kinds: old @kinds,
    counts,
    is_mirrored: old @is_mirrored,
  }

  claim @is_like(old self)
  claim if succeeds and result is none { not division.can_be_done() }

  on_first = total_of(first.stacks, counts.size)
  on_second = total_of(second.stacks, counts.size)

  // The heaviest kinds matter most, and come first.
  kind = first_over(added(on_first, on_second), counts)
    else return (copy first.stacks) + (copy second.stacks)

  // Either the first bar has no more than this many, or the second has fewer than the rest. It's
  // halfway between what the first took and what the second left, so both have to change.
  most = (on_first[kind] + counts[kind] - on_second[kind]) / 2
  for_first = with_count(first.counts, kind, most)
  for_second = with_count(second.counts, kind, counts[kind] - most - 1)
  proof division.goes_one_way(kind, most, for_first, for_second)
  if @portion(first.want, for_first, turn) is some(smaller)
      and @divide(counts, smaller, second, turn) is some(stacks) {
    return stacks
  }

  smaller = try @portion(second.want, for_second, turn)
  @divide(counts, first, smaller, turn)
}

// Searches a round's bars apart.
fn Sharer.find_apart(edit self, counts: [Int], first: Want, second: Want, turn: Turn) -> Stacks? {
  claim @is_like(old self)
  claim if succeeds and result is none {
    not can_share([first, second], @kinds, counts, @is_mirrored)
  }

  // Most rounds that can't be loaded wouldn't fit even if all their sleeves were one.
  whole = Want { window: whole_of([first, second]), sleeves: 1 }
  proof sleeves_as_one(first, second, whole, @kinds, counts, @is_mirrored)
  proof round_has_two_bars(first, second, @kinds, counts, @is_mirrored)
  if @find_together(counts, [whole], turn) is none { return none }
  first_alone = try @portion(first, counts, turn)
  second_alone = try @portion(second, counts, turn)
  @divide(counts, first_alone, second_alone, turn)
}
