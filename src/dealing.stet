// A second way to fill the slots, which is quick where the first is slow: when they're nearly full.
// It deals out one kind of plate at a time, to all the slots. What's left of them then has to fit
// the remaining kinds, even as one long sleeve. So a pile for this search has the densest kinds
// last, where they're dealt first, and wasting room on a sleeve soon shows.
part of piles

type Deal {
  max_steps: Int,
  // These slots can't be filled from this many rows.
  dead_ends: Set<(Size, List<Slot>)> = Set(),
  steps: Int = 0,
}

// Whether the first `open` rows might fill the slot, if it had them all to itself.
fn Pile.may_hold(self, slot: Slot, open: Size) -> Bool {
  require slot.is_within(@most)
  claim if @can_hold(slot, open) { result }

  @tables[open].may_fill(slot)
}

// Fills the slots from the first `open` rows.
fn Pile.deal_rows(self, slots: [Slot], open: Size, edit deal: Deal) -> List<Counts>? {
  proved require open <= @plates.size and @is_true_deal(deal)
  claim @is_true_deal(deal)
  claim if succeeds and result is none { not @can_deal(slots, open) }

  if open == 0 { return List.filled(slots.size, List.filled(@kind_count, 0)) }
  point = (open, copy slots)
  if deal.dead_ends.has(point) { return none }
  proof @starting_a_row(slots, open - 1)
  found = @deal_row([], slots, open - 1, @counts[open - 1], edit deal)
  if found is none { deal.dead_ends.add(point) }
  found
}

// Deals up to `unused` plates of one row to the `waiting` slots, and then the earlier rows to all.
// The stacks for the slots that are `served` already come first.
fn Pile.deal_row(
  self,
  served: [Slot],
  waiting: [Slot],
  row: Size,
  unused: Int,
  edit deal: Deal,
) -> List<Counts>? {
  proved require row < @plates.size and @is_true_deal(deal)
  claim @is_true_deal(deal)
  claim if succeeds and result is none { not @can_deal_row(served, waiting, row, unused) }

  slot = waiting.first() else return @deal_rows(served, row, edit deal)
  plate = @plates[row]
  most = min(unused, slot.room_for(plate)) / slot.copies
  proof @hand_is_bounded(most, served, waiting, row, unused)
  for count in reverse 0..most + 1 {
    // Each larger count has been ruled out.
    invariant @is_true_deal(deal) and @deals_fewer(count, served, waiting, row, unused)

    if deal.steps > deal.max_steps { fail GaveUp {} }
    deal.steps += 1
    rest = slot.after(count, plate)
    proof @dealing(count, rest, served, waiting, row, unused)
    if not @may_hold(rest, row) { continue }

    // The slots are kept in order, so that a dead end is known whichever sleeve has which plates.
    at = served.partition_point(other => other < rest)
    next = served[..at] + [rest] + served[at..]
    whole = merged(next)
    left = unused - count * slot.copies
    proof @serving(rest, at, next, whole, served, waiting[1..], row, left)
    if not @may_hold(whole, row) { continue }
    var stacks = @deal_row(next, waiting[1..], row, left, edit deal) else continue
    var stack = stacks.remove(at)
    stack[@kinds[row]] = count
    stacks.insert(served.size, stack)
    return stacks
  }

  none
}

// Answers the same question as `fill`.
pub fn Pile.deal(self, slots: [Slot], max_effort: Int, edit spent: Int) -> List<Counts>? {
  claim if succeeds and result is none { not @can_fill(slots) }

  proof @filling_is_dealing(slots)
  proof @each_is_held(slots, @plates.size)
  if not slots.all(slot => @may_hold(slot, @plates.size)) { return none }
  var deal = Deal { max_steps: max_effort / effort.per_deal_step }
  found = @deal_rows(slots, @plates.size, edit deal) catch GaveUp(e) {
    spent += max_effort
    fail e
  }

  spent += effort.per_pile_search + deal.steps * effort.per_deal_step
  found
}
