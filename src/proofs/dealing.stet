part of piles

spec fn Pile.have_only(self, filled: [Filled], open: Int) -> Bool {
  every one in filled { has_only(one.stack, @plates, open) }
}

spec fn Pile.are_dealt(self, filled: [Filled], slots: [Slot], open: Int) -> Bool {
  fills(filled, slots) and is_drawn(filled, @plates, @counts) and @have_only(filled, open)
}

spec fn Pile.can_deal(self, slots: [Slot], open: Int) -> Bool {
  any filled: List<Filled> { @are_dealt(filled, slots, open) }
}

spec fn Pile.is_true_deal(self, deal: Deal) -> Bool {
  every point in deal.dead_ends { not @can_deal(point.1, point.0) }
}

// Stacks for the slots that have had their plates from a row, and for those that are waiting.
spec data Hands { served: List<Filled>, waiting: List<Filled> }

spec fn Pile.finish_row(
  self,
  hands: Hands,
  served: [Slot],
  waiting: [Slot],
  row: Int,
  unused: Int,
) -> Bool {
  0 <= row < @plates.size
    and fills(hands.served, served)
    and @have_only(hands.served, row)
    and fills(hands.waiting, waiting)
    and @have_only(hands.waiting, row + 1)
    and is_drawn(hands.served + hands.waiting, @plates, @counts)
    and copies_taken(hands.waiting, @plates[row]) <= unused
}

spec fn Pile.can_deal_row(self, served: [Slot], waiting: [Slot], row: Int, unused: Int) -> Bool {
  any hands: Hands { @finish_row(hands, served, waiting, row, unused) }
}

spec fn Pile.holds(self, stack: [Plate], slot: Slot, open: Int) -> Bool {
  fits(stack, slot)
    and has_only(stack, @plates, open)
    and every row in 0..@plates.size { copies_of(stack, @plates[row]) <= @counts[row] }
}

spec fn Pile.can_hold(self, slot: Slot, open: Int) -> Bool {
  any heap: Heap { @holds(heap.plates, slot, open) }
}

proof fn taking_one(filled: [Filled], at: Int) {
  require 0 <= at < filled.size
  claim every plate: Plate {
    copies_of(filled[at].stack, plate) <= copies_taken(filled, plate)
  }
}

proof fn Pile.filling_is_dealing(self, slots: [Slot]) {
  claim if @can_fill(slots) { @can_deal(slots, @plates.size) }

  prove every filled: List<Filled> {
    if fills(filled, slots) and is_drawn(filled, @plates, @counts) {
      @are_dealt(filled, slots, @plates.size)
    }
  } by {
    prove every at in 0..filled.size { has_only(filled[at].stack, @plates, @plates.size) }
  }
}

proof fn Pile.each_is_held(self, slots: [Slot], open: Int) {
  claim if @can_deal(slots, open) {
    every slot in slots { @can_hold(slot, open) }
  }

  prove every filled: List<Filled>, at: Int {
    if 0 <= at < slots.size and @are_dealt(filled, slots, open) { @can_hold(slots[at], open) }
  } by {
    taking_one(filled, at)
  }
}

proof fn Pile.pool_has_only(self, filled: [Filled], open: Int) {
  decreases filled.size
  require @have_only(filled, open)
  claim has_only(pool_of(filled), @plates, open)

  if filled.size > 0 { @pool_has_only(filled[..filled.size - 1], open) }
}

// Slots that can be dealt would fit as one long sleeve.
proof fn Pile.whole_is_held(self, slots: [Slot], whole: Slot, open: Int) {
  require whole.pounds == mass_wanted(:lb, slots) and whole.kilos == mass_wanted(:kg, slots)
  require whole.room == room_in(slots)
  claim if @can_deal(slots, open) { @can_hold(whole, open) }

  prove every filled: List<Filled> {
    if @are_dealt(filled, slots, open) { @can_hold(whole, open) }
  } by {
    pooling(filled, slots)
    @pool_has_only(filled, open)
  }
}

proof fn Pile.starting_a_row(self, slots: [Slot], row: Int) {
  require 0 <= row < @plates.size
  claim if @can_deal(slots, row + 1) { @can_deal_row([], slots, row, @counts[row]) }

  prove every filled: List<Filled> {
    if @are_dealt(filled, slots, row + 1) {
      @finish_row(Hands { served: [], waiting: filled }, [], slots, row, @counts[row])
    }
  }
}

proof fn Pile.served_are_dealt(self, served: [Slot], waiting: [Slot], row: Int, unused: Int) {
  require served.size <= Size.max_items()
  claim if @can_deal_row(served, waiting, row, unused) { @can_deal(served, row) }

  prove every hands: Hands {
    if @finish_row(hands, served, waiting, row, unused) { @can_deal(served, row) }
  } by {
    prove every plate: Plate {
      copies_taken(hands.served, plate) <= copies_taken(hands.served + hands.waiting, plate)
    }
  }
}

// Any way to finish gives the first slot that's waiting fewer than `count` plates from the row.
spec fn Pile.deals_fewer(
  self,
  count: Int,
  served: [Slot],
  waiting: [Slot],
  row: Int,
  unused: Int,
) -> Bool {
  waiting.size > 0 and every hands: Hands {
    if @finish_row(hands, served, waiting, row, unused) {
      copies_of(hands.waiting[0].stack, @plates[row]) < count
    }
  }
}

proof fn Pile.hand_is_bounded(
  self,
  most: Int,
  served: [Slot],
  waiting: [Slot],
  row: Int,
  unused: Int,
) {
  require waiting.size > 0 and 0 <= row < @plates.size
  require most == min(unused, most_of(@plates[row], waiting[0])) / waiting[0].copies
  claim @deals_fewer(most + 1, served, waiting, row, unused)

  prove every hands: Hands {
    if @finish_row(hands, served, waiting, row, unused) {
      copies_of(hands.waiting[0].stack, @plates[row]) <= most
    }
  } by {
    fitting_few(hands.waiting[0].stack, waiting[0], @plates[row])
    prove waiting[0].copies * copies_of(hands.waiting[0].stack, @plates[row]) <= unused
  }
}

// The same, with one more slot served, whose stack is kept apart.
spec fn Pile.finish_with(
  self,
  hands: Hands,
  one: Filled,
  served: [Slot],
  waiting: [Slot],
  row: Int,
  unused: Int,
) -> Bool {
  @finish_row(hands, served, waiting, row, unused)
    and fits(one.stack, one.slot)
    and has_only(one.stack, @plates, row)
    and is_drawn([one] + hands.served + hands.waiting, @plates, @counts)
}

spec fn Pile.can_serve(
  self,
  rest: Slot,
  served: [Slot],
  waiting: [Slot],
  row: Int,
  unused: Int,
) -> Bool {
  any hands: Hands, one: Filled {
    one.slot == rest and @finish_with(hands, one, served, waiting, row, unused)
  }
}

// If there's no way on after dealing just `count` plates to a slot, then it gets fewer.
proof fn Pile.dealing(
  self,
  count: Int,
  rest: Slot,
  served: [Slot],
  waiting: [Slot],
  row: Int,
  unused: Int,
) {
  require 0 <= row < @plates.size and @deals_fewer(count + 1, served, waiting, row, unused)
  require is_after(rest, waiting[0], count, @plates[row])

  spec goes_on = @can_hold(rest, row)
    and @can_serve(rest, served, waiting[1..], row, unused - count * rest.copies)
  claim goes_on or @deals_fewer(count, served, waiting, row, unused)

  prove every hands: Hands {
    if @finish_row(hands, served, waiting, row, unused)
        and copies_of(hands.waiting[0].stack, @plates[row]) == count {
      goes_on
    }
  } by {
    taking_off_row(hands.waiting[0].stack, @plates, row)
    one = Filled { slot: rest, stack: without(hands.waiting[0].stack, @plates[row]) }
    later = Hands { served: hands.served, waiting: hands.waiting[1..] }
    prove every plate: Plate {
      copies_taken(hands.waiting, plate)
        == rest.copies * copies_of(hands.waiting[0].stack, plate)
          + copies_taken(later.waiting, plate)
    }

    prove every plate: Plate {
      copies_taken([one] + later.served + later.waiting, plate)
        <= copies_taken(hands.served + hands.waiting, plate)
    }

    prove @finish_with(later, one, served, waiting[1..], row, unused - count * rest.copies)
    taking_one([one] + later.served + later.waiting, 0)
    prove @holds(Heap { plates: one.stack }.plates, rest, row)
  }
}

// It doesn't matter where a slot goes among those that are served.
proof fn Pile.serving(
  self,
  rest: Slot,
  at: Int,
  next: [Slot],
  whole: Slot,
  served: [Slot],
  waiting: [Slot],
  row: Int,
  unused: Int,
) {
  require 0 <= at <= served.size and next == served[..at] + [rest] + served[at..]
  require whole.pounds == mass_wanted(:lb, next) and whole.kilos == mass_wanted(:kg, next)
  require whole.room == room_in(next) and next.size <= Size.max_items()
  claim if @can_serve(rest, served, waiting, row, unused) {
    @can_deal_row(next, waiting, row, unused) and @can_hold(whole, row)
  }

  @served_are_dealt(next, waiting, row, unused)
  @whole_is_held(next, whole, row)
  prove every hands: Hands, one: Filled {
    if one.slot == rest and @finish_with(hands, one, served, waiting, row, unused) {
      @can_deal_row(next, waiting, row, unused)
    }
  } by {
    more = Hands { ..hands, served: hands.served[..at] + [one] + hands.served[at..] }
    prove every plate: Plate {
      copies_taken(more.served + more.waiting, plate)
        == copies_taken([one] + hands.served + hands.waiting, plate)
    }

    prove @finish_row(more, next, waiting, row, unused)
  }
}
