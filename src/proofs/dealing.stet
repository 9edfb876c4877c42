part of piles

spec fn Pile.have_only(self, filled: [Filled], open: Int) -> Bool {
  every one in filled { has_only(one.stack, @plates, open) }
}

spec fn Pile.are_dealt(self, filled: [Filled], slots: [Slot], open: Int) -> Bool {
  fills(filled, slots) and is_drawn(filled, @plates, @counts) and @have_only(filled, open)
}

spec fn Pile.can_deal(self, slots: [Slot], open: Int) -> Bool {
  any filled: List<Filled> { @are_dealt(filled, slots, open) }
}

spec fn Pile.is_true_deal(self, deal: Deal) -> Bool {
  every point in deal.dead_ends { not @can_deal(point.1, point.0) }
}

// Stacks for the slots that have had their plates from a row, and for those that are waiting.
spec data Hands { served: List<Filled>, waiting: List<Filled> }

spec fn Pile.finish_row(
  self,
  hands: Hands,
  served: [Slot],
  waiting: [Slot],
  row: Int,
  unused: Int,
) -> Bool {
  0 <= row < @plates.size
    and fills(hands.served, served)
    and @have_only(hands.served, row)
    and fills(hands.waiting, waiting)
    and @have_only(hands.waiting, row + 1)
    and is_drawn(hands.served + hands.waiting, @plates, @counts)
    and copies_taken(hands.waiting, @plates[row]) <= unused
}

spec fn Pile.can_deal_row(self, served: [Slot], waiting: [Slot], row: Int, unused: Int) -> Bool {
  any hands: Hands { @finish_row(hands, served, waiting, row, unused) }
}
