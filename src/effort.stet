// What each step of a search counts for, against the limit on the search for the shopping list.
// Steps are counted and not timed, so a plan always gets the same report. The figures were fitted
// to slow plans of every kind, so that a unit takes about a nanosecond whichever steps a plan needs
// most. Changing one changes where those searches stop.

// A branch of the search for purchases, for each offer. Its questions copy and compare a count for
// every kind of plate.
pub const per_branch_offer = 110

// Asking the loader about one weight.
pub const per_question = 600

// A sum in a new rack, and a point in the search for ways to split a rack's plates.
pub const per_rack_sum = 15
pub const per_split_step = 190

// A way to make up a side of a pair or a round from pounds and kilograms.
pub const per_share = 30

// Comparing some plates with others that were enough for a pair or a round, or too few.
pub const per_bound = 4

// A sum in a new pile, asking a pile to fill some sleeves, a search for a way to, and a step of it.
pub const per_pile_sum = 15
pub const per_pile_question = 250
pub const per_pile_search = 400
pub const per_pile_step = 18

// A step of the search that deals a pile out.
pub const per_deal_step = 60

// A sum in a table of prices, each time that a batch of plates is merged into it.
pub const per_merged_price = 5

// Looking at a sum in such a table.
pub const per_read_price = 1

// The effort for finding the best purchases, and then for finding good ones if that wasn't enough.
pub data Limit { search: Size, fallback: Size }

// Three to five seconds, so that any search that needs under three can finish, and about one more.
pub const usual_limit = Limit { search: 3_800_000_000, fallback: 1_000_000_000 }

// A search took all the effort that it was allowed, which says nothing about whether the plates
// would do.
pub data GaveUp {}

// The length of a search's first turn at sharing plates out, which is about a millisecond. That's
// enough for most questions. Each turn after it is longer by a factor.
pub const first_turn = 1_000_000
pub const turn_growth = 3

// A search of a pile gets this part of a turn, so that it leaves time for others.
const fills_per_turn = 10

// What a search may spend before it gives up: `per_fill` on each search of a pile, and in all as
// much as takes the sharer to the `cutoff`.
pub data Turn { per_fill: Int, cutoff: Int? }

// A turn for a sharer that has `spent` so far. It has a cutoff only if another search is waiting.
pub fn Turn.new(length: Int, spent: Int, has_rival: Bool) -> Turn {
  Turn { per_fill: length / fills_per_turn, cutoff: if has_rival { spent + length } else { none } }
}

pub fn Turn.check(self, spent: Int) {
  if @cutoff is some(most) and spent > most { fail GaveUp {} }
}
