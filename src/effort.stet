// What the searches count, and what stops each of them. Steps are counted and not timed, so a plan
// always gets the same report. Changing a figure here changes where some searches stop, and so what
// they find.
//
//   The search for                   Stops at
//   the list and the cheaper rows    the `search` of `usual_limit`, or with --exact only at its end
//   good ones, if that stopped       its `fallback`, of which each row may take half of what's left
//   a list without a spare           `for_ties`
//   the row over budget              `over_budget`, or `late_over_budget` after the fallback
//   the extra plates for a gap       `for_gap`
//   a way to load a pair or a round  the end of each `Turn`, and then it gets a longer one
//   a way to load one bar            nothing

// EFFORT
// The loader, the sharer and the price floor each keep the effort that they've `spent`, and a shop
// adds those to its own. The figures were fitted to slow plans, so that for most of them a unit
// takes about a nanosecond.

// A branch of the search for purchases, for each offer. Its questions copy and compare a count for
// every kind of plate.
pub const per_branch_offer = 110

// Asking the loader about one weight.
pub const per_question = 600

// A sum in a new rack, and a point in the search for ways to split a rack's plates.
pub const per_rack_sum = 15
pub const per_split_step = 190

// A way to make up a side of a pair or a round from pounds and kilograms.
pub const per_share = 30

// What a loader counts for each such way that it looks at. Dividing a round asks the same racks
// over and over, so that's most of the work there. For a bar by itself it isn't counted.
pub table LoaderJob | per_share: Int {
  single_bars       | 0
  dividing          | per_share
}

// Comparing some plates with others that were enough for a pair or a round, or too few.
pub const per_bound = 4

// A sum in a new pile, asking a pile to fill some sleeves, a search for a way to, and a step of it.
pub const per_pile_sum = 15
pub const per_pile_question = 250
pub const per_pile_search = 400
pub const per_pile_step = 18

// A step of the search that deals a pile out.
pub const per_deal_step = 60

// A sum in a table of prices, each time that a batch of plates is merged into it.
pub const per_merged_price = 5

// Looking at a sum in such a table. This is too low, so a search that mostly reads prices takes
// longer than its effort says.
pub const per_read_price = 1

// ROUGH EFFORT
// The side searches are those for a list without a spare, the row over budget and a gap's extra
// plates. They go by a rougher count, which leaves out the loader. It has one for each sum in the
// tables of prices that a branch gets, and these.

pub const rough_per_branch = 200

// Sharing plates out counts one for each this much effort, rounded down in each branch.
pub const sharing_per_rough = 10

// What all of a shop's searches have taken so far, by both counts.
pub data Spent { effort: Int, rough: Int }

// SEARCHES FOR PURCHASES

// The effort for finding the best purchases, and then for finding good ones if that wasn't enough.
pub data Limit { search: Size, fallback: Size }

// Three to five seconds, so that any search that needs under three can finish, and about one more.
pub const usual_limit = Limit { search: 3_800_000_000, fallback: 1_000_000_000 }

// What a side search may take. It's used up when either count passes it.
pub data Allowance { rough: Int, effort: Int? = none }

// About a second. Free plates can make any number of purchases tie.
pub const for_ties = Allowance { rough: 50_000_000 }

// A few seconds, for a purchase that he can't make anyway. The loader's work grows with the price
// list, so its effort is limited too.
pub const over_budget = Allowance { rough: 200_000_000, effort: 4_000_000_000 }

// It gets less if the searches within the budget have used up all of theirs.
pub const late_over_budget = Allowance { ..over_budget, effort: 1_000_000_000 }

// About a third of a second.
pub const for_gap = Allowance { rough: 10_000_000 }

// When one search for a purchase stops.
pub type Stop =
  | at_end
  // As soon as the shop's effort reaches this, even if the search has found nothing.
  | cut_off(Int)
  // Once it has found a purchase, and has used up what it was allowed.
  | settle(allowed: Allowance, since: Spent)

pub fn Stop.is_reached(self, spent: Spent, has_found: Bool) -> Bool {
  match self {
    :at_end => false
    :cut_off(cutoff) => spent.effort >= cutoff
    :settle(allowed, since) => has_found
      and (spent.rough - since.rough > allowed.rough
        or (allowed.effort is some(most) and spent.effort - since.effort > most))
  }
}

// SEARCHES THAT SHARE PLATES OUT

// A search took all the effort that it was allowed, which says nothing about whether the plates
// would do.
pub data GaveUp {}

// The length of a search's first turn at sharing plates out, which is about a millisecond. That's
// enough for most questions. Each turn after it is longer by a factor.
pub const first_turn = 1_000_000
pub const turn_growth = 3

// A search of a pile gets this part of a turn, so that it leaves time for others.
const fills_per_turn = 10

// What a search may spend before it gives up: `per_fill` on each search of a pile, and in all as
// much as takes the sharer to the `cutoff`.
pub data Turn { per_fill: Int, cutoff: Int? }

// A turn for a sharer that has `spent` so far. It has a cutoff only if another search is waiting.
pub fn Turn.new(length: Int, spent: Int, has_rival: Bool) -> Turn {
  Turn { per_fill: length / fills_per_turn, cutoff: if has_rival { spent + length } else { none } }
}

pub fn Turn.check(self, spent: Int) {
  if @cutoff is some(most) and spent > most { fail GaveUp {} }
}
