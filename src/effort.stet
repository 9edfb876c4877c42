// What each step of a search counts for, against the limit on the search for the shopping list.
// Steps are counted and not timed, so a plan always gets the same report. The figures were fitted
// to slow plans of every kind, so that a unit takes about a nanosecond whichever steps a plan needs
// most. Changing one changes where those searches stop.

// A branch of the search for purchases, for each offer. Its questions copy and compare a count for
// every kind of plate.
pub const per_branch_offer = 110

// Asking the loader about one weight.
pub const per_question = 600

// A sum in a new rack, and a point in the search for ways to split a rack's plates.
pub const per_rack_sum = 15
pub const per_split_step = 190

// A way to make up a side of a pair or a round from pounds and kilograms.
pub const per_share = 30

// Comparing some plates with others that were enough for a pair or a round, or too few.
pub const per_bound = 4

// A sum in a new pile, asking a pile to fill some sleeves, a search for a way to, and a step of it.
pub const per_pile_sum = 15
pub const per_pile_question = 250
pub const per_pile_search = 400
pub const per_pile_step = 18

// A step of the search that deals a pile out.
pub const per_deal_step = 60

// A sum in a table of prices, each time that a batch of plates is merged into it.
pub const per_merged_price = 5

// Looking at a sum in such a table.
pub const per_read_price = 1

// The effort for finding the best purchases, and then for finding good ones if that wasn't enough.
pub data Limit { search: Size, fallback: Size }

// Three to five seconds, so that any search that needs under three can finish, and about one more.
pub const usual_limit = Limit { search: 3_800_000_000, fallback: 1_000_000_000 }
