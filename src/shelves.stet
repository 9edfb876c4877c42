// Remembers piles, and the answers that they've given. A search for purchases asks about the same
// plates many times over.
import ./counts { Counts, Stacks }
import ./effort { GaveUp }
import ./piles { Pile, can_fill }
import ./plan { Plate }
import ./slots { Slot, Totals }
import ./tables { Tables }

// Bounds the memory that remembered piles take. They can always be built again.
const max_remembered_sums = 1_000_000

// A remembered answer takes about as much memory as this many sums.
const sums_per_answer = 40

// What a search for some stacks found out. It's undecided if it ran out of effort.
pub type Answer = found(Frozen<Stacks>) | impossible | undecided

// `dense` has the same plates as `pile`, and is built if they have to be dealt.
type Shelf { pile: Pile, dense: Pile? = none, answers: Map<List<Slot>, Answer> = Map() }

spec fn Shelf.is_true_to(self, kinds: [Plate], counts: [Int], most: Totals) -> Bool {
  @pile.is_made_of(kinds, counts, most)
    and (if @dense is some(dense) { dense.is_made_of(kinds, counts, most) })
    and every slots, answer in @answers {
      if answer is :impossible { not can_fill(slots, kinds, counts) }
    }
}

pub type Shelves {
  pub readonly kinds: List<Plate>,
  pub readonly most: Totals,
  by_counts: Map<Counts, Shelf> = Map(),
  sum_count: Int = 0,
}
  claim every counts, shelf in @by_counts { shelf.is_true_to(@kinds, counts, @most) }

pub fn Shelves.new(kinds: [Plate], most: Totals) -> Shelves {
  claim result.kinds == kinds and result.most == most

  Shelves { kinds, most }
}

// They differ only in what they remember.
pub spec fn Shelves.are_like(self, other: Shelves) -> Bool {
  @kinds == other.kinds and @most == other.most
}

fn Shelves.stock(edit self, counts: [Int], edit spent: Int) {
  claim @are_like(old self) and @by_counts.has(counts)

  if @by_counts.has(counts) { return }
  if @sum_count > max_remembered_sums {
    @by_counts.clear()
    @sum_count = 0
  }

  pile = Pile(@kinds, counts, @most)
  @sum_count += pile.sum_count() + sums_per_answer
  spent += pile.sum_count() * effort.per_pile_sum
  @by_counts[counts] = Shelf { pile }
}

pub spec fn has_sums(table: Tables, kinds: [Plate], counts: [Int], most: Totals) -> Bool {
  every slot: Slot {
    if slot.is_within(most) and can_fill([slot], kinds, counts) {
      table.allow(slot.pounds, slot.kilos, slot.room)
    }
  }
}

// Every mass that these plates add up to.
pub fn Shelves.sums_of(edit self, counts: [Int], edit spent: Int) -> Tables {
  claim @are_like(old self) and result.are_free() and has_sums(result, @kinds, counts, @most)

  @stock(counts, edit spent)
  @by_counts[counts].pile.sums()
}

fn Shelves.deal(
  edit self,
  counts: [Int],
  slots: [Slot],
  max_effort: Int,
  edit spent: Int,
) -> Stacks? {
  claim @are_like(old self) and @by_counts.has(counts)
  claim if succeeds and result is none { not can_fill(slots, @kinds, counts) }

  edit shelf = @by_counts[counts]
  if shelf.dense is none {
    built = Pile(@kinds, counts, @most, :densest)
    @sum_count += built.sum_count()
    spent += built.sum_count() * effort.per_pile_sum
    shelf.dense = built
  }

  dense = shelf.dense else panic("it was just built")
  dense.deal(slots, max_effort, edit spent)
}

// Fills the slots from these plates, one after another or else by dealing. Each of those searches
// may take `max_effort`.
pub fn Shelves.fill(
  edit self,
  counts: [Int],
  slots: [Slot],
  max_effort: Int,
  edit spent: Int,
) -> Answer {
  claim @are_like(old self)
  claim if result is :impossible { not can_fill(slots, @kinds, counts) }

  @stock(counts, edit spent)
  spent += effort.per_pile_question
  if @by_counts[counts].answers.get(slots) is some(known) { return known }
  stacks = @by_counts[counts].pile.fill(slots, max_effort, edit spent) catch GaveUp(_) {
    @deal(counts, slots, max_effort, edit spent) catch GaveUp(_) { return :undecided }
  }

  answer: Answer = if take stacks is some(found) { :found(Frozen.of(found)) } else { :impossible }
  @by_counts[counts].answers[slots] = answer
  @sum_count += sums_per_answer
  answer
}
