// Searches all the sleeves of a pair or a round together.
//
// As in loader.stet, sleeves balance just when their pounds do and their kilograms do. So this
// tries each way to make up a bar's side from the two units, and lets piles.stet find the plates.
// Each unit is tried by itself first, since those answers can be used again.
part of sharing

// The plates that a question is about: all of them, and each unit's with the sums that they make.
type Supply { counts: [Int], pounds: Counts, kilos: Counts, sums: Tables }

fn Sharer.fill(edit self, counts: [Int], slots: [Slot], turn: Turn) -> Answer {
  claim @is_like(old self)
  claim if succeeds and result is :impossible { not can_fill(slots, @kinds, counts) }

  turn.check(@spent)
  @shelves.fill(counts, slots, turn.per_fill, edit @spent)
}

// Puts together the stacks that were found for each unit, if they fit.
fn Sharer.joined(self, pounds: [Counts], kilos: [Counts], slots: [Slot]) -> Stacks? {
  stacks = List.filled_by(slots.size, at => added(pounds[at], kilos[at]))
  for at, stack in stacks {
    var room = slots[at].room
    for kind, count in stack { room -= count * @kinds[kind].thickness.nanometers() }
    if room < 0 { return none }
  }

  stacks
}

// Fills the slots, given the stacks that were found for each unit by itself. Those will usually fit
// together, and searching both units at once takes much longer.
fn Sharer.fill_with_both(
  edit self,
  counts: [Int],
  slots: [Slot],
  pounds: [Counts],
  kilos: [Counts],
  turn: Turn,
) -> Answer {
  claim @is_like(old self)
  claim if succeeds and result is :impossible { not can_fill(slots, @kinds, counts) }

  stacks = @joined(pounds, kilos, slots) else return @fill(counts, slots, turn)
  :found(Frozen.of(stacks))
}

// Fills the `chosen` slots, and slots for each of the `wants` too.
fn Sharer.share_out(
  edit self,
  supply: Supply,
  chosen: [Slot],
  wants: [Want],
  turn: Turn,
) -> Answer {
  require wants.size >= 1
    and wants[0].window.high <= @shelves.most.mass
    and wants[0].window.sleeve <= @shelves.most.length
  proved require supply.is_true_to(@kinds, @shelves.most)
  spec task = Task {
    chosen,
    wants,
    kinds: old @kinds,
    counts: supply.counts,
    is_mirrored: old @is_mirrored,
  }

  claim @is_like(old self)
  claim if succeeds and result is :impossible { not task.can_be_done() }

  want = wants[0]
  window = want.window

  // One way that's hard to decide mustn't hold up others that are easy.
  var is_undecided = false
  in_pounds = sums.between(supply.sums.pounds, 0, window.high)
  for i, a in in_pounds {
    invariant is_undecided or every done in in_pounds[..i] {
      every mass: Int { not task.can_begin(done.mass, mass) }
    }

    @spent += effort.per_share
    in_kilos = sums.between(supply.sums.kilos, window.low - a.mass, window.high - a.mass)
    proof task.begins_with_sums(supply, @shelves.most)
    for j, b in in_kilos {
      invariant is_undecided
        or every done in in_kilos[..j] { not task.can_begin(a.mass, done.mass) }

      @spent += effort.per_share
      if a.length + b.length > window.sleeve { continue }
      slots = chosen + want.slots(a.mass, b.mass, @is_mirrored)
      pound_slots = slots.map(slot => slot.only(:lb))
      proof task.one_unit_fills(:lb, a.mass, b.mass, slots, pound_slots, supply.pounds)
      pounds = match @fill(supply.pounds, pound_slots, turn) {
        :found(stacks) => stacks
        :impossible => break
        :undecided => {
          is_undecided = true
          continue
        }
      }

      kilo_slots = slots.map(slot => slot.only(:kg))
      proof task.one_unit_fills(:kg, a.mass, b.mass, slots, kilo_slots, supply.kilos)
      proof task.goes_on(a.mass, b.mass, slots)
      answer = match @fill(supply.kilos, kilo_slots, turn) {
        :found(_) if wants.size > 1 => @share_out(supply, slots, wants[1..], turn)
        :found(kilos) => @fill_with_both(supply.counts, slots, pounds, kilos, turn)
        other => other
      }

      if answer is :found(_) { return answer }
      if answer is :undecided { is_undecided = true }
    }
  }

  proof task.begins_with_sums(supply, @shelves.most)
  if is_undecided { :undecided } else { :impossible }
}

// A search that left anything undecided, and found nothing, has to give up.
fn decided(take answer: Answer) -> Frozen<Stacks>? {
  match answer {
    :found(stacks) => stacks
    :impossible => none
    :undecided => fail GaveUp {}
  }
}

// Returns a stack for each sleeve, trying the wants in the order that they're given.
fn Sharer.find_in_order(edit self, counts: [Int], wants: [Want], turn: Turn) -> Stacks? {
  proved require 1 <= wants.size <= 2
  claim @is_like(old self)
  claim if succeeds and result is none { not can_share(wants, @kinds, counts, @is_mirrored) }

  @spent += effort.per_question
  proof bars_are_independent(wants, @kinds, counts, @is_mirrored)
  if wants.any(want => want.window.high < 0) { return none }
  pounds = counts_in(:lb, @kinds, counts)
  kilos = counts_in(:kg, @kinds, counts)
  by_unit = Tables {
    pounds: @shelves.sums_of(pounds, edit @spent).pounds,
    kilos: @shelves.sums_of(kilos, edit @spent).kilos,
  }

  supply = Supply { counts, pounds, kilos, sums: by_unit }

  // If the second bar can't be loaded alone, there's no use in trying every way to load the first.
  if wants.size == 2 and decided(@share_out(supply, [], wants[1..], turn)) is none { return none }
  stacks = try decided(@share_out(supply, [], wants, turn))
  if not @is_mirrored { return stacks }
  var sleeves = Stacks()
  for at, want in wants { sleeves.grow_by(want.sleeves, stacks[at]) }
  sleeves
}

fn Sharer.find_together(edit self, counts: [Int], wants: [Want], turn: Turn) -> Stacks? {
  proved require 1 <= wants.size <= 2
  claim @is_like(old self)
  claim if succeeds and result is none { not can_share(wants, @kinds, counts, @is_mirrored) }

  // The lighter bar has fewer ways to be loaded, so it's quicker to begin with that one.
  if wants is [first, second] and second.window.high < first.window.high {
    proof bars_are_independent(wants, @kinds, counts, @is_mirrored)
    stacks = try @find_in_order(counts, [second, first], turn)
    return stacks[second.sleeves..] + stacks[..second.sleeves]
  }

  @find_in_order(counts, wants, turn)
}
