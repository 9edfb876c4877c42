// Shares one set of plates out between the sleeves of a pair or a round.
//
// As in loader.stet, sleeves balance just when their pounds do and their kilograms do. So this
// tries each way to make up a bar's side from the two units, and lets piles.stet find the plates.
// Each unit is tried by itself first, since those answers can be used again. For a round, it
// takes turns with the search in dividing.stet.
import ./counts { Counts, Stacks, added, counts_in, first_over, total_of, with_count }
import ./demands { Demand, Layout, Setup, copies_in, copies_on, is_satisfiable, satisfies, sets_up }
import ./effort
import ./loader { Loader, scope_of }
import ./loading { Loading, Target, Window, copies_of, length_of, mass_of, meets, supply_of }
import ./piles { Filled, GaveUp, can_fill, copies_taken, fills, fits, is_drawn }
import ./plan { Lot, Plate }
import ./rack { are_drawn_from }
import ./shelves { Shelves }
import ./slots { Slot, Totals }
import ./stacks as stack_facts { mass_in, part_in }
import ./sums { Sum, covers, is_free_table }
import ./tables { Tables }
import ./units { WeightUnit }
import ./wants { Want, is_shaped, slot_count, totals_of, want_of, whole_of }

part dividing, proofs/dividing, proofs/sharing

// The effort that each of a round's searches gets on its first turn, which is about a millisecond.
// That's enough for most questions.
const first_turn = 1_000_000

// A search of a pile gets this part of a turn, so that it leaves time for others.
const fills_per_turn = 10

pub type Sharer {
  // Each kind of plate once, heaviest first.
  pub readonly kinds: List<Plate>,
  pub readonly is_mirrored: Bool,
  // For a bar of a round by itself.
  loader: Loader,
  shelves: Shelves,
  // The effort that its answers have taken so far.
  pub readonly spent: Int = 0,
}
  claim @shelves.kinds == @kinds
  claim @loader.kinds == @kinds and @loader.scope.is_mirrored == @is_mirrored

// It counts plates as `loader` does, and is mirrored if that is. `wanted` has the wants of each
// pair and round that it may be asked about.
pub fn Sharer.new(loader: Loader, wanted: [List<Want>]) -> Sharer {
  claim result.kinds == loader.kinds and result.is_mirrored == loader.scope.is_mirrored

  is_mirrored = loader.scope.is_mirrored
  windows = wanted.flat_map(wants => wants.map(want => want.window))
  Sharer {
    kinds: loader.kinds,
    is_mirrored,
    loader: loader.with_scope(scope_of(windows, is_mirrored)),
    shelves: Shelves(loader.kinds, totals_of(wanted.map(wants => whole_of(wants)))),
  }
}

// What a search may spend before it gives up: `per_fill` on each search of a pile, and in all as
// much as takes the sharer to the `cutoff`.
type Turn { per_fill: Int, cutoff: Int? }

// The turn reached its cutoff.
type TurnOver {}

fn Turn.check(self, spent: Int) {
  if @cutoff is some(most) and spent > most { fail TurnOver {} }
}

fn Sharer.fill(edit self, counts: [Int], slots: [Slot], turn: Turn) -> Frozen<Stacks>? {
  claim @is_like(old self)
  claim if succeeds and result is none { not can_fill(slots, @kinds, counts) }

  turn.check(@spent)
  @shelves.fill(counts, slots, turn.per_fill, edit @spent)
}

// The plates that a question is about: all of them, and each unit's with the sums that they make.
type Supply { counts: [Int], pounds: Counts, kilos: Counts, sums: Tables }

// Puts together the stacks that were found for each unit, if they fit.
fn Sharer.joined(self, pounds: [Counts], kilos: [Counts], slots: [Slot]) -> Stacks? {
  stacks = List.filled_by(slots.size, at => added(pounds[at], kilos[at]))
  for at, stack in stacks {
    var room = slots[at].room
    for kind, count in stack { room -= count * @kinds[kind].thickness.nanometers() }
    if room < 0 { return none }
  }

  stacks
}

// Fills the `chosen` slots, and slots for each of the `wants` too.
fn Sharer.share_out(
  edit self,
  supply: Supply,
  chosen: [Slot],
  wants: [Want],
  turn: Turn,
) -> Stacks? {
  require wants.size >= 1
    and wants[0].window.high <= @shelves.most.mass
    and wants[0].window.sleeve <= @shelves.most.length
  proved require supply.is_true_to(@kinds, @shelves.most)
  spec task = Task {
    chosen,
    wants,
    kinds: old @kinds,
    counts: supply.counts,
    is_mirrored: old @is_mirrored,
  }

  claim @is_like(old self)
  claim if succeeds and result is none { not task.can_be_done() }

  want = wants[0]
  window = want.window

  // One way that's hard to decide mustn't hold up others that are easy.
  var is_undecided = false
  in_pounds = sums.between(supply.sums.pounds, 0, window.high)
  for i, a in in_pounds {
    invariant @is_like(old self)
    invariant is_undecided or every done in in_pounds[..i] {
      every mass: Int { not task.can_begin(done.mass, mass) }
    }

    @spent += effort.per_share
    in_kilos = sums.between(supply.sums.kilos, window.low - a.mass, window.high - a.mass)
    proof task.begins_with_sums(supply, @shelves.most)
    for j, b in in_kilos {
      invariant @is_like(old self)
      invariant is_undecided
        or every done in in_kilos[..j] { not task.can_begin(a.mass, done.mass) }

      @spent += effort.per_share
      if a.length + b.length > window.sleeve { continue }
      slots = chosen + want.slots(a.mass, b.mass, @is_mirrored)
      pound_slots = slots.map(slot => slot.only(:lb))
      proof task.one_unit_fills(:lb, a.mass, b.mass, slots, pound_slots, supply.pounds)
      _ = {
        pounds = @fill(supply.pounds, pound_slots, turn) else break
        kilo_slots = slots.map(slot => slot.only(:kg))
        proof task.one_unit_fills(:kg, a.mass, b.mass, slots, kilo_slots, supply.kilos)
        kilos = @fill(supply.kilos, kilo_slots, turn) else continue
        proof task.goes_on(a.mass, b.mass, slots)
        if wants.size > 1 {
          if @share_out(supply, slots, wants[1..], turn) is some(stacks) { return stacks }
          continue
        }

        // The two will usually fit together, and searching both units at once takes much longer.
        if @joined(pounds, kilos, slots) is some(stacks) { return stacks }
        if @fill(supply.counts, slots, turn) is some(stacks) { return stacks }
      } catch GaveUp(_) {
        is_undecided = true
      }
    }
  }

  if is_undecided { fail GaveUp {} }
  proof task.begins_with_sums(supply, @shelves.most)
  none
}

// Returns a stack for each sleeve, trying the wants in the order that they're given.
fn Sharer.find_in_order(edit self, counts: [Int], wants: [Want], turn: Turn) -> Stacks? {
  proved require 1 <= wants.size <= 2
  claim @is_like(old self)
  claim if succeeds and result is none { not can_share(wants, @kinds, counts, @is_mirrored) }

  @spent += effort.per_question
  proof bars_are_independent(wants, @kinds, counts, @is_mirrored)
  if wants.any(want => want.window.high < 0) { return none }
  pounds = counts_in(:lb, @kinds, counts)
  kilos = counts_in(:kg, @kinds, counts)
  by_unit = Tables {
    pounds: @shelves.sums_of(pounds, edit @spent).pounds,
    kilos: @shelves.sums_of(kilos, edit @spent).kilos,
  }

  supply = Supply { counts, pounds, kilos, sums: by_unit }

  // If the second bar can't be loaded alone, there's no use in trying every way to load the first.
  if wants.size == 2 and @share_out(supply, [], wants[1..], turn) is none { return none }
  stacks = try @share_out(supply, [], wants, turn)
  if not @is_mirrored { return stacks }
  var sleeves = Stacks()
  for at, want in wants { sleeves.grow_by(want.sleeves, stacks[at]) }
  sleeves
}

// Searches all the sleeves together.
fn Sharer.find_together(edit self, counts: [Int], wants: [Want], turn: Turn) -> Stacks? {
  proved require 1 <= wants.size <= 2
  claim @is_like(old self)
  claim if succeeds and result is none { not can_share(wants, @kinds, counts, @is_mirrored) }

  // The lighter bar has fewer ways to be loaded, so it's quicker to begin with that one.
  if wants is [first, second] and second.window.high < first.window.high {
    proof bars_are_independent(wants, @kinds, counts, @is_mirrored)
    stacks = try @find_in_order(counts, [second, first], turn)
    return stacks[second.sleeves..] + stacks[..second.sleeves]
  }

  @find_in_order(counts, wants, turn)
}

// Returns a stack for each sleeve, or none if these plates can't meet one want or two at once.
pub fn Sharer.find(
  edit self,
  counts: [Int],
  wants: [Want],
  first_length: Int = first_turn,
) -> Stacks? {
  require 1 <= wants.size <= 2 and first_length > 0
  claim @is_like(old self)
  claim if result is none { not can_share(wants, @kinds, counts, @is_mirrored) }

  // Any of the searches can take far longer than another, and there's no telling which. So they
  // take longer and longer turns until one of them finishes.
  var length = first_length
  loop {
    turn = Turn { per_fill: length / fills_per_turn, cutoff: none }
    if wants is [first, second] {
      _ = {
        return @find_together(counts, wants, Turn { ..turn, cutoff: @spent + length })
      } catch _ {}

      _ = {
        return @find_apart(counts, first, second, Turn { ..turn, cutoff: @spent + length })
      } catch _ {}
    } else {
      _ = { return @find_together(counts, wants, turn) } catch _ {}
    }

    length *= 3
  }
}
