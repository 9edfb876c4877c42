// Shares one set of plates out between the sleeves of a pair or a round. The search in
// together.stet does for either, and for a round it takes turns with the one in dividing.stet.
import ./counts { Counts, Stacks, added, counts_in, first_over, total_of, with_count }
import ./demands { Demand, Layout, Setup, copies_in, copies_on, is_satisfiable, satisfies, sets_up }
import ./effort { GaveUp, Turn }
import ./loader { Loader, scope_of }
import ./loading { Loading, Target, Window, copies_of, length_of, mass_of, meets, supply_of }
import ./piles { Filled, can_fill, copies_taken, fills, fits, is_drawn }
import ./plan { Lot, Plate }
import ./rack { are_drawn_from }
import ./shelves { Answer, Shelves }
import ./slots { Slot, Totals }
import ./stacks as stack_facts { mass_in, part_in }
import ./sums { Sum, covers, is_free_table }
import ./tables { Tables }
import ./units { WeightUnit }
import ./wants { Want, is_shaped, slot_count, totals_of, want_of, whole_of }

part dividing, together, proofs/dividing, proofs/sharing

pub type Sharer {
  // Each kind of plate once, heaviest first.
  pub readonly kinds: List<Plate>,
  pub readonly is_mirrored: Bool,
  // For a bar of a round by itself.
  loader: Loader,
  shelves: Shelves,
  // The effort that its answers have taken so far.
  pub readonly spent: Int = 0,
}
  claim @shelves.kinds == @kinds
  claim @loader.kinds == @kinds and @loader.scope.is_mirrored == @is_mirrored

// It counts plates as `loader` does, and is mirrored if that is. `wanted` has the wants of each
// pair and round that it may be asked about.
pub fn Sharer.new(loader: Loader, wanted: [List<Want>]) -> Sharer {
  claim result.kinds == loader.kinds and result.is_mirrored == loader.scope.is_mirrored

  is_mirrored = loader.scope.is_mirrored
  windows = wanted.flat_map(wants => wants.map(want => want.window))
  Sharer {
    kinds: loader.kinds,
    is_mirrored,
    loader: loader.for_dividing(scope_of(windows, is_mirrored)),
    shelves: Shelves(loader.kinds, totals_of(wanted.map(wants => whole_of(wants)))),
  }
}

type Method = together | apart

fn Sharer.find_by(edit self, method: Method, counts: [Int], wants: [Want], turn: Turn) -> Stacks? {
  proved require wants.size == 2 or (wants.size == 1 and method is :together)
  claim @is_like(old self)
  claim if succeeds and result is none { not can_share(wants, @kinds, counts, @is_mirrored) }

  match method {
    :together => @find_together(counts, wants, turn)
    :apart => @find_apart(counts, wants[0], wants[1], turn)
  }
}

// Returns a stack for each sleeve, or none if these plates can't meet one want or two at once.
pub fn Sharer.find(
  edit self,
  counts: [Int],
  wants: [Want],
  first_length: Int = effort.first_turn,
) -> Stacks? {
  require 1 <= wants.size <= 2 and first_length > 0
  claim @is_like(old self)
  claim if result is none { not can_share(wants, @kinds, counts, @is_mirrored) }

  // Any of the searches can take far longer than another, and there's no telling which. So they
  // take longer and longer turns until one of them finishes.
  is_round = wants.size == 2
  methods: List<Method> = if is_round { [:together, :apart] } else { [:together] }
  var length = first_length
  loop {
    for method in methods {
      turn = Turn(length, @spent, has_rival: is_round)
      return @find_by(method, counts, wants, turn) catch GaveUp(_) { continue }
    }

    length *= effort.turn_growth
  }
}
