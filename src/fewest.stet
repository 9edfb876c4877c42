// Finds the stacks that make a side from the fewest plates. Those needn't be the thinnest, which
// is all that a rack knows about. Here a sum's cost is its number of plates.
import ./counts { Counts }
import ./loading { Window }
import ./plan { Plate }
import ./slots { Slot, Totals }
import ./sums
import ./tables { Tables }

// What's left of a stack, which has to be made from no more than this many plates.
type Rest { slot: Slot, plates: Int }

fn can_make(table: Tables, rest: Rest) -> Bool {
  slot = rest.slot
  sums.between(table.pounds, slot.pounds, slot.pounds).any(a => {
    sums.between(table.kilos, slot.kilos, slot.kilos).any(b => {
      a.cost + b.cost <= rest.plates and a.length + b.length <= slot.room
    })
  })
}

// The table at `n` has the sums of kinds[n..].
fn tables_of(kinds: [Plate], counts: [Int], window: Window) -> List<Tables> {
  most = Totals { mass: window.high, length: window.sleeve }
  var tables = List.filled(kinds.size + 1, Tables.of_no_plates())
  for kind, plate in reverse kinds {
    tables[kind] = tables[kind + 1].with_copies(counts[kind], plate, most, cost: 1)
  }

  tables
}

// The sides that have the fewest plates, and of those are closest to half of `plates_mass`.
fn best_sides(table: Tables, window: Window, plates_mass: Int) -> List<Rest> {
  var best = List<Rest>(), best_rank = (Int.max_value(), 0)
  for a in table.pounds {
    for b in sums.between(table.kilos, window.low - a.mass, window.high - a.mass) {
      rank = (a.cost + b.cost, (2 * (a.mass + b.mass) - plates_mass).abs())
      if a.length + b.length > window.sleeve or rank > best_rank { continue }
      if rank < best_rank { best.clear() }
      best_rank = rank
      slot = Slot { pounds: a.mass, kilos: b.mass, room: window.sleeve }
      best.push_unique(Rest { slot, plates: rank.0 })
    }
  }

  best
}

// Returns stacks from `counts` that meet the window with the fewest plates, and of those come
// closest to half of `plates_mass`. If more than `most` tie, the earlier kinds are preferred.
pub fn stacks(
  kinds: [Plate],
  counts: [Int],
  window: Window,
  plates_mass: Int,
  most: Size,
) -> List<Counts> {
  tables = tables_of(kinds, counts, window)
  var begun = best_sides(tables[0], window, plates_mass).map(side => (Counts(), side))
  for kind, plate in kinds {
    var longer = List<(Counts, Rest)>()
    for (stack, rest) in begun {
      for count in reverse 0..=min(counts[kind], rest.plates) {
        later = Rest { slot: rest.slot.after(count, plate), plates: rest.plates - count }
        if can_make(tables[kind + 1], later) { longer.push((stack + [count], later)) }
      }
    }

    // The tables are exact, so each of these can be finished.
    longer.sort_with((a, b) => a.0 > b.0)
    longer.truncate(most)
    begun = longer
  }

  begun.map(((stack, _)) => stack)
}
