// Finds the stacks that make a side from the fewest plates. Those needn't be the thinnest, which
// is all that a rack knows about. Here a sum's cost is its number of plates.
import ./counts { Counts }
import ./loading { Window }
import ./plan { Plate }
import ./sums { Sum, Sums }

// What's left of a stack: a mass in each unit, from this many plates, in no more than `room`.
type Rest { pounds: Int, kilos: Int, plates: Int, room: Int }

fn Rest.after(self, count: Int, plate: Plate) -> Rest {
  mass = count * plate.weight.mass()
  Rest {
    pounds: @pounds - if plate.weight.unit is :lb { mass } else { 0 },
    kilos: @kilos - if plate.weight.unit is :kg { mass } else { 0 },
    plates: @plates - count,
    room: @room - count * plate.thickness.nanometers(),
  }
}

type Tables { pounds: Frozen<Sums>, kilos: Frozen<Sums> }

fn Tables.can_make(self, rest: Rest) -> Bool {
  sums.between(@pounds, rest.pounds, rest.pounds).any(a => {
    sums.between(@kilos, rest.kilos, rest.kilos).any(b => {
      a.cost + b.cost <= rest.plates and a.length + b.length <= rest.room
    })
  })
}

fn Tables.with_copies(self, count: Int, plate: Plate, window: Window) -> Tables {
  if count == 0 { return self }
  item = Sum { mass: plate.weight.mass(), cost: 1, length: plate.thickness.nanometers() }
  own = if plate.weight.unit is :lb { @pounds[..] } else { @kilos[..] }
  grown = Frozen.of(sums.with_copies(own, count, item, window.high, window.sleeve))
  if plate.weight.unit is :lb {
    Tables { ..self, pounds: grown }
  } else {
    Tables { ..self, kilos: grown }
  }
}

// The table at `n` has the sums of kinds[n..].
fn tables_of(kinds: [Plate], counts: [Int], window: Window) -> List<Tables> {
  empty = Frozen.of(sums.no_plates())
  var tables = List.filled(kinds.size + 1, Tables { pounds: empty, kilos: empty })
  for kind, plate in reverse kinds {
    tables[kind] = tables[kind + 1].with_copies(counts[kind], plate, window)
  }

  tables
}

// The sides that have the fewest plates, and of those are closest to half of `plates_mass`.
fn Tables.best_sides(self, window: Window, plates_mass: Int) -> List<Rest> {
  var best = List<Rest>(), best_rank = (Int.max_value(), 0)
  for a in @pounds {
    for b in sums.between(@kilos, window.low - a.mass, window.high - a.mass) {
      rank = (a.cost + b.cost, (2 * (a.mass + b.mass) - plates_mass).abs())
      if a.length + b.length > window.sleeve or rank > best_rank { continue }
      if rank < best_rank { best.clear() }
      best_rank = rank
      best.push_unique(Rest { pounds: a.mass, kilos: b.mass, plates: rank.0, room: window.sleeve })
    }
  }

  best
}

// Returns stacks from `counts` that meet the window with the fewest plates, and of those come
// closest to half of `plates_mass`. If more than `most` tie, the earlier kinds are preferred.
pub fn stacks(
  kinds: [Plate],
  counts: [Int],
  window: Window,
  plates_mass: Int,
  most: Size,
) -> List<Counts> {
  tables = tables_of(kinds, counts, window)
  var begun = tables[0].best_sides(window, plates_mass).map(side => (Counts(), side))
  for kind, plate in kinds {
    var longer = List<(Counts, Rest)>()
    for (stack, rest) in begun {
      for count in reverse 0..=min(counts[kind], rest.plates) {
        later = rest.after(count, plate)
        if tables[kind + 1].can_make(later) { longer.push((stack + [count], later)) }
      }
    }

    // The tables are exact, so each of these can be finished.
    longer.sort_with((a, b) => a.0 > b.0)
    longer.truncate(most)
    begun = longer
  }

  begun.map(((stack, _)) => stack)
}
