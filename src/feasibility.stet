// Decides which planned weights some plates can load. Every check of a report rests on this, and
// it's proved to be right both ways. One bar goes to loader.stet, and a pair or a round to
// sharing.stet.
import ./counts { Counts }
import ./demands { Demand, Layout, Setup, is_satisfiable }
import ./loader { Loader, scope_of }
import ./loading { is_loadable }
import ./plan { Lot }
import ./sharing { Sharer, layouts_are_shared }
import ./wants { want_of, wants_of }

pub fn layout_of(stacks: [Counts], demand: Demand, loader: Loader) -> Layout {
  sleeves = stacks.map(stack => loader.plates_of(stack))
  split = want_of(demand.first).sleeves
  Layout {
    first: Setup.of_sleeves(sleeves[..split]),
    second: if demand.second is none { none } else { Setup.of_sleeves(sleeves[split..]) },
  }
}

// Returns those of the pairs and rounds that these plates can load. The search is proved to miss
// nothing, and what it does find is checked here.
fn shareable(lots: [Lot], wanted: [Demand], is_mirrored: Bool) -> List<Demand> {
  claim result == wanted.filter(demand => is_satisfiable(demand, lots, is_mirrored))

  loader = Loader(lots.map(lot => lot.plate), scope_of([], is_mirrored))
  counts = loader.counts_of(lots)
  var sharer = Sharer(loader, wanted.map(demand => wants_of(demand)))
  var loaded = List<Demand>()
  for demand in wanted {
    wants = wants_of(demand)
    proof layouts_are_shared(demand, wants, lots, loader.kinds, counts, is_mirrored)
    stacks = sharer.find(counts, wants) else continue

    if not layout_of(stacks, demand, loader).is_valid(demand, lots, is_mirrored) {
      panic("the sharer broke a rule")
    }

    loaded.push(demand)
  }

  loaded
}

// Returns those of the demands that these plates can load.
pub fn satisfiable(lots: [Lot], wanted: [Demand], is_mirrored: Bool) -> List<Demand> {
  claim result == wanted.filter(demand => is_satisfiable(demand, lots, is_mirrored))

  prove every demand: Demand {
    if demand.is_single() {
      is_satisfiable(demand, lots, is_mirrored) == is_loadable(demand.first, lots, is_mirrored)
    }
  } by {
    demands.single_is_a_bar(demand, lots, is_mirrored)
  }

  singles = wanted.filter(demand => demand.is_single()).map(demand => demand.first)
  alone = Set.of(loader.loadable(lots, singles, is_mirrored))
  shared = Set.of(shareable(lots, wanted.filter(demand => not demand.is_single()), is_mirrored))
  prove every demand in wanted {
    if demand.is_single() {
      singles.has(demand.first)
        and alone.has(demand.first) == is_satisfiable(demand, lots, is_mirrored)
    }
  }

  prove every demand in wanted {
    if not demand.is_single() {
      shared.has(demand) == is_satisfiable(demand, lots, is_mirrored)
    }
  }

  wanted.filter(demand => if demand.is_single() {
    alone.has(demand.first)
  } else {
    shared.has(demand)
  })
}

pub fn can_satisfy(lots: [Lot], demand: Demand, is_mirrored: Bool) -> Bool {
  claim result == is_satisfiable(demand, lots, is_mirrored)

  not satisfiable(lots, [demand], is_mirrored).is_empty()
}
