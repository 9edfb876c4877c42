// Finds a loading for a window from pound and kilogram plates together.
//
// No stack of pounds weighs the same as a stack of kilograms (stacks.each_unit_balances), so two
// sides balance just when their pounds do and their kilograms do. Each unit therefore gets a small
// rack of its own, and they meet only in the total and on the sleeve.
import ./counts { Counts, added, counts_in }
import ./effort { LoaderJob }
import ./loading {
  Loading, Target, Window, is_loadable, length_of, mass_of, meets, obeys_rules, supply_of,
}
import ./plan { Lot, Plate }
import ./rack { Lengths, Rack, Scope, Sides, are_drawn_from }
import ./stacks { part_in }
import ./sums { Sum, Sums }
import ./units { WeightUnit }

part proofs/loader

// Bounds the memory that remembered racks take. They can always be built again.
const max_remembered_sums = 1_000_000

// How widely `options` looks: this many ways to share a side between pounds and kilograms, a few
// more that take the fewest plates, and this many ways to make each share.
const shares_tried = 64
const simple_shares_tried = 8
const splits_tried = 24

// The racks for one unit. A search for purchases asks about the same plates many times over.
type Racks { unit: WeightUnit, by_counts: Map<Counts, Rack> = Map(), sum_count: Int = 0 }

fn Racks.rack_for(
  edit self,
  kinds: [Plate],
  counts: [Int],
  scope: Scope,
  edit spent: Int,
) -> edit Rack {
  own = counts_in(@unit, kinds, counts)
  if not @by_counts.has(own) {
    if @sum_count > max_remembered_sums {
      @by_counts.clear()
      @sum_count = 0
    }

    built = Rack(kinds, own, scope)
    @sum_count += built.sum_count()
    spent += built.sum_count() * effort.per_rack_sum
    @by_counts[own] = built
  }

  @by_counts.get(own) else panic("the rack was just stored")
}

pub type Loader {
  // Each kind of plate once, heaviest first.
  pub readonly kinds: List<Plate>,
  pub readonly scope: Scope,
  job: LoaderJob = :single_bars,
  pounds: Racks = Racks { unit: :lb },
  kilos: Racks = Racks { unit: :kg },
  // The effort that its answers have taken so far.
  pub readonly spent: Int = 0,
}
  claim @pounds.unit is :lb and @pounds.are_true_to(@kinds, @scope)
  claim @kilos.unit is :kg and @kilos.are_true_to(@kinds, @scope)

// The smallest scope that covers all of these windows.
pub fn scope_of(windows: [Window], is_mirrored: Bool) -> Scope {
  claim result.is_mirrored == is_mirrored

  var scope = Scope { mass: 0, sleeve: 0, is_mirrored }
  for window in windows {
    scope.mass = max(scope.mass, window.high)
    scope.sleeve = max(scope.sleeve, window.sleeve)
  }

  scope
}

pub fn Loader.new(plates: [Plate], scope: Scope) -> Loader {
  claim result.scope == scope and result.kinds.all_distinct(plate => plate)

  kinds =
    Set.of(plates).keys().sorted_by(plate => (-plate.weight.mass(), plate.thickness.nanometers()))
  Loader { kinds, scope }
}

// A new loader for the same kinds of plate, for the bars of a round.
pub fn Loader.for_dividing(self, scope: Scope) -> Loader {
  claim result.kinds == @kinds and result.scope == scope

  Loader { kinds: @kinds, scope, job: :dividing }
}

pub fn Loader.kind_of(self, plate: Plate) -> Int {
  @kinds.find(plate) else panic("the loader was made with every plate")
}

pub fn Loader.counts_of(self, lots: [Lot]) -> Counts {
  claim are_counts_of(result, @kinds, lots)

  var counts = List.filled(@kinds.size, 0)
  for at, lot in lots {
    invariant are_counts_of(counts, @kinds, lots[..at])

    counts[@kind_of(lot.plate)] += lot.count
  }

  counts
}

// Lists the plates, heaviest first.
pub fn Loader.plates_of(self, counts: [Int]) -> List<Plate> {
  var plates = List<Plate>()
  for kind, count in counts { plates.grow_by(count, @kinds[kind]) }
  plates
}

pub fn Loader.mass_of(self, counts: [Int]) -> Int {
  var mass = 0
  for kind, count in counts { mass += count * @kinds[kind].weight.mass() }
  mass
}

pub fn Loader.loading_of(self, sides: Sides) -> Loading {
  Loading { left: @plates_of(sides.left), right: @plates_of(sides.right) }
}

fn joined(a: Sides, b: Sides, sleeve: Int) -> Sides? {
  lengths = Lengths {
    left: a.lengths.left + b.lengths.left,
    right: a.lengths.right + b.lengths.right,
  }

  if max(lengths.left, lengths.right) > sleeve { return none }
  Sides { left: added(a.left, b.left), right: added(a.right, b.right), lengths }
}

fn first_joined(pounds: [Sides], kilos: [Sides], sleeve: Int) -> Sides? {
  claim (result is none)
    == every a in pounds, b in kilos { not fit_together(a.lengths, b.lengths, sleeve) }

  for a in pounds {
    for b in kilos {
      if joined(a, b, sleeve) is some(sides) { return sides }
    }
  }

  none
}

// Tries each way to share a side between the two racks.
fn first_shared(
  edit pounds: Rack,
  edit kilos: Rack,
  window: Window,
  job: LoaderJob,
  edit spent: Int,
) -> Sides? {
  claim pounds.has_plates_of(old pounds) and kilos.has_plates_of(old kilos)
  claim if result is none {
    every a: Int, b: Int { not can_share(old pounds, a, old kilos, b, window) }
  }

  pound_sums = copy pounds.side_sums
  kilo_sums = copy kilos.side_sums
  in_pounds = sums.between(pound_sums, 0, window.high)
  for i, a in in_pounds {
    invariant every done in in_pounds[..i] {
      every mass: Int {
        not can_share(old pounds, done.mass, old kilos, mass, window)
      }
    }

    in_kilos = sums.between(kilo_sums, window.low - a.mass, window.high - a.mass)
    spent += (1 + in_kilos.size) * job.per_share
    for j, b in in_kilos {
      invariant every done in in_kilos[..j] {
        not can_share(old pounds, a.mass, old kilos, done.mass, window)
      }

      if a.length + b.length > 2 * window.sleeve { continue }
      some_pounds = pounds.splits(a.mass, :up_to(1), edit spent)
      if some_pounds.is_empty() { break }
      some_kilos = kilos.splits(b.mass, :up_to(1), edit spent)
      if some_kilos.is_empty() { continue }

      // Any split will usually fit, and finding the thinnest takes much longer.
      found = first_joined(some_pounds, some_kilos, window.sleeve) else first_joined(
        pounds.splits(a.mass, :thinnest, edit spent),
        kilos.splits(b.mass, :thinnest, edit spent),
        window.sleeve,
      )
      if found is not none { return found }
    }
  }

  none
}

// Returns a loading from these plates, or none if there isn't any.
pub fn Loader.find(edit self, counts: [Int], window: Window) -> Sides? {
  require window.high <= @scope.mass and window.sleeve <= @scope.sleeve
  claim @kinds == old @kinds and @scope == old @scope
  claim if result is none {
    every loading: Loading {
      not (meets(loading, window)
        and are_drawn_from(loading.left, loading.right, @kinds, counts, @scope.is_mirrored))
    }
  }

  edit pounds = @pounds.rack_for(@kinds, counts, @scope, edit @spent)
  edit kilos = @kilos.rack_for(@kinds, counts, @scope, edit @spent)
  prove every loading: Loading {
    if meets(loading, window)
        and are_drawn_from(loading.left, loading.right, @kinds, counts, @scope.is_mirrored) {
      any a: Int, b: Int { can_share(pounds, a, kilos, b, window) }
    }
  } by {
    loading_is_shared(loading, window, pounds, kilos, @kinds, counts, @scope)
  }

  @spent += effort.per_question
  first_shared(edit pounds, edit kilos, window, @job, edit @spent)
}

// A table in which a sum's cost is the fewest plates that make it, however thick they are.
fn plate_counts(kinds: [Plate], counts: [Int], max_mass: Int) -> Sums {
  var table = sums.no_plates()
  for kind, plate in kinds {
    item = Sum { mass: plate.weight.mass(), cost: 1 }
    table = sums.with_copies(table, counts[kind], item, max_mass, Int.max_value())
  }

  table
}

fn fewest_for(table: [Sum], mass: Int) -> Int {
  sums.between(table, mass, mass).first()?.cost else panic("the rack's plates make its sums")
}

// A way to make up a side from a mass in each unit. A lower `rank` is better.
type Share { rank: Int, pounds: Int, kilos: Int }
Share is Ordered

fn keep_best(edit shares: List<Share>, count: Size) {
  shares.sort()
  shares.truncate(count)
}

// Returns a variety of loadings from these plates, which is empty only if there aren't any.
pub fn Loader.options(edit self, counts: [Int], window: Window) -> List<Sides> {
  first = @find(counts, window) else return []
  edit pounds = @pounds.rack_for(@kinds, counts, @scope, edit @spent)
  edit kilos = @kilos.rack_for(@kinds, counts, @scope, edit @spent)

  // The thinnest shares are the likeliest to fit, but those with the fewest plates may be thick.
  pound_plates = plate_counts(@kinds, counts_in(:lb, @kinds, counts), 2 * window.high)
  kilo_plates = plate_counts(@kinds, counts_in(:kg, @kinds, counts), 2 * window.high)
  var thinnest = List<Share>(), simplest = List<Share>()
  for a in sums.between(pounds.side_sums, 0, window.high) {
    for b in sums.between(kilos.side_sums, window.low - a.mass, window.high - a.mass) {
      if a.length + b.length > 2 * window.sleeve { continue }
      thinnest.push(Share { rank: a.length + b.length, pounds: a.mass, kilos: b.mass })
      plates = fewest_for(pound_plates, 2 * a.mass) + fewest_for(kilo_plates, 2 * b.mass)
      simplest.push(Share { rank: plates, pounds: a.mass, kilos: b.mass })
    }

    keep_best(edit thinnest, shares_tried)
    keep_best(edit simplest, simple_shares_tried)
  }

  var found = Set.of([first])
  for share in thinnest + simplest {
    kilo_splits = kilos.splits(share.kilos, :up_to(splits_tried), edit @spent)
    for a in pounds.splits(share.pounds, :up_to(splits_tried), edit @spent) {
      found.extend(kilo_splits.filter_map(b => joined(a, b, window.sleeve)))
    }
  }

  found.keys()
}

// Returns those of the targets that these plates can load. The search is proved to miss nothing,
// and what it does find is checked here.
pub fn loadable(lots: [Lot], targets: [Target], is_mirrored: Bool) -> List<Target> {
  claim result == targets.filter(target => is_loadable(target, lots, is_mirrored))

  scope = scope_of(targets.map(target => target.window()), is_mirrored)
  var loader = Loader(lots.map(lot => lot.plate), scope)
  counts = loader.counts_of(lots)
  var loaded = List<Target>()
  for target in targets {
    window = target.window()
    prove every loading: Loading {
      if obeys_rules(loading, target, lots, is_mirrored) {
        meets(loading, window)
          and are_drawn_from(loading.left, loading.right, loader.kinds, counts, is_mirrored)
      }
    }

    sides = loader.find(counts, window) else continue
    if not loader.loading_of(sides).is_valid(target, lots, is_mirrored) {
      panic("the loader broke a rule")
    }

    loaded.push(target)
  }

  loaded
}

pub fn can_load(lots: [Lot], target: Target, is_mirrored: Bool) -> Bool {
  claim result == is_loadable(target, lots, is_mirrored)

  not loadable(lots, [target], is_mirrored).is_empty()
}
