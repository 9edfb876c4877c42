// Chooses a loading for each set of a lift, and an order for its plates, so that few have to move.
//
// A sleeve is a stack: a plate comes off only after those outside it. The search is a beam over the
// sets. It puts off ordering the plates that go on together, which it keeps as one layer, until a
// later set shows which of them should have been inside. It can miss the very fewest moves, since
// the beam is narrow, and since it tries only one way to take off some of the plates that a layer
// could keep.
import ./loader { Loader, scope_of }
import ./loading { Loading, Target, stack_mass }
import ./plan { Lot, Plate }
import ./rack { Counts, Sides }

// These trade time against plate moves. They never decide whether a weight can be loaded.
const options_per_set = 48
const beam_width = 64

// One sleeve's layers, innermost first. Its first `kept` plates stayed on from the set before.
type Sleeve { layers: List<Counts> = [], kept: Int = 0 }

// Returns the sleeve that holds `wanted`, leaving on all that it can of its first `depth` layers,
// but no plate that's lighter than the kind `lightest`.
fn Sleeve.changed_to(self, wanted: [Int], depth: Int, lightest: Int) -> Sleeve {
  var next = Sleeve {}, missing = copy wanted
  for layer in @layers.first_items(depth) {
    staying = List.filled_by(layer.size, kind => if kind <= lightest {
      min(layer[kind], missing[kind])
    } else {
      0
    })

    for kind, count in staying { missing[kind] -= count }
    next.kept += staying.sum()
    if staying.sum() > 0 { next.layers.push(staying) }
    if staying != layer { break }
  }

  if missing.sum() > 0 { next.layers.push(missing) }
  next
}

// Changes the sleeve as someone would who always loads heaviest first: whatever is lighter than the
// first difference comes off.
fn Sleeve.restacked_to(self, wanted: [Int]) -> Sleeve {
  var kind = 0
  while kind < wanted.size and @layers.sum(layer => layer[kind]) == wanted[kind] { kind += 1 }
  @changed_to(wanted, @layers.size, kind)
}

// Every plate that goes on comes off again, so it's enough to count those that go on. Ties go to
// the closer weights, and then to the bars with fewer plates.
type Score { put_on: Int = 0, error: i128 = 0, plates: Int = 0 }
Score is Ordered

// A way to get through the sets so far. `parent` is its position in the beam before.
type Route {
  left: Sleeve = Sleeve {},
  right: Sleeve = Sleeve {},
  score: Score = Score {},
  parent: Int = 0,
}

type Option { sides: Sides, error: Int, plates: Int }

fn Route.then(self, parent: Int, option: Option, take left: Sleeve, take right: Sleeve) -> Route {
  score = Score {
    put_on: @score.put_on + option.plates - left.kept - right.kept,
    error: @score.error + option.error,
    plates: @score.plates + option.plates,
  }

  Route { left, right, score, parent }
}

fn extended(beam: [Route], options: [Option]) -> List<Route> {
  var routes = List<Route>()
  for parent, route in beam {
    for option in options {
      sides = option.sides

      // Taking off more than he has to now can save more later.
      var most_kept = -1
      for depth in 0..=max(route.left.layers.size, route.right.layers.size) {
        left = route.left.changed_to(sides.left, depth, sides.left.size)
        right = route.right.changed_to(sides.right, depth, sides.right.size)
        if left.kept + right.kept == most_kept { break }  // Deeper layers can't stay on either.
        most_kept = left.kept + right.kept
        routes.push(route.then(parent, option, left, right))
      }

      left = route.left.restacked_to(sides.left)
      right = route.right.restacked_to(sides.right)
      if 0 < left.kept + right.kept < most_kept {
        routes.push(route.then(parent, option, left, right))
      }
    }
  }

  routes.sort_by(route => route.score)
  var seen = Set<(List<Counts>, List<Counts>)>(), best = List<Route>()
  for route in take routes {
    if best.size == beam_width { break }
    if seen.add((route.left.layers, route.right.layers)) { best.push(route) }
  }

  best
}

// Lists a sleeve's plates so that they begin with `inner`, the ones that the next set keeps. The
// rest of each layer goes heaviest first.
fn stacked(loader: Loader, sleeve: Sleeve, inner: [Plate]) -> List<Plate> {
  var plates = copy inner
  var listed = loader.counts_of(inner.map(plate => Lot { plate, count: 1 }))
  for layer in sleeve.layers {
    for kind, count in layer {
      plates.grow_by(max(count - listed[kind], 0), loader.kinds[kind])
      listed[kind] = max(listed[kind] - count, 0)
    }
  }

  if listed.sum() > 0 { panic("a kept plate was on the sleeve") }
  plates
}

fn traced_back(loader: Loader, beams: [List<Route>]) -> List<Loading> {
  var loadings = List<Loading>(), at = 0, inner = Loading {}
  for beam in reverse beams {
    route = beam[at]
    left = stacked(loader, route.left, inner.left)
    right = stacked(loader, route.right, inner.right)
    inner = Loading { left: left[..route.left.kept], right: right[..route.right.kept] }
    loadings.push(Loading { left, right })
    at = route.parent
  }

  loadings.reversed()
}

fn options_for(edit loader: Loader, counts: [Int], target: Target) -> List<Option> {
  options = loader.options(counts, target.window()).map(sides => {
    total = target.bar.weight.mass() + 2 * stack_mass(loader.plates_of(sides.left))
    Option {
      sides,
      error: (total - target.weight.mass()).abs(),
      plates: sides.left.sum() + sides.right.sum(),
    }
  })

  options.sorted_by(option => (option.plates, option.error)).first_items(options_per_set)
}

// Returns a loading for each target, or none for one that can't be loaded. The bar starts empty.
// The sides hold different plates only for a weight that can't be loaded any other way.
pub fn loadings_for(lots: [Lot], targets: [Target], is_mirrored: Bool) -> List<Loading?> {
  plates = lots.map(lot => lot.plate)
  windows = targets.map(target => target.window())
  var even = Loader(plates, scope_of(windows, true))
  var uneven = Loader(plates, scope_of(windows, false))
  counts = even.counts_of(lots)

  start = [Route {}]
  var beams = List<List<Route>>(), loadable = List<Int>()
  for at, target in targets {
    var options = options_for(edit even, counts, target)
    if options.is_empty() and not is_mirrored { options = options_for(edit uneven, counts, target) }
    if options.is_empty() { continue }
    beam = extended(if beams.last() is some(last) { last[..] } else { start[..] }, options)
    beams.push(beam)
    loadable.push(at)
  }

  var loadings = List<Loading?>.filled(targets.size, none)
  for step, found in traced_back(even, beams) { loadings[loadable[step]] = found }
  loadings
}

fn stack_moves(from: [Plate], to: [Plate]) -> Int {
  var shared = 0
  while shared < min(from.size, to.size) and from[shared] == to[shared] { shared += 1 }
  from.size + to.size - 2 * shared
}

// How many plates come off or go on to get from one loading to the next.
pub fn moves(from: Loading, to: Loading) -> Int {
  stack_moves(from.left, to.left) + stack_moves(from.right, to.right)
}
