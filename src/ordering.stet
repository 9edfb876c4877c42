// Chooses a loading for each set of a lift, and an order for its plates, so that few have to move.
//
// A sleeve is a stack: a plate comes off only after those outside it. The search is a beam over the
// sets. It puts off ordering the plates that go on together, which it keeps as one layer, until a
// later set shows which of them should have been inside. It can miss the very fewest moves, since
// the beam is narrow, and since it tries only one way to take off some of the plates that a layer
// could keep. So a second search, which misses nothing, tries only loading heaviest first. The
// lifts of a superset are searched one after the other, both ways round.
import ./counts { Counts, is_within, total_of, without }
import ./demands { Demand, Setup }
import ./loader { Loader }
import ./loading { Target }
import ./options { Option, Picker }
import ./plan { Lot, Plate }

// This trades time against plate moves. It never decides whether a weight can be loaded.
const beam_width = 64

// One sleeve's layers, innermost first. Its first `kept` plates stayed on from the set before.
type Sleeve { layers: List<Counts> = [], kept: Int = 0 }

// Returns the sleeve that holds `wanted`, leaving on all that it can of its first `depth` layers,
// but no plate that's lighter than the kind `lightest`.
fn Sleeve.changed_to(self, wanted: [Int], depth: Int, lightest: Int) -> Sleeve {
  var next = Sleeve {}, missing = copy wanted
  for layer in @layers.first_items(depth) {
    staying = List.filled_by(layer.size, kind => if kind <= lightest {
      min(layer[kind], missing[kind])
    } else {
      0
    })

    for kind, count in staying { missing[kind] -= count }
    next.kept += staying.sum()
    if staying.sum() > 0 { next.layers.push(staying) }
    if staying != layer { break }
  }

  if missing.sum() > 0 { next.layers.push(missing) }
  next
}

// A deeper layer can stay on only if all of the first `depth` did.
fn Sleeve.may_keep_more(self, depth: Int, kept: Int) -> Bool {
  depth < @layers.size and kept == @layers[..depth].sum(layer => layer.sum())
}

// Changes the sleeve as someone would who always loads heaviest first: whatever is lighter than the
// first difference comes off.
fn Sleeve.restacked_to(self, wanted: [Int]) -> Sleeve {
  var kind = 0
  while kind < wanted.size and @layers.sum(layer => layer[kind]) == wanted[kind] { kind += 1 }
  @changed_to(wanted, @layers.size, kind)
}

// Every plate that goes on comes off again, so it's enough to count those that go on. Ties go to
// the closer weights, and then to the bars with fewer plates.
type Score { put_on: Int = 0, error: i128 = 0, plates: Int = 0 }
Score is Ordered

fn Score.plus(self, other: Score) -> Score {
  Score {
    put_on: @put_on + other.put_on,
    error: @error + other.error,
    plates: @plates + other.plates,
  }
}

// A way to get through the sets so far. `parent` is its position in the beam before.
type Route { sleeves: List<Sleeve>, score: Score = Score {}, parent: Int = 0 }

fn kept_on(sleeves: [Sleeve]) -> Int { sleeves.sum(sleeve => sleeve.kept) }

fn Route.then(self, parent: Int, option: Option, take sleeves: List<Sleeve>) -> Route {
  score = Score {
    put_on: @score.put_on + option.plates - kept_on(sleeves),
    error: @score.error + option.error,
    plates: @score.plates + option.plates,
  }

  Route { sleeves, score, parent }
}

fn Route.restacked_to(self, stacks: [Counts]) -> List<Sleeve> {
  List.filled_by(stacks.size, at => @sleeves[at].restacked_to(stacks[at]))
}

fn extended(beam: [Route], choices: [Option]) -> List<Route> {
  var routes = List<Route>()
  for parent, route in beam {
    deepest = route.sleeves.map(sleeve => sleeve.layers.size).max() else panic("a bar has sleeves")
    for option in choices {
      stacks = option.stacks

      // Taking off more than he has to now can save more later.
      var most_kept = -1
      for depth in 0..=deepest {
        changed = List.filled_by(
          stacks.size,
          at => route.sleeves[at].changed_to(stacks[at], depth, stacks[at].size),
        )
        if kept_on(changed) == most_kept { break }  // Deeper layers can't stay on either.
        most_kept = kept_on(changed)
        is_last = every at, sleeve in route.sleeves {
          not sleeve.may_keep_more(depth, changed[at].kept)
        }

        routes.push(route.then(parent, option, changed))
        if is_last { break }
      }

      if most_kept < 2 { continue }
      restacked = route.restacked_to(stacks)
      if 0 < kept_on(restacked) < most_kept { routes.push(route.then(parent, option, restacked)) }
    }
  }

  routes.sort_by(route => route.score)
  var seen = Set<List<List<Counts>>>(), best = List<Route>()
  for route in take routes {
    if best.size == beam_width { break }
    if seen.add(route.sleeves.map(sleeve => sleeve.layers)) { best.push(route) }
  }

  best
}

// Loading heaviest first, the moves to come depend only on what's on the bar. So it's enough to
// keep the best route to each option.
fn extended_heaviest_first(beam: [Route], choices: [Option]) -> List<Route> {
  best = choices.filter_map(option => {
    routes = List.filled_by(
      beam.size,
      parent => beam[parent].then(parent, option, beam[parent].restacked_to(option.stacks)),
    )
    routes.min_by(route => route.score)
  })

  best.sorted_by(route => route.score)
}

// Lists a sleeve's plates so that they begin with `inner`, the ones that the next set keeps. The
// rest of each layer goes heaviest first.
fn stacked(loader: Loader, sleeve: Sleeve, inner: [Plate]) -> List<Plate> {
  var plates = copy inner
  var listed = loader.counts_of(inner.map(plate => Lot { plate, count: 1 }))
  for layer in sleeve.layers {
    for kind, count in layer {
      plates.grow_by(max(count - listed[kind], 0), loader.kinds[kind])
      listed[kind] = max(listed[kind] - count, 0)
    }
  }

  if listed.sum() > 0 { panic("a kept plate was on the sleeve") }
  plates
}

// Returns the steps of the best route that `extend` leads to, one for each set. The bar starts
// empty, and a set with no options is passed over.
fn steps_by(sets: [List<Option>], extend: fn([Route], [Option]) -> List<Route>) -> List<Route?> {
  var beams = List<List<Route>>(), loadable = List<Int>()
  for at, choices in sets {
    first = choices.first() else continue
    start = [Route { sleeves: List.filled(first.stacks.size, Sleeve {}) }]
    beam = extend(if beams.last() is some(last) { last[..] } else { start[..] }, choices)
    beams.push(beam)
    loadable.push(at)
  }

  var steps = List<Route?>.filled(sets.size, none), at = 0
  for step, beam in reverse beams {
    steps[loadable[step]] = beam[at]
    at = beam[at].parent
  }

  steps
}

// The score of a whole route is that of its last step.
fn score_of(steps: [Route?]) -> Score { steps.filter_map(step => step?.score).last() else Score {} }

fn best_steps(sets: [List<Option>]) -> List<Route?> {
  any_order = steps_by(sets, extended)
  in_order = steps_by(sets, extended_heaviest_first)
  if score_of(in_order) < score_of(any_order) { in_order } else { any_order }
}

// Puts the plates of each step in order, from the last step back.
fn setups_of(loader: Loader, steps: [Route?]) -> List<Setup?> {
  var setups = List<Setup?>.filled(steps.size, none), inner = List<List<Plate>>()
  for set, step in reverse steps {
    route = step else continue
    inner.grow_to(route.sleeves.size, [])
    stacks = List.filled_by(inner.size, at => stacked(loader, route.sleeves[at], inner[at]))
    inner = List.filled_by(stacks.size, at => copy stacks[at][..route.sleeves[at].kept])
    setups[set] = Setup.of_sleeves(stacks)
  }

  setups
}

// Returns a setup for each of one lift's targets, or none for one that can't be loaded.
pub fn setups_for(lots: [Lot], targets: [Target], is_mirrored: Bool) -> List<Setup?> {
  var picker = Picker(lots, targets.map(target => Demand { first: target }), is_mirrored)
  steps = best_steps(targets.map(target => picker.for_set(target)))
  setups_of(picker.loader(), steps)
}

// Keeps the options of each round that leave enough plates for one of the other bar's.
fn leaving_room(own: [List<Option>], other: [List<Counts>], counts: [Int]) -> List<List<Option>> {
  List.filled_by(own.size, round => own[round].filter(option => {
    rest = without(counts, option.stacks)
    other[round].any(used => is_within(used, rest))
  }))
}

// The plates that each step has on its bar, as a list of one or none.
fn plates_used(steps: [Route?], kind_count: Int) -> List<List<Counts>> {
  steps.map(step => {
    route = step else return []
    layers = route.sleeves.flat_map(sleeve => sleeve.layers)
    [total_of(layers, kind_count)]
  })
}

// Lets one lift choose first, from any plates that the other can do without. The other makes the
// best of what's left.
fn in_turn(
  leader: [List<Option>],
  follower: [List<Option>],
  counts: [Int],
) -> (List<Route?>, List<Route?>) {
  possible = follower.map(choices => choices.map(option => total_of(option.stacks, counts.size)))
  led = best_steps(leaving_room(leader, possible, counts))
  followed = best_steps(leaving_room(follower, plates_used(led, counts.size), counts))
  (led, followed)
}

// Returns the setups of a superset's first lift, and those of its second.
pub fn setups_for_rounds(
  lots: [Lot],
  rounds: [Demand],
  is_mirrored: Bool,
) -> (List<Setup?>, List<Setup?>) {
  var picker = Picker(lots, rounds, is_mirrored)
  found = rounds.map(round => picker.for_round(round))
  first = found.map(round => round.first)
  second = found.map(round => round.second)
  (a, b) = in_turn(first, second, picker.counts)
  (d, c) = in_turn(second, first, picker.counts)
  if score_of(c).plus(score_of(d)) < score_of(a).plus(score_of(b)) {
    return (setups_of(picker.loader(), c), setups_of(picker.loader(), d))
  }

  (setups_of(picker.loader(), a), setups_of(picker.loader(), b))
}

fn stack_moves(from: [Plate], to: [Plate]) -> Int {
  var shared = 0
  while shared < min(from.size, to.size) and from[shared] == to[shared] { shared += 1 }
  from.size + to.size - 2 * shared
}

// How many plates come off or go on to get from one setup of a bar or a pair to the next.
pub fn moves(from: Setup, to: Setup) -> Int {
  var before = from.sleeves(), after = to.sleeves(), total = 0
  before.grow_to(after.size, [])
  after.grow_to(before.size, [])
  for at, stack in before { total += stack_moves(stack, after[at]) }
  total
}
