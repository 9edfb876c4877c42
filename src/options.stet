// Picks some ways to load each set, for ordering.stet to choose among. A bar's sleeves hold
// different plates only if its set or round can't be loaded with matching ones. After that, it's
// off the planned weight only if its set or round can't be exact.
import ./counts { Counts, Stacks, without }
import ./demands { Demand }
import ./fewest
import ./loader { Loader, scope_of }
import ./loading { Target, Window }
import ./plan { Lot }
import ./sharing { Sharer }
import ./units { Weight }
import ./wants { want_of, wants_of }

// These trade time against plate moves. They never decide whether a weight can be loaded.
const options_per_set = 48
const twins_per_handle = 8

// A stack for each sleeve of a bar or a pair, and how far that is from the planned weight.
pub data Option { stacks: Stacks, error: Int, plates: Int }

// The searches for matching sleeves, or those for any.
type Finder { loader: Loader, sharer: Sharer }

fn Finder.new(lots: [Lot], wanted: [Demand], is_mirrored: Bool) -> Finder {
  wants = wanted.map(demand => wants_of(demand))
  windows = wants.flat_map(bars => bars.map(want => want.window))
  loader = Loader(lots.map(lot => lot.plate), scope_of(windows, is_mirrored))
  Finder { sharer: Sharer(loader, wants), loader }
}

fn Finder.option(self, take stacks: Stacks, target: Target) -> Option {
  total = target.bar.weight.mass() + 2 * @loader.mass_of(stacks[0])
  Option {
    error: (total - target.weight.mass()).abs(),
    plates: stacks.sum(stack => stack.sum()),
    stacks,
  }
}

fn simplest(options: [Option], count: Int) -> List<Option> {
  options.sorted_by(option => (option.plates, option.error)).first_items(count)
}

// Options for one bar or handle, with sides that meet `window`. If the sides have to match, the
// plain way is among them.
fn Finder.for_bar(
  edit self,
  counts: [Int],
  target: Target,
  window: Window,
  count: Int,
) -> List<Option> {
  found = @loader.options(counts, window)
  var options = simplest(found.map(sides => @option([sides.left, sides.right], target)), count)
  if options.is_empty() or not @loader.scope.is_mirrored { return options }
  per_side = counts.map(plates => plates / 2)
  plates_mass = target.weight.mass() - target.bar.weight.mass()
  for stack in fewest.stacks(@loader.kinds, per_side, window, plates_mass, count) {
    options.push_unique(@option([stack, stack], target))
  }

  options
}

// It may find none for a pair whose sleeves can't match, even if there are some.
fn Finder.for_target(edit self, counts: [Int], target: Target) -> List<Option> {
  window = target.window()
  if not target.bar.is_pair { return @for_bar(counts, target, window, options_per_set) }
  if @loader.scope.is_mirrored {
    handles = @for_bar(counts.map(count => count / 2), target, window, options_per_set)
    return handles.map(handle => @option(handle.stacks + handle.stacks, target))
  }

  var pairs = List<Option>()
  for handle in @for_bar(counts, target, window, options_per_set) {
    side = @loader.mass_of(handle.stacks[0])
    same = Window { ..window, low: side, high: side }
    for twin in @for_bar(without(counts, handle.stacks), target, same, twins_per_handle) {
      pairs.push(@option(handle.stacks + twin.stacks, target))
    }
  }

  // Each way comes in several arrangements of the four sleeves.
  simplest(pairs, 2 * options_per_set)
}

// The options are empty only if there aren't any.
fn Finder.for_set(edit self, counts: [Int], target: Target) -> List<Option> {
  if not target.bar.is_pair { return @for_target(counts, target) }
  stacks = @sharer.find(counts, [want_of(target)]) else return []
  var found = @for_target(counts, target)
  found.push_unique(@option(stacks, target))
  found
}

// Options for each bar of a round. Some of the one's go with some of the other's, unless both are
// empty.
pub data RoundOptions { first: List<Option> = [], second: List<Option> = [] }

// Options for one bar of a round: its own part of a way to load the round, those that the other
// part leaves the plates for, and those that it would have by itself.
fn Finder.for_part(
  edit self,
  counts: [Int],
  target: Target,
  own: [Counts],
  other: [Counts],
) -> List<Option> {
  var found = Set.of(@for_target(counts, target))
  found.extend(@for_target(without(counts, other), target))
  found.add(@option(own, target))
  found.keys()
}

fn Finder.for_round(edit self, counts: [Int], first: Target, second: Target) -> RoundOptions? {
  stacks = try @sharer.find(counts, [want_of(first), want_of(second)])
  split = want_of(first).sleeves
  RoundOptions {
    first: @for_part(counts, first, stacks[..split], stacks[split..]),
    second: @for_part(counts, second, stacks[split..], stacks[..split]),
  }
}

fn exactly(target: Target) -> Target {
  Target { ..target, tolerance: Weight { ..target.tolerance, thousandths: 0 } }
}

fn Finder.best_for_set(edit self, counts: [Int], target: Target) -> List<Option> {
  exact = @for_set(counts, exactly(target))
  if exact.is_empty() { @for_set(counts, target) } else { exact }
}

fn Finder.best_for_round(edit self, counts: [Int], first: Target, second: Target) -> RoundOptions? {
  @for_round(counts, exactly(first), exactly(second)) else @for_round(counts, first, second)
}

pub type Picker { pub readonly counts: Counts, is_mirrored: Bool, even: Finder, uneven: Finder }

pub fn Picker.new(lots: [Lot], wanted: [Demand], is_mirrored: Bool) -> Picker {
  even = Finder(lots, wanted, true)
  Picker {
    counts: even.loader.counts_of(lots),
    is_mirrored,
    even,
    uneven: Finder(lots, wanted, false),
  }
}

// It knows which plate each of an option's counts is for.
pub fn Picker.loader(self) -> read Loader { @even.loader }

pub fn Picker.for_set(edit self, target: Target) -> List<Option> {
  found = @even.best_for_set(@counts, target)
  if found.is_empty() and not @is_mirrored { @uneven.best_for_set(@counts, target) } else { found }
}

pub fn Picker.for_round(edit self, round: Demand) -> RoundOptions {
  second = round.second else panic("a round has two bars")
  if @even.best_for_round(@counts, round.first, second) is some(found) { return found }
  if @is_mirrored { return RoundOptions {} }
  @uneven.best_for_round(@counts, round.first, second) else RoundOptions {}
}
