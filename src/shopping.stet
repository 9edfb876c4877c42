// Finds the cheapest purchases, by branch and bound over the price list.
import ./choices { Choice, lightest_first }
import ./counts { Counts, is_within, total_of }
import ./demands { Demand }
import ./effort { Allowance, Limit, Spent, Stop }
import ./loader { Loader, scope_of }
import ./loading { Window }
import ./plan { Lot, Offer }
import ./price_floor { PriceFloor }
import ./rack { Sides }
import ./sharing { Sharer }
import ./units { Money }
import ./wants { Want, totals_of, wants_of, whole_of }

part comparing, fallback

// No round takes more plates than this, even if they're the lightest that a plan can name.
const max_packs = 8 * (units.max_mass / units.WeightUnit.lb.thousandth)
type Packs = Int where 0 <= it <= max_packs

// A line of a shopping list.
pub data Item { offer: Offer, packs: Packs }

pub fn Item.lot(self) -> Lot {
  claim result.plate == @offer.plate
  claim result.count == if @offer.pack is :pair { 2 * @packs } else { @packs }

  Lot { plate: @offer.plate, count: @packs * @offer.pack.plates }
}

pub spec fn cents_of(items: [Item]) -> Int {
  items.sum(item => item.packs * item.offer.price.units)
}

pub fn Item.cost(self) -> Money {
  claim result.units == @packs * @offer.price.units

  Money.units(@offer.price.units * @packs)
}

// `loads` counts the targets that can be loaded once the items are bought. `is_cheapest` is true if
// a search has shown that nothing cheaper loads as many, and false if it stopped too soon.
pub data Purchase { items: List<Item>, loads: Int, is_cheapest: Bool }

pub fn Purchase.cost(self) -> Money {
  claim result.units == cents_of(@items)

  Money.units(@items.sum(item => item.packs * item.offer.price.units))
}

// `whole` is what all of its sleeves have to meet between them.
type Goal { whole: Window, question: Question }

// What was found last is often still possible, and is quick to try.
type Question =
  | single(window: Window, last_loading: Sides?)
  | shared(wants: List<Want>, bounds: Bounds)

// Sharing plates out is slow, so more is remembered: the plates that the latest layouts took, and
// the latest sets of plates that had none.
type Bounds { enough: List<Counts> = [], too_few: List<Counts> = [] }

const max_remembered_bounds = 64

fn Bounds.verdict(self, counts: [Int], edit spent: Int) -> Bool? {
  for _, used in reverse @enough {
    spent += effort.per_bound
    if is_within(used, counts) { return true }
  }

  for _, tried in reverse @too_few {
    spent += effort.per_bound
    if is_within(counts, tried) { return false }
  }

  none
}

fn remember(edit latest: List<Counts>, counts: [Int]) {
  if latest.size == max_remembered_bounds { _ = latest.remove(0) }
  latest.push(counts)
}

fn goal_of(demand: Demand) -> Goal {
  wants = wants_of(demand)
  Goal {
    whole: whole_of(wants),
    question: if demand.is_single() {
      :single(wants[0].window, none)
    } else {
      :shared(wants, Bounds {})
    },
  }
}

pub type Shop {
  loader: Loader,
  sharer: Sharer,
  floor: PriceFloor,
  owned: Counts,
  // A list of `packs` has a number for each of these.
  choices: List<Choice>,
  // Lightest first. A list of `goals` has positions in this one, in order.
  goals: List<Goal>,
  branch_count: Int = 0,
  bounds_spent: Int = 0,
  rough_spent: Int = 0,
}

pub fn Shop.new(owned: [Lot], offers: [Offer], wanted: [Demand], is_mirrored: Bool) -> Shop {
  goals = wanted.map(demand => goal_of(demand)).sorted_by(goal => goal.whole.low)
  windows = wanted.filter(demand => demand.is_single()).map(demand => demand.first.window())
  shared = wanted.filter(demand => not demand.is_single()).map(demand => wants_of(demand))
  plates = owned.map(lot => lot.plate) + offers.map(offer => offer.plate)
  loader = Loader(plates, scope_of(windows, is_mirrored))
  counts = loader.counts_of(owned)
  open = lightest_first(offers, loader, counts, shared)
  Shop {
    floor: PriceFloor(loader.kinds, counts, open, totals_of(goals.map(goal => goal.whole))),
    sharer: Sharer(loader, shared),
    loader,
    owned: counts,
    choices: open,
    goals,
  }
}

fn Shop.spent_on_sharing(self) -> Int { @sharer.spent + @bounds_spent }

fn Shop.spent(self) -> Spent {
  on_branches = @branch_count * @choices.size * effort.per_branch_offer
  Spent {
    effort: on_branches + @loader.spent + @spent_on_sharing() + @floor.spent,
    rough: @rough_spent,
  }
}

fn Shop.counts_with(self, packs: [Int]) -> Counts {
  var counts = copy @owned
  for at, choice in @choices { counts[choice.kind] += packs[at] * choice.offer.pack.plates }
  counts
}

fn Shop.cents_for(self, packs: [Int]) -> Int {
  var cents = 0
  for at, choice in @choices { cents += packs[at] * choice.offer.price.units }
  cents
}

fn Shop.can_load(edit self, goal: Int, counts: [Int]) -> Bool {
  match edit @goals[goal].question {
    :single(window, last_loading) => {
      if last_loading is some(sides) and sides.are_within(counts) { return true }
      sides = @loader.find(counts, window) else return false
      last_loading = sides
    }
    :shared(wants, bounds) => {
      if bounds.verdict(counts, edit @bounds_spent) is some(known) { return known }
      stacks = @sharer.find(counts, wants) else {
        remember(edit bounds.too_few, counts)
        return false
      }

      remember(edit bounds.enough, total_of(stacks, counts.size))
    }
  }

  true
}

fn Shop.goals_with(edit self, packs: [Int]) -> List<Int> {
  counts = @counts_with(packs)
  List.filled_by(@goals.size, goal => goal).filter(goal => @can_load(goal, counts))
}

// Returns those of `goals` that can be loaded, or none as soon as that's fewer than `wanted`.
fn Shop.loadable(edit self, goals: [Int], counts: [Int], wanted: Int) -> List<Int>? {
  var kept = List<Int>()
  for at, goal in goals {
    if kept.size + goals.size - at < wanted { return none }
    if @can_load(goal, counts) { kept.push(goal) }
  }

  if kept.size < wanted { none } else { kept }
}

// Drops packs until dropping any other would leave fewer than `wanted` of the goals. This gets the
// search to a low price quickly, and is all that keeps needless free plates off the list.
fn Shop.trim(edit self, edit packs: List<Int>, goals: [Int], wanted: Int) {
  for at in reverse 0..packs.size {
    while packs[at] > 0 {
      packs[at] -= 1
      if @loadable(goals, @counts_with(packs), wanted) is none {
        packs[at] += 1
        break
      }
    }
  }
}

// Whether `wanted` of the goals could still be loaded without half of some pair.
fn Shop.has_spare(edit self, packs: [Int], goals: [Int], wanted: Int) -> Bool {
  for at, choice in copy @choices {
    if packs[at] == 0 or choice.offer.pack is :each { continue }
    var counts = @counts_with(packs)
    counts[choice.kind] -= 1
    if @loadable(goals, counts, wanted) is not none { return true }
  }

  false
}

// A purchase as the searches keep it, with packs of which he needs every one. `loads` counts only
// the open goals.
type Basket { packs: List<Int>, cents: Int, loads: Int, is_cheapest: Bool = false }

// Drops the packs that he can do without.
fn Shop.basket_of(edit self, take packs: List<Int>, goals: [Int]) -> Basket {
  counts = @counts_with(packs)
  loaded = goals.filter(goal => @can_load(goal, counts))
  @trim(edit packs, loaded, loaded.size)
  Basket { cents: @cents_for(packs), packs, loads: loaded.size }
}

// A search for the cheapest way to load `wanted` goals.
type Search {
  wanted: Int,
  // Only purchases that cost no more than this are still of interest.
  max_cents: Int,
  // It only adds to the packs that it starts with.
  packs: List<Int>,
  best: Basket? = none,
  refuses_spares: Bool = false,
  stop: Stop,
  is_cut_short: Bool = false,
}

// The choices before `next` are made, and they rule out every goal but `goals`.
fn Shop.branch(edit self, next: Int, goals: [Int], edit search: Search) {
  claim search.stop == old search.stop
  claim if search.stop is :at_end { search.is_cut_short == old search.is_cut_short }

  unspent = search.max_cents - @cents_for(search.packs)
  if unspent < 0 { return }
  if search.stop.is_reached(@spent(), has_found: search.best is not none) {
    search.is_cut_short = true
    return
  }

  @branch_count += 1
  @rough_spent += effort.rough_per_branch
  var counts = @counts_with(search.packs)

  // Rule out the heaviest goals while they're too dear. Light ones seldom are, so they aren't
  // tried.
  most_mass = @floor.most_mass(counts, next, unspent)
  var end = goals.partition_point(goal => @goals[goal].whole.low <= most_mass)
  if end < search.wanted { return }
  prices = @floor.prices(counts, next, unspent)
  @rough_spent += prices.sum_count()
  while end > 0 and not @floor.may_afford(prices, @goals[goals[end - 1]].whole, unspent) {
    end -= 1
    if end < search.wanted { return }
  }

  // Enough goals have to load if all that's unspent could be spent on each of the later choices.
  for choice in @choices[next..] {
    counts[choice.kind] += choice.affordable(unspent) * choice.offer.pack.plates
  }

  spent_before = @spent_on_sharing()
  still_possible = @loadable(goals[..end], counts, search.wanted)
  @rough_spent += (@spent_on_sharing() - spent_before) / effort.sharing_per_rough
  possible = still_possible else return
  if next == @choices.size {
    var packs = copy search.packs
    @trim(edit packs, possible, search.wanted)
    if search.refuses_spares and @has_spare(packs, possible, search.wanted) { return }
    cents = @cents_for(packs)
    search.max_cents = cents - 1
    search.best = Basket { packs, cents, loads: search.wanted }
    return
  }

  kept = search.packs[next]
  for packs in kept..=min(kept + @choices[next].affordable(unspent), @choices[next].most) {
    search.packs[next] = packs
    @branch(next + 1, possible, edit search)
  }

  search.packs[next] = kept
}

fn Shop.purchase_of(edit self, basket: Basket) -> Purchase {
  packs = basket.packs
  var items = List<Item>()
  for at, choice in reverse @choices {
    if packs[at] > 0 { items.push(Item { offer: choice.offer, packs: packs[at] }) }
  }

  Purchase { items, loads: @goals_with(packs).size, is_cheapest: basket.is_cheapest }
}

fn Shop.everything(self) -> List<Int> { @choices.map(choice => choice.most) }
fn Shop.nothing(self) -> List<Int> { List.filled(@choices.size, 0) }

// The goals that he can't load now, and could if he bought enough.
fn Shop.open_goals(edit self) -> List<Int> {
  already = Set.of(@goals_with(@nothing()))
  @goals_with(@everything()).filter(goal => not already.has(goal))
}

// Returns a basket that loads all of the open `goals`.
fn Shop.basket_for_all(edit self, goals: [Int], allowed: Allowance) -> Basket {
  var search = Search {
    wanted: goals.size,
    max_cents: @cents_for(@everything()),
    packs: @nothing(),
    stop: :settle(allowed, @spent()),
  }

  @branch(0, goals, edit search)
  best = search.best else panic("buying everything loads the open goals")
  Basket { ..best, is_cheapest: not search.stop.is_reached(@spent(), has_found: true) }
}

// Returns a purchase that loads all that any purchase can, and has no pack that it could do
// without. Finding one is quick, and what's `allowed` goes into finding a cheaper one.
pub fn Shop.estimate(edit self, allowed: Allowance) -> Purchase {
  basket = @basket_for_all(@open_goals(), allowed)
  @purchase_of(basket)
}
