// Finds the rows of a comparison: the list, cheaper purchases, and one that's over budget.
part of shopping

// Which purchases aren't known to be the best. Cheaper ones may also be missing.
pub data CutShort { list: Bool = false, cheaper: Bool = false }

pub data Comparison {
  // The recommended purchase, and then cheaper ones.
  purchases: List<Purchase>,
  // A purchase that loads as much as he could with no budget, if that's more.
  unaffordable: Purchase?,
  cut_short: CutShort = CutShort {},
}

// A comparison that's being made.
type Draft {
  // The open goals.
  goals: List<Int>,
  row_count: Int,
  // The most that the next row may cost.
  max_cents: Int,
  rows: List<Basket> = [],
  // Whether the search for the next row was cut short, and the best that it had found by then.
  is_cut_short: Bool = false,
  unfinished: Basket? = none,
  // A basket that loads all the goals, once one has been needed.
  complete: Basket? = none,
}

fn Draft.cut_short(self) -> CutShort {
  list = @rows[0]
  CutShort {
    list: not list.is_cheapest,
    cheaper: @is_cut_short and @row_count > 1 and list.cents > 0,
  }
}

// Looks for a purchase that's as good as `basket` and has no spare plate, and otherwise keeps it.
fn Shop.avoiding_spares(edit self, basket: Basket, goals: [Int]) -> Basket {
  if not @has_spare(basket.packs, goals, basket.loads) { return basket }
  var search = Search {
    wanted: basket.loads,
    max_cents: basket.cents,
    packs: @nothing(),
    best: basket,
    refuses_spares: true,
    stop: :settle(effort.for_ties, @spent()),
  }

  @branch(0, goals, edit search)
  best = search.best else panic("the search began with a purchase")
  Basket { ..@basket_of(best.packs, goals), is_cheapest: basket.is_cheapest }
}

// Adds the best purchase for each row, until the draft is full or a search is cut short.
fn Shop.add_best_rows(edit self, edit draft: Draft, stop: Stop) {
  proved require draft.rows.is_empty() and not draft.is_cut_short
  claim every row in draft.rows { row.is_cheapest }
  claim if stop is :at_end { not draft.is_cut_short }

  for wanted in reverse 0..=draft.goals.size {
    var search = Search { wanted, max_cents: draft.max_cents, packs: @nothing(), stop }
    if wanted == 0 { search.stop = :at_end }  // It goes straight to buying nothing.
    @branch(0, draft.goals, edit search)
    if search.is_cut_short {
      draft.is_cut_short = true
      draft.unfinished = search.best
      return
    }

    best = search.best else continue
    row = Basket { ..best, is_cheapest: true }
    draft.rows.push(if draft.rows.is_empty() { @avoiding_spares(row, draft.goals) } else { row })
    draft.max_cents = best.cents - 1
    if draft.rows.size == draft.row_count { return }
  }
}

// The fallback may start from this basket, and the row over budget shows it. It's searched for
// once.
fn Shop.complete_basket(edit self, edit draft: Draft) -> Basket {
  if draft.complete is some(known) { return known }
  allowed = if draft.is_cut_short { effort.late_over_budget } else { effort.over_budget }
  found = @basket_for_all(draft.goals, allowed)
  draft.complete = found
  found
}

fn Shop.unaffordable(edit self, edit draft: Draft) -> Purchase? {
  if draft.rows[0].loads == draft.goals.size { return none }
  complete = @complete_basket(edit draft)
  @purchase_of(complete)
}

// Finds from 1 to `row_count` purchases. The first is the cheapest of those that load the most
// within the budget, and each of the others is the same for a cent less than the one before. If
// that takes more effort than `limit` allows, it makes do with good ones.
pub fn Shop.compare(edit self, budget: Money?, row_count: Int, limit: Limit?) -> Comparison {
  require row_count >= 1
  claim if limit is none { not result.cut_short.list and not result.cut_short.cheaper }

  max_cents = budget?.units else @cents_for(@everything())
  var draft = Draft { goals: @open_goals(), row_count, max_cents }
  if limit is some(allowed) {
    @add_best_rows(edit draft, :cut_off(@spent().effort + allowed.search))
    if draft.is_cut_short { @add_good_rows(edit draft, allowed.fallback) }
  } else {
    @add_best_rows(edit draft, :at_end)
  }

  cut_short = draft.cut_short()
  purchases = draft.rows.map(row => @purchase_of(row))
  Comparison { purchases, unaffordable: @unaffordable(edit draft), cut_short }
}
