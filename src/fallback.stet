// Finds good purchases quickly, once the search for the best ones has been cut short.
part of shopping

// The choices that it has some of, lightest first.
fn Basket.lines(self) -> List<Int> {
  List.filled_by(@packs.size, at => at).filter(at => @packs[at] > 0)
}

// Gives up packs until the rest cost no more than `max_cents`. Each is the one that saves the most
// for the weights that it loses, or after `cutoff` just the heaviest.
fn Shop.cut_down(edit self, start: Basket, max_cents: Int, goals: [Int], cutoff: Int) -> Basket {
  var basket = copy start
  while basket.cents > max_cents and @spent().effort < cutoff {
    smaller = basket.lines().map(at => {
      var packs = copy basket.packs
      packs[at] -= 1
      @basket_of(packs, goals)
    })

    // Saving more than he has to is worth nothing.
    basket = smaller.max_by(other => {
      (
        (basket.cents - max(other.cents, max_cents)) / (basket.loads - other.loads),
        other.loads,
        -other.cents,
      )
    }) else panic("a basket that costs something has a pack")
  }

  var packs = copy basket.packs
  for at in reverse basket.lines() {
    if @choices[at].offer.price == 0 { continue }
    while packs[at] > 0 and @cents_for(packs) > max_cents { packs[at] -= 1 }
  }

  @basket_of(packs, goals)
}

// Looks for a better basket that has all of the `kept` packs.
fn Shop.better_with(
  edit self,
  kept: [Int],
  basket: Basket,
  max_cents: Int,
  goals: [Int],
  cutoff: Int,
) -> Basket? {
  for (wanted, cents) in [(basket.loads + 1, max_cents), (basket.loads, basket.cents - 1)] {
    var search = Search { wanted, max_cents: cents, packs: kept, stop: :cut_off(cutoff) }
    @branch(0, goals, edit search)
    if search.best is some(best) { return @basket_of(best.packs, goals) }
  }

  none
}

// Gives up a few lines of about the same size, and tries to spend their money better. With so
// little to spend, each search is short.
fn Shop.better_than(
  edit self,
  basket: Basket,
  max_cents: Int,
  goals: [Int],
  cutoff: Int,
) -> Basket? {
  lines = basket.lines()
  for width in min(1, lines.size)..=lines.size {
    for first in 0..=lines.size - width {
      var kept = copy basket.packs
      for at in lines[first..first + width] { kept[at] = 0 }
      if @better_with(kept, basket, max_cents, goals, cutoff) is some(better) { return better }
    }
  }

  none
}

// Adds the rows that a draft lacks because its search was cut short.
fn Shop.add_good_rows(edit self, edit draft: Draft, max_effort: Int) {
  has_list = not draft.rows.is_empty()
  start: Basket = draft.unfinished else draft.rows.last() else @complete_basket(edit draft)
  cutoff = @spent().effort + max_effort
  goals = draft.goals
  var row = @basket_of(start.packs, goals)
  while draft.rows.size < draft.row_count and draft.max_cents >= 0 {
    row = @cut_down(row, draft.max_cents, goals, cutoff)
    halfway = (@spent().effort + cutoff) / 2  // The other half is for the rows below.
    while @better_than(row, draft.max_cents, goals, halfway) is some(better) { row = better }

    // It takes the place of any row that it beats, even the list.
    draft.rows.retain(dearer => dearer.loads > row.loads)
    draft.rows.push(row)
    draft.max_cents = row.cents - 1
    if @spent().effort >= cutoff { break }
  }

  if has_list { return }
  list = @avoiding_spares(draft.rows[0], goals)
  draft.rows.retain(other => other.cents < list.cents)
  draft.rows.insert(0, list)
}
