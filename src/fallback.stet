// Finds good purchases quickly, once the search for the best ones has been cut short.
part of shopping

// Packs of which he needs every one. `loads` counts only the open goals.
type Basket { packs: List<Int>, cents: Int, loads: Int }

// Drops the packs that he can do without.
fn Shop.basket_of(edit self, take packs: List<Int>, goals: [Int]) -> Basket {
  counts = @counts_with(packs)
  loaded = goals.filter(goal => @can_load(goal, counts))
  @trim(edit packs, loaded, loaded.size)
  Basket { cents: @cents_for(packs), packs, loads: loaded.size }
}

// The choices that it has some of, lightest first.
fn Basket.lines(self) -> List<Int> {
  List.filled_by(@packs.size, at => at).filter(at => @packs[at] > 0)
}

// Gives up packs until the rest cost no more than `max_cents`. Each is the one that saves the most
// for the weights that it loses, or after `cutoff` just the heaviest.
fn Shop.cut_down(edit self, start: Basket, max_cents: Int, goals: [Int], cutoff: Int) -> Basket {
  var basket = copy start
  while basket.cents > max_cents and @spent() < cutoff {
    smaller = basket.lines().map(at => {
      var packs = copy basket.packs
      packs[at] -= 1
      @basket_of(packs, goals)
    })

    // Saving more than he has to is worth nothing.
    basket = smaller.max_by(other => {
      (
        (basket.cents - max(other.cents, max_cents)) / (basket.loads - other.loads),
        other.loads,
        -other.cents,
      )
    }) else panic("a basket that costs something has a pack")
  }

  var packs = copy basket.packs
  for at in reverse basket.lines() {
    if @choices[at].offer.price == 0 { continue }
    while packs[at] > 0 and @cents_for(packs) > max_cents { packs[at] -= 1 }
  }

  @basket_of(packs, goals)
}

// Adds rows to a comparison whose next one may cost `max_cents`. `found` is the best that the
// search for that one had when it stopped.
fn Shop.fill_in(
  edit self,
  edit rows: List<Basket>,
  row_count: Int,
  found: List<Int>?,
  max_cents: Int,
  goals: [Int],
  max_effort: Int,
) {
  has_list = not rows.is_empty()
  start: List<Int> = found else rows.last()?.packs else @without_budget(goals).0
  cutoff = @spent() + max_effort
  var row = @basket_of(start, goals), limit = max_cents
  while rows.size < row_count and limit >= 0 {
    row = @cut_down(row, limit, goals, cutoff)
    rows.push(row)
    limit = row.cents - 1
  }

  if has_list { return }
  list = @avoiding_spares(rows[0], goals)
  rows.retain(other => other.cents < list.cents)
  rows.insert(0, list)
}
