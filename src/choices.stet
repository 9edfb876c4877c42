// Works out how many packs of each offer the search for purchases has to consider.
import ./loader { Loader }
import ./plan { Offer }

// An offer, with its kind of plate in the loader, and the most packs of it that are worth trying.
pub data Choice { offer: Offer, kind: Int, most: Int }

pub fn Choice.affordable(self, cents: Int) -> Int {
  if @offer.price == 0 { @most } else { min(@most, cents / @offer.price.units) }
}

// Returns m if a plate of `big` can always stand in for m of `small`: it weighs the same, is no
// thicker and no dearer, and never runs out.
fn stands_in_for(big: Offer, small: Offer) -> Int? {
  if big.stock is not none or big.plate.weight.mass() % small.plate.weight.mass() != 0 {
    return none
  }

  m = big.plate.weight.mass() / small.plate.weight.mass()
  is_as_thin = big.plate.thickness.nanometers() <= m * small.plate.thickness.nanometers()
  is_as_cheap = big.price.units * small.pack.plates <= m * small.price.units * big.pack.plates
  if m >= 2 and is_as_thin and is_as_cheap { m } else { none }
}

// Suppose that he has at least 5m - 2 small plates, and buys 2m or more of them here. He loses
// nothing by buying two big ones in place of those: a loading that's then short of small plates has
// at least 3m - 1 on the bar, among which are two groups of m that each share a side.
fn most_before_exchange(m: Int, owned: Int) -> Int { max(2 * m, 5 * m - 2 - owned) - 1 }

fn choice_for(offer: Offer, offers: [Offer], loader: Loader, owned: [Int]) -> Choice {
  kind = loader.kind_of(offer.plate)
  var most = max(loader.scope.room_for(offer.plate) - owned[kind], 0).ceil_div(offer.pack.plates)
  if offer.stock is some(stock) { most = min(most, stock) }
  for m in offers.filter_map(big => stands_in_for(big, offer)) {
    most = min(most, most_before_exchange(m, owned[kind]) / offer.pack.plates)
  }

  Choice { offer, kind, most }
}

// Lightest first. Small plates are the worst value by weight, so a branch of the search that has
// too many of them soon runs out of money.
pub fn lightest_first(offers: [Offer], loader: Loader, owned: [Int]) -> List<Choice> {
  offers.map(offer => choice_for(offer, offers, loader, owned)).sorted_by(choice => -choice.kind)
}
