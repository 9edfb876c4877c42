// Works out how many packs of each offer the search for purchases has to consider.
import ./loader { Loader }
import ./loading {
  Loading, Target, copies_of, is_loadable, length_of, mass_of, obeys_rules, supply_of,
}
import ./plan { Lot, Offer, Plate }
import ./stacks
import ./wants { Want }

part proofs/choices

// An offer, with its kind of plate in the loader, and the most packs of it that are worth trying.
pub data Choice { offer: Offer, kind: Int, most: Int }

pub fn Choice.affordable(self, cents: Int) -> Int {
  if @offer.price == 0 { @most } else { min(@most, cents / @offer.price.units) }
}

// Two plates of `big` weigh as much as 2m of `small`, are no thicker and no dearer, and never run
// out. Both numbers are even, so they're whole packs.
spec fn is_fair_trade(big: Offer, small: Offer, m: Int) -> Bool {
  m >= 2
    and big.stock is none
    and can_replace(big.plate, small.plate, m)
    and 2 / big.pack.plates * big.price.units <= 2 * m / small.pack.plates * small.price.units
}

spec fn can_replace(big: Plate, small: Plate, m: Int) -> Bool {
  big.weight.mass() == m * small.weight.mass()
    and big.thickness.nanometers() <= m * small.thickness.nanometers()
}

// `after` is `before` with two big plates in place of 2m small ones.
spec fn is_traded(before: [Lot], after: [Lot], big: Plate, small: Plate, m: Int) -> Bool {
  every plate: Plate {
    change = if plate == big { 2 } else if plate == small { -2 * m } else { 0 }
    supply_of(after, plate) == supply_of(before, plate) + change
  }
}

// Anyone who has at least `held` small plates can make that trade, and load all that he could
// before.
spec fn trade_loses_nothing(big: Plate, small: Plate, m: Int, held: Int) -> Bool {
  every before: List<Lot>, after: List<Lot>, target: Target, is_mirrored: Bool {
    if supply_of(before, small) >= held
        and is_traded(before, after, big, small, m)
        and is_loadable(target, before, is_mirrored) {
      is_loadable(target, after, is_mirrored)
    }
  }
}

// Someone who's about to buy this many packs of `small` would do as well to get some of `big`.
spec fn is_better_traded(small: Offer, packs: Int, owned: Int, big: Offer) -> Bool {
  bought = packs * small.pack.plates
  m = big.plate.weight.mass() / small.plate.weight.mass()
  is_fair_trade(big, small, m)
    and bought >= 2 * m
    and trade_loses_nothing(big.plate, small.plate, m, owned + bought)
}

// Returns m if a plate of `big` can always stand in for m of `small`: it weighs the same, is no
// thicker and no dearer, and never runs out.
fn stands_in_for(big: Offer, small: Offer) -> Int? {
  claim if result is some(m) {
    is_fair_trade(big, small, m) and m == big.plate.weight.mass() / small.plate.weight.mass()
  }

  if big.stock is not none or big.plate.weight.mass() % small.plate.weight.mass() != 0 {
    return none
  }

  m = big.plate.weight.mass() / small.plate.weight.mass()
  is_as_thin = big.plate.thickness.nanometers() <= m * small.plate.thickness.nanometers()
  is_as_cheap = big.price.units * small.pack.plates <= m * small.price.units * big.pack.plates
  if m >= 2 and is_as_thin and is_as_cheap { m } else { none }
}

// The most packs of `small` that are worth buying while `big` is for sale, if that sets a limit.
fn most_before_exchange(big: Offer, small: Offer, owned: Int) -> Int? {
  claim if result is some(most) {
    every packs: Int {
      if packs > most { is_better_traded(small, packs, owned, big) }
    }
  }

  m = try stands_in_for(big, small)
  proof enough_to_trade(big.plate, small.plate, m)
  (max(2 * m, 5 * m - 2 - owned) - 1) / small.pack.plates
}

// No bar, pair or round could hold more than this many of the plate.
spec fn is_plenty(count: Int, plate: Plate, loader: Loader, shared: [List<Want>]) -> Bool {
  count >= loader.scope.room_for(plate)
    and every wants in shared { count >= wants.sum(want => want.room_for(plate)) }
}

// How many plates of one kind any bar, pair or round could hold.
fn room_for(plate: Plate, loader: Loader, shared: [List<Want>]) -> Int {
  claim is_plenty(result, plate, loader, shared)

  var room = loader.scope.room_for(plate)
  for wants in shared { room = max(room, wants.sum(want => want.room_for(plate))) }
  room
}

fn choice_for(
  offer: Offer,
  offers: [Offer],
  loader: Loader,
  owned: [Int],
  shared: [List<Want>],
) -> Choice {
  claim result.offer == offer and loader.kinds[result.kind] == offer.plate

  // Any more would be out of stock, more than the bars could hold, or no better than bigger plates.
  claim every packs: Int {
    if packs > result.most {
      (offer.stock is some(stock) and packs > stock)
        or is_plenty(
          owned[result.kind] + (packs - 1) * offer.pack.plates,
          offer.plate,
          loader,
          shared,
        )
        or (shared.is_empty()
          and any big in offers { is_better_traded(offer, packs, owned[result.kind], big) })
    }
  }

  kind = loader.kind_of(offer.plate)
  var most = max(room_for(offer.plate, loader, shared) - owned[kind], 0).ceil_div(offer.pack.plates)
  if offer.stock is some(stock) { most = min(most, stock) }

  // The trade is only known to be safe for two sleeves.
  if not shared.is_empty() { return Choice { offer, kind, most } }
  for big in offers {
    if most_before_exchange(big, offer, owned[kind]) is some(limit) { most = min(most, limit) }
  }

  Choice { offer, kind, most }
}

// Lightest first. Small plates are the worst value by weight, so a branch of the search that has
// too many of them soon runs out of money. `shared` has the wants of each pair and round.
pub fn lightest_first(
  offers: [Offer],
  loader: Loader,
  owned: [Int],
  shared: [List<Want>],
) -> List<Choice> {
  offers
    .map(offer => choice_for(offer, offers, loader, owned, shared))
    .sorted_by(choice => -choice.kind)
}
