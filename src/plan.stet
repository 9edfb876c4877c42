// What the lifter tells us: his bars and plates, the lifts that he plans, and what's for sale.
import ./units { Length, Price, Rate, Weight }

pub type Count = Int where 0 <= it <= 1_000_000

pub data Plate { weight: Weight, thickness: Length }
  where weight.thousandths > 0, thickness.thousandths > 0

// A pair is two identical handles that are always loaded together. The weight is for one of them.
pub data Bar { name: Text, weight: Weight, sleeve: Length, is_pair: Bool = false }

// Some plates of one kind.
pub data Lot { plate: Plate, count: Size }

pub table Pack | plates: Int {
  each         | 1
  pair         | 2
}

// A line of the price list. The price is for one pack, and the stock counts packs. It's none if
// there's no limit.
pub data Offer { plate: Plate, pack: Pack, price: Price, stock: Count? }

pub fn Offer.plates_in_stock(self) -> Size? { @stock.map(packs => packs * @pack.plates) }

// The weights include the bar, and are in the order that he lifts them.
pub data Lift {
  name: Text,
  bar: Bar,
  weights: List<Weight>,
  // In a superset, the position of the other lift in the plan. That has as many sets, on another
  // bar, and names this one in turn.
  partner: Size? = none,
}

pub data Plan {
  owned: List<Lot> = [],
  offers: List<Offer> = [],
  lifts: List<Lift> = [],
  tolerance: Weight = Weight { thousandths: 0, unit: :kg },
  // The budget has to cover the tax, which the offers' prices don't include.
  budget: Price? = none,
  tax: Rate? = none,
}
