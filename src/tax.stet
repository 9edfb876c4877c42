// Sales tax: what the till adds to the shop's prices, and what that leaves of a budget.
import ./units { Money, Price, Rate }

// A rate's units are thousandths of a percent, and this many of them make 100%.
const whole = 100_000

// The tax on a bill in cents: its exact share, plus half a cent, rounded down.
pub spec fn cents_on(cents: Int, rate: Rate) -> Int {
  (cents * rate.units + 50_000).floor_div(100_000)
}

// What he pays at the till, if the shop's prices add up to `cents`.
pub spec fn cents_paid(cents: Int, rate: Rate?) -> Int {
  if rate is some(charged) { cents + cents_on(cents, charged) } else { cents }
}

pub fn on(subtotal: Money, rate: Rate) -> Money {
  require subtotal >= 0
  claim result.units == cents_on(subtotal.units, rate)

  // He's never more than half a cent out, and the tax is never a refund or more than the goods.
  claim -50_000 < result.units * 100_000 - subtotal.units * rate.units <= 50_000
  claim 0 <= result <= subtotal

  subtotal.mul_div(rate.units, whole, :half_up) else never
}

pub fn added_to(subtotal: Money, rate: Rate?) -> Money {
  require subtotal >= 0
  claim result.units == cents_paid(subtotal.units, rate)

  if rate is some(charged) { subtotal + on(subtotal, charged) } else { subtotal }
}

// The most that the shop's prices may add up to, if the budget has to cover their tax too.
pub fn spendable(budget: Price, rate: Rate?) -> Money {
  // It lets in no bill that's over the budget, and keeps out none that's within it.
  claim every cents: Int {
    (cents <= result.units) == (cents_paid(cents, rate) <= budget.units)
  }

  charged = rate else return budget

  // Anything under half a cent above the budget is rounded down to it.
  Money.units((budget.units * whole + whole / 2 - 1) / (whole + charged.units))
}
