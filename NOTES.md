# Notes

## Open questions about the spec
- **Must the two sides hold the same plates?** The spec asks only for the same weight, and an odd
  assortment has unpaired plates, so a 10 may face two 5s. Otherwise he'd be told to buy plates that
  he can do without.
- **What if a plate is sold only as a pair?** Half a pair can't be dropped, so the rule about
  dropping a plate applies to the pair.
- **What if the budget or the price list can't cover the whole plan?** He's told the cheapest way to
  load as many of its weights as he can afford, and which ones are left.

## Rules that must always hold
1. Both sides of my bar weigh exactly the same.
2. I'm never told to load a plate that I neither own nor am told to buy.
3. My plates never overrun the sleeve.
4. What's on the bar is within my tolerance of what I planned, with pounds and kilograms converted
   exactly.
5. I'm never told to buy something that I could drop without losing a planned weight.
6. The shopping list is within my budget and the seller's stock. Nothing that I can afford loads
   more of my plan, and nothing cheaper loads as much.
7. When I'm told that I can't load a weight, I really can't, and the reason given is true.
