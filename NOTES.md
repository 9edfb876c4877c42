# Notes

## Open questions about the spec
- **Must the two sides hold the same plates?** The spec asks only for the same weight, and an odd
  assortment has unpaired plates, so a 10 may face two 5s. Otherwise he'd be told to buy plates that
  he can do without.
- **What if the cheapest list has a pair of which only one plate is needed?** Half a pair can't be
  dropped, so the rule about dropping a plate applies to the pair, and the list says that one is
  spare. The alternative is to pay more for a list with no spare, where there is one.
- **What if the budget or the price list can't cover the whole plan?** He's told the cheapest way to
  load as many of its weights as he can afford, and which ones are left.
- **How long may the search for the cheapest list take?** The spec asks for the cheapest and sets no
  limit, so it runs to the end. With weighed or fractional plates that can be many minutes
  (README.md, Speed). The alternative is to stop after a fixed amount of work, and print a list that
  obeys every other rule and is marked as perhaps not the best.

## Rules that must always hold
1. Both sides of my bar weigh exactly the same. With `--mirrored`, they hold the same plates.
2. I'm never told to load a plate that I neither own nor am told to buy.
3. My plates never overrun the sleeve.
4. What's on the bar is within my tolerance of what I planned, with pounds and kilograms converted
   exactly.
5. I'm never told to buy something that I could drop without losing a planned weight. I can part
   with all the plates that are called spare at once.
6. The shopping list is within my budget and the seller's stock. Nothing that I can afford loads
   more of my plan, and nothing cheaper loads as much.
7. When I'm told that I can't load a weight, I really can't, and the reason given is true.
8. The counts of weights that I can load, and the exit code, agree with the loadings that I'm shown.

## Other rules
- A weight counts once for each bar that it's planned on, however many sets or lifts use it, and all
  weights count the same.
- Of purchases that tie on weights and price, one with no spare plate is recommended, if a fixed
  amount of searching finds one. Otherwise any one may be chosen. A free plate is listed only if
  it's needed. If half of a pair isn't needed, the list says so.
- Each cheaper purchase in the comparison is the best one that costs less than the row above it. If
  the budget leaves out weights that could be bought, the best purchase with no budget is shown too.
- The searches for that purchase, and for the fewest extra plates in a gap's reason, stop after a
  fixed amount of work. The report then gives the best that was found, and says that there may be
  better.
- Lifts are done one at a time, so they share all the plates. Each starts and ends with an empty
  bar, and its sets are never reordered.
- A move is one plate going on or coming off, and an inner plate can't move until the outer ones
  have. A light plate may go inside a heavy one, or the sides be in different orders, to save moves.
- The sides hold different plates only if the weight can't be loaded with matching ones. After that,
  fewer moves beat being closer to the planned weight, within the tolerance.
- A gap gets the first of these reasons that's true: the bar is too heavy, all the plates are too
  light, their common divisors miss it, the sleeve is too short, more plates of the same sizes would
  do, or no number of them would.
- A `~` marks a weight that's rounded for printing. Nothing else is rounded.
- Plates of one weight but different thicknesses are different plates, and are printed with their
  thickness. The same thickness in another unit, such as 1 cm for 10 mm, is the same plate.
