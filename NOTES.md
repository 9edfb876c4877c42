# Notes

## Open questions about the spec
None.

## Rules that must always hold
1. Both sides of my bar weigh exactly the same, and so do all four sleeves of my two dumbbells. With
   `--mirrored`, they hold the same plates.
2. I'm never told to load a plate that I neither own nor am told to buy. That goes for the loadings
   of a pair or a round all together.
3. My plates never overrun the sleeve.
4. What's on the bar is within my tolerance of what I planned, with pounds and kilograms converted
   exactly.
5. I'm never told to buy something that I could drop without losing a planned weight. I can part
   with all the plates that are called spare at once.
6. The shopping list is within the seller's stock, and within my budget with its tax. Unless the
   report says that the search for it was cut short, nothing that I can afford loads more of my plan,
   and nothing cheaper loads as much. With `--exact` that search is never cut short.
7. When I'm told that I can't load a weight, I really can't, however quickly I'm told, and the reason
   given is true. For a pair or a round, no way of sharing out the plates loads it.
8. The counts of weights that I can load, and the exit code, agree with the loadings that I'm shown.
9. Wherever a search stops, I get a whole report that keeps all of these rules. No purchase in it is
   both within my budget and better than the list. With no budget, the list loads every weight that
   any purchase could.
10. The same plan always gets the same report, however busy the machine is.
11. The total is what I pay at the till, to the cent, and the rows above it add up to it.
12. If a set, or a whole round, can be loaded exactly, and that costs me no matching sleeves, I'm
    shown an exact loading.
13. A lift outside a superset, whose sleeves can match, never takes more moves than the plain way.

## Other rules
- The sides may hold different plates, unless `--mirrored` is given.
- A pair with a spare wins if it's cheaper than every list without one. Half a pair can't be
  dropped, so the rule about dropping a plate applies to the pair.
- A short budget buys as many of the planned weights as it can.
- The budget is for what's paid at the till. A purchase that only its tax takes past the budget is
  `over budget`, and one whose rounded total is just the budget is within it.
- The `tax` row is there whenever the plan has a `tax` line and the list has something on it, even
  at 0% or if it's all free. Its rate is printed without trailing zeros.
- A rate is read like a weight: a space may come before the `%`, and zeros after the third decimal
  are ignored. A second `tax` line is bad input, even with the same rate.
- Without `--exact`, the searches for the list and the cheaper purchases stop after a fixed amount
  of work, and keep the best that they've found. If they finish, as those that need under 3 seconds
  should, the report is the same as with `--exact`.
- If the list isn't known to be the best, SHOPPING LIST ends by saying so, even after "Buy nothing".
  A weight that it misses, and that could be bought, is then `left out` and not `over budget`.
- If a cheaper row isn't known to be the best, or is left out for lack of work, PURCHASES COMPARED
  ends by saying so. It never does with `--compare 1`, or under a list that costs nothing.
- A weight counts once for each bar that it's planned on, however many sets or lifts use it, and all
  weights count the same. A pair's weight counts once. So does a round, in place of its two sets and
  whichever bar comes first. A weight that's also lifted outside a superset counts there too.
- A round is named in the order of its lift lines, and listed where the earlier lift stands. If two
  supersets have the same round, the earlier lift of all decides.
- The tolerance applies to each bar of a round by itself.
- A `superset` line is bad input unless it has two names, each fits just one lift above it, their
  bars differ, they have equally many sets, and neither is in another superset.
- Of purchases that tie on weights and price, one with no spare plate is recommended, if a fixed
  amount of searching finds one. Otherwise any one may be chosen. A free plate is listed only if
  it's needed. If half of a pair isn't needed, the list says so.
- Each cheaper purchase in the comparison is the best one that costs less than the row above it. If
  the budget leaves out weights that could be bought, the best purchase with no budget is shown too.
- The searches for that purchase, and for the fewest extra plates in a gap's reason, stop after a
  fixed amount of work, even with `--exact`. The report then gives the best that was found, and says
  that there may be better.
- Outside a superset, lifts are done one at a time, so they share all the plates. Each lift starts
  and ends with an empty bar, and its sets are never reordered.
- Plates may change bars between rounds. If a round can't be loaded, neither of its sets is.
- A move is one plate going on or coming off, and an inner plate can't move until the outer ones
  have. A light plate may go inside a heavy one, or the sides be in different orders, to save moves.
  A pair's moves count all four sleeves.
- A round's sleeves count as matching only if those of both bars do, and it counts as exact only if
  both bars are. Where just one of them could be, fewer moves decide.
- If stacks still tie for the plain way, the one with the heavier plates is meant, and then the one
  with the thinner.
- A gap gets the first of these reasons that's true: the bar is too heavy, all the plates are too
  light, their common divisors miss it, the sleeve is too short, more plates of the same sizes would
  do, or no number of them would.
- A gap in a pair or a round gets that reason for the first bar or handle that can't be loaded even
  with all the plates to itself. If there's none, it gets the fewest extra plates of the same sizes
  that would load them all at once.
- A pair's nearest weights are those that both handles can have at once. A round has none.
- A `~` marks a weight that's rounded for printing. Nothing else is rounded.
- Plates of one weight but different thicknesses are different plates, and are printed with their
  thickness. The same thickness in another unit, such as 1 cm for 10 mm, is the same plate.
