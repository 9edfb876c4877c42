# Notes

## Rules that must always hold
1. Both sides of my bar weigh exactly the same, and so do all four sleeves of my two dumbbells. With
   `--mirrored`, they hold the same plates.
2. I'm never told to load a plate that I neither own nor am told to buy. That goes for the loadings
   of a pair or a round all together.
3. My plates never overrun the sleeve.
4. What's on each bar is within my tolerance of what I planned for it, with pounds and kilograms
   converted exactly.
5. I'm never told to buy something that I could drop without losing a planned weight, even if it's
   free. Half of a pair can't be dropped, so if I don't need it, the list calls it spare. I can part
   with all the spares at once. A list has a spare only if it's cheaper than every list without one
   that loads as much, as far as a fixed amount of searching can tell.
6. The shopping list is within the seller's stock. Its total is what I pay at the till, to the cent,
   and the rows above it add up to it. That total, with its rounded tax, is at most my budget, so a
   purchase that only its tax takes past the budget is `over budget`.
7. Nothing that I can afford loads more of my plan than the list, and nothing cheaper loads as much,
   unless the report says that the search for it was cut short. With `--exact` it never is. Wherever
   a search stops, I get a whole report that keeps all of these rules, and no purchase in it is both
   within my budget and better than the list. With no budget, the list loads every weight that any
   purchase could.
8. When I'm told that I can't load a weight, I really can't, however quickly I'm told, and the
   reason given is true. For a pair or a round, no way of sharing out the plates loads it.
9. The counts of weights that I can load, and the exit code, agree with the loadings that I'm shown.
10. The same plan always gets the same report, however busy the machine is.
11. If a set, or a whole round, can be loaded exactly, and that costs me no matching sleeves, I'm
    shown an exact loading.
12. A lift outside a superset, whose sleeves can match, never takes more moves than the plain way.

## Other rules
### The plan
- A rate is read like a weight: a space may come before the `%`, and zeros after the third decimal
  are ignored. A second `tax` line is bad input, even with the same rate.
- Each of the two names on a `superset` line has to fit just one lift above it.
- Plates of one weight but different thicknesses are different plates, and are printed with their
  thickness. The same thickness in another unit, such as 1 cm for 10 mm, is the same plate.
- A weight counts once for each bar that it's planned on, however many sets or lifts use it, and all
  weights count the same. A pair's weight counts once. So does a round, whichever bar comes first.
  A weight that's also lifted outside a superset counts there too.

### Purchases
- Of purchases that tie on weights, price and having a spare, any one may be chosen.
- The `tax` row is there whenever the plan has a `tax` line and the list has something on it, even
  at 0% or if it's all free. Its rate is printed without trailing zeros.
- If the searches for the list and the cheaper rows finish, as those that need under 3 seconds
  should, the report is the same as with `--exact`. If not, they keep the best that they've found:
  - For the list, SHOPPING LIST ends by saying so, even after "Buy nothing". A weight that the list
    misses, and that could be bought, is then `left out` and not `over budget`.
  - For a cheaper row, which may also be missing, PURCHASES COMPARED ends by saying so. It never
    does with `--compare 1`, or under a list that costs nothing.

### Gaps
- A gap gets the first of these reasons that's true: the bar is too heavy, all the plates are too
  light, their common divisors miss it, the sleeve is too short, more plates of the same sizes would
  do, or no number of them would.
- A gap in a pair or a round gets that reason for the first bar or handle that can't be loaded even
  with all the plates to itself. If there's none, it gets the fewest extra plates of the same sizes
  that would load them all at once.
- A pair's nearest weights are those that both handles can have at once. A round has none.
- A round is named in the order of its lift lines, and listed where the earlier lift stands. If two
  supersets have the same round, the earlier lift of all decides.

### Loading orders
- Outside a superset, lifts are done one at a time, so they share all the plates. Each lift starts
  and ends with an empty bar, and its sets are never reordered.
- An inner plate can't move until the outer ones have. A light plate may go inside a heavy one, or
  the sides be in different orders, to save moves. A pair's moves count all four sleeves.
- A round's sleeves count as matching only if those of both bars do, and it counts as exact only if
  both bars are. Where just one of them could be, fewer moves decide.
- If stacks still tie for the plain way, the one with the heavier plates is meant, and then the one
  with the thinner.
