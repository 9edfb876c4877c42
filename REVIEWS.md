# Reviews

## 2027-01-09, at 60b7ac6
I found no wrong answer and no panic. There are two bugs, and both are long waits.

### What I tried
- 19,918 small random plans against a separate brute-force model, with pairs, supersets, tax, budgets,
  stock, free plates and `--mirrored`. It judged the printed list, totals, comparison, reasons, nearest
  weights, loadings, counts of moves and exit code, and agreed on all of them.
- About 10,000 realistic plans for time: one unit or two, fractional, weighed and free plates, heavy
  lifts, tight supersets, and price lists from several shops.
- Odd rates, prices and counts, control codes and Chinese in names, a budget one cent short of the
  taxed total, a plan given twice, a link, a pipe, a full disk, and the report fed back in.

### Bug 1: a superset with the usual plates takes minutes
```text
bar olympic: 45 lb, sleeve 16 in
bar trap: 55 lb, sleeve 10 in
own: 1 x 20 kg, 40 mm thick
own: 4 x 15 kg, 35 mm thick
own: 4 x 10 kg, 30 mm thick
own: 5 x 5 kg, 22 mm thick
own: 4 x 2.5 kg, 16 mm thick
own: 2 x 35 lb, 33 mm thick
own: 8 x 5 lb, 16 mm thick
sale: 5 lb, 16 mm thick, 8 each
sale: 1.25 kg, 12 mm thick, 6 each
sale: 0.5 kg, 8 mm thick, 4 each
lift olympic: olympic, 465 lb
lift trap: trap, 335 lb
superset: olympic, trap
tolerance: 1 kg
```
**Right:** "Buy nothing" and "can't be fixed", within seconds. It can be worked out by hand. The bars
need at least 695 lb of plates. His own are 452 lb in 668 mm, and the other 243 lb take at least
777 mm of what's on sale. That's 1445 mm, and the four sleeves have 1321 mm. README.md warns of slow
rounds only with "many kinds of fractional plates", and its slowest plan of the usual sizes took 7 s.

**Got:** that answer after **193 s** of silence, with no options. It takes 1 s with `--mirrored`, and
no time without the `superset` line.

Of 2,500 plans with one superset of four rounds, and the usual plates in both units, six took about a
minute or more, and I stopped one of them at 5 minutes. Three of the six could be loaded in full after
the purchase, so it isn't only impossible rounds that are slow.

### Bug 2: a price list from a few shops runs far past the limit on the search
```sh
{
  echo 'bar olympic: 45 lb, sleeve 16 in'
  echo 'bar db: 5 lb, sleeve 6.5 in, a pair'
  echo 'own: 1 x 25 lb, 30 mm thick'
  echo 'lift a: olympic, 110 lb, 135 lb, 295 lb, 495 lb'
  echo 'lift b: olympic, 110 lb, 125 lb, 180 lb, 445 lb'
  echo 'lift c: db, 30 lb, 35 lb, 50 lb, 80 lb'
  echo 'budget: 253'
  printf 'sale: %s lb, %s mm thick, %s each\n' \
    45 54 60.79  35 50 47.89  25 45 34.49  15 38 21.09  10 33 14.39  5 24 6.70  2.5 18 3.84  1.25 12 1.68
  printf 'sale: %s lb, %s mm thick, %s a pair\n' \
    45 40 144.99  35 36 112.49  25 33 80.00  15 28 48.00  10 24 32.99  5 18 16.49  2.5 13 8.00  1.25 9 4.99 \
    45 36 150.30  35 33 117.39  25 30 83.99  15 25 50.59  10 22 33.40  5 16 16.70  2.5 12 9.34  1.25 8 4.17 \
    45 45 145.80  35 41 113.89  25 38 81.00  15 31 49.09  10 28 33.39  5 20 16.20  2.5 15 8.59  1.25 10 5.04
} | tmp/main -
```
**Right:** a report in about 10 s. README.md says that you get a good list if the best "would take
more than a few seconds", and that the searches stop after 3 to 6 seconds and one or two more. It warns
only of "thousands of offers". This has 32, all of the usual sizes.

**Got:** a list of 170.51, marked as cut short, after **81 s**. With the first shop's eight lines alone,
it finds the same list in 4.5 s.

Of 48 such plans with two to four shops, 27 took over 15 s and ten over 30 s. One with a single
barbell and no pair took 48 s.

### For the owner to decide
These are named in README.md or NOTES.md, and could still hurt a user.
1. **A round with fractional plates has no time limit.** README.md's slowest took 17 s. I stopped one
   at 9 minutes, with nothing printed. It had 11 lots, 3 offers, two supersets and a tolerance of 5 lb.
2. **A spare plate is recommended to save money.** With one 5 lb plate, 55 lb planned on a 45 lb bar,
   and 5 lb on sale at `8 a pair` and `9 each`, he's told to buy the pair. SPEC.md says that a plate is
   recommended only if dropping it would lose a lift. The list does say that one is spare.
3. **Saving moves can flatten a progression.** With 2 x 45 lb, 2 x 2.5 lb and a tolerance of 5 lb, sets
   of 135, 140 and 135 lb are all loaded to 135 lb, though he has the plates for 140.
4. **A list that's cut short can be worse for having more choice.** In 4 of 330 plans with several
   shops, one shop's lines alone gave a cheaper list, by up to 4%. The report did say "cut short".
5. **Moves aren't always the fewest.** I beat 6 of 377 mirrored barbell lifts, at worst by 52 moves to
   60, and none of 320 lifts with a pair.

## 2027-01-09, a second look, at 0e2ff5d
I found one new bug, in the loading orders, and no wrong shopping list or panic. The code hasn't
changed since the review above, so its two bugs are still open.

### What I tried
- Loading orders for 5,983 gyms, most with thick bumper plates, against simply loading the heaviest
  plates first. Also 1,322 supersets, against their lifts alone or with each round repeated.
- 2,766 plans on full-size sleeves with `--compare 100`. Reordering the lines, giving ample stock in
  place of none, setting the budget to a row's cost, or dropping offers never showed a better
  purchase. That compares the program with itself, so it doesn't show that a list is the cheapest.
- 360 plans with weighed plates, free plates and tax, of which 73 had a search cut short. Each got a
  report, with its purchases in order and on the right side of the budget.
- 6,000 plans made of the largest and smallest numbers allowed. None panicked. I stopped 27 at 4 s.
- For time, 300 plans of up to 720 sets, some with a club's stock of plates (18 s at worst), and 600
  with converted weights such as 44.092 lb, washers or percentages of a lift (26 s at worst).
- Odd line ends, a `#` in a name or for pounds, a folder as the plan, closed input and output, and
  `--compare` at its limits.

### Bug 1: ten plates a side for 135 lb, when he owns 45s
```text
bar olympic: 45 lb, sleeve 16 in
own: 6 x 45 lb, 82 mm thick
own: 2 x 10 lb, 22 mm thick
own: 4 x 5 lb, 16 mm thick
own: 4 x 2.5 lb, 12 mm thick
own: 4 x 1.25 lb, 8 mm thick
own: 2 x 1 lb, 7 mm thick
own: 2 x 0.75 lb, 6 mm thick
own: 4 x 25 kg, 45 mm thick
own: 2 x 5 kg, 22 mm thick
own: 4 x 2.5 kg, 16 mm thick
own: 4 x 0.5 kg, 8 mm thick
lift deadlift: olympic, 135 lb, 225 lb, 315 lb
tolerance: 2 lb
```
**Right:** one, two and then three 45s a side. That's 12 moves, each weight is exact, and it takes
246 mm of a 406 mm sleeve. The program prints just that if the `tolerance` line is removed. SPEC.md
asks for "loading orders that keep plate changes low", and NOTES.md gives up closeness to the planned
weight only for fewer moves.

**Got:** **52 moves**, with no 45 used, every weight off, and no warning. `--exact` and `--mirrored`
take 52 too.
```text
  deadlift on olympic: 52 plate moves, with unloading
    planned       loaded  moves  each side, inside first
     135 lb  ~133.002 lb     20  5 kg, 2.5 kg, 2.5 kg, 2.5 lb, 5 lb, 1.25 lb, 0.5 kg, 0.5 kg, 1 lb, 10 lb
     225 lb  ~223.233 lb      4  5 kg, 2.5 kg, 2.5 kg, 2.5 lb, 5 lb, 1.25 lb, 0.5 kg, 0.5 kg, 1 lb, 25 kg
     315 lb  ~314.555 lb     16  5 kg, 2.5 kg, 2.5 kg, 2.5 lb, 25 kg, 25 kg
```
With the 45s at 36 mm thick, it's 12 moves again. This is far past the known gap that moves aren't
always the fewest, where the worst seen was 60 for 52.

I drew 2,000 gyms with six 45 lb bumpers of 64 to 95 mm, iron plates in both units, a tolerance of
0.5 to 5 lb, and sets of 135, 225 or 315 lb. In 871 it took more moves than the 45s alone would, in
216 at least twice as many, and at worst five times. It also happened in 146 of the 806 that had no
plate under 1 lb. With a wider mix of gyms and weights, it lost to heaviest-first in 30 of 3,983, and
some of those were pairs.

### For the owner to decide
The five gaps above still stand. I'd add one small one.
1. **Repeating a superset's rounds can cost moves,** though a repeat needs none. It did in 2 of 572
   supersets with few plates. At worst, doing each round three times took 84 moves in place of 70.
