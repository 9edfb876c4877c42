# plates

Finds the cheapest extra barbell plates that make every weight in a training plan loadable, mixing
pound and kilogram plates exactly. It prints a shopping list, compares other purchases, explains each
weight that your own plates miss, and gives loading orders that keep plate changes low.

    stet build
    tmp/main examples/garage.txt

`--mirrored` insists on the same plates on both sides. Without it, a 10 may face two 5s.
`--compare N` compares up to N purchases within the budget, in place of 4. A plan named `-` is read
from standard input.

If the very best list would take more than a few seconds to find, you get a good one, and the report
says that the search was cut short. `--exact` searches to the end, however long that takes.

It exits with 0 if the whole plan can be loaded after the purchase, 1 if some weights are left,
2 for bad input, and 3 if its output was lost.

## The plan
This is examples/garage.txt:

```text
bar olympic: 45 lb, sleeve 16 in
bar curl: 15 lb, sleeve 3 in

own: 2 x 45 lb, 1.4 in thick
own: 2 x 20 kg, 55 mm thick
own: 3 x 25 lb, 1.2 in thick
own: 3 x 10 lb, 0.9 in thick
own: 1 x 5 lb, 0.6 in thick

sale: 25 lb, 1.2 in thick, 24 each, 1 in stock
sale: 5 lb, 0.6 in thick, 6 each
sale: 2.5 lb, 0.5 in thick, 9 a pair
sale: 1.25 kg, 12 mm thick, 4 each
sale: 0.5 kg, 8 mm thick, 7 a pair

lift squat: olympic, 135 lb, 185 lb, 100 kg, 245 lb, 345 lb
lift press: olympic, 65 lb, 75 lb, 80 lb, 82.5 lb
lift curls: curl, 45 lb, 65 lb, 125 lb

tolerance: 1 lb
budget: 20
```

- Weights are in `lb` or `kg`, and lengths in `mm`, `cm` or `in`. Both go up to 10000, with up to
  three decimals. Prices and counts go up to 1000000. `#` starts a comment.
- `bar` gives the length of one sleeve that plates can use. If you use collars, add their weight to
  the bar and take their width off the sleeve.
- `own` counts single plates, not pairs.
- `sale` has a price `each` or `a pair`. The stock is optional, and counts pairs if they're sold so.
- `lift` names a bar from above, and then the weights in the order you lift them, with the bar.
- `tolerance` is how far a loaded bar may be from the plan, either way. It's 0 if you leave it out.
  With no `budget`, there's no limit.

The report for that plan begins:

```text
SHOPPING LIST
  buy              price   cost  needed for
  1 x 5 lb     6.00 each   6.00  100 kg on olympic, 75 lb on olympic, 80 lb on olympic and 1 more
  2 x 1.25 kg  4.00 each   8.00  100 kg on olympic, 80 lb on olympic
  total                   14.00  of a budget of 20.00
  With these you can load 10 of 12 planned weights.

PURCHASES COMPARED
                cost     loads  buy
  over budget  22.00  12 of 12  1 x 5 lb, 2 x 2.5 lb, 2 x 0.5 kg
  recommended  14.00  10 of 12  1 x 5 lb, 2 x 1.25 kg
  cheaper       6.00   8 of 12  1 x 5 lb
  today         0.00   6 of 12  nothing

WHY YOUR OWN PLATES FALL SHORT
  too few plates of these sizes: it takes another 2 x 20 kg
    100 kg on olympic  nearest: ~92.986 kg or ~101.235 kg  fixed by the list
  too few plates: the bar and all of them come to only ~333.185 lb
    345 lb on olympic  nearest: ~333.185 lb  over budget
  too few plates of these sizes: it takes another 1 x 5 lb
    75 lb on olympic  nearest: 65 lb or 95 lb  fixed by the list
    45 lb on curl     nearest: 35 lb or 65 lb  fixed by the list
  every plate is a multiple of 5 lb or 20 kg, so the bar only goes up in steps of 10 lb and 40 kg
    80 lb on olympic    nearest: 65 lb or 95 lb  fixed by the list
    82.5 lb on olympic  nearest: 65 lb or 95 lb  over budget

LOADING ORDERS
  squat on olympic: 26 plate moves, with unloading
    planned       loaded  moves  each side, inside first
     135 lb       135 lb      2  45 lb
     185 lb       185 lb      2  45 lb, 25 lb
     100 kg  ~100.022 kg      6  left:  45 lb, 25 lb, 5 lb, 10 lb, 1.25 kg
                                 right: 45 lb, 25 lb, 10 lb, 5 lb, 1.25 kg
     245 lb       245 lb      7  left:  45 lb, 25 lb, 5 lb, 25 lb
                                 right: 45 lb, 25 lb, 10 lb, 10 lb, 10 lb
     345 lb            -      -  can't be loaded
```

## How sure it is
The proofs and checks start from the plan once it's been read, and stop at the figures and loadings
that are handed to the report. They say nothing about a run that crashes or doesn't finish.

**Proved**
- Pounds, kilograms and lengths are converted exactly.
- The search for a loading misses nothing. If your plates are said to fall short of a weight, no
  loading of them makes it. That includes the shortcut of balancing pounds and kilograms separately.
- When a gap in your own plates is blamed on their common divisors, each plate is a multiple of the
  divisor for its unit, and no number of such plates makes that weight, on any sleeve.
- The plan that was read is the one that's searched, with `--mirrored` as you gave it.
- With `--exact`, the searches for the list and the cheaper purchases are never cut short.
- If the search for the list was cut short, no gap is put down to the budget.
- Once the report is written, the exit code is 0 if every set has a loading, and 1 if not.
- Where the search for purchases won't try a larger pile of small plates, two big ones that are on
  sale could replace some of the pile, for no more money, and load all the same weights. The rest of
  that search is only tested.

**Checked on every run,** by checks that are proved to accept nothing else. If a search broke one of
these, the program would stop without printing a report. That it doesn't stop is only tested.
- The two sides weigh exactly the same, both fit the sleeve, and the bar is within the tolerance.
  With `--mirrored`, they hold the same plates.
- A loading uses only plates that you own or are told to buy.
- A set goes without a loading only if those plates can't make it in any way.
- The shopping list is from your price list, and all its lines together are within the stock and
  your budget.
- Dropping any plate on the list, or any pair if it's sold as one, loses a planned weight. The
  weights that it's "needed for" are just those that would be lost.
- You can part with all the plates that are called spare at once, and then with no other on the
  list.
- The list and each purchase that's compared load just as many weights as they're said to, and are
  in stock. A purchase that's called cheaper or over budget is. No other row that you can afford
  loads as much as the list.
- Every weight that your own plates miss is listed, and is "fixed by the list" just if it is.

**Only tested,** mostly against models that try every loading and every purchase:
- Unless the search for the list was cut short, nothing within the budget loads more weights, and
  nothing cheaper loads as many. That's compared in gyms with up to ten lots, seven offers and a
  9 in sleeve. On a 16 in sleeve, the list is only compared with one purchase that's known to work.
- Wherever a search stops, there's a whole report, which says so if a purchase may not be the best.
  With no budget, its list loads all that any purchase could. The tests stop it at random points.
- The list has a spare plate only if every list that's as good has one. That search stops after
  about a second, so in a slow plan or with very many ties it can miss one.
- The other reasons for a gap, that the divisors are the greatest, the nearest weights, and whether
  a gap could be bought or "can't be fixed".
- Plate moves are few. In small trials they're the fewest possible at least 99 times in 100.
- Reading the plan and wording the report. For random plans, the printed list, comparison, gaps and
  loading orders are read back and judged by a model. The wording of a gap's reason and nearest
  weights is tested only on examples.

## Speed
The searches for the list and the cheaper purchases stop after a fixed amount of work, which takes
3 to 6 seconds. Another second or two then goes into improving what they found. The work is counted
and not timed, so a plan always gets the same report.

These figures are for the whole report, on random gyms with four to ten lines on the price list and
up to 42 sets. About a third each had an ample budget, a short one and none.

| Plates | Plans | Nine in ten took under | Slowest | List cut short | Cheaper rows cut short |
|-|-|-|-|-|-|
| The usual sizes, from 1.25 lb or 0.5 kg up | 480 | 0.1 seconds | 1 second | none | none |
| Those and fractional ones, down to 0.25 lb | 540 | 1.1 seconds | 9 seconds | 13 | 31 |
| 8 to 20 of your own, each weighed, such as 44.8 lb | 653 | 5 seconds | 11 seconds | 32 | 54 |

A list that's cut short is usually the best anyway. Of 33 that were compared with the best, 28 were
as good, two cost under 2% more, and three loaded one weight fewer. examples/weighed.txt takes about
7 seconds, or 100 with `--exact`, and gets the same list either way.

These can still be slow, and nothing is printed until the report is whole:
- `--exact`, which can take many minutes and some 400 MB. A lower budget, a shorter price list or a
  stock on its lines leaves less to search.
- Plans with hundreds of different weights, since each gap is explained by itself. The plates of
  examples/weighed.txt with 500 weights took 12 seconds.
- Far more than 20 weighed plates, or thousands of offers. There's no limit on deciding whether some
  plates load a weight, or on finding a first list and dropping what it doesn't need.

The searches for the purchase that's over budget, and for the extra plates that a gap names, stop
early if they're slow, even with `--exact`. The report then says that there may be a better answer.
