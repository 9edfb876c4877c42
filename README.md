# Which Plates to Buy

This program is for a lifter who owns an odd assortment of plates, and keeps meeting weights that he
can't load. You give it your bars, your plates, your planned lifts and a price list. It finds the
cheapest extra plates that let you load every weight, mixing pounds and kilograms exactly, or as
many weights as your budget allows. It also tells you why your own plates fall short, and how to
load each set with few plate changes.

## A first run
You describe your gym in a text file, called a plan. This one is examples/garage.txt:

```text
bar olympic: 45 lb, sleeve 16 in
bar curl: 15 lb, sleeve 3 in

own: 2 x 45 lb, 1.4 in thick
own: 2 x 20 kg, 55 mm thick
own: 3 x 25 lb, 1.2 in thick
own: 3 x 10 lb, 0.9 in thick
own: 1 x 5 lb, 0.6 in thick

sale: 25 lb, 1.2 in thick, 24 each, 1 in stock
sale: 5 lb, 0.6 in thick, 6 each
sale: 2.5 lb, 0.5 in thick, 9 a pair
sale: 1.25 kg, 12 mm thick, 4 each
sale: 0.5 kg, 8 mm thick, 7 a pair

lift squat: olympic, 135 lb, 185 lb, 100 kg, 245 lb, 345 lb
lift press: olympic, 65 lb, 75 lb, 80 lb, 82.5 lb
lift curls: curl, 45 lb, 65 lb, 125 lb

tolerance: 1 lb
budget: 20
```

From the top of the project, build the program and give it the plan:

```sh
stet build
tmp/main examples/garage.txt
```

It prints a report that begins like this, and goes on with the other two lifts:

```text
SHOPPING LIST
  buy              price   cost  needed for
  1 x 5 lb     6.00 each   6.00  100 kg on olympic, 75 lb on olympic, 80 lb on olympic and 1 more
  2 x 1.25 kg  4.00 each   8.00  100 kg on olympic, 80 lb on olympic
  total                   14.00  of a budget of 20.00
  With these you can load 10 of 12 planned weights.

PURCHASES COMPARED
                cost     loads  buy
  over budget  22.00  12 of 12  1 x 5 lb, 2 x 2.5 lb, 2 x 0.5 kg
  recommended  14.00  10 of 12  1 x 5 lb, 2 x 1.25 kg
  cheaper       6.00   8 of 12  1 x 5 lb
  today         0.00   6 of 12  nothing

WHY YOUR OWN PLATES FALL SHORT
  too few plates of these sizes: it takes another 2 x 20 kg
    100 kg on olympic  nearest: ~92.986 kg or ~101.235 kg  fixed by the list
  too few plates: the bar and all of them come to only ~333.185 lb
    345 lb on olympic  nearest: ~333.185 lb  over budget
  too few plates of these sizes: it takes another 1 x 5 lb
    75 lb on olympic  nearest: 65 lb or 95 lb  fixed by the list
    45 lb on curl     nearest: 35 lb or 65 lb  fixed by the list
  every plate is a multiple of 5 lb or 20 kg, so the bar only goes up in steps of 10 lb and 40 kg
    80 lb on olympic    nearest: 65 lb or 95 lb  fixed by the list
    82.5 lb on olympic  nearest: 65 lb or 95 lb  over budget

LOADING ORDERS
  squat on olympic: 26 plate moves, with unloading
    planned       loaded  moves  each side, inside first
     135 lb       135 lb      2  45 lb
     185 lb       185 lb      2  45 lb, 25 lb
     100 kg  ~100.022 kg      6  left:  45 lb, 25 lb, 5 lb, 10 lb, 1.25 kg
                                 right: 45 lb, 25 lb, 10 lb, 5 lb, 1.25 kg
     245 lb       245 lb      7  left:  45 lb, 25 lb, 5 lb, 25 lb
                                 right: 45 lb, 25 lb, 10 lb, 10 lb, 10 lb
     345 lb            -      -  can't be loaded
```

- The **shopping list** says what to buy, and which weights each line is needed for.
- The **comparison** shows what other amounts of money would get you. Each cheaper row is the best
  purchase that costs less than the row above it. If the budget leaves out weights that could be
  bought, the top row is the best purchase with no budget.
- Each weight that your own plates miss is a **gap**. It's given with the reason, and with the
  nearest weights that you can load today.
- The **loading orders** say what goes on the bar for each set. A move is one plate going on or
  coming off. A `~` marks a weight that's rounded for printing, and no other weight is rounded.

## Writing a plan
- Weights are in `lb` or `kg`, and lengths in `mm`, `cm` or `in`. Both go up to 10000, with up to
  three decimals. Prices and counts go up to 1000000. `#` starts a comment.
- `bar` gives the length of one sleeve that plates can use. If you use collars, add their weight to
  the bar and take their width off the sleeve.
- `own` counts single plates, not pairs.
- `sale` has a price `each` or `a pair`. The stock is optional, and counts pairs if they're sold so.
- `lift` names a bar from above, and then the weights in the order you lift them, with the bar.
- `tolerance` is how far a loaded bar may be from the plan, either way. It's 0 if you leave it out.
  With no `budget`, there's no limit.

### Sales tax
If the shop's prices don't include tax, add this line anywhere in the plan:

```text
tax: 8.25%
```

The rate is from 0 to 100, with up to three decimals, and a plan may have only one. The list for
examples/garage.txt then becomes:

```text
SHOPPING LIST
  buy              price   cost  needed for
  1 x 5 lb     6.00 each   6.00  100 kg on olympic, 75 lb on olympic, 80 lb on olympic and 1 more
  2 x 1.25 kg  4.00 each   8.00  100 kg on olympic, 80 lb on olympic
  tax              8.25%   1.16
  total                   15.16  of a budget of 20.00
  With these you can load 10 of 12 planned weights.
```

- The tax is worked out once, on the sum of the list's lines, and rounded to the nearest cent. Half
  a cent goes up.
- Each cost in PURCHASES COMPARED includes its own tax.
- The `budget` has to cover the tax too, so the same budget may buy fewer plates.

### Pairs and supersets
This is examples/superset.txt:

```text
bar olympic: 45 lb, sleeve 16 in
bar db: 10 lb, sleeve 5 in, a pair

own: 2 x 45 lb, 36 mm thick
own: 2 x 25 lb, 30 mm thick
own: 3 x 10 lb, 22 mm thick
own: 2 x 5 lb, 16 mm thick

sale: 25 lb, 30 mm thick, 26 each
sale: 10 lb, 22 mm thick, 13 each
sale: 5 lb, 16 mm thick, 7 each

lift press: db, 20 lb, 30 lb
lift bench: olympic, 95 lb, 155 lb
lift row: db, 30 lb, 30 lb
superset: bench, row
```

- A bar that's `a pair` is two identical handles, always loaded together. Weights are for one
  handle, and all four sleeves carry exactly the same. With `--mirrored` they hold the same plates.
- `superset` names two lifts from above, on different bars and with equally many sets. Their first
  sets are loaded at once, then their second sets, and so on. Each of those is a round, and counts
  as one planned weight. Plates may change bars between rounds. A lift can be in only one superset.

The report for that plan says to buy 3 x 5 lb, and goes on:

```text
WHY YOUR OWN PLATES FALL SHORT
  too few plates to load them at once: it takes another 2 x 5 lb
    20 lb on db  nearest: 10 lb or 30 lb  fixed by the list
  too few plates to load them at once: it takes another 2 x 10 lb
    155 lb on olympic + 30 lb on db  fixed by the list

LOADING ORDERS
  press on db (a pair): 16 plate moves, with unloading
    planned  loaded  moves  each side, inside first
      20 lb   20 lb      4  5 lb
      30 lb   30 lb      7  left 1:  10 lb
                            right 1: 10 lb
                            left 2:  10 lb
                            right 2: 5 lb, 5 lb

  bench on olympic (superset with row): 14 plate moves, with unloading
    planned  loaded  moves  each side, inside first
      95 lb   95 lb      2  25 lb
     155 lb  155 lb      6  left:  45 lb, 5 lb, 5 lb
                            right: 25 lb, 25 lb, 5 lb
```

## How a loading is chosen
Where there are several ways to load a set, these decide, in this order:

1. Matching sleeves. They hold different plates only if the set, or its round, can't be loaded with
   the same plates on each.
2. The exact weight. A set that can be loaded to just what you planned is loaded so. That goes for a
   pair too, and for a round if both of its bars can be exact at once.
3. Fewer plate moves.
4. Being closer to the planned weight.

Nothing is bought just to be exact.

The plain way is to load each set with its fewest plates, heaviest first, on matching sleeves, and
exactly if it can be. A tie goes to the closest weight. A lift outside a superset, whose sleeves can
match, never takes more moves than that.

## Options and exit codes
- `--mirrored` insists on the same plates on both sides. Without it, a 10 may face two 5s.
- `--compare N` compares up to N purchases within the budget, in place of 4.
- `--exact` searches to the end for the list and the cheaper purchases, however long that takes.
- A plan named `-` is read from standard input.

The program exits with 0 if the whole plan can be loaded after the purchase, and with 1 if some
weights are left, as in the example above. It exits with 2 for bad input, and with 3 if its output
was lost.

## How long it takes
Most plans take under a second. If the very best list would take more than a few seconds to find,
you get a good one, and the report says that the search was cut short. The work is counted and not
timed, so a plan always gets the same report.

A list that's cut short is usually the best anyway. examples/weighed.txt takes about 7 seconds, or
two minutes with `--exact`, and gets the same list either way. But more offers can make a purchase
that's cut short a little dearer, by up to 4% in trials with prices from several shops.

The searches for the purchase that's over budget, and for the extra plates that a gap names, stop
early if they're slow, even with `--exact`. The report then says that there may be a better answer.

These times are for random plans, on a machine whose speed varied by half. Fractional plates go down
to 0.25 lb, and weighed plates each have their own weight, such as 44.8 lb.

| Plan | Nine in ten took under | Slowest | List cut short |
|-|-|-|-|
| 40 sets, with the usual plates or fractional ones | 1.1 seconds | 5 seconds | none of 240 |
| 40 sets, with 8 to 20 weighed plates | 3 seconds | 17 seconds | 3 of 120 |
| 40 sets with a pair and two supersets, with the usual plates | 1.2 seconds | 7 seconds | 3 of 120 |
| The same, with fractional or weighed plates | 8 seconds | 18 seconds | 77 of 240 |
| One superset that nearly fills the sleeves | 1 second | 13 seconds | 35 of 2400 |
| Up to 12 sets, with prices from two to four shops | 8 seconds | 13 seconds | 59 of 200 |

These can be slow, and nothing is printed until the report is whole:
- `--exact` can take many minutes and some 400 MB. A lower budget, a shorter price list or a stock
  on its lines leaves less to search.
- Plans of 40 sets with weighed plates, or with fractional ones and supersets, sometimes take 11 to
  18 seconds. One took over 25 on a busy machine.
- Heavy supersets with fractional plates can be as slow with far fewer sets. Of 60 plans with two
  such supersets and only 16 sets, two took 17 and 18 seconds.
- Hundreds of different weights take longer, since each gap is explained by itself. The plates of
  examples/weighed.txt with 500 weights took 12 seconds.
- Far more than 20 weighed plates, or thousands of offers, can take any amount of time. There's no
  limit on deciding whether some plates load a weight, or on finding a first list.

## How sure it is
Every run checks that the list can be bought and loads what it says. That it's the cheapest is only
tested.

The proofs and checks cover the work between reading your plan and printing the report. The reading
and the printing, including the tax and totals that you see, are only tested. Nothing is proved
about a run that crashes or doesn't finish.

### Proved for every plan
- Pounds, kilograms and lengths are converted exactly.
- Tax is rounded to the nearest cent, with half a cent going up.
- The most that your budget lets you spend before tax is worked out to the cent. That the search
  for the list considers spending all of that is only tested.
- If your plates are said to fall short of a weight, no loading of them makes it. For a pair or a
  round, no way of sharing them out does. You're never told so just because a search was slow.
- When your own plates miss a pair or a round, the report names the first bar that can't be loaded
  alone, if there is one. Otherwise it says that there are too few plates to load them at once.
- When the report says that each of your own plates is a multiple of some weight, each really is, in
  its own unit. No number of such plates makes the planned weight, on any sleeve.
- Each weight, pair and round of the plan is counted once, whichever of a round's bars comes first.
- The checks below are made against the plan that was read, with `--mirrored` as you gave it.
- With `--exact`, neither the list nor the cheaper purchases are marked as cut short. That those
  searches really do run to the end is only tested.
- If the list is marked as cut short, no weight is marked "over budget".
- Once the report is written, the exit code is 0 if every set has a loading, and 1 if not.
- In a plan with no pair or superset, the search doesn't try buying a great many small plates if two
  bigger ones on sale could replace some of them. That swap never costs more or loses a weight.

### Checked on every run
The checks themselves are proved. If an answer broke one of these rules, the program would stop
without printing a report. That it never has to stop is only tested.
- The two sides weigh exactly the same, both fit the sleeve, and the bar is within the tolerance.
  With `--mirrored`, they hold the same plates. For a pair, all of that goes for all four sleeves.
- A loading uses only plates that you own or are told to buy. So do those of a pair or a round, all
  together.
- A set goes without a loading only if those plates can't make it, or its round, in any way. A
  round's two sets are both loaded or both not.
- The shopping list is from your price list, and all its lines together are within the stock and,
  with their tax, your budget.
- Dropping any plate on the list, or any pair if it's sold as one, loses a planned weight. The
  weights that it's "needed for" are just those that would be lost.
- You can part with all the plates that are called spare at once, and then with no other on the
  list.
- The list and each purchase that's compared load just as many weights as they're said to, and are
  in stock. With tax counted, a "cheaper" row costs less than the one above it, and an "over budget"
  row costs more than your budget. No other row that you can afford loads as much as the list.
- Every weight that your own plates miss is listed, and is "fixed by the list" just if it is.

### Only tested
Most of these are tested on small random gyms, against slow programs that try every loading and
every purchase.
- Unless the search for the list was cut short, nothing within the budget loads more weights, and
  nothing cheaper loads as many. That's compared on plans with up to ten `own` lines, seven `sale`
  lines and a 9 in sleeve, or with pairs and supersets up to five, four and 3.5 in. On a 16 in
  sleeve, the list is only compared with one purchase that's known to work.
- Wherever a search stops, there's a whole report, which says so if a purchase may not be the best.
  With no budget, its list loads all that any purchase could. The tests stop it at random points.
- Half of a pair on the list is spare only if every list that's as good has a spare too. That search
  stops after about a second, so in a slow plan or with very many ties it can miss a better list.
- The other reasons for a gap are true, and so are its nearest weights and whether it "can't be
  fixed". The multiples that it names are the greatest, and its extra plates are the fewest.
- A bar's sleeves hold different plates only if its weight, pair or round can't be loaded otherwise.
  After that, it's exact if it can be.
- Plate moves are few. In small trials they're the fewest possible at least 99 times in 100, or 98
  for a superset of two bars. A pair's are compared only with the plain way.
- A lift takes no more moves than the plain way. That's compared on plans with twelve `own` lines,
  on a bar and on a pair.
- The plan is read, and the report is worded, correctly. For random plans, the printed list,
  comparison, gaps and loading orders are read back and judged. The wording of a gap's reason and
  nearest weights is tested only on examples.
