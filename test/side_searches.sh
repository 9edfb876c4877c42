#!/bin/sh
# Runs the built program, $PROGRAM, on plans whose shopping list is quick to find. The rest of the
# report mustn't keep him waiting for it. None of them can be loaded in full.
set -e
. "$(dirname "$0")/helpers.sh"

time_limit=30

# He has weighed each of his plates, and there's nothing for sale.
{
  echo 'bar b: 45 lb, sleeve 16 in'
  printf 'own: 1 x %s lb, %s mm thick\n' 45.65 36  25.4 40  9.77 23  5.1 15  2.6 20  1.3 12  1.26 13
  printf 'own: 1 x %s kg, %s mm thick\n' 25 42  15.1 45  15.1 44  9.8 33  5.1 31  5.1 24  2.5 23 \
    1.21 18  1.2 21
  echo 'lift a: b, 205 lb, 212.5 lb, 297.5 lb, 312.5 lb'
} > no_price_list
answers_soon no_price_list 1
grep -q 'would do, and fewer might$' out

# A budget of 50 leaves little to search, but the whole plan would take nearly 400.
cat > small_budget <<'PLAN'
bar b: 45 lb, sleeve 16 in
bar c: 15 lb, sleeve 7 in
own: 1 x 4.9 kg, 26 mm thick
own: 1 x 2.56 lb, 20 mm thick
own: 1 x 20.18 kg, 48 mm thick
own: 1 x 35.66 lb, 40 mm thick
own: 1 x 2.5 kg, 19 mm thick
own: 1 x 25.38 lb, 29 mm thick
own: 1 x 2.4 lb, 15 mm thick
own: 1 x 2.6 kg, 25 mm thick
own: 1 x 25.27 lb, 39 mm thick
own: 1 x 2.6 lb, 14 mm thick
sale: 2.5 lb, 12 mm thick, 5.24 each, 1 in stock
sale: 5 kg, 22 mm thick, 23.64 a pair
sale: 1.25 kg, 12 mm thick, 4.99 each, 3 in stock
sale: 5 lb, 16 mm thick, 8.33 each
sale: 10 lb, 22 mm thick, 14.82 each
sale: 45 lb, 36 mm thick, 140.59 a pair, 4 in stock
sale: 2.5 kg, 16 mm thick, 7.10 each
sale: 0.5 kg, 8 mm thick, 8.81 a pair
sale: 25 lb, 30 mm thick, 45.77 a pair
sale: 25 kg, 45 mm thick, 141.01 a pair, 5 in stock
tolerance: 0.5 kg
budget: 50
lift l0: c, 22.5 kg, 25 kg, 25 kg, 27.5 kg, 32.5 kg, 40 kg
lift l1: b, 25 kg, 57.5 kg, 77.5 kg, 130 kg, 130 kg, 212.5 kg
lift l2: b, 25 kg, 35 kg, 35 kg, 35 kg, 37.5 kg, 47.5 kg, 55 kg
lift l3: b, 70 kg, 70 kg, 152.5 kg
lift l4: b, 50 lb, 55 lb, 70 lb, 90 lb, 95 lb, 120 lb, 130 lb
lift l5: b, 80 lb, 105 lb, 105 lb, 110 lb, 125 lb
PLAN
answers_soon small_budget 1
grep -q 'recommended  *48.42  13 of 27' out
grep -q 'The search over budget was cut short' out

# Every pair is free, so millions of purchases tie.
{
  echo 'bar b: 45 lb, sleeve 16 in'
  echo 'own: 1 x 1.25 lb, 8 mm thick'
  printf 'sale: %s lb, %s mm thick, 0 a pair, 20 in stock\n' 45 36  35 33  25 30  15 25  10 22 \
    5 16  2.5 12  1.25 8
  echo 'lift a: b, 40 lb, 47.5 lb, 405 lb'
} > all_free
answers_soon all_free 1

# Draws a gym of 14 to 18 weighed plates, with a full price list and a budget that buys little.
draw() {
  draw_with "$1" '
    BEGIN {
      split("45 25 10 5 2.5 20 10 5 2.5 1.25", size)
      split("36 30 22 16 12 40 30 22 16 12", mm)
      print "bar b: 45 lb, sleeve 16 in\nbudget: 15\ntolerance: " below(2) / 4 " lb"
      for (n = 14 + below(5); n > 0; n--) {
        k = 1 + below(10)
        printf "own: 1 x %.2f %s, %d mm thick\n",
          size[k] * (970 + below(61)) / 1000, (k <= 5 ? "lb" : "kg"), mm[k] + below(10)
      }
      for (k = 1; k <= 10; k++) {
        printf "sale: %s %s, %d mm thick, %d each\n",
          size[k], (k <= 5 ? "lb" : "kg"), mm[k], size[k] * (k <= 5 ? 1 : 2.2) + 3 + below(5)
      }
      print "lift a: b, 495 lb" sets(8, 95, 50)
    }'
}

for seed in 1 2 3 4 5 6; do
  draw $seed > drawn
  answers_soon drawn 1
done
