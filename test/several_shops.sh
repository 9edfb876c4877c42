#!/bin/sh
# Runs the built program, $PROGRAM, on price lists from several shops.
set -e
. "$(dirname "$0")/helpers.sh"

# Each plan should take about 10 seconds on an idle machine.
time_limit=40

cat > four_shops <<'PLAN'
bar olympic: 45 lb, sleeve 16 in
bar db: 5 lb, sleeve 6.5 in, a pair
own: 1 x 25 lb, 30 mm thick
lift a: olympic, 110 lb, 135 lb, 295 lb, 495 lb
lift b: olympic, 110 lb, 125 lb, 180 lb, 445 lb
lift c: db, 30 lb, 35 lb, 50 lb, 80 lb
budget: 253
sale: 45 lb, 54 mm thick, 60.79 each
sale: 35 lb, 50 mm thick, 47.89 each
sale: 25 lb, 45 mm thick, 34.49 each
sale: 15 lb, 38 mm thick, 21.09 each
sale: 10 lb, 33 mm thick, 14.39 each
sale: 5 lb, 24 mm thick, 6.70 each
sale: 2.5 lb, 18 mm thick, 3.84 each
sale: 1.25 lb, 12 mm thick, 1.68 each
sale: 45 lb, 40 mm thick, 144.99 a pair
sale: 35 lb, 36 mm thick, 112.49 a pair
sale: 25 lb, 33 mm thick, 80.00 a pair
sale: 15 lb, 28 mm thick, 48.00 a pair
sale: 10 lb, 24 mm thick, 32.99 a pair
sale: 5 lb, 18 mm thick, 16.49 a pair
sale: 2.5 lb, 13 mm thick, 8.00 a pair
sale: 1.25 lb, 9 mm thick, 4.99 a pair
sale: 45 lb, 36 mm thick, 150.30 a pair
sale: 35 lb, 33 mm thick, 117.39 a pair
sale: 25 lb, 30 mm thick, 83.99 a pair
sale: 15 lb, 25 mm thick, 50.59 a pair
sale: 10 lb, 22 mm thick, 33.40 a pair
sale: 5 lb, 16 mm thick, 16.70 a pair
sale: 2.5 lb, 12 mm thick, 9.34 a pair
sale: 1.25 lb, 8 mm thick, 4.17 a pair
sale: 45 lb, 45 mm thick, 145.80 a pair
sale: 35 lb, 41 mm thick, 113.89 a pair
sale: 25 lb, 38 mm thick, 81.00 a pair
sale: 15 lb, 31 mm thick, 49.09 a pair
sale: 10 lb, 28 mm thick, 33.39 a pair
sale: 5 lb, 20 mm thick, 16.20 a pair
sale: 2.5 lb, 15 mm thick, 8.59 a pair
sale: 1.25 lb, 10 mm thick, 5.04 a pair
PLAN
answers_soon four_shops 1
awk '$1 == "recommended" { is_good = $3 > 8 || ($3 == 8 && $2 <= 170.51) } END { exit !is_good }' out

# Draws a plan with the eight usual sizes from each of $2 shops.
draw() {
  draw_with $(($1 * 7919)) '
    BEGIN {
      split("45 35 25 15 10 5 2.5 1.25", size)
      split("36 33 30 25 22 16 12 8", mm)
      print "bar olympic: 45 lb, sleeve 16 in\nbar db: 5 lb, sleeve 6.5 in, a pair"
      print "lift a: olympic" sets(4, 95, 80) "\nlift b: olympic" sets(4, 95, 80)
      print "lift c: db" sets(4, 15, 15) "\nbudget: " (150 + below(250))
      for (shop = 0; shop < '"$2"'; shop++) {
        thick = 100 + 10 * below(6)
        plates = 1 + below(2)
        for (k = 1; k <= 8; k++) {
          cents = int(plates * size[k] * (250 - int(thick * 3 / 4) + below(8)))
          printf "sale: %s lb, %d mm thick, %d.%02d %s\n", size[k], mm[k] * thick / 100,
            cents / 100, cents % 100, (plates == 1 ? "each" : "a pair")
        }
      }
    }'
}

for shops in 2 3 4; do
  draw 4 "$shops" > drawn
  answers_soon drawn 0 1
done
