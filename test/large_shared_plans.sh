#!/bin/sh
# Runs the built program, $PROGRAM, on hard and large plans with pairs and supersets.
set -e
. "$(dirname "$0")/helpers.sh"

# Each plan should take under 10 seconds on an idle machine.
time_limit=40

# The slowest of 1000 random plans of 40 sets with the usual plates. It reaches the limit.
cat > forty_sets <<'PLAN'
bar olympic: 45 lb, sleeve 16 in
bar ez: 20 lb, sleeve 7 in
bar db: 10 lb, sleeve 5 in, a pair
bar trap: 55 lb, sleeve 10 in
own: 3 x 1.25 kg, 12 mm thick
own: 4 x 1.25 lb, 13 mm thick
own: 1 x 2.5 kg, 16 mm thick
own: 2 x 25 lb, 30 mm thick
sale: 10 kg, 30 mm thick, 54.57 a pair
sale: 25 kg, 45 mm thick, 69.77 each
sale: 1.25 kg, 12 mm thick, 5.82 each
sale: 5 lb, 16 mm thick, 6.14 each
sale: 1.25 lb, 8 mm thick, 6.31 a pair, 3 in stock
sale: 2.5 lb, 12 mm thick, 8.91 a pair
sale: 45 lb, 36 mm thick, 56.2 each
sale: 35 lb, 33 mm thick, 35.38 each
sale: 20 kg, 40 mm thick, 53.21 each
sale: 10 lb, 22 mm thick, 12.48 each
sale: 0.5 kg, 8 mm thick, 3.69 each
lift l0: olympic, 65 lb, 85 lb, 125 lb, 200 lb, 265 lb
lift l1: db, 35 lb, 55 lb, 60 lb, 65 lb, 65 lb
lift l2: olympic, 55 lb, 110 lb, 135 lb, 200 lb, 230 lb
lift l3: ez, 30 lb, 35 lb, 55 lb, 60 lb, 80 lb
lift l4: olympic, 65 lb, 135 lb, 155 lb, 170 lb, 170 lb
lift l5: db, 30 lb, 30 lb, 45 lb, 50 lb, 75 lb
lift l6: olympic, 55 lb, 55 lb, 60 lb, 65 lb, 115 lb
lift l7: ez, 25 lb, 25 lb, 30 lb, 30 lb, 30 lb
superset: l0, l1
superset: l2, l3
tolerance: 1 lb
budget: 248
PLAN
answers_soon forty_sets 1
grep -q 'recommended  *235.79  22 of' out
grep -q 'The search for cheaper purchases was cut short' out

# There's no end of tiny plates, which fill a sleeve in very many ways, and few of any middle size.
cat > tiny_plates <<'PLAN'
bar olympic: 45 lb, sleeve 16 in
bar ez: 20 lb, sleeve 7 in
bar db: 5 lb, sleeve 5 in, a pair
bar trap: 55 lb, sleeve 10 in
own: 3 x 0.25 lb, 9 mm thick
own: 2 x 5 lb, 21 mm thick
sale: 0.5 lb, 5 mm thick, 4.65 each
sale: 25 lb, 30 mm thick, 29.02 each
sale: 1.25 lb, 8 mm thick, 4.82 each
sale: 0.75 lb, 6 mm thick, 6.1 each
lift l0: olympic, 50 lb, 75 lb, 75 lb, 85 lb, 85 lb
lift l1: trap, 80 lb, 115 lb, 140 lb, 140 lb, 140 lb
lift l2: olympic, 105 lb, 165 lb, 180 lb, 190 lb, 215 lb
lift l3: db, 20 lb, 35 lb, 35 lb, 45 lb, 70 lb
lift l4: db, 25 lb, 30 lb, 45 lb, 45 lb, 50 lb
lift l5: ez, 80 lb, 95 lb, 95 lb, 105 lb, 105 lb
lift l6: olympic, 100 lb, 120 lb, 150 lb, 195 lb, 205 lb
lift l7: olympic, 135 lb, 145 lb, 200 lb, 245 lb, 295 lb
superset: l0, l1
superset: l2, l3
tolerance: 1 lb
budget: 224
PLAN
answers_soon tiny_plates 1

# The largest numbers, on eight sleeves at once.
cat > largest <<'PLAN'
bar huge: 0 kg, sleeve 10000 in, a pair
bar other: 0 kg, sleeve 10000 in, a pair
own: 1000000 x 10000 kg, 10000 in thick
own: 1000000 x 25 kg, 1 in thick
sale: 1 lb, 1 mm thick, 1000000 each, 1000000 in stock
lift all: huge, 10000 kg, 9999 kg, 0 kg, 10000 lb
lift b: other, 10000 kg, 9999 kg, 0 kg, 10000 lb
lift c: other, 9999 kg
superset: all, b
tolerance: 1 lb
PLAN
answers_soon largest 0
grep -q 'recommended  432000000.00  5 of 5  432 x 1 lb' out

cat > most_plates <<'PLAN'
bar huge: 0 kg, sleeve 10000 in, a pair
bar other: 0 kg, sleeve 10000 in, a pair
own: 1000000 x 0.001 kg, 0.001 mm thick
lift all: huge, 251 kg, 249 kg
lift b: other, 251 kg, 249 kg
superset: all, b
PLAN
answers_soon most_plates 1
grep -q 'at once: it takes another 4000 x 0.001 kg' out
