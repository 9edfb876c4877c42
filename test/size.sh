#!/bin/sh
# Runs the built program, $PROGRAM, on a hard search, a long plan and the largest numbers.
set -e

# Nothing owned, twelve sizes in two units with no limit on stock, and 62 weights on three bars.
{
  echo 'bar long: 20 kg, sleeve 415 mm'
  echo 'bar curl: 15 lb, sleeve 7 in'
  echo 'bar handle: 5 lb, sleeve 4.5 in'
  echo 'tolerance: 0.5 lb'
  printf 'sale: %s lb, %s mm thick, %s each\n' 45 36 55  25 30 32  10 22 14  5 16 8  2.5 12 5  1.25 8 4.50
  printf 'sale: %s kg, %s mm thick, %s each\n' 20 40 52  10 30 29  5 22 16  2.5 16 9  1.25 12 6  0.5 8 4
  awk 'BEGIN {
    for (w = 65; w < 410; w += 15) print "lift a: long, " w " lb"
    for (w = 30; w < 143; w += 7.5) print "lift b: long, " w " kg"
    for (w = 35; w < 90; w += 5) print "lift c: curl, " w " lb"
    for (w = 15; w < 45; w += 2.5) print "lift d: handle, " w " lb"
  }'
} > empty_gym
start=$(date +%s)
"$PROGRAM" empty_gym > out
grep -q 'recommended  *450.00  62 of 62' out
echo "equipping an empty gym took $(( $(date +%s) - start )) s"

# Years of training: 500 lifts of 10 sets.
{
  echo 'bar long: 45 lb, sleeve 16 in'
  printf 'own: %s x %s lb, 1 in thick\n' 6 45  3 25  5 10  1 5
  printf 'sale: %s lb, 0.5 in thick, %s each\n' 5 6  2.5 4
  awk 'BEGIN {
    for (lift = 0; lift < 500; lift++) {
      printf "lift day %d: long", lift
      for (set = 0; set < 10; set++) printf ", %d lb", 45 + 5 * ((lift * 7 + set * 11) % 70)
      print ""
    }
  }'
} > years
"$PROGRAM" years > out
[ "$(grep -c 'plate moves' out)" = 500 ]

cat > largest <<'PLAN'
bar huge: 0 kg, sleeve 10000 in
own: 1000000 x 10000 kg, 10000 in thick
own: 1000000 x 25 kg, 1 in thick
sale: 1 lb, 1 mm thick, 1000000 each, 1000000 in stock
lift all: huge, 10000 kg, 9999 kg, 0 kg, 10000 lb
tolerance: 1 lb
PLAN
"$PROGRAM" largest > out
grep -q 'recommended  108000000.00  4 of 4  108 x 1 lb' out

# A bill so large that its cents times the rate don't fit in 64 bits.
cat > largest_bill <<'PLAN'
bar huge: 0 kg, sleeve 10000 in
sale: 0.01 kg, 0.001 mm thick, 999999.99 each
lift all: huge, 10000 kg
tax: 99.999%
PLAN
timeout 30 "$PROGRAM" largest_bill > out
grep -q 'tax  *99.999%  *999989990000.10' out
grep -q 'total  *1999989980000.10' out

# The most plates that a plan can name, nearly all of which stay on for the next set.
cat > most_plates <<'PLAN'
bar huge: 0 kg, sleeve 10000 in
own: 1000000 x 0.001 kg, 0.001 mm thick
lift all: huge, 1000 kg, 999 kg
PLAN
timeout 30 "$PROGRAM" most_plates > out
grep -q 'all on huge: 2000000 plate moves' out
