#!/bin/sh
# Runs the built program, $PROGRAM, on supersets that are so heavy that the sleeves are nearly full.
set -e
. "$(dirname "$0")/helpers.sh"

# Each plan should take under 10 seconds on an idle machine.
time_limit=30

cant_be_fixed() {
  answers_soon "$1" 1
  grep -qx '  Buy nothing. Your plates load 0 of 1 planned weight.' out
  grep -q "on trap  can't be fixed$" out
}

# The bars need 695 lb of plates, which take over 1440 mm, and the sleeves have 1321 mm.
cat > usual_plates <<'PLAN'
bar olympic: 45 lb, sleeve 16 in
bar trap: 55 lb, sleeve 10 in
own: 1 x 20 kg, 40 mm thick
own: 4 x 15 kg, 35 mm thick
own: 4 x 10 kg, 30 mm thick
own: 5 x 5 kg, 22 mm thick
own: 4 x 2.5 kg, 16 mm thick
own: 2 x 35 lb, 33 mm thick
own: 8 x 5 lb, 16 mm thick
sale: 5 lb, 16 mm thick, 8 each
sale: 1.25 kg, 12 mm thick, 6 each
sale: 0.5 kg, 8 mm thick, 4 each
lift olympic: olympic, 465 lb
lift trap: trap, 335 lb
superset: olympic, trap
tolerance: 1 kg
PLAN
cant_be_fixed usual_plates
grep -q 'at once: it takes another 6 x 20 kg$' out

cat > fractional_plates <<'PLAN'
bar olympic: 45 lb, sleeve 16 in
bar trap: 55 lb, sleeve 10 in
own: 6 x 20 kg, 54 mm thick
own: 2 x 45 lb, 36 mm thick
own: 4 x 1 lb, 7 mm thick
own: 5 x 2.5 lb, 12 mm thick
own: 1 x 10 lb, 22 mm thick
own: 6 x 2.5 kg, 18 mm thick
own: 3 x 5 kg, 25 mm thick
sale: 0.5 lb, 5 mm thick, 4 each
sale: 5 lb, 16 mm thick, 7 each
sale: 1.25 kg, 12 mm thick, 6 each
lift squat: olympic, 455 lb
lift shrug: trap, 380 lb
superset: squat, shrug
tolerance: 1 kg
PLAN
cant_be_fixed fractional_plates
grep -q 'at once: it takes another 6 x 45 lb, 2 x 5 kg$' out

# Draws a superset of one or two heavy rounds. He has few big plates, and only small ones are for
# sale, some of them fractional.
draw() {
  draw_with $(($1 * 7919)) '
    function plate(k) { return size[k] " " unit[k] ", " mm[k] " mm thick" }
    BEGIN {
      split("45 35 25 20 15 10 10 5  5 2.5 2.5 1.25 1.25 0.5 1 0.5", size)
      split("lb lb lb kg kg kg lb kg lb kg lb kg lb kg lb lb", unit)
      split("36 33 30 40 35 30 22 22 16 16 12 12 8 8 7 5", mm)
      print "bar olympic: 45 lb, sleeve 16 in\nbar trap: 55 lb, sleeve 10 in"
      for (n = 7; n > 0; n--) print "own: " (1 + below(5)) " x " plate(1 + below(12))
      for (n = 3; n > 0; n--) print "sale: " plate(9 + below(8)) ", " (4 + below(5)) " each"
      rounds = 1 + below(2)
      print "lift a: olympic" sets(rounds, 315, 36) "\nlift b: trap" sets(rounds, 225, 32)
      print "superset: a, b\ntolerance: " (1 + below(2)) " " (below(2) ? "lb" : "kg")
    }'
}

for seed in $(seq 1 120); do
  draw "$seed" > drawn
  answers_soon drawn 0 1
done
