#!/bin/sh
# Runs the built program, $PROGRAM, on plans whose best list takes up to two minutes to find.
set -e
. "$(dirname "$0")/helpers.sh"
weighed=$(dirname "$0")/../examples/weighed.txt

# Each plan should take under 10 seconds on an idle machine.
time_limit=40

# The list loads at least $1 weights, for at most $2.
list_is_as_good_as() {
  awk -v loads="$1" -v cost="$2" '
    $1 == "recommended" { is_good = $3 >= loads && $2 <= cost }
    END { exit !is_good }' out || { cat out; exit 1; }
}

answers_soon "$weighed" 0
list_is_as_good_as 13 180
grep -qx '  The search was cut short, so there may be a better list. --exact searches to the end.' out
grep -qx '  The search for cheaper purchases was cut short, so there may be better ones.' out

# It stops at the same place every time.
mv out first
answers_soon "$weighed" 0
cmp first out

# The search stops before it has found any list within this budget. The best loads 12 weights.
sed 's/^budget.*/budget: 140/' "$weighed" > short
answers_soon short 1
list_is_as_good_as 11 140
grep -q '  left out$' out

# These searches take nearly 3 seconds, and so have to finish.
sed 's/^budget.*/budget: 70/' "$weighed" > shorter
answers_soon shorter 1
"$PROGRAM" --exact shorter | cmp - out
