# What the scripts here share. It has no #! line, so the gate doesn't run it.

# Runs the plan $1 into the file `out`. It has to end within the script's $time_limit, in seconds,
# with one of the exit codes that follow.
answers_soon() {
  plan=$1
  shift
  code=0
  timeout "$time_limit" "$PROGRAM" "$plan" > out || code=$?
  for expected in "$@"; do
    if [ "$code" = "$expected" ]; then return; fi
  done
  echo "$plan ended with $code, where 124 is too slow"
  cat "$plan"
  exit 1
}

# Runs the awk program $2, in which below(n) is a random number from the seed $1, and sets(count,
# low, steps) is that many random weights. It has its own generator, so that every awk draws the
# same plans.
draw_with() {
  awk -v seed="$1" '
    function below(n) { seed = (seed * 16807 + 1) % 2147483647; return int(seed / 97) % n }
    function sets(count, low, steps,  text, n) {
      for (n = 0; n < count; n++) text = text ", " (low + 5 * below(steps)) " lb"
      return text
    }'"$2"
}
