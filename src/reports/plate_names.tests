// Examples of how plates and weights are named.
import server/scenarios
import ./common { run_plan }

test "plates of one weight are told apart by their thickness" with scenarios {
  ended = run_plan(["sale: 45 lb, 60 mm thick, 50 each", "lift row: olympic, 225 lb"])
  expect ended.stdout.contains("2 x 45 lb (60 mm)")
  expect ended.stdout.contains("45 lb (1.4 in), 45 lb (60 mm)\n")
}

test "three plates of one weight are told apart by their thickness" with scenarios {
  ended = run_plan([
    "own: 2 x 45 lb, 2 in thick",
    "sale: 45 lb, 60 mm thick, 50 each",
    "lift row: olympic, 315 lb",
  ])
  expect ended.stdout.contains("45 lb (1.4 in), 45 lb (2 in), 45 lb (60 mm)\n")
}

test "a plate is the same plate whichever unit its thickness is given in" with scenarios {
  ended = run_plan(["sale: 5 lb, 12.7 mm thick, 6 each", "lift row: olympic, 55 lb"], "--mirrored")
  expect ended.stdout.contains("1 x 5 lb  6.00 each  6.00  55 lb\n")
}

test "a weight in the other unit is shown as inexact" with scenarios {
  ended = run_plan(["lift row: olympic, 61 kg", "tolerance: 0.25 kg"])
  expect ended.exit_code == 0
  expect ended.stdout.contains("Buy nothing. Your plates load every planned weight.\n")
  expect ended.stdout.contains("61 kg  ~61.235 kg      2  45 lb\n")
}
