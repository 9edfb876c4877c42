// Examples of how plates and weights are named.
import server/scenarios { CommandResult }
import ../main { run_text }
import ./common { run_plan }

test "plates of one weight are told apart by their thickness" with scenarios {
  ended = run_plan(["sale: 45 lb, 60 mm thick, 50 each", "lift row: olympic, 225 lb"])
  expect ended.stdout.contains("2 x 45 lb (60 mm)")
  expect ended.stdout.contains("45 lb (1.4 in), 45 lb (60 mm)\n")
}

test "three plates of one weight are told apart by their thickness" with scenarios {
  ended = run_plan([
    "own: 2 x 45 lb, 2 in thick",
    "sale: 45 lb, 60 mm thick, 50 each",
    "lift row: olympic, 315 lb",
  ])
  expect ended.stdout.contains("45 lb (1.4 in), 45 lb (2 in), 45 lb (60 mm)\n")
}

test "a plate is the same plate whichever unit its thickness is given in" with scenarios {
  ended = run_plan(["sale: 5 lb, 12.7 mm thick, 6 each", "lift row: olympic, 55 lb"], "--mirrored")
  expect ended.stdout.contains("1 x 5 lb  6.00 each  6.00  55 lb\n")
}

test "a weight in the other unit is shown as inexact" with scenarios {
  ended = run_plan(["lift row: olympic, 61 kg", "tolerance: 0.25 kg"])
  expect ended.exit_code == 0
  expect ended.stdout.contains("Buy nothing. Your plates load every planned weight.\n")
  expect ended.stdout.contains("61 kg  ~61.235 kg      2  45 lb\n")
}

test "a loaded weight is shown in the unit that it was planned in" with scenarios {
  text = """
    bar olympic: 45 lb, sleeve 16 in
    own: 2 x 20 kg, 40 mm thick
    own: 2 x 25 lb, 30 mm thick
    lift squat: olympic, 133 lb, 83 kg
    tolerance: 0.25 lb
    """
  stdout = """
    SHOPPING LIST
      Buy nothing. Your plates load every planned weight.

    LOADING ORDERS
      squat on olympic: 8 plate moves, with unloading
        planned       loaded  moves  each side, inside first
         133 lb  ~133.185 lb      2  20 kg
          83 kg   ~83.091 kg      2  20 kg, 25 lb

    """
  expect run_text(text, "") == CommandResult { stdout }
}

test "a plate keeps the thickness that it was first given with, in any unit" with scenarios {
  text = """
    bar olympic: 45 lb, sleeve 16 in
    own: 2 x 45 lb, 36 mm thick
    own: 1 x 45 lb, 8 cm thick
    sale: 45 lb, 80 mm thick, 60 each
    lift deadlift: olympic, 225 lb
    """
  stdout = """
    SHOPPING LIST
      buy                    price   cost  needed for
      1 x 45 lb (8 cm)  60.00 each  60.00  225 lb
      total                         60.00
      With these you can load every planned weight.

    PURCHASES COMPARED
                    cost   loads  buy
      recommended  60.00  1 of 1  1 x 45 lb (8 cm)
      today         0.00  0 of 1  nothing

    WHY YOUR OWN PLATES FALL SHORT
      too few plates: the bar and all of them come to only 180 lb
        225 lb  nearest: 135 lb  fixed by the list

    LOADING ORDERS
      deadlift on olympic: 8 plate moves, with unloading
        planned  loaded  moves  each side, inside first
         225 lb  225 lb      4  45 lb (36 mm), 45 lb (8 cm)

    """
  expect run_text(text, "--mirrored") == CommandResult { stdout }
}
