// Examples of why his own plates fall short.
import server/scenarios { CommandResult }
import ../main { run_text }
import ./common { run_plan, section }

test "the report explains the gaps in his own plates, and those that the price list can't fill"
    with scenarios {
  ended = run_plan([
    "bar stub: 5 lb, sleeve 1 in",
    "sale: 5 lb, 0.5 in thick, 6 each, 1 in stock",
    "lift a: olympic, 40 lb, 50 lb, 60 lb, 55 lb, 85 lb",
    "lift b: stub, 95 lb",
  ])
  expect section(ended, "WHY YOUR OWN") == [
    "the empty bar already weighs 45 lb",
    "40 lb on olympic nearest: 45 lb can't be fixed",
    "every plate is a multiple of 5 lb, so the bar only goes up in steps of 10 lb",
    "50 lb on olympic nearest: 45 lb or 135 lb can't be fixed",
    "60 lb on olympic nearest: 45 lb or 135 lb can't be fixed",
    "too few plates of these sizes: it takes another 1 x 5 lb",
    "55 lb on olympic nearest: 45 lb or 135 lb fixed by the list",
    "too few plates of these sizes: it takes another 3 x 10 lb",
    "85 lb on olympic nearest: 45 lb or 135 lb can't be fixed",
    "the plates that add up to it overrun the 1 in sleeve",
    "95 lb on stub nearest: 5 lb can't be fixed",
  ]
  expect section(ended, "WHY THE WHOLE")[5..7]
    == ["too few plates of these sizes: it takes another 2 x 10 lb", "85 lb on olympic"]
}

test "a pair's gaps are explained in both sections" with scenarios {
  text = """
    bar db: 10 lb, sleeve 5 in, a pair
    own: 2 x 10 lb, 22 mm thick
    sale: 10 lb, 22 mm thick, 13 each, 1 in stock
    lift press: db, 30 lb, 50 lb
    """
  stdout = """
    SHOPPING LIST
      Buy nothing. Your plates load 0 of 2 planned weights.

    WHY YOUR OWN PLATES FALL SHORT
      too few plates to load them at once: it takes another 2 x 10 lb
        30 lb  nearest: 10 lb  can't be fixed
      one db alone can't be loaded to 50 lb: too few plates: the bar and all of them come to only 30 lb
        50 lb  nearest: 10 lb  can't be fixed

    WHY THE WHOLE PRICE LIST WOULD STILL FALL SHORT
      too few plates to load them at once: it takes another 1 x 10 lb
        30 lb
      one db alone can't be loaded to 50 lb: too few plates: the bar and all of them come to only 40 lb
        50 lb

    LOADING ORDERS
      press on db (a pair): 0 plate moves, with unloading
        planned  loaded  moves  each side, inside first
          30 lb       -      -  can't be loaded
          50 lb       -      -  can't be loaded

    """
  expect run_text(text, "") == CommandResult { exit_code: 1, stdout }
}

test "a bar that's too heavy and a sleeve that's too short can't be fixed" with scenarios {
  text = """
    bar curl: 15 lb, sleeve 2 in
    own: 6 x 10 lb, 1 in thick
    lift curls: curl, 10 lb, 55 lb, 75 lb
    """
  stdout = """
    SHOPPING LIST
      Buy nothing. Your plates load 1 of 3 planned weights.

    WHY YOUR OWN PLATES FALL SHORT
      the empty bar already weighs 15 lb
        10 lb  nearest: 15 lb  can't be fixed
      the plates that add up to it overrun the 2 in sleeve
        75 lb  nearest: 55 lb  can't be fixed

    LOADING ORDERS
      curls on curl: 8 plate moves, with unloading
        planned  loaded  moves  each side, inside first
          10 lb       -      -  can't be loaded
          55 lb   55 lb      4  10 lb, 10 lb
          75 lb       -      -  can't be loaded

    """
  expect run_text(text, "") == CommandResult { exit_code: 1, stdout }
}
