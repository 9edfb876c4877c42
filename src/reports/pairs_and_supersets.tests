// Examples of bars that are loaded at once.
import server/scenarios { CommandResult }
import ../main { run_text }

test "a pair needs plates for both handles" with scenarios {
  text = """
    bar db: 10 lb, sleeve 5 in, a pair
    own: 2 x 10 lb, 22 mm thick
    sale: 10 lb, 22 mm thick, 13 each
    lift press: db, 30 lb
    """
  stdout = """
    SHOPPING LIST
      buy             price   cost  needed for
      2 x 10 lb  13.00 each  26.00  30 lb
      total                  26.00
      With these you can load every planned weight.

    PURCHASES COMPARED
                    cost   loads  buy
      recommended  26.00  1 of 1  2 x 10 lb
      today         0.00  0 of 1  nothing

    WHY YOUR OWN PLATES FALL SHORT
      too few plates to load them at once: it takes another 2 x 10 lb
        30 lb  nearest: 10 lb  fixed by the list

    LOADING ORDERS
      press on db (a pair): 8 plate moves, with unloading
        planned  loaded  moves  each side, inside first
          30 lb   30 lb      4  10 lb

    """
  expect run_text(text, "") == CommandResult { stdout }
}

test "a mirrored pair needs four plates alike" with scenarios {
  text = """
    bar db: 10 lb, sleeve 5 in, a pair
    own: 3 x 10 lb, 22 mm thick
    own: 2 x 5 lb, 16 mm thick
    sale: 10 lb, 22 mm thick, 24 a pair
    lift press: db, 30 lb
    """
  stdout = """
    SHOPPING LIST
      buy               price   cost  needed for
      2 x 10 lb  24.00 a pair  24.00  30 lb (sold in pairs, so one is spare)
      total                    24.00
      With these you can load every planned weight.

    PURCHASES COMPARED
                    cost   loads  buy
      recommended  24.00  1 of 1  2 x 10 lb
      today         0.00  0 of 1  nothing

    WHY YOUR OWN PLATES FALL SHORT
      too few plates to load them at once: it takes another 1 x 10 lb
        30 lb  nearest: 10 lb  fixed by the list

    LOADING ORDERS
      press on db (a pair): 8 plate moves, with unloading
        planned  loaded  moves  each side, inside first
          30 lb   30 lb      4  10 lb

    """
  expect run_text(text, "--mirrored") == CommandResult { stdout }
}

test "both handles weigh the same, even within the tolerance" with scenarios {
  text = """
    bar db: 10 lb, sleeve 5 in, a pair
    own: 3 x 10 lb, 22 mm thick
    own: 2 x 5 kg, 22 mm thick
    sale: 10 lb, 22 mm thick, 13 each
    lift press: db, 31 lb
    tolerance: 1.5 lb
    """
  stdout = """
    SHOPPING LIST
      buy             price   cost  needed for
      1 x 10 lb  13.00 each  13.00  31 lb
      total                  13.00
      With these you can load every planned weight.

    PURCHASES COMPARED
                    cost   loads  buy
      recommended  13.00  1 of 1  1 x 10 lb
      today         0.00  0 of 1  nothing

    WHY YOUR OWN PLATES FALL SHORT
      too few plates to load them at once: it takes another 1 x 10 lb
        31 lb  nearest: 10 lb  fixed by the list

    LOADING ORDERS
      press on db (a pair): 8 plate moves, with unloading
        planned  loaded  moves  each side, inside first
          31 lb   30 lb      4  10 lb

    """
  expect run_text(text, "") == CommandResult { stdout }
}

test "a pair whose sleeves differ has a line for each" with scenarios {
  text = """
    bar db: 10 lb, sleeve 5 in, a pair
    own: 3 x 10 lb, 22 mm thick
    own: 2 x 5 lb, 16 mm thick
    lift press: db, 30 lb
    """
  stdout = """
    SHOPPING LIST
      Buy nothing. Your plates load every planned weight.

    LOADING ORDERS
      press on db (a pair): 10 plate moves, with unloading
        planned  loaded  moves  each side, inside first
          30 lb   30 lb      5  left 1:  10 lb
                                right 1: 10 lb
                                left 2:  10 lb
                                right 2: 5 lb, 5 lb

    """
  expect run_text(text, "") == CommandResult { stdout }
}

test "a round needs plates for both bars" with scenarios {
  text = """
    bar olympic: 45 lb, sleeve 16 in
    bar ez: 20 lb, sleeve 7 in
    own: 2 x 45 lb, 36 mm thick
    own: 2 x 25 lb, 30 mm thick
    sale: 25 lb, 30 mm thick, 26 each
    lift bench: olympic, 95 lb, 135 lb
    lift curl: ez, 70 lb, 70 lb
    superset: bench, curl
    """
  stdout = """
    SHOPPING LIST
      buy             price   cost  needed for
      2 x 25 lb  26.00 each  52.00  95 lb on olympic + 70 lb on ez
      total                  52.00
      With these you can load every planned weight.

    PURCHASES COMPARED
                    cost   loads  buy
      recommended  52.00  2 of 2  2 x 25 lb
      today         0.00  1 of 2  nothing

    WHY YOUR OWN PLATES FALL SHORT
      too few plates to load them at once: it takes another 2 x 25 lb
        95 lb on olympic + 70 lb on ez  fixed by the list

    LOADING ORDERS
      bench on olympic (superset with curl): 8 plate moves, with unloading
        planned  loaded  moves  each side, inside first
          95 lb   95 lb      2  25 lb
         135 lb  135 lb      4  45 lb

      curl on ez (superset with bench): 4 plate moves, with unloading
        planned  loaded  moves  each side, inside first
          70 lb   70 lb      2  25 lb
          70 lb   70 lb      0  25 lb

    """
  expect run_text(text, "--exact") == CommandResult { stdout }
}

test "a round counts once, and is loaded whole or not at all" with scenarios {
  text = """
    bar olympic: 45 lb, sleeve 16 in
    bar ez: 20 lb, sleeve 7 in
    own: 2 x 45 lb, 36 mm thick
    own: 2 x 25 lb, 30 mm thick
    sale: 25 lb, 30 mm thick, 26 each
    sale: 5 lb, 16 mm thick, 7 each, 2 in stock
    lift squat: olympic, 95 lb
    lift bench: olympic, 95 lb, 135 lb, 135 lb
    lift curl: ez, 70 lb, 30 lb, 30 lb
    superset: bench, curl
    budget: 20
    """
  stdout = """
    SHOPPING LIST
      buy           price   cost  needed for
      2 x 5 lb  7.00 each  14.00  135 lb on olympic + 30 lb on ez
      total                14.00  of a budget of 20.00
      With these you can load 2 of 3 planned weights.

    PURCHASES COMPARED
                    cost   loads  buy
      over budget  66.00  3 of 3  2 x 25 lb, 2 x 5 lb
      recommended  14.00  2 of 3  2 x 5 lb
      today         0.00  1 of 3  nothing

    WHY YOUR OWN PLATES FALL SHORT
      too few plates to load them at once: it takes another 2 x 25 lb
        95 lb on olympic + 70 lb on ez  over budget
      one ez alone can't be loaded to 30 lb: no number of plates of these sizes makes it within the sleeve
        135 lb on olympic + 30 lb on ez  fixed by the list

    LOADING ORDERS
      squat on olympic: 4 plate moves, with unloading
        planned  loaded  moves  each side, inside first
          95 lb   95 lb      2  25 lb

      bench on olympic (superset with curl): 4 plate moves, with unloading
        planned  loaded  moves  each side, inside first
          95 lb       -      -  can't be loaded
         135 lb  135 lb      2  45 lb
         135 lb  135 lb      0  45 lb

      curl on ez (superset with bench): 4 plate moves, with unloading
        planned  loaded  moves  each side, inside first
          70 lb       -      -  can't be loaded
          30 lb   30 lb      2  5 lb
          30 lb   30 lb      0  5 lb

    """
  expect run_text(text, "") == CommandResult { exit_code: 1, stdout }
}

test "plates change bars between rounds" with scenarios {
  text = """
    bar olympic: 45 lb, sleeve 16 in
    bar db: 10 lb, sleeve 5 in, a pair
    own: 10 x 10 lb, 22 mm thick
    sale: 10 lb, 22 mm thick, 13 each
    lift bench: olympic, 65 lb, 105 lb
    lift row: db, 50 lb, 30 lb
    superset: bench, row
    """
  stdout = """
    SHOPPING LIST
      Buy nothing. Your plates load every planned weight.

    LOADING ORDERS
      bench on olympic (superset with row): 12 plate moves, with unloading
        planned  loaded  moves  each side, inside first
          65 lb   65 lb      2  10 lb
         105 lb  105 lb      4  10 lb, 10 lb, 10 lb

      row on db (a pair, superset with bench): 16 plate moves, with unloading
        planned  loaded  moves  each side, inside first
          50 lb   50 lb      8  10 lb, 10 lb
          30 lb   30 lb      4  10 lb

    """
  expect run_text(text, "") == CommandResult { stdout }
}

test "the long bar of a round leaves the short one the plates that fit it" with scenarios {
  text = """
    bar long: 45 lb, sleeve 16 in
    bar stub: 15 lb, sleeve 25 mm
    own: 2 x 10 lb, 22 mm thick
    own: 4 x 5 lb, 16 mm thick
    """
  a = "lift a: long, 65 lb"
  b = "lift b: stub, 35 lb"
  ended = run_text("{text}\n{each("{a}\n{b}", "{b}\n{a}")}\nsuperset: a, b", "")
  expect ended.exit_code == 0 and ended.stdout.contains("Buy nothing.")
  expect ended.stdout.contains("65 lb   65 lb      4  5 lb, 5 lb\n")
  expect ended.stdout.contains("35 lb   35 lb      2  10 lb\n")
}

test "one bar of a round may have sleeves that differ" with scenarios {
  text = """
    bar olympic: 45 lb, sleeve 16 in
    bar ez: 20 lb, sleeve 7 in
    own: 2 x 25 lb, 30 mm thick
    own: 1 x 10 lb, 22 mm thick
    own: 2 x 5 lb, 16 mm thick
    lift bench: olympic, 95 lb
    lift curl: ez, 40 lb
    superset: curl, bench
    """
  stdout = """
    SHOPPING LIST
      Buy nothing. Your plates load every planned weight.

    LOADING ORDERS
      bench on olympic (superset with curl): 4 plate moves, with unloading
        planned  loaded  moves  each side, inside first
          95 lb   95 lb      2  25 lb

      curl on ez (superset with bench): 6 plate moves, with unloading
        planned  loaded  moves  each side, inside first
          40 lb   40 lb      3  left:  10 lb
                                right: 5 lb, 5 lb

    """
  expect run_text(text, "") == CommandResult { stdout }
}
