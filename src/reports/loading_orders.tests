// Examples of which way a set is loaded, where there are several.
import server/scenarios { CommandResult }
import ../main { run_text }

test "the sides may hold different plates" with scenarios {
  text = """
    bar b: 45 lb, sleeve 16 in
    own: 1 x 10 lb, 22 mm thick
    own: 2 x 5 lb, 16 mm thick
    sale: 10 lb, 22 mm thick, 13 each
    lift press: b, 65 lb
    """
  stdout = """
    SHOPPING LIST
      Buy nothing. Your plates load every planned weight.

    LOADING ORDERS
      press on b: 6 plate moves, with unloading
        planned  loaded  moves  each side, inside first
          65 lb   65 lb      3  left:  10 lb
                                right: 5 lb, 5 lb

    """
  expect run_text(text, each("", "--exact")) == CommandResult { stdout }
}

test "a set is loaded exactly if it can be, though that takes more moves" with scenarios {
  text = """
    bar olympic: 45 lb, sleeve 16 in
    own: 2 x 45 lb, 36 mm thick
    own: 2 x 2.5 lb, 12 mm thick
    lift bench: olympic, 135 lb, 140 lb, 135 lb
    tolerance: 5 lb
    """
  stdout = """
    SHOPPING LIST
      Buy nothing. Your plates load every planned weight.

    LOADING ORDERS
      bench on olympic: 8 plate moves, with unloading
        planned  loaded  moves  each side, inside first
         135 lb  135 lb      2  45 lb
         140 lb  140 lb      2  45 lb, 2.5 lb
         135 lb  135 lb      2  45 lb

    """
  expect run_text(text, "") == CommandResult { stdout }
}

test "nothing is bought just to be exact" with scenarios {
  text = """
    bar olympic: 45 lb, sleeve 16 in
    own: 2 x 45 lb, 36 mm thick
    own: 2 x 2.5 lb, 12 mm thick
    sale: 2 lb, 10 mm thick, 3 each
    lift bench: olympic, 135 lb, 139 lb
    tolerance: 5 lb
    """
  stdout = """
    SHOPPING LIST
      Buy nothing. Your plates load every planned weight.

    LOADING ORDERS
      bench on olympic: 4 plate moves, with unloading
        planned  loaded  moves  each side, inside first
         135 lb  135 lb      2  45 lb
         139 lb  135 lb      0  45 lb

    """
  expect run_text(text, "") == CommandResult { stdout }
}

test "matching sleeves come before being exact" with scenarios {
  text = """
    bar olympic: 45 lb, sleeve 16 in
    own: 2 x 45 lb, 36 mm thick
    own: 2 x 2.5 lb, 12 mm thick
    own: 1 x 5 lb, 16 mm thick
    lift bench: olympic, 135 lb, 145 lb
    tolerance: 5 lb
    """
  stdout = """
    SHOPPING LIST
      Buy nothing. Your plates load every planned weight.

    LOADING ORDERS
      bench on olympic: 8 plate moves, with unloading
        planned  loaded  moves  each side, inside first
         135 lb  135 lb      2  45 lb
         145 lb  140 lb      2  45 lb, 2.5 lb

    """
  expect run_text(text, "") == CommandResult { stdout }
}

test "a pair is loaded exactly if it can be" with scenarios {
  text = """
    bar db: 10 lb, sleeve 5 in, a pair
    own: 4 x 10 lb, 22 mm thick
    own: 4 x 2.5 lb, 12 mm thick
    lift press: db, 30 lb, 35 lb
    tolerance: 5 lb
    """
  stdout = """
    SHOPPING LIST
      Buy nothing. Your plates load every planned weight.

    LOADING ORDERS
      press on db (a pair): 16 plate moves, with unloading
        planned  loaded  moves  each side, inside first
          30 lb   30 lb      4  10 lb
          35 lb   35 lb      4  10 lb, 2.5 lb

    """
  expect run_text(text, "--mirrored") == CommandResult { stdout }
}

test "a round is exact if both of its bars can be at once" with scenarios {
  text = """
    bar olympic: 45 lb, sleeve 16 in
    bar ez: 15 lb, sleeve 6 in
    own: 2 x 45 lb, 36 mm thick
    own: 2 x 2.5 lb, 12 mm thick
    lift bench: olympic, 135 lb, 140 lb, 140 lb
    lift curl: ez, 15 lb, 15 lb, 20 lb
    superset: bench, curl
    tolerance: 5 lb
    """
  stdout = """
    SHOPPING LIST
      Buy nothing. Your plates load every planned weight.

    LOADING ORDERS
      bench on olympic (superset with curl): 8 plate moves, with unloading
        planned  loaded  moves  each side, inside first
         135 lb  135 lb      2  45 lb
         140 lb  140 lb      2  45 lb, 2.5 lb
         140 lb  140 lb      0  45 lb, 2.5 lb

      curl on ez (superset with bench): 0 plate moves, with unloading
        planned  loaded  moves  each side, inside first
          15 lb   15 lb      0  empty bar
          15 lb   15 lb      0  empty bar
          20 lb   15 lb      0  empty bar

    """
  expect run_text(text, "") == CommandResult { stdout }
}

const bumper_gym = """
  bar olympic: 45 lb, sleeve 16 in
  own: 6 x 45 lb, 82 mm thick
  own: 2 x 10 lb, 22 mm thick
  own: 4 x 5 lb, 16 mm thick
  own: 4 x 2.5 lb, 12 mm thick
  own: 4 x 1.25 lb, 8 mm thick
  own: 2 x 1 lb, 7 mm thick
  own: 2 x 0.75 lb, 6 mm thick
  own: 4 x 25 kg, 45 mm thick
  own: 2 x 5 kg, 22 mm thick
  own: 4 x 2.5 kg, 16 mm thick
  own: 4 x 0.5 kg, 8 mm thick
  tolerance: 2 lb
  """

test "thick bumpers are used, though many stacks of small plates are thinner" with scenarios {
  text = "{bumper_gym}\nlift deadlift: olympic, 135 lb, 225 lb, 315 lb"
  stdout = """
    SHOPPING LIST
      Buy nothing. Your plates load every planned weight.

    LOADING ORDERS
      deadlift on olympic: 12 plate moves, with unloading
        planned  loaded  moves  each side, inside first
         135 lb  135 lb      2  45 lb
         225 lb  225 lb      2  45 lb, 45 lb
         315 lb  315 lb      2  45 lb, 45 lb, 45 lb

    """
  expect run_text(text, "") == CommandResult { stdout }
}

test "thick bumpers are used for weights that can't be exact" with scenarios {
  text = "{bumper_gym}\nlift deadlift: olympic, 135.3 lb, 225.3 lb, 315.3 lb"
  stdout = """
    SHOPPING LIST
      Buy nothing. Your plates load every planned weight.

    LOADING ORDERS
      deadlift on olympic: 12 plate moves, with unloading
         planned  loaded  moves  each side, inside first
        135.3 lb  135 lb      2  45 lb
        225.3 lb  225 lb      2  45 lb, 45 lb
        315.3 lb  315 lb      2  45 lb, 45 lb, 45 lb

    """
  expect run_text(text, "") == CommandResult { stdout }
}
