// Examples of sales tax, on the list and against the budget.
import server/scenarios { CommandResult }
import ../main { run_text }
import ./common { run_plan, section }

test "tax has a row above the total, and each compared cost has its own" with scenarios {
  text = """
    bar olympic: 45 lb, sleeve 16 in
    own: 2 x 45 lb, 36 mm thick
    sale: 25 lb, 30 mm thick, 26 each, 2 in stock
    sale: 10 lb, 22 mm thick, 25 a pair, 1 in stock
    lift bench: olympic, 65 lb, 95 lb, 135 lb
    tax: 8.25%
    """
  stdout = """
    SHOPPING LIST
      buy               price   cost  needed for
      2 x 25 lb    26.00 each  52.00  95 lb
      2 x 10 lb  25.00 a pair  25.00  65 lb
      tax               8.25%   6.35
      total                    83.35
      With these you can load every planned weight.

    PURCHASES COMPARED
                    cost   loads  buy
      recommended  83.35  3 of 3  2 x 25 lb, 2 x 10 lb
      cheaper      27.06  2 of 3  2 x 10 lb
      today         0.00  1 of 3  nothing

    WHY YOUR OWN PLATES FALL SHORT
      every plate is a multiple of 45 lb, so the bar only goes up in steps of 90 lb
        65 lb  nearest: 45 lb or 135 lb  fixed by the list
        95 lb  nearest: 45 lb or 135 lb  fixed by the list

    LOADING ORDERS
      bench on olympic: 12 plate moves, with unloading
        planned  loaded  moves  each side, inside first
          65 lb   65 lb      2  10 lb
          95 lb   95 lb      4  25 lb
         135 lb  135 lb      4  45 lb

    """
  expect run_text(text, "") == CommandResult { stdout }
}

test "the tax line may come first, and its rate loses its trailing zeros" with scenarios {
  text = """
    tax: 6.250%
    bar olympic: 45 lb, sleeve 16 in
    own: 2 x 25 lb, 30 mm thick
    sale: 10 lb, 22 mm thick, 16.99 a pair, 1 in stock
    sale: 2.5 lb, 12 mm thick, 6.79 a pair, 1 in stock
    lift press: olympic, 50 lb, 65 lb, 95 lb
    """
  stdout = """
    SHOPPING LIST
      buy                price   cost  needed for
      2 x 10 lb   16.99 a pair  16.99  65 lb
      2 x 2.5 lb   6.79 a pair   6.79  50 lb
      tax                6.25%   1.49
      total                     25.27
      With these you can load every planned weight.

    PURCHASES COMPARED
                    cost   loads  buy
      recommended  25.27  3 of 3  2 x 10 lb, 2 x 2.5 lb
      cheaper       7.21  2 of 3  2 x 2.5 lb
      today         0.00  1 of 3  nothing

    WHY YOUR OWN PLATES FALL SHORT
      every plate is a multiple of 25 lb, so the bar only goes up in steps of 50 lb
        50 lb  nearest: 45 lb or 95 lb  fixed by the list
        65 lb  nearest: 45 lb or 95 lb  fixed by the list

    LOADING ORDERS
      press on olympic: 12 plate moves, with unloading
        planned  loaded  moves  each side, inside first
          50 lb   50 lb      2  2.5 lb
          65 lb   65 lb      4  10 lb
          95 lb   95 lb      4  25 lb

    """
  expect run_text(text, "") == CommandResult { stdout }
}

test "half a cent of tax goes up" with scenarios {
  text = """
    bar olympic: 45 lb, sleeve 16 in
    own: 2 x 25 lb, 30 mm thick
    sale: 5 lb, 16 mm thick, 5 each, 2 in stock
    lift press: olympic, 55 lb, 95 lb
    tax: 8.25%
    """
  stdout = """
    SHOPPING LIST
      buy           price   cost  needed for
      2 x 5 lb  5.00 each  10.00  55 lb
      tax           8.25%   0.83
      total                10.83
      With these you can load every planned weight.

    PURCHASES COMPARED
                    cost   loads  buy
      recommended  10.83  2 of 2  2 x 5 lb
      today         0.00  1 of 2  nothing

    WHY YOUR OWN PLATES FALL SHORT
      every plate is a multiple of 25 lb, so the bar only goes up in steps of 50 lb
        55 lb  nearest: 45 lb or 95 lb  fixed by the list

    LOADING ORDERS
      press on olympic: 8 plate moves, with unloading
        planned  loaded  moves  each side, inside first
          55 lb   55 lb      2  5 lb
          95 lb   95 lb      4  25 lb

    """
  expect run_text(text, "") == CommandResult { stdout }
}

test "a superset's list is taxed, beside its budget" with scenarios {
  text = """
    bar olympic: 45 lb, sleeve 16 in
    bar db: 10 lb, sleeve 5 in, a pair
    own: 2 x 25 lb, 30 mm thick
    own: 2 x 10 lb, 22 mm thick
    sale: 10 lb, 22 mm thick, 13 each, 4 in stock
    lift bench: olympic, 95 lb, 65 lb
    lift row: db, 30 lb, 30 lb
    superset: bench, row
    budget: 200
    tax: 8.875%
    """
  stdout = """
    SHOPPING LIST
      buy             price   cost  needed for
      4 x 10 lb  13.00 each  52.00  65 lb on olympic + 30 lb on db
      tax            8.875%   4.62
      total                  56.62  of a budget of 200.00
      With these you can load every planned weight.

    PURCHASES COMPARED
                    cost   loads  buy
      recommended  56.62  2 of 2  4 x 10 lb
      cheaper      28.31  1 of 2  2 x 10 lb
      today         0.00  0 of 2  nothing

    WHY YOUR OWN PLATES FALL SHORT
      too few plates to load them at once: it takes another 2 x 10 lb
        95 lb on olympic + 30 lb on db  fixed by the list
      too few plates to load them at once: it takes another 4 x 10 lb
        65 lb on olympic + 30 lb on db  fixed by the list

    LOADING ORDERS
      bench on olympic (superset with row): 8 plate moves, with unloading
        planned  loaded  moves  each side, inside first
          95 lb   95 lb      2  25 lb
          65 lb   65 lb      4  10 lb

      row on db (a pair, superset with bench): 8 plate moves, with unloading
        planned  loaded  moves  each side, inside first
          30 lb   30 lb      4  10 lb
          30 lb   30 lb      0  10 lb

    """
  expect run_text(text, "") == CommandResult { stdout }
}

test "buying nothing has no tax row" with scenarios {
  text = """
    bar olympic: 45 lb, sleeve 16 in
    own: 2 x 45 lb, 36 mm thick
    sale: 25 lb, 30 mm thick, 26 each, 2 in stock
    lift squat: olympic, 45 lb, 135 lb
    tax: 20%
    """
  stdout = """
    SHOPPING LIST
      Buy nothing. Your plates load every planned weight.

    LOADING ORDERS
      squat on olympic: 4 plate moves, with unloading
        planned  loaded  moves  each side, inside first
          45 lb   45 lb      0  empty bar
         135 lb  135 lb      2  45 lb

    """
  expect run_text(text, "") == CommandResult { stdout }
}

test "a rate of 0% still has its row" with scenarios {
  text = """
    bar olympic: 45 lb, sleeve 16 in
    own: 1 x 25 lb, 30 mm thick
    sale: 25 lb, 30 mm thick, 26 each, 1 in stock
    lift squat: olympic, 95 lb
    tax: 0%
    """
  stdout = """
    SHOPPING LIST
      buy             price   cost  needed for
      1 x 25 lb  26.00 each  26.00  95 lb
      tax                0%   0.00
      total                  26.00
      With these you can load every planned weight.

    PURCHASES COMPARED
                    cost   loads  buy
      recommended  26.00  1 of 1  1 x 25 lb
      today         0.00  0 of 1  nothing

    WHY YOUR OWN PLATES FALL SHORT
      too few plates: the bar and all of them come to only 70 lb
        95 lb  nearest: 45 lb  fixed by the list

    LOADING ORDERS
      squat on olympic: 4 plate moves, with unloading
        planned  loaded  moves  each side, inside first
          95 lb   95 lb      2  25 lb

    """
  expect run_text(text, "") == CommandResult { stdout }
}

test "a purchase that only its tax takes past the budget is over budget" with scenarios {
  text = """
    bar olympic: 45 lb, sleeve 16 in
    own: 2 x 45 lb, 36 mm thick
    sale: 25 lb, 30 mm thick, 26 each, 2 in stock
    sale: 10 lb, 22 mm thick, 25 a pair, 1 in stock
    lift bench: olympic, 65 lb, 95 lb
    tax: 8.25%
    """
  enough = run_text("{text}\nbudget: 83.35", "")
  expect enough.exit_code == 0
  expect section(enough, "SHOPPING").has("total 83.35 of a budget of 83.35")

  short = run_text("{text}\nbudget: {each("83.34", "77")}", each("", "--exact"))
  expect short.exit_code == 1
  expect section(short, "PURCHASES")[1..] == [
    "over budget 83.35 2 of 2 2 x 25 lb, 2 x 10 lb",
    "recommended 27.06 1 of 2 2 x 10 lb",
    "today 0.00 0 of 2 nothing",
  ]
  expect section(short, "WHY YOUR OWN").has("95 lb nearest: 45 lb or 135 lb over budget")
}

test "tax is rounded once, and not for each line" with scenarios {
  ended = run_plan([
    "sale: 25 lb, 30 mm thick, 0.05 a pair",
    "sale: 2.5 lb, 12 mm thick, 0.05 a pair",
    "lift bench: olympic, 50 lb, 95 lb",
    "tax: 10%",
  ])
  expect section(ended, "SHOPPING")[3..5] == ["tax 10% 0.01", "total 0.11"]
}

test "a list of free plates has a tax row" with scenarios {
  ended = run_plan([
    "sale: 5 lb, 0.5 in thick, 0 each",
    "lift a: olympic, 55 lb",
    "tax: 100%",
    "budget: 0",
  ])
  expect section(ended, "SHOPPING")[2..4] == ["tax 100% 0.00", "total 0.00 of a budget of 0.00"]
}
