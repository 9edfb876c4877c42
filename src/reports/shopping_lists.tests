// Examples of what he's told to buy, and of the purchases that it's compared with.
import server/scenarios { CommandResult }
import ../main { run_text }
import ./common { run_plan, section, short_of_money }

test "the list has the one plate that balances an odd one" with scenarios {
  lines: List<Str> = [
    "sale: 10 lb, 1 in thick, 9 each",
    "sale: 5 lb, 0.5 in thick, 6 each",
    "lift squat: olympic, 45 lb, 135 lb, 155 lb",
  ]

  expect run_plan(lines) == CommandResult {
    stdout: """
      SHOPPING LIST
        buy           price  cost  needed for
        1 x 5 lb  6.00 each  6.00  155 lb
        total                6.00
        With these you can load every planned weight.

      PURCHASES COMPARED
                     cost   loads  buy
        recommended  6.00  3 of 3  1 x 5 lb
        today        0.00  2 of 3  nothing

      WHY YOUR OWN PLATES FALL SHORT
        too few plates: the bar and all of them come to only 150 lb
          155 lb  nearest: 135 lb  fixed by the list

      LOADING ORDERS
        squat on olympic: 10 plate moves, with unloading
          planned  loaded  moves  each side, inside first
            45 lb   45 lb      0  empty bar
           135 lb  135 lb      2  45 lb
           155 lb  155 lb      3  left:  45 lb, 10 lb
                                  right: 45 lb, 5 lb, 5 lb

      """,
  }

  expect run_plan(lines, "--mirrored").stdout.contains("1 x 10 lb  9.00 each  9.00  155 lb\n")
}

test "the list says when half of a pair is spare" with scenarios {
  ended = run_plan(["sale: 5 lb, 0.5 in thick, 8 a pair", "lift row: olympic, 55 lb"])
  expect ended.stdout.contains(
    "2 x 5 lb  8.00 a pair  8.00  55 lb (sold in pairs, so one is spare)\n"
  )
}

test "a pair isn't recommended for one of its plates if a single costs no more" with scenarios {
  pair = "sale: 5 lb, 0.5 in thick, 8 a pair"
  single = each("5 lb, 0.5 in thick", "10 lb, 1 in thick")
  offers = each([pair, "sale: {single}, 8 each"], ["sale: {single}, 8 each", pair])
  ended = run_plan([offers[0], offers[1], "lift row: olympic, 65 lb"])
  expect section(ended, "SHOPPING")[1] == "1 x {single.cut(',').0} 8.00 each 8.00 65 lb"
}

test "two pairs have only one spare between them if he needs three plates" with scenarios {
  ended = run_plan([
    "sale: 5 lb, 0.5 in thick, 8 a pair, 1 in stock",
    "sale: 5 lb, 0.5 in thick, 9 a pair",
    "lift row: olympic, 75 lb",
  ])
  expect ended.stdout.count("one is spare") == 1
}

test "a pair with a spare wins if it's cheaper" with scenarios {
  text = """
    bar b: 45 lb, sleeve 16 in
    own: 1 x 5 lb, 16 mm thick
    sale: 5 lb, 16 mm thick, 9 each
    sale: 5 lb, 16 mm thick, 8 a pair
    lift press: b, 55 lb
    """
  stdout = """
    SHOPPING LIST
      buy             price  cost  needed for
      2 x 5 lb  8.00 a pair  8.00  55 lb (sold in pairs, so one is spare)
      total                  8.00
      With these you can load every planned weight.

    PURCHASES COMPARED
                   cost   loads  buy
      recommended  8.00  1 of 1  2 x 5 lb
      today        0.00  0 of 1  nothing

    WHY YOUR OWN PLATES FALL SHORT
      too few plates: the bar and all of them come to only 50 lb
        55 lb  nearest: 45 lb  fixed by the list

    LOADING ORDERS
      press on b: 4 plate moves, with unloading
        planned  loaded  moves  each side, inside first
          55 lb   55 lb      2  5 lb

    """
  expect run_text(text, each("", "--exact")) == CommandResult { stdout }
}

test "the report compares purchases above and below the budget" with scenarios {
  lines = short_of_money.map(line => line[..]) + ["budget: 22.99"]
  expect section(run_plan(lines), "PURCHASES") == [
    "cost loads buy",
    "over budget 29.00 4 of 4 1 x 10 lb, 2 x 5 lb, 2 x 2.5 lb",
    "recommended 14.00 3 of 4 1 x 5 lb, 2 x 2.5 lb",
    "cheaper 6.00 2 of 4 1 x 5 lb",
    "today 0.00 0 of 4 nothing",
  ]

  verdicts =
    section(run_plan(lines, "--compare 1"), "PURCHASES")[1..].map(row => "{row.cut(' ').0}")
  expect verdicts == ["over", "recommended", "today"]
}

test "a short budget buys as many weights as it can" with scenarios {
  text = """
    bar b: 45 lb, sleeve 16 in
    sale: 5 lb, 16 mm thick, 7 each, 2 in stock
    sale: 25 lb, 30 mm thick, 26 each, 2 in stock
    lift press: b, 55 lb, 95 lb
    budget: 20
    """
  stdout = """
    SHOPPING LIST
      buy           price   cost  needed for
      2 x 5 lb  7.00 each  14.00  55 lb
      total                14.00  of a budget of 20.00
      With these you can load 1 of 2 planned weights.

    PURCHASES COMPARED
                    cost   loads  buy
      over budget  66.00  2 of 2  2 x 25 lb, 2 x 5 lb
      recommended  14.00  1 of 2  2 x 5 lb
      today         0.00  0 of 2  nothing

    WHY YOUR OWN PLATES FALL SHORT
      too few plates: the bar and all of them come to only 45 lb
        55 lb  nearest: 45 lb  fixed by the list
        95 lb  nearest: 45 lb  over budget

    LOADING ORDERS
      press on b: 4 plate moves, with unloading
        planned  loaded  moves  each side, inside first
          55 lb   55 lb      2  5 lb
          95 lb       -      -  can't be loaded

    """
  expect run_text(text, each("", "--exact")) == CommandResult { exit_code: 1, stdout }
}

test "a budget that's a cent short buys nothing" with scenarios {
  text = """
    bar b: 45 lb, sleeve 16 in
    sale: 5 lb, 16 mm thick, 7 each
    lift press: b, 55 lb
    budget: 13.99
    """
  stdout = """
    SHOPPING LIST
      Buy nothing. Your plates load 0 of 1 planned weight.

    PURCHASES COMPARED
                    cost   loads  buy
      over budget  14.00  1 of 1  2 x 5 lb
      recommended   0.00  0 of 1  nothing

    WHY YOUR OWN PLATES FALL SHORT
      too few plates: the bar and all of them come to only 45 lb
        55 lb  nearest: 45 lb  over budget

    LOADING ORDERS
      press on b: 0 plate moves, with unloading
        planned  loaded  moves  each side, inside first
          55 lb       -      -  can't be loaded

    """
  expect run_text(text, each("", "--exact")) == CommandResult { exit_code: 1, stdout }
}

test "a budget of 0 buys nothing, and shows what it would take" with scenarios {
  ended = run_plan(["sale: 5 lb, 0.5 in thick, 6 each", "lift a: olympic, 55 lb", "budget: 0"])
  expect ended.exit_code == 1
  expect section(ended, "PURCHASES")[1..]
    == ["over budget 6.00 1 of 1 1 x 5 lb", "recommended 0.00 0 of 1 nothing"]
  expect section(ended, "WHY YOUR OWN")[1] == "55 lb nearest: 45 lb or 135 lb over budget"
}

test "a budget of 0 gets just the free plates that are needed" with scenarios {
  text = """
    bar olympic: 45 lb, sleeve 16 in
    own: 6 x 10 lb, 22 mm thick
    sale: 25 lb, 30 mm thick, 0 each, 1 in stock
    sale: 2.5 lb, 12 mm thick, 0 a pair, 3 in stock
    lift press: olympic, 50 lb, 70 lb, 90 lb, 110 lb
    budget: 0
    """
  stdout = """
    SHOPPING LIST
      buy               price  cost  needed for
      2 x 2.5 lb  0.00 a pair  0.00  50 lb, 70 lb, 90 lb and 1 more
      total                    0.00  of a budget of 0.00
      With these you can load every planned weight.

    PURCHASES COMPARED
                   cost   loads  buy
      recommended  0.00  4 of 4  2 x 2.5 lb
      today        0.00  0 of 4  nothing

    WHY YOUR OWN PLATES FALL SHORT
      every plate is a multiple of 10 lb, so the bar only goes up in steps of 20 lb
        50 lb  nearest: 45 lb or 65 lb   fixed by the list
        70 lb  nearest: 65 lb or 85 lb   fixed by the list
        90 lb  nearest: 85 lb or 105 lb  fixed by the list
      too few plates: the bar and all of them come to only 105 lb
        110 lb  nearest: 105 lb  fixed by the list

    LOADING ORDERS
      press on olympic: 16 plate moves, with unloading
        planned  loaded  moves  each side, inside first
          50 lb   50 lb      2  2.5 lb
          70 lb   70 lb      2  2.5 lb, 10 lb
          90 lb   90 lb      2  2.5 lb, 10 lb, 10 lb
         110 lb  110 lb      2  2.5 lb, 10 lb, 10 lb, 10 lb

    """
  expect run_text(text, "") == CommandResult { stdout }
}
