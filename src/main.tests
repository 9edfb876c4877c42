// These tests run the real main on a simulated machine.
import random
import server/scenarios { CommandResult, run_command, write_file }
import ./demands { Demand }
import ./fixtures { weight }
import ./garages { Garage, random_garage }
import ./loading { Target }
import ./model { mass, span }
import ./plan { Bar, Lift, Lot, Plan, Plate }
import ./printed { LiftTable, Page, SetRow }
import ./units { Money, Rate, Weight }

const gym = """
  bar olympic: 45 lb, sleeve 16 in
  own: 2 x 45 lb, 1.4 in thick
  own: 1 x 10 lb, 1 in thick
  own: 1 x 5 lb, 0.5 in thick
  """

fn run_text(text: Str, flags: Str) -> CommandResult {
  var ended = CommandResult {}
  scenarios.run(main, autostart: false, () => {
    write_file("plan", "{text}\n")
    ended = run_command("{flags} plan")
  })

  ended
}

// Runs the command on the gym above with these further lines, and returns how it ended.
fn run_plan(lines: [Str], flags: Str = "") -> CommandResult {
  run_text("{gym}\n{lines.join("\n")}", flags)
}

test "buys the one plate that balances an odd one" with scenarios {
  lines: List<Str> = [
    "sale: 10 lb, 1 in thick, 9 each",
    "sale: 5 lb, 0.5 in thick, 6 each",
    "lift squat: olympic, 45 lb, 135 lb, 155 lb",
  ]

  expect run_plan(lines) == CommandResult {
    stdout: """
      SHOPPING LIST
        buy           price  cost  needed for
        1 x 5 lb  6.00 each  6.00  155 lb
        total                6.00
        With these you can load every planned weight.

      PURCHASES COMPARED
                     cost   loads  buy
        recommended  6.00  3 of 3  1 x 5 lb
        today        0.00  2 of 3  nothing

      WHY YOUR OWN PLATES FALL SHORT
        too few plates: the bar and all of them come to only 150 lb
          155 lb  nearest: 135 lb  fixed by the list

      LOADING ORDERS
        squat on olympic: 10 plate moves, with unloading
          planned  loaded  moves  each side, inside first
            45 lb   45 lb      0  empty bar
           135 lb  135 lb      2  45 lb
           155 lb  155 lb      3  left:  45 lb, 10 lb
                                  right: 45 lb, 5 lb, 5 lb

      """,
  }

  expect run_plan(lines, "--mirrored").stdout.contains("1 x 10 lb  9.00 each  9.00  155 lb\n")
}

test "says when half of a pair is spare" with scenarios {
  ended = run_plan(["sale: 5 lb, 0.5 in thick, 8 a pair", "lift row: olympic, 55 lb"])
  expect ended.stdout.contains(
    "2 x 5 lb  8.00 a pair  8.00  55 lb (sold in pairs, so one is spare)\n"
  )
}

test "a pair isn't recommended for one of its plates if a single costs no more" with scenarios {
  pair = "sale: 5 lb, 0.5 in thick, 8 a pair"
  single = each("5 lb, 0.5 in thick", "10 lb, 1 in thick")
  offers = each([pair, "sale: {single}, 8 each"], ["sale: {single}, 8 each", pair])
  ended = run_plan([offers[0], offers[1], "lift row: olympic, 65 lb"])
  expect section(ended, "SHOPPING")[1] == "1 x {single.cut(',').0} 8.00 each 8.00 65 lb"
}

test "two pairs have only one spare between them if he needs three plates" with scenarios {
  ended = run_plan([
    "sale: 5 lb, 0.5 in thick, 8 a pair, 1 in stock",
    "sale: 5 lb, 0.5 in thick, 9 a pair",
    "lift row: olympic, 75 lb",
  ])
  expect ended.stdout.count("one is spare") == 1
}

test "plates of one weight are told apart by their thickness" with scenarios {
  ended = run_plan(["sale: 45 lb, 60 mm thick, 50 each", "lift row: olympic, 225 lb"])
  expect ended.stdout.contains("2 x 45 lb (60 mm)")
  expect ended.stdout.contains("45 lb (1.4 in), 45 lb (60 mm)\n")
}

test "three plates of one weight are told apart too" with scenarios {
  ended = run_plan([
    "own: 2 x 45 lb, 2 in thick",
    "sale: 45 lb, 60 mm thick, 50 each",
    "lift row: olympic, 315 lb",
  ])
  expect ended.stdout.contains("45 lb (1.4 in), 45 lb (2 in), 45 lb (60 mm)\n")
}

test "a plate is the same plate whichever unit its thickness is given in" with scenarios {
  ended = run_plan(["sale: 5 lb, 12.7 mm thick, 6 each", "lift row: olympic, 55 lb"], "--mirrored")
  expect ended.stdout.contains("1 x 5 lb  6.00 each  6.00  55 lb\n")
}

test "a weight in the other unit is shown as inexact" with scenarios {
  ended = run_plan(["lift row: olympic, 61 kg", "tolerance: 0.25 kg"])
  expect ended.exit_code == 0
  expect ended.stdout.contains("Buy nothing. Your plates load every planned weight.\n")
  expect ended.stdout.contains("61 kg  ~61.235 kg      2  45 lb\n")
}

test "exits with 1 if a weight is left out, and counts a repeated weight once" with scenarios {
  ended = run_plan(["lift row: olympic, 135 lb, 140 lb, 135 lb"])
  expect ended.exit_code == 1
  expect ended.stdout.contains("Buy nothing. Your plates load 1 of 2 planned weights.\n")
  expect ended.stdout.contains("140 lb       -      -  can't be loaded\n")
}

// Returns the lines of one of the report's sections.
fn section(ended: CommandResult, heading: Str) -> List<Text> {
  found =
    ended.stdout.split_text("\n\n").first_where(part => part.starts_with(heading)) else return []
  found.lines()[1..].map(line => "{line.words().list().join(" ")}")
}

const short_of_money: List<Text> = [
  "sale: 10 lb, 1 in thick, 9 each",
  "sale: 5 lb, 0.5 in thick, 6 each",
  "sale: 2.5 lb, 0.5 in thick, 8 a pair",
  "lift press: olympic, 55 lb, 60 lb, 65 lb, 85 lb",
]

test "compares purchases above and below the budget" with scenarios {
  lines = short_of_money.map(line => line[..]) + ["budget: 22.99"]
  expect section(run_plan(lines), "PURCHASES") == [
    "cost loads buy",
    "over budget 29.00 4 of 4 1 x 10 lb, 2 x 5 lb, 2 x 2.5 lb",
    "recommended 14.00 3 of 4 1 x 5 lb, 2 x 2.5 lb",
    "cheaper 6.00 2 of 4 1 x 5 lb",
    "today 0.00 0 of 4 nothing",
  ]

  verdicts =
    section(run_plan(lines, "--compare 1"), "PURCHASES")[1..].map(row => "{row.cut(' ').0}")
  expect verdicts == ["over", "recommended", "today"]
}

test "a budget of 0 buys nothing, and shows what it would take" with scenarios {
  ended = run_plan(["sale: 5 lb, 0.5 in thick, 6 each", "lift a: olympic, 55 lb", "budget: 0"])
  expect ended.exit_code == 1
  expect section(ended, "PURCHASES")[1..]
    == ["over budget 6.00 1 of 1 1 x 5 lb", "recommended 0.00 0 of 1 nothing"]
  expect section(ended, "WHY YOUR OWN")[1] == "55 lb nearest: 45 lb or 135 lb over budget"
}

test "explains the gaps in his own plates, and those that the price list can't fill"
    with scenarios {
  ended = run_plan([
    "bar stub: 5 lb, sleeve 1 in",
    "sale: 5 lb, 0.5 in thick, 6 each, 1 in stock",
    "lift a: olympic, 40 lb, 50 lb, 60 lb, 55 lb, 85 lb",
    "lift b: stub, 95 lb",
  ])
  expect section(ended, "WHY YOUR OWN") == [
    "the empty bar already weighs 45 lb",
    "40 lb on olympic nearest: 45 lb can't be fixed",
    "every plate is a multiple of 5 lb, so the bar only goes up in steps of 10 lb",
    "50 lb on olympic nearest: 45 lb or 135 lb can't be fixed",
    "60 lb on olympic nearest: 45 lb or 135 lb can't be fixed",
    "too few plates of these sizes: it takes another 1 x 5 lb",
    "55 lb on olympic nearest: 45 lb or 135 lb fixed by the list",
    "too few plates of these sizes: it takes another 3 x 10 lb",
    "85 lb on olympic nearest: 45 lb or 135 lb can't be fixed",
    "the plates that add up to it overrun the 1 in sleeve",
    "95 lb on stub nearest: 5 lb can't be fixed",
  ]
  expect section(ended, "WHY THE WHOLE")[5..7]
    == ["too few plates of these sizes: it takes another 2 x 10 lb", "85 lb on olympic"]
}

test "bad input exits with 2, and says where" with scenarios {
  scenarios.run(main, autostart: false, () => {
    expect run_command("-", input: "\nbudget: lots") == CommandResult {
      exit_code: 2,
      stderr: "plates: -:2: expected an amount of money (0 to 1000000.00), but found \"lots\"\n",
    }

    expect run_command("-", input: "").stderr.starts_with("plates: -: the plan has no lifts")
    expect run_command("gone")
      == CommandResult { exit_code: 2, stderr: "plates: gone: no such file or folder\n" }
    write_file("binary", [u8(0xff)])
    expect run_command("binary")
      == CommandResult { exit_code: 2, stderr: "plates: binary: this isn't UTF-8 text\n" }
    expect run_command("").exit_code == 2
    expect run_command("--help").stdout.contains("--mirrored")
  })
}

test "a plan can't send commands to his terminal, in a report or in a complaint" with scenarios {
  name = "a\u{1b}[8m"
  ended = run_plan(
    each(
      ["lift a: {name}, 45 lb"],
      ["bar {name}: 5 lb, sleeve 1 in", "lift {name}: {name}, 6 lb", "lift b: olympic, 45 lb"],
    )
  )
  printed_text = ended.stdout + ended.stderr
  expect printed_text.contains("[8m") and not printed_text.contains("\u{1b}")
}

test "a search that finishes gives the same report as --exact" with scenarios {
  text = """
    bar b: 45 lb, sleeve 16 in
    own: 2 x 45 lb, 36 mm thick
    sale: 5 lb, 16 mm thick, 7 each
    sale: 2.5 lb, 12 mm thick, 6 each
    lift squat: b, 135 lb, 145 lb
    """
  stdout = """
    SHOPPING LIST
      buy           price   cost  needed for
      2 x 5 lb  7.00 each  14.00  145 lb
      total                14.00
      With these you can load every planned weight.

    PURCHASES COMPARED
                    cost   loads  buy
      recommended  14.00  2 of 2  2 x 5 lb
      today         0.00  1 of 2  nothing

    WHY YOUR OWN PLATES FALL SHORT
      too few plates: the bar and all of them come to only 135 lb
        145 lb  nearest: 135 lb  fixed by the list

    LOADING ORDERS
      squat on b: 8 plate moves, with unloading
        planned  loaded  moves  each side, inside first
         135 lb  135 lb      2  45 lb
         145 lb  145 lb      2  45 lb, 5 lb

    """
  expect run_text(text, each("", "--exact")) == CommandResult { stdout }
}

test "a short budget buys as many weights as it can" with scenarios {
  text = """
    bar b: 45 lb, sleeve 16 in
    sale: 5 lb, 16 mm thick, 7 each, 2 in stock
    sale: 25 lb, 30 mm thick, 26 each, 2 in stock
    lift press: b, 55 lb, 95 lb
    budget: 20
    """
  stdout = """
    SHOPPING LIST
      buy           price   cost  needed for
      2 x 5 lb  7.00 each  14.00  55 lb
      total                14.00  of a budget of 20.00
      With these you can load 1 of 2 planned weights.

    PURCHASES COMPARED
                    cost   loads  buy
      over budget  66.00  2 of 2  2 x 25 lb, 2 x 5 lb
      recommended  14.00  1 of 2  2 x 5 lb
      today         0.00  0 of 2  nothing

    WHY YOUR OWN PLATES FALL SHORT
      too few plates: the bar and all of them come to only 45 lb
        55 lb  nearest: 45 lb  fixed by the list
        95 lb  nearest: 45 lb  over budget

    LOADING ORDERS
      press on b: 4 plate moves, with unloading
        planned  loaded  moves  each side, inside first
          55 lb   55 lb      2  5 lb
          95 lb       -      -  can't be loaded

    """
  expect run_text(text, each("", "--exact")) == CommandResult { exit_code: 1, stdout }
}

test "a budget that's a cent short buys nothing" with scenarios {
  text = """
    bar b: 45 lb, sleeve 16 in
    sale: 5 lb, 16 mm thick, 7 each
    lift press: b, 55 lb
    budget: 13.99
    """
  stdout = """
    SHOPPING LIST
      Buy nothing. Your plates load 0 of 1 planned weight.

    PURCHASES COMPARED
                    cost   loads  buy
      over budget  14.00  1 of 1  2 x 5 lb
      recommended   0.00  0 of 1  nothing

    WHY YOUR OWN PLATES FALL SHORT
      too few plates: the bar and all of them come to only 45 lb
        55 lb  nearest: 45 lb  over budget

    LOADING ORDERS
      press on b: 0 plate moves, with unloading
        planned  loaded  moves  each side, inside first
          55 lb       -      -  can't be loaded

    """
  expect run_text(text, each("", "--exact")) == CommandResult { exit_code: 1, stdout }
}

test "a pair with a spare wins if it's cheaper" with scenarios {
  text = """
    bar b: 45 lb, sleeve 16 in
    own: 1 x 5 lb, 16 mm thick
    sale: 5 lb, 16 mm thick, 9 each
    sale: 5 lb, 16 mm thick, 8 a pair
    lift press: b, 55 lb
    """
  stdout = """
    SHOPPING LIST
      buy             price  cost  needed for
      2 x 5 lb  8.00 a pair  8.00  55 lb (sold in pairs, so one is spare)
      total                  8.00
      With these you can load every planned weight.

    PURCHASES COMPARED
                   cost   loads  buy
      recommended  8.00  1 of 1  2 x 5 lb
      today        0.00  0 of 1  nothing

    WHY YOUR OWN PLATES FALL SHORT
      too few plates: the bar and all of them come to only 50 lb
        55 lb  nearest: 45 lb  fixed by the list

    LOADING ORDERS
      press on b: 4 plate moves, with unloading
        planned  loaded  moves  each side, inside first
          55 lb   55 lb      2  5 lb

    """
  expect run_text(text, each("", "--exact")) == CommandResult { stdout }
}

test "the sides may hold different plates" with scenarios {
  text = """
    bar b: 45 lb, sleeve 16 in
    own: 1 x 10 lb, 22 mm thick
    own: 2 x 5 lb, 16 mm thick
    sale: 10 lb, 22 mm thick, 13 each
    lift press: b, 65 lb
    """
  stdout = """
    SHOPPING LIST
      Buy nothing. Your plates load every planned weight.

    LOADING ORDERS
      press on b: 6 plate moves, with unloading
        planned  loaded  moves  each side, inside first
          65 lb   65 lb      3  left:  10 lb
                                right: 5 lb, 5 lb

    """
  expect run_text(text, each("", "--exact")) == CommandResult { stdout }
}

test "--exact goes with the other options" with scenarios {
  text = """
    bar b: 45 lb, sleeve 16 in
    own: 1 x 10 lb, 22 mm thick
    own: 2 x 5 lb, 16 mm thick
    sale: 10 lb, 22 mm thick, 13 each
    lift press: b, 65 lb
    """
  stdout = """
    SHOPPING LIST
      buy             price   cost  needed for
      1 x 10 lb  13.00 each  13.00  65 lb
      total                  13.00
      With these you can load every planned weight.

    PURCHASES COMPARED
                    cost   loads  buy
      recommended  13.00  1 of 1  1 x 10 lb
      today         0.00  0 of 1  nothing

    WHY YOUR OWN PLATES FALL SHORT
      too few plates of these sizes: it takes another 1 x 10 lb
        65 lb  nearest: 55 lb  fixed by the list

    LOADING ORDERS
      press on b: 4 plate moves, with unloading
        planned  loaded  moves  each side, inside first
          65 lb   65 lb      2  10 lb

    """
  expect run_text(text, each("--mirrored", "--exact --mirrored", "--mirrored --compare 1 --exact"))
    == CommandResult { stdout }
}

test "a pair needs plates for both handles" with scenarios {
  text = """
    bar db: 10 lb, sleeve 5 in, a pair
    own: 2 x 10 lb, 22 mm thick
    sale: 10 lb, 22 mm thick, 13 each
    lift press: db, 30 lb
    """
  stdout = """
    SHOPPING LIST
      buy             price   cost  needed for
      2 x 10 lb  13.00 each  26.00  30 lb
      total                  26.00
      With these you can load every planned weight.

    PURCHASES COMPARED
                    cost   loads  buy
      recommended  26.00  1 of 1  2 x 10 lb
      today         0.00  0 of 1  nothing

    WHY YOUR OWN PLATES FALL SHORT
      too few plates to load them at once: it takes another 2 x 10 lb
        30 lb  nearest: 10 lb  fixed by the list

    LOADING ORDERS
      press on db (a pair): 8 plate moves, with unloading
        planned  loaded  moves  each side, inside first
          30 lb   30 lb      4  10 lb

    """
  expect run_text(text, "") == CommandResult { stdout }
}

test "a mirrored pair needs four plates alike" with scenarios {
  text = """
    bar db: 10 lb, sleeve 5 in, a pair
    own: 3 x 10 lb, 22 mm thick
    own: 2 x 5 lb, 16 mm thick
    sale: 10 lb, 22 mm thick, 24 a pair
    lift press: db, 30 lb
    """
  stdout = """
    SHOPPING LIST
      buy               price   cost  needed for
      2 x 10 lb  24.00 a pair  24.00  30 lb (sold in pairs, so one is spare)
      total                    24.00
      With these you can load every planned weight.

    PURCHASES COMPARED
                    cost   loads  buy
      recommended  24.00  1 of 1  2 x 10 lb
      today         0.00  0 of 1  nothing

    WHY YOUR OWN PLATES FALL SHORT
      too few plates to load them at once: it takes another 1 x 10 lb
        30 lb  nearest: 10 lb  fixed by the list

    LOADING ORDERS
      press on db (a pair): 8 plate moves, with unloading
        planned  loaded  moves  each side, inside first
          30 lb   30 lb      4  10 lb

    """
  expect run_text(text, "--mirrored") == CommandResult { stdout }
}

test "both handles weigh the same, even within the tolerance" with scenarios {
  text = """
    bar db: 10 lb, sleeve 5 in, a pair
    own: 3 x 10 lb, 22 mm thick
    own: 2 x 5 kg, 22 mm thick
    sale: 10 lb, 22 mm thick, 13 each
    lift press: db, 31 lb
    tolerance: 1.5 lb
    """
  stdout = """
    SHOPPING LIST
      buy             price   cost  needed for
      1 x 10 lb  13.00 each  13.00  31 lb
      total                  13.00
      With these you can load every planned weight.

    PURCHASES COMPARED
                    cost   loads  buy
      recommended  13.00  1 of 1  1 x 10 lb
      today         0.00  0 of 1  nothing

    WHY YOUR OWN PLATES FALL SHORT
      too few plates to load them at once: it takes another 1 x 10 lb
        31 lb  nearest: 10 lb  fixed by the list

    LOADING ORDERS
      press on db (a pair): 8 plate moves, with unloading
        planned  loaded  moves  each side, inside first
          31 lb   30 lb      4  10 lb

    """
  expect run_text(text, "") == CommandResult { stdout }
}

test "a pair's gaps are explained in both sections" with scenarios {
  text = """
    bar db: 10 lb, sleeve 5 in, a pair
    own: 2 x 10 lb, 22 mm thick
    sale: 10 lb, 22 mm thick, 13 each, 1 in stock
    lift press: db, 30 lb, 50 lb
    """
  stdout = """
    SHOPPING LIST
      Buy nothing. Your plates load 0 of 2 planned weights.

    WHY YOUR OWN PLATES FALL SHORT
      too few plates to load them at once: it takes another 2 x 10 lb
        30 lb  nearest: 10 lb  can't be fixed
      one db alone can't be loaded to 50 lb: too few plates: the bar and all of them come to only 30 lb
        50 lb  nearest: 10 lb  can't be fixed

    WHY THE WHOLE PRICE LIST WOULD STILL FALL SHORT
      too few plates to load them at once: it takes another 1 x 10 lb
        30 lb
      one db alone can't be loaded to 50 lb: too few plates: the bar and all of them come to only 40 lb
        50 lb

    LOADING ORDERS
      press on db (a pair): 0 plate moves, with unloading
        planned  loaded  moves  each side, inside first
          30 lb       -      -  can't be loaded
          50 lb       -      -  can't be loaded

    """
  expect run_text(text, "") == CommandResult { exit_code: 1, stdout }
}

test "a round needs plates for both bars" with scenarios {
  text = """
    bar olympic: 45 lb, sleeve 16 in
    bar ez: 20 lb, sleeve 7 in
    own: 2 x 45 lb, 36 mm thick
    own: 2 x 25 lb, 30 mm thick
    sale: 25 lb, 30 mm thick, 26 each
    lift bench: olympic, 95 lb, 135 lb
    lift curl: ez, 70 lb, 70 lb
    superset: bench, curl
    """
  stdout = """
    SHOPPING LIST
      buy             price   cost  needed for
      2 x 25 lb  26.00 each  52.00  95 lb on olympic + 70 lb on ez
      total                  52.00
      With these you can load every planned weight.

    PURCHASES COMPARED
                    cost   loads  buy
      recommended  52.00  2 of 2  2 x 25 lb
      today         0.00  1 of 2  nothing

    WHY YOUR OWN PLATES FALL SHORT
      too few plates to load them at once: it takes another 2 x 25 lb
        95 lb on olympic + 70 lb on ez  fixed by the list

    LOADING ORDERS
      bench on olympic (superset with curl): 8 plate moves, with unloading
        planned  loaded  moves  each side, inside first
          95 lb   95 lb      2  25 lb
         135 lb  135 lb      4  45 lb

      curl on ez (superset with bench): 4 plate moves, with unloading
        planned  loaded  moves  each side, inside first
          70 lb   70 lb      2  25 lb
          70 lb   70 lb      0  25 lb

    """
  expect run_text(text, "--exact") == CommandResult { stdout }
}

test "a round counts once, and is loaded whole or not at all" with scenarios {
  text = """
    bar olympic: 45 lb, sleeve 16 in
    bar ez: 20 lb, sleeve 7 in
    own: 2 x 45 lb, 36 mm thick
    own: 2 x 25 lb, 30 mm thick
    sale: 25 lb, 30 mm thick, 26 each
    sale: 5 lb, 16 mm thick, 7 each, 2 in stock
    lift squat: olympic, 95 lb
    lift bench: olympic, 95 lb, 135 lb, 135 lb
    lift curl: ez, 70 lb, 30 lb, 30 lb
    superset: bench, curl
    budget: 20
    """
  stdout = """
    SHOPPING LIST
      buy           price   cost  needed for
      2 x 5 lb  7.00 each  14.00  135 lb on olympic + 30 lb on ez
      total                14.00  of a budget of 20.00
      With these you can load 2 of 3 planned weights.

    PURCHASES COMPARED
                    cost   loads  buy
      over budget  66.00  3 of 3  2 x 25 lb, 2 x 5 lb
      recommended  14.00  2 of 3  2 x 5 lb
      today         0.00  1 of 3  nothing

    WHY YOUR OWN PLATES FALL SHORT
      too few plates to load them at once: it takes another 2 x 25 lb
        95 lb on olympic + 70 lb on ez  over budget
      one ez alone can't be loaded to 30 lb: no number of plates of these sizes makes it within the sleeve
        135 lb on olympic + 30 lb on ez  fixed by the list

    LOADING ORDERS
      squat on olympic: 4 plate moves, with unloading
        planned  loaded  moves  each side, inside first
          95 lb   95 lb      2  25 lb

      bench on olympic (superset with curl): 4 plate moves, with unloading
        planned  loaded  moves  each side, inside first
          95 lb       -      -  can't be loaded
         135 lb  135 lb      2  45 lb
         135 lb  135 lb      0  45 lb

      curl on ez (superset with bench): 4 plate moves, with unloading
        planned  loaded  moves  each side, inside first
          70 lb       -      -  can't be loaded
          30 lb   30 lb      2  5 lb
          30 lb   30 lb      0  5 lb

    """
  expect run_text(text, "") == CommandResult { exit_code: 1, stdout }
}

test "plates change bars between rounds" with scenarios {
  text = """
    bar olympic: 45 lb, sleeve 16 in
    bar db: 10 lb, sleeve 5 in, a pair
    own: 10 x 10 lb, 22 mm thick
    sale: 10 lb, 22 mm thick, 13 each
    lift bench: olympic, 65 lb, 105 lb
    lift row: db, 50 lb, 30 lb
    superset: bench, row
    """
  stdout = """
    SHOPPING LIST
      Buy nothing. Your plates load every planned weight.

    LOADING ORDERS
      bench on olympic (superset with row): 12 plate moves, with unloading
        planned  loaded  moves  each side, inside first
          65 lb   65 lb      2  10 lb
         105 lb  105 lb      4  10 lb, 10 lb, 10 lb

      row on db (a pair, superset with bench): 16 plate moves, with unloading
        planned  loaded  moves  each side, inside first
          50 lb   50 lb      8  10 lb, 10 lb
          30 lb   30 lb      4  10 lb

    """
  expect run_text(text, "") == CommandResult { stdout }
}

test "a superset's lifts need equally many sets" with scenarios {
  text = """
    bar olympic: 45 lb, sleeve 16 in
    bar ez: 20 lb, sleeve 7 in
    lift bench: olympic, 95 lb, 135 lb
    lift curl: ez, 70 lb
    superset: bench, curl
    """
  expect run_text(text, "") == CommandResult {
    exit_code: 2,
    stderr: "plates: plan:5: a superset's lifts have to have the same number of sets\n",
  }
}

test "a pair whose sleeves differ has a line for each" with scenarios {
  text = """
    bar db: 10 lb, sleeve 5 in, a pair
    own: 3 x 10 lb, 22 mm thick
    own: 2 x 5 lb, 16 mm thick
    lift press: db, 30 lb
    """
  stdout = """
    SHOPPING LIST
      Buy nothing. Your plates load every planned weight.

    LOADING ORDERS
      press on db (a pair): 10 plate moves, with unloading
        planned  loaded  moves  each side, inside first
          30 lb   30 lb      5  left 1:  10 lb
                                right 1: 10 lb
                                left 2:  10 lb
                                right 2: 5 lb, 5 lb

    """
  expect run_text(text, "") == CommandResult { stdout }
}

test "the long bar of a round leaves the short one the plates that fit it" with scenarios {
  text = """
    bar long: 45 lb, sleeve 16 in
    bar stub: 15 lb, sleeve 25 mm
    own: 2 x 10 lb, 22 mm thick
    own: 4 x 5 lb, 16 mm thick
    """
  a = "lift a: long, 65 lb"
  b = "lift b: stub, 35 lb"
  ended = run_text("{text}\n{each("{a}\n{b}", "{b}\n{a}")}\nsuperset: a, b", "")
  expect ended.exit_code == 0 and ended.stdout.contains("Buy nothing.")
  expect ended.stdout.contains("65 lb   65 lb      4  5 lb, 5 lb\n")
  expect ended.stdout.contains("35 lb   35 lb      2  10 lb\n")
}

test "the names in a round's reason and headings can't send commands to his terminal"
    with scenarios {
  name = "a\u{1b}[8m"
  ended = run_plan([
    "bar {name}: 5 lb, sleeve 1 in, a pair",
    "lift {name}: {name}, 6 lb",
    "lift b: olympic, 45 lb",
    "superset: b, {name}",
  ])
  expect ended.stdout.count("[8m") == 5 and not ended.stdout.contains("\u{1b}")
}

test "tax has a row above the total, and each compared cost has its own" with scenarios {
  text = """
    bar olympic: 45 lb, sleeve 16 in
    own: 2 x 45 lb, 36 mm thick
    sale: 25 lb, 30 mm thick, 26 each, 2 in stock
    sale: 10 lb, 22 mm thick, 25 a pair, 1 in stock
    lift bench: olympic, 65 lb, 95 lb, 135 lb
    tax: 8.25%
    """
  stdout = """
    SHOPPING LIST
      buy               price   cost  needed for
      2 x 25 lb    26.00 each  52.00  95 lb
      2 x 10 lb  25.00 a pair  25.00  65 lb
      tax               8.25%   6.35
      total                    83.35
      With these you can load every planned weight.

    PURCHASES COMPARED
                    cost   loads  buy
      recommended  83.35  3 of 3  2 x 25 lb, 2 x 10 lb
      cheaper      27.06  2 of 3  2 x 10 lb
      today         0.00  1 of 3  nothing

    WHY YOUR OWN PLATES FALL SHORT
      every plate is a multiple of 45 lb, so the bar only goes up in steps of 90 lb
        65 lb  nearest: 45 lb or 135 lb  fixed by the list
        95 lb  nearest: 45 lb or 135 lb  fixed by the list

    LOADING ORDERS
      bench on olympic: 12 plate moves, with unloading
        planned  loaded  moves  each side, inside first
          65 lb   65 lb      2  10 lb
          95 lb   95 lb      4  25 lb
         135 lb  135 lb      4  45 lb

    """
  expect run_text(text, "") == CommandResult { stdout }
}

test "the tax line may come first, and its rate loses its trailing zeros" with scenarios {
  text = """
    tax: 6.250%
    bar olympic: 45 lb, sleeve 16 in
    own: 2 x 25 lb, 30 mm thick
    sale: 10 lb, 22 mm thick, 16.99 a pair, 1 in stock
    sale: 2.5 lb, 12 mm thick, 6.79 a pair, 1 in stock
    lift press: olympic, 50 lb, 65 lb, 95 lb
    """
  stdout = """
    SHOPPING LIST
      buy                price   cost  needed for
      2 x 10 lb   16.99 a pair  16.99  65 lb
      2 x 2.5 lb   6.79 a pair   6.79  50 lb
      tax                6.25%   1.49
      total                     25.27
      With these you can load every planned weight.

    PURCHASES COMPARED
                    cost   loads  buy
      recommended  25.27  3 of 3  2 x 10 lb, 2 x 2.5 lb
      cheaper       7.21  2 of 3  2 x 2.5 lb
      today         0.00  1 of 3  nothing

    WHY YOUR OWN PLATES FALL SHORT
      every plate is a multiple of 25 lb, so the bar only goes up in steps of 50 lb
        50 lb  nearest: 45 lb or 95 lb  fixed by the list
        65 lb  nearest: 45 lb or 95 lb  fixed by the list

    LOADING ORDERS
      press on olympic: 12 plate moves, with unloading
        planned  loaded  moves  each side, inside first
          50 lb   50 lb      2  2.5 lb
          65 lb   65 lb      4  10 lb
          95 lb   95 lb      4  25 lb

    """
  expect run_text(text, "") == CommandResult { stdout }
}

test "half a cent of tax goes up" with scenarios {
  text = """
    bar olympic: 45 lb, sleeve 16 in
    own: 2 x 25 lb, 30 mm thick
    sale: 5 lb, 16 mm thick, 5 each, 2 in stock
    lift press: olympic, 55 lb, 95 lb
    tax: 8.25%
    """
  stdout = """
    SHOPPING LIST
      buy           price   cost  needed for
      2 x 5 lb  5.00 each  10.00  55 lb
      tax           8.25%   0.83
      total                10.83
      With these you can load every planned weight.

    PURCHASES COMPARED
                    cost   loads  buy
      recommended  10.83  2 of 2  2 x 5 lb
      today         0.00  1 of 2  nothing

    WHY YOUR OWN PLATES FALL SHORT
      every plate is a multiple of 25 lb, so the bar only goes up in steps of 50 lb
        55 lb  nearest: 45 lb or 95 lb  fixed by the list

    LOADING ORDERS
      press on olympic: 8 plate moves, with unloading
        planned  loaded  moves  each side, inside first
          55 lb   55 lb      2  5 lb
          95 lb   95 lb      4  25 lb

    """
  expect run_text(text, "") == CommandResult { stdout }
}

test "a superset's list is taxed, beside its budget" with scenarios {
  text = """
    bar olympic: 45 lb, sleeve 16 in
    bar db: 10 lb, sleeve 5 in, a pair
    own: 2 x 25 lb, 30 mm thick
    own: 2 x 10 lb, 22 mm thick
    sale: 10 lb, 22 mm thick, 13 each, 4 in stock
    lift bench: olympic, 95 lb, 65 lb
    lift row: db, 30 lb, 30 lb
    superset: bench, row
    budget: 200
    tax: 8.875%
    """
  stdout = """
    SHOPPING LIST
      buy             price   cost  needed for
      4 x 10 lb  13.00 each  52.00  65 lb on olympic + 30 lb on db
      tax            8.875%   4.62
      total                  56.62  of a budget of 200.00
      With these you can load every planned weight.

    PURCHASES COMPARED
                    cost   loads  buy
      recommended  56.62  2 of 2  4 x 10 lb
      cheaper      28.31  1 of 2  2 x 10 lb
      today         0.00  0 of 2  nothing

    WHY YOUR OWN PLATES FALL SHORT
      too few plates to load them at once: it takes another 2 x 10 lb
        95 lb on olympic + 30 lb on db  fixed by the list
      too few plates to load them at once: it takes another 4 x 10 lb
        65 lb on olympic + 30 lb on db  fixed by the list

    LOADING ORDERS
      bench on olympic (superset with row): 8 plate moves, with unloading
        planned  loaded  moves  each side, inside first
          95 lb   95 lb      2  25 lb
          65 lb   65 lb      4  10 lb

      row on db (a pair, superset with bench): 8 plate moves, with unloading
        planned  loaded  moves  each side, inside first
          30 lb   30 lb      4  10 lb
          30 lb   30 lb      0  10 lb

    """
  expect run_text(text, "") == CommandResult { stdout }
}

test "buying nothing has no tax row" with scenarios {
  text = """
    bar olympic: 45 lb, sleeve 16 in
    own: 2 x 45 lb, 36 mm thick
    sale: 25 lb, 30 mm thick, 26 each, 2 in stock
    lift squat: olympic, 45 lb, 135 lb
    tax: 20%
    """
  stdout = """
    SHOPPING LIST
      Buy nothing. Your plates load every planned weight.

    LOADING ORDERS
      squat on olympic: 4 plate moves, with unloading
        planned  loaded  moves  each side, inside first
          45 lb   45 lb      0  empty bar
         135 lb  135 lb      2  45 lb

    """
  expect run_text(text, "") == CommandResult { stdout }
}

test "a rate of 0% still has its row" with scenarios {
  text = """
    bar olympic: 45 lb, sleeve 16 in
    own: 1 x 25 lb, 30 mm thick
    sale: 25 lb, 30 mm thick, 26 each, 1 in stock
    lift squat: olympic, 95 lb
    tax: 0%
    """
  stdout = """
    SHOPPING LIST
      buy             price   cost  needed for
      1 x 25 lb  26.00 each  26.00  95 lb
      tax                0%   0.00
      total                  26.00
      With these you can load every planned weight.

    PURCHASES COMPARED
                    cost   loads  buy
      recommended  26.00  1 of 1  1 x 25 lb
      today         0.00  0 of 1  nothing

    WHY YOUR OWN PLATES FALL SHORT
      too few plates: the bar and all of them come to only 70 lb
        95 lb  nearest: 45 lb  fixed by the list

    LOADING ORDERS
      squat on olympic: 4 plate moves, with unloading
        planned  loaded  moves  each side, inside first
          95 lb   95 lb      2  25 lb

    """
  expect run_text(text, "") == CommandResult { stdout }
}

test "a bad rate or a second tax line is bad input, with its line" with scenarios {
  olympic = "bar olympic: 45 lb, sleeve 16 in"
  squat = "lift squat: olympic, 45 lb"
  expect run_text("{olympic}\n{squat}\ntax: 0.0825", "") == CommandResult {
    exit_code: 2,
    stderr: "plates: plan:3: expected a rate in % (0 to 100, up to 3 decimals), but found \"0.0825\"\n",
  }

  expect run_text("{olympic}\ntax: 6%\n{squat}\ntax: {each("2.25%", "6%")}", "")
    == CommandResult { exit_code: 2, stderr: "plates: plan:4: the tax is given twice\n" }
}

test "a purchase that only its tax takes past the budget is over budget" with scenarios {
  text = """
    bar olympic: 45 lb, sleeve 16 in
    own: 2 x 45 lb, 36 mm thick
    sale: 25 lb, 30 mm thick, 26 each, 2 in stock
    sale: 10 lb, 22 mm thick, 25 a pair, 1 in stock
    lift bench: olympic, 65 lb, 95 lb
    tax: 8.25%
    """
  enough = run_text("{text}\nbudget: 83.35", "")
  expect enough.exit_code == 0
  expect section(enough, "SHOPPING").has("total 83.35 of a budget of 83.35")

  short = run_text("{text}\nbudget: {each("83.34", "77")}", each("", "--exact"))
  expect short.exit_code == 1
  expect section(short, "PURCHASES")[1..] == [
    "over budget 83.35 2 of 2 2 x 25 lb, 2 x 10 lb",
    "recommended 27.06 1 of 2 2 x 10 lb",
    "today 0.00 0 of 2 nothing",
  ]
  expect section(short, "WHY YOUR OWN").has("95 lb nearest: 45 lb or 135 lb over budget")
}

test "tax is rounded once, and not for each line" with scenarios {
  ended = run_plan([
    "sale: 25 lb, 30 mm thick, 0.05 a pair",
    "sale: 2.5 lb, 12 mm thick, 0.05 a pair",
    "lift bench: olympic, 50 lb, 95 lb",
    "tax: 10%",
  ])
  expect section(ended, "SHOPPING")[3..5] == ["tax 10% 0.01", "total 0.11"]
}

test "a list of free plates has a tax row" with scenarios {
  ended = run_plan([
    "sale: 5 lb, 0.5 in thick, 0 each",
    "lift a: olympic, 55 lb",
    "tax: 100%",
    "budget: 0",
  ])
  expect section(ended, "SHOPPING")[2..4] == ["tax 100% 0.00", "total 0.00 of a budget of 0.00"]
}

test "a set that can be exact is, though that takes more moves" with scenarios {
  text = """
    bar olympic: 45 lb, sleeve 16 in
    own: 2 x 45 lb, 36 mm thick
    own: 2 x 2.5 lb, 12 mm thick
    lift bench: olympic, 135 lb, 140 lb, 135 lb
    tolerance: 5 lb
    """
  stdout = """
    SHOPPING LIST
      Buy nothing. Your plates load every planned weight.

    LOADING ORDERS
      bench on olympic: 8 plate moves, with unloading
        planned  loaded  moves  each side, inside first
         135 lb  135 lb      2  45 lb
         140 lb  140 lb      2  45 lb, 2.5 lb
         135 lb  135 lb      2  45 lb

    """
  expect run_text(text, "") == CommandResult { stdout }
}

test "nothing is bought just to be exact" with scenarios {
  text = """
    bar olympic: 45 lb, sleeve 16 in
    own: 2 x 45 lb, 36 mm thick
    own: 2 x 2.5 lb, 12 mm thick
    sale: 2 lb, 10 mm thick, 3 each
    lift bench: olympic, 135 lb, 139 lb
    tolerance: 5 lb
    """
  stdout = """
    SHOPPING LIST
      Buy nothing. Your plates load every planned weight.

    LOADING ORDERS
      bench on olympic: 4 plate moves, with unloading
        planned  loaded  moves  each side, inside first
         135 lb  135 lb      2  45 lb
         139 lb  135 lb      0  45 lb

    """
  expect run_text(text, "") == CommandResult { stdout }
}

test "matching sleeves come before being exact" with scenarios {
  text = """
    bar olympic: 45 lb, sleeve 16 in
    own: 2 x 45 lb, 36 mm thick
    own: 2 x 2.5 lb, 12 mm thick
    own: 1 x 5 lb, 16 mm thick
    lift bench: olympic, 135 lb, 145 lb
    tolerance: 5 lb
    """
  stdout = """
    SHOPPING LIST
      Buy nothing. Your plates load every planned weight.

    LOADING ORDERS
      bench on olympic: 8 plate moves, with unloading
        planned  loaded  moves  each side, inside first
         135 lb  135 lb      2  45 lb
         145 lb  140 lb      2  45 lb, 2.5 lb

    """
  expect run_text(text, "") == CommandResult { stdout }
}

test "a pair that can be exact is" with scenarios {
  text = """
    bar db: 10 lb, sleeve 5 in, a pair
    own: 4 x 10 lb, 22 mm thick
    own: 4 x 2.5 lb, 12 mm thick
    lift press: db, 30 lb, 35 lb
    tolerance: 5 lb
    """
  stdout = """
    SHOPPING LIST
      Buy nothing. Your plates load every planned weight.

    LOADING ORDERS
      press on db (a pair): 16 plate moves, with unloading
        planned  loaded  moves  each side, inside first
          30 lb   30 lb      4  10 lb
          35 lb   35 lb      4  10 lb, 2.5 lb

    """
  expect run_text(text, "--mirrored") == CommandResult { stdout }
}

test "a round is exact if both of its bars can be at once" with scenarios {
  text = """
    bar olympic: 45 lb, sleeve 16 in
    bar ez: 15 lb, sleeve 6 in
    own: 2 x 45 lb, 36 mm thick
    own: 2 x 2.5 lb, 12 mm thick
    lift bench: olympic, 135 lb, 140 lb, 140 lb
    lift curl: ez, 15 lb, 15 lb, 20 lb
    superset: bench, curl
    tolerance: 5 lb
    """
  stdout = """
    SHOPPING LIST
      Buy nothing. Your plates load every planned weight.

    LOADING ORDERS
      bench on olympic (superset with curl): 8 plate moves, with unloading
        planned  loaded  moves  each side, inside first
         135 lb  135 lb      2  45 lb
         140 lb  140 lb      2  45 lb, 2.5 lb
         140 lb  140 lb      0  45 lb, 2.5 lb

      curl on ez (superset with bench): 0 plate moves, with unloading
        planned  loaded  moves  each side, inside first
          15 lb   15 lb      0  empty bar
          15 lb   15 lb      0  empty bar
          20 lb   15 lb      0  empty bar

    """
  expect run_text(text, "") == CommandResult { stdout }
}

test "thick bumpers are used, though many stacks of small plates are thinner" with scenarios {
  text = """
    bar olympic: 45 lb, sleeve 16 in
    own: 6 x 45 lb, 82 mm thick
    own: 2 x 10 lb, 22 mm thick
    own: 4 x 5 lb, 16 mm thick
    own: 4 x 2.5 lb, 12 mm thick
    own: 4 x 1.25 lb, 8 mm thick
    own: 2 x 1 lb, 7 mm thick
    own: 2 x 0.75 lb, 6 mm thick
    own: 4 x 25 kg, 45 mm thick
    own: 2 x 5 kg, 22 mm thick
    own: 4 x 2.5 kg, 16 mm thick
    own: 4 x 0.5 kg, 8 mm thick
    lift deadlift: olympic, 135 lb, 225 lb, 315 lb
    tolerance: 2 lb
    """
  stdout = """
    SHOPPING LIST
      Buy nothing. Your plates load every planned weight.

    LOADING ORDERS
      deadlift on olympic: 12 plate moves, with unloading
        planned  loaded  moves  each side, inside first
         135 lb  135 lb      2  45 lb
         225 lb  225 lb      2  45 lb, 45 lb
         315 lb  315 lb      2  45 lb, 45 lb, 45 lb

    """
  expect run_text(text, "") == CommandResult { stdout }
}

test "so they are for weights that can't be exact" with scenarios {
  text = """
    bar olympic: 45 lb, sleeve 16 in
    own: 6 x 45 lb, 82 mm thick
    own: 2 x 10 lb, 22 mm thick
    own: 4 x 5 lb, 16 mm thick
    own: 4 x 2.5 lb, 12 mm thick
    own: 4 x 1.25 lb, 8 mm thick
    own: 2 x 1 lb, 7 mm thick
    own: 2 x 0.75 lb, 6 mm thick
    own: 4 x 25 kg, 45 mm thick
    own: 2 x 5 kg, 22 mm thick
    own: 4 x 2.5 kg, 16 mm thick
    own: 4 x 0.5 kg, 8 mm thick
    lift deadlift: olympic, 135.3 lb, 225.3 lb, 315.3 lb
    tolerance: 2 lb
    """
  stdout = """
    SHOPPING LIST
      Buy nothing. Your plates load every planned weight.

    LOADING ORDERS
      deadlift on olympic: 12 plate moves, with unloading
         planned  loaded  moves  each side, inside first
        135.3 lb  135 lb      2  45 lb
        225.3 lb  225 lb      2  45 lb, 45 lb
        315.3 lb  315 lb      2  45 lb, 45 lb, 45 lb

    """
  expect run_text(text, "") == CommandResult { stdout }
}

// The report for the gym above and these lines, if the searches stop after this much effort.
fn cut_short_at(search: Size, lines: [Str], row_count: Int = 4) -> CommandResult {
  given = plan_file.read("{gym}\n{lines.join("\n")}\n")
  found = findings.work_out(given, false, row_count, effort.Limit { search, fallback: 0 })
  CommandResult { stdout: report.text(found) }
}

const list_caveat =
  "  The search was cut short, so there may be a better list. --exact searches to the end.\n"

const cheaper_caveat =
  "  The search for cheaper purchases was cut short, so there may be better ones.\n"

test "a list that was cut short says so, and doesn't blame the budget" {
  ended = cut_short_at(0, [
    "sale: 5 lb, 0.5 in thick, 6 each",
    "lift a: olympic, 55 lb, 56 lb",
    "budget: 5",
  ])
  expect ended.stdout.contains(
    "Buy nothing. Your plates load 0 of 2 planned weights.\n{list_caveat}\n"
  )
  expect not ended.stdout.contains(cheaper_caveat)
  expect section(ended, "WHY YOUR OWN")[1] == "55 lb nearest: 45 lb or 135 lb left out"
  expect section(ended, "WHY YOUR OWN")[3] == "56 lb nearest: 45 lb or 135 lb can't be fixed"
}

test "with more effort, first the list loses its caveat and then the cheaper rows do" {
  lines = short_of_money.map(line => line[..]) + ["budget: 22.99"]
  var stages = List.filled_by(40, step => {
    text = cut_short_at(200 * step * step, lines).stdout
    has_list_caveat = text.contains("planned weights.\n{list_caveat}\nPURCHASES COMPARED")
    expect text.contains("  left out\n") == has_list_caveat
    expect text.contains("  over budget\n") != has_list_caveat
    (has_list_caveat, text.contains("nothing\n{cheaper_caveat}\nWHY YOUR OWN"))
  })

  stages.dedup()
  expect stages == [(true, true), (false, true), (false, false)]
  expect not cut_short_at(0, lines, row_count: 1).stdout.contains(cheaper_caveat)
}

// Runs the command on a drawn plan, and returns its report as read back, and its exit code.
fn page_for(given: Plan, is_mirrored: Bool) -> (Page, Int) {
  var ended = CommandResult {}
  scenarios.run(main, autostart: false, () => {
    ended =
      run_command(if is_mirrored { "- --mirrored" } else { "-" }, input: printed.plan_text(given))
  })

  expect ended.stderr == ""
  (printed.read(ended.stdout, given), ended.exit_code)
}

// The plates on each of a set's sleeves. It's empty if the set can't be loaded.
fn sleeves_of(set: SetRow, bar: Bar) -> List<List<Plate>> {
  if set.sleeves.size <= 1 {
    expect set.labels.is_empty()
    return set.sleeves.flat_map(stack => List.filled(model.sleeve_count(bar), stack))
  }

  expect set.labels.join(", ")
    == if bar.is_pair { "left 1, right 1, left 2, right 2" } else { "left, right" }
  expect set.sleeves.any(stack => stack != set.sleeves[0])
  set.sleeves
}

fn expect_safe(sleeves: [List<Plate>], target: Target, is_mirrored: Bool) {
  side = sleeves[0].sum(on => mass(on.weight))
  for stack in sleeves {
    expect stack.sum(on => mass(on.weight)) == side
    expect model.reaches([(side, stack.sum(on => span(on.thickness)))], target)
    expect not is_mirrored
      or stack.all(
        on => stack.count(other => other == on) == sleeves[0].count(other => other == on)
      )
  }
}

fn expect_supplied(sleeves: [List<Plate>], supply: [Lot]) {
  plates = sleeves.flat_map(stack => stack)
  for on in plates {
    expect plates.count(other => other == on)
      <= supply.filter(lot => lot.plate == on).sum(lot => lot.count)
  }
}

// Takes off plates until the rest are where they're wanted, and puts on the others.
fn moves_between(from: [Plate], to: [Plate]) -> Int {
  if from == to.first_items(from.size) { return to.size - from.size }
  1 + moves_between(from[..from.size - 1], to)
}

// Follows a lift's table set by set, and returns the sleeves of each.
fn follow(table: LiftTable, lift: Lift, given: Plan, is_mirrored: Bool) -> List<List<List<Plate>>> {
  expect table.sets.map(set => weight(set.planned)) == lift.weights
  var on_bar = List.filled(model.sleeve_count(lift.bar), List<Plate>()), total = 0
  for set in table.sets {
    sleeves = sleeves_of(set, lift.bar)
    if sleeves.is_empty() { continue }
    target = Target { bar: lift.bar, weight: weight(set.planned), tolerance: given.tolerance }
    expect_safe(sleeves, target, is_mirrored)

    shown = weight(set.loaded.trim_prefix("~"))
    error = mass(lift.bar.weight) + 2 * sleeves[0].sum(on => mass(on.weight)) - mass(shown)
    expect set.loaded.starts_with("~") == (error != 0)
    expect shown.unit == target.weight.unit
      and 2 * error.abs() <= mass(weight("0.001 {shown.unit.name}"))

    moves = List.filled_by(sleeves.size, at => moves_between(on_bar[at], sleeves[at])).sum()
    expect set.moves == "{moves}"
    total += moves
    on_bar = sleeves
  }

  total += on_bar.sum(stack => stack.size)
  aside = match (lift.bar.is_pair, lift.partner) {
    (false, none) => ""
    (true, none) => " (a pair)"
    (false, some(at)) => " (superset with {given.lifts[at].name})"
    (true, some(at)) => " (a pair, superset with {given.lifts[at].name})"
  }

  expect table.title == "{lift.name} on {lift.bar.name}{aside}: {total} plate moves, with unloading"
  table.sets.map(set => sleeves_of(set, lift.bar))
}

// Returns the planned weights that the tables give loadings for, which they do every time or never.
fn loaded_on(page: Page, given: Plan, is_mirrored: Bool) -> List<Demand> {
  expect page.lifts.size == given.lifts.size
  supply = given.owned + page.list.map(row => row.lot)
  tables = List.filled_by(
    given.lifts.size,
    at => follow(page.lifts[at], given.lifts[at], given, is_mirrored),
  )
  var is_loaded = Map<Demand, Bool>()
  for at, lift in given.lifts {
    for set, sleeves in tables[at] {
      first = Target { bar: lift.bar, weight: lift.weights[set], tolerance: given.tolerance }
      var demand = Demand { first }, all_sleeves = copy sleeves
      if lift.partner is some(other) {
        demand.second = Target {
          ..first,
          bar: given.lifts[other].bar,
          weight: given.lifts[other].weights[set],
        }

        expect tables[other][set].is_empty() == sleeves.is_empty()
        all_sleeves.extend(tables[other][set])
      }

      expect_supplied(all_sleeves, supply)
      expect is_loaded.get_or_insert(demand, not sleeves.is_empty()) == not sleeves.is_empty()
    }
  }

  model.demands_in(given).filter(demand => is_loaded[demand])
}

fn expect_for_sale(page: Page, given: Plan) {
  for row in page.list {
    offers = given.offers.filter(
      offer => (offer.plate, offer.pack, offer.price) == (row.lot.plate, row.pack, row.price)
    )
    plates = if row.pack is :pair { 2 } else { 1 }
    wanted = page.list
      .filter(
        other => (other.lot.plate, other.pack, other.price) == (row.lot.plate, row.pack, row.price)
      )
      .sum(other => other.lot.count)
    expect wanted <= offers.sum(offer => plates * (offer.stock else wanted))
    expect row.lot.count % plates == 0 and row.cost == row.price * (row.lot.count / plates)
  }

  subtotal = page.list.sum(row => row.cost)
  expect page.tax?.rate == if page.list.is_empty() { none } else { given.tax }
  expect page.total == subtotal + (page.tax?.cost else 0)
  expect page.total.units == model.at_till(subtotal.units, given)
  expect page.total <= (given.budget else page.total)
}

// Checks all that he could check with only the page and the plan, and returns the planned weights
// that have a loading.
fn expect_consistent(page: Page, exit_code: Int, given: Plan, is_mirrored: Bool) -> List<Demand> {
  expect_for_sale(page, given)
  wanted = model.demands_in(given)
  loaded = loaded_on(page, given, is_mirrored)
  expect exit_code == if loaded == wanted { 0 } else { 1 }
  opening = if page.list.is_empty() {
    "Buy nothing. Your plates load"
  } else {
    "With these you can load"
  }

  planned = wanted.size.with_noun("planned weight", "planned weights")
  share = if loaded == wanted { "every planned weight" } else { "{loaded.size} of {planned}" }
  expect page.promise == "{opening} {share}."
  loaded
}

fn name_of(demand: Demand, given: Plan) -> Text {
  if given.lifts.all(lift => lift.bar == demand.first.bar) { return "{demand.first.weight}" }
  model.targets_of(demand).map(target => "{target.weight} on {target.bar.name}").join(" + ")
}

fn expect_needed(page: Page, given: Plan, garage: Garage) {
  bought = page.list.map(row => row.lot)
  loaded = garage.loaded_with(bought)
  var without_spares = copy bought
  for at, row in page.list {
    without_spares[at].count -= 1
    has_spare = garage.loaded_with(without_spares) == loaded
    if not has_spare { without_spares[at].count += 1 }

    var fewer = copy bought
    fewer[at].count -= if row.pack is :pair { 2 } else { 1 }
    kept = garage.loaded_with(fewer)
    lost = loaded.filter(demand => not kept.has(demand))
    expect not lost.is_empty()

    var expected = lost.first_items(3).map(demand => name_of(demand, given)).join(", ")
    if lost.size > 3 { expected += " and {lost.size - 3} more" }
    if has_spare { expected += " (sold in pairs, so one is spare)" }
    expect row.needed_for == expected
  }
}

fn expect_compared(page: Page, given: Plan, garage: Garage) {
  outcomes = model.taxed(garage.outcomes(), given)
  bought = page.list.map(row => row.lot)
  best = model.best_within(outcomes, given.budget?.units else Int.max_value())
  expect page.is_list_cut_short or (page.total.units, garage.loaded_with(bought).size) == best
  is_short_of_money = garage.loaded_with(bought) != garage.loaded_with(garages.all_for_sale(given))
  expect page.compared.is_empty() == (bought.is_empty() and not is_short_of_money)

  var limit = Int.max_value()
  for at, row in page.compared {
    loads = garage.loaded_with(row.lots).size
    expect row.loads == "{loads} of {model.demands_in(given).size}"
    if at == Int(is_short_of_money) {
      expect (row.verdict, row.cost, row.lots) == ("recommended", page.total, bought)
    } else if row.lots.is_empty() {
      expect (row.verdict, row.cost) == ("today", 0)
    } else {
      expect row.verdict == if at == 0 { "over budget" } else { "cheaper" }
      expect (at > 0 and page.are_cheaper_cut_short)
        or (row.cost.units, loads) == model.best_within(outcomes, limit)
      expect row.cost > (given.budget else row.cost) or loads < garage.loaded_with(bought).size
    }

    limit = row.cost.units - 1
  }

  if page.compared.last() is some(row) { expect row.lots.is_empty() }
}

fn expect_gaps(page: Page, given: Plan, garage: Garage) {
  today = garage.loaded_with([])
  after = garage.loaded_with(page.list.map(row => row.lot))
  at_best = garage.loaded_with(garages.all_for_sale(given))
  expected = model.demands_in(given).filter(demand => not today.has(demand)).map(demand => {
    fate = if after.has(demand) {
      "fixed by the list"
    } else if at_best.has(demand) {
      if page.is_list_cut_short { "left out" } else { "over budget" }
    } else {
      "can't be fixed"
    }

    "{name_of(demand, given)}: {demand.second is none} {fate}"
  })

  expect page.gaps.map(row => "{row.target}: {row.has_nearest} {row.fate}").sorted()
    == expected.sorted()
}

type Gym = small | garage

test "the printed report of a drawn plan is true in the model" (
  seed: u64,
  size: Gym,
  is_mirrored: Bool,
) with scenarios {
  set_time_limit(120s)
  var rng = random.new(seed)
  var given = match size {
    :small => model.random_plan(edit rng, seed % 2 == 0)
    :garage => random_garage(edit rng, "9 in", 44)
  }

  given.lifts.truncate(1 + rng.below(3))
  for edit lift in given.lifts { lift.bar.name = "{lift.bar.weight} by {lift.bar.sleeve}" }
  expect_true_wherever_stopped(given, is_mirrored, edit rng)
}

test "so is that of a drawn plan with pairs and supersets" (seed: u64, is_mirrored: Bool)
    with scenarios {
  set_time_limit(120s)
  var rng = random.new(seed)
  expect_true_wherever_stopped(garages.random_shared_garage(edit rng), is_mirrored, edit rng)
}

test "so is that of a drawn plan with tax" (seed: u64, rate: Rate, is_mirrored: Bool)
    with scenarios {
  set_time_limit(120s)
  var rng = random.new(seed)
  var given = garages.random_shared_garage(edit rng)
  given.tax = rate
  expect_true_wherever_stopped(given, is_mirrored, edit rng)
}

fn expect_true_wherever_stopped(given: Plan, is_mirrored: Bool, edit rng: random.Rng) {
  garage = Garage(given, is_mirrored)
  (page, exit_code) = page_for(given, is_mirrored)
  expect not page.is_list_cut_short and not page.are_cheaper_cut_short
  expect_true(page, exit_code, given, garage, is_mirrored)

  // It's just as true wherever the searches stop.
  limit = effort.Limit {
    search: rng.below(1 << (10 + rng.below(13))),
    fallback: rng.below(1 << rng.below(23)),
  }

  found = findings.work_out(given, is_mirrored, 4, limit)
  cut_page = printed.read(report.text(found), given)
  expect_true(cut_page, if found.advice.is_complete() { 0 } else { 1 }, given, garage, is_mirrored)
}

fn expect_true(page: Page, exit_code: Int, given: Plan, garage: Garage, is_mirrored: Bool) {
  expect expect_consistent(page, exit_code, given, is_mirrored)
    == garage.loaded_with(page.list.map(row => row.lot))
  expect_needed(page, given, garage)
  expect_compared(page, given, garage)
  expect_gaps(page, given, garage)
}

// The sleeves that the page shows for a set, with the weight that was planned for them. A round has
// two of these.
fn bars_shown(page: Page, given: Plan, lift: Int, set: Int) -> List<(Target, List<List<Plate>>)> {
  lifts: List<Int> = if given.lifts[lift].partner is some(other) { [lift, other] } else { [lift] }
  lifts.map(at => {
    Lift { bar, weights, .. } = given.lifts[at]
    target = Target { bar, weight: weights[set], tolerance: given.tolerance }
    (target, sleeves_of(page.lifts[at].sets[set], bar))
  })
}

fn are_alike(sleeves: [List<Plate>]) -> Bool {
  every stack in sleeves, on in sleeves.flat_map(plates => plates) {
    stack.count(other => other == on) == sleeves[0].count(other => other == on)
  }
}

test "sleeves match if they can, and then a set or a round is exact if it can be" (
  seed: u64,
  is_mirrored: Bool,
) with scenarios {
  set_time_limit(120s)
  var rng = random.new(seed)
  var given = garages.random_shared_garage(edit rng)
  given.offers.truncate(1)
  given.tolerance = weight(model.pick(edit rng, ["1 lb", "5 lb", "5 kg"]))
  for edit lot in given.owned { lot.count = 1 + rng.below(5) }
  (page, _) = page_for(given, is_mirrored)
  supply = given.owned + page.list.map(row => row.lot)
  for at, lift in given.lifts {
    for set in 0..lift.weights.size {
      bars = bars_shown(page, given, at, set)
      if bars[0].1.is_empty() { continue }
      targets = bars.map(shown => shown.0)
      can_match =
        model.can_share(supply, Demand { first: targets[0], second: targets.get(1) }, true)
      expect bars.all(shown => are_alike(shown.1)) == can_match

      exact = targets.map(target => Target { ..target, tolerance: weight("0 lb") })
      is_exact = bars.all(((target, sleeves)) => {
        mass(target.bar.weight) + 2 * sleeves[0].sum(on => mass(on.weight)) == mass(target.weight)
      })

      expect is_exact
        == model.can_share(supply, Demand { first: exact[0], second: exact.get(1) }, can_match)
    }
  }
}

// No model can try everything on a real sleeve at real weights. So this test goes shopping first,
// and then plans weights that it has loaded from what it owns and bought.
test "a plan that some purchase can load is loaded for no more money" (seed: u64, is_mirrored: Bool)
    with scenarios {
  set_time_limit(120s)
  var rng = random.new(seed)
  var given = random_garage(edit rng, "16 in", 1)
  var supply = copy given.owned, spent: Money = 0
  for offer in given.offers {
    packs = rng.below(1 + (offer.stock else 3))
    supply.push(Lot {
      plate: offer.plate,
      count: if offer.pack is :pair { 2 * packs } else { packs },
    })

    spent += offer.price * packs
  }

  given.budget = spent
  given.tolerance = weight("0.001 kg")
  for edit lift in given.lifts {
    lift.weights = List.filled_by(4, _ => loaded_at_random(edit rng, lift.bar, supply))
  }

  (page, exit_code) = page_for(given, is_mirrored)
  expect expect_consistent(page, exit_code, given, is_mirrored) == model.demands_in(given)
}

// Puts some pairs on the bar, and returns its weight to the gram.
fn loaded_at_random(edit rng: random.Rng, bar: Bar, supply: [Lot]) -> Weight {
  var total = mass(bar.weight), room = span(bar.sleeve)
  for lot in supply {
    pairs = min(rng.below(lot.count / 2 + 1), room / span(lot.plate.thickness))
    total += 2 * pairs * mass(lot.plate.weight)
    room -= pairs * span(lot.plate.thickness)
  }

  Weight { thousandths: total / mass(weight("0.001 kg")), unit: :kg }
}
