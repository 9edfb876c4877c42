// These tests run the real main on a simulated machine.
import server/scenarios { CommandResult, run_command, write_file }

const gym = """
  bar olympic: 45 lb, sleeve 16 in
  own: 2 x 45 lb, 1.4 in thick
  own: 1 x 10 lb, 1 in thick
  own: 1 x 5 lb, 0.5 in thick
  """

fn run_text(text: Str, flags: Str) -> CommandResult {
  var ended = CommandResult {}
  scenarios.run(main, autostart: false, () => {
    write_file("plan", "{text}\n")
    ended = run_command("{flags} plan")
  })

  ended
}

// Gives the plan on standard input.
pub fn run_piped(text: Str, flags: Str) -> CommandResult {
  var ended = CommandResult {}
  scenarios.run(main, autostart: false, () => { ended = run_command("- {flags}", input: text) })
  ended
}

// Runs the command on the gym above with these further lines, and returns how it ended.
fn run_plan(lines: [Str], flags: Str = "") -> CommandResult {
  run_text("{gym}\n{lines.join("\n")}", flags)
}

test "buys the one plate that balances an odd one" with scenarios {
  lines: List<Str> = [
    "sale: 10 lb, 1 in thick, 9 each",
    "sale: 5 lb, 0.5 in thick, 6 each",
    "lift squat: olympic, 45 lb, 135 lb, 155 lb",
  ]

  expect run_plan(lines) == CommandResult {
    stdout: """
      SHOPPING LIST
        buy           price  cost  needed for
        1 x 5 lb  6.00 each  6.00  155 lb
        total                6.00
        With these you can load every planned weight.

      PURCHASES COMPARED
                     cost   loads  buy
        recommended  6.00  3 of 3  1 x 5 lb
        today        0.00  2 of 3  nothing

      WHY YOUR OWN PLATES FALL SHORT
        too few plates: the bar and all of them come to only 150 lb
          155 lb  nearest: 135 lb  fixed by the list

      LOADING ORDERS
        squat on olympic: 10 plate moves, with unloading
          planned  loaded  moves  each side, inside first
            45 lb   45 lb      0  empty bar
           135 lb  135 lb      2  45 lb
           155 lb  155 lb      3  left:  45 lb, 10 lb
                                  right: 45 lb, 5 lb, 5 lb

      """,
  }

  expect run_plan(lines, "--mirrored").stdout.contains("1 x 10 lb  9.00 each  9.00  155 lb\n")
}

test "says when half of a pair is spare" with scenarios {
  ended = run_plan(["sale: 5 lb, 0.5 in thick, 8 a pair", "lift row: olympic, 55 lb"])
  expect ended.stdout.contains(
    "2 x 5 lb  8.00 a pair  8.00  55 lb (sold in pairs, so one is spare)\n"
  )
}

test "a pair isn't recommended for one of its plates if a single costs no more" with scenarios {
  pair = "sale: 5 lb, 0.5 in thick, 8 a pair"
  single = each("5 lb, 0.5 in thick", "10 lb, 1 in thick")
  offers = each([pair, "sale: {single}, 8 each"], ["sale: {single}, 8 each", pair])
  ended = run_plan([offers[0], offers[1], "lift row: olympic, 65 lb"])
  expect section(ended, "SHOPPING")[1] == "1 x {single.cut(',').0} 8.00 each 8.00 65 lb"
}

test "two pairs have only one spare between them if he needs three plates" with scenarios {
  ended = run_plan([
    "sale: 5 lb, 0.5 in thick, 8 a pair, 1 in stock",
    "sale: 5 lb, 0.5 in thick, 9 a pair",
    "lift row: olympic, 75 lb",
  ])
  expect ended.stdout.count("one is spare") == 1
}

test "plates of one weight are told apart by their thickness" with scenarios {
  ended = run_plan(["sale: 45 lb, 60 mm thick, 50 each", "lift row: olympic, 225 lb"])
  expect ended.stdout.contains("2 x 45 lb (60 mm)")
  expect ended.stdout.contains("45 lb (1.4 in), 45 lb (60 mm)\n")
}

test "three plates of one weight are told apart too" with scenarios {
  ended = run_plan([
    "own: 2 x 45 lb, 2 in thick",
    "sale: 45 lb, 60 mm thick, 50 each",
    "lift row: olympic, 315 lb",
  ])
  expect ended.stdout.contains("45 lb (1.4 in), 45 lb (2 in), 45 lb (60 mm)\n")
}

test "a plate is the same plate whichever unit its thickness is given in" with scenarios {
  ended = run_plan(["sale: 5 lb, 12.7 mm thick, 6 each", "lift row: olympic, 55 lb"], "--mirrored")
  expect ended.stdout.contains("1 x 5 lb  6.00 each  6.00  55 lb\n")
}

test "a weight in the other unit is shown as inexact" with scenarios {
  ended = run_plan(["lift row: olympic, 61 kg", "tolerance: 0.25 kg"])
  expect ended.exit_code == 0
  expect ended.stdout.contains("Buy nothing. Your plates load every planned weight.\n")
  expect ended.stdout.contains("61 kg  ~61.235 kg      2  45 lb\n")
}

test "exits with 1 if a weight is left out, and counts a repeated weight once" with scenarios {
  ended = run_plan(["lift row: olympic, 135 lb, 140 lb, 135 lb"])
  expect ended.exit_code == 1
  expect ended.stdout.contains("Buy nothing. Your plates load 1 of 2 planned weights.\n")
  expect ended.stdout.contains("140 lb       -      -  can't be loaded\n")
}

// Returns the lines of one of the report's sections.
fn section(ended: CommandResult, heading: Str) -> List<Text> {
  found =
    ended.stdout.split_text("\n\n").first_where(part => part.starts_with(heading)) else return []
  found.lines()[1..].map(line => "{line.words().list().join(" ")}")
}

const short_of_money: List<Text> = [
  "sale: 10 lb, 1 in thick, 9 each",
  "sale: 5 lb, 0.5 in thick, 6 each",
  "sale: 2.5 lb, 0.5 in thick, 8 a pair",
  "lift press: olympic, 55 lb, 60 lb, 65 lb, 85 lb",
]

test "compares purchases above and below the budget" with scenarios {
  lines = short_of_money.map(line => line[..]) + ["budget: 22.99"]
  expect section(run_plan(lines), "PURCHASES") == [
    "cost loads buy",
    "over budget 29.00 4 of 4 1 x 10 lb, 2 x 5 lb, 2 x 2.5 lb",
    "recommended 14.00 3 of 4 1 x 5 lb, 2 x 2.5 lb",
    "cheaper 6.00 2 of 4 1 x 5 lb",
    "today 0.00 0 of 4 nothing",
  ]

  verdicts =
    section(run_plan(lines, "--compare 1"), "PURCHASES")[1..].map(row => "{row.cut(' ').0}")
  expect verdicts == ["over", "recommended", "today"]
}

test "a budget of 0 buys nothing, and shows what it would take" with scenarios {
  ended = run_plan(["sale: 5 lb, 0.5 in thick, 6 each", "lift a: olympic, 55 lb", "budget: 0"])
  expect ended.exit_code == 1
  expect section(ended, "PURCHASES")[1..]
    == ["over budget 6.00 1 of 1 1 x 5 lb", "recommended 0.00 0 of 1 nothing"]
  expect section(ended, "WHY YOUR OWN")[1] == "55 lb nearest: 45 lb or 135 lb over budget"
}

test "explains the gaps in his own plates, and those that the price list can't fill"
    with scenarios {
  ended = run_plan([
    "bar stub: 5 lb, sleeve 1 in",
    "sale: 5 lb, 0.5 in thick, 6 each, 1 in stock",
    "lift a: olympic, 40 lb, 50 lb, 60 lb, 55 lb, 85 lb",
    "lift b: stub, 95 lb",
  ])
  expect section(ended, "WHY YOUR OWN") == [
    "the empty bar already weighs 45 lb",
    "40 lb on olympic nearest: 45 lb can't be fixed",
    "every plate is a multiple of 5 lb, so the bar only goes up in steps of 10 lb",
    "50 lb on olympic nearest: 45 lb or 135 lb can't be fixed",
    "60 lb on olympic nearest: 45 lb or 135 lb can't be fixed",
    "too few plates of these sizes: it takes another 1 x 5 lb",
    "55 lb on olympic nearest: 45 lb or 135 lb fixed by the list",
    "too few plates of these sizes: it takes another 3 x 10 lb",
    "85 lb on olympic nearest: 45 lb or 135 lb can't be fixed",
    "the plates that add up to it overrun the 1 in sleeve",
    "95 lb on stub nearest: 5 lb can't be fixed",
  ]
  expect section(ended, "WHY THE WHOLE")[5..7]
    == ["too few plates of these sizes: it takes another 2 x 10 lb", "85 lb on olympic"]
}

test "bad input exits with 2, and says where" with scenarios {
  scenarios.run(main, autostart: false, () => {
    expect run_command("-", input: "\nbudget: lots") == CommandResult {
      exit_code: 2,
      stderr: "plates: -:2: expected an amount of money (0 to 1000000.00), but found \"lots\"\n",
    }

    expect run_command("-", input: "").stderr.starts_with("plates: -: the plan has no lifts")
    expect run_command("gone")
      == CommandResult { exit_code: 2, stderr: "plates: gone: no such file or folder\n" }
    write_file("binary", [u8(0xff)])
    expect run_command("binary")
      == CommandResult { exit_code: 2, stderr: "plates: binary: this isn't UTF-8 text\n" }
    expect run_command("").exit_code == 2
    expect run_command("--help").stdout.contains("--mirrored")
  })
}

test "a plan can't send commands to his terminal, in a report or in a complaint" with scenarios {
  name = "a\u{1b}[8m"
  ended = run_plan(
    each(
      ["lift a: {name}, 45 lb"],
      ["bar {name}: 5 lb, sleeve 1 in", "lift {name}: {name}, 6 lb", "lift b: olympic, 45 lb"],
    )
  )
  printed_text = ended.stdout + ended.stderr
  expect printed_text.contains("[8m") and not printed_text.contains("\u{1b}")
}

test "a search that finishes gives the same report as --exact" with scenarios {
  text = """
    bar b: 45 lb, sleeve 16 in
    own: 2 x 45 lb, 36 mm thick
    sale: 5 lb, 16 mm thick, 7 each
    sale: 2.5 lb, 12 mm thick, 6 each
    lift squat: b, 135 lb, 145 lb
    """
  stdout = """
    SHOPPING LIST
      buy           price   cost  needed for
      2 x 5 lb  7.00 each  14.00  145 lb
      total                14.00
      With these you can load every planned weight.

    PURCHASES COMPARED
                    cost   loads  buy
      recommended  14.00  2 of 2  2 x 5 lb
      today         0.00  1 of 2  nothing

    WHY YOUR OWN PLATES FALL SHORT
      too few plates: the bar and all of them come to only 135 lb
        145 lb  nearest: 135 lb  fixed by the list

    LOADING ORDERS
      squat on b: 8 plate moves, with unloading
        planned  loaded  moves  each side, inside first
         135 lb  135 lb      2  45 lb
         145 lb  145 lb      2  45 lb, 5 lb

    """
  expect run_text(text, each("", "--exact")) == CommandResult { stdout }
}

test "a short budget buys as many weights as it can" with scenarios {
  text = """
    bar b: 45 lb, sleeve 16 in
    sale: 5 lb, 16 mm thick, 7 each, 2 in stock
    sale: 25 lb, 30 mm thick, 26 each, 2 in stock
    lift press: b, 55 lb, 95 lb
    budget: 20
    """
  stdout = """
    SHOPPING LIST
      buy           price   cost  needed for
      2 x 5 lb  7.00 each  14.00  55 lb
      total                14.00  of a budget of 20.00
      With these you can load 1 of 2 planned weights.

    PURCHASES COMPARED
                    cost   loads  buy
      over budget  66.00  2 of 2  2 x 25 lb, 2 x 5 lb
      recommended  14.00  1 of 2  2 x 5 lb
      today         0.00  0 of 2  nothing

    WHY YOUR OWN PLATES FALL SHORT
      too few plates: the bar and all of them come to only 45 lb
        55 lb  nearest: 45 lb  fixed by the list
        95 lb  nearest: 45 lb  over budget

    LOADING ORDERS
      press on b: 4 plate moves, with unloading
        planned  loaded  moves  each side, inside first
          55 lb   55 lb      2  5 lb
          95 lb       -      -  can't be loaded

    """
  expect run_text(text, each("", "--exact")) == CommandResult { exit_code: 1, stdout }
}

test "a budget that's a cent short buys nothing" with scenarios {
  text = """
    bar b: 45 lb, sleeve 16 in
    sale: 5 lb, 16 mm thick, 7 each
    lift press: b, 55 lb
    budget: 13.99
    """
  stdout = """
    SHOPPING LIST
      Buy nothing. Your plates load 0 of 1 planned weight.

    PURCHASES COMPARED
                    cost   loads  buy
      over budget  14.00  1 of 1  2 x 5 lb
      recommended   0.00  0 of 1  nothing

    WHY YOUR OWN PLATES FALL SHORT
      too few plates: the bar and all of them come to only 45 lb
        55 lb  nearest: 45 lb  over budget

    LOADING ORDERS
      press on b: 0 plate moves, with unloading
        planned  loaded  moves  each side, inside first
          55 lb       -      -  can't be loaded

    """
  expect run_text(text, each("", "--exact")) == CommandResult { exit_code: 1, stdout }
}

test "a pair with a spare wins if it's cheaper" with scenarios {
  text = """
    bar b: 45 lb, sleeve 16 in
    own: 1 x 5 lb, 16 mm thick
    sale: 5 lb, 16 mm thick, 9 each
    sale: 5 lb, 16 mm thick, 8 a pair
    lift press: b, 55 lb
    """
  stdout = """
    SHOPPING LIST
      buy             price  cost  needed for
      2 x 5 lb  8.00 a pair  8.00  55 lb (sold in pairs, so one is spare)
      total                  8.00
      With these you can load every planned weight.

    PURCHASES COMPARED
                   cost   loads  buy
      recommended  8.00  1 of 1  2 x 5 lb
      today        0.00  0 of 1  nothing

    WHY YOUR OWN PLATES FALL SHORT
      too few plates: the bar and all of them come to only 50 lb
        55 lb  nearest: 45 lb  fixed by the list

    LOADING ORDERS
      press on b: 4 plate moves, with unloading
        planned  loaded  moves  each side, inside first
          55 lb   55 lb      2  5 lb

    """
  expect run_text(text, each("", "--exact")) == CommandResult { stdout }
}

test "the sides may hold different plates" with scenarios {
  text = """
    bar b: 45 lb, sleeve 16 in
    own: 1 x 10 lb, 22 mm thick
    own: 2 x 5 lb, 16 mm thick
    sale: 10 lb, 22 mm thick, 13 each
    lift press: b, 65 lb
    """
  stdout = """
    SHOPPING LIST
      Buy nothing. Your plates load every planned weight.

    LOADING ORDERS
      press on b: 6 plate moves, with unloading
        planned  loaded  moves  each side, inside first
          65 lb   65 lb      3  left:  10 lb
                                right: 5 lb, 5 lb

    """
  expect run_text(text, each("", "--exact")) == CommandResult { stdout }
}

test "--exact goes with the other options" with scenarios {
  text = """
    bar b: 45 lb, sleeve 16 in
    own: 1 x 10 lb, 22 mm thick
    own: 2 x 5 lb, 16 mm thick
    sale: 10 lb, 22 mm thick, 13 each
    lift press: b, 65 lb
    """
  stdout = """
    SHOPPING LIST
      buy             price   cost  needed for
      1 x 10 lb  13.00 each  13.00  65 lb
      total                  13.00
      With these you can load every planned weight.

    PURCHASES COMPARED
                    cost   loads  buy
      recommended  13.00  1 of 1  1 x 10 lb
      today         0.00  0 of 1  nothing

    WHY YOUR OWN PLATES FALL SHORT
      too few plates of these sizes: it takes another 1 x 10 lb
        65 lb  nearest: 55 lb  fixed by the list

    LOADING ORDERS
      press on b: 4 plate moves, with unloading
        planned  loaded  moves  each side, inside first
          65 lb   65 lb      2  10 lb

    """
  expect run_text(text, each("--mirrored", "--exact --mirrored", "--mirrored --compare 1 --exact"))
    == CommandResult { stdout }
}

test "a pair needs plates for both handles" with scenarios {
  text = """
    bar db: 10 lb, sleeve 5 in, a pair
    own: 2 x 10 lb, 22 mm thick
    sale: 10 lb, 22 mm thick, 13 each
    lift press: db, 30 lb
    """
  stdout = """
    SHOPPING LIST
      buy             price   cost  needed for
      2 x 10 lb  13.00 each  26.00  30 lb
      total                  26.00
      With these you can load every planned weight.

    PURCHASES COMPARED
                    cost   loads  buy
      recommended  26.00  1 of 1  2 x 10 lb
      today         0.00  0 of 1  nothing

    WHY YOUR OWN PLATES FALL SHORT
      too few plates to load them at once: it takes another 2 x 10 lb
        30 lb  nearest: 10 lb  fixed by the list

    LOADING ORDERS
      press on db (a pair): 8 plate moves, with unloading
        planned  loaded  moves  each side, inside first
          30 lb   30 lb      4  10 lb

    """
  expect run_text(text, "") == CommandResult { stdout }
}

test "a mirrored pair needs four plates alike" with scenarios {
  text = """
    bar db: 10 lb, sleeve 5 in, a pair
    own: 3 x 10 lb, 22 mm thick
    own: 2 x 5 lb, 16 mm thick
    sale: 10 lb, 22 mm thick, 24 a pair
    lift press: db, 30 lb
    """
  stdout = """
    SHOPPING LIST
      buy               price   cost  needed for
      2 x 10 lb  24.00 a pair  24.00  30 lb (sold in pairs, so one is spare)
      total                    24.00
      With these you can load every planned weight.

    PURCHASES COMPARED
                    cost   loads  buy
      recommended  24.00  1 of 1  2 x 10 lb
      today         0.00  0 of 1  nothing

    WHY YOUR OWN PLATES FALL SHORT
      too few plates to load them at once: it takes another 1 x 10 lb
        30 lb  nearest: 10 lb  fixed by the list

    LOADING ORDERS
      press on db (a pair): 8 plate moves, with unloading
        planned  loaded  moves  each side, inside first
          30 lb   30 lb      4  10 lb

    """
  expect run_text(text, "--mirrored") == CommandResult { stdout }
}

test "both handles weigh the same, even within the tolerance" with scenarios {
  text = """
    bar db: 10 lb, sleeve 5 in, a pair
    own: 3 x 10 lb, 22 mm thick
    own: 2 x 5 kg, 22 mm thick
    sale: 10 lb, 22 mm thick, 13 each
    lift press: db, 31 lb
    tolerance: 1.5 lb
    """
  stdout = """
    SHOPPING LIST
      buy             price   cost  needed for
      1 x 10 lb  13.00 each  13.00  31 lb
      total                  13.00
      With these you can load every planned weight.

    PURCHASES COMPARED
                    cost   loads  buy
      recommended  13.00  1 of 1  1 x 10 lb
      today         0.00  0 of 1  nothing

    WHY YOUR OWN PLATES FALL SHORT
      too few plates to load them at once: it takes another 1 x 10 lb
        31 lb  nearest: 10 lb  fixed by the list

    LOADING ORDERS
      press on db (a pair): 8 plate moves, with unloading
        planned  loaded  moves  each side, inside first
          31 lb   30 lb      4  10 lb

    """
  expect run_text(text, "") == CommandResult { stdout }
}

test "a pair's gaps are explained in both sections" with scenarios {
  text = """
    bar db: 10 lb, sleeve 5 in, a pair
    own: 2 x 10 lb, 22 mm thick
    sale: 10 lb, 22 mm thick, 13 each, 1 in stock
    lift press: db, 30 lb, 50 lb
    """
  stdout = """
    SHOPPING LIST
      Buy nothing. Your plates load 0 of 2 planned weights.

    WHY YOUR OWN PLATES FALL SHORT
      too few plates to load them at once: it takes another 2 x 10 lb
        30 lb  nearest: 10 lb  can't be fixed
      one db alone can't be loaded to 50 lb: too few plates: the bar and all of them come to only 30 lb
        50 lb  nearest: 10 lb  can't be fixed

    WHY THE WHOLE PRICE LIST WOULD STILL FALL SHORT
      too few plates to load them at once: it takes another 1 x 10 lb
        30 lb
      one db alone can't be loaded to 50 lb: too few plates: the bar and all of them come to only 40 lb
        50 lb

    LOADING ORDERS
      press on db (a pair): 0 plate moves, with unloading
        planned  loaded  moves  each side, inside first
          30 lb       -      -  can't be loaded
          50 lb       -      -  can't be loaded

    """
  expect run_text(text, "") == CommandResult { exit_code: 1, stdout }
}

test "a round needs plates for both bars" with scenarios {
  text = """
    bar olympic: 45 lb, sleeve 16 in
    bar ez: 20 lb, sleeve 7 in
    own: 2 x 45 lb, 36 mm thick
    own: 2 x 25 lb, 30 mm thick
    sale: 25 lb, 30 mm thick, 26 each
    lift bench: olympic, 95 lb, 135 lb
    lift curl: ez, 70 lb, 70 lb
    superset: bench, curl
    """
  stdout = """
    SHOPPING LIST
      buy             price   cost  needed for
      2 x 25 lb  26.00 each  52.00  95 lb on olympic + 70 lb on ez
      total                  52.00
      With these you can load every planned weight.

    PURCHASES COMPARED
                    cost   loads  buy
      recommended  52.00  2 of 2  2 x 25 lb
      today         0.00  1 of 2  nothing

    WHY YOUR OWN PLATES FALL SHORT
      too few plates to load them at once: it takes another 2 x 25 lb
        95 lb on olympic + 70 lb on ez  fixed by the list

    LOADING ORDERS
      bench on olympic (superset with curl): 8 plate moves, with unloading
        planned  loaded  moves  each side, inside first
          95 lb   95 lb      2  25 lb
         135 lb  135 lb      4  45 lb

      curl on ez (superset with bench): 4 plate moves, with unloading
        planned  loaded  moves  each side, inside first
          70 lb   70 lb      2  25 lb
          70 lb   70 lb      0  25 lb

    """
  expect run_text(text, "--exact") == CommandResult { stdout }
}

test "a round counts once, and is loaded whole or not at all" with scenarios {
  text = """
    bar olympic: 45 lb, sleeve 16 in
    bar ez: 20 lb, sleeve 7 in
    own: 2 x 45 lb, 36 mm thick
    own: 2 x 25 lb, 30 mm thick
    sale: 25 lb, 30 mm thick, 26 each
    sale: 5 lb, 16 mm thick, 7 each, 2 in stock
    lift squat: olympic, 95 lb
    lift bench: olympic, 95 lb, 135 lb, 135 lb
    lift curl: ez, 70 lb, 30 lb, 30 lb
    superset: bench, curl
    budget: 20
    """
  stdout = """
    SHOPPING LIST
      buy           price   cost  needed for
      2 x 5 lb  7.00 each  14.00  135 lb on olympic + 30 lb on ez
      total                14.00  of a budget of 20.00
      With these you can load 2 of 3 planned weights.

    PURCHASES COMPARED
                    cost   loads  buy
      over budget  66.00  3 of 3  2 x 25 lb, 2 x 5 lb
      recommended  14.00  2 of 3  2 x 5 lb
      today         0.00  1 of 3  nothing

    WHY YOUR OWN PLATES FALL SHORT
      too few plates to load them at once: it takes another 2 x 25 lb
        95 lb on olympic + 70 lb on ez  over budget
      one ez alone can't be loaded to 30 lb: no number of plates of these sizes makes it within the sleeve
        135 lb on olympic + 30 lb on ez  fixed by the list

    LOADING ORDERS
      squat on olympic: 4 plate moves, with unloading
        planned  loaded  moves  each side, inside first
          95 lb   95 lb      2  25 lb

      bench on olympic (superset with curl): 4 plate moves, with unloading
        planned  loaded  moves  each side, inside first
          95 lb       -      -  can't be loaded
         135 lb  135 lb      2  45 lb
         135 lb  135 lb      0  45 lb

      curl on ez (superset with bench): 4 plate moves, with unloading
        planned  loaded  moves  each side, inside first
          70 lb       -      -  can't be loaded
          30 lb   30 lb      2  5 lb
          30 lb   30 lb      0  5 lb

    """
  expect run_text(text, "") == CommandResult { exit_code: 1, stdout }
}

test "plates change bars between rounds" with scenarios {
  text = """
    bar olympic: 45 lb, sleeve 16 in
    bar db: 10 lb, sleeve 5 in, a pair
    own: 10 x 10 lb, 22 mm thick
    sale: 10 lb, 22 mm thick, 13 each
    lift bench: olympic, 65 lb, 105 lb
    lift row: db, 50 lb, 30 lb
    superset: bench, row
    """
  stdout = """
    SHOPPING LIST
      Buy nothing. Your plates load every planned weight.

    LOADING ORDERS
      bench on olympic (superset with row): 12 plate moves, with unloading
        planned  loaded  moves  each side, inside first
          65 lb   65 lb      2  10 lb
         105 lb  105 lb      4  10 lb, 10 lb, 10 lb

      row on db (a pair, superset with bench): 16 plate moves, with unloading
        planned  loaded  moves  each side, inside first
          50 lb   50 lb      8  10 lb, 10 lb
          30 lb   30 lb      4  10 lb

    """
  expect run_text(text, "") == CommandResult { stdout }
}

test "a superset's lifts need equally many sets" with scenarios {
  text = """
    bar olympic: 45 lb, sleeve 16 in
    bar ez: 20 lb, sleeve 7 in
    lift bench: olympic, 95 lb, 135 lb
    lift curl: ez, 70 lb
    superset: bench, curl
    """
  expect run_text(text, "") == CommandResult {
    exit_code: 2,
    stderr: "plates: plan:5: a superset's lifts have to have the same number of sets\n",
  }
}

test "a pair whose sleeves differ has a line for each" with scenarios {
  text = """
    bar db: 10 lb, sleeve 5 in, a pair
    own: 3 x 10 lb, 22 mm thick
    own: 2 x 5 lb, 16 mm thick
    lift press: db, 30 lb
    """
  stdout = """
    SHOPPING LIST
      Buy nothing. Your plates load every planned weight.

    LOADING ORDERS
      press on db (a pair): 10 plate moves, with unloading
        planned  loaded  moves  each side, inside first
          30 lb   30 lb      5  left 1:  10 lb
                                right 1: 10 lb
                                left 2:  10 lb
                                right 2: 5 lb, 5 lb

    """
  expect run_text(text, "") == CommandResult { stdout }
}

test "the long bar of a round leaves the short one the plates that fit it" with scenarios {
  text = """
    bar long: 45 lb, sleeve 16 in
    bar stub: 15 lb, sleeve 25 mm
    own: 2 x 10 lb, 22 mm thick
    own: 4 x 5 lb, 16 mm thick
    """
  a = "lift a: long, 65 lb"
  b = "lift b: stub, 35 lb"
  ended = run_text("{text}\n{each("{a}\n{b}", "{b}\n{a}")}\nsuperset: a, b", "")
  expect ended.exit_code == 0 and ended.stdout.contains("Buy nothing.")
  expect ended.stdout.contains("65 lb   65 lb      4  5 lb, 5 lb\n")
  expect ended.stdout.contains("35 lb   35 lb      2  10 lb\n")
}

test "the names in a round's reason and headings can't send commands to his terminal"
    with scenarios {
  name = "a\u{1b}[8m"
  ended = run_plan([
    "bar {name}: 5 lb, sleeve 1 in, a pair",
    "lift {name}: {name}, 6 lb",
    "lift b: olympic, 45 lb",
    "superset: b, {name}",
  ])
  expect ended.stdout.count("[8m") == 5 and not ended.stdout.contains("\u{1b}")
}

test "tax has a row above the total, and each compared cost has its own" with scenarios {
  text = """
    bar olympic: 45 lb, sleeve 16 in
    own: 2 x 45 lb, 36 mm thick
    sale: 25 lb, 30 mm thick, 26 each, 2 in stock
    sale: 10 lb, 22 mm thick, 25 a pair, 1 in stock
    lift bench: olympic, 65 lb, 95 lb, 135 lb
    tax: 8.25%
    """
  stdout = """
    SHOPPING LIST
      buy               price   cost  needed for
      2 x 25 lb    26.00 each  52.00  95 lb
      2 x 10 lb  25.00 a pair  25.00  65 lb
      tax               8.25%   6.35
      total                    83.35
      With these you can load every planned weight.

    PURCHASES COMPARED
                    cost   loads  buy
      recommended  83.35  3 of 3  2 x 25 lb, 2 x 10 lb
      cheaper      27.06  2 of 3  2 x 10 lb
      today         0.00  1 of 3  nothing

    WHY YOUR OWN PLATES FALL SHORT
      every plate is a multiple of 45 lb, so the bar only goes up in steps of 90 lb
        65 lb  nearest: 45 lb or 135 lb  fixed by the list
        95 lb  nearest: 45 lb or 135 lb  fixed by the list

    LOADING ORDERS
      bench on olympic: 12 plate moves, with unloading
        planned  loaded  moves  each side, inside first
          65 lb   65 lb      2  10 lb
          95 lb   95 lb      4  25 lb
         135 lb  135 lb      4  45 lb

    """
  expect run_text(text, "") == CommandResult { stdout }
}

test "the tax line may come first, and its rate loses its trailing zeros" with scenarios {
  text = """
    tax: 6.250%
    bar olympic: 45 lb, sleeve 16 in
    own: 2 x 25 lb, 30 mm thick
    sale: 10 lb, 22 mm thick, 16.99 a pair, 1 in stock
    sale: 2.5 lb, 12 mm thick, 6.79 a pair, 1 in stock
    lift press: olympic, 50 lb, 65 lb, 95 lb
    """
  stdout = """
    SHOPPING LIST
      buy                price   cost  needed for
      2 x 10 lb   16.99 a pair  16.99  65 lb
      2 x 2.5 lb   6.79 a pair   6.79  50 lb
      tax                6.25%   1.49
      total                     25.27
      With these you can load every planned weight.

    PURCHASES COMPARED
                    cost   loads  buy
      recommended  25.27  3 of 3  2 x 10 lb, 2 x 2.5 lb
      cheaper       7.21  2 of 3  2 x 2.5 lb
      today         0.00  1 of 3  nothing

    WHY YOUR OWN PLATES FALL SHORT
      every plate is a multiple of 25 lb, so the bar only goes up in steps of 50 lb
        50 lb  nearest: 45 lb or 95 lb  fixed by the list
        65 lb  nearest: 45 lb or 95 lb  fixed by the list

    LOADING ORDERS
      press on olympic: 12 plate moves, with unloading
        planned  loaded  moves  each side, inside first
          50 lb   50 lb      2  2.5 lb
          65 lb   65 lb      4  10 lb
          95 lb   95 lb      4  25 lb

    """
  expect run_text(text, "") == CommandResult { stdout }
}

test "half a cent of tax goes up" with scenarios {
  text = """
    bar olympic: 45 lb, sleeve 16 in
    own: 2 x 25 lb, 30 mm thick
    sale: 5 lb, 16 mm thick, 5 each, 2 in stock
    lift press: olympic, 55 lb, 95 lb
    tax: 8.25%
    """
  stdout = """
    SHOPPING LIST
      buy           price   cost  needed for
      2 x 5 lb  5.00 each  10.00  55 lb
      tax           8.25%   0.83
      total                10.83
      With these you can load every planned weight.

    PURCHASES COMPARED
                    cost   loads  buy
      recommended  10.83  2 of 2  2 x 5 lb
      today         0.00  1 of 2  nothing

    WHY YOUR OWN PLATES FALL SHORT
      every plate is a multiple of 25 lb, so the bar only goes up in steps of 50 lb
        55 lb  nearest: 45 lb or 95 lb  fixed by the list

    LOADING ORDERS
      press on olympic: 8 plate moves, with unloading
        planned  loaded  moves  each side, inside first
          55 lb   55 lb      2  5 lb
          95 lb   95 lb      4  25 lb

    """
  expect run_text(text, "") == CommandResult { stdout }
}

test "a superset's list is taxed, beside its budget" with scenarios {
  text = """
    bar olympic: 45 lb, sleeve 16 in
    bar db: 10 lb, sleeve 5 in, a pair
    own: 2 x 25 lb, 30 mm thick
    own: 2 x 10 lb, 22 mm thick
    sale: 10 lb, 22 mm thick, 13 each, 4 in stock
    lift bench: olympic, 95 lb, 65 lb
    lift row: db, 30 lb, 30 lb
    superset: bench, row
    budget: 200
    tax: 8.875%
    """
  stdout = """
    SHOPPING LIST
      buy             price   cost  needed for
      4 x 10 lb  13.00 each  52.00  65 lb on olympic + 30 lb on db
      tax            8.875%   4.62
      total                  56.62  of a budget of 200.00
      With these you can load every planned weight.

    PURCHASES COMPARED
                    cost   loads  buy
      recommended  56.62  2 of 2  4 x 10 lb
      cheaper      28.31  1 of 2  2 x 10 lb
      today         0.00  0 of 2  nothing

    WHY YOUR OWN PLATES FALL SHORT
      too few plates to load them at once: it takes another 2 x 10 lb
        95 lb on olympic + 30 lb on db  fixed by the list
      too few plates to load them at once: it takes another 4 x 10 lb
        65 lb on olympic + 30 lb on db  fixed by the list

    LOADING ORDERS
      bench on olympic (superset with row): 8 plate moves, with unloading
        planned  loaded  moves  each side, inside first
          95 lb   95 lb      2  25 lb
          65 lb   65 lb      4  10 lb

      row on db (a pair, superset with bench): 8 plate moves, with unloading
        planned  loaded  moves  each side, inside first
          30 lb   30 lb      4  10 lb
          30 lb   30 lb      0  10 lb

    """
  expect run_text(text, "") == CommandResult { stdout }
}

test "buying nothing has no tax row" with scenarios {
  text = """
    bar olympic: 45 lb, sleeve 16 in
    own: 2 x 45 lb, 36 mm thick
    sale: 25 lb, 30 mm thick, 26 each, 2 in stock
    lift squat: olympic, 45 lb, 135 lb
    tax: 20%
    """
  stdout = """
    SHOPPING LIST
      Buy nothing. Your plates load every planned weight.

    LOADING ORDERS
      squat on olympic: 4 plate moves, with unloading
        planned  loaded  moves  each side, inside first
          45 lb   45 lb      0  empty bar
         135 lb  135 lb      2  45 lb

    """
  expect run_text(text, "") == CommandResult { stdout }
}

test "a rate of 0% still has its row" with scenarios {
  text = """
    bar olympic: 45 lb, sleeve 16 in
    own: 1 x 25 lb, 30 mm thick
    sale: 25 lb, 30 mm thick, 26 each, 1 in stock
    lift squat: olympic, 95 lb
    tax: 0%
    """
  stdout = """
    SHOPPING LIST
      buy             price   cost  needed for
      1 x 25 lb  26.00 each  26.00  95 lb
      tax                0%   0.00
      total                  26.00
      With these you can load every planned weight.

    PURCHASES COMPARED
                    cost   loads  buy
      recommended  26.00  1 of 1  1 x 25 lb
      today         0.00  0 of 1  nothing

    WHY YOUR OWN PLATES FALL SHORT
      too few plates: the bar and all of them come to only 70 lb
        95 lb  nearest: 45 lb  fixed by the list

    LOADING ORDERS
      squat on olympic: 4 plate moves, with unloading
        planned  loaded  moves  each side, inside first
          95 lb   95 lb      2  25 lb

    """
  expect run_text(text, "") == CommandResult { stdout }
}

test "a bad rate or a second tax line is bad input, with its line" with scenarios {
  olympic = "bar olympic: 45 lb, sleeve 16 in"
  squat = "lift squat: olympic, 45 lb"
  expect run_text("{olympic}\n{squat}\ntax: 0.0825", "") == CommandResult {
    exit_code: 2,
    stderr: "plates: plan:3: expected a rate in % (0 to 100, up to 3 decimals), but found \"0.0825\"\n",
  }

  expect run_text("{olympic}\ntax: 6%\n{squat}\ntax: {each("2.25%", "6%")}", "")
    == CommandResult { exit_code: 2, stderr: "plates: plan:4: the tax is given twice\n" }
}

test "a purchase that only its tax takes past the budget is over budget" with scenarios {
  text = """
    bar olympic: 45 lb, sleeve 16 in
    own: 2 x 45 lb, 36 mm thick
    sale: 25 lb, 30 mm thick, 26 each, 2 in stock
    sale: 10 lb, 22 mm thick, 25 a pair, 1 in stock
    lift bench: olympic, 65 lb, 95 lb
    tax: 8.25%
    """
  enough = run_text("{text}\nbudget: 83.35", "")
  expect enough.exit_code == 0
  expect section(enough, "SHOPPING").has("total 83.35 of a budget of 83.35")

  short = run_text("{text}\nbudget: {each("83.34", "77")}", each("", "--exact"))
  expect short.exit_code == 1
  expect section(short, "PURCHASES")[1..] == [
    "over budget 83.35 2 of 2 2 x 25 lb, 2 x 10 lb",
    "recommended 27.06 1 of 2 2 x 10 lb",
    "today 0.00 0 of 2 nothing",
  ]
  expect section(short, "WHY YOUR OWN").has("95 lb nearest: 45 lb or 135 lb over budget")
}

test "tax is rounded once, and not for each line" with scenarios {
  ended = run_plan([
    "sale: 25 lb, 30 mm thick, 0.05 a pair",
    "sale: 2.5 lb, 12 mm thick, 0.05 a pair",
    "lift bench: olympic, 50 lb, 95 lb",
    "tax: 10%",
  ])
  expect section(ended, "SHOPPING")[3..5] == ["tax 10% 0.01", "total 0.11"]
}

test "a list of free plates has a tax row" with scenarios {
  ended = run_plan([
    "sale: 5 lb, 0.5 in thick, 0 each",
    "lift a: olympic, 55 lb",
    "tax: 100%",
    "budget: 0",
  ])
  expect section(ended, "SHOPPING")[2..4] == ["tax 100% 0.00", "total 0.00 of a budget of 0.00"]
}

test "a set that can be exact is, though that takes more moves" with scenarios {
  text = """
    bar olympic: 45 lb, sleeve 16 in
    own: 2 x 45 lb, 36 mm thick
    own: 2 x 2.5 lb, 12 mm thick
    lift bench: olympic, 135 lb, 140 lb, 135 lb
    tolerance: 5 lb
    """
  stdout = """
    SHOPPING LIST
      Buy nothing. Your plates load every planned weight.

    LOADING ORDERS
      bench on olympic: 8 plate moves, with unloading
        planned  loaded  moves  each side, inside first
         135 lb  135 lb      2  45 lb
         140 lb  140 lb      2  45 lb, 2.5 lb
         135 lb  135 lb      2  45 lb

    """
  expect run_text(text, "") == CommandResult { stdout }
}

test "nothing is bought just to be exact" with scenarios {
  text = """
    bar olympic: 45 lb, sleeve 16 in
    own: 2 x 45 lb, 36 mm thick
    own: 2 x 2.5 lb, 12 mm thick
    sale: 2 lb, 10 mm thick, 3 each
    lift bench: olympic, 135 lb, 139 lb
    tolerance: 5 lb
    """
  stdout = """
    SHOPPING LIST
      Buy nothing. Your plates load every planned weight.

    LOADING ORDERS
      bench on olympic: 4 plate moves, with unloading
        planned  loaded  moves  each side, inside first
         135 lb  135 lb      2  45 lb
         139 lb  135 lb      0  45 lb

    """
  expect run_text(text, "") == CommandResult { stdout }
}

test "matching sleeves come before being exact" with scenarios {
  text = """
    bar olympic: 45 lb, sleeve 16 in
    own: 2 x 45 lb, 36 mm thick
    own: 2 x 2.5 lb, 12 mm thick
    own: 1 x 5 lb, 16 mm thick
    lift bench: olympic, 135 lb, 145 lb
    tolerance: 5 lb
    """
  stdout = """
    SHOPPING LIST
      Buy nothing. Your plates load every planned weight.

    LOADING ORDERS
      bench on olympic: 8 plate moves, with unloading
        planned  loaded  moves  each side, inside first
         135 lb  135 lb      2  45 lb
         145 lb  140 lb      2  45 lb, 2.5 lb

    """
  expect run_text(text, "") == CommandResult { stdout }
}

test "a pair that can be exact is" with scenarios {
  text = """
    bar db: 10 lb, sleeve 5 in, a pair
    own: 4 x 10 lb, 22 mm thick
    own: 4 x 2.5 lb, 12 mm thick
    lift press: db, 30 lb, 35 lb
    tolerance: 5 lb
    """
  stdout = """
    SHOPPING LIST
      Buy nothing. Your plates load every planned weight.

    LOADING ORDERS
      press on db (a pair): 16 plate moves, with unloading
        planned  loaded  moves  each side, inside first
          30 lb   30 lb      4  10 lb
          35 lb   35 lb      4  10 lb, 2.5 lb

    """
  expect run_text(text, "--mirrored") == CommandResult { stdout }
}

test "a round is exact if both of its bars can be at once" with scenarios {
  text = """
    bar olympic: 45 lb, sleeve 16 in
    bar ez: 15 lb, sleeve 6 in
    own: 2 x 45 lb, 36 mm thick
    own: 2 x 2.5 lb, 12 mm thick
    lift bench: olympic, 135 lb, 140 lb, 140 lb
    lift curl: ez, 15 lb, 15 lb, 20 lb
    superset: bench, curl
    tolerance: 5 lb
    """
  stdout = """
    SHOPPING LIST
      Buy nothing. Your plates load every planned weight.

    LOADING ORDERS
      bench on olympic (superset with curl): 8 plate moves, with unloading
        planned  loaded  moves  each side, inside first
         135 lb  135 lb      2  45 lb
         140 lb  140 lb      2  45 lb, 2.5 lb
         140 lb  140 lb      0  45 lb, 2.5 lb

      curl on ez (superset with bench): 0 plate moves, with unloading
        planned  loaded  moves  each side, inside first
          15 lb   15 lb      0  empty bar
          15 lb   15 lb      0  empty bar
          20 lb   15 lb      0  empty bar

    """
  expect run_text(text, "") == CommandResult { stdout }
}

test "thick bumpers are used, though many stacks of small plates are thinner" with scenarios {
  text = """
    bar olympic: 45 lb, sleeve 16 in
    own: 6 x 45 lb, 82 mm thick
    own: 2 x 10 lb, 22 mm thick
    own: 4 x 5 lb, 16 mm thick
    own: 4 x 2.5 lb, 12 mm thick
    own: 4 x 1.25 lb, 8 mm thick
    own: 2 x 1 lb, 7 mm thick
    own: 2 x 0.75 lb, 6 mm thick
    own: 4 x 25 kg, 45 mm thick
    own: 2 x 5 kg, 22 mm thick
    own: 4 x 2.5 kg, 16 mm thick
    own: 4 x 0.5 kg, 8 mm thick
    lift deadlift: olympic, 135 lb, 225 lb, 315 lb
    tolerance: 2 lb
    """
  stdout = """
    SHOPPING LIST
      Buy nothing. Your plates load every planned weight.

    LOADING ORDERS
      deadlift on olympic: 12 plate moves, with unloading
        planned  loaded  moves  each side, inside first
         135 lb  135 lb      2  45 lb
         225 lb  225 lb      2  45 lb, 45 lb
         315 lb  315 lb      2  45 lb, 45 lb, 45 lb

    """
  expect run_text(text, "") == CommandResult { stdout }
}

test "so they are for weights that can't be exact" with scenarios {
  text = """
    bar olympic: 45 lb, sleeve 16 in
    own: 6 x 45 lb, 82 mm thick
    own: 2 x 10 lb, 22 mm thick
    own: 4 x 5 lb, 16 mm thick
    own: 4 x 2.5 lb, 12 mm thick
    own: 4 x 1.25 lb, 8 mm thick
    own: 2 x 1 lb, 7 mm thick
    own: 2 x 0.75 lb, 6 mm thick
    own: 4 x 25 kg, 45 mm thick
    own: 2 x 5 kg, 22 mm thick
    own: 4 x 2.5 kg, 16 mm thick
    own: 4 x 0.5 kg, 8 mm thick
    lift deadlift: olympic, 135.3 lb, 225.3 lb, 315.3 lb
    tolerance: 2 lb
    """
  stdout = """
    SHOPPING LIST
      Buy nothing. Your plates load every planned weight.

    LOADING ORDERS
      deadlift on olympic: 12 plate moves, with unloading
         planned  loaded  moves  each side, inside first
        135.3 lb  135 lb      2  45 lb
        225.3 lb  225 lb      2  45 lb, 45 lb
        315.3 lb  315 lb      2  45 lb, 45 lb, 45 lb

    """
  expect run_text(text, "") == CommandResult { stdout }
}

// The report for the gym above and these lines, if the searches stop after this much effort.
fn cut_short_at(search: Size, lines: [Str], row_count: Int = 4) -> CommandResult {
  given = plan_file.read("{gym}\n{lines.join("\n")}\n")
  found = findings.work_out(given, false, row_count, effort.Limit { search, fallback: 0 })
  CommandResult { stdout: report.text(found) }
}

const list_caveat =
  "  The search was cut short, so there may be a better list. --exact searches to the end.\n"

const cheaper_caveat =
  "  The search for cheaper purchases was cut short, so there may be better ones.\n"

test "a list that was cut short says so, and doesn't blame the budget" {
  ended = cut_short_at(0, [
    "sale: 5 lb, 0.5 in thick, 6 each",
    "lift a: olympic, 55 lb, 56 lb",
    "budget: 5",
  ])
  expect ended.stdout.contains(
    "Buy nothing. Your plates load 0 of 2 planned weights.\n{list_caveat}\n"
  )
  expect not ended.stdout.contains(cheaper_caveat)
  expect section(ended, "WHY YOUR OWN")[1] == "55 lb nearest: 45 lb or 135 lb left out"
  expect section(ended, "WHY YOUR OWN")[3] == "56 lb nearest: 45 lb or 135 lb can't be fixed"
}

test "with more effort, first the list loses its caveat and then the cheaper rows do" {
  lines = short_of_money.map(line => line[..]) + ["budget: 22.99"]
  var stages = List.filled_by(40, step => {
    text = cut_short_at(200 * step * step, lines).stdout
    has_list_caveat = text.contains("planned weights.\n{list_caveat}\nPURCHASES COMPARED")
    expect text.contains("  left out\n") == has_list_caveat
    expect text.contains("  over budget\n") != has_list_caveat
    (has_list_caveat, text.contains("nothing\n{cheaper_caveat}\nWHY YOUR OWN"))
  })

  stages.dedup()
  expect stages == [(true, true), (false, true), (false, false)]
  expect not cut_short_at(0, lines, row_count: 1).stdout.contains(cheaper_caveat)
}
