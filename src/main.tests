// These tests run the real main on a simulated machine.
import server/scenarios { CommandResult, run_command, write_file }

const gym = """
  bar olympic: 45 lb, sleeve 16 in
  own: 2 x 45 lb, 1.4 in thick
  own: 1 x 10 lb, 1 in thick
  own: 1 x 5 lb, 0.5 in thick
  """

// Runs the command on the gym above with these further lines, and returns how it ended.
fn run_plan(lines: [Str], flags: Str = "") -> CommandResult {
  var ended = CommandResult {}
  scenarios.run(main, autostart: false, () => {
    write_file("plan", "{gym}\n{lines.join("\n")}\n")
    ended = run_command("plan {flags}")
  })

  ended
}

test "buys the one plate that balances an odd one" with scenarios {
  lines: List<Str> = [
    "sale: 10 lb, 1 in thick, 9 each",
    "sale: 5 lb, 0.5 in thick, 6 each",
    "lift squat: olympic, 45 lb, 135 lb, 155 lb",
  ]

  expect run_plan(lines) == CommandResult {
    stdout: """
      SHOPPING LIST
        buy           price  cost  needed for
        1 x 5 lb  6.00 each  6.00  155 lb
        total                6.00
        With these you can load every planned weight.

      PURCHASES COMPARED
                     cost   loads  buy
        recommended  6.00  3 of 3  1 x 5 lb
        today        0.00  2 of 3  nothing

      WHY YOUR OWN PLATES FALL SHORT
        too few plates: the bar and all of them come to only 150 lb
          155 lb  nearest: 135 lb  fixed by the list

      LOADING ORDERS
        squat on olympic: 10 plate moves, with unloading
          planned  loaded  moves  each side, inside first
            45 lb   45 lb      0  empty bar
           135 lb  135 lb      2  45 lb
           155 lb  155 lb      3  left:  45 lb, 10 lb
                                  right: 45 lb, 5 lb, 5 lb

      """,
  }

  expect run_plan(lines, "--mirrored").stdout.contains("1 x 10 lb  9.00 each  9.00  155 lb\n")
}

test "says when half of a pair is spare" with scenarios {
  ended = run_plan(["sale: 5 lb, 0.5 in thick, 8 a pair", "lift row: olympic, 55 lb"])
  expect ended.stdout.contains(
    "2 x 5 lb  8.00 a pair  8.00  55 lb (sold in pairs, so one is spare)\n"
  )
}

test "plates of one weight are told apart by their thickness" with scenarios {
  ended = run_plan(["sale: 45 lb, 60 mm thick, 50 each", "lift row: olympic, 225 lb"])
  expect ended.stdout.contains("2 x 45 lb (60 mm)")
  expect ended.stdout.contains("45 lb (1.4 in), 45 lb (60 mm)\n")
}

test "a weight in the other unit is shown as inexact" with scenarios {
  ended = run_plan(["lift row: olympic, 61 kg", "tolerance: 0.25 kg"])
  expect ended.exit_code == 0
  expect ended.stdout.contains("Buy nothing. Your plates load every planned weight.\n")
  expect ended.stdout.contains("61 kg  ~61.235 kg      2  45 lb\n")
}

test "exits with 1 if a weight is left out, and counts a repeated weight once" with scenarios {
  ended = run_plan(["lift row: olympic, 135 lb, 140 lb, 135 lb"])
  expect ended.exit_code == 1
  expect ended.stdout.contains("Buy nothing. Your plates load 1 of 2 planned weights.\n")
  expect ended.stdout.contains("140 lb       -      -  can't be loaded\n")
}

// Returns the lines of one of the report's sections.
fn section(ended: CommandResult, heading: Str) -> List<Text> {
  found =
    ended.stdout.split_text("\n\n").first_where(part => part.starts_with(heading)) else return []
  found.lines()[1..].map(line => "{line.words().list().join(" ")}")
}

const short_of_money: List<Text> = [
  "sale: 10 lb, 1 in thick, 9 each",
  "sale: 5 lb, 0.5 in thick, 6 each",
  "sale: 2.5 lb, 0.5 in thick, 8 a pair",
  "lift press: olympic, 55 lb, 60 lb, 65 lb, 85 lb",
]

test "compares purchases above and below the budget" with scenarios {
  lines = short_of_money.map(line => line[..]) + ["budget: 22.99"]
  expect section(run_plan(lines), "PURCHASES") == [
    "cost loads buy",
    "over budget 29.00 4 of 4 1 x 10 lb, 2 x 5 lb, 2 x 2.5 lb",
    "recommended 14.00 3 of 4 1 x 5 lb, 2 x 2.5 lb",
    "cheaper 6.00 2 of 4 1 x 5 lb",
    "today 0.00 0 of 4 nothing",
  ]

  verdicts =
    section(run_plan(lines, "--compare 1"), "PURCHASES")[1..].map(row => "{row.cut(' ').0}")
  expect verdicts == ["over", "recommended", "today"]
}

test "a budget of 0 buys nothing, and shows what it would take" with scenarios {
  ended = run_plan(["sale: 5 lb, 0.5 in thick, 6 each", "lift a: olympic, 55 lb", "budget: 0"])
  expect ended.exit_code == 1
  expect section(ended, "PURCHASES")[1..]
    == ["over budget 6.00 1 of 1 1 x 5 lb", "recommended 0.00 0 of 1 nothing"]
  expect section(ended, "WHY YOUR OWN")[1] == "55 lb nearest: 45 lb or 135 lb over budget"
}

test "explains the gaps in his own plates, and those that the price list can't fill"
    with scenarios {
  ended = run_plan([
    "bar stub: 5 lb, sleeve 1 in",
    "sale: 5 lb, 0.5 in thick, 6 each, 1 in stock",
    "lift a: olympic, 40 lb, 50 lb, 60 lb, 55 lb, 85 lb",
    "lift b: stub, 95 lb",
  ])
  expect section(ended, "WHY YOUR OWN") == [
    "the empty bar already weighs 45 lb",
    "40 lb on olympic nearest: 45 lb can't be fixed",
    "every plate is a multiple of 5 lb, so the bar only goes up in steps of 10 lb",
    "50 lb on olympic nearest: 45 lb or 135 lb can't be fixed",
    "60 lb on olympic nearest: 45 lb or 135 lb can't be fixed",
    "too few plates of these sizes: it takes another 1 x 5 lb",
    "55 lb on olympic nearest: 45 lb or 135 lb fixed by the list",
    "too few plates of these sizes: it takes another 3 x 10 lb",
    "85 lb on olympic nearest: 45 lb or 135 lb can't be fixed",
    "the plates that add up to it overrun the 1 in sleeve",
    "95 lb on stub nearest: 5 lb can't be fixed",
  ]
  expect section(ended, "WHY THE WHOLE")[5..7]
    == ["too few plates of these sizes: it takes another 2 x 10 lb", "85 lb on olympic"]
}

test "bad input exits with 2, and says where" with scenarios {
  scenarios.run(main, autostart: false, () => {
    expect run_command("-", input: "\nbudget: lots") == CommandResult {
      exit_code: 2,
      stderr: "plates: -:2: expected an amount of money (0 to 1000000.00), but found \"lots\"\n",
    }

    expect run_command("gone")
      == CommandResult { exit_code: 2, stderr: "plates: gone: no such file or folder\n" }
    write_file("binary", [u8(0xff)])
    expect run_command("binary")
      == CommandResult { exit_code: 2, stderr: "plates: binary: this isn't UTF-8 text\n" }
    expect run_command("").exit_code == 2
    expect run_command("--help").stdout.contains("--mirrored")
  })
}
