// These tests run the real main on a simulated machine.
import server/scenarios { CommandResult, run_command, write_file }

const gym = """
  bar olympic: 45 lb, sleeve 16 in
  own: 2 x 45 lb, 1.4 in thick
  own: 1 x 10 lb, 1 in thick
  own: 1 x 5 lb, 0.5 in thick
  """

// Runs the command on the gym above with these further lines, and returns how it ended.
fn run_plan(lines: [Str], flags: Str = "") -> CommandResult {
  var ended = CommandResult {}
  scenarios.run(main, autostart: false, () => {
    write_file("plan", "{gym}\n{lines.join("\n")}\n")
    ended = run_command("plan {flags}")
  })

  ended
}

test "buys the one plate that balances an odd one" with scenarios {
  lines: List<Str> = [
    "sale: 10 lb, 1 in thick, 9 each",
    "sale: 5 lb, 0.5 in thick, 6 each",
    "lift squat: olympic, 45 lb, 135 lb, 155 lb",
  ]

  expect run_plan(lines) == CommandResult {
    stdout: """
      SHOPPING LIST
        buy           price  cost  needed for
        1 x 5 lb  6.00 each  6.00  155 lb
        total                6.00
        With these you can load every planned weight.

      LOADING ORDERS
        squat on olympic: 10 plate moves, with unloading
          planned  loaded  moves  each side, inside first
            45 lb   45 lb      0  empty bar
           135 lb  135 lb      2  45 lb
           155 lb  155 lb      3  left:  45 lb, 10 lb
                                  right: 45 lb, 5 lb, 5 lb

      """,
  }

  expect run_plan(lines, "--mirrored").stdout.contains("1 x 10 lb  9.00 each  9.00  155 lb\n")
}

test "says when half of a pair is spare" with scenarios {
  ended = run_plan(["sale: 5 lb, 0.5 in thick, 8 a pair", "lift row: olympic, 55 lb"])
  expect ended.stdout.contains(
    "2 x 5 lb  8.00 a pair  8.00  55 lb (sold in pairs, so one is spare)\n"
  )
}

test "plates of one weight are told apart by their thickness" with scenarios {
  ended = run_plan(["sale: 45 lb, 60 mm thick, 50 each", "lift row: olympic, 225 lb"])
  expect ended.stdout.contains("2 x 45 lb (60 mm)")
  expect ended.stdout.contains("45 lb (1.4 in), 45 lb (60 mm)\n")
}

test "a weight in the other unit is shown as inexact" with scenarios {
  ended = run_plan(["lift row: olympic, 61 kg", "tolerance: 0.25 kg"])
  expect ended.exit_code == 0
  expect ended.stdout.contains("Buy nothing. Your plates load every planned weight.\n")
  expect ended.stdout.contains("61 kg  ~61.235 kg      2  45 lb\n")
}

test "exits with 1 if a weight is left out, and counts a repeated weight once" with scenarios {
  ended = run_plan(["lift row: olympic, 135 lb, 140 lb, 135 lb"])
  expect ended.exit_code == 1
  expect ended.stdout.contains("Buy nothing. Your plates load 1 of 2 planned weights.\n")
  expect ended.stdout.contains("140 lb       -      -  can't be loaded\n")
}

test "bad input exits with 2, and says where" with scenarios {
  scenarios.run(main, autostart: false, () => {
    expect run_command("-", input: "\nbudget: lots") == CommandResult {
      exit_code: 2,
      stderr: "plates: -:2: expected an amount of money (0 to 1000000.00), but found \"lots\"\n",
    }

    expect run_command("gone")
      == CommandResult { exit_code: 2, stderr: "plates: gone: no such file or folder\n" }
    write_file("binary", [u8(0xff)])
    expect run_command("binary")
      == CommandResult { exit_code: 2, stderr: "plates: binary: this isn't UTF-8 text\n" }
    expect run_command("").exit_code == 2
    expect run_command("--help").stdout.contains("--mirrored")
  })
}
