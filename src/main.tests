// Runs the real main on a simulated machine, and tests its options, its exit codes and bad input.
// The tests of what a report says are in reports/.
import server/scenarios { CommandResult, run_command, write_file }
import ./reports/common { run_plan }

// Gives the plan in a file.
pub fn run_text(text: Str, flags: Str) -> CommandResult {
  var ended = CommandResult {}
  scenarios.run(main, autostart: false, () => {
    write_file("plan", "{text}\n")
    ended = run_command("{flags} plan")
  })

  ended
}

// Gives the plan on standard input.
pub fn run_piped(text: Str, flags: Str) -> CommandResult {
  var ended = CommandResult {}
  scenarios.run(main, autostart: false, () => { ended = run_command("- {flags}", input: text) })
  ended
}

test "a search that finishes gives the same report as --exact" with scenarios {
  text = """
    bar b: 45 lb, sleeve 16 in
    own: 2 x 45 lb, 36 mm thick
    sale: 5 lb, 16 mm thick, 7 each
    sale: 2.5 lb, 12 mm thick, 6 each
    lift squat: b, 135 lb, 145 lb
    """
  stdout = """
    SHOPPING LIST
      buy           price   cost  needed for
      2 x 5 lb  7.00 each  14.00  145 lb
      total                14.00
      With these you can load every planned weight.

    PURCHASES COMPARED
                    cost   loads  buy
      recommended  14.00  2 of 2  2 x 5 lb
      today         0.00  1 of 2  nothing

    WHY YOUR OWN PLATES FALL SHORT
      too few plates: the bar and all of them come to only 135 lb
        145 lb  nearest: 135 lb  fixed by the list

    LOADING ORDERS
      squat on b: 8 plate moves, with unloading
        planned  loaded  moves  each side, inside first
         135 lb  135 lb      2  45 lb
         145 lb  145 lb      2  45 lb, 5 lb

    """
  expect run_text(text, each("", "--exact")) == CommandResult { stdout }
}

test "--exact goes with the other options" with scenarios {
  text = """
    bar b: 45 lb, sleeve 16 in
    own: 1 x 10 lb, 22 mm thick
    own: 2 x 5 lb, 16 mm thick
    sale: 10 lb, 22 mm thick, 13 each
    lift press: b, 65 lb
    """
  stdout = """
    SHOPPING LIST
      buy             price   cost  needed for
      1 x 10 lb  13.00 each  13.00  65 lb
      total                  13.00
      With these you can load every planned weight.

    PURCHASES COMPARED
                    cost   loads  buy
      recommended  13.00  1 of 1  1 x 10 lb
      today         0.00  0 of 1  nothing

    WHY YOUR OWN PLATES FALL SHORT
      too few plates of these sizes: it takes another 1 x 10 lb
        65 lb  nearest: 55 lb  fixed by the list

    LOADING ORDERS
      press on b: 4 plate moves, with unloading
        planned  loaded  moves  each side, inside first
          65 lb   65 lb      2  10 lb

    """
  expect run_text(text, each("--mirrored", "--exact --mirrored", "--mirrored --compare 1 --exact"))
    == CommandResult { stdout }
}

test "a plan on standard input may have comments and blank lines" with scenarios {
  text = """
    # A top set, and then a back-off set.
    bar olympic: 45 lb, sleeve 16 in

    own: 2 x 45 lb, 36 mm thick  # secondhand
    own: 2 x 10 lb, 22 mm thick
    lift row: olympic, 155 lb, 65 lb

    """
  stdout = """
    SHOPPING LIST
      Buy nothing. Your plates load every planned weight.

    LOADING ORDERS
      row on olympic: 8 plate moves, with unloading
        planned  loaded  moves  each side, inside first
         155 lb  155 lb      4  10 lb, 45 lb
          65 lb   65 lb      2  10 lb

    """
  expect run_piped(text, "") == CommandResult { stdout }
}

test "--compare 2 shows the list and one cheaper purchase, above today's" with scenarios {
  text = """
    bar olympic: 45 lb, sleeve 16 in
    sale: 10 lb, 22 mm thick, 20 a pair
    lift press: olympic, 65 lb, 85 lb, 105 lb, 125 lb
    """
  stdout = """
    SHOPPING LIST
      buy               price   cost  needed for
      8 x 10 lb  20.00 a pair  80.00  125 lb
      total                    80.00
      With these you can load every planned weight.

    PURCHASES COMPARED
                    cost   loads  buy
      recommended  80.00  4 of 4  8 x 10 lb
      cheaper      60.00  3 of 4  6 x 10 lb
      today         0.00  0 of 4  nothing

    WHY YOUR OWN PLATES FALL SHORT
      too few plates: the bar and all of them come to only 45 lb
        65 lb   nearest: 45 lb  fixed by the list
        85 lb   nearest: 45 lb  fixed by the list
        105 lb  nearest: 45 lb  fixed by the list
        125 lb  nearest: 45 lb  fixed by the list

    LOADING ORDERS
      press on olympic: 16 plate moves, with unloading
        planned  loaded  moves  each side, inside first
          65 lb   65 lb      2  10 lb
          85 lb   85 lb      2  10 lb, 10 lb
         105 lb  105 lb      2  10 lb, 10 lb, 10 lb
         125 lb  125 lb      2  10 lb, 10 lb, 10 lb, 10 lb

    """
  expect run_text(text, "--compare 2") == CommandResult { stdout }
}

test "the exit code is 1 if a weight is left out, and a repeated weight counts once"
    with scenarios {
  ended = run_plan(["lift row: olympic, 135 lb, 140 lb, 135 lb"])
  expect ended.exit_code == 1
  expect ended.stdout.contains("Buy nothing. Your plates load 1 of 2 planned weights.\n")
  expect ended.stdout.contains("140 lb       -      -  can't be loaded\n")
}

test "bad input exits with 2, and says where" with scenarios {
  scenarios.run(main, autostart: false, () => {
    expect run_command("-", input: "\nbudget: lots") == CommandResult {
      exit_code: 2,
      stderr: "plates: -:2: expected an amount of money (0 to 1000000.00), but found \"lots\"\n",
    }

    expect run_command("-", input: "").stderr.starts_with("plates: -: the plan has no lifts")
    expect run_command("gone")
      == CommandResult { exit_code: 2, stderr: "plates: gone: no such file or folder\n" }
    write_file("binary", [u8(0xff)])
    expect run_command("binary")
      == CommandResult { exit_code: 2, stderr: "plates: binary: this isn't UTF-8 text\n" }
    expect run_command("").exit_code == 2
    expect run_command("--help").stdout.contains("--mirrored")
  })
}

test "a lift on a bar that the plan doesn't have is bad input, with its line" with scenarios {
  text = """
    bar olympic: 45 lb, sleeve 16 in
    own: 2 x 45 lb, 36 mm thick
    lift squat: safety, 135 lb
    """
  expect run_text(text, "") == CommandResult {
    exit_code: 2,
    stderr: "plates: plan:3: no bar above this line is named \"safety\"\n",
  }
}

test "a superset's lifts need equally many sets" with scenarios {
  text = """
    bar olympic: 45 lb, sleeve 16 in
    bar ez: 20 lb, sleeve 7 in
    lift bench: olympic, 95 lb, 135 lb
    lift curl: ez, 70 lb
    superset: bench, curl
    """
  expect run_text(text, "") == CommandResult {
    exit_code: 2,
    stderr: "plates: plan:5: a superset's lifts have to have the same number of sets\n",
  }
}

test "a bad rate or a second tax line is bad input, with its line" with scenarios {
  olympic = "bar olympic: 45 lb, sleeve 16 in"
  squat = "lift squat: olympic, 45 lb"
  expect run_text("{olympic}\n{squat}\ntax: 0.0825", "") == CommandResult {
    exit_code: 2,
    stderr: "plates: plan:3: expected a rate in % (0 to 100, up to 3 decimals), but found \"0.0825\"\n",
  }

  expect run_text("{olympic}\ntax: 6%\n{squat}\ntax: {each("2.25%", "6%")}", "")
    == CommandResult { exit_code: 2, stderr: "plates: plan:4: the tax is given twice\n" }
}

test "a plan can't send commands to his terminal, in a report or in a complaint" with scenarios {
  name = "a\u{1b}[8m"
  ended = run_plan(
    each(
      ["lift a: {name}, 45 lb"],
      ["bar {name}: 5 lb, sleeve 1 in", "lift {name}: {name}, 6 lb", "lift b: olympic, 45 lb"],
    )
  )
  printed_text = ended.stdout + ended.stderr
  expect printed_text.contains("[8m") and not printed_text.contains("\u{1b}")
}

test "the names in a round's reason and headings can't send commands to his terminal"
    with scenarios {
  name = "a\u{1b}[8m"
  ended = run_plan([
    "bar {name}: 5 lb, sleeve 1 in, a pair",
    "lift {name}: {name}, 6 lb",
    "lift b: olympic, 45 lb",
    "superset: b, {name}",
  ])
  expect ended.stdout.count("[8m") == 5 and not ended.stdout.contains("\u{1b}")
}
