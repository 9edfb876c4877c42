// Examples of what a report says when a search was cut short.
import server/scenarios { CommandResult }
import ../effort
import ../findings
import ../plan_file
import ../report
import ./common { gym, section, short_of_money }

// The report for the common gym and these lines, if the searches stop after this much effort.
fn cut_short_at(search: Size, lines: [Str], row_count: Int = 4) -> CommandResult {
  given = plan_file.read("{gym}\n{lines.join("\n")}\n")
  found = findings.work_out(given, false, row_count, effort.Limit { search, fallback: 0 })
  CommandResult { stdout: report.text(found) }
}

const list_caveat =
  "  The search was cut short, so there may be a better list. --exact searches to the end.\n"

const cheaper_caveat =
  "  The search for cheaper purchases was cut short, so there may be better ones.\n"

test "a list that was cut short says so, and doesn't blame the budget" {
  ended = cut_short_at(0, [
    "sale: 5 lb, 0.5 in thick, 6 each",
    "lift a: olympic, 55 lb, 56 lb",
    "budget: 5",
  ])
  expect ended.stdout.contains(
    "Buy nothing. Your plates load 0 of 2 planned weights.\n{list_caveat}\n"
  )
  expect not ended.stdout.contains(cheaper_caveat)
  expect section(ended, "WHY YOUR OWN")[1] == "55 lb nearest: 45 lb or 135 lb left out"
  expect section(ended, "WHY YOUR OWN")[3] == "56 lb nearest: 45 lb or 135 lb can't be fixed"
}

test "with more effort, first the list loses its caveat and then the cheaper rows do" {
  lines = short_of_money.map(line => line[..]) + ["budget: 22.99"]
  var stages = List.filled_by(40, step => {
    text = cut_short_at(200 * step * step, lines).stdout
    has_list_caveat = text.contains("planned weights.\n{list_caveat}\nPURCHASES COMPARED")
    expect text.contains("  left out\n") == has_list_caveat
    expect text.contains("  over budget\n") != has_list_caveat
    (has_list_caveat, text.contains("nothing\n{cheaper_caveat}\nWHY YOUR OWN"))
  })

  stages.dedup()
  expect stages == [(true, true), (false, true), (false, false)]
  expect not cut_short_at(0, lines, row_count: 1).stdout.contains(cheaper_caveat)
}
