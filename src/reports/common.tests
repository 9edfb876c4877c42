// What the examples in this folder share.
import server/scenarios { CommandResult }
import ../main { run_text }

pub const gym = """
  bar olympic: 45 lb, sleeve 16 in
  own: 2 x 45 lb, 1.4 in thick
  own: 1 x 10 lb, 1 in thick
  own: 1 x 5 lb, 0.5 in thick
  """

pub const short_of_money: List<Text> = [
  "sale: 10 lb, 1 in thick, 9 each",
  "sale: 5 lb, 0.5 in thick, 6 each",
  "sale: 2.5 lb, 0.5 in thick, 8 a pair",
  "lift press: olympic, 55 lb, 60 lb, 65 lb, 85 lb",
]

// Runs the command on the gym above with these further lines, and returns how it ended.
pub fn run_plan(lines: [Str], flags: Str = "") -> CommandResult {
  run_text("{gym}\n{lines.join("\n")}", flags)
}

// Returns the lines of one of the report's sections.
pub fn section(ended: CommandResult, heading: Str) -> List<Text> {
  found =
    ended.stdout.split_text("\n\n").first_where(part => part.starts_with(heading)) else return []
  found.lines()[1..].map(line => "{line.words().list().join(" ")}")
}
