import cli
import io
import printf
import ./effort
import ./findings
import ./plan_file
import ./report

// Finds the cheapest extra plates that make every weight in a training plan loadable.
data Options {
  plan: cli.FileOrDash,  // your bars, plates, lifts and price list, or - for standard input
  mirrored: Bool,        // insist on the same plates on both sides, not just the same weight
  compare: Rows = 4,     // how many purchases within the budget to compare
  exact: Bool,           // search to the end for the best purchases, however long that takes
}

type Rows = Int where it >= 1

Options is cli.Cli { plan as "PLAN" }

const some_weights_left: u8 = 1
const bad_input: u8 = 2
const output_lost: u8 = 3

fn complain(code: u8, message: Str) -> u8 {
  io.print_error("plates: {printf.replace_control_chars(message)}")
  code
}

fn main() -> u8 {
  claim every findings.work_out(_, _, _, _) returned found {
    verdict = if found.advice.is_complete() { 0 } else { some_weights_left }
    result == if io.write_stdout failed _ { output_lost } else { verdict }
  }

  // The findings are about the plan that he gave, with the sides that he asked for.
  claim before findings.work_out(given, is_mirrored, _, _) {
    (any plan_file.read(_) returned read { read == given })
      and any cli.read<Options>(_, _, _, _, _) returned options { options.mirrored == is_mirrored }
  }

  // With --exact, the searches within his budget are never cut short.
  claim every cli.read<Options>(_, _, _, _, _) returned options {
    every findings.work_out(_, _, _, _) returned found {
      if options.exact { not found.cut_short.list and not found.cut_short.cheaper }
    }
  }

  options = cli.read<Options>("plates") catch e { return cli.report(e) }
  source = options.plan.text()
  bytes = io.reader_or_stdin(options.plan.path()).read_all() catch e {
    return complain(bad_input, "{source}: {e.reason}")
  }

  text = bytes.utf8() else return complain(bad_input, "{source}: this isn't UTF-8 text")
  plan = plan_file.read(text) catch mistake {
    place = if mistake.line is some(line) { "{source}:{line}" } else { "{source}" }
    return complain(bad_input, "{place}: {mistake.message}")
  }

  limit: effort.Limit? = if options.exact { none } else { effort.usual_limit }
  found = findings.work_out(plan, options.mirrored, options.compare, limit)
  io.write_stdout(report.text(found)) catch e {
    return complain(output_lost, "output was lost: {e}")
  }

  if found.advice.is_complete() { 0 } else { some_weights_left }
}
