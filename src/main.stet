// broth NOTES
import cli
import io
import ./notes/notes
import ./report
import ./simulation

// Adapts Mother's broth recipe to your pot, your burner and your batch size.
data Options {
  notes: cli.FileOrDash,  // the pots, the boiling test and the recipe
}

Options is cli.Cli { notes as "NOTES" }

table Trouble | exit_code: u8 {
  refused     | 1
  bad_input   | 2
  lost_output | 3
}

data Failure { trouble: Trouble, message: Text }

fn Failure.new(trouble: Trouble, message: Str) -> Failure { Failure { trouble, message } }

fn answer(text: Str) -> Text {
  given = notes.read(text) catch mistake {
    place = if mistake.line is some(number) { "line {number}: " } else { "" }
    fail Failure(:bad_input, "{place}{mistake.message}")
  }

  _ = simulation.cook(given.mothers, given.recipe) catch hazard {
    fail Failure(:refused, "the notes don't work in Mother's own pot: {report.hazard(hazard)}")
  }

  report.pots(given)
}

fn run(options: Options) {
  bytes = io.reader_or_stdin(options.notes.path()).read_all() catch e {
    fail Failure(:bad_input, "{e}")
  }

  output = answer(bytes.utf8() else fail Failure(:bad_input, "the notes aren't UTF-8 text"))
  io.with_stdout(add => add(output)) catch e {
    fail Failure(:lost_output, "the output is incomplete: {e}")
  }
}

fn main() -> u8 {
  options = cli.read<Options>("broth") catch e { return cli.report(e) }
  run(options) catch failure {
    io.print_error("broth: {failure.message}")
    return failure.trouble.exit_code
  }

  0
}
