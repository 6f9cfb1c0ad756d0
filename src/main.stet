// broth NOTES [--batch VOLUME] [--scale STEP] [--ruler] [--check TIME=DEPTH]...
import cli
import io
import ./batches
import ./correction { Check, Misreading }
import ./goal { Goal }
import ./notes/notes
import ./plan { Miss, Plan }
import ./recipe { Amount }
import ./report
import ./simulation
import ./stockpot { Hazard }
import ./units
import ./weighing { KitchenScale }

// Adapts Mother's broth recipe to your pot, your burner and your batch size.
data Options {
  notes: cli.FileOrDash,  // the pots, the boiling test and the recipe
  batch: Batch?,  // the broth to end up with, such as 3l (default: Mother's, scaled to your pot)
  scale: KitchenScale?,  // round each weight to the step that your scale counts in, such as 1g
  ruler: Bool,  // show the depth that a ruler would read after each step
  checks: List<Text>,  // correct the plan from a depth that you measured, such as 2:24=10.5cm
}

Options is cli.Cli {
  notes as "NOTES",
  batch as "-b --batch VOLUME",
  scale as "--scale STEP",
  checks as "--check TIME=DEPTH"
}

pub data Batch { volume: Amount }

pub Batch is Shown {
  fn text(self) -> Text { units.show(@volume, :volume) }
}

pub Batch is FromText {
  misfit = "must be a volume such as 3l or 2.5qt, above 0 and up to 10000 l"

  fn read(text: Str) -> Batch? {
    Batch { volume: try Amount.of(try units.read(text, :volume)) }
  }
}

pub table Trouble | exit_code: u8 {
  refused         | 1
  bad_input       | 2
  lost_output     | 3
}

pub data Failure { trouble: Trouble, message: Text }

fn Failure.new(trouble: Trouble, message: Str) -> Failure { Failure { trouble, message } }

// They're read here because the messages of `cli` leave out the value, which has the check's time.
fn read_checks(written: [Text]) -> List<Check> {
  var checks = List<Check>()
  for text in written {
    check = Check.read(text)
      else fail Failure(:bad_input, "expected a check such as 2:24=10.5cm, but found \"{text}\"")

    if checks.last() is some(previous) and check.minute <= previous.minute {
      fail check_failure(:bad_input, check, "is no later than the one before")
    }

    checks.push(check)
  }

  checks
}

fn check_failure(trouble: Trouble, check: Check, what: Str) -> Failure {
  Failure(trouble, "the check at {units.show_clock(check.minute)} {what}")
}

fn correct_or_refuse(earlier: Plan, check: Check) -> Plan {
  correction.correct(earlier, check) catch refusal {
    reason = match refusal {
      Misreading(mistake) => fail check_failure(:bad_input, check, report.misreading(mistake))
      Hazard(hazard) => report.hazard(hazard)
      Miss(miss) => report.miss_after_check(miss, earlier.goal)
    }

    fail check_failure(:refused, check, "leaves no plan: {reason}")
  }
}

pub fn answer(
  text: Str,
  asked: Batch?,
  has_ruler: Bool = false,
  checks: [Check] = [],
  kitchen_scale: KitchenScale? = none,
) -> Text {
  // The only answer is the report of a plan, and that plan is for these notes, batch and scale.
  claim if succeeds {
    any report.of_plan(_, _, _, _) returned written { result == written }
  }

  claim before report.of_plan(shown, adapted, _, _) {
    identical(shown, notes.read(text))
      and identical(adapted.goal.kitchen, shown.mine)
      and adapted.goal.kitchen.must_cover_meat
      and adapted.goal.original == shown.recipe
      and adapted.goal.mothers.is_of(shown.mothers, shown.recipe)
      and adapted.goal.kitchen_scale == kitchen_scale
      and if asked is some(wanted) { adapted.goal.batch == wanted.volume }
  }

  given = notes.read(text) catch mistake {
    place = if mistake.line is some(number) { "line {number}: " } else { "" }
    fail Failure(:bad_input, "{place}{mistake.message}")
  }

  mothers = simulation.cook(given.mothers, given.recipe) catch hazard {
    fail Failure(:refused, "the notes don't work in Mother's own pot: {report.hazard(hazard)}")
  }

  batch = asked?.volume else batches.usual_batch(mothers.served, given.mothers.pot, given.mine.pot)
  goal = Goal { original: given.recipe, mothers, kitchen: given.mine, batch, kitchen_scale }
  chosen = batches.choose(goal, is_asked_for: asked is not none) catch refusal {
    fail Failure(:refused, report.refusal(refusal, goal))
  }

  var latest = take chosen.plan
  for check in checks { latest = correct_or_refuse(latest, check) }
  report.of_plan(given, latest, chosen.choice, has_ruler or not checks.is_empty())
}

fn run(options: Options) {
  // The answer is printed as it is, and a refusal prints no part of a plan.
  claim if succeeds {
    any answer(_, asked, _, _, kitchen_scale) returned written {
      asked == options.batch and kitchen_scale == options.scale and io.printed() == written
    }
  }

  claim before io.with_stdout(_) { answer returned _ }

  checks = read_checks(options.checks)
  bytes = io.reader_or_stdin(options.notes.path()).read_all() catch e {
    fail Failure(:bad_input, "{e}")
  }

  text = bytes.utf8() else fail Failure(:bad_input, "the notes aren't UTF-8 text")
  output = answer(text, options.batch, options.ruler, checks, options.scale)
  io.with_stdout(add => add(output)) catch e {
    fail Failure(:lost_output, "the output is incomplete: {e}")
  }
}

fn main() -> u8 {
  options = cli.read<Options>("broth") catch e { return cli.report(e) }
  run(options) catch failure {
    io.print_error("broth: {failure.message}")
    return failure.trouble.exit_code
  }

  0
}
