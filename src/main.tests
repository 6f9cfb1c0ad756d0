// Runs the real main on a simulated machine. The tests here are of its options, files and streams.
// Those in command/ compare what it prints, and those in cook/ have a model of a cook follow it.
import server/scenarios { CommandResult, run_command, start_command }
import ./samples { pho }

with scenarios

const three_liters: [u8] = embed "../test/pho-3l.out"

// Runs the command with these notes on its standard input.
pub fn run_notes(written: Str, options: Str = "") -> CommandResult {
  var ran = CommandResult {}
  scenarios.run(main, autostart: false, () => { ran = run_command("- {options}", input: written) })
  ran
}

pub fn stopped(exit_code: u8, message: Str) -> CommandResult {
  CommandResult { exit_code, stderr: "broth: {message}\n" }
}

// The report for the example's pots, with these lines after their table.
pub fn after_pots(lines: Str) -> CommandResult {
  CommandResult { stdout: "{three_liters.utf8_lossy().cut_text("Time").0}{lines}\n" }
}

// The report of a run that has to have given a plan, from the first line that has this text.
pub fn report_from(ran: CommandResult, start: Str) -> Text {
  expect ran.stderr == "" and ran.exit_code == 0
  lines = ran.stdout.lines()
  first = lines.find_where(line => line.contains(start)) else panic("no line has that")
  lines[first..].join("\n")
}

// The message of a run that has to have been refused.
pub fn refusal_of(ran: CommandResult) -> Text {
  expect ran.stdout == "" and ran.exit_code == 1
  ran.stderr.trim_prefix("broth: ").trim_end()
}

fn with_example_file(scene: fn()) {
  scenarios.run(main, autostart: false, files: [("pho.txt", pho())], scene)
}

test "prints the plan for the batch that's asked for" {
  with_example_file(() => {
    expect run_command("pho.txt --batch 3l") == CommandResult { stdout: three_liters.utf8_lossy() }
    expect run_command("pho.txt").stdout.ends_with("7.17 l    2.15 l\n")
    expect run_command("pho.txt --batch {each("0l", "3", "3kg", "10001l")}").exit_code == 2
  })
}

test "a batch can be written with a no-break space" {
  expect Batch.read("3\u{a0}l") == Batch { volume: 3_000_000 }
}

test "notes that can't be read end with 2" {
  with_example_file(() => {
    expect run_command("x") == stopped(2, `"x": no such file or folder`)
    expect run_command("-", input: "") == stopped(2, "the notes have no [my pot]")
    expect run_command("-", input: pho() + "[rates]\nheadroom: 16 cm")
      == stopped(2, "line 11: the headroom leaves no room in this pot")
  })
}

test "a reader that goes away ends the tool with 141" {
  with_example_file(() => {
    process = start_command("pho.txt")
    process.close_output()
    expect process.wait_for_exit(1m) == 141
  })
}
