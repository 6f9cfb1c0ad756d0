// These tests run the real main on a simulated machine.
import server/scenarios { CommandResult, run_command, start_command }
import ./samples { pho }

fn with_tool(scene: fn()) {
  scenarios.run(main, autostart: false, files: [("pho.txt", pho())], scene)
}

fn stopped(exit_code: u8, message: Str) -> CommandResult {
  CommandResult { exit_code, stderr: "broth: {message}\n" }
}

const three_liters: [u8] = embed "../test/pho-3l.out"

test "prints the plan for the batch that's asked for" with scenarios {
  with_tool(() => {
    expect run_command("pho.txt --batch 3l") == CommandResult { stdout: three_liters.utf8_lossy() }
    expect run_command("pho.txt").stdout.ends_with("7.17 l    2.15 l\n")
    expect run_command("pho.txt --batch {each("0l", "3", "3kg", "10001l")}").exit_code == 2
  })
}

test "a refusal prints no plan, and says why and what would work" with scenarios {
  with_tool(() => {
    expect run_command("pho.txt -b 6l") == stopped(
      1,
      "a batch of 6 l is refused: at 1:02 the pot would overflow, with 35.2 ml more than the "
        + "6.33 l it can take. A batch of 5.4 l would work.",
    )
    expect run_command("pho.txt -b 10l") == stopped(
      1,
      "a batch of 10 l is refused: at 0:00 the bones would be uncovered, with 1.96 l too little "
        + "broth. A batch of 5.4 l would work.",
    )
    expect run_command("pho.txt -b 1l") == stopped(
      1,
      "a batch of 1 l is refused: keeping the bones covered and the pot wet would leave 2.16 l. "
        + "A batch of 1.85 l would work.",
    )
  })
}

test "a pan that's shallower than a bone has no batch" with scenarios {
  with_tool(() => {
    refused = run_command("-", input: pho().replace("height: 16 cm", "height: 4.5 cm"))
    expect refused.exit_code == 1 and refused.stdout == ""
    expect refused.stderr.ends_with("No batch was found that works in this pot.\n")
  })
}

test "a gentler simmer takes fewer top-ups" {
  expect answer(pho() + "[rates]\nsimmer: 10%", none).count("top up")
    < answer(pho(), none).count("top up")
}

test "one boiling test is enough" with scenarios {
  mothers_test =
    "test water: 4 l\ntime to boil: 17 min\nthen boiled for: 15 min\nwater left: 3.55 l"
  with_tool(() => {
    expect not run_command("pho.txt").stdout.contains("One boiling test")
    expect run_command("-", input: pho().replace(mothers_test, "")).stdout
      .contains("One boiling test")
  })
}

test "notes that can't be read end with 2" with scenarios {
  with_tool(() => {
    expect run_command("x") == stopped(2, `"x": no such file or folder`)
    expect run_command("-", input: "") == stopped(2, "the notes have no [my pot]")
    expect run_command("-", input: pho() + "[rates]\nheadroom: 16 cm")
      == stopped(2, "line 11: the headroom leaves no room in this pot")
  })
}

test "notes that Mother couldn't have cooked are refused" with scenarios {
  with_tool(() => {
    expect run_command("-", input: pho().replace("10 l water", "22 l water")) == stopped(
      1,
      "the notes don't work in Mother's own pot: at 0:55 the pot would overflow, "
        + "with 953 ml more than the 24.1 l it can take",
    )
  })
}

test "damaged notes get an answer or a message" (position: u16, new_byte: u8?) {
  var input = pho().into_bytes()
  index = Int(position) % input.size
  if new_byte is some(byte) { input[index] = byte } else { input.truncate(index) }
  said = answer(input.utf8_lossy(), none) catch failure { failure.message }
  expect not said.is_empty()
}

test "a reader that goes away ends the tool with 141" with scenarios {
  with_tool(() => {
    process = start_command("pho.txt")
    process.close_output()
    expect process.wait_for_exit(1m) == 141
  })
}
