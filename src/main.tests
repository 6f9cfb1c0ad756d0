// These tests run the real main on a simulated machine.
import server/scenarios { CommandResult, run_command, start_command }
import ./samples { pho }

fn with_tool(scene: fn()) {
  scenarios.run(main, autostart: false, files: [("pho.txt", pho())], scene)
}

fn stopped(exit_code: u8, message: Str) -> CommandResult {
  CommandResult { exit_code, stderr: "broth: {message}\n" }
}

test "one boiling test is enough" with scenarios {
  mothers_test =
    "test water: 4 l\ntime to boil: 17 min\nthen boiled for: 15 min\nwater left: 3.55 l"
  with_tool(() => {
    expect not run_command("pho.txt").stdout.contains("One boiling test")
    expect run_command("-", input: pho().replace(mothers_test, "")).stdout
      .contains("One boiling test")
  })
}

test "notes that can't be read end with 2" with scenarios {
  with_tool(() => {
    expect run_command("x") == stopped(2, `"x": no such file or folder`)
    expect run_command("-", input: "") == stopped(2, "the notes have no [my pot]")
    expect run_command("-", input: pho() + "[rates]\nheadroom: 16 cm")
      == stopped(2, "line 11: the headroom leaves no room in this pot")
  })
}

test "notes that Mother couldn't have cooked are refused" with scenarios {
  with_tool(() => {
    expect run_command("-", input: pho().replace("10 l water", "22 l water")) == stopped(
      1,
      "the notes don't work in Mother's own pot: at 0:55 the pot would overflow, "
        + "with 953 ml more than the 24.1 l it can take",
    )
  })
}

test "damaged notes get an answer or a message" (position: u16, new_byte: u8?) {
  var input = pho().into_bytes()
  index = Int(position) % input.size
  if new_byte is some(byte) { input[index] = byte } else { input.truncate(index) }
  said = answer(input.utf8_lossy()) catch failure { failure.message }
  expect not said.is_empty()
}

test "a reader that goes away ends the tool with 141" with scenarios {
  with_tool(() => {
    process = start_command("pho.txt")
    process.close_output()
    expect process.wait_for_exit(1m) == 141
  })
}
