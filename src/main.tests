// These tests run the real main on a simulated machine.
import server/scenarios { CommandResult, run_command, start_command }
import ./model
import ./samples { pho }

fn with_tool(scene: fn()) {
  scenarios.run(main, autostart: false, files: [("pho.txt", pho())], scene)
}

fn stopped(exit_code: u8, message: Str) -> CommandResult {
  CommandResult { exit_code, stderr: "broth: {message}\n" }
}

const three_liters: [u8] = embed "../test/pho-3l.out"

test "prints the plan for the batch that's asked for" with scenarios {
  with_tool(() => {
    expect run_command("pho.txt --batch 3l") == CommandResult { stdout: three_liters.utf8_lossy() }
    expect run_command("pho.txt").stdout.ends_with("7.17 l    2.15 l\n")
    expect run_command("pho.txt --batch {each("0l", "3", "3kg", "10001l")}").exit_code == 2
  })
}

test "a refusal prints no plan, and says why and what would work" with scenarios {
  with_tool(() => {
    expect run_command("pho.txt -b 6l") == stopped(
      1,
      "a batch of 6 l is refused: at 1:02 the pot would overflow, with 35.2 ml more than the "
        + "6.33 l it can take. A batch of 5.4 l would work.",
    )
    expect run_command("pho.txt -b 10l") == stopped(
      1,
      "a batch of 10 l is refused: at 0:00 the bones would be uncovered, with 1.96 l too little "
        + "broth. A batch of 5.4 l would work.",
    )
    expect run_command("pho.txt -b 1l") == stopped(
      1,
      "a batch of 1 l is refused: keeping the bones covered and the pot wet would leave 1.85 l. "
        + "A batch of 1.85 l would work.",
    )
  })
}

test "a pan that's shallower than a bone has no batch" with scenarios {
  with_tool(() => {
    refused = run_command("-", input: pho().replace("height: 16 cm", "height: 4.5 cm"))
    expect refused.exit_code == 1 and refused.stdout == ""
    expect refused.stderr.ends_with("No batch was found that works in this pot.\n")
  })
}

test "a pot that would take months to warm is refused" {
  slow = pho().replace("time to boil: 7 min", "starting at: 99 C\ntime to boil: 24 h")
  said = answer(slow, none) catch failure { failure.message }
  expect said.contains("refused: at 100:00 the pot would still be warming up")
}

test "a gentler simmer takes fewer top-ups" {
  expect answer(pho() + "[rates]\nsimmer: 10%", none).count("top up")
    < answer(pho(), none).count("top up")
}

test "one boiling test is enough" with scenarios {
  mothers_test =
    "test water: 4 l\ntime to boil: 17 min\nthen boiled for: 15 min\nwater left: 3.55 l"
  with_tool(() => {
    expect not run_command("pho.txt").stdout.contains("One boiling test")
    expect run_command("-", input: pho().replace(mothers_test, "")).stdout
      .contains("One boiling test")
  })
}

test "notes that can't be read end with 2" with scenarios {
  with_tool(() => {
    expect run_command("x") == stopped(2, `"x": no such file or folder`)
    expect run_command("-", input: "") == stopped(2, "the notes have no [my pot]")
    expect run_command("-", input: pho() + "[rates]\nheadroom: 16 cm")
      == stopped(2, "line 11: the headroom leaves no room in this pot")
  })
}

test "notes that Mother couldn't have cooked are refused" with scenarios {
  with_tool(() => {
    expect run_command("-", input: pho().replace("10 l water", "22 l water")) == stopped(
      1,
      "the notes don't work in Mother's own pot: at 0:55 the pot would overflow, "
        + "with 953 ml more than the 24.1 l it can take",
    )
  })
}

test "damaged notes get an answer or a message" (position: u16, new_byte: u8?) {
  var input = pho().into_bytes()
  index = Int(position) % input.size
  if new_byte is some(byte) { input[index] = byte } else { input.truncate(index) }
  said = answer(input.utf8_lossy(), none) catch failure { failure.message }
  expect not said.is_empty()
}

test "a reader that goes away ends the tool with 141" with scenarios {
  with_tool(() => {
    process = start_command("pho.txt")
    process.close_output()
    expect process.wait_for_exit(1m) == 141
  })
}

type Diameter = Int where 16 <= it <= 28
type Height = Int where 12 <= it <= 40
type SteamWatts = Int where 300 <= it <= 2_500
type SurfaceLoss = Int where 12 <= it <= 50
type Deciliters = Int where 15 <= it <= 60
type Wait = Int where 0 <= it <= 15
type Extras = List<(Wait, Extra)> where it.size <= 6

table Extra  | steps: Str {
  skim       | "skim 200 ml"
  salt       | "add 30 g salt"
  sauce      | "add 80 ml sauce"
  spice      | "add 12 g spice"
  cold_water | "add 1 l water"
  hot_water  | "add 500 ml boiling water"
  new_meat   | "remove meat,add 600 g meat"
  high       | "heat high"
  simmer     | "heat simmer"
  off        | "heat off"
  parboil    | "drain,add 9 l water"
}

fn recipe_with(extras: Extras) -> Text {
  var text = "0:00 add 3 kg bones\n0:00 add 10 l water\n0:00 add 1 kg meat\n0:00 heat high\n"
  text.add("0:55 heat simmer\n0:55 add 40 g salt\n0:55 add 10 g spice\n")
  var minute = 70
  for (wait, extra) in extras {
    minute += wait
    for step in extra.steps.split(',') { text.add("{units.show_clock(minute)} {step}\n") }
  }

  text + "2:45 strain\n2:45 add 100 ml sauce\n2:50 serve\n"
}

// The steps on the timed lines, without top-ups, amounts or readings.
fn bare_steps(text: Str) -> List<Text> {
  text.lines().filter(line => line.contains(":") and not line.contains("top up")).map(line => {
    line.words()
      .filter(word => not word[0].is_digit() and word is not "l" | "ml" | "g" | "kg" | "C")
      .join(" ")
  })
}

fn check_with_cook(
  diameter: Diameter,
  height: Height,
  steam_watts: SteamWatts,
  loss: SurfaceLoss,
  deciliters: Deciliters,
  extras: Extras,
) {
  her_pot = model.Pot {
    diameter_cm: 32.0,
    height_cm: 30.0,
    steam_watts: 1_000.0,
    loss_per_square_meter: 20.0,
  }

  my_pot = model.Pot {
    diameter_cm: F64(diameter),
    height_cm: F64(height),
    steam_watts: F64(steam_watts),
    loss_per_square_meter: F64(loss),
  }

  steps = recipe_with(extras)
  written = "[mother's pot]\n{model.describe(her_pot)}\n[my pot]\n{model.describe(my_pot)}\n"
    + "[ingredients]\nbones: bones\nmeat: meat\nspice: spice\nsalt: salt\nsauce: sauce\n"
    + "[recipe]\n{steps}"

  // Each of these pots has some batch that works, so after a refusal she takes the advice.
  var batch = Batch { volume: deciliters * 100_000 }
  printed = answer(written, batch) catch refusal {
    expect not refusal.message.contains("from Mother's")
    advised = refusal.message.cut_text("A batch of ").1 else panic("there's no advice")
    batch = Batch.read(advised.trim_suffix(" would work.")) else panic("the advice is a volume")
    answer(written, batch)
  }

  expect bare_steps(printed) == bare_steps(steps)

  // She steps by seconds and the program by minutes, which is allowed a millimeter and half a
  // percent.
  hers = model.follow(her_pot, steps)
  mine = model.follow(my_pot, printed)
  expect mine.least_cm_below_rim > 1.9 and mine.least_cm_over_bones > 0.9
  expect 0.945 < mine.liquid * 1_000_000.0 / F64(batch.volume) < 1.055
  dilution = mine.liquid / hers.liquid
  expect 0.945 < mine.salt / hers.salt / dilution < 1.055
  for at, flavor in hers.flavors {
    expect 0.945 * flavor <= mine.flavors[at] / dilution <= 1.055 * flavor
  }
}

test "a cook who follows the printed plan gets Mother's broth, safely" (
  diameter: Diameter,
  height: Height,
  steam_watts: SteamWatts,
  loss: SurfaceLoss,
  deciliters: Deciliters,
  extras: Extras,
) {
  check_with_cook(diameter, height, steam_watts, loss, deciliters, extras)
}

test "the amount of meat settles even when it changes the time that a weak burner takes" {
  check_with_cook(20, 39, 301, 20, 26, [
    (11, :salt),
    (12, :off),
    (1, :salt),
    (7, :cold_water),
    (7, :high),
    (1, :parboil),
  ])
}

test "the amounts settle even when a minute on the flame sets how warm the next hour is" {
  check_with_cook(24, 35, 764, 16, 50, [
    (13, :new_meat),
    (6, :parboil),
    (14, :sauce),
    (8, :high),
    (4, :off),
  ])
}

test "a quick pot still gives the bones their time, when Mother's steeped only as it warmed" {
  check_with_cook(16, 13, 821, 48, 45, [
    (14, :high),
    (14, :parboil),
    (3, :sauce),
    (1, :spice),
    (14, :parboil),
  ])
}

test "the amounts settle when a spice steeps off the flame" {
  check_with_cook(17, 22, 1_885, 38, 37, [(4, :off), (12, :off), (15, :off), (9, :spice)])
}

test "the amounts settle when the pot warms slowly on a low flame" {
  check_with_cook(26, 14, 558, 20, 30, [
    (6, :new_meat),
    (14, :parboil),
    (7, :new_meat),
    (13, :sauce),
  ])
}

test "a pot on a fierce burner cools as the cook finds that it does" {
  check_with_cook(18, 16, 2_480, 14, 16, [(0, :off), (9, :salt), (7, :skim)])
}

test "the amounts settle when room opens up in a lukewarm pot" {
  check_with_cook(17, 37, 692, 12, 57, [(8, :parboil), (2, :new_meat)])
}

test "a batch that barely covers the bones isn't refused for its taste" {
  check_with_cook(27, 24, 1_284, 32, 26, [(7, :hot_water)])
  check_with_cook(28, 36, 472, 14, 28, [
    (12, :salt),
    (11, :high),
    (15, :spice),
    (9, :parboil),
    (1, :salt),
    (12, :salt),
  ])
}
