// Which batch the command plans, and which it advises after a refusal.
import server/scenarios { CommandResult }
import /src/batches { usual_batch }
import /src/cook/trials { Trial }
import /src/main { Batch, answer, run_notes, stopped }
import /src/notes/notes
import /src/printout { advised_batch }
import /src/samples { hen, pho }
import /src/simulation
import /src/weighing { KitchenScale }

with scenarios

test "a refusal prints no plan, and says why and what would work" {
  expect run_notes(pho(), "-b 6l") == stopped(
    1,
    "a batch of 6 l is refused: at 0:37 the meat would be uncovered, with 469 ml too little "
      + "broth. A batch of 4.9 l would work.",
  )
  expect run_notes(pho(), "-b 7l") == stopped(
    1,
    "a batch of 7 l is refused: at 0:38 the pot would overflow, with 791 ml more than the "
      + "6.33 l it can take. A batch of 4.9 l would work.",
  )
  expect run_notes(pho(), "-b 10l") == stopped(
    1,
    "a batch of 10 l is refused: at 0:00 the bones would be uncovered, with 1.96 l too little "
      + "broth. A batch of 4.9 l would work.",
  )
  expect run_notes(pho(), "-b 1l") == stopped(
    1,
    "a batch of 1 l is refused: keeping the bones covered and the pot wet would leave 1.85 l. "
      + "A batch of 1.85 l would work.",
  )
}

test "a pan that's shallower than a bone has no batch" {
  refused = run_notes(pho().replace("height: 16 cm", "height: 4.5 cm"))
  expect refused.exit_code == 1 and refused.stdout == ""
  expect refused.stderr.ends_with("No batch was found that works in this pot.\n")
}

test "with no --batch, a usual batch that has no plan gives way to the nearest that has" {
  larger = """
    Pot        Holds  Boils away  Simmers away
    Mother's  24.1 l     1.8 l/h      450 ml/h
    Yours     7.24 l     2.6 l/h      650 ml/h
    The usual batch of 2.15 l has no plan, so this one is for 2.4 l.

    Time  Step                                 Broth   Temp
    0:00  add 1.3 kg beef bones                 0 ml   20 C
    0:00  add 2 l water                          2 l   20 C
    0:00  heat high                              2 l   20 C
    0:16  + top up with 200 ml boiling water  1.95 l  100 C
    0:17  heat off                            1.91 l  100 C
    0:17  drain                                 0 ml   20 C
    0:27  add 3.3 l water                      3.3 l   20 C
    0:27  add 420 g brisket                    3.3 l   20 C
    0:27  heat high                            3.3 l   20 C
    0:47  skim 94 ml                          3.03 l  100 C
    0:47  heat simmer                         3.03 l  100 C
    0:47  add 165 g charred onion             3.03 l   97 C
    0:47  add 50 g charred ginger             3.03 l   96 C
    0:47  add 15 g salt                       3.03 l   96 C
    0:47  add 20 g rock sugar                 3.05 l   96 C
    1:17  skim 43 ml                          2.71 l  100 C
    1:27  + top up with 500 ml boiling water   3.1 l  100 C
    2:17  remove brisket                      2.56 l  100 C
    2:22  + top up with 500 ml boiling water  3.01 l  100 C
    3:22  + top up with 450 ml boiling water  2.81 l  100 C
    4:12  + top up with 440 ml boiling water  2.71 l  100 C
    4:47  add 5 g star anise                  2.33 l  100 C
    4:47  add 7 g cinnamon                    2.33 l  100 C
    4:47  add 1 g cloves                      2.33 l  100 C
    5:02  + top up with 440 ml boiling water  2.61 l  100 C
    5:47  strain                              2.12 l  100 C
    5:47  skim 72 ml                          2.05 l  100 C
    5:47  add 40 ml nước mắm                  2.09 l   99 C
    5:52  + top up with 360 ml boiling water   2.4 l  100 C
    5:52  serve                                2.4 l  100 C

    Ingredient      Mother's     Yours  Strength
    beef bones          4 kg    1.3 kg       98%
    brisket           1.2 kg     420 g       99%
    charred onion      500 g     165 g       99%
    charred ginger     150 g      50 g      100%
    star anise          15 g       5 g      100%
    cinnamon            20 g       7 g      105%
    cloves               3 g       1 g      100%
    rock sugar          60 g      20 g      100%
    salt                45 g      15 g      100%
    nước mắm          120 ml     40 ml      100%

    Saltiness       10.6 g/l  10.6 g/l      100%
    Makes             7.17 l     2.4 l
    """
  expect run_notes(pho(), "--scale 1g") == CommandResult { stdout: "{larger}\n" }
}

test "with no --batch, a scale that suits no batch gets the usual one's refusal" {
  expect run_notes(pho(), "--scale 10g") == stopped(
    1,
    "a batch of 2.15 l is refused: the saltiness would be more than 5% from Mother's, once "
      + "the weights are rounded for your scale. No batch was found that works in this pot with a"
      + " 10 g scale.",
  )
}

test "a check is of the batch that took the usual one's place" {
  note = "ml/h\nThe usual batch of 1.65 l has no plan, so this one is for 1.95 l.\n\n"
  unstrained = hen("8 l", "6:00 serve")
  check = each("", "--check 5:20=6.3cm")
  asked = run_notes(unstrained, "--batch 1.95l {check}").stdout
  expect run_notes(unstrained, "{check}")
    == CommandResult { stdout: asked.replace("ml/h\n\n", note) }
}

// She asks for the usual batch by name, and takes any advice. With no --batch, she should get the
// same in one go.
test "a cook who names no batch is refused only if none is found" (
  drawn: Trial,
  kitchen_scale: KitchenScale?,
) {
  written = drawn.notes()
  given = notes.read(written)
  hers = simulation.cook(given.mothers, given.recipe) catch _ { return }
  usual = Batch { volume: usual_batch(hers.served, given.mothers.pot, given.mine.pot) }
  expected = answer(written, usual, kitchen_scale: kitchen_scale) catch refusal {
    if refusal.message.contains("No batch") {
      refusal.message
    } else {
      advised = advised_batch(refusal.message)
      note = "The usual batch of {usual} has no plan, so this one is for {advised}."
      answer(written, advised, kitchen_scale: kitchen_scale).replace("\n\nTime", "\n{note}\n\nTime")
    }
  }

  said = answer(written, none, kitchen_scale: kitchen_scale) catch refusal { refusal.message }
  expect said == expected
}
