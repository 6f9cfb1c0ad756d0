import /src/samples { small_pot }
import ./lines { Mistake }

const size_only = "[my pot]\ndiameter: 20 cm\nheight: 20 cm\n"

const tested =
  size_only + "test water: 2 l\ntime to boil: 8 min\nthen boiled for: 10 min\nwater left: 1.68 l\n"

fn section(text: Str) -> Section { lines.sections(text).values()[0] }

fn mistake_in(text: Str) -> Text {
  _ = read_pot(section(text), Rates {}, none) catch e { return "{e.line else 0}: {e.message}" }
  "no mistake"
}

test "reads a pot and its test" {
  expect read_pot(section(tested), Rates {}, none) == small_pot()
}

test "an untested pot borrows a test, however the file was typed" {
  text = "\u{feff}# Hers\r\n [Mother’s  Pot]\r\n\r\nHeight : 20cm # inside\r\n\tdiameter:200 mm"
  expect read_pot(section(text), Rates {}, small_pot().test) == small_pot()
}

test "rates that aren't given keep their usual values" {
  expect read_rates(section("[rates]\nsimmer: 40%\nheadroom: 0 cm"))
    == Rates { simmer_per_mille: 400, headroom_mm: 0 }
  expect read_rates(section("[rates]\nsimer: 40%")) fails Mistake { line: some(2), .. }
}

test "each mistake names its line" {
  expect mistake_in("height: 2 cm") == "1: expected a heading, such as [my pot]"
  expect mistake_in("[pan]")
    == "1: the headings are [mother's pot], [my pot], [rates], [ingredients], [recipe]"
  expect mistake_in(tested + "[my pot]") == "8: [my pot] appears twice"
  expect mistake_in(size_only) == `1: [my pot] needs a "test water:" line`
  expect mistake_in(tested + "height: 9 cm") == `8: "height" is given twice`
  expect mistake_in(tested + "lid: on") == `8: [my pot] has no setting called "lid"`
  expect mistake_in(tested + "starting at") == "8: expected a colon and a value"
  expect mistake_in(tested.replace("20 cm", "20")) == `2: expected 1 cm to 200 cm, but found "20"`
}

test "a test that can't have happened is refused" {
  expect mistake_in(tested.replace("1.68", "2")) == `7: expected 1 ml to 1.999 l, but found "2 l"`
  expect mistake_in(tested + "starting at: 100 C") == `8: expected 0 C to 99 C, but found "100 C"`
  expect mistake_in(tested.replace("2 l", "7 l"))
    == "1: this pot holds 6.28 l, which is less than its test water"
}
