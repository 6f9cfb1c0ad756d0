test "reads metric and US units" {
  expect read("2.5 l", :volume) == 2_500_000
  expect read("250mL", :volume) == 250_000
  expect read("2 tbsp", :volume) == 29_574
  expect read("0.5 lb", :mass) == 226_796
  expect read("10 in", :length) == 254
  expect read("1.5 h", :time) == 5_400
  expect read("18 °C", :temperature) == 18
  expect read("27.5%", :share) == 275
}

test "refuses what isn't a volume" {
  text =
    each("", "l", "2", "2 kg", "-2 l", "1,5 l", "1.2.3 l", "1e3 l", "9999999999999999 l", "½ l")
  expect read(text, :volume) is none
}

test "writes the largest unit that's filled" {
  expect show(1_250_000, :volume) == "1.25 l"
  expect show(999_000, :volume) == "999 ml"
  expect show(400, :mass) == "0.4 g"
  expect show(0, :share) == "0%"
  expect show_roughly(2_496_317, :volume) == "2.5 l"
}

test "what's written reads back exactly" (amount: u32, dimension: Dimension) {
  expect read(show(amount, dimension), dimension) == Int(amount)
}

test "every time reads back" {
  for minute in 0..6_000 { expect read_clock(show_clock(minute)) == minute }
}

test "refuses what isn't a time" {
  expect read_clock(each("", "5", ":30", "1:5", "1:60", "-1:00", "100:00", "1:00:00")) is none
}
