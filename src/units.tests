test "reads metric and US units" {
  expect read("2.5 l", :volume) == 2_500_000
  expect read("250mL", :volume) == 250_000
  expect read("2 tbsp", :volume) == 29_574
  expect read("0.5 lb", :mass) == 226_796
  expect read("10 in", :length) == 254
  expect read("1.5 h", :time) == 5_400
  expect read("18 °C", :temperature) == 18
  expect read("27.5%", :share) == 275
}

// A US gallon is 231 cubic inches, and a pound is 0.45359237 kg.
const gallon = 231.0 * 25.4 * 25.4 * 25.4
const pound = 453_592.37

const true_sizes: List<(Text, Dimension, F64)> = [
  ("l", :volume, 1_000_000.0),
  ("ml", :volume, 1_000.0),
  ("qt", :volume, gallon / 4.0),
  ("cup", :volume, gallon / 16.0),
  ("cups", :volume, gallon / 16.0),
  ("tbsp", :volume, gallon / 256.0),
  ("tsp", :volume, gallon / 768.0),
  ("kg", :mass, 1_000_000.0),
  ("g", :mass, 1_000.0),
  ("lb", :mass, pound),
  ("oz", :mass, pound / 16.0),
  ("cm", :length, 10.0),
  ("mm", :length, 1.0),
  ("in", :length, 25.4),
  ("h", :time, 3_600.0),
  ("min", :time, 60.0),
  ("s", :time, 1.0),
  ("C", :temperature, 1.0),
  ("°C", :temperature, 1.0),
  ("%", :share, 10.0),
]

test "every unit has its true size" {
  expect Unit.all.all(unit => true_sizes.any(((symbol, _, _)) => symbol == unit.symbol))
  for (symbol, dimension, exact) in true_sizes {
    // A measure is a whole number of microliters or milligrams.
    size = if dimension is :volume | :mass { exact.round() } else { exact }
    expect read("1000 {symbol}", dimension) == (1_000.0 * size).round().to_int()
  }
}

test "refuses what isn't a volume" {
  text =
    each("", "l", "2", "2 kg", "-2 l", "1,5 l", "1.2.3 l", "1e3 l", "9999999999999999 l", "½ l")
  expect read(text, :volume) is none
}

test "writes the largest unit that's filled" {
  expect show(1_250_000, :volume) == "1.25 l"
  expect show(999_000, :volume) == "999 ml"
  expect show(400, :mass) == "0.4 g"
  expect show(0, :share) == "0%"
  expect show_roughly(2_496_317, :volume) == "2.5 l"
}

test "what's written reads back exactly" (amount: u32, dimension: Dimension) {
  expect read(show(amount, dimension), dimension) == Int(amount)
}

test "every time reads back" {
  for minute in 0..6_000 { expect read_clock(show_clock(minute)) == minute }
}

test "refuses what isn't a time" {
  expect read_clock(each("", "5", ":30", "1:5", "1:60", "-1:00", "100:00", "1:00:00")) is none
}
