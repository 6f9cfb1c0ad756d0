// Reads and writes quantities as a cook does. Inside the program, each is a whole number of a small
// unit: microliters, milligrams, millimeters, seconds, degrees Celsius or parts per thousand.
import unicode

pub type Dimension = volume | mass | length | time | temperature | share

// The printed units of each dimension have to be listed from the largest down.
table Unit   | symbol: Str | dimension: Dimension | size: F64   | is_printed: Bool {
  liter      | "l"         | :volume              | 1_000_000.0 | true
  milliliter | "ml"        | :volume              | 1_000.0     | true
  quart      | "qt"        | :volume              | 946_353.0   | false
  cup        | "cup"       | :volume              | 236_588.0   | false
  cups       | "cups"      | :volume              | 236_588.0   | false
  tablespoon | "tbsp"      | :volume              | 14_787.0    | false
  teaspoon   | "tsp"       | :volume              | 4_929.0     | false
  kilogram   | "kg"        | :mass                | 1_000_000.0 | true
  gram       | "g"         | :mass                | 1_000.0     | true
  pound      | "lb"        | :mass                | 453_592.0   | false
  ounce      | "oz"        | :mass                | 28_350.0    | false
  centimeter | "cm"        | :length              | 10.0        | true
  millimeter | "mm"        | :length              | 1.0         | false
  inch       | "in"        | :length              | 25.4        | false
  minute     | "min"       | :time                | 60.0        | true
  second     | "s"         | :time                | 1.0         | true
  hour       | "h"         | :time                | 3_600.0     | false
  celsius    | "C"         | :temperature         | 1.0         | true
  degrees    | "°C"        | :temperature         | 1.0         | false
  percent    | "%"         | :share               | 10.0        | true
}

const number_bytes = ascii_set("0123456789.")

// Reads text such as "2.5 l" or "40%".
pub fn read(text: Str, dimension: Dimension) -> Int? {
  (try read_unrounded(text, dimension)).round().to_int()
}

pub fn read_unrounded(text: Str, dimension: Dimension) -> F64? {
  number_end = text.skip(0, number_bytes)
  number = try text[..number_end].to_float()
  symbol = unicode.trim(text[number_end..])
  unit = try Unit.all.first_where(each => each.symbol.equals_no_case_ascii(symbol))
  if unit.dimension != dimension { return none }
  number * unit.size
}

// Writes an amount in the largest metric unit that it fills.
pub fn show(amount: Int, dimension: Dimension) -> Text {
  printed = Unit.all.filter(each => each.is_printed and each.dimension == dimension)
  unit = printed.first_where(each => each.size <= F64(amount)) else printed[printed.size - 1]
  number = (F64(amount) / unit.size).to_fixed(6).without_trailing_zeros()
  if unit is :percent { "{number}%" } else { "{number} {unit.symbol}" }
}

// Writes a simulated amount to three figures, since the rest would be false precision.
pub fn show_roughly(amount: Int, dimension: Dimension) -> Text {
  var step = 1
  while amount / step >= 1_000 { step *= 10 }
  show((amount + step / 2) / step * step, dimension)
}

// Writes millimeters as a ruler shows them, such as "9.0 cm".
pub fn show_depth(millimeters: Int) -> Text { "{millimeters / 10}.{millimeters % 10} cm" }

// Reads a time from 0:00 to 99:59 as minutes.
pub fn read_clock(text: Str) -> Size? {
  if text.cut(':').0.size > 2 { none } else { read_long_clock(text) }
}

// A plan's clock can run past 99:59, if its pot is slower than Mother's.
pub fn read_long_clock(text: Str) -> Size? {
  (hours, some(minutes)) = text.cut(':') else return none
  past_hour = try minutes.parse_digits(10)
  if minutes.size != 2 or past_hour >= 60 { return none }
  Size.of((try Size.of(try hours.parse_digits(10))) * 60 + past_hour)
}

pub fn show_clock(minute: Int) -> Text { "{minute / 60}:{(minute % 60).zero_pad(2)}" }
