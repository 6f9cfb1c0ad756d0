// Reads back what the command printed.
import ./main { Batch }
import ./units

// A timed line. Its text has single spaces, since a check can widen a column.
pub data Row { minute: Size, text: Text }

pub fn rows_of(printed: Str) -> List<Row> {
  printed.lines().filter_map(line => {
    words = line.words().list()
    Row { minute: try units.read_clock(try words.first()), text: words.join(" ") }
  })
}

pub fn minutes_of(printed: Str, step: Str) -> List<Size> {
  rows_of(printed).filter(row => row.text.contains(step)).map(row => row.minute)
}

pub fn advised_batch(refusal: Str) -> Batch {
  advised = refusal.cut_text("A batch of ").1 else panic("there's no advice")
  Batch.read(advised.trim_suffix(" would work.")) else panic("the advice is a volume")
}
