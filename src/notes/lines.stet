// The layout of a notes file: sections in brackets, comments after #, and "name: quantity" lines.
import unicode
import /src/units { Dimension }

pub data Mistake { line: Int?, message: Text }

pub data Line { number: Int, text: Text }

pub fn Line.mistake(self, message: Str) -> Mistake { Mistake { line: @number, message } }

// The values that a quantity may have, in the small units of its dimension.
pub data Range { dimension: Dimension, low: Size, high: Size }

pub fn Range.new(dimension: Dimension, low: Size, high: Size) -> Range {
  Range { dimension, low, high }
}

// Reads `text`, which is a part of this line.
pub fn Line.quantity(self, text: Str, range: Range) -> Size {
  if units.read(text, range.dimension) is some(value) and range.low <= value <= range.high {
    return value
  }

  low = units.show(range.low, range.dimension)
  high = units.show(range.high, range.dimension)
  fail @mistake("expected {low} to {high}, but found \"{text}\"")
}

pub table Heading | title: Str {
  mothers_pot     | "[mother's pot]"
  my_pot          | "[my pot]"
  rates           | "[rates]"
  ingredients     | "[ingredients]"
  recipe          | "[recipe]"
}

pub data Section { heading: Line, lines: List<Line> }

pub fn sections(text: Str) -> Map<Heading, Section> {
  var found = Map<Heading, Section>(), current: Heading? = none
  for index, written in text.trim_prefix("\u{feff}").lines() {
    line = Line { number: index + 1, text: unicode.words(written.cut('#').0).join(" ") }
    if line.text.is_empty() { continue }

    if line.text.starts_with("[") {
      heading = read_heading(line)
      if found.has(heading) { fail line.mistake("{heading.title} appears twice") }
      found[heading] = Section { heading: line, lines: [] }
      current = heading
    } else {
      heading = current else fail line.mistake("expected a heading, such as [my pot]")
      found[heading].lines.push(line)
    }
  }

  found
}

fn read_heading(line: Line) -> Heading {
  typed = unicode.name_key(line.text).replace("’", "'")
  Heading.all.first_where(heading => heading.title == typed) else {
    titles = Heading.all.map(heading => heading.title).join(", ")
    fail line.mistake("the headings are {titles}")
  }
}

fn Line.is_for(self, name: Str) -> Bool { @text.cut(':').0.trim().equals_no_case_ascii(name) }

// Reads the line with this name and takes it out, so that `finish` can report what's left over.
pub fn Section.optional(edit self, name: Str, range: Range) -> Size? {
  at = try @lines.find_where(each => each.is_for(name))
  line = @lines.remove(at)
  if @lines.first_where(each => each.is_for(name)) is some(again) {
    fail again.mistake("\"{name}\" is given twice")
  }

  value = line.text.cut(':').1 else fail line.mistake("expected a colon and a value")
  line.quantity(value.trim(), range)
}

pub fn Section.required(edit self, name: Str, range: Range) -> Size {
  @optional(name, range) else fail @heading.mistake("{@heading.text} needs a \"{name}:\" line")
}

pub fn Section.finish(self) {
  if @lines.first() is some(line) {
    fail line.mistake("{@heading.text} has no setting called \"{line.text.cut(':').0}\"")
  }
}
