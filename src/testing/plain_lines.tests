// How the plain sweep and the plain plan read their input.
import ../common/mistakes { BadLine, Input, Problem }
import ./test_inputs { Files }

pub data Line { input: Input, number: Int, text: Text, has_break: Bool }

pub fn lines_of(input: Input, text: Str) -> List<Line> {
  var lines = List<Line>()
  pieces = text.split('\n').list()
  for index, line in pieces {
    (bare, has_break) = (line.trim_suffix("\r"), index + 1 < pieces.size)
    if line.is_empty() or (has_break and bare.is_empty()) { continue }
    lines.push(Line { input, number: index + 2, text: bare, has_break })
  }

  lines
}

pub fn Line.mistake(self, problem: Problem) -> BadLine {
  BadLine { input: @input, line: @number, problem }
}

pub fn Line.fields(self, count: Int) -> List<Text> {
  if @text.size > 1024 { fail @mistake(:too_long) }
  if not @has_break { fail @mistake(:no_line_break) }
  if @text.count(",") + 1 != count { fail @mistake(:bad_fields) }
  @text.split(',').map(field => "{field}")
}

pub fn Line.whole(self, field: Str) -> Int {
  field.parse_digits(10) else fail @mistake(:bad_fields)
}

pub fn Line.numbers(self) -> List<Int> {
  @fields(@input.header.count(",") + 1).map(field => @whole(field))
}

// After a component that's ahead of its assembly, the rest of the bill is searched for more.
pub fn mistakes_after(first: BadLine, files: Files) -> List<BadLine> {
  var found = List<BadLine>()
  if first.problem is not :component_ahead(_, _) { return found }
  for row in lines_of(:bill, files.bill).filter(row => row.number > first.line) {
    numbers = row.numbers() catch bad { return found + [bad] }
    if numbers[1] <= numbers[0] {
      found.push(row.mistake(:component_ahead(numbers[1], numbers[0])))
    }
  }

  found
}

// The assembly and the component of each row whose quantity isn't 0.
pub fn rows_above_zero(files: Files) -> List<(Int, Int)> {
  rows = lines_of(:bill, files.bill).map(line => line.numbers())
  rows.filter(row => row[2] > 0).map(row => (row[0], row[1]))
}
