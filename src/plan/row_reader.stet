// Reads the plan's input a row at a time. Reading is a small part of a plan's work, so it does
// without the list's workers and fast parsers.
import ../common/days { Day }
import ../common/demand { Part }
import ../common/fields { parse_numbers }
import ../common/lots { Quantity }
import ../common/mistakes { BadLine, Problem, max_line_bytes }
import ../common/source { Lines, Source, margin, without_return }

pub data PartRow { part: Part, stock: Quantity, lot: Quantity, lead: Quantity }
pub data BillRow { assembly: Part, component: Part, quantity: Quantity }
pub data OrderRow { part: Part, quantity: Quantity, due: Day }

pub fn parse_part(line: [u8]) -> PartRow? {
  [part, stock, lot, lead] = try parse_numbers<4>(line)
  PartRow { part, stock, lot, lead }
}

pub fn parse_bill(line: [u8]) -> BillRow? {
  [assembly, component, quantity] = try parse_numbers<3>(line)
  BillRow { assembly, component, quantity }
}

pub fn parse_order(line: [u8]) -> OrderRow? {
  (numbers, date) = line.cut_last(',')
  [part, quantity] = try parse_numbers<2>(numbers)
  OrderRow { part, quantity, due: try days.parse(try date) }
}

pub type RowReader<Row> {
  source: Source,
  page_bytes: Size,
  parse: fn([u8]) -> Row?,
  lines: Lines = Lines {},
  at: Int = margin,    // where the next line starts
  line: Int = 1,       // the last that was read
  ahead: Row? = none,  // what that has, until it's passed
}

pub fn RowReader.new<Row>(
  take source: Source,
  page_bytes: Size,
  take parse: fn([u8]) -> Row?,
) -> RowReader<Row> {
  RowReader { source, page_bytes, parse }
}

// Returns the next row without passing it, or none at the end of the file. Nothing is read before
// it's needed, so mistakes are found in order, and a pipe's writer isn't waited for too soon.
pub fn RowReader.peek<Row: Plain>(edit self) -> Row? {
  while @ahead is none {
    if @at < @lines.end {
      @read_line()
    } else if @lines.stopped_by is some(problem) {
      fail BadLine { input: @source.input, line: @line + 1, problem }
    } else if @source.is_finished {
      return none
    } else {
      @source.read(@page_bytes, edit @lines)
      @at = margin
    }
  }

  @ahead
}

pub fn RowReader.next<Row: Plain>(edit self) -> Row? {
  _ = @peek()
  @ahead.take()
}

// Throws away the rest of the file.
pub fn RowReader.discard(edit self) { @source.discard() }

// A mistake in the last row that was returned.
pub fn RowReader.mistake(self, problem: Problem) -> BadLine {
  BadLine { input: @source.input, line: @line, problem }
}

fn RowReader.read_line<Row: Plain>(edit self) {
  size = @lines.bytes[@at..@lines.end].find_or_end('\n')
  text = without_return(@lines.bytes[@at..@at + size])
  (@at, @line) = (@at + size + 1, @line + 1)
  if text.size > max_line_bytes { fail @mistake(:too_long) }
  if not text.is_empty() { @ahead = (@parse)(text) else fail @mistake(:bad_fields) }
}
