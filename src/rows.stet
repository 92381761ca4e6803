// Steps through the rows of a CSV file of whole numbers.
import ./columns { Table }
import ./mistakes { BadLine, Input }
import ./short_lines { Number }
import ./source { Lines, Source }

const usual_page_bytes = 64 * 1024

pub data Row<width> { line: Int, numbers: [Number; width] }

pub type Rows<width> {
  source: Source,
  page_bytes: Size,
  lines: Lines = Lines {},
  page: Table = Table.new(),
  first_line: Int = 2,  // of the page
  position: Size = 0,   // of the next row in the page
}

pub fn open<width>(input: Input, path: Path, page_bytes: Size = usual_page_bytes) -> Rows<width> {
  Rows { source: source.open(input, path), page_bytes }
}

// Returns the next row and stays on it, or returns none at the end of the file.
pub inline fn Rows.peek<width>(edit self) -> Row<width>? {
  if @position == @page.size and not @turn_page() { return none }
  var numbers: [Number; width] = [0; width]
  for column in 0..width { numbers[column] = @page.columns[column][@position] }
  Row { line: @first_line + @page.lines_before(@position), numbers }
}

// The first number of the row that `peek` returned, and of those that follow it in the page.
pub fn Rows.upcoming<width>(self) -> [Int] { @page.columns[0][@position..@page.size] }

// Moves past the row that `peek` returned.
pub inline fn Rows.advance<width>(edit self) { @position += 1 }

pub inline fn Rows.next<width>(edit self) -> Row<width>? {
  row = try @peek()
  @advance()
  row
}

// Returns false at the end of the file. A bad line fails once the rows before it have been used, so
// mistakes are found in the order of their lines.
fn Rows.turn_page<width>(edit self) -> Bool {
  while @position == @page.size {
    line = @first_line + @page.lines_before(@page.size)
    if @page.stopped_by is some(problem) { fail BadLine { input: @source.input, line, problem } }
    if @source.is_finished { return false }
    @source.read(@page_bytes, edit @lines)
    @page.parse<width>(@lines)
    (@first_line, @position) = (line, 0)
  }

  true
}
