// The sweep's place in an input file.
import ./columns { Table }
import ./mistakes { BadLine, Input, Problem }
import ./page { Page }
import ./source { Lines, Source }

pub type Cursor {
  pub page: Page,
  pub position: Size = 0,  // of the next row in the page, or in the bill the next group
  pub readonly is_over: Bool = false,
  first_line: Int = 2,  // of the page
  source: Source,
  page_bytes: Size,
  lines: Lines = Lines {},
  scratch: Table = Table.new(),
}

pub fn open(input: Input, path: Path, page_bytes: Size = 128 * 1024) -> Cursor {
  Cursor { page: Page { input }, source: source.open(input, path), page_bytes }
}

// Returns false at the end of the file. It passes each page that's used up to `leave`. A bad line
// fails once the rows before it have been used, so mistakes are found in the order of their lines.
pub inline fn Cursor.has_more<E>(edit self, leave: fn(edit Page) fails E) -> Bool {
  while @position == @page.size() {
    if @page.rows.stopped_by is some(problem) { fail @mistake(@page.rows.size, problem) }
    if @is_over { return false }
    leave(edit @page)
    @turn_page()
  }

  true
}

fn Cursor.turn_page(edit self) {
  @first_line += @page.rows.lines_before(@page.rows.size)
  @position = 0
  if @source.is_finished {
    (@page, @is_over) = (Page { input: @page.input }, true)
    return
  }

  @source.read(@page_bytes, edit @lines)
  @page.parse(@lines, edit @scratch)
}

// The assembly of the bill's next group.
pub inline fn Cursor.assembly(self) -> Int { @page.links.assemblies[@position] }

pub fn Cursor.mistake(self, row: Int, problem: Problem) -> BadLine {
  BadLine { input: @page.input, line: @first_line + @page.rows.lines_before(row), problem }
}
