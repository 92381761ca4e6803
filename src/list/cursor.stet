// The sweep's place in an input file.
import ../common/mistakes { BadLine, Input, Problem }
import ./page { Page }
import ./workers { Worker }

pub type Cursor {
  pub page: Page,
  pub position: Size = 0,  // of the next row in the page, or in the bill the next group
  pub readonly is_over: Bool = false,
  first_line: Int = 2,  // of the page
}

pub fn Cursor.new(input: Input) -> Cursor { Cursor { page: Page { input } } }

// Returns false at the end of the file. It passes each page that's used up to `leave`. A bad line
// fails once the rows before it have been used, so mistakes are found in the order of their lines.
pub inline fn Cursor.has_more<E>(
  edit self,
  edit worker: Worker,
  leave: fn(take Page) fails E,
) -> Bool {
  while @position == @page.size() {
    if @page.rows.stopped_by is some(problem) { fail @mistake(@page.rows.size, problem) }
    if @is_over { return false }
    @first_line += @page.rows.lines_before(@page.rows.size)
    (@position, @is_over) = (0, @page.is_last)
    leave(replace(edit @page, Page { input: @page.input }))
    if not @is_over { @page = worker.next_page(@page.input) }
  }

  true
}

// The assembly of the bill's next group.
pub inline fn Cursor.assembly(self) -> Int { @page.links.assemblies[@position] }

// Whether this is in the bill, and all the demand that's waiting in it is for parts beyond `limit`.
pub spec fn Cursor.waits_beyond(self, limit: Int) -> Bool {
  @page.input is :bill
    and (not @is_over or @page.links.groups == 0)
    and @page.links.waits_beyond(@position, limit)
}

// The demand for `part` that's waiting in the groups of the bill that have been passed.
pub spec fn Cursor.waiting(self, part: Int) -> Int { @page.links.waiting(@position, part) }

// How much of `part` the bill's next group needs, when `order` of its assembly are made.
pub spec fn Cursor.needs(self, order: Int, part: Int) -> Int {
  @page.needs(@page.links.start_of(@position), @page.links.start_of(@position + 1), order, part)
}

// Whether one row of that group needs more than the largest number.
pub spec fn Cursor.needs_too_many(self, order: Int, part: Int) -> Bool {
  any row in @page.links.start_of(@position)..@page.links.start_of(@position + 1) {
    @page.component_at(row) == part and order * @page.quantity_at(row) > Int.max_value()
  }
}

// Whether some row of that group has a quantity above 0.
pub spec fn Cursor.has_row_above_zero(self) -> Bool {
  any row in @page.links.start_of(@position)..@page.links.start_of(@position + 1) {
    @page.quantity_at(row) > 0
  }
}

pub fn Cursor.mistake(self, row: Int, problem: Problem) -> BadLine {
  BadLine { input: @page.input, line: @first_line + @page.rows.lines_before(row), problem }
}
