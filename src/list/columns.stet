// Parses lines of whole numbers into columns.
import ../common/fields { Number, parse_numbers }
import ../common/mistakes { Problem, max_line_bytes }
import ../common/source { Lines, margin, without_return }
import ./buffers { fit }
import ./digits { lanes }
import ./even_lines { Layout }
import ./short_lines
import ./syntax { are_rows, has_field, has_same_rows, is_row, line_start, lines_are_even }
import ./uneven_lines { Ends, fields_are_in_place, value_is_field }

// An even stretch is tried only if this many lines are as long as its first.
const min_even_lines = 32

// Only the first `size` items of each column are rows. The rest is room to parse into.
pub type Table {
  pub readonly size: Size = 0,
  pub readonly columns: [List<Number>; 3] = [[], [], []],
  pub readonly stopped_by: Problem? = none,  // what's wrong with the line after the rows
  blanks: List<u32> = [],                    // for each blank line, the number of rows before it
}

pub fn Table.new() -> Table { Table {} }

// Returns how many lines come before a row. For `size`, that's all the lines that were parsed.
pub fn Table.lines_before(self, row: Int) -> Int {
  row + @blanks.partition_point(rows => rows <= row)
}

pub fn Table.swap_columns(edit self, edit other: Table) { swap(edit @columns, edit other.columns) }

// Replaces the rows with those of `lines`, as far as the first bad line.
pub fn Table.parse<width>(edit self, lines: Lines) {
  (@size, @stopped_by) = (0, none)
  @blanks.clear()
  var at: Int = margin, ends = Ends.new()
  while at < lines.end and @stopped_by is none {
    at = @add_even_lines<width>(lines, at)
      else @add_uneven_lines<width>(lines, at, edit ends)
      else @add_each_line<width>(lines, at)
  }

  @stopped_by = @stopped_by else lines.stopped_by
}

// Each of these three adds some of the lines from `at`, and returns the start of the next.
simd fn Table.add_even_lines<width>(edit self, lines: Lines, at: Int) -> Int? {
  claim has_same_rows(old @columns, @columns, old @size)
  claim if result is some(next) {
    are_rows(lines.bytes[at..], next - at, @columns, width, old @size, @size)
  } else {
    @size == old @size
  }

  var first: [Number; width] = [0; width]
  stride = (try short_lines.parse(lines.bytes, at, edit first)) - at
  groups = (lines.end - at) / (stride * lanes)
  if groups * lanes < min_even_lines { return none }
  text = lines.bytes[at..]
  for line in 1..=min_even_lines {
    if text[line * stride - 1] != '\n' { return none }
  }

  layout = try Layout.of<width>(text, stride)
  @make_room<width>(groups * lanes)
  count = layout.convert<width>(text, groups, edit @columns, @size)
  proof lines_are_even(text, stride, @columns, width, @size, count)
  @size += count
  if count > 0 { at + count * stride } else { none }
}

fn Table.add_uneven_lines<width>(edit self, lines: Lines, at: Int, edit ends: Ends) -> Int? {
  require lines.bytes[at - 1] == '\n'
  claim has_same_rows(old @columns, @columns, old @size)
  claim if result is some(next) {
    are_rows(lines.bytes[at..], next - at, @columns, width, old @size, @size)
  } else {
    @size == old @size
  }

  size = 1 + try lines.bytes[at..min(at + uneven_lines.max_bytes, lines.end)].find_last('\n')
  (count, is_long) = try ends.find<width>(lines.bytes[at..], size)

  // The rest of the page is likely to have lines as long as these.
  if @size + count + lanes > @columns[0].size {
    @make_room<width>(count * (lines.end - at) / size + lanes)
  }

  view = lines.bytes[at - uneven_lines.max_digits..]
  spec text = lines.bytes[at..]
  for column in 0..width {
    edit numbers = @columns[column][@size..@size + count.round_up(lanes)]
    ends.convert<width>(view, column, is_long, edit numbers)
    prove every line in 0..count {
      has_field(text, line_start(text, width, line), column, numbers[line], column < width - 1)
    } by {
      value_is_field(ends, view, text, count, width, is_long, line, column, numbers[line])
    }
  }

  spec digits = if is_long { uneven_lines.max_digits } else { 8 }
  prove every line in 0..count {
    is_row(
      text,
      line_start(text, width, line),
      line_start(text, width, line + 1),
      @columns,
      width,
      @size + line,
    )
  } by {
    fields_are_in_place(ends, text, count, width, digits, line, width)
  }

  proof fields_are_in_place(ends, text, count, width, digits, count, 0)
  @size += count
  at + size
}

simd fn Table.add_each_line<width>(edit self, lines: Lines, at: Int) -> Int {
  @make_room<width>(uneven_lines.max_bytes / 2)
  var next = at, numbers: [Number; width] = [0; width]
  while next < min(at + uneven_lines.max_bytes, lines.end) and @stopped_by is none {
    if short_lines.parse(lines.bytes, next, edit numbers) is some(after) {
      @add(numbers)
      next = after
    } else {
      next = @add_any_line<width>(lines, next)
    }
  }

  next
}

// This is the plain parser, which decides about any line that the fast ones leave.
fn Table.add_any_line<width>(edit self, lines: Lines, at: Int) -> Int {
  size = lines.bytes[at..lines.end].find_or_end('\n')
  line = without_return(lines.bytes[at..at + size])
  if line.size > max_line_bytes {
    @stopped_by = :too_long
  } else if line.is_empty() {
    @blanks.push(u32(@size))
  } else if parse_numbers<width>(line) is some(numbers) {
    @add(numbers)
  } else {
    @stopped_by = :bad_fields
  }

  at + size + 1
}

inline fn Table.make_room<width>(edit self, rows: Int) {
  for column in 0..width { fit(edit @columns[column], @size + rows, 0) }
}

inline fn Table.add<width>(edit self, numbers: [Number; width]) {
  for column in 0..width { @columns[column][@size] = numbers[column] }
  @size += 1
}
