// Parses lines of whole numbers into columns.
import ./even_lines
import ./mistakes { Problem, max_line_bytes }
import ./short_lines { Number }
import ./source { Lines, margin, without_return }

// So many lines are parsed together, which keeps their text in the fastest cache.
const even_stretch = 256
const uneven_stretch = 64

// Only the first `size` items of each column are rows. The rest is room to parse into.
pub type Table {
  pub readonly size: Size = 0,
  pub readonly columns: [List<Int>; 3] = [[], [], []],
  pub readonly stopped_by: Problem? = none,  // what's wrong with the line after the rows
  blanks: List<u32> = [],                    // for each blank line, the number of rows before it
}

pub fn Table.new() -> Table { Table {} }

// Returns how many lines come before a row. For `size`, that's all the lines that were parsed.
pub fn Table.lines_before(self, row: Int) -> Int {
  row + @blanks.partition_point(rows => rows <= row)
}

pub fn Table.swap_columns(edit self, edit other: Table) { swap(edit @columns, edit other.columns) }

// Replaces the rows with those of `lines`, as far as the first bad line.
pub fn Table.parse<width>(edit self, lines: Lines) {
  (@size, @stopped_by) = (0, none)
  @blanks.clear()
  var at: Int = margin
  while at < lines.end and @stopped_by is none { at = @parse_stretch<width>(lines, at) }
}

// Adds some of the lines from `at`, and returns the start of the next.
simd fn Table.parse_stretch<width>(edit self, lines: Lines, at: Int) -> Int {
  for column in 0..width { @columns[column].grow_to(@size + even_stretch, 0) }
  if @add_even_lines<width>(lines, at) is some(next) { return next }

  var next = at, numbers: [Number; width] = [0; width]
  for _ in 0..uneven_stretch {
    if next == lines.end or @stopped_by is not none { break }
    if short_lines.parse(lines.bytes, next, edit numbers) is some(after) {
      @add(numbers)
      next = after
    } else {
      next = @add_any_line<width>(lines, next)
    }
  }

  next
}

inline fn Table.add_even_lines<width>(edit self, lines: Lines, at: Int) -> Int? {
  var first: [Number; width] = [0; width]
  stride = (try short_lines.parse(lines.bytes, at, edit first)) - at
  count = even_lines.count(lines.bytes, at, stride, min(at + even_stretch * stride, lines.end))
  if count == 0 { return none }

  var ends = short_lines.non_digits(lines.bytes[at..at + 64]), start = 0
  for column in 0..width {
    end = ends.trailing_zeros()
    edit numbers = @columns[column][@size..@size + count]
    even_lines.convert(lines.bytes, at + end, end - start, stride, edit numbers)
    ends &= ends -% 1
    start = end + 1
  }

  @size += count
  at + count * stride
}

// This is the plain parser, which decides about any line that the fast ones leave.
fn Table.add_any_line<width>(edit self, lines: Lines, at: Int) -> Int {
  size = lines.bytes[at..lines.end].find_or_end('\n')
  line = without_return(lines.bytes[at..at + size])
  if line.size > max_line_bytes {
    @stopped_by = :too_long
  } else if line.is_empty() {
    @blanks.push(u32(@size))
  } else if parse_numbers<width>(line) is some(numbers) {
    @add(numbers)
  } else {
    @stopped_by = :not_numbers
  }

  at + size + 1
}

inline fn Table.add<width>(edit self, numbers: [Number; width]) {
  for column in 0..width { @columns[column][@size] = numbers[column] }
  @size += 1
}

fn parse_numbers<width>(line: [u8]) -> [Number; width]? {
  var numbers: [Number; width] = [0; width], count = 0
  for field in line.split(',') {
    if count == width { return none }
    numbers[count] = try field.parse_digits(10)
    count += 1
  }

  if count == width { numbers } else { none }
}
