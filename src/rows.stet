// Reads a CSV file of whole numbers from front to back, a batch of rows at a time.
import io
import ./short_lines { Number }
import ./mistakes { BadLine, Input, Problem, max_line_bytes }

const batch_bytes = 64 * 1024
const byte_order_mark: [u8] = [0xef, 0xbb, 0xbf]

pub data Row<columns> { line: Int, numbers: [Number; columns] }

pub type Rows<columns> {
  input: Input,
  reader: io.Reader,
  lines_read: Int = 1,
  batch: List<Row<columns>> = [],
  position: Size = 0,  // of the next row in the batch
}

// Checks the header, which catches files that were named in the wrong order.
pub fn open<columns>(input: Input, take reader: io.Reader) -> Rows<columns> {
  _ = reader.fill(max_line_bytes)
  (line, rest) = reader.buffered().cut('\n')
  header = without_return(line.strip_prefix(byte_order_mark) else line)
  if header != input.header.bytes { fail BadLine { input, line: 1, problem: :no_header } }

  reader.skip(line.size + Int(rest is not none))
  Rows { input, reader }
}

// Returns the next row and stays on it, or returns none at the end of the file.
pub inline fn Rows.peek<columns>(edit self) -> Row<columns>? {
  if @position == @batch.size { @read_batch() }
  @batch.get(@position)
}

// Moves past the row that `peek` returned.
pub inline fn Rows.advance<columns>(edit self) {
  require @position < @batch.size

  @position += 1
}

pub inline fn Rows.next<columns>(edit self) -> Row<columns>? {
  row = try @peek()
  @advance()
  row
}

// The batch is left empty only at the end of the file. It stops short of a bad line, which fails
// once the rows before it have been used, so mistakes are found in the order of their lines.
fn Rows.read_batch<columns>(edit self) {
  @batch.clear()
  @position = 0
  while @batch.is_empty() and @reader.fill(batch_bytes) > 0 {
    text = whole_lines(@reader.buffered())
    parsed = parse_lines(text, @lines_read + 1, edit @batch)
    @lines_read += parsed.lines
    @reader.skip(parsed.bytes)
    if parsed.stopped_by is some(problem) and @batch.is_empty() {
      fail BadLine { input: @input, line: @lines_read + 1, problem }
    }
  }
}

// Leaves off a last line that may continue. Less than a batch is the end of the file, and a batch
// with no line break is kept whole, to be refused as too long.
fn whole_lines(text: [u8]) -> [u8] {
  if text.size < batch_bytes { return text }
  last_break = text.find_last('\n') else return text
  text[..last_break + 1]
}

// How much text was parsed, and what's wrong with the line after that if it wasn't all.
data Parsed { bytes: Size, lines: Size, stopped_by: Problem? = none }

simd fn parse_lines<columns>(text: [u8], first_line: Int, edit rows: List<Row<columns>>) -> Parsed {
  var at = 0, lines = 0
  while at < text.size {
    // The row is filled in place, since copying numbers that were just stored stalls the processor.
    rows.push(Row { line: first_line + lines, numbers: [0; columns] })
    if short_lines.parse(text, at, edit rows[rows.size - 1].numbers) is some(next) {
      at = next
      lines += 1
      continue
    }

    _ = rows.pop()
    size = text[at..].find_or_end('\n')
    line = without_return(text[at..at + size])
    if line.size > max_line_bytes { return Parsed { bytes: at, lines, stopped_by: :too_long } }
    if not line.is_empty() {
      numbers = parse_numbers<columns>(line)
        else return Parsed { bytes: at, lines, stopped_by: :not_numbers }
      rows.push(Row { line: first_line + lines, numbers })
    }

    at += size + 1
    lines += 1
  }

  Parsed { bytes: text.size, lines }
}

fn parse_numbers<columns>(line: [u8]) -> [Number; columns]? {
  var numbers: [Number; columns] = [0; columns], count = 0
  for field in line.split(',') {
    if count == columns { return none }
    numbers[count] = try field.parse_digits(10)
    count += 1
  }

  if count == columns { numbers } else { none }
}

fn without_return(line: [u8]) -> [u8] { line.strip_suffix("\r") else line }
