// Reads a CSV file from front to back, a page of whole lines at a time.
import io
import ./mistakes { BadLine, Input, max_line_bytes }

const byte_order_mark: [u8] = [0xef, 0xbb, 0xbf]

// The parsers load words and vectors that reach this far beyond the lines, on both sides.
pub const margin = 2112

// The lines are `bytes[margin..end]`, and each has its line break. One comes before the first too.
pub data Lines { bytes: List<u8> = [], end: Size = margin }

pub type Source {
  pub readonly input: Input,
  pub readonly is_finished: Bool = false,
  file: io.File,
  opened: io.Stat,         // the file as it was before anything was read
  reader: io.Reader,       // for the header, and for all of a stream
  offset: Int,             // where a regular file is read next
  carried: List<u8> = [],  // what has been read and isn't in a page yet
}

// Checks the header, which catches files that were named in the wrong order.
pub fn open(input: Input, path: Path) -> Source {
  file = io.open(path)
  opened = file.stat()
  var reader = file.reader()
  _ = reader.fill(max_line_bytes)
  (line, rest) = reader.buffered().cut('\n')
  header = without_return(line.strip_prefix(byte_order_mark) else line)
  if header != input.header.bytes { fail BadLine { input, line: 1, problem: :no_header } }

  reader.skip(line.size + Int(rest is not none))
  Source { input, file, opened, offset: reader.position() + reader.buffered().size, reader }
}

// Whether a read may have to wait for another program.
pub fn Source.is_stream(self) -> Bool { (@reader.size() else 0) < @offset }

// Whether it's a regular file that's all read in a moment.
pub fn Source.is_small(self) -> Bool { not @is_stream() and (@reader.size() else 0) <= 512 * 1024 }

// Replaces `lines` with about `page_bytes` of the next ones. There may be none even before the end.
pub fn Source.read(edit self, page_bytes: Size, edit lines: Lines) {
  start = margin + @carried.size
  wanted = if @is_stream() { page_bytes } else { min(page_bytes, (@reader.size() else 0) + 1) }
  lines.bytes.grow_to(margin + max_line_bytes + wanted + margin + 1, 0)
  lines.bytes[margin - 1] = '\n'
  lines.bytes[margin..start].copy_from(@carried)
  end = start + @fill(edit lines.bytes[start..start + wanted])
  @carried.clear()

  // A line that's too long already isn't carried on, so that the parser refuses it.
  whole = margin + (lines.bytes[margin..end].find_last('\n') else -1) + 1
  if whole < end and (@is_finished or end - whole > max_line_bytes + "\r".size) {
    lines.bytes[end] = '\n'
    lines.end = end + 1
  } else {
    @carried.extend(lines.bytes[whole..end])
    lines.end = whole
  }
}

// Returns how many bytes were read. A stream gives what it has, since waiting for more could hold
// up a writer that's feeding another input too. A regular file goes straight into the page, without
// a copy.
fn Source.fill(edit self, edit into: [u8]) -> Int {
  if @is_stream() { _ = @reader.fill(1) }
  var count = min(@reader.buffered().size, into.size)
  into[..count].copy_from(@reader.buffered()[..count])
  @reader.skip(count)
  if not @is_stream() and @reader.size() is some(size) {
    more = min(into.size - count, size - @offset)
    is_short = more > 0 and @file.read_at(@offset, edit into[count..count + more]) < more
    if is_short or @has_changed() { fail @file.error(:changed) }
    @offset += more
    count += more
  }

  @is_finished = if @is_stream() { count == 0 } else { count < into.size }
  count
}

// A file that's still being written, or is written over, would give rows that don't belong
// together.
fn Source.has_changed(self) -> Bool {
  now = @file.stat()
  now.size != @opened.size or now.modified != @opened.modified
}

pub fn without_return(line: [u8]) -> [u8] { line.strip_suffix("\r") else line }
