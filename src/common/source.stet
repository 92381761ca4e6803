// Reads a CSV file from front to back, a page of whole lines at a time.
import io
import tasks
import ./mistakes { BadLine, Input, Mode, Problem, max_line_bytes }

const byte_order_mark: [u8] = [0xef, 0xbb, 0xbf]

// The parsers load words and vectors that reach this far beyond the lines, on both sides.
pub const margin = 2112

// The lines are `bytes[margin..end]`, and each has its line break. One comes before the first too.
pub data Lines {
  bytes: List<u8> = [],
  end: Size = margin,
  stopped_by: Problem? = none,  // why the line after these can't be read to its end
}

pub type Source {
  pub readonly input: Input,
  pub readonly is_finished: Bool = false,
  mode: Mode,
  file: io.File,
  opened: io.Stat,         // the file as it was before anything was read
  reader: io.Reader,       // for the header, and for all of a stream
  offset: Int = 0,         // where a regular file is read next, and 0 until the header is read
  carried: List<u8> = [],  // what has been read and isn't in a page yet
}

pub data Sources { parts: Source, bill: Source, orders: Source }

// Reads nothing yet, since a pipe's writer may be waiting for another input to be opened or read.
pub fn open(input: Input, path: Path, mode: Mode = :list) -> Source {
  file = io.open(path)
  Source { input, mode, opened: file.stat(), reader: file.reader(), file }
}

// Whether a read may have to wait for another program.
pub fn Source.is_stream(self) -> Bool { @reader.size() is none }

// Whether it's a regular file that's all read in a moment.
pub fn Source.is_small(self) -> Bool { not @is_stream() and (@reader.size() else 0) <= 512 * 1024 }

// Replaces `lines` with about `page_bytes` of the next ones. There may be none even before the end.
pub fn Source.read(edit self, page_bytes: Size, edit lines: Lines) {
  if @offset == 0 { @read_header() }
  start = margin + @carried.size
  wanted = if @is_stream() { page_bytes } else { min(page_bytes, (@reader.size() else 0) + 1) }
  lines.bytes.grow_to(margin + max_line_bytes + wanted + margin + 1, 0)
  lines.bytes[margin - 1] = '\n'
  lines.bytes[margin..start].copy_from(@carried)
  end = start + @fill(edit lines.bytes[start..start + wanted])
  @carried.clear()

  lines.end = margin + (lines.bytes[margin..end].find_last('\n') else -1) + 1
  rest = lines.bytes[lines.end..end]
  if without_return(rest).size > max_line_bytes {
    lines.stopped_by = :too_long
  } else if @is_finished and not rest.is_empty() {
    lines.stopped_by = :no_line_break
  } else {
    lines.stopped_by = none
    @carried.extend(rest)
  }
}

// Throws away whatever a stream sends, until it ends or the task is canceled. Nothing more is
// wanted of this input, so it can't fail.
pub fn Source.discard(edit self) {
  while @is_stream() and not @is_finished and tasks.yield_now() {
    @is_finished = (@reader.fill(1) catch io.Error(_) { 0 }) == 0
    @reader.skip(@reader.buffered().size)
  }
}

// The header catches files that were named in the wrong order.
fn Source.read_header(edit self) {
  first = @reader.read_until('\n', max_line_bytes) catch io.Error { reason: :too_large, .. } {
    none
  }

  @check_unchanged()
  line = first else []
  header = without_return(line.strip_prefix(byte_order_mark) else line)
  if header != @input.header_in(@mode).bytes {
    fail BadLine { input: @input, line: 1, problem: :no_header }
  }

  has_break = @reader.position() > line.size
  if not has_break {
    fail BadLine { input: @input, line: 1, problem: :no_line_break }
  }

  @offset = @reader.position() + @reader.buffered().size
}

// Returns how many bytes were read. A stream gives what it has, since waiting for more could hold
// up a writer that's feeding another input too. A regular file goes straight into the page, without
// a copy.
fn Source.fill(edit self, edit into: [u8]) -> Int {
  if @is_stream() { _ = @reader.fill(1) }
  var count = min(@reader.buffered().size, into.size)
  into[..count].copy_from(@reader.buffered()[..count])
  @reader.skip(count)
  if @reader.size() is some(size) {
    more = min(into.size - count, size - @offset)
    if more > 0 and @file.read_at(@offset, edit into[count..count + more]) < more {
      fail @file.error(:changed)
    }

    @check_unchanged()
    @offset += more
    count += more
  }

  @is_finished = if @is_stream() { count == 0 } else { count < into.size }
  count
}

// A file that's still being written, or is written over, would give rows that don't belong
// together.
fn Source.check_unchanged(self) {
  if @is_stream() { return }
  now = @file.stat()
  if now.size != @opened.size or now.modified != @opened.modified { fail @file.error(:changed) }
}

pub fn without_return(line: [u8]) -> [u8] { line.strip_suffix("\r") else line }
