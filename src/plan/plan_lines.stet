// Writes the plan's lines as CSV to the spool in which they wait, and reads them back.
import io
import ../common/demand { Part }
import ../common/fields { date_field_bytes, printed_line_room, put_date, put_field }
import ../common/output { Contents }
import ../common/seals { Damaged }
import ./netting { Step }
import ./spool { Spool, SpoolWriter }

// Adds a line for each of a part's steps that the plan is to have.
pub fn add_steps(
  edit text: SpoolWriter,
  part: Part,
  steps: [Step],
  is_assembly: Bool,
  contents: Contents,
) {
  var line = [u8(0); printed_line_room + 2 * date_field_bytes]
  start = put_field(edit line, 0, part)
  for step in steps {
    bought = if is_assembly { 0 } else { step.ordered }
    if contents is :purchases and bought == 0 { continue }
    var at = put_date(edit line, start, step.due)
    at = put_field(edit line, at, step.needed)
    at = put_field(edit line, at, step.stock)
    at = put_field(edit line, at, bought)
    if contents is :every_need { at = put_field(edit line, at, step.ordered - bought) }
    at = if step.order_by is some(day) { put_date(edit line, at, day) } else { at + 1 }
    line[at - 1] = '\n'
    text.add(line[..at])
  }
}

// Reads the spool `stretch_bytes` at a time, and passes on the whole lines that it has so far, each
// with its line break. No line is passed on until all of it has matched its seals, so damage never
// gives a wrong line or part of one. A spool that's cut short counts as damaged.
pub inline fn read_back(take lines: Spool, stretch_bytes: Int, visit: fn([u8]) fails io.Error) {
  var text = List<u8>()
  while lines.unread > 0 {
    count = min(lines.unread, stretch_bytes)
    lines.read(count, edit text) catch io.Error { reason: :changed, .. } { fail Damaged {} }

    end = 1 + (text.find_last('\n') else continue)
    visit(text[..end])
    text.remove_range(0, end)
  }

  if not text.is_empty() { panic("the plan's last line has no line break") }
}
