// Writes the plan's lines as CSV.
import ../common/demand { Part }
import ../common/fields { date_bytes, max_line_bytes, put_date, put_field }
import ../common/output { Contents }
import ./netting { Step }
import ./spool { SpoolWriter }

// Adds a line for each of a part's steps that the plan is to have.
pub fn add_steps(
  edit text: SpoolWriter,
  part: Part,
  steps: [Step],
  is_assembly: Bool,
  contents: Contents,
) {
  var line = [u8(0); max_line_bytes + 2 * date_bytes]
  start = put_field(edit line, 0, part)
  for step in steps {
    bought = if is_assembly { 0 } else { step.ordered }
    if contents is :purchases and bought == 0 { continue }
    var at = put_date(edit line, start, step.due)
    at = put_field(edit line, at, step.needed)
    at = put_field(edit line, at, step.stock)
    at = put_field(edit line, at, bought)
    if contents is :every_need { at = put_field(edit line, at, step.ordered - bought) }
    at = if step.order_by is some(day) { put_date(edit line, at, day) } else { at + 1 }
    line[at - 1] = '\n'
    text.add(line[..at])
  }
}
