// Writes the purchase list as CSV.
import ../common/fields { printed_line_room, put_field }
import ../common/output { Contents }
import ./ledger { Batch }

const usual_line_bytes = 32

pub simd fn lines(batch: Batch, contents: Contents) -> List<u8> {
  var text = List.filled(batch.rows * usual_line_bytes, u8(0)), size = 0
  for row in 0..batch.rows {
    if size + printed_line_room > text.size { text.grow_by(text.size / 2 + printed_line_room, 0) }
    edit line = text[size..size + printed_line_room]
    requirement = batch.requirement(row)
    var at = put_field(edit line, 0, requirement.part)
    at = put_field(edit line, at, requirement.needed)
    at = put_field(edit line, at, requirement.stock)
    if contents is :purchases {
      at = put_field(edit line, at, requirement.ordered)
    } else {
      made = requirement.ordered * Int(requirement.is_assembly)
      at = put_field(edit line, at, requirement.ordered - made)
      at = put_field(edit line, at, made)
    }

    line[at - 1] = '\n'
    size += at
  }

  text.truncate(size)
  text
}
