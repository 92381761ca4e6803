// What can be wrong with the input, and how to tell the user.
import ./days

// A longer line of input is refused unread, so that a file with no line breaks can't fill the
// memory.
pub const max_line_bytes = 1024

// What a run makes: the purchase list, or the dated plan.
pub type Mode = list | plan

pub table Input | header: Str                   | plan_header: Str {
  parts         | "part,stock,lot"              | "part,stock,lot,lead"
  bill          | "assembly,component,quantity" | "assembly,component,quantity"
  orders        | "part,quantity"               | "part,quantity,due"
}

pub fn Input.header_in(self, mode: Mode) -> Str {
  match mode {
    :list => @header
    :plan => @plan_header
  }
}

// A mistake in one line of an input file.
pub data BadLine { input: Input, line: Int, problem: Problem }

pub type Problem =
  | no_header
  | bad_fields  // too few or too many, or one that isn't a valid number or date
  | too_long
  | no_line_break
  | empty_lot
  | part_out_of_order(part: Int, previous: Int)
  | misplaced_assembly(assembly: Int)
  | component_ahead(component: Int, assembly: Int)

pub fn BadLine.message(self, mode: Mode) -> Text {
  header = @input.header_in(mode)
  match @problem {
    :no_header => "expected the header {header}"
    :bad_fields if mode is :plan and @input is :orders =>
      "expected {header} as whole numbers from 0 to {Int.max_value()}"
        + " and a date from {days.first_date} to {days.last_date}, written YYYY-MM-DD"
    :bad_fields => "expected {header} as whole numbers from 0 to {Int.max_value()}"
    :too_long => "the line is longer than {max_line_bytes} bytes"
    :no_line_break =>
      "the last line has no line break, so the file may be cut short; if it's whole, add one"
    :empty_lot => "a lot size must be at least 1"
    :part_out_of_order(part, previous) =>
      "part {part} comes after part {previous}, but part numbers must rise"
    :misplaced_assembly(assembly) =>
      "assembly {assembly} is out of order, or missing from the list of parts"
    :component_ahead(component, assembly) => if component == assembly {
      "part {component} is listed as a component of itself"
    } else {
      "component {component} is listed ahead of its assembly {assembly}"
    }
  }
}

// A mistake that's reported by naming a part, and not a line of the input.
pub type BadPart =
  | too_large(part: Int)
  | too_early(part: Int)
  | unknown_part(part: Int)
  | made_from_nothing(part: Int)

pub fn BadPart.message(self) -> Text {
  match self {
    :too_large(part) => "more than {Int.max_value()} of part {part} would be needed"
    :too_early(part) => "part {part} would have to be ordered before {days.first_date}"
    :unknown_part(part) =>
      "part {part} is needed, but is missing from the list of parts, or out of order there"
    :made_from_nothing(part) =>
      "part {part} is short, but all its rows of the bill have a quantity of 0;"
        + " correct them, or remove them to buy it"
  }
}
