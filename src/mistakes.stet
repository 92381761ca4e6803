// What can be wrong with the input, and how to tell the user.

// A longer line is refused unread, so that a file with no line breaks can't fill the memory.
pub const max_line_bytes = 1024

pub table Input | header: Str {
  parts         | "part,stock,lot"
  bill          | "assembly,component,quantity"
  orders        | "part,quantity"
}

// A mistake in one line of an input file.
pub data BadLine { input: Input, line: Int, problem: Problem }

pub type Problem = no_header | not_numbers | too_long

pub fn BadLine.message(self) -> Text {
  match @problem {
    :no_header => "expected the header {@input.header}"
    :not_numbers => "expected {@input.header} as whole numbers from 0 to {Int.max_value()}"
    :too_long => "the line is longer than {max_line_bytes} bytes"
  }
}

// A mistake that shows in a part's total demand, and so belongs to no one line.
pub type BadTotal = too_large(part: Int)

pub fn BadTotal.message(self) -> Text {
  match self {
    :too_large(part) => "more than {Int.max_value()} of part {part} would be needed"
  }
}
