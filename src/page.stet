// A page is a piece of an input file that has been parsed. Pages are reused, with their buffers.
import io
import ./columns { Table }
import ./demand { Part }
import ./links { Links }
import ./lots { Quantity }
import ./mistakes { Input }
import ./source { Lines }

pub data Page {
  input: Input,
  number: Int = 0,  // in its file, from 0
  reader: Int = 0,  // the worker that parsed it, and so has it in its cache
  is_last: Bool = false,
  failure: io.Error? = none,  // why it couldn't be read
  rows: Table = Table.new(),  // a packed page of the bill keeps only the numbering of these
  links: Links = Links.new(),
}

// A page of the bill borrows the columns of `scratch`, and gives them back once it's packed.
pub fn Page.parse(edit self, lines: Lines, edit scratch: Table) {
  match @input {
    :parts => @rows.parse<3>(lines)
    :orders => @rows.parse<2>(lines)
    :bill => {
      if @rows.columns[0].is_empty() { @rows.swap_columns(edit scratch) }
      @rows.parse<3>(lines)
      @links.read(@rows)
      if @links.is_packed and scratch.columns[0].is_empty() { @rows.swap_columns(edit scratch) }
    }
  }
}

// The sweep steps through the bill by groups, and through the other files by rows.
pub inline fn Page.size(self) -> Int {
  if @input is :bill { @links.groups } else { @rows.size }
}

// Returns the component and the quantity in a row of the bill.
pub inline fn Page.link(self, row: Int) -> (Part, Quantity) {
  if @links.is_packed { return (@links.component(row), @links.quantity(row)) }
  (@rows.columns[1][row], @rows.columns[2][row])
}
