// A page is a piece of an input file that has been parsed. Pages are reused, with their buffers.
import io
import ../common/demand { Part }
import ../common/lots { Quantity }
import ../common/mistakes { BadLine, Input }
import ../common/source { Lines }
import ./columns { Table }
import ./links { Links }

pub type ReadFailure = bad_header(BadLine) | unreadable(io.Error)

pub data Page {
  input: Input,
  number: Int = 0,  // in its file, from 0
  reader: Int = 0,  // the worker that parsed it, and so has it in its cache
  is_last: Bool = false,
  failure: ReadFailure? = none,  // why it couldn't be read
  rows: Table = Table.new(),     // a packed page of the bill keeps only the numbering of these
  links: Links = Links.new(),
}

// A page of the bill borrows the columns of `scratch`, and gives them back once it's packed.
pub fn Page.parse(edit self, lines: Lines, edit scratch: Table) {
  match @input {
    :parts => @rows.parse<3>(lines)
    :orders => @rows.parse<2>(lines)
    :bill => {
      if @rows.columns[0].is_empty() { @rows.swap_columns(edit scratch) }
      @rows.parse<3>(lines)
      @links.read(@rows)
      if @links.is_packed and scratch.columns[0].is_empty() { @rows.swap_columns(edit scratch) }
    }
  }
}

// The sweep steps through the bill by groups, and through the other files by rows.
pub inline fn Page.size(self) -> Int {
  if @input is :bill { @links.groups } else { @rows.size }
}

// Returns the component and the quantity in a row of the bill.
pub inline fn Page.link(self, row: Int) -> (Part, Quantity) {
  if @links.is_packed { return (@links.component(row), @links.quantity(row)) }
  (@rows.columns[1][row], @rows.columns[2][row])
}

// The same, for claims.
pub spec fn Page.component_at(self, row: Int) -> Int {
  if @links.is_packed { @links.component_at(row) } else { @rows.columns[1].get(row) else 0 }
}

pub spec fn Page.quantity_at(self, row: Int) -> Int {
  if @links.is_packed { @links.quantity_at(row) } else { @rows.columns[2].get(row) else 0 }
}

// How much of `part` the rows from `first` to `end` need, when `order` of their assembly are made.
pub spec fn Page.needs(self, first: Int, end: Int, order: Int, part: Int) -> Int {
  range_list(first, end)
    .sum(row => if @component_at(row) == part { order * @quantity_at(row) } else { 0 })
}

// Whether every component in a group of the bill is after its assembly.
pub spec fn Page.is_in_order(self, group: Int) -> Bool {
  assembly = @links.assemblies.get(group) else return false
  every row in @links.start_of(group)..@links.start_of(group + 1) { @component_at(row) > assembly }
}
