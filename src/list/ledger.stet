// Holds the purchase list until the sweep has succeeded, as packed columns of numbers. Those take
// less than half the room of the text, and leave the formatting to be done on all cores.
//
// It's a series of batches, which go to an unnamed file once they're too many for the buffer. A
// batch's header has its first part, its number of rows and the width of each column. The header
// and the columns are sealed apart, so that a damaged header can't choose how much is read.
import file_changes
import io
import ../common/checksum { Checksum }
import ../common/demand { Part }
import ../common/lots { Quantity }
import ../common/output { Contents, buffer_bytes }
import ../common/packing { Width, reach }
import ../common/seals { Damaged, Sealer, seal_bytes }

const batch_rows = 4096
const header_bytes = 16 + seal_bytes

// What the orders require of one part. `ordered` is how many to make if it's an assembly, and
// otherwise how many to buy.
pub data Requirement {
  part: Part,
  needed: Quantity,
  stock: Quantity,
  ordered: Quantity,
  is_assembly: Bool,
}

pub type Ledger {
  pub readonly contents: Contents,
  pub readonly needed: Checksum = Checksum.new(),  // of all the requirements, listed or not
  folder: Path,
  sealer: Sealer,
  columns: Box<[[u64; batch_rows]; 4]> = Box.of([[0; batch_rows]; 4]),
  rows: Size = 0,  // in the columns
  buffer: List<u8> = [],
  file: io.File? = none,
  written: Int = 0,
  pub readonly given: ProofOnly<List<Requirement>> = proof_only([]),
}

// Whether the list is to have the requirement.
spec fn Requirement.belongs_in(self, contents: Contents) -> Bool {
  match contents {
    :purchases => not @is_assembly and @ordered > 0
    :every_need => @needed > 0
  }
}

// Whether a row of the columns has the requirement.
spec fn Ledger.holds(self, row: Int, requirement: Requirement) -> Bool {
  columns = @columns.value
  0 <= row < batch_rows
    and columns[0][row] == requirement.part
    and columns[1][row] == requirement.needed
    and columns[2][row] == requirement.stock
    and columns[3][row] / 2 == requirement.ordered
    and (columns[3][row] % 2 == 1) == requirement.is_assembly
}

pub fn Ledger.new(contents: Contents, folder: Path) -> Ledger {
  Ledger { contents, folder, sealer: Sealer.new() }
}

// Returns how many requirements can be added before this has to be called again.
pub inline fn Ledger.make_room(edit self) -> Int {
  claim @given == old @given

  if @rows == batch_rows { @end_batch() }
  batch_rows - @rows
}

// Adds the requirement if the list is to have it. That's hard to predict, so it's stored anyway.
pub inline fn Ledger.add(edit self, requirement: Requirement) {
  claim @given == old @given + [requirement]
  claim @rows == old @rows + Int(requirement.belongs_in(@contents))
    and @holds(old @rows, requirement)
  claim every column in 0..4 {
    @columns.value[column][..old @rows] == (old @columns).value[column][..old @rows]
  }

  @given = proof_only(@given + [requirement])
  Requirement { part, needed, stock, ordered, is_assembly } = requirement
  @needed.add(part, needed)
  edit columns = @columns.value
  columns[0][@rows] = u64(part)
  columns[1][@rows] = u64(needed)
  columns[2][@rows] = u64(stock)
  columns[3][@rows] = 2 * u64(ordered) + u64(Int(is_assembly))
  bought = if is_assembly { 0 } else { ordered }
  @rows += Int((if @contents is :purchases { bought } else { needed }) > 0)
}

pub fn Ledger.finish(take self) -> Batches {
  if @rows > 0 { @end_batch() }
  if @file is not none { @write(@buffer.size) }
  Batches { size: @written + @buffer.size, sealer: @sealer, file: take @file, held: take @buffer }
}

fn Ledger.end_batch(edit self) {
  edit columns = @columns.value
  first = columns[0][0]
  for edit part in columns[0][..@rows] { part -= first }

  header = @buffer.size
  @buffer.put_le64(first)
  @buffer.put_le32(u32(@rows))
  @buffer.grow_to(header + header_bytes, 0)
  for index in 0..4 {
    (words, at) = (columns[index][..@rows], @buffer.size)
    width = packing.width_of(packing.union(words))
    @buffer[header + 12 + index] = u8(width)
    @buffer.grow_by(words.size * width + reach, 0)
    @buffer.truncate(packing.store(words, width, edit @buffer, at))
  }

  body = header + header_bytes
  @buffer.grow_by(seal_bytes, 0)
  @sealer.seal(@written + header, edit @buffer[header..body])
  @sealer.seal(@written + body, edit @buffer[body..])
  @rows = 0
  if @buffer.size > buffer_bytes { @write(buffer_bytes) }
}

fn Ledger.write(edit self, count: Size) {
  if @file is none { @file = file_changes.create_unnamed(@folder) }
  if @file is some(file) { file.write_at(@written, @buffer[..count]) }
  @written += count
  @buffer.remove_range(0, count)
}

// A finished ledger, which is read once. A batch is only given out if it's undamaged.
pub type Batches {
  pub readonly size: Int,
  sealer: Sealer,
  file: io.File?,
  held: List<u8>,
  offset: Int = 0,
}

pub fn Batches.next(edit self) -> Batch? {
  if @offset == @size { return none }
  header = @read(header_bytes)
  rows: Int = header.load_le32(8)
  var widths: [Width; 4] = [1; 4], starts = [0; 4], size = 0
  for index in 0..4 {
    (widths[index], starts[index]) = (header[12 + index], size)
    size += rows * widths[index]
  }

  Batch { rows, first: Int(header.load_le64(0)), widths, starts, bytes: @read(size + seal_bytes) }
}

fn Batches.read(edit self, count: Int) -> List<u8> {
  var bytes = List.filled(count + reach, u8(0))
  if @file is some(file) {
    if file.read_at(@offset, edit bytes[..count]) < count { fail Damaged {} }
  } else {
    bytes[..count].copy_from(@held[@offset..@offset + count])
  }

  @sealer.check(@offset, bytes[..count])
  @offset += count
  bytes
}

pub type Batch {
  pub readonly rows: Int,
  first: Part,
  widths: [Width; 4],
  starts: [Int; 4],
  bytes: List<u8>,
}

pub inline fn Batch.requirement(self, row: Int) -> Requirement {
  order = @number(3, row)
  Requirement {
    part: @first + Int(@number(0, row)),
    needed: Int(@number(1, row)),
    stock: Int(@number(2, row)),
    ordered: Int(order / 2),
    is_assembly: order % 2 == 1,
  }
}

inline fn Batch.number(self, column: Int, row: Int) -> u64 {
  packing.load(@bytes[@starts[column]..], @widths[column], row)
}
