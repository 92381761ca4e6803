// A run is demand in order of part, in a temporary file that's written once and read once, both
// from front to back. The file has no name, so it's gone as soon as it's closed or the program is
// killed.
//
// It's a series of blocks of equal size. A block holds whole entries, and then zeros. An entry is:
//
//   1 byte        the size of the gap in its low four bits, and that of the quantity in its high four
//   0 to 8 bytes  the gap from the previous entry's part, or from 0, lowest byte first
//   1 to 8 bytes  the quantity, lowest byte first
//
// With the sizes in front, each number takes one load or store, and no branch.
import file_changes
import io
import ./demand { Demand, Part }

pub const max_entry_bytes = 17
const write_bytes = 128 * 1024

const byte_masks = [
  u64(0),
  0xff,
  0xffff,
  0xff_ffff,
  0xffff_ffff,
  0xff_ffff_ffff,
  0xffff_ffff_ffff,
  0xff_ffff_ffff_ffff,
  0xffff_ffff_ffff_ffff,
]

pub type BlockSize = Int where max_entry_bytes <= it <= write_bytes

pub type RunWriter {
  file: io.File,
  block_size: BlockSize,
  written: Int = 0,
  blocks: List<u8>,  // those that haven't been written, of which the last is being filled
  at: Size = 0,      // where the next entry goes in `blocks`
  last_part: Part = 0,
}

pub fn RunWriter.new(folder: Path, block_size: BlockSize) -> RunWriter {
  RunWriter { file: file_changes.create_unnamed(folder), block_size, blocks: [] }
}

pub inline fn RunWriter.add(edit self, demand: Demand) {
  if demand.part < @last_part { panic("a run was written out of order") }
  if @at + max_entry_bytes > @blocks.size { @start_block() }

  gap = demand.part - @last_part
  gap_size = byte_count(gap)
  quantity_size = byte_count(demand.quantity)
  edit entry = @blocks[@at..@at + max_entry_bytes]
  entry[0] = u8(gap_size | (quantity_size << 4))
  entry.store_le64(1, u64(gap))
  entry.store_le64(1 + gap_size, u64(demand.quantity))
  @at += 1 + gap_size + quantity_size
  @last_part = demand.part
}

pub fn RunWriter.finish(take self) -> Run {
  @flush()
  Run { file: take @file, size: @written, block_size: @block_size }
}

fn RunWriter.start_block(edit self) {
  if @blocks.size >= write_bytes { @flush() }
  @at = @blocks.size
  @blocks.grow_by(@block_size, 0)
}

fn RunWriter.flush(edit self) {
  @file.write_at(@written, @blocks)
  @written += @blocks.size
  @blocks.clear()
}

inline fn byte_count(number: Int) -> Int { (number.bit_width() + 7) / 8 }

pub type Run {
  pub readonly floor: Part = 0,  // no entry that's still unread has a lower part
  file: io.File,
  size: Int,
  block_size: BlockSize,
  offset: Int = 0,
}

pub fn Run.is_finished(self) -> Bool { @offset == @size }

// Calls `visit` with each entry of the next block. `buffer` is scratch space that all runs share.
pub fn Run.read_block<E>(edit self, edit buffer: List<u8>, visit: fn(Demand) fails E) {
  require not @is_finished()

  buffer.grow_to(@block_size, 0)
  edit block = buffer[..@block_size]
  if @file.read_at(@offset, edit block) < block.size { fail @file.error(:changed) }
  @offset += block.size

  var at = 0, part = @floor
  while at + max_entry_bytes <= block.size and block[at] != 0 {
    gap_size = Int(block[at] & 15)
    quantity_size = Int(block[at] >> 4)
    part += Int(block.load_le64(at + 1) & byte_masks[gap_size])
    quantity = Int(block.load_le64(at + 1 + gap_size) & byte_masks[quantity_size])
    visit(Demand { part, quantity })
    at += 1 + gap_size + quantity_size
  }

  @floor = part
}
