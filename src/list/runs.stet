// A run is demand sorted by window, in a temporary file that's written once and read once, both
// from front to back. The file has no name, so it's gone as soon as it's closed or the program is
// killed.
//
// It's a series of segments, each with a header. A dense segment has packed entries for one window.
// A sparse one has a column of parts, counted from its floor, and then a column of quantities. Each
// read takes a segment and the next one's header, so no more is read than the sweep is about to
// use. Those are sealed as one piece.
import file_changes
import io
import ../common/demand { Demand, Part }
import ../common/packing { Width, reach }
import ../common/seals { Sealer, seal_bytes }
import ./buckets { Block, BlockSize }
import ./folding
import ./radix_heap { Bucket, RadixHeap, block_batch, fetch, for_each_demand }
import ./windows { Entry, unpack, window_start }

// The system takes whole multiples of this a little faster than other writes.
const write_bytes = 128 * 1024

const header_bytes = 16
const max_dense_entries = 4096

// A larger far bucket is sorted further, since all of a segment comes back into memory at once.
pub const max_far_blocks = 2

// A window with fewer entries than this isn't worth a read of its own.
const min_dense_entries = 32

// No part in a segment or a later one is in a window before its floor's.
data Header { floor: Part, count: Int = 0, width: Width = 1, quantity_width: Width? = none }

fn Header.body_bytes(self) -> Int { @count * (@width + (@quantity_width else 0)) }

fn Header.store(self, edit bytes: [u8]) {
  bytes.store_le64(0, u64(@floor))
  bytes.store_le32(8, u32(@count))
  bytes.store_le16(12, u16(@width))
  bytes.store_le16(14, u16(@quantity_width else 0))
}

// This is here for its claim: a header reads back as it was written.
pub fn header_reads_back(header: Header) -> Bool {
  claim result

  var bytes = [u8(0); header_bytes]
  header.store(edit bytes)
  Header.load(bytes) == header
}

fn Header.load(bytes: [u8]) -> Header {
  Header {
    floor: Int(bytes.load_le64(0)),
    count: bytes.load_le32(8),
    width: bytes.load_le16(12),
    quantity_width: Width.of(bytes.load_le16(14)),
  }
}

pub type RunWriter {
  file: io.File,
  sealer: Sealer,
  floor: Part,
  written: Int = 0,
  buffer: List<u8>,
  at: Size = 0,              // where the next segment goes in the buffer
  unsealed: Size = 0,        // where the last one's body starts
  folded: List<Entry> = [],  // scratch space
  sparse_floor: Part = 0,    // these three are the sparse segment that's being gathered
  sparse_parts: List<u64> = [],
  sparse_quantities: List<u64> = [],
}

// Empties the heaps into a new run. Their blocks go to `release` as they're freed, a few at a time,
// and sorting far demand may call for `more_blocks`.
pub fn write(
  edit heaps: [RadixHeap],
  folder: Path,
  more_blocks: fn() -> List<Block>,
  release: fn(take List<Block>),
) -> Run {
  var writer = RunWriter.new(folder, radix_heap.floor_of_all(heaps) else 0), freed = List<Block>()
  while radix_heap.pop_from_all(edit heaps, Int.max_value(), max_far_blocks, more_blocks)
      is some(bucket) {
    freed.append(writer.add(bucket, heaps[0].block_size()))
    if freed.size >= block_batch { release(freed.take()) }
  }

  for edit heap in heaps { freed.append(heap.spare_blocks.take()) }
  release(freed)
  writer.finish()
}

// No part that's written may be below `floor`.
pub fn RunWriter.new(folder: Path, floor: Part) -> RunWriter {
  var buffer = List<u8>()
  buffer.reserve_exact(write_bytes + 9 * max_dense_entries)
  RunWriter { file: file_changes.create_unnamed(folder), sealer: Sealer.new(), floor, buffer }
}

// Adds a bucket that comes after the last, and returns its blocks, which have `size` words at most.
pub fn RunWriter.add(edit self, take bucket: Bucket, size: BlockSize) -> List<Block> {
  if bucket.is_near and bucket.blocks.sum(block => block.size) >= min(min_dense_entries, size) {
    @end_sparse()
    folding.fold(edit bucket.blocks, edit @folded)
    bucket.blocks.push(@folded.take())
    @add_dense(bucket.floor, bucket.blocks, min(max_dense_entries, size * size))
    @folded = bucket.blocks.pop() else []
  } else {
    @add_sparse(bucket)
    if @sparse_parts.size >= size { @end_sparse() }
  }

  bucket.blocks
}

pub fn RunWriter.finish(take self) -> Run {
  @end_sparse()
  @start_segment(Header { floor: Int.max_value() })
  @file.write_at(@written, @buffer[..@at])
  Run {
    file: take @file,
    sealer: @sealer,
    size: @written + @at,
    next: Header { floor: window_start(@floor) },
  }
}

// A segment ends with the block that brings it to `enough` entries.
fn RunWriter.add_dense(edit self, window: Part, blocks: [Block], enough: Int) {
  var first = 0, bits = u64(0), count = 0
  for index, block in blocks {
    invariant 0 <= first <= index and every gathered in first..index {
      every word in blocks[gathered] { word <= bits }
    }

    if blocks.get(index + 1) is some(next) { fetch(next) }
    bits |= packing.union(block)
    count += block.size
    if count == 0 or (count < enough and index + 1 < blocks.size) { continue }

    width = packing.width_of(bits)
    @start_segment(Header { floor: window, count, width })
    for words in blocks[first..=index] { @at = packing.store(words, width, edit @buffer, @at) }
    (first, bits, count) = (index + 1, 0, 0)
  }
}

fn RunWriter.add_sparse(edit self, bucket: Bucket) {
  if @sparse_parts.is_empty() { @sparse_floor = window_start(bucket.floor) }
  for block in bucket.blocks { for_each_demand(bucket, block, added => @add_demand(added)) }
}

inline fn RunWriter.add_demand(edit self, added: Demand) {
  @sparse_parts.push(u64(added.part - @sparse_floor))
  @sparse_quantities.push(u64(added.quantity))
}

fn RunWriter.end_sparse(edit self) {
  if @sparse_parts.is_empty() { return }
  width = packing.width_of(packing.union(@sparse_parts))
  quantity_width = packing.width_of(packing.union(@sparse_quantities))
  @start_segment(Header { floor: @sparse_floor, count: @sparse_parts.size, width, quantity_width })
  @at = packing.store(@sparse_parts, width, edit @buffer, @at)
  @at = packing.store(@sparse_quantities, quantity_width, edit @buffer, @at)
  @sparse_parts.clear()
  @sparse_quantities.clear()
}

// Stores the header, seals it with the body before it, and makes room for its own body.
fn RunWriter.start_segment(edit self, header: Header) {
  end = @at + header_bytes + seal_bytes
  @buffer.grow_to(end, 0)
  header.store(edit @buffer[@at..])
  @sealer.seal(@written + @unsealed, edit @buffer[@unsealed..end])
  @at = end
  if @at >= write_bytes {
    @file.write_at(@written, @buffer[..write_bytes])
    @written += write_bytes
    @at -= write_bytes
    @buffer.copy_items(write_bytes, 0, @at)
  }

  @unsealed = @at
  @buffer.grow_to(@at + header.body_bytes() + reach, 0)
}

pub type Run { file: io.File, sealer: Sealer, size: Int, offset: Int = 0, next: Header }

// No part that's still unread is in a window before this part's.
pub fn Run.floor(self) -> Part { @next.floor }

pub fn Run.is_finished(self) -> Bool { @offset == @size }

// Reads the next segment into `buffer`, which is scratch space that all runs share.
pub fn Run.read(edit self, edit buffer: List<u8>) -> Segment {
  require not @is_finished()

  body_bytes = @next.body_bytes()
  size = body_bytes + header_bytes + seal_bytes
  buffer.grow_to(size, 0)
  if @file.read_at(@offset, edit buffer[..size]) < size { fail @file.error(:changed) }
  @sealer.check(@offset, buffer[..size])
  @offset += size
  Segment { header: replace(edit @next, Header.load(buffer[body_bytes..])) }
}

// Says how to decode the buffer that it was read into.
pub type Segment { header: Header }

pub fn Segment.count(self) -> Int { @header.count }

// Returns the start of a dense segment's window.
pub fn Segment.window(self) -> Part? {
  if @header.quantity_width is none { @header.floor } else { none }
}

pub inline fn Segment.entry(self, buffer: [u8], index: Int) -> Entry {
  packing.load(buffer, @header.width, index)
}

pub inline fn Segment.demand(self, buffer: [u8], index: Int) -> Demand {
  word = @entry(buffer, index)
  quantity_width = @header.quantity_width else return unpack(@header.floor, word)
  quantity = packing.load(buffer[@header.count * @header.width..], quantity_width, index)
  Demand { part: @header.floor + Int(word), quantity: Int(quantity) }
}
