// The demand that's held in memory, in a radix heap.
//
// A sweep never goes back, so demand needn't be ordered until its part is near. Part numbers are
// divided into regions of 2,048 windows. Each window of the current region has a near bucket, of
// packed entries. The rest of the demand is in far buckets, each chosen by the highest digit in
// which its region's number differs from the current one's. When it's needed, the first far bucket
// is spread over those for lower digits. So demand moves at most once for each digit, and always to
// the end of a list, where a binary heap of this size would miss the cache on every pop.
import ./demand {
  Demand, Entry, Part, for_each_entry, unpack, window_bits, window_size, window_start,
}
import ./index_set { IndexSet }
import ./shelves { Shelves }

const region_bits = 27
const near_buckets = 1 << (region_bits - window_bits)
const digit_bits = 8
const digit_values = 1 << digit_bits
const far_buckets = (63 - region_bits).ceil_div(digit_bits) * digit_values

// Spare blocks change hands about this many at a time.
pub const block_batch = 128

// How many words ahead to fetch. The processor can't follow so many short lists by itself.
const prefetch_distance = 16

// Where the entries to come are known, the end of each one's block is fetched this many ahead.
const prefetch_rows = 40

// Buckets are made of equal blocks, which are reused, so memory follows the number of entries. A
// near bucket's words are entries, and a far one's are parts and quantities in turn.
pub type Block = List<u64>
pub type BlockSize = Int where 2 <= it <= 1024 and it.is_power_of_two()

// No part in a bucket is below its floor. A near bucket's is the start of its window.
pub data Bucket { floor: Part, is_near: Bool, blocks: List<Block> }

pub type RadixHeap {
  pub readonly block_size: BlockSize,
  pub readonly block_count: Int = 0,  // of those that are in buckets
  pub spare_blocks: List<Block> = [],
  region: Part = 0,
  open_blocks: List<Block> = List.filled(near_buckets + far_buckets, []),
  full_blocks: Shelves = Shelves.new(near_buckets + far_buckets),
  far_floors: List<Part> = List.filled(far_buckets, Int.max_value()),
  used: IndexSet = IndexSet.new(),
}

pub fn RadixHeap.new(block_size: BlockSize) -> RadixHeap { RadixHeap { block_size } }

// A supply of blocks that have never been used. They take their memory when they are.
pub fn new_blocks() -> List<Block> { List.filled(block_batch, []) }

// The part mustn't be in a window that's before one that has been popped.
pub inline fn RadixHeap.push(edit self, demand: Demand) {
  region = demand.part >> region_bits
  if region == @region {
    index = (demand.part >> window_bits) & (near_buckets - 1)
    return for_each_entry(demand, packed => @block_with_room(index).push(packed))
  }

  if region < @region { panic("demand was pushed behind the heap's region") }
  level = ((region ^ @region).bit_width() - 1) / digit_bits
  far = level * digit_values + ((region >> (level * digit_bits)) & (digit_values - 1))
  @far_floors[far] = min(@far_floors[far], demand.part)
  edit block = @block_with_room(near_buckets + far)
  block.push(u64(demand.part))
  block.push(u64(demand.quantity))
}

// Like `push`, but it calls for `more_blocks` when it has no spare ones.
pub inline fn RadixHeap.push_supplied(edit self, demand: Demand, more_blocks: fn() -> List<Block>) {
  if @spare_blocks.is_empty() { @spare_blocks = more_blocks() }
  @push(demand)
}

// Pushes the entries that have a quantity. Each is for the window at its distance from `base`,
// which starts one.
pub fn RadixHeap.push_entries(
  edit self,
  base: Part,
  distances: [u32],
  entries: [Entry],
  more_blocks: fn() -> List<Block>,
) {
  require distances.size == entries.size

  offset = (base >> window_bits) - (@region << (region_bits - window_bits))
  var row = 0
  loop {
    row = push_while_room(
      edit @open_blocks[..near_buckets],
      @block_size,
      offset,
      distances,
      entries,
      row,
    )
    if row == entries.size { return }
    @push_supplied(unpack(window_start(base + distances[row]), entries[row]), more_blocks)
    row += 1
  }
}

// Pushes from `first` until an entry needs a new block or isn't near, and returns its row.
simd fn push_while_room(
  edit blocks: [Block],
  block_size: BlockSize,
  offset: Int,
  distances: [u32],
  entries: [Entry],
  first: Size,
) -> Int {
  require distances.size == entries.size, blocks.size == near_buckets, -(1 << 48) < offset < 1 << 48

  for row in first..entries.size {
    if row + prefetch_rows < entries.size {
      later =
        blocks[(offset + (distances[row + prefetch_rows] >> window_bits)) & (near_buckets - 1)]
      later.prefetch(later.size + 1)
    }

    if entries[row] < window_size { continue }
    index = offset + (distances[row] >> window_bits)
    if not (0 <= index < near_buckets) { return row }
    edit block = blocks[index]
    if block.size & (block_size - 1) == 0 { return row }
    block.push(entries[row])
  }

  entries.size
}

inline fn RadixHeap.block_with_room(edit self, index: Int) -> edit Block {
  if @open_blocks[index].size & (@block_size - 1) == 0 { @start_block(index) }
  @open_blocks[index].prefetch(@open_blocks[index].size + prefetch_distance)
  @open_blocks[index]
}

fn RadixHeap.start_block(edit self, index: Int) {
  var block = @spare_blocks.pop() else Block()
  block.clear()
  block.reserve_exact(@block_size)
  previous = replace(edit @open_blocks[index], block)
  if previous.is_empty() { @used.add(index) } else { @full_blocks.push(index, previous) }
  @block_count += 1
}

// No part in the heap is below this. It's none if the heap is empty.
pub fn RadixHeap.floor(self) -> Part? {
  if @used.is_empty() { none } else { @floor_of(@used.first()) }
}

// Removes the first bucket, unless all demand is beyond the window that ends at `limit`. A far one
// is spread instead if it reaches beyond the limit, or has more than `max_far_blocks`.
pub fn RadixHeap.pop_through(
  edit self,
  limit: Int,
  max_far_blocks: Int,
  more_blocks: fn() -> List<Block>,
) -> Bucket? {
  while @floor() is some(floor) and floor <= limit {
    index = @used.first()
    ceiling = @ceiling_of(index)
    bucket = @remove(index)
    if bucket.is_near or (ceiling <= limit and bucket.blocks.size <= max_far_blocks) {
      return bucket
    }

    // The other buckets stay right, since the digits that chose them are the same in this region.
    @region = bucket.floor >> region_bits
    @absorb(bucket, more_blocks)
  }

  none
}

pub fn floor_of_all(heaps: [RadixHeap]) -> Part? { heaps.filter_map(heap => heap.floor()).min() }

// Pops as if the heaps were one. The heap with the lowest floor first takes over whatever the
// others have in the range of its first bucket.
pub fn pop_from_all(
  edit heaps: [RadixHeap],
  limit: Int,
  max_far_blocks: Int,
  more_blocks: fn() -> List<Block>,
) -> Bucket? {
  lowest = try heaps.find_min_by(heap => (heap.floor() is none, heap.floor() else 0))
  if heaps[lowest].used.is_empty() { return none }
  ceiling = heaps[lowest].ceiling_of(heaps[lowest].used.first())
  for other in 0..heaps.size {
    while other != lowest and heaps[other].floor() is some(floor) and floor <= ceiling {
      heaps[lowest].absorb(heaps[other].remove(heaps[other].used.first()), more_blocks)
    }
  }

  heaps[lowest].pop_through(limit, max_far_blocks, more_blocks)
}

simd fn RadixHeap.absorb(edit self, take bucket: Bucket, more_blocks: fn() -> List<Block>) {
  if bucket.is_near and bucket.floor >> region_bits == @region {
    return @put((bucket.floor >> window_bits) & (near_buckets - 1), bucket.blocks)
  }

  while bucket.blocks.pop() is some(block) {
    if bucket.blocks.last() is some(next) { fetch(next) }
    for_each_demand(bucket, block, demand => @push_supplied(demand, more_blocks))
    @spare_blocks.push(block)
  }
}

fn RadixHeap.put(edit self, index: Int, take blocks: List<Block>) {
  @block_count += blocks.size
  @used.add(index)
  if @open_blocks[index].is_empty() { @open_blocks[index] = blocks.pop() else panic("no blocks") }
  for block in take blocks { @full_blocks.push(index, block) }
}

// Moves the demand that's needed last to an empty heap, until at most `kept_blocks` are left.
pub fn RadixHeap.move_last(edit self, kept_blocks: Size, edit other: RadixHeap) {
  require other.block_count == 0

  other.region = @region
  if kept_blocks == 0 {
    swap(edit self, edit other)
    return swap(edit @spare_blocks, edit other.spare_blocks)
  }

  while @block_count > kept_blocks {
    index = @used.last()
    bucket = @remove(index)
    if not bucket.is_near { other.far_floors[index - near_buckets] = bucket.floor }
    other.put(index, bucket.blocks)
  }
}

inline fn RadixHeap.floor_of(self, index: Int) -> Part {
  if index >= near_buckets { return @far_floors[index - near_buckets] }
  (@region << region_bits) | (index << window_bits)
}

fn RadixHeap.ceiling_of(self, index: Int) -> Part {
  level = (index - near_buckets) / digit_values
  bits = if index < near_buckets { window_bits } else { region_bits + level * digit_bits }
  @floor_of(index) | ((1 << bits) - 1)
}

fn RadixHeap.remove(edit self, index: Int) -> Bucket {
  floor = @floor_of(index)
  if index >= near_buckets { @far_floors[index - near_buckets] = Int.max_value() }
  var blocks: List<Block> = [@open_blocks[index].take()]
  while @full_blocks.pop(index) is some(block) { blocks.push(block) }
  @used.remove(index)
  @block_count -= blocks.size
  Bucket { floor, is_near: index < near_buckets, blocks }
}

// Visits the demand in one of the bucket's blocks.
pub inline fn for_each_demand(bucket: Bucket, block: [u64], visit: fn(Demand)) {
  if bucket.is_near {
    for packed in block { visit(unpack(bucket.floor, packed)) }
    return
  }

  for pair in 0..block.size / 2 {
    visit(Demand { part: Int(block[2 * pair]), quantity: Int(block[2 * pair + 1]) })
  }
}

// Starts to bring a block into the cache.
pub inline fn fetch(block: [u64]) {
  for at in 0..block.size by 8 { block.prefetch(at) }
}
