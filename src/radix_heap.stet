// The demand that's held in memory, in a radix heap.
//
// A sweep never goes back, so demand needn't be ordered until its part is near. Part numbers are
// divided into regions of 2,048 windows. Each window of the current region has a near bucket, of
// packed entries. The rest of the demand is in far buckets, each chosen by the highest digit in
// which its region's number differs from the current one's. When it's needed, the first far bucket
// is spread over those for lower digits. So demand moves at most once for each digit, and always to
// the end of a list, where a binary heap of this size would miss the cache on every pop.
import ./buckets { Block, BlockSize, Buckets, far_buckets, near_buckets }
import ./demand {
  Demand, Entry, Part, for_each_entry, unpack, window_bits, window_size, window_start,
}

const region_bits = 27
const digit_bits = 8
const digit_values = 1 << digit_bits

// Spare blocks change hands about this many at a time.
pub const block_batch = 128

// No part in a bucket is below its floor. A near bucket's is the start of its window.
pub data Bucket { floor: Part, is_near: Bool, blocks: List<Block> }

pub type RadixHeap {
  pub spare_blocks: List<Block> = [],
  buckets: Buckets,
  region: Part = 0,
  far_floors: List<Part> = List.filled(far_buckets, Int.max_value()),
}

pub fn RadixHeap.new(block_size: BlockSize) -> RadixHeap {
  RadixHeap { buckets: Buckets.new(block_size) }
}

pub fn RadixHeap.block_size(self) -> BlockSize { @buckets.block_size }

// How many blocks are in buckets.
pub fn RadixHeap.block_count(self) -> Int { @buckets.block_count }

// A supply of blocks that have never been used. They take their memory when they are.
pub fn new_blocks() -> List<Block> { List.filled(block_batch, []) }

// The part mustn't be in a window that's before one that has been popped.
pub inline fn RadixHeap.push(edit self, demand: Demand) {
  region = demand.part >> region_bits
  if region == @region {
    index = (demand.part >> window_bits) & (near_buckets - 1)
    return for_each_entry(demand, packed => @buckets.push_entry(index, packed, edit @spare_blocks))
  }

  if region < @region { panic("demand was pushed behind the heap's region") }
  level = ((region ^ @region).bit_width() - 1) / digit_bits
  far = level * digit_values + ((region >> (level * digit_bits)) & (digit_values - 1))
  @far_floors[far] = min(@far_floors[far], demand.part)
  @buckets.push_pair(near_buckets + far, demand, edit @spare_blocks)
}

// Like `push`, but it calls for `more_blocks` when it has no spare ones.
pub inline fn RadixHeap.push_supplied(edit self, demand: Demand, more_blocks: fn() -> List<Block>) {
  if @spare_blocks.is_empty() { @spare_blocks = more_blocks() }
  @push(demand)
}

// Pushes the entries that have a quantity. Each is for the window at its distance from `base`,
// which starts one.
pub fn RadixHeap.push_entries(
  edit self,
  base: Part,
  distances: [u32],
  entries: [Entry],
  more_blocks: fn() -> List<Block>,
) {
  require distances.size == entries.size

  offset = (base >> window_bits) - (@region << (region_bits - window_bits))
  var row = 0
  loop {
    row = @buckets.push_while_room(offset, distances, entries, row)
    if row == entries.size { return }
    @push_supplied(unpack(window_start(base + distances[row]), entries[row]), more_blocks)
    row += 1
  }
}

// No part in the heap is below this. It's none if the heap is empty.
pub fn RadixHeap.floor(self) -> Part? {
  if @buckets.used.is_empty() { none } else { @floor_of(@buckets.used.first()) }
}

// Removes the first bucket, unless all demand is beyond the window that ends at `limit`. A far one
// is spread instead if it reaches beyond the limit, or has more than `max_far_blocks`.
pub fn RadixHeap.pop_through(
  edit self,
  limit: Int,
  max_far_blocks: Int,
  more_blocks: fn() -> List<Block>,
) -> Bucket? {
  while @floor() is some(floor) and floor <= limit {
    index = @buckets.used.first()
    ceiling = @ceiling_of(index)
    bucket = @remove(index)
    if bucket.is_near or (ceiling <= limit and bucket.blocks.size <= max_far_blocks) {
      return bucket
    }

    // The other buckets stay right, since the digits that chose them are the same in this region.
    @region = bucket.floor >> region_bits
    @absorb(bucket, more_blocks)
  }

  none
}

pub fn floor_of_all(heaps: [RadixHeap]) -> Part? { heaps.filter_map(heap => heap.floor()).min() }

// Pops as if the heaps were one. The heap with the lowest floor first takes over whatever the
// others have in the range of its first bucket.
pub fn pop_from_all(
  edit heaps: [RadixHeap],
  limit: Int,
  max_far_blocks: Int,
  more_blocks: fn() -> List<Block>,
) -> Bucket? {
  lowest = try heaps.find_min_by(heap => (heap.floor() is none, heap.floor() else 0))
  if heaps[lowest].buckets.used.is_empty() { return none }
  ceiling = heaps[lowest].ceiling_of(heaps[lowest].buckets.used.first())
  for other in 0..heaps.size {
    while other != lowest and heaps[other].floor() is some(floor) and floor <= ceiling {
      heaps[lowest].absorb(heaps[other].remove(heaps[other].buckets.used.first()), more_blocks)
    }
  }

  heaps[lowest].pop_through(limit, max_far_blocks, more_blocks)
}

simd fn RadixHeap.absorb(edit self, take bucket: Bucket, more_blocks: fn() -> List<Block>) {
  if bucket.is_near and bucket.floor >> region_bits == @region {
    return @buckets.put((bucket.floor >> window_bits) & (near_buckets - 1), bucket.blocks)
  }

  while bucket.blocks.pop() is some(block) {
    if bucket.blocks.last() is some(next) { fetch(next) }
    for_each_demand(bucket, block, demand => @push_supplied(demand, more_blocks))
    @spare_blocks.push(block)
  }
}

// Moves the demand that's needed last to an empty heap, until at most `kept_blocks` are left.
pub fn RadixHeap.move_last(edit self, kept_blocks: Size, edit other: RadixHeap) {
  require other.buckets.used.is_empty()

  other.region = @region
  if kept_blocks == 0 {
    swap(edit self, edit other)
    return swap(edit @spare_blocks, edit other.spare_blocks)
  }

  while @block_count() > kept_blocks {
    index = @buckets.used.last()
    bucket = @remove(index)
    if not bucket.is_near { other.far_floors[index - near_buckets] = bucket.floor }
    other.buckets.put(index, bucket.blocks)
  }
}

inline fn RadixHeap.floor_of(self, index: Int) -> Part {
  if index >= near_buckets { return @far_floors[index - near_buckets] }
  (@region << region_bits) | (index << window_bits)
}

fn RadixHeap.ceiling_of(self, index: Int) -> Part {
  level = (index - near_buckets) / digit_values
  bits = if index < near_buckets { window_bits } else { region_bits + level * digit_bits }
  @floor_of(index) | ((1 << bits) - 1)
}

fn RadixHeap.remove(edit self, index: Int) -> Bucket {
  floor = @floor_of(index)
  if index >= near_buckets { @far_floors[index - near_buckets] = Int.max_value() }
  Bucket { floor, is_near: index < near_buckets, blocks: @buckets.remove(index) }
}

// Visits the demand in one of the bucket's blocks.
pub inline fn for_each_demand(bucket: Bucket, block: [u64], visit: fn(Demand)) {
  if bucket.is_near {
    for packed in block { visit(unpack(bucket.floor, packed)) }
    return
  }

  for pair in 0..block.size / 2 {
    visit(Demand { part: Int(block[2 * pair]), quantity: Int(block[2 * pair + 1]) })
  }
}

// Starts to bring a block into the cache.
pub inline fn fetch(block: [u64]) {
  for at in 0..block.size by 8 { block.prefetch(at) }
}
