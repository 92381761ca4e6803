// The demand that's held in memory, in a radix heap.
//
// A sweep never goes back, so demand needn't be ordered until its part is near. Part numbers are
// divided into regions of 2,048 windows. Each window of the current region has a near bucket, of
// packed entries. The rest of the demand is in far buckets, each chosen by the highest digit in
// which its region's number differs from the current one's. When it's needed, the first far bucket
// is spread over those for lower digits. So demand moves at most once for each digit, and always to
// the end of a list, where a binary heap of this size would miss the cache on every pop.
import ../common/demand { Demand, Part, total_for }
import ./buckets {
  Block, BlockSize, Buckets, far_buckets, has_pairs, in_block, in_blocks, in_rows, near_buckets,
}
import ./windows { Entry, unpack, window_bits, window_end, window_size, window_start }

// These fit the numbers of buckets: one for each window of a region, and for each value of the five
// digits of a region's number.
const region_bits = 27
const digit_bits = 8
const digit_values = 1 << digit_bits

// Spare blocks change hands about this many at a time.
pub const block_batch = 128

// No part in a bucket is below its floor. A near bucket's is the start of its window.
pub data Bucket { floor: Part, is_near: Bool, blocks: List<Block> }

// How much of `part` the bucket has, or some of its blocks have.
pub spec fn Bucket.total(self, part: Int) -> Int { in_blocks(@blocks, @is_near, @key(part)) }

pub spec fn Bucket.key(self, part: Int) -> Int {
  if @is_near { part - @floor } else { part }
}

pub spec fn Bucket.is_sound(self) -> Bool {
  (if @is_near { @floor % window_size == 0 } else { has_pairs(@blocks) })
    and every part: Part { part >= @floor or @total(part) == 0 }
}

pub type RadixHeap {
  pub spare_blocks: List<Block> = [],
  buckets: Buckets,
  region: Part = 0,
  far_floors: List<Part> = List.filled(far_buckets, Int.max_value()),
}
  claim @far_floors.size == far_buckets and @region <= Int.max_value() >> region_bits

  // A far bucket's floor, and all its demand, are in its own range.
  claim every far, floor in @far_floors {
    if @buckets.used.has(near_buckets + far) {
      index_of(floor, @region) == near_buckets + far
    } else {
      floor == Int.max_value()
    }
  }

  claim every far, floor in @far_floors {
    every part: Part {
      @buckets.total(near_buckets + far, part) == 0
        or (index_of(part, @region) == near_buckets + far and part >= floor)
    }
  }

// How much of `part` the heap has. Each method claims what it does to this.
pub spec fn RadixHeap.held(self, part: Int) -> Int {
  claim result >= 0

  index = index_of(part, @region)
  @buckets.total(index, if index < near_buckets { part % window_size } else { part })
}

// The bucket for a part, which is -1 if it's before the current region.
spec fn index_of(part: Int, current: Int) -> Int {
  region = part / (1 << region_bits)
  if part < 0 or region < current { return -1 }
  if region == current {
    part / window_size % near_buckets
  } else {
    near_buckets + far_index_of(region, current)
  }
}

spec fn far_index_of(region: Int, current: Int) -> Int {
  if region / (1 << 8) == current / (1 << 8) { return region % 256 }
  if region / (1 << 16) == current / (1 << 16) { return 256 + region / (1 << 8) % 256 }
  if region / (1 << 24) == current / (1 << 24) { return 512 + region / (1 << 16) % 256 }
  if region / (1 << 32) == current / (1 << 32) { return 768 + region / (1 << 24) % 256 }
  1024 + region / (1 << 32)
}

proof fn buckets_are_in_order(lower: Part, higher: Part, current: Part) {
  require lower <= higher
  claim index_of(lower, current) <= index_of(higher, current)
}

// When the heap moves on to a far bucket's region, the later buckets stay right.
proof fn later_buckets_stay(floor: Part, part: Part, current: Part) {
  require near_buckets <= index_of(floor, current)
  claim if index_of(floor, current) < index_of(part, current) {
    index_of(part, floor >> region_bits) == index_of(part, current)
  }

  claim if index_of(floor, current) >= index_of(part, current) {
    index_of(part, floor >> region_bits) <= index_of(floor, current)
  }
}

pub fn RadixHeap.new(block_size: BlockSize) -> RadixHeap {
  claim every part: Part { result.held(part) == 0 }

  RadixHeap { buckets: Buckets.new(block_size) }
}

pub fn RadixHeap.block_size(self) -> BlockSize { @buckets.block_size }

// How many blocks are in buckets.
pub fn RadixHeap.block_count(self) -> Int { @buckets.block_count }

// A supply of blocks that have never been used. They take their memory when they are.
pub fn new_blocks() -> List<Block> { List.filled(block_batch, []) }

// The part mustn't be in a window that's before one that has been popped.
pub inline fn RadixHeap.push(edit self, demand: Demand) {
  claim @region == old @region
  claim every part: Part {
    @held(part) == (old self).held(part) + demand.amount_of(part)
  }

  region = demand.part >> region_bits
  if region == @region {
    index = (demand.part >> window_bits) & (near_buckets - 1)
    return @buckets.push_entries_of(index, demand, edit @spare_blocks)
  }

  if region < @region { panic("demand was pushed behind the heap's region") }
  far = far_index(region, @region)
  @far_floors[far] = min(@far_floors[far], demand.part)
  @buckets.push_pair(near_buckets + far, demand, edit @spare_blocks)
}

inline fn far_index(region: Int, current: Int) -> Int {
  proved require 0 <= current < region <= Int.max_value() >> region_bits
  claim result == far_index_of(region, current) by bits

  level = ((region ^ current).bit_width() - 1) / digit_bits
  level * digit_values + ((region >> (level * digit_bits)) & (digit_values - 1))
}

// Like `push`, but it calls for `more_blocks` when it has no spare ones.
pub inline fn RadixHeap.push_supplied(edit self, demand: Demand, more_blocks: fn() -> List<Block>) {
  claim every part: Part {
    @held(part) == (old self).held(part) + demand.amount_of(part)
  }

  if @spare_blocks.is_empty() { @spare_blocks = more_blocks() }
  @push(demand)
}

pub fn RadixHeap.push_all(edit self, demands: [Demand], more_blocks: fn() -> List<Block>) {
  claim every part: Part {
    @held(part) == (old self).held(part) + total_for(demands, part)
  }

  for demand in demands { @push_supplied(demand, more_blocks) }
}

// Pushes the entries that have a quantity. Each is for the window at its distance from `base`,
// which starts one.
pub fn RadixHeap.push_entries(
  edit self,
  base: Part,
  distances: [u32],
  entries: [Entry],
  more_blocks: fn() -> List<Block>,
) {
  require distances.size == entries.size
  proved require base % window_size == 0
  claim every part: Part {
    @held(part) == (old self).held(part) + in_entries(base, distances, entries, entries.size, part)
  }

  offset = (base >> window_bits) - (@region << (region_bits - window_bits))
  var row = 0
  loop {
    invariant every part: Part {
      @held(part) == (old self).held(part) + in_entries(base, distances, entries, row, part)
    }

    spec first = row
    row = @buckets.push_while_room(offset, distances, entries, row)
    prove every part: Part {
      in_entries(base, distances, entries, row, part)
        == in_entries(base, distances, entries, first, part) + in_rows(
          offset,
          distances,
          entries,
          first,
          row,
          part / window_size - @region * near_buckets,
          part % window_size,
        )
    }

    if row == entries.size { return }
    @push_supplied(unpack(window_start(base + distances[row]), entries[row]), more_blocks)
    row += 1
  }
}

// How much of `part` the first `count` of those entries have.
pub spec fn in_entries(
  base: Int,
  distances: [u32],
  entries: [Entry],
  count: Int,
  part: Int,
) -> Int {
  in_rows(base / window_size, distances, entries, 0, count, part / window_size, part % window_size)
}

// No part in the heap is below this. It's none if the heap is empty.
pub fn RadixHeap.floor(self) -> Part? {
  claim every part: Part {
    @held(part) == 0 or (result is some(floor) and floor <= part)
  }

  if @buckets.used.is_empty() { return none }
  floor = @floor_of(@buckets.used.first())
  prove every part: Part { part >= floor or @held(part) == 0 } by {
    buckets_are_in_order(min(part, floor), floor, @region)
  }

  floor
}

// Removes the first bucket, unless all demand is beyond the window that ends at `limit`. A far one
// is spread instead if it reaches beyond the limit, or has more than `max_far_blocks`.
pub fn RadixHeap.pop_through(
  edit self,
  limit: Int,
  max_far_blocks: Int,
  more_blocks: fn() -> List<Block>,
) -> Bucket? {
  // What leaves the heap is just what's in the bucket.
  claim every part: Part {
    @held(part) + (result?.total(part) else 0) == (old self).held(part)
  }

  // It goes on until nothing is left up to the limit, and gives nothing that's beyond its window.
  claim if result is none {
    every part: Part { part > limit or @held(part) == 0 }
  }

  claim if result is some(bucket) {
    bucket.is_sound()
      and every part: Part { window_start(part) <= limit or bucket.total(part) == 0 }
  }

  while @floor() is some(floor) and floor <= limit {
    invariant every part: Part { @held(part) == (old self).held(part) }

    index = @buckets.used.first()
    ceiling = @ceiling_of(index)
    bucket = @remove(index)
    if bucket.is_near or (ceiling <= limit and bucket.blocks.size <= max_far_blocks) {
      return bucket
    }

    @move_to(bucket.floor)
    @absorb(bucket, more_blocks)
  }

  none
}

// The other buckets stay right, since the digits that chose them are the same in the floor's
// region.
inline fn RadixHeap.move_to(edit self, floor: Part) {
  proved require index_of(floor, @region) >= near_buckets
  proved require every index in 0..=index_of(floor, @region) { not @buckets.used.has(index) }
  claim every part: Part { @held(part) == (old self).held(part) }

  prove every part: Part {
    if index_of(floor, @region) < index_of(part, @region) {
      index_of(part, floor >> region_bits) == index_of(part, @region)
    } else {
      index_of(part, floor >> region_bits) <= index_of(floor, @region)
    }
  } by {
    later_buckets_stay(floor, part, @region)
  }

  @region = floor >> region_bits
}

pub spec fn held_by(heaps: [RadixHeap], part: Int) -> Int { heaps.sum(heap => heap.held(part)) }

pub fn floor_of_all(heaps: [RadixHeap]) -> Part? {
  claim every heap in heaps {
    every part: Part {
      heap.held(part) == 0 or (result is some(floor) and floor <= part)
    }
  }

  heaps.filter_map(heap => heap.floor()).min()
}

// Pops as if the heaps were one. The heap with the lowest floor first takes over whatever the
// others have in the range of its first bucket.
pub fn pop_from_all(
  edit heaps: [RadixHeap],
  limit: Int,
  max_far_blocks: Int,
  more_blocks: fn() -> List<Block>,
) -> Bucket? {
  claim every part: Part {
    held_by(heaps, part) + (result?.total(part) else 0) == held_by(old heaps, part)
  }

  lowest = try heaps.find_min_by(heap => (heap.floor() is none, heap.floor() else 0))
  if heaps[lowest].buckets.used.is_empty() { return none }
  ceiling = heaps[lowest].ceiling_of(heaps[lowest].buckets.used.first())
  for other in 0..heaps.size {
    invariant every part: Part { held_by(heaps, part) == held_by(old heaps, part) }

    while other != lowest and heaps[other].floor() is some(floor) and floor <= ceiling {
      heaps[lowest].absorb(heaps[other].remove(heaps[other].buckets.used.first()), more_blocks)
    }
  }

  heaps[lowest].pop_through(limit, max_far_blocks, more_blocks)
}

simd fn RadixHeap.absorb(edit self, take bucket: Bucket, more_blocks: fn() -> List<Block>) {
  proved require bucket.is_sound()
  claim every part: Part {
    @held(part) == (old self).held(part) + (old bucket).total(part)
  }

  if bucket.is_near and bucket.floor >> region_bits == @region {
    return @buckets.put((bucket.floor >> window_bits) & (near_buckets - 1), bucket.blocks)
  }

  while bucket.blocks.pop() is some(block) {
    invariant bucket.is_near or has_pairs(bucket.blocks)
    invariant every part: Part {
      @held(part) + bucket.total(part) == (old self).held(part) + (old bucket).total(part)
    }

    if bucket.blocks.last() is some(next) { fetch(next) }
    @push_block(bucket, block, more_blocks)
    @spare_blocks.push(block)
  }
}

inline fn RadixHeap.push_block(
  edit self,
  bucket: Bucket,
  block: [u64],
  more_blocks: fn() -> List<Block>,
) {
  proved require if bucket.is_near { bucket.floor % window_size == 0 } else { block.size % 2 == 0 }
  claim every part: Part {
    @held(part) == (old self).held(part) + in_block(block, bucket.is_near, bucket.key(part))
  }

  spec var words = 0
  for_each_demand(bucket, block, demand => {
    invariant 0 <= words <= block.size
    invariant every part: Part {
      @held(part)
        == (old self).held(part) + in_block(block[..words], bucket.is_near, bucket.key(part))
    }

    @push_supplied(demand, more_blocks)
    spec words += if bucket.is_near { 1 } else { 2 }
  })
}

// Moves the demand that's needed last to an empty heap, until at most `kept_blocks` are left.
pub fn RadixHeap.move_last(edit self, kept_blocks: Size, edit other: RadixHeap) {
  require other.buckets.used.is_empty()
  claim every part: Part {
    @held(part) + other.held(part) == (old self).held(part) and (old other).held(part) == 0
  }

  other.region = @region
  if kept_blocks == 0 {
    swap(edit self, edit other)
    return swap(edit @spare_blocks, edit other.spare_blocks)
  }

  while @block_count() > kept_blocks {
    invariant other.region == @region and every index: Int {
      not (@buckets.used.has(index) and other.buckets.used.has(index))
    }

    index = @buckets.used.last()
    bucket = @remove(index)
    if not bucket.is_near { other.far_floors[index - near_buckets] = bucket.floor }
    other.buckets.put(index, bucket.blocks)
  }
}

inline fn RadixHeap.floor_of(self, index: Int) -> Part {
  claim if @buckets.used.has(index) { index_of(result, @region) == index }
  claim if 0 <= index < near_buckets {
    result == @region * (1 << region_bits) + index * window_size
  }

  if index >= near_buckets { return @far_floors[index - near_buckets] }
  (@region << region_bits) | (index << window_bits)
}

fn RadixHeap.ceiling_of(self, index: Int) -> Part {
  claim if @buckets.used.has(index) {
    every part: Part { index_of(part, @region) != index or part <= result }
  }

  floor = @floor_of(index)
  if index < near_buckets { return window_end(floor) }
  far_ceiling(floor, (index - near_buckets) / digit_values)
}

// The last part number that has the same digits as `floor`, from the one at `level` up.
inline fn far_ceiling(floor: Part, level: Int) -> Part {
  require 0 <= level < 5
  claim every part: Part { not has_same_digits(part, floor, level) or part <= result } by bits

  floor | ((1 << (region_bits + level * digit_bits)) - 1)
}

spec fn has_same_digits(a: Part, b: Part, level: Int) -> Bool {
  (level == 0 and a / (1 << 27) == b / (1 << 27))
    or (level == 1 and a / (1 << 35) == b / (1 << 35))
    or (level == 2 and a / (1 << 43) == b / (1 << 43))
    or (level == 3 and a / (1 << 51) == b / (1 << 51))
    or (level == 4 and a / (1 << 59) == b / (1 << 59))
}

fn RadixHeap.remove(edit self, index: Int) -> Bucket {
  proved require @buckets.used.has(index)
  claim result.is_sound() and result.is_near == (index < near_buckets) and @region == old @region
  claim result.floor == (old self).floor_of(index)
  claim every other: Int {
    @buckets.used.has(other) == (other != index and (old @buckets).used.has(other))
  }

  claim every part: Part { @held(part) + result.total(part) == (old self).held(part) }
  claim every part: Part { index_of(part, @region) == index or result.total(part) == 0 }

  floor = @floor_of(index)
  if index >= near_buckets { @far_floors[index - near_buckets] = Int.max_value() }
  Bucket { floor, is_near: index < near_buckets, blocks: @buckets.remove(index) }
}

// Visits the demand in one of the bucket's blocks.
pub inline fn for_each_demand(bucket: Bucket, block: [u64], visit: fn(Demand)) {
  if bucket.is_near {
    for packed in block { visit(unpack(bucket.floor, packed)) }
    return
  }

  for pair in 0..block.size / 2 { visit(pair_at(block, pair)) }
}

pub inline fn pair_at(block: [u64], pair: Int) -> Demand {
  Demand { part: Int(block[2 * pair]), quantity: Int(block[2 * pair + 1]) }
}

// Starts to bring a block into the cache.
pub inline fn fetch(block: [u64]) {
  for at in 0..block.size by 8 { block.prefetch(at) }
}
