// The demand that's held in memory, in a radix heap.
//
// A sweep never goes back, so demand needn't be ordered until its part is near. Part numbers are
// divided into windows. Demand in the current window is added up in a table. The rest is appended
// to a bucket, which is chosen by the highest digit in which its window's number differs from the
// current one's. When the table is empty, the first bucket is spread over the table and the buckets
// for lower digits. So an entry moves at most once for each digit, and always to the end of a list,
// where a binary heap of this size would miss the cache on every pop.
import ./demand { Demand, Part, add_up }

const window_bits = 12
const window_size = 1 << window_bits
const digit_bits = 8
const digit_values = 1 << digit_bits
const bucket_count = (63 - window_bits).ceil_div(digit_bits) * digit_values

// Buckets are made of equal blocks, which are reused, so memory follows the number of entries.
const block_size = 256

// How many entries ahead to fetch. The processor can't follow so many short lists by itself.
const prefetch_distance = 8

type Bucket {
  lowest: Part = Int.max_value(),
  open_block: List<Demand> = [],
  full_blocks: List<List<Demand>> = [],
}

pub type RadixHeap {
  pub readonly size: Int = 0,  // the number of entries in the table and the buckets
  window: Part = 0,
  totals: List<Int> = List.filled(window_size, 0),
  used_totals: IndexSet = IndexSet {},
  buckets: List<Bucket> = List.filled(bucket_count, Bucket {}),
  used_buckets: IndexSet = IndexSet {},
  spare_blocks: List<List<Demand>> = [],
}

pub fn RadixHeap.new() -> RadixHeap { RadixHeap {} }

// The part mustn't be lower than one that has been popped, unless the heap was drained since.
pub inline fn RadixHeap.push(edit self, demand: Demand) {
  window = demand.part >> window_bits
  if window < @window { panic("demand was pushed behind the heap's window") }
  if window == @window {
    slot = demand.part & (window_size - 1)
    @size += Int(@totals[slot] == 0)
    @totals[slot] = add_up(demand.part, @totals[slot], demand.quantity)
    @used_totals.add(slot)
    return
  }

  level = ((window ^ @window).bit_width() - 1) / digit_bits
  index = level * digit_values + ((window >> (level * digit_bits)) & (digit_values - 1))
  if @buckets[index].open_block.size % block_size == 0 { @start_block(index) }
  edit bucket = @buckets[index]
  bucket.open_block.prefetch(bucket.open_block.size + prefetch_distance)
  bucket.open_block.push(demand)
  bucket.lowest = min(bucket.lowest, demand.part)
  @size += 1
}

// Removes the lowest part and returns all of its demand, unless that part is above `limit`.
pub inline fn RadixHeap.pop_through(edit self, limit: Part) -> Demand? {
  if @used_totals.is_empty() {
    if @used_buckets.is_empty() or @buckets[@used_buckets.first()].lowest > limit { return none }
    @spread_first_bucket()
  }

  slot = @used_totals.first()
  part = (@window << window_bits) | slot
  if part > limit { return none }
  @used_totals.remove(slot)
  @size -= 1
  Demand { part, quantity: replace(edit @totals[slot], 0) }
}

// Empties the heap in order of part, with one call for each part.
pub fn RadixHeap.drain<E>(edit self, visit: fn(Demand) fails E) {
  while @pop_through(Int.max_value()) is some(demand) { visit(demand) }
  @window = 0
}

fn RadixHeap.start_block(edit self, index: Int) {
  var block = @spare_blocks.pop() else List<Demand>()
  block.reserve(block_size)
  edit bucket = @buckets[index]
  previous = replace(edit bucket.open_block, block)
  if previous.is_empty() { @used_buckets.add(index) } else { bucket.full_blocks.push(previous) }
}

// Moves the window to the lowest part. The other buckets stay right, since the digits that chose
// them are the same in the new window's number.
fn RadixHeap.spread_first_bucket(edit self) {
  index = @used_buckets.first()
  @used_buckets.remove(index)
  Bucket { lowest, open_block, full_blocks } = replace(edit @buckets[index], Bucket {})
  @window = lowest >> window_bits
  var block = open_block, waiting = full_blocks
  while waiting.pop() is some(next) {
    @spread_block(block, next)
    block = next
  }

  @spread_block(block, [])
}

// It also fetches the block that's `next` into the cache.
fn RadixHeap.spread_block(edit self, take block: List<Demand>, next: [Demand]) {
  @size -= block.size
  for index, demand in block {
    next.prefetch(index)
    @push(demand)
  }

  block.clear()
  @spare_blocks.push(block)
}

// A set of numbers below 4,096, whose lowest is found in two steps. Each bit of `used_words` says
// whether that word has any bit set.
type IndexSet { used_words: u64 = 0, words: [u64; 64] = [0; 64] }

inline fn IndexSet.is_empty(self) -> Bool { @used_words == 0 }

inline fn IndexSet.add(edit self, index: Int) {
  @words[index >> 6] |= u64(1) << (index & 63)
  @used_words |= u64(1) << (index >> 6)
}

inline fn IndexSet.remove(edit self, index: Int) {
  @words[index >> 6] &= ~(u64(1) << (index & 63))
  @used_words &= ~(u64(Int(@words[index >> 6] == 0)) << (index >> 6))
}

inline fn IndexSet.first(self) -> Int {
  word = @used_words.trailing_zeros()
  word * 64 + @words[word].trailing_zeros()
}
