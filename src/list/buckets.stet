// The radix heap's buckets, by index. A near bucket's words are entries, and a far one's are parts
// and quantities in turn. The claims are about what a bucket has for a key, which is a slot in a
// near one and a part in a far one.
import ../common/demand { Demand }
import ../common/index_set { IndexSet }
import ./shelves { Shelves }
import ./windows {
  Entry, entry_quantity, entry_slot, for_each_entry, total_at, window_bits, window_size,
}

pub const near_buckets = 2048
pub const far_buckets = 1280
const all_buckets = near_buckets + far_buckets

// How many words ahead to fetch. The processor can't follow so many short lists by itself.
const prefetch_distance = 16

// Where the entries to come are known, the end of each one's block is fetched this many ahead.
const prefetch_rows = 40

// Buckets are made of equal blocks, which are reused, so memory follows the number of entries.
pub type Block = List<u64>
pub type BlockSize = Int where 2 <= it <= 1024 and it.is_power_of_two()

pub type Buckets {
  pub readonly block_size: BlockSize,
  pub readonly block_count: Int = 0,
  pub readonly used: IndexSet = IndexSet.new(),
  open: List<Block> = List.filled(all_buckets, []),
  full: Shelves = Shelves.new(all_buckets),
}
  claim @open.size == all_buckets and @full.stacks.size == all_buckets
  claim every index: Int { not @used.has(index) or 0 <= index < all_buckets }
  claim every index in 0..all_buckets {
    @used.has(index) or (@open[index].size == 0 and @full.stacks[index].size == 0)
  }

  claim every index in near_buckets..all_buckets {
    @open[index].size % 2 == 0 and has_pairs(@full.stacks[index])
  }

pub spec fn has_pairs(blocks: [Block]) -> Bool {
  every block in blocks { block.size % 2 == 0 }
}

pub spec fn in_pairs(block: [u64], part: Int) -> Int {
  claim result >= 0
  decreases block.size

  if block.size < 2 { return 0 }
  rest = block.size - 2
  in_pairs(block[..rest], part) + if block[rest] == part { Int(block[rest + 1]) } else { 0 }
}

pub spec fn in_block(block: [u64], is_near: Bool, key: Int) -> Int {
  claim result >= 0
  claim if is_near and not (0 <= key < window_size) { result == 0 }

  if is_near { total_at(block, key) } else { in_pairs(block, key) }
}

pub spec fn in_blocks(blocks: [Block], is_near: Bool, key: Int) -> Int {
  claim result >= 0
  claim if is_near and not (0 <= key < window_size) { result == 0 }

  blocks.sum(block => in_block(block, is_near, key))
}

// How much a bucket has for a key.
pub spec fn Buckets.total(self, index: Int, key: Int) -> Int {
  opaque

  claim result >= 0
  claim @used.has(index) or result == 0

  (some(open), some(full)) = (@open.get(index), @full.stacks.get(index)) else return 0
  in_block(open, index < near_buckets, key) + in_blocks(full, index < near_buckets, key)
}

// Whether just one bucket has been put to use, if it wasn't already.
pub spec fn Buckets.has_started(self, before: Buckets, index: Int) -> Bool {
  every other: Int {
    @used.has(other) == (other == index or before.used.has(other))
  }
}

pub fn Buckets.new(block_size: BlockSize) -> Buckets {
  claim every index: Int { not result.used.has(index) }

  Buckets { block_size }
}

// These take a block from `spare` if they need one, or else make one.
pub inline fn Buckets.push_entries_of(
  edit self,
  index: Int,
  demand: Demand,
  edit spare: List<Block>,
) {
  proved require 0 <= index < near_buckets
  claim @has_started(old self, index)
  claim every other: Int {
    every key: Int {
      @total(other, key)
        == (old self).total(other, key)
          + if other == index and key == demand.part % window_size { demand.quantity } else { 0 }
    }
  }

  for_each_entry(demand, packed => @push_entry(index, packed, edit spare))
}

inline fn Buckets.push_entry(edit self, index: Int, packed: Entry, edit spare: List<Block>) {
  proved require 0 <= index < near_buckets
  claim @has_started(old self, index)
  claim every other: Int {
    every key: Int {
      @total(other, key)
        == (old self).total(other, key)
          + if other == index and key == entry_slot(packed) { entry_quantity(packed) } else { 0 }
    }
  }

  @make_room(index, edit spare)
  @open[index].push(packed)
}

pub inline fn Buckets.push_pair(edit self, index: Int, demand: Demand, edit spare: List<Block>) {
  proved require near_buckets <= index
  claim @has_started(old self, index) and index < all_buckets
  claim every other: Int {
    every key: Int {
      @total(other, key)
        == (old self).total(other, key)
          + if other == index and key == demand.part { demand.quantity } else { 0 }
    }
  }

  @make_room(index, edit spare)
  edit block = @open[index]
  block.push(u64(demand.part))
  block.push(u64(demand.quantity))
}

inline fn Buckets.make_room(edit self, index: Int, edit spare: List<Block>) {
  claim @has_started(old self, index) and 0 <= index < all_buckets
  claim every other: Int {
    every key: Int { @total(other, key) == (old self).total(other, key) }
  }

  if @open[index].size & (@block_size - 1) == 0 { @start_block(index, edit spare) }
  @open[index].prefetch(@open[index].size + prefetch_distance)
}

fn Buckets.start_block(edit self, index: Int, edit spare: List<Block>) {
  claim @has_started(old self, index)
  claim every other: Int {
    every key: Int { @total(other, key) == (old self).total(other, key) }
  }

  var block = spare.pop() else Block()
  block.clear()
  block.reserve_exact(@block_size)
  previous = replace(edit @open[index], block)
  if previous.is_empty() { @used.add(index) } else { @full.push(index, previous) }
  @block_count += 1
}

// What the entries from `first` to `end` have for a slot of a window. Each is for the window that's
// at its distance from the start of window `offset`.
pub spec fn in_rows(
  offset: Int,
  distances: [u32],
  entries: [Entry],
  first: Int,
  end: Int,
  window: Int,
  slot: Int,
) -> Int {
  range_list(first, end).sum(row => {
    packed = entries.get(row) else 0
    if offset + (distances.get(row) else 0) / window_size == window and entry_slot(packed) == slot {
      entry_quantity(packed)
    } else {
      0
    }
  })
}

// Pushes entries from `first` until one needs a new block or isn't near, and returns its row.
pub inline fn Buckets.push_while_room(
  edit self,
  offset: Int,
  distances: [u32],
  entries: [Entry],
  first: Size,
) -> Int {
  proved require first <= entries.size
  claim first <= result <= entries.size and identical(@used, old @used)
  claim every index: Int {
    every key: Int {
      gain = in_rows(offset, distances, entries, first, result, index, key)
      if 0 <= index < near_buckets {
        @total(index, key) == (old self).total(index, key) + gain
      } else {
        @total(index, key) == (old self).total(index, key) and gain == 0
      }
    }
  }

  fill_blocks(edit @open[..near_buckets], @block_size, offset, distances, entries, first)
}

simd fn fill_blocks(
  edit blocks: [Block],
  block_size: BlockSize,
  offset: Int,
  distances: [u32],
  entries: [Entry],
  first: Size,
) -> Int {
  require distances.size == entries.size, blocks.size == near_buckets, -(1 << 48) < offset < 1 << 48
  proved require first <= entries.size
  claim first <= result <= entries.size
  claim every index, block in old blocks { block.size > 0 or blocks[index].size == 0 }
  claim every index: Int {
    every key: Int {
      in_rows(offset, distances, entries, first, result, index, key)
        == growth(old blocks, blocks, index, key)
    }
  }

  for row in first..entries.size {
    invariant every index, block in old blocks { block.size > 0 or blocks[index].size == 0 }
    invariant every index: Int {
      every key: Int {
        in_rows(offset, distances, entries, first, row, index, key)
          == growth(old blocks, blocks, index, key)
      }
    }

    if row + prefetch_rows < entries.size {
      later =
        blocks[(offset + (distances[row + prefetch_rows] >> window_bits)) & (near_buckets - 1)]
      later.prefetch(later.size + 1)
    }

    if entries[row] < window_size { continue }
    index = offset + (distances[row] >> window_bits)
    if not (0 <= index < near_buckets) { return row }
    edit block = blocks[index]
    if block.size & (block_size - 1) == 0 { return row }
    block.push(entries[row])
  }

  entries.size
}

spec fn growth(before: [Block], after: [Block], index: Int, slot: Int) -> Int {
  (some(was), some(now)) = (before.get(index), after.get(index)) else return 0
  total_at(now, slot) - total_at(was, slot)
}

// Adds the blocks that were removed from a bucket of the same kind.
pub fn Buckets.put(edit self, index: Int, take blocks: List<Block>) {
  proved require index < near_buckets or has_pairs(blocks)
  claim @has_started(old self, index) and 0 <= index < all_buckets
  claim every other: Int {
    every key: Int {
      @total(other, key)
        == (old self).total(other, key)
          + if other == index { in_blocks(old blocks, index < near_buckets, key) } else { 0 }
    }
  }

  @block_count += blocks.size
  @used.add(index)
  if @open[index].is_empty() { @open[index] = blocks.pop() else panic("no blocks") }
  spec rest = blocks
  for done, block in take blocks {
    invariant @full.stacks
      == (old @full).stacks.with_item_at(index, (old @full).stacks[index] + rest[..done])

    @full.push(index, block)
  }
}

// Empties a bucket, and returns its blocks.
pub fn Buckets.remove(edit self, index: Int) -> List<Block> {
  claim 0 <= index < all_buckets and (index < near_buckets or has_pairs(result))
  claim every other: Int {
    @used.has(other) == (other != index and (old @used).has(other))
  }

  claim every key: Int {
    in_blocks(result, index < near_buckets, key) == (old self).total(index, key)
  }

  claim every other: Int {
    every key: Int {
      other == index or @total(other, key) == (old self).total(other, key)
    }
  }

  var blocks: List<Block> = [@open[index].take()]
  while @full.pop(index) is some(block) {
    invariant @full.stacks.size == all_buckets and every other in 0..all_buckets {
      other == index or @full.stacks[other] == (old @full).stacks[other]
    }

    invariant every key: Int {
      in_blocks(blocks, index < near_buckets, key)
          + in_blocks(@full.stacks[index], index < near_buckets, key)
        == (old self).total(index, key)
    }

    blocks.push(block)
  }

  @used.remove(index)
  @block_count -= blocks.size
  blocks
}
