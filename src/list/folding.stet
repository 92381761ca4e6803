// Adds up the entries for parts that recur often in a window, such as fasteners, so that a run is
// shorter. Recent entries are held in a small table, and one leaves when another wants its place.
import ./buckets { Block }
import ./radix_heap { fetch }
import ./windows { Entry, entry_quantity, entry_slot, total_at, window_size }

const min_entries = 256
const max_places = 8192

// Two entries below this aren't scaled, and neither is their sum.
const small_entries = u64(1) << 62

pub spec fn total_in(blocks: [Block], slot: Int) -> Int {
  blocks.sum(block => total_at(block, slot))
}

// Moves some of the blocks' entries to `held`, keeping the total for each part. It gives up if
// fewer than a quarter of the first entries are for a part that's held already.
pub fn fold(edit blocks: [Block], edit held: List<Entry>) {
  claim every slot: Int {
    total_in(blocks, slot) + total_at(held, slot) == total_in(old blocks, slot)
  }

  held.clear()
  count = blocks.sum(block => block.size)
  if count < min_entries { return }
  held.grow_to(min(1 << ((count / 8).bit_width() - 1), max_places), 0)

  var seen = 0, folded = 0
  for index in 0..blocks.size {
    invariant every slot: Int {
      total_in(blocks, slot) + total_at(held, slot) == total_in(old blocks, slot)
    }

    if seen >= held.size and 4 * folded < seen { break }
    if blocks.get(index + 1) is some(next) { fetch(next) }
    seen += blocks[index].size
    folded += fold_block(edit blocks[index], edit held)
  }

  spec unpacked = held
  var kept = 0
  for place in 0..held.size {
    invariant 0 <= kept <= place
      and held.size == unpacked.size
      and held[place..] == unpacked[place..]
    invariant every slot: Int {
      total_at(held[..kept], slot) == total_at(unpacked[..place], slot)
    }

    entry = held[place]
    held[kept] = entry
    kept += Int(entry != 0)
  }

  held.truncate(kept)
}

// Returns how many entries were added to one that was held. An empty place has 0.
simd fn fold_block(edit block: Block, edit held: [Entry]) -> Int {
  require held.size.is_power_of_two()
  claim every slot: Int {
    total_at(block, slot) + total_at(held, slot)
      == total_at(old block, slot) + total_at(old held, slot)
  }

  var kept = 0, folded = 0
  for index in 0..block.size {
    invariant 0 <= kept <= index
      and block.size == old block.size
      and block[index..] == (old block)[index..]
    invariant every slot: Int {
      total_at(block[..kept], slot) + total_at(held, slot)
        == total_at((old block)[..index], slot) + total_at(old held, slot)
    }

    entry = block[index]
    edit place = held[Int(entry & u64(held.size - 1))]
    older = place
    is_same = ((older ^ entry) % window_size) | ((older | entry) / small_entries) == 0
    evicted = if is_same { 0 } else { older }
    place = entry + ((older - evicted) & ~u64(window_size - 1))
    prove if is_same {
      entry_slot(place) == entry_slot(entry) and entry_slot(older) == entry_slot(entry)
    } else {
      place == entry
    }

    prove if is_same {
      entry_quantity(place) == entry_quantity(entry) + entry_quantity(older)
    }

    block[kept] = evicted
    kept += Int(evicted != 0)
    folded += Int(is_same)
  }

  block.truncate(kept)
  folded
}
