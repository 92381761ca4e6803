import random
import ../common/demand { Positive }
import ./plain_queue { Distance, PlainQueue }
import ./windows { window_end, window_size, window_start }

type Step = push(Distance, Positive) | pop_through(Distance, Bool) | move_last(u8)

// Returns the total for each part up to `limit`, and checks that the buckets come in order.
fn pop_all(edit heap: RadixHeap, limit: Part, max_far_blocks: Int) -> Map<Int, i128> {
  var popped = PlainQueue {}, highest = -1
  while heap.pop_through(limit, max_far_blocks, () => []) is some(bucket) {
    expect bucket.floor > highest and (bucket.is_near or bucket.blocks.size <= max_far_blocks)
    var one = PlainQueue {}
    one.push_bucket(bucket)
    expect one.totals.all((part, _) => part >= bucket.floor)
    highest = one.totals.keys().max() else panic("an empty bucket")
    popped.push_bucket(bucket)
    heap.spare_blocks.append(take bucket.blocks)
  }

  popped.totals
}

test "the heap agrees with a plain queue" (steps: List<Step>) {
  var heap = RadixHeap.new(2), other = RadixHeap.new(2), plain = PlainQueue {}, reached = 0
  for step in steps {
    match step {
      :push(distance, quantity) => {
        heap.push(Demand { part: distance.after(reached), quantity })
        plain.push(Demand { part: distance.after(reached), quantity })
      }
      :pop_through(distance, spreads) => {
        limit = window_end(distance.after(reached))
        expect pop_all(edit heap, limit, if spreads { 0 } else { 9 }) == plain.pop_through(limit)
        reached = window_start(limit)
      }
      :move_last(kept) => {
        heap.move_last(kept % 8, edit other)
        expect heap.block_count() <= kept % 8
        if other.floor() is some(floor) {
          var later = copy plain.totals
          later.retain((part, _) => part >= floor)
          plain.totals.retain((part, _) => part < floor)
          expect pop_all(edit other, Int.max_value(), 1) == later
        }
      }
    }
  }

  expect pop_all(edit heap, Int.max_value(), 1) == plain.totals and heap.block_count() == 0
}

test "buckets of many blocks come out in order, with each part's total" {
  part_limit = 1 << each(10, 14, 20, 40, 62)
  var heap = RadixHeap.new(32), plain = PlainQueue {}, rng = random.new(1)
  for quantity in 1..=20_000 {
    added = Demand { part: rng.below(part_limit), quantity }
    heap.push(added)
    plain.push(added)
  }

  expect pop_all(edit heap, Int.max_value(), 2) == plain.totals
}

test "blocks are reused" {
  var heap = RadixHeap.new(32)
  for _ in 0..10 {
    for _ in 0..10 * 32 { heap.push(Demand { part: window_size, quantity: 1 }) }
    _ = pop_all(edit heap, Int.max_value(), 2)
  }

  expect heap.spare_blocks.size == 10
}
