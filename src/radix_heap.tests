import random
import ./mistakes { BadTotal }
import ./plain_queue { Distance, PlainQueue }

type Step = push(Distance, u8) | pop_through(Distance) | drain

test "the heap agrees with a plain queue" (steps: List<Step>) {
  var heap = RadixHeap.new(), plain = PlainQueue {}, reached = 0
  for step in steps + [:drain] {
    match step {
      :push(distance, quantity) => {
        demand = Demand { part: distance.after(reached), quantity: Int(quantity) + 1 }
        heap.push(demand)
        plain.push(demand)
      }
      :pop_through(distance) => {
        limit = distance.after(reached)
        popped = heap.pop_through(limit)
        expect popped == plain.pop_through(limit)
        reached = popped?.part else limit
      }
      :drain => {
        heap.drain(demand => { expect demand == plain.pop_through(Int.max_value()) })
        expect plain.totals.is_empty() and heap.size == 0
      }
    }
  }
}

test "buckets of many blocks come out in order, with each part's total" {
  part_limit = 1 << each(10, 14, 20, 40, 62)
  var heap = RadixHeap.new(), plain = PlainQueue {}, rng = random.new(1)
  for quantity in 1..=20_000 {
    demand = Demand { part: rng.below(part_limit), quantity }
    heap.push(demand)
    plain.push(demand)
  }

  var drained = List<(Int, Int)>()
  heap.drain(demand => drained.push((demand.part, demand.quantity)))
  expect drained == plain.totals.map((part, total) => (part, total)).sorted()
}

test "blocks are reused" {
  var heap = RadixHeap.new()
  for _ in 0..10 {
    for _ in 0..10 * block_size { heap.push(Demand { part: window_size, quantity: 1 }) }
    heap.drain(_ => {})
  }

  expect heap.spare_blocks.size == 10
}

fn push_and_drain(demands: [Demand]) {
  var heap = RadixHeap.new()
  for demand in demands { heap.push(demand) }
  heap.drain(_ => {})
}

test "a total that's too large is refused" {
  part = each(0, Int.max_value())
  demands = [Demand { part, quantity: Int.max_value() }, Demand { part, quantity: 1 }]
  expect push_and_drain(demands) fails BadTotal.too_large(named) and named == part
}
