// The priority queue that carries demand forward to the parts that the sweep hasn't reached.
//
// It remembers the last part that was collected. Callers have to prove that they only collect and
// post beyond that, so no part is processed twice, and no demand arrives too late.
import ./demand { Demand, Part }
import ./lots { Quantity }
import ./mistakes { BadTotal }
import ./radix_heap { RadixHeap }

pub type Queue { pub readonly last_collected: Int = -1, memory: RadixHeap = RadixHeap.new() }

pub fn Queue.new() -> Queue {
  claim result.last_collected == -1

  Queue {}
}

pub inline fn Queue.post(edit self, demand: Demand) {
  proved require demand.part > @last_collected
  claim @last_collected == old @last_collected

  @memory.push(demand)
}

// Removes and returns all the demand for a part. It fails if a part with demand was passed over.
pub inline fn Queue.collect(edit self, part: Part) -> Quantity {
  proved require part > @last_collected
  claim @last_collected == part

  @last_collected = part
  demand = @memory.pop_through(part) else return 0
  if demand.part < part { fail BadTotal.unknown_part(demand.part) }
  demand.quantity
}

// Fails if there's demand that was never collected.
pub fn Queue.finish(edit self) {
  if @memory.pop_through(Int.max_value()) is some(left) { fail BadTotal.unknown_part(left.part) }
}
