// A slow and obvious queue of demand, for the tests of the fast ones.
import ../common/demand { Demand, Part }
import ./radix_heap { Bucket, for_each_demand }

pub type PlainQueue { pub totals: Map<Int, i128> = Map() }

pub fn PlainQueue.push(edit self, demand: Demand) {
  @totals.get_or_insert(demand.part, 0) += demand.quantity
}

pub fn PlainQueue.push_bucket(edit self, bucket: Bucket) {
  for block in bucket.blocks { for_each_demand(bucket, block, added => @push(added)) }
}

// Removes and returns the total for each part up to `limit`.
pub fn PlainQueue.pop_through(edit self, limit: Part) -> Map<Int, i128> {
  var popped = copy @totals
  popped.retain((part, _) => part <= limit)
  @totals.retain((part, _) => part > limit)
  popped
}

// A distance between parts. It's of any magnitude, but has few values, so parts often coincide.
pub data Distance { multiple: Multiple, shift: Shift }
pub type Multiple = Int where 0 <= it <= 3
pub type Shift = Int where 0 <= it <= 61

pub fn Distance.after(self, part: Part) -> Part { part.saturating_add(@multiple << @shift) }
