// A checksum of demand, which doesn't depend on its order or on how it's split up. The sweep keeps
// one of what it posts and one of what it collects, and gives no list unless they're the same. That
// covers what no claim can follow: the way from core to core, and out to the disk and back. Changes
// can cancel out in a sum, so damage on the disk is left to seals.stet.
import ./demand { Demand, Part }
import ./lots { Quantity }

// What a quantity is counted under: a day in the checksum of a schedule, and otherwise a part.
pub type PartOrDay = Int where it >= 0

pub type Checksum { sum: u64 = 0 }

pub fn Checksum.new() -> Checksum { Checksum {} }

pub inline fn Checksum.add(edit self, key: PartOrDay, quantity: Quantity) {
  @sum = @sum +% term(u64(key), u64(quantity))
}

// Adds `each` of the part for every one in a schedule. `dates` is the schedule's checksum.
pub inline fn Checksum.add_dated(edit self, part: Part, each: Quantity, dates: Checksum) {
  @sum = @sum +% term(u64(part), u64(each)) *% dates.sum
}

pub fn Checksum.plus(self, other: Checksum) -> Checksum { Checksum { sum: @sum +% other.sum } }

pub fn of_demands(demands: [Demand]) -> Checksum {
  var found = Checksum {}
  for demand in demands { found.add(demand.part, demand.quantity) }
  found
}

// These two let a loop keep a sum of terms in each lane of a vector.
pub inline fn of_sums(sums: [u64]) -> Checksum {
  var found = Checksum {}
  for sum in sums { found.sum = found.sum +% sum }
  found
}

// The factor is odd, so that no quantity's product wraps around to 0.
pub inline fn term(key: u64, quantity: u64) -> u64 { ((key <<% 1) | 1) *% quantity }
