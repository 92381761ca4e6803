import random
import ../common/demand { Demand }
import ./plain_queue { PlainQueue }
import ./radix_heap { Bucket }
import ./windows { entries_of }

fn totals_of(blocks: [Block]) -> Map<Int, i128> {
  var plain = PlainQueue {}
  plain.push_bucket(Bucket { floor: 0, is_near: true, blocks })
  plain.totals
}

// Returns how many entries are left of those for 2,000 random demands.
fn fold_random(seed: u64, parts: Int, most: Int) -> Int {
  var rng = random.new(seed), entries = List<Entry>(), held = List<Entry>()
  for _ in 0..2000 {
    added = Demand { part: rng.below(parts) * 33 % window_size, quantity: 1 + rng.below(most) }
    entries.append(entries_of(added))
  }

  var blocks = entries.chunks(64).map(chunk => chunk.list())
  before = totals_of(blocks)
  fold(edit blocks, edit held)
  expect totals_of(blocks + [held]) == before
  blocks.sum(block => block.size) + held.size
}

test "folding keeps each part's total, whatever the quantities" (seed: u64) {
  for parts in [1, 20, 300, window_size] {
    _ = fold_random(seed, parts, Int.max_value() >> [0, 15, 16, 17, 18, 50][Int(seed % 6)])
  }
}

test "a few common parts are left with an entry each" {
  expect fold_random(1, parts: 20, most: 1000) == 20
}
