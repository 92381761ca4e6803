// Adds up one part's needs by date.
import ../common/days { day_count }
import ../common/demand { Positive }
import ../common/index_set { IndexSet }
import ./netting { Need }
import ./schedule

// Most parts are needed on few dates, so only the blocks that have any need are searched.
const block_days = 16

// A sum is exact even if it's too large, so what's refused doesn't depend on the order of adding.
pub type Calendar { sums: List<i128>, used_blocks: IndexSet }

pub fn Calendar.new() -> Calendar {
  Calendar { sums: List.filled(day_count.round_up(block_days), 0), used_blocks: IndexSet.new() }
}

// Adds `each` for every one in a packed schedule.
pub fn Calendar.add(edit self, packed: [u8], each: Positive) {
  schedule.for_each_date(packed, dated => {
    @sums[dated.day] += i128(dated.quantity) * each
    @used_blocks.add(dated.day / block_days)
  })
}

// Empties the calendar, and returns its needs in order of date.
pub fn Calendar.take_needs(edit self) -> List<Need> {
  var needs = List<Need>()
  while not @used_blocks.is_empty() {
    block = @used_blocks.first()
    @used_blocks.remove(block)
    for due in block * block_days..(block + 1) * block_days {
      if @sums[due] > 0 {
        needs.push(Need { due, quantity: replace(edit @sums[due], 0) })
      }
    }
  }

  needs
}
