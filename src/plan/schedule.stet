// How many of something are started or wanted on each date, packed as bytes. An assembly's schedule
// is packed once, and all its rows of the bill share it, so the queue sorts rows and not dates.
//
// After a header, it has the days from each date to the next, and then the quantities.
import ../common/days { Day }
import ../common/demand { Positive }
import ../common/packing { Width, reach }

const header_bytes = 8

pub data Dated { day: Day, quantity: Positive }

// There has to be a date, and they have to be in order.
pub fn pack(dates: [Dated]) -> List<u8> {
  gaps = List.filled_by(dates.size, at => u64(dates[at].day - dates[max(at - 1, 0)].day))
  quantities = dates.map(dated => u64(dated.quantity))
  gap_width = packing.width_of(packing.union(gaps))
  quantity_width = packing.width_of(packing.union(quantities))

  var bytes = List.filled(header_bytes + dates.size * (gap_width + quantity_width) + reach, u8(0))
  bytes.store_le32(0, u32(dates.size))
  bytes.store_le16(4, u16(dates[0].day))
  (bytes[6], bytes[7]) = (u8(gap_width), u8(quantity_width))
  gaps_end = packing.store(gaps, gap_width, edit bytes, header_bytes)
  _ = packing.store(quantities, quantity_width, edit bytes, gaps_end)
  bytes
}

pub inline fn for_each_date(packed: [u8], visit: fn(Dated)) {
  count: Int = packed.load_le32(0)
  (gap_width, quantity_width): (Width, Width) = (packed[6], packed[7])
  gaps = packed[header_bytes..]
  quantities = gaps[count * gap_width..]
  var day: Int = packed.load_le16(4)
  for at in 0..count {
    day += Int(packing.load(gaps, gap_width, at))
    visit(Dated { day, quantity: Int(packing.load(quantities, quantity_width, at)) })
  }
}
