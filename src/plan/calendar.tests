import ./schedule { Dated }

type Dates = List<Dated> where it.size > 0
type Each = Int where 1 <= it <= 1 << 32

test "schedules add up by date" (posts: List<(Dates, Each)>) {
  var calendar = Calendar.new(), sums = Map<Int, i128>()
  for (dates, each) in posts {
    calendar.add(schedule.pack(dates.sorted_by(dated => dated.day)), each)
    for dated in dates {
      sums.get_or_insert(dated.day, 0) += i128(dated.quantity) * each
    }
  }

  expected = sums.map((due, quantity) => Need { due, quantity }).sorted_by(need => need.due)
  expect calendar.take_needs() == expected
  expect calendar.take_needs() == []
}

test "a part may be needed on every date, and beyond the largest number" {
  packed =
    schedule.pack(List.filled_by(day_count, day => Dated { day, quantity: Int.max_value() - day }))
  var calendar = Calendar.new()
  for _ in 0..3 { calendar.add(packed, 1) }
  expect calendar.take_needs()
    == List.filled_by(day_count, due => Need { due, quantity: 3 * i128(Int.max_value() - due) })
}
