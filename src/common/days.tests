test "every real date in range is the day after the last, and no other is read" {
  var next = 0
  for year in 1999..=2100 {
    february = if year % 4 == 0 { 29 } else { 28 }
    lengths = [0, 31, february, 31, 30, 31, 30, 31, 31, 30, 31, 30, 31, 0]
    for month, length in lengths {
      for day in 0..=32 {
        text = "{year}-{month.zero_pad(2)}-{day.zero_pad(2)}"
        if 2000 <= year <= 2099 and 1 <= day <= length {
          expect parse(text) == next and "{date_of(next)}" == text
          next += 1
        } else {
          expect parse(text) is none
        }
      }
    }
  }

  expect next == day_count and date_of(next - 1) == last_date
}

test "a date has to be written exactly as YYYY-MM-DD" {
  text =
    each("", "2027-3-15", "27-03-15", "20270315", "02027-03-15", "2027-03-15T00:00", "15-03-2027")
  expect parse(text) is none
}

test "a date with any other byte in it is refused" {
  var text = copy "2027-11-11".bytes
  text[each(0..10)] = each(' ', '+', '/', ':', ',', '\r', 'T', 0xb1)
  expect parse(text) is none
}
