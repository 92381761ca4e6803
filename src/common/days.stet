// The dates that a plan can have, as numbers of days.
import time { Date }

pub const first_date = Date { year: 2000, month: 1, day: 1 }
pub const last_date = Date { year: 2099, month: 12, day: 31 }
pub const day_count = 36_525

// The size of YYYY-MM-DD.
pub const date_bytes = 10

// Days since the first date.
pub type Day = Int where 0 <= it < day_count

const first_day_number = first_date.day_number()

// Accepts only a real date that's in range, and is written as YYYY-MM-DD.
pub fn parse(text: [u8]) -> Day? {
  Day.of((try Date.parse(text)).day_number() - first_day_number)
}

pub fn date_of(day: Day) -> Date { Date.from_day_number(first_day_number + day) }
