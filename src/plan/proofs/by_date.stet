// Why dealing by each digit in turn puts the lines in order.
part of by_date

spec fn digit(line: [u8], place: Int) -> Int { rank(line) / max(place, 1) % pile_count }

spec fn on_day(lines: [List<u8>], day: Int) -> [List<u8>] {
  lines.filter(line => rank(line) == day)
}

spec fn in_pile(lines: [List<u8>], place: Int, pile: Int) -> [List<u8>] {
  lines.filter(line => digit(line, place) == pile)
}

// The lines of the first `count` piles.
spec fn dealt(lines: [List<u8>], place: Int, count: Int) -> [List<u8>] {
  if count <= 0 {
    []
  } else {
    dealt(lines, place, count - 1) + in_pile(lines, place, count - 1)
  }
}

spec fn is_sorted_below(lines: [List<u8>], place: Int) -> Bool {
  lines.sorted((a, b) => rank(a) % max(place, 1) < rank(b) % max(place, 1))
}

proof fn dealing_keeps_lines(lines: [List<u8>], place: Int, count: Int, line: List<u8>) {
  claim dealt(lines, place, count).count_of(line)
    == if digit(line, place) < count { lines.count_of(line) } else { 0 }
}

proof fn pile_has_whole_days(lines: [List<u8>], place: Int, pile: Int, day: Int) {
  require place >= 1, day >= 0
  claim on_day(in_pile(lines, place, pile), day)
    == if day / place % pile_count == pile { on_day(lines, day) } else { [] }

  if lines.size > 0 {
    pile_has_whole_days(lines[..lines.size - 1], place, pile, day)
  }
}

proof fn dealing_keeps_ties(lines: [List<u8>], place: Int, count: Int, day: Int) {
  require place >= 1, day >= 0
  claim on_day(dealt(lines, place, count), day)
    == if day / place % pile_count < count { on_day(lines, day) } else { [] }

  if count <= 0 { return }
  dealing_keeps_ties(lines, place, count - 1, day)
  pile_has_whole_days(lines, place, count - 1, day)
}

proof fn dealing_sorts(lines: [List<u8>], place: Int, count: Int) {
  require place == 1 or place == pile_count or place == pile_count * pile_count
  require is_sorted_below(lines, place)
  claim is_sorted_below(dealt(lines, place, count), place * pile_count)
  claim every line in dealt(lines, place, count) { digit(line, place) < count }
}

// A deal only moves lines, and sorts them by one more digit.
proof fn one_deal(lines: [List<u8>], place: Int) {
  require place == 1 or place == pile_count or place == pile_count * pile_count
  require is_sorted_below(lines, place)

  spec moved = dealt(lines, place, pile_count)
  claim is_permutation(moved, lines) and is_sorted_below(moved, place * pile_count)
  claim every day in 0..=day_count { on_day(moved, day) == on_day(lines, day) }

  dealing_sorts(lines, place, pile_count)
  prove every line in moved + lines { moved.count_of(line) == lines.count_of(line) } by {
    dealing_keeps_lines(lines, place, pile_count, line)
  }

  prove every day in 0..=day_count { on_day(moved, day) == on_day(lines, day) } by {
    dealing_keeps_ties(lines, place, pile_count, day)
  }
}
