// Puts the plan's lines in order of `order_by`. They're dealt into piles by one digit of the date
// at a time, lowest first. That's a radix sort, so it takes the same memory for any plan, and lines
// of one date stay as they were: by part, and then by due date.
import io
import ./days { day_count }
import ./seals { Damaged }
import ./spool { PieceSize, Spool, SpoolWriter }

// Three digits in this base cover every rank. Two would take too many open files.
const pile_count = 34

const date_bytes = 10
const stretch_bytes = 32 << 10

// A line's `order_by` as a day, or one past the last day if that's empty.
type Rank = Int where 0 <= it <= day_count

// Returns piles that are to be read one after another. Each keeps `piece_bytes` in memory, and the
// rest in `folder`.
pub fn sort(take lines: Spool, folder: Path, piece_bytes: PieceSize) -> List<Spool> {
  var piles: List<Spool> = [lines]
  for place in [1, pile_count, pile_count * pile_count] {
    piles = deal(piles, place, folder, piece_bytes)
  }

  piles
}

// `place` is what the digit is worth.
fn deal(take piles: List<Spool>, place: Int, folder: Path, piece_bytes: PieceSize) -> List<Spool> {
  var dealt = List.filled_by(pile_count, _ => SpoolWriter.new(folder, piece_bytes))
  for pile in take piles {
    for_each_line(pile, line => dealt[rank_of(line) / place % pile_count].add(line))
  }

  var finished = List<Spool>()
  for pile in take dealt { finished.push(pile.finish()) }
  finished
}

// `order_by` is the last field.
fn rank_of(line: [u8]) -> Rank {
  if line.ends_with(",\n") { return day_count }
  days.parse(line[..line.size - 1].last_items(date_bytes)) else panic("a line has no order_by")
}

// Passes on each line with its line break. A waiting plan that's cut short counts as damaged.
inline fn for_each_line(take lines: Spool, visit: fn([u8]) fails io.Error) {
  var text = List<u8>()
  while lines.unread > 0 {
    lines.read(
      min(lines.unread, stretch_bytes),
      edit text,
    ) catch io.Error { reason: :changed, .. } {
      fail Damaged {}
    }

    var start = 0
    while text[start..].find('\n') is some(size) {
      visit(text[start..start + size + 1])
      start += size + 1
    }

    text.remove_range(0, start)
  }

  if not text.is_empty() { panic("the plan's last line has no line break") }
}
