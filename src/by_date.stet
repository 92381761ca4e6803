// Puts the plan's lines in order of `order_by`. They're dealt into piles by the date's low digit
// and gathered up, and then again by its high digit. That's a radix sort, so it takes the same
// memory for any plan, and lines of one date stay as they were: by part, and then by due date.
import io
import ./days { day_count }
import ./ledger { buffer_bytes }
import ./seals { Damaged }
import ./spool { PieceSize, Spool, SpoolWriter }

// Two digits in this base cover every rank. Each pile may take an open file.
const pile_count = 192

const date_bytes = 10
const stretch_bytes = 32 << 10

// A line's `order_by` as a day, or one past the last day if that's empty.
type Rank = Int where 0 <= it <= day_count

type Digit = low | high

// A pile keeps `piece_bytes` in memory, and the rest in `folder`.
pub fn sort(take lines: Spool, folder: Path, piece_bytes: PieceSize) -> Spool {
  by_low = gather(deal(lines, :low, folder, piece_bytes), folder)
  gather(deal(by_low, :high, folder, piece_bytes), folder)
}

fn deal(
  take lines: Spool,
  digit: Digit,
  folder: Path,
  piece_bytes: PieceSize,
) -> List<SpoolWriter> {
  var piles = List.filled_by(pile_count, _ => SpoolWriter.new(folder, piece_bytes))
  for_each_line(lines, line => piles[digit.of(rank_of(line))].add(line))
  piles
}

fn gather(take piles: List<SpoolWriter>, folder: Path) -> Spool {
  var lines = SpoolWriter.new(folder, buffer_bytes)
  for pile in take piles { for_each_line(pile.finish(), line => lines.add(line)) }
  lines.finish()
}

fn Digit.of(self, rank: Rank) -> Int {
  match self {
    :low => rank % pile_count
    :high => rank / pile_count
  }
}

// `order_by` is the last field.
fn rank_of(line: [u8]) -> Rank {
  if line.ends_with(",\n") { return day_count }
  days.parse(line[..line.size - 1].last_items(date_bytes)) else panic("a line has no order_by")
}

// Passes on each line with its line break. A waiting plan that's cut short counts as damaged.
inline fn for_each_line(take lines: Spool, visit: fn([u8]) fails io.Error) {
  var text = List<u8>()
  while lines.unread > 0 {
    lines.read(
      min(lines.unread, stretch_bytes),
      edit text,
    ) catch io.Error { reason: :changed, .. } {
      fail Damaged {}
    }

    var start = 0
    while text[start..].find('\n') is some(size) {
      visit(text[start..start + size + 1])
      start += size + 1
    }

    text.remove_range(0, start)
  }

  if not text.is_empty() { panic("the plan's last line has no line break") }
}
