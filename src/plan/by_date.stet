// Puts the plan's lines in order of `order_by`. They're dealt into piles by one digit of the date
// at a time, lowest first. That's a radix sort, so it takes the same memory for any plan, and lines
// of one date stay as they were: by part, and then by due date.
part proofs/by_date

import io
import ../common/days { date_bytes, day_count }
import ../common/demand { Positive }
import ./plan_lines
import ./spool { PieceSize, Spool, SpoolWriter }

// Three digits in this base cover every rank. Two would take too many open files.
const pile_count = 34

const stretch_bytes = 32 << 10

// A line's `order_by` as a day, or one past the last day if that's empty.
type Rank = Int where 0 <= it <= day_count

// Lines that are to be read one spool after another. No proof can follow a line to the disk and
// back, so `has_read_back` says whether each deal so far has read just the lines that were added.
pub data Piles { spools: List<Spool>, has_read_back: ProofOnly<Bool> }

// Puts each line on the pile for one digit of its rank. `place` is what that digit is worth.
type Dealer {
  place: Positive,
  piles: List<SpoolWriter>,
  lines: ProofOnly<List<List<u8>>> = proof_only([]),
}
  claim @piles.size == pile_count
  claim every at, pile in @piles { pile.added == in_pile(@lines, @place, at) }

spec fn lines_in(spools: [Spool]) -> [List<u8>] { spools.flat_map(spool => spool.added) }

spec fn rank(line: [u8]) -> Int {
  claim 0 <= result <= day_count

  if line.size <= date_bytes or line[line.size - 2] == ',' { return day_count }
  days.parse(line[line.size - 1 - date_bytes..line.size - 1]) else day_count
}

// Each pile keeps `piece_bytes` in memory, and the rest in `folder`.
pub fn sort(take lines: Spool, folder: Path, piece_bytes: PieceSize) -> Piles {
  spec plan = (old lines).added
  claim if succeeds and result.has_read_back {
    // Lines are only moved.
    is_permutation(lines_in(result.spools), plan)
      // No order has to be placed sooner than one above it.
      and lines_in(result.spools).sorted((a, b) => rank(a) < rank(b))
      // The lines of each date, and those with none, keep their order.
      and every day in 0..=day_count { on_day(lines_in(result.spools), day) == on_day(plan, day) }
  }

  spec once = dealt(plan, 1, pile_count)
  proof one_deal(plan, 1)
  proof one_deal(once, pile_count)
  proof one_deal(dealt(once, pile_count, pile_count), pile_count * pile_count)
  Piles { spools: [lines], has_read_back: proof_only(true) }
    .deal(1, folder, piece_bytes)
    .deal(pile_count, folder, piece_bytes)
    .deal(pile_count * pile_count, folder, piece_bytes)
}

fn Piles.deal(take self, place: Positive, folder: Path, piece_bytes: PieceSize) -> Piles {
  claim if succeeds and result.has_read_back {
    old @has_read_back
      and lines_in(result.spools) == dealt(lines_in(old @spools), place, pile_count)
  }

  spec added = lines_in(@spools)
  var dealer = Dealer {
    place,
    piles: List.filled_by(pile_count, _ => SpoolWriter.new(folder, piece_bytes)),
  }

  for spool in take @spools { for_each_line(spool, line => dealer.add(line)) }

  spec has_read_back = (old self).has_read_back and dealer.lines == added
  Piles { spools: dealer.finish(), has_read_back: proof_only(has_read_back) }
}

fn Dealer.add(edit self, line: [u8]) {
  claim @place == old @place

  @piles[rank_of(line) / @place % pile_count].add(line)
  @lines = proof_only(@lines + [line])
}

fn Dealer.finish(take self) -> List<Spool> {
  claim if succeeds {
    lines_in(result) == dealt(old @lines, old @place, pile_count)
  }

  var spools = List<Spool>()
  for pile in take @piles { spools.push(pile.finish()) }
  spools
}

// `order_by` is the last field.
fn rank_of(line: [u8]) -> Rank {
  claim result == rank(line)

  if line[line.size - 2] == ',' { return day_count }
  days.parse(line[line.size - 1 - date_bytes..line.size - 1]) else panic("a line has no order_by")
}

// Passes on each line with its line break.
inline fn for_each_line(take lines: Spool, visit: fn([u8]) fails io.Error) {
  plan_lines.read_back(lines, stretch_bytes, text => {
    var start = 0
    while text[start..].find('\n') is some(size) {
      visit(text[start..start + size + 1])
      start += size + 1
    }
  })
}
