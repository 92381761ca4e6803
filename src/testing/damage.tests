// What a disk might silently do to a temporary file.
import io
import random

pub type Damage = flipped_bit | swapped_bytes | zeros | noise | misplaced | cut_short | stale

// `earlier` is a file of the same kind, whose blocks the disk may show in place of this one's.
// Returns whether any byte has changed.
pub fn damage(file: io.File, kind: Damage, seed: u64, earlier: io.File) -> Bool {
  before = file.read_all()
  var rng = random.new(seed), bytes = copy before
  (at, other) = (rng.below(bytes.size), rng.below(bytes.size))
  size = 1 + rng.below(min(bytes.size - max(at, other), 1 << rng.below(20)))
  match kind {
    :flipped_bit => bytes[at] ^= 1 << rng.below(8)
    :swapped_bytes => bytes.swap(at, other)
    :zeros => for edit byte in bytes[at..at + size] { byte = 0 }
    :noise => for edit byte in bytes[at..at + size] { byte = u8(rng.below(256)) }
    :misplaced => bytes[at..at + size].copy_from(before[other..other + size])
    :cut_short => bytes.truncate(at)
    :stale => bytes = earlier.read_all()
  }

  file.resize(bytes.size)
  file.write_at(0, bytes)
  bytes != before
}
