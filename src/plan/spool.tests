import clock { FakeRandom }
import system { FakeDisk }
import ../common/seals { Damaged }
import ../testing/damage { Damage, damage }

// Generated random numbers often repeat, and would give two files the same key.
with Fs, Disk, FileInfo, FileControl = FakeDisk.new(), Random = FakeRandom.new()

fn spool_of(additions: [List<u8>], piece_bytes: PieceSize) -> Spool {
  var writer = SpoolWriter.new("/tmp", piece_bytes)
  for bytes in additions { writer.add(bytes) }
  writer.finish()
}

fn read_rest(take spool: Spool, step: Int, edit found: List<u8>) {
  while spool.unread > 0 { spool.read(min(step, spool.unread), edit found) }
}

fn Spool.on_disk(self) -> read io.File { @file else panic("the spool is in memory") }

type Short = Int where 1 <= it <= 20

test "a spool reads back, and only has a file if it needs one" (
  additions: List<List<u8>>,
  piece_bytes: Short,
  step: Short,
) {
  (spool, whole) = (spool_of(additions, piece_bytes), additions.flat_map(bytes => bytes))
  expect (spool.file is none) == (whole.size <= piece_bytes)
  var found = List<u8>()
  read_rest(spool, step, edit found)
  expect found == whole
}

test "a spool that's damaged in any way is refused, before any wrong byte" (
  kind: Damage,
  seed: u64,
) {
  whole = List.filled_by(1000, at => u8(at % 251))
  (spool, earlier) = (spool_of([whole], 64), spool_of([whole.reversed()], 64))
  if not damage(spool.on_disk(), kind, seed, earlier.on_disk()) { return }
  var found = List<u8>()
  if kind is :cut_short {
    expect read_rest(spool, 50, edit found) fails io.Error { reason: :changed, .. }
  } else {
    expect read_rest(spool, 50, edit found) fails Damaged(_)
  }

  expect whole.starts_with(found)
}
