// Bytes that are written once and read once, both from front to back, with one piece in memory. If
// they take more than that, they go to a file that has no name, and each piece is sealed.
import file_changes
import io
import ../common/seals { Sealer, seal_bytes }

pub type PieceSize = Int where 1 <= it <= 1 << 20

pub type SpoolWriter {
  folder: Path,
  piece_bytes: PieceSize,
  sealer: Sealer,
  piece: List<u8> = [],
  file: io.File? = none,
  written: Int = 0,  // with the seals
  size: Int = 0,     // without them
  pub readonly added: ProofOnly<List<List<u8>>> = proof_only([]),
}

pub fn SpoolWriter.new(folder: Path, piece_bytes: PieceSize) -> SpoolWriter {
  claim result.added.size == 0

  var writer = SpoolWriter { folder, piece_bytes, sealer: Sealer.new() }
  writer.piece.reserve_exact(piece_bytes + seal_bytes)
  writer
}

pub fn SpoolWriter.add(edit self, bytes: [u8]) {
  claim @added == if succeeds { old @added + [bytes] } else { old @added }

  var at = 0
  while at < bytes.size {
    if @piece.size == @piece_bytes { @write_piece() }
    count = min(bytes.size - at, @piece_bytes - @piece.size)
    @piece.extend(bytes[at..at + count])
    at += count
  }

  @size += bytes.size
  @added = proof_only(@added + [bytes])
}

pub fn SpoolWriter.finish(take self) -> Spool {
  claim if succeeds { result.added == old @added }

  if @file is not none { @write_piece() }
  Spool {
    unread: @size,
    added: @added,
    piece_bytes: @piece_bytes,
    sealer: @sealer,
    piece: take @piece,
    file: take @file,
  }
}

fn SpoolWriter.write_piece(edit self) {
  @piece.grow_by(seal_bytes, 0)
  @sealer.seal(@written, edit @piece)
  if @file is none { @file = file_changes.create_unnamed(@folder) }
  if @file is some(file) { file.write_at(@written, @piece) }
  @written += @piece.size
  @piece.clear()
}

pub type Spool {
  pub readonly unread: Int,
  pub readonly added: ProofOnly<List<List<u8>>>,  // what its writer was given, call by call
  piece_bytes: PieceSize,
  sealer: Sealer,
  piece: List<u8>,
  file: io.File?,
  at: Int = 0,      // in the piece
  offset: Int = 0,  // of the next piece
}

// Adds the next `count` bytes to `into`. A file that ends early fails as one that has changed.
pub fn Spool.read(edit self, count: Int, edit into: List<u8>) {
  require 0 <= count <= @unread

  end = into.size + count
  while into.size < end {
    if @at == @piece.size { @read_piece() }
    size = min(end - into.size, @piece.size - @at)
    into.extend(@piece[@at..@at + size])
    (@at, @unread) = (@at + size, @unread - size)
  }
}

fn Spool.read_piece(edit self) {
  file = @file else panic("the spool has no more pieces")
  size = min(@unread, @piece_bytes) + seal_bytes
  @piece.grow_to(size, 0)
  if file.read_at(@offset, edit @piece[..size]) < size { fail file.error(:changed) }
  @sealer.check(@offset, @piece[..size])
  @piece.truncate(size - seal_bytes)
  (@at, @offset) = (0, @offset + size)
}
