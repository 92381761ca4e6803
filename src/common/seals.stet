// A temporary file is written and read in pieces. Each ends with a seal, which is a CRC-64 that's
// checked before anything in the piece is used.
import crc

pub const seal_bytes = 8

// The failure of reading back anything but what was written.
pub data Damaged {}

// Seals the pieces of one file. A seal depends on a random key and on the piece's offset, so a
// piece from another file, or from elsewhere in this one, counts as damage too.
pub type Sealer { key: u64 }

pub fn Sealer.new() -> Sealer { Sealer { key: u64(Random.below(Int.max_value())) } }

// Fills in the last `seal_bytes` of the piece.
pub fn Sealer.seal(self, offset: Int, edit piece: [u8]) {
  piece.store_le64(piece.size - seal_bytes, @seal_of(offset, piece))
}

pub fn Sealer.check(self, offset: Int, piece: [u8]) {
  if piece.load_le64(piece.size - seal_bytes) != @seal_of(offset, piece) { fail Damaged {} }
}

fn Sealer.seal_of(self, offset: Int, piece: [u8]) -> u64 {
  crc.crc64(@key ^ u64(offset), piece[..piece.size - seal_bytes])
}
