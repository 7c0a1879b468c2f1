// How a recording's file is cut into pieces, and what each piece is checked against.
import crc
import sha256 { Sha256 }
import ./wav { Sound }

pub type Digest = [u8; 32]

pub data Piece {
  offset: Size,
  size: Size,
  crc: u32,        // Of this piece alone, so that the server can check what it reads from its disk.
  digest: Digest,  // The SHA-256 of the file from its start to the end of this piece.
}

pub fn Piece.end(self) -> Int { @offset + @size }
pub fn Piece.matches(self, bytes: [u8]) -> Bool { crc.crc32(0, bytes) == @crc }

// The beginning is the first `beginning_pieces` pieces, and the tail is the rest.
pub data Recording { pieces: List<Piece>, beginning_pieces: Size, sound: Sound }
  where 1 <= beginning_pieces <= pieces.size,
    every at in 1..pieces.size { pieces[at - 1].end() < pieces[at].end() }

// Returns the number of bytes in the first `count` pieces.
pub fn Recording.bytes_in(self, count: Size) -> Int {
  require count <= @pieces.size

  if count == 0 { 0 } else { @pieces[count - 1].end() }
}

// Returns how many of those bytes are sound, and not what's before or after it in the file.
pub fn Recording.sound_in(self, count: Size) -> u32 {
  require count <= @pieces.size

  u32((@bytes_in(count) - @sound.start).clamp(0, @sound.size))
}

// Returns how many pieces make up the first `size` bytes, or none if no piece ends there.
pub fn Recording.pieces_in(self, size: Size) -> Size? {
  claim if result is some(count) { 1 <= count <= @pieces.size }
  claim every at, piece in @pieces { (result == at + 1) == (piece.offset + piece.size == size) }

  prove every later in 0..@pieces.size {
    every at in 0..later { @pieces[at].end() < @pieces[later].end() }
  }

  count = @pieces.partition_point(piece => piece.end() <= size)
  if count > 0 and @bytes_in(count) == size { count } else { none }
}

pub fn Recording.size(self) -> Int { @bytes_in(@pieces.size) }
pub fn Recording.beginning_size(self) -> Int { @bytes_in(@beginning_pieces) }

// The pieces run from the file's first byte to its last, with no gap and no overlap, and each has
// the SHA-256 of the file up to its end.
pub spec fn describes(pieces: [Piece], file: [u8]) -> Bool {
  start_of(pieces, pieces.size) == file.size and every at, piece in pieces {
    end = piece.offset + piece.size
    piece.offset == start_of(pieces, at)
      and end <= file.size
      and piece.digest == sha256.sha256_of(file[..end])
  }
}

spec fn start_of(pieces: [Piece], at: Int) -> Int {
  if pieces.get(at - 1) is some(previous) { previous.offset + previous.size } else { 0 }
}

// Describes a file that it's given a piece at a time.
pub type Builder {
  pieces: List<Piece> = [],
  size: Size = 0,
  hash: Sha256 = Sha256.new(),
  pub readonly given: ProofOnly<List<u8>> = proof_only([]),
}
  claim describes(@pieces, @given) and @size == @given.size and @hash.has_input(@given)

pub fn Builder.new() -> Builder { Builder {} }

pub fn Builder.add_piece(edit self, bytes: [u8]) {
  claim @given == old @given + bytes

  @hash.add(bytes)
  @given = proof_only(@given + bytes)
  digest = @hash.digest()
  @pieces.push(Piece { offset: @size, size: bytes.size, crc: crc.crc32(0, bytes), digest })
  @size += bytes.size
}

// The beginning is rounded up to whole pieces.
pub fn Builder.finish(take self, sound: Sound, beginning_size: Int) -> Recording {
  require 0 < beginning_size <= @size
  claim describes(result.pieces, old @given)
  claim result.beginning_size() >= beginning_size and result.sound == sound

  beginning_pieces = @pieces.partition_point(piece => piece.offset < beginning_size)
  Recording { pieces: @pieces, beginning_pieces, sound }
}
