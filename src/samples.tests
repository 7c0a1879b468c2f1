// Made-up recordings, for the other tests.
import ./keyboard { Keyboard }
import ./library { Library }
import ./recording { Builder }
import ./wav { Sound }

pub fn chunk(name: Str, contents: [u8], padding: u8 = 0) -> List<u8> {
  concat([name, u32(contents.size).le_bytes(), contents, List.filled(contents.size % 2, padding)])
}

// The 16 bytes that begin a format, for one channel. The tag of PCM is 1.
pub fn format_of(
  tag: u16,
  frames_per_second: u32,
  frame_size: u16,
  bytes_per_second: u32,
) -> List<u8> {
  concat([
    tag.le_bytes(),
    [1, 0],
    frames_per_second.le_bytes(),
    bytes_per_second.le_bytes(),
    frame_size.le_bytes(),
    [8, 0],
  ])
}

// 8-bit mono.
pub fn format_chunk(bytes_per_second: u32) -> List<u8> {
  chunk("fmt ", format_of(1, bytes_per_second, 1, bytes_per_second))
}

pub fn wav_of(chunks: [u8]) -> List<u8> { chunk("RIFF", concat(["WAVE", chunks])) }

// The file, with another number after `RIFF`.
pub fn saying(size: Int, file: [u8]) -> List<u8> {
  concat(["RIFF", u32(size).le_bytes(), file[8..]])
}

// A file of 144 bytes that differs for each note: 44 of header, and then one second of sound.
pub fn wav_file(key: Int, strength: Int) -> List<u8> {
  sound = List.filled_by(50, i => "{i}:{key}/{strength} ").join("")
  wav_of(format_chunk(100) + chunk("data", sound[..100]))
}

// Each recording has four pieces, and the first two are its beginning.
pub fn library_of(keyboard: Keyboard) -> Library {
  Library(keyboard, 40, note => {
    var builder = Builder()
    for piece in wav_file(note.key, note.strength).chunks(40) { builder.add_piece(piece) }
    builder.finish(Sound { start: 44, size: 100, bytes_per_second: 100 }, 80)
  })
}
