import codec
import ./samples { chunk, format_chunk, format_of, saying, wav_file, wav_of }

type InMemory { bytes: [u8] }

InMemory is Source {
  fn bytes_at(self, offset: Int, size: Int) -> List<u8>? {
    copy (try @bytes.slice(offset, offset + size))
  }
}

fn sound_in(file: [u8]) -> Sound {
  find_sound(InMemory { bytes: file }, file.size) catch io.Error(_) { panic("memory can be read") }
}

test "a beginning is the header and the first moments of sound" {
  sound = sound_in(wav_file(60, 1))
  expect sound.bytes_to_play(1us) == 45
  expect sound.bytes_to_play(300ms) == 74
  expect sound.bytes_to_play(each(1s, 1h)) == 144
}

test "the longest beginning at the highest rate is the whole sound" {
  sound = sound_in(wav_of(format_chunk(0xffff_ffff) + chunk("data", "la")))
  expect sound.bytes_to_play(Duration.from_seconds(Int.max_value())) == 46
}

test "a second of 16-bit stereo has four bytes for each frame" {
  format = concat([[1, 0, 2, 0], u32(44_100).le_bytes(), u32(176_400).le_bytes(), [4, 0, 16, 0]])
  expect sound_in(wav_of(chunk("fmt ", format) + chunk("data", "lala"))).bytes_per_second == 176_400
}

fn rate_in(format: [u8]) -> u32 {
  sound_in(wav_of(chunk("fmt ", format) + chunk("data", "la"))).bytes_per_second
}

// The 24 bytes that an extensible format adds. They end with a GUID, which says what the sound is.
fn extension(guid: Str) -> List<u8> {
  codec.from_hex("1600080004000000{guid}") else panic("a GUID is in hex")
}

test "PCM and floats go at the rate of their frames, and the rest at the rate that's stated" (
  frames_per_second: u32,
  frame_size: u16,
  stated: u32,
) {
  pcm = extension("0100000000001000800000aa00389b71")
  formats: List<(u16, List<u8>, Bool)> = [
    (1, [], true),
    (3, [], true),
    (3, [0, 0], true),
    (0xfffe, pcm, true),
    (0xfffe, concat([pcm, "more"]), true),
    (0xfffe, extension("0300000000001000800000aa00389b71"), true),
    (2, [], false),
    (2, pcm, false),
    (0x101, [], false),
    (0xfffe, [], false),
    (0xfffe, copy pcm[..23], false),
    (0xfffe, extension("0200000000001000800000aa00389b71"), false),
    (0xfffe, extension("0100010000001000800000aa00389b71"), false),
    (0xfffe, extension("0100000000001000800000aa00389b72"), false),
  ]
  for (tag, rest, is_pcm_or_float) in formats {
    format = format_of(tag, frames_per_second, frame_size, stated) + rest
    played = Int(frames_per_second) * frame_size
    if is_pcm_or_float and 1 <= played <= 4_294_967_295 {
      expect rate_in(format) == played
    } else if stated > 0 {
      expect rate_in(format) == stated
    } else {
      expect rate_in(format) fails :no_format
    }
  }
}

test "the rate of the frames counts up to 4294967295 bytes a second, and no further" {
  expect rate_in(format_of(1, 65_537, 65_535, 100)) == 4_294_967_295
  expect rate_in(format_of(1, each(0x8000_0000, 0x8000_0001), 2, 100)) == 100
}

test "other chunks don't count as sound" {
  file = wav_of(chunk("bext", "x".repeat(601)) + format_chunk(100) + chunk("data", "lalala"))
  expect sound_in(file) == Sound { start: 654, size: 6, bytes_per_second: 100 }
}

test "a file that can't be played is refused" {
  expect sound_in("fLaC, and some more") fails :not_wav
  expect sound_in(chunk("RIFF", "AVI and some more")) fails :not_wav
  expect sound_in(chunk("RIFX", "WAVE and some more")) fails :not_wav
  expect sound_in(wav_of(chunk("data", "la"))) fails :no_format
  expect sound_in(wav_of(chunk("fmt ", "too short") + chunk("data", "lalala"))) fails :no_format
  expect sound_in(wav_of(format_chunk(0) + chunk("data", "la"))) fails :no_format
  expect sound_in(wav_of(format_chunk(100))) fails :no_sound
  expect sound_in(wav_of(format_chunk(100) + chunk("data", ""))) fails :no_sound
  expect sound_in(wav_file(60, 1)[..143]) fails :cut_short
}

test "a file that's cut anywhere is refused, even after its sound" {
  file = wav_of(format_chunk(100) + chunk("data", "la") + chunk("smpl", "loop points!"))
  expect sound_in(file).size == 2
  expect sound_in(file[..each(12..file.size)]) fails :cut_short
  expect sound_in(file[..each(0..12)]) fails :not_wav
}

test "a chunk that's cut short is refused, even if the file's header doesn't count the rest" {
  chunks = format_chunk(100) + chunk("data", "lala")
  expect sound_in(wav_of(chunks[..each(12, 34)])) fails :cut_short
}

type Contents = List<u8> where it.size <= 12
type Chunks = List<Contents> where it.size <= 3

test "a header may overstate a file by 8 bytes and its last padding, if no chunk is cut" (
  before: Chunks,
  sound: Contents,
  after: Chunks,
) {
  head = format_chunk(100) + before.flat_map(contents => chunk("bext", contents))
  expected = Sound { start: 12 + head.size + 8, size: u32(sound.size + 1), bytes_per_second: 100 }
  var whole = wav_of(head + chunk("data", concat([sound, "x"])))

  // Where the sound and each later chunk end, without their padding.
  var ends: List<Int> = [expected.start + expected.size]
  for contents in after {
    ends.push(whole.size + 8 + contents.size)
    whole += chunk("smpl", contents)
  }

  for size in expected.start..=whole.size {
    for stated in size - 1..=whole.size + 10 {
      file = saying(stated - 8, whole[..size])
      is_whole = ends.any(end => end <= size <= end + end % 2 and stated <= end + end % 2 + 8)
      if is_whole or (stated <= size and ends[0] <= size) {
        expect sound_in(file) == expected
      } else {
        expect sound_in(file) fails :cut_short
      }
    }
  }
}

test "a file that stops in its loop points is refused, even if what's left looks like chunks" {
  loop_points = chunk("smpl", each(List.filled(60, u8(0)), chunk("JUNK", "") + chunk("JUNK", "")))
  sound = chunk("data", "lal")[..each(11, 12)]  // Some writers leave out all padding.
  file =
    saying(4 + 24 + sound.size + loop_points.size, wav_of(format_chunk(100))) + sound + loop_points
  expect sound_in(file[..file.size - each(1..loop_points.size)]) fails :cut_short
}

test "the padding between chunks may be any byte, but an overstated file has to have it" {
  var file = wav_of(format_chunk(100) + chunk("data", "lal") + chunk("smpl", "loop points!"))
  file[47] = u8(each(0..256))
  expect sound_in(saying(file.size, file)).size == 3
  expect sound_in(concat([file[..47], file[48..]])) fails :cut_short
}

// A file with 56 bytes ahead of its sound, one of which pads a chunk, and no padding after it.
fn file_padded_with(padding: u8, sound_size: Int) -> List<u8> {
  sound = chunk("data", "x".repeat(sound_size))
  wav_of(chunk("JUNK", "abc", padding) + format_chunk(100) + sound)[..56 + sound_size]
}

test "an overstated file is whole, whatever byte pads a chunk ahead of its sound" {
  for padding in 0..256 {
    expect sound_in(saying(8056, file_padded_with(u8(padding), 8000))).size == 8000
    expect sound_in(saying(8050, file_padded_with(u8(padding), 8001))).size == 8001
  }
}

test "a file that's cut short is refused, whatever byte pads a chunk ahead of its sound" {
  loop_points = chunk("smpl", List.filled(60, u8(0)))
  for padding in 0..256 {
    even = file_padded_with(u8(padding), 8000)
    looped = file_padded_with(u8(padding), 8001) + loop_points
    expect sound_in(saying(8057, even)) fails :cut_short
    expect sound_in(saying(8048, even[..8055])) fails :cut_short
    expect sound_in(saying(8117, looped[..8122])) fails :cut_short
  }
}

fn verdict_on(file: [u8]) -> Text {
  sound = sound_in(file) catch problem { return problem.message }
  "{sound}"
}

test "the padding ahead of the sound makes no difference, however a file is cut or overstated" (
  before: Chunks,
  after: Chunks,
  padding: u8,
  is_sound_odd: Bool,
) {
  // It's long enough to hold any of these chunks, if its size were read a byte early.
  sound = chunk("data", List.filled(5000 + Int(is_sound_odd), u8(0)))
  rest = sound + after.flat_map(contents => chunk("smpl", contents))
  files = [0, padding, 'a' + padding % 26].map(byte => {
    others = before.flat_map(contents => chunk("bext", contents, padding: byte))
    wav_of(others + format_chunk(100) + others + rest)
  })

  for size in files[0].size - 10..=files[0].size {
    for stated in size..=size + 10 {
      verdicts = files.map(file => verdict_on(saying(stated - 8, file[..size])))
      for verdict in verdicts { expect verdict == verdicts[0] }
    }
  }
}

test "missing padding ahead of the sound doesn't hide a cut, even if what's left looks whole" {
  // Read a byte late, the chunk after JUNK is empty, and what's in it passes for more chunks.
  decoy = concat([[0], chunk("data", "lala"), "end"])
  long_decoy = concat([[0], "data", u32(20).le_bytes()])
  rest = each(
    chunk("data", decoy),
    chunk("smpl", decoy),
    chunk("LIST", long_decoy) + chunk("data", "la".repeat(7)),
    concat([chunk("LIST", long_decoy)[..17], chunk("data", "l")[..9], chunk("smpl", "points")]),
  )
  body = concat(["WAVE", format_chunk(100), chunk("JUNK", "abc")[..11], rest])
  file = concat(["RIFF", u32(body.size).le_bytes(), body])
  expect sound_in(file[..file.size - each(1..=6)]) fails :cut_short
}

test "bytes beyond the size in a file's header do no harm" {
  file = wav_file(60, 1)
  expect sound_in(concat([file, "TAG"])) == sound_in(file)
}

test "the sound is inside the file, however that's damaged" (changes: List<(u8, u8)>) {
  var file = wav_file(60, 1)
  for (position, byte) in changes { file[position % 44] = byte }
  sound = sound_in(file) catch _ { return }
  expect sound.start < sound.bytes_to_play(1s) <= file.size
}
