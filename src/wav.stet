// Finds the sound in a WAV file. The server never decodes it.

pub table Error | message: Literal {
  not_wav       | "isn't a WAV file"
  no_format     | "doesn't give the format of its sound"
  no_sound      | "has no sound"
  cut_short     | "is cut short"
}

pub data Sound { start: Size, size: u32, bytes_per_second: u32 }
  where size > 0, bytes_per_second > 0

const file_header_size = 12
const chunk_header_size = 8
const format_size = 16
const max_overstatement = 8  // Some headers give the size of the whole file, and not of the rest.

// A format begins with a tag. An extensible one has its real tag at the start of a GUID.
const pcm_tag = 1
const float_tag = 3
const extensible_tag = 0xfffe
const guid_offset = 24
const guid_size = 16
const guid_after_tag: [u8] = [0, 0, 0, 0, 0x10, 0, 0x80, 0, 0, 0xaa, 0, 0x38, 0x9b, 0x71]

// `bytes_at(offset, size)` reads part of the file, or returns none if the file ends first.
pub fn find_sound<E>(file_size: Size, bytes_at: fn(Int, Int) -> List<u8>? fails E) -> Sound
    fails E | Error {
  header = bytes_at(0, file_header_size) else fail Error.not_wav
  if not header.starts_with("RIFF") or not header.ends_with("WAVE") { fail Error.not_wav }

  // A file that has all of its sound may still have lost what follows, such as its loop points.
  stated_size = chunk_end(0, header)
  if is_cut_short(file_size, stated_size, bytes_at) { fail Error.cut_short }

  var offset = file_header_size
  var rate: u32? = none
  loop {
    chunk = bytes_at(offset, chunk_header_size) else fail Error.no_sound
    size = chunk_size(chunk)
    start = offset + chunk_header_size
    if chunk.starts_with("fmt ") and size >= format_size {
      format = bytes_at(start, format_size) else fail Error.cut_short
      has_guid = size >= guid_offset + guid_size
      rate = rate_of(format, if has_guid { bytes_at(start + guid_offset, guid_size) } else { none })
    } else if chunk.starts_with("data") {
      bytes_per_second = rate else fail Error.no_format
      if bytes_per_second == 0 { fail Error.no_format }
      if size == 0 { fail Error.no_sound }
      if bytes_at(start + size - 1, 1) is none { fail Error.cut_short }
      return Sound { start, size, bytes_per_second }
    }

    offset = start + Int(size).round_up(2)  // Chunks are padded to an even size.
  }
}

// Returns the bytes per second. A player of PCM or floats goes by their frames, so a header can get
// its own figure wrong without anyone noticing.
fn rate_of(format: [u8], guid: List<u8>?) -> u32? {
  tag = try format.le16(0)
  frames_per_second = try format.le32(4)
  stated_rate = try format.le32(8)
  frame_size = try format.le16(12)
  match frames_per_second.checked_mul(frame_size) {
    some(rate) if rate > 0 and is_pcm_or_float(tag, guid) => rate
    else => stated_rate
  }
}

fn is_pcm_or_float(tag: u16, guid: List<u8>?) -> Bool {
  real_tag: u16? = match guid {
    some(bytes) if tag == extensible_tag and bytes.ends_with(guid_after_tag) => bytes.le16(0)
    else => tag
  }

  real_tag == pcm_tag or real_tag == float_tag
}

// A file may be a little shorter than its header says, if it ends just where a whole chunk does.
// That chunk's padding counts, even if it was never written.
fn is_cut_short<E>(
  file_size: Size,
  stated_size: Int,
  bytes_at: fn(Int, Int) -> List<u8>? fails E,
) -> Bool fails E {
  if file_size >= stated_size { return false }
  if stated_size - file_size.round_up(2) > max_overstatement { return true }

  var offset = file_header_size, is_past_sound = false
  loop {
    header = bytes_at(offset, chunk_header_size) else return true
    end = chunk_end(offset, header)
    offset = end.round_up(2)
    if offset >= file_size { return end > file_size }
    if header.starts_with("data") { is_past_sound = true }

    // If a chunk starts where padding belongs, going on a byte late could take its contents for
    // whole chunks. Ahead of the sound, a letter is still padding unless that would hide a cut.
    if end < offset
        and likely_header(end, stated_size, bytes_at) is not none
        and (is_past_sound or leads_to_cut(end, file_size, stated_size, bytes_at)) {
      return true
    }
  }
}

// Whether chunks that start here, padded or not, end partway through the sound or the loop points.
fn leads_to_cut<E>(
  start: Int,
  file_size: Size,
  stated_size: Int,
  bytes_at: fn(Int, Int) -> List<u8>? fails E,
) -> Bool fails E {
  var offset = start
  loop {
    header = likely_header(offset, stated_size, bytes_at) else return false
    offset = chunk_end(offset, header)
    if offset > file_size {
      return header.starts_with("data") or header.starts_with("smpl")
    }

    if chunk_size(header) % 2 == 1 and likely_header(offset, stated_size, bytes_at) is none {
      offset += 1
    }
  }
}

// Returns the bytes here, if they pass for the header of a chunk that fits in the file's stated
// size.
fn likely_header<E>(
  offset: Int,
  stated_size: Int,
  bytes_at: fn(Int, Int) -> List<u8>? fails E,
) -> List<u8>? fails E {
  header = try bytes_at(offset, chunk_header_size)
  if header[0].is_letter() and chunk_end(offset, header) <= stated_size { header } else { none }
}

fn chunk_end(offset: Int, header: [u8]) -> Int { offset + chunk_header_size + chunk_size(header) }
fn chunk_size(header: [u8]) -> u32 { header.le32(4) else panic("a chunk's header has its size") }

// Returns how much of the file a player needs, to play the sound for this long.
pub fn Sound.bytes_to_play(self, time: Duration) -> Int {
  claim result <= @start + @size
  claim result == @start + @size
    or (result - @start) * 1_000_000 >= time.micros() * @bytes_per_second

  wanted = time.micros().mul_div(@bytes_per_second, 1_000_000, :ceiling)
  @start + if wanted is some(bytes) and bytes < @size { bytes } else { Int(@size) }
}
