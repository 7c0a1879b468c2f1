// Finds the sound in a WAV file. The server never decodes it.
import io

pub table Error | message: Literal {
  not_wav       | "isn't a WAV file"
  no_format     | "doesn't give the format of its sound"
  no_sound      | "has no sound"
  cut_short     | "is cut short"
}

pub data Sound { start: Size, size: u32, bytes_per_second: u32 }
  where size > 0, bytes_per_second > 0

// What a WAV file is read from, which in the server is a file on the disk.
pub trait Source {
  // Returns none if the file ends first.
  bytes_at(self, offset: Int, size: Int) -> List<u8>? fails io.Error
}

pub io.File is Source {
  fn bytes_at(self, offset: Int, size: Int) -> List<u8>? { @read_exact(offset, size) }
}

// After its header, a file is a run of chunks. `stated_size` is the size that the header gives it.
type Wav<S: Source> { source: read S, size: Size, stated_size: Int }

const file_header_size = 12
const max_overstatement = 8  // Some headers give the size of the whole file, and not of the rest.

pub fn find_sound<S: Source>(source: S, file_size: Size) -> Sound fails Error | io.Error {
  header = source.bytes_at(0, file_header_size) else fail Error.not_wav
  if not header.starts_with("RIFF") or not header.ends_with("WAVE") { fail Error.not_wav }
  wav = Wav { source, size: file_size, stated_size: Chunk(0, header).end() }
  if wav.stated_size - file_size.round_up(2) > max_overstatement { fail Error.cut_short }

  var format: Chunk? = none
  sound = wav.walk_until(file_header_size, :always, chunk => {
    if chunk.kind is :format and chunk.size >= format_size { format = chunk }
    chunk.kind is :sound
  })

  // A file that has all of its sound may still have lost what follows, such as its loop points.
  if file_size < wav.stated_size and not wav.ends_with_whole_chunk(sound) { fail Error.cut_short }

  rate = if format is some(chunk) { wav.rate_in(chunk) } else { none }
  Chunk { start, size, .. } = sound else fail Error.no_sound
  bytes_per_second = rate else fail Error.no_format
  if bytes_per_second == 0 { fail Error.no_format }
  if size == 0 { fail Error.no_sound }
  if source.bytes_at(start + size - 1, 1) is none { fail Error.cut_short }
  Sound { start, size, bytes_per_second }
}

// Whether the file ends just where a chunk does, with all of the padding there on the way. The last
// chunk's own padding needn't have been written.
fn Wav.ends_with_whole_chunk(self, sound: Chunk?) -> Bool {
  last = @walk_until(file_header_size, :always, chunk => {
    chunk.padded_end() >= @size or @lacks_padding(chunk, sound)
  })

  last is some(chunk) and chunk.end() <= @size <= chunk.padded_end()
}

// NOTES.md's rule for a letter where this chunk's padding belongs. If it starts the next chunk,
// going on a byte late could take that one's contents for whole chunks.
fn Wav.lacks_padding(self, chunk: Chunk, sound: Chunk?) -> Bool {
  if chunk.padded_end() == chunk.end() or @likely_chunk_at(chunk.end()) is none { return false }
  if sound is some(found) and found.start <= chunk.start { return true }

  // Ahead of the sound, the letter is still padding, unless the chunks that it starts end in cut
  // sound or loop points.
  cut = @walk_until(chunk.end(), :maybe, other => other.end() > @size)
  cut is some(Chunk { kind: :sound | :loop_points, .. })
}

// Whether a walk assumes that chunks are padded. With `maybe`, it goes by what passes for a chunk.
type Padding = always | maybe

// Goes through the chunks from `offset` on, and returns the first that `is_last` accepts, or none
// if they run out.
fn Wav.walk_until(
  self,
  offset: Int,
  padding: Padding,
  is_last: fn(Chunk) -> Bool fails io.Error,
) -> Chunk? {
  var chunk = try @chunk_at(offset)
  while not is_last(chunk) {
    chunk = try match padding {
      :always => @chunk_at(chunk.padded_end())
      :maybe => @likely_chunk_at(chunk.end()) else @likely_chunk_at(chunk.padded_end())
    }
  }

  chunk
}

fn Wav.chunk_at(self, offset: Int) -> Chunk? {
  Chunk(offset, try @source.bytes_at(offset, chunk_header_size))
}

// Bytes pass for a chunk if they start with a letter, and it would fit in the file's stated size.
fn Wav.likely_chunk_at(self, offset: Int) -> Chunk? {
  chunk = try @chunk_at(offset)
  if chunk.initial.is_letter() and chunk.end() <= @stated_size { chunk } else { none }
}

// A chunk's header has its name and its size.
data Chunk {
  kind: Kind,
  initial: u8,  // The first byte of its name.
  start: Size,  // Of its contents.
  size: u32,
}

type Kind = format | sound | loop_points | other

const name_size = 4
const chunk_header_size = 8

fn Chunk.new(offset: Int, header: [u8]) -> Chunk {
  Chunk {
    kind: kind_named(header[..name_size]),
    initial: header[0],
    start: offset + chunk_header_size,
    size: header.le32(name_size) else panic("a chunk's header has its size"),
  }
}

table kind_named(name: [u8]) -> Kind {
  "fmt " => :format
  "data" => :sound
  "smpl" => :loop_points
  else   => :other
}

fn Chunk.end(self) -> Int { @start + @size }
fn Chunk.padded_end(self) -> Int { @end() + @size % 2 }

// Where a format's fields are. An extensible one has its real tag at the start of a GUID.
const tag_offset = 0
const frames_per_second_offset = 4
const bytes_per_second_offset = 8
const frame_size_offset = 12
const format_size = 16
const guid_offset = 24
const guid_size = 16

const pcm_tag = 1
const float_tag = 3
const extensible_tag = 0xfffe
const guid_after_tag: [u8] = [0, 0, 0, 0, 0x10, 0, 0x80, 0, 0, 0xaa, 0, 0x38, 0x9b, 0x71]

fn Wav.rate_in(self, format: Chunk) -> u32? {
  fields = @source.bytes_at(format.start, format_size) else fail Error.cut_short
  has_guid = format.size >= guid_offset + guid_size
  guid = if has_guid { @source.bytes_at(format.start + guid_offset, guid_size) } else { none }
  rate_of(fields, guid)
}

// Returns the bytes per second. A player of PCM or floats goes by their frames, so a header can get
// its own figure wrong without anyone noticing.
fn rate_of(fields: [u8], guid: List<u8>?) -> u32? {
  tag = try fields.le16(tag_offset)
  frames_per_second = try fields.le32(frames_per_second_offset)
  stated_rate = try fields.le32(bytes_per_second_offset)
  frame_size = try fields.le16(frame_size_offset)
  match frames_per_second.checked_mul(frame_size) {
    some(rate) if rate > 0 and is_pcm_or_float(tag, guid) => rate
    else => stated_rate
  }
}

fn is_pcm_or_float(tag: u16, guid: List<u8>?) -> Bool {
  real_tag: u16? = match guid {
    some(bytes) if tag == extensible_tag and bytes.ends_with(guid_after_tag) => bytes.le16(0)
    else => tag
  }

  real_tag == pcm_tag or real_tag == float_tag
}

// Returns how much of the file a player needs, to play the sound for this long.
pub fn Sound.bytes_to_play(self, time: Duration) -> Int {
  claim result <= @start + @size
  claim result == @start + @size
    or (result - @start) * 1_000_000 >= time.micros() * @bytes_per_second

  wanted = time.micros().mul_div(@bytes_per_second, 1_000_000, :ceiling)
  @start + if wanted is some(bytes) and bytes < @size { bytes } else { Int(@size) }
}
