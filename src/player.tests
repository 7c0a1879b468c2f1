// A client for the tests, which knows only the protocol and the files in ./samples. It checks
// SPEC.md's rules against each line that it's sent.
import codec
import sha256
import ./samples { wav_file }

// A note is a key and a strength.
pub data Player {
  notes: Int,  // How many the piano has.
  strengths: Int,
  max_shift: Int,
  files: Map<(Int, Int), List<u8>> = Map(),
  map: Map<(Int, Int), (Int, Int)> = Map(),
  announced: Set<(Int, Int)> = Set(),  // The notes that have had a line since the last `start`.
  has_heard_playable: Bool = false,    // On this connection.
  reports: Deque<Text> = Deque(),      // The `got` lines that it has yet to send.
  voices: Map<Int, Text> = Map(),      // The `hold` line of each voice that it's holding.
  damages_next_piece: Bool = false,
  damages_next_hash: Bool = false,
  is_complete: Bool = false,
}

const beginning_size = 80

pub fn Player.receive(edit self, bytes: [u8]) {
  var rest = bytes
  while rest.cut('\n') is (line, some(after)) {
    rest = after
    text = line.utf8_lossy()
    numbers = text.words().filter_map(word => word.to_int())
    match (text.cut(' ').0, numbers[..]) {
      ("piece", [key, strength, offset, size]) => {
        @store((key, strength), offset, rest[..size])
        rest = rest[size..]
      }
      ("map", [key, strength, from_key, from_strength]) =>
        @remap((key, strength), (from_key, from_strength))
      ("playable", []) => {
        expect not @has_heard_playable and @announced.size == @notes
        @has_heard_playable = true
      }
      ("ok", []) => expect @has_heard_playable == (@announced.size == @notes)
      ("complete", []) => {
        @is_complete = true
        @expect_whole_piano()
      }
      ("cut", [number]) => expect @voices.swap_remove(number) is not none
      ("wait", []) | ("damaged", [_, _, _]) => {}
      else => panic("the server sent an unexpected line")
    }
  }
}

fn Player.store(edit self, note: (Int, Int), offset: Int, bytes: [u8]) {
  // A piece never overwrites a beginning that's in use.
  expect offset >= beginning_size or not @map.values().has(note)

  edit file = @files.get_or_insert(note, [])
  expect offset <= file.size
  file.truncate(offset)
  file.extend(bytes)
  if replace(edit @damages_next_piece, false) { file[offset] ^= 1 }
  var hashed = copy file
  if replace(edit @damages_next_hash, false) { hashed[offset] ^= 2 }
  @reports.push_back(report(note, hashed))
}

fn report(note: (Int, Int), file: [u8]) -> Text {
  "got {note.0} {note.1} {file.size} {codec.hex(sha256.sha256(file))}\n"
}

fn Player.remap(edit self, note: (Int, Int), source: (Int, Int)) {
  expect @files.get(source) is some(file)
    and file.starts_with(wav_file(source.0, source.1)[..beginning_size])
  expect (source.0 - note.0).abs() <= @max_shift
  if @map.get(note) is some(was) { expect @mismatch(note, source) <= @mismatch(note, was) }
  @map[note] = source
  @announced.add(note)
}

// The distance, times the number of strengths, and then the shift. Less is better.
pub fn Player.mismatch(self, note: (Int, Int), source: (Int, Int)) -> (Int, Int) {
  shift = (source.0 - note.0).abs()
  (shift * @strengths + (source.1 - note.1).abs() * 16, shift)
}

// Returns the first lines of a new connection. Each beginning is reported by itself too, so that
// damage in its tail doesn't cost it its place in the map.
pub fn Player.resume(edit self) -> Text {
  @reports = Deque()
  @announced.clear()
  @has_heard_playable = false
  @files
      .map((note, file) => report(note, file.first_items(beginning_size)) + report(note, file))
      .join("")
    + @voices.values().join("")
    + "start\n"
}

// Returns the line that holds a note with its stand-in, or no line if the note is still silent.
pub fn Player.hold(edit self, number: Int, note: (Int, Int), time: Int) -> Text {
  source = @map.get(note) else return ""
  @voices[number] = "hold {number} {note.0} {note.1} {source.0} {source.1} {time}\n"
  @voices[number]
}

pub fn Player.release(edit self, number: Int) -> Text {
  _ = @voices.swap_remove(number)
  "release {number}\n"
}

pub fn Player.take_reports(edit self) -> Text {
  var lines = ""
  while @reports.pop_front() is some(line) { lines.add(line) }
  lines
}

pub fn Player.expect_whole_piano(self) {
  expect @is_complete and @map.size == @notes
  for note, source in @map {
    expect source == note
    expect @files.get(note) == wav_file(note.0, note.1)
  }
}
