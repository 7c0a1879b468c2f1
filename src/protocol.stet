// The lines that clients and the server send.
import codec
import ./keyboard { KeyRange, Keyboard, Note }
import ./library { Library }
import ./recording { Digest, Piece }
import ./voice { ClientTime, Voice }
import ./voices { VoiceNumber }

pub const max_line_size = 256

pub type Command =
  | hello
  | start
  | next
  | play(Note)
  | got(note: Note, size: Size, digest: Digest)
  | hold(VoiceNumber, Voice)
  | release(VoiceNumber)
  | time(ClientTime)
  | keys(KeyRange)

// A line of any reply but the catalog, a piece or a refusal.
pub type Line =
  | map(note: Note, source: Note)
  | playable
  | damaged(note: Note, verified_size: Int)
  | cut(VoiceNumber)
  | wait
  | complete
  | ok

pub table Refusal  | message: Str {
  bad_command      | "that isn't a command"
  too_long         | "that line is too long"
  not_started      | "send start before next"
  no_such_note     | "the piano doesn't have that key and strength"
  no_such_piece    | "no piece of that recording ends there"
  no_such_stand_in | "that recording's beginning is unverified, or it's shifted too far"
  unreadable       | "the server can't read a recording"
  full             | "the server is full"
}

pub fn parse_command(line: [u8]) -> Command? {
  match (try line.utf8()).words().list() {
    ["hello"] => :hello
    ["start"] => :start
    ["next"] => :next
    ["play", key, strength] => :play(try Note.parse(key, strength))
    ["got", key, strength, size, digest] => :got(
      try Note.parse(key, strength),
      try Size.of(try size.parse_digits(10)),
      try parse_digest(digest),
    )
    ["hold", number, key, strength, from_key, from_strength, time] => :hold(
      try parse_voice_number(number),
      Voice {
        note: try Note.parse(key, strength),
        source: try Note.parse(from_key, from_strength),
        since: try parse_time(time),
      },
    )
    ["release", number] => :release(try parse_voice_number(number))
    ["time", time] => :time(try parse_time(time))
    ["keys", low, high] => :keys(try KeyRange.parse(low, high))
    else => none
  }
}

fn parse_voice_number(text: Str) -> VoiceNumber? { VoiceNumber.of(try text.parse_digits(10)) }
fn parse_time(text: Str) -> ClientTime? { ClientTime.of(try text.parse_digits(10)) }

fn parse_digest(hex: Str) -> Digest? {
  bytes = try codec.from_hex(hex)
  var digest: Digest = [0; 32]
  if bytes.size != digest.size { return none }
  for i, byte in bytes { digest[i] = byte }
  digest
}

pub fn refusal_line(refusal: Refusal) -> Text { "error {refusal.name} {refusal.message}\n" }

fn words(note: Note) -> Text { "{note.key} {note.strength}" }

pub fn catalog(library: Library) -> Text {
  Keyboard { lowest, highest, strengths } = library.keyboard
  var lines = "piano {lowest} {highest} {strengths} {library.piece_size}\n"
  for note, recording in library.recordings {
    lines.add("recording {words(note)} {recording.size()} {recording.beginning_size()}\n")
  }

  lines + "ok\n"
}

pub fn piece_message(note: Note, piece: Piece, bytes: [u8]) -> List<u8> {
  claim if bytes.size == piece.size and piece.matches(bytes) { brings(result, note, piece) }

  concat([piece_header(note, piece), "\n", bytes])
}

fn piece_header(note: Note, piece: Piece) -> Text {
  claim announces(result.bytes, note, piece)

  "piece {words(note)} {piece.offset} {piece.size}"
}

pub fn write_lines(lines: [Line]) -> Text {
  // A client that splits the text into lines and words reads just these lines, in order.
  claim reads_as(result.bytes, lines)

  var text = ""
  for at, line in lines {
    // The text so far reads as the lines so far.
    invariant reads_as(text.bytes, lines[..at])

    spelled = spell(line)
    proof add_line(text.bytes, lines[..at], spelled.bytes, line)
    text.add("{spelled}\n")
  }

  text
}

fn spell(line: Line) -> Text {
  claim says(result.bytes, line) and not result.bytes.has('\n')

  match line {
    :map(note, source) => "map {words(note)} {words(source)}"
    :playable => "playable"
    :damaged(note, verified_size) => "damaged {words(note)} {verified_size}"
    :cut(number) => "cut {number}"
    :wait => "wait"
    :complete => "complete"
    :ok => "ok"
  }
}

// How a client reads a reply, as README.md gives it.
pub spec fn reads_as(text: [u8], lines: [Line]) -> Bool {
  parts = text.parts('\n')
  parts.size == lines.size + 1
    and (text.size == 0 or text.last() == '\n')
    and every at in 0..lines.size { says(parts[at], lines[at]) }
}

spec fn says(text: [u8], line: Line) -> Bool {
  match line {
    :map(note, source) => text.parts(' ') is [name, key, strength, from_key, from_strength]
      and name == "map"
      and names(key, strength, note)
      and names(from_key, from_strength, source)
    :playable => text == "playable"
    :damaged(note, verified_size) => text.parts(' ') is [name, key, strength, size]
      and name == "damaged"
      and names(key, strength, note)
      and parsed_int(size) == verified_size
    :cut(voice) =>
      text.parts(' ') is [name, number] and name == "cut" and parsed_int(number) == voice
    :wait => text == "wait"
    :complete => text == "complete"
    :ok => text == "ok"
  }
}

// One line that announces the piece, and then bytes that have its size and its CRC.
pub spec fn brings(message: [u8], note: Note, piece: Piece) -> Bool {
  start = message.size - piece.size
  start > 0
    and announces(message[..start - 1], note, piece)
    and message[start - 1] == '\n'
    and piece.matches(message[start..])
}

spec fn announces(text: [u8], note: Note, piece: Piece) -> Bool {
  not text.has('\n')
    and text.parts(' ') is [name, key, strength, offset, size]
    and name == "piece"
    and names(key, strength, note)
    and parsed_int(offset) == piece.offset
    and parsed_int(size) == piece.size
}

spec fn names(key: [u8], strength: [u8], note: Note) -> Bool {
  parsed_int(key) == note.key and parsed_int(strength) == note.strength
}

proof fn add_line(text: [u8], lines: [Line], spelled: [u8], line: Line) {
  require reads_as(text, lines), says(spelled, line), not spelled.has('\n')
  claim reads_as(text + spelled + ['\n'], lines + [line])

  // The text ends with a newline, so its last part is empty.
  if text.size > 0 { parts_join(text[..text.size - 1], '\n', []) }
}
