// The folder of recordings, which is read once when the server starts.
import error
import io
import ./keyboard { Keyboard, Note }
import ./recording { Builder, Piece, Recording, describes }
import ./wav

pub type PieceSize = Int where 1 <= it <= 1 << 20, "has to be from 1 to 1048576"

// The sound stays on the disk, and all connections share these descriptions of it.
pub type Library {
  pub readonly keyboard: Keyboard,
  pub readonly piece_size: PieceSize,
  pub readonly recordings: Map<Note, Frozen<Recording>>,
}
  claim every note: Note { @recordings.has(note) == @keyboard.has(note) }

pub fn Library.new<E>(
  keyboard: Keyboard,
  piece_size: PieceSize,
  recording_of: fn(Note) -> Recording fails E,
) -> Library fails E {
  var recordings = Map<Note, Frozen<Recording>>()
  for note in keyboard.notes() { recordings[note] = Frozen.of(recording_of(note)) }
  Library { keyboard, piece_size, recordings }
}

fn file_name(note: Note) -> Text { "{note.key}-{note.strength}.wav" }

fn note_named(name: Str) -> Note? {
  (key, strength) = name.trim_suffix(".wav").cut('-')
  note = try Note.parse(key, try strength)

  // Only one spelling counts, or two files could be recordings of one note.
  if file_name(note) == name { note } else { none }
}

expect note_named("60-2.wav") == Note { key: 60, strength: 2 }
expect note_named(each("060-2.wav", "60-0.wav", "128-1.wav", "60.wav", "60-2.WAV")) is none

pub fn load(folder: Path, piece_size: PieceSize, beginning: Duration) -> Library {
  Library(find_keyboard(folder), piece_size, note => {
    file = io.open("{folder}/{file_name(note)}")
    read_recording(file, piece_size, beginning) catch wav.Error(problem) {
      fail error.other("{file_name(note)} {problem.message}")
    }
  })
}

// A piano with a gap is refused, since its download could never give each note its own recording.
fn find_keyboard(folder: Path) -> Keyboard {
  var found = Set<Note>()
  for name in io.list_names(folder) {
    if name.starts_with(".") or not name.lower_ascii().ends_with(".wav") { continue }
    found.add(note_named(name) else fail error.other("{name} isn't named KEY-STRENGTH.wav"))
  }

  keyboard = Keyboard.around(found.keys()) else fail error.other("the piano has no recordings")
  for note in keyboard.notes() {
    if not found.has(note) { fail error.other("the piano lacks {file_name(note)}") }
  }

  keyboard
}

fn read_recording(file: io.File, piece_size: PieceSize, beginning: Duration) -> Recording {
  // The pieces are those of the whole file, if nothing changes it while it's read.
  claim never uses files except [files.read]
  claim every contents: List<u8> {
    if succeeds and io.holds(file.name, contents) { describes(result.pieces, contents) }
  }

  // The beginning has as much of the sound as was asked for.
  claim if succeeds {
    any wav.Sound.bytes_to_play(_, time) returned needed {
      time == beginning and result.beginning_size() >= needed
    }
  }

  // Held notes are timed by the sound that was found.
  claim if succeeds {
    any wav.find_sound returned sound { result.sound == sound }
  }

  file_size = file.size()
  sound = wav.find_sound(file, file_size)
  if file_size < sound.start + sound.size { fail wav.Error.cut_short }  // It's still growing.

  var builder = Builder(), offset = 0
  while offset < file_size {
    invariant every contents: List<u8> {
      if io.holds(file.name, contents) {
        offset <= contents.size and builder.given == contents[..offset]
      }
    }

    size = min(piece_size, file_size - offset)
    builder.add_piece(file.read_exact(offset, size) else fail wav.Error.cut_short)
    offset += size
  }

  builder.finish(sound, sound.bytes_to_play(beginning))
}

// Fails if the piece isn't as it was when the library was loaded. A client could never verify it,
// and would ask for it forever.
pub fn read_piece(folder: Path, note: Note, piece: Piece) -> List<u8> {
  claim if succeeds { result.size == piece.size and piece.matches(result) }

  contents = io.open("{folder}/{file_name(note)}").read_exact(piece.offset, piece.size)
  match take contents {
    some(bytes) if piece.matches(bytes) => bytes
    else => fail error.other("{file_name(note)} has changed since the server started")
  }
}
