// The folder of recordings, which is read once when the server starts.
import error
import io
import ./keyboard { Keyboard, Note }

pub type Library { pub readonly keyboard: Keyboard }

fn file_name(note: Note) -> Text { "{note.key}-{note.strength}.wav" }

fn note_named(name: Str) -> Note? {
  (key, strength) = name.trim_suffix(".wav").cut('-')
  note = try Note.parse(key, try strength)

  // Only one spelling counts, or two files could be recordings of one note.
  if file_name(note) == name { note } else { none }
}

expect note_named("60-2.wav") == Note { key: 60, strength: 2 }
expect note_named(each("060-2.wav", "60-0.wav", "128-1.wav", "60.wav", "60-2.WAV")) is none

pub fn load(folder: Path) -> Library { Library { keyboard: find_keyboard(folder) } }

// A piano with a gap is refused, since its download could never give each note its own recording.
fn find_keyboard(folder: Path) -> Keyboard {
  var found = Set<Note>()
  for name in io.list_names(folder) {
    if name.starts_with(".") or not name.lower_ascii().ends_with(".wav") { continue }
    found.add(note_named(name) else fail error.other("{name} isn't named KEY-STRENGTH.wav"))
  }

  keyboard = Keyboard.around(found.keys()) else fail error.other("the piano has no recordings")
  for note in keyboard.notes() {
    if not found.has(note) { fail error.other("the piano lacks {file_name(note)}") }
  }

  keyboard
}
