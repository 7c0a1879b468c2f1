// The keys and strengths of a piano.

pub type KeyNumber = Int where 0 <= it <= 127  // As in MIDI, where middle C is 60.
pub type Strength = Int where 1 <= it <= 127   // 1 is the softest.

// A key at one strength. The piano has a recording of each note.
pub data Note { key: KeyNumber, strength: Strength }

pub fn Note.parse(key: Str, strength: Str) -> Note? {
  Note {
    key: try KeyNumber.of(try key.parse_digits(10)),
    strength: try Strength.of(try strength.parse_digits(10)),
  }
}

// Every key from `lowest` to `highest`, at every strength from 1 to `strengths`.
pub data Keyboard { lowest: KeyNumber, highest: KeyNumber, strengths: Strength }
  where lowest <= highest

// Returns the smallest keyboard that has all of the notes, or none if there aren't any.
pub fn Keyboard.around(notes: [Note]) -> Keyboard? {
  keys = notes.map(note => note.key)
  Keyboard {
    lowest: try keys.min(),
    highest: try keys.max(),
    strengths: try notes.map(note => note.strength).max(),
  }
}

pub fn Keyboard.notes(self) -> List<Note> {
  var notes = List<Note>()
  for key in @lowest..=@highest {
    for strength in 1..=@strengths { notes.push(Note { key, strength }) }
  }

  notes
}
