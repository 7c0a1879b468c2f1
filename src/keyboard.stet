// The keys and strengths of a piano.

pub type KeyNumber = Int where 0 <= it <= 127  // As in MIDI, where middle C is 60.
pub type Strength = Int where 1 <= it <= 127   // 1 is the softest.
pub type Semitones = Int where 0 <= it <= 127, "has to be from 0 to 127"

fn parse_key(text: Str) -> KeyNumber? { KeyNumber.of(try text.parse_digits(10)) }

// A key at one strength. The piano has a recording of each note.
pub data Note { key: KeyNumber, strength: Strength }

pub fn Note.parse(key: Str, strength: Str) -> Note? {
  Note { key: try parse_key(key), strength: try Strength.of(try strength.parse_digits(10)) }
}

pub fn Note.pitch_distance(self, other: Note) -> Int { (@key - other.key).abs() }
pub fn Note.strength_distance(self, other: Note) -> Int { (@strength - other.strength).abs() }

// The keys that a musician can reach, which needn't be the piano's.
pub data KeyRange { low: KeyNumber, high: KeyNumber } where low <= high

pub const all_keys = KeyRange { low: 0, high: 127 }

pub fn KeyRange.parse(low_key: Str, high_key: Str) -> KeyRange? {
  low = try parse_key(low_key)
  high = try parse_key(high_key)
  if low <= high { KeyRange { low, high } } else { none }
}

pub fn KeyRange.has(self, note: Note) -> Bool { @low <= note.key <= @high }

// Every key from `lowest` to `highest`, at every strength from 1 to `strengths`.
pub data Keyboard { lowest: KeyNumber, highest: KeyNumber, strengths: Strength }
  where lowest <= highest

// Returns the smallest keyboard that has all of the notes, or none if there aren't any.
pub fn Keyboard.around(notes: [Note]) -> Keyboard? {
  keys = notes.map(note => note.key)
  Keyboard {
    lowest: try keys.min(),
    highest: try keys.max(),
    strengths: try notes.map(note => note.strength).max(),
  }
}

pub fn Keyboard.has(self, note: Note) -> Bool {
  @lowest <= note.key <= @highest and note.strength <= @strengths
}

pub fn Keyboard.middle_strength(self) -> Strength { @strengths.ceil_div(2) }

pub fn Keyboard.notes(self) -> List<Note> {
  claim every note: Note { result.has(note) == @has(note) }

  var notes = List<Note>()
  for key in @lowest..@highest + 1 {
    for strength in 1..@strengths + 1 { notes.push(Note { key, strength }) }
  }

  notes
}
