// The fewest recordings that can be shifted to cover a keyboard.
import ./keyboard { Keyboard, Note, Semitones }
import ./stand_ins { StandIns }

pub data Spread { keyboard: Keyboard, max_shift: Semitones }

pub fn Spread.of(map: StandIns) -> Spread {
  Spread { keyboard: map.keyboard, max_shift: map.max_shift }
}

// The keyboard is divided into runs of keys, and each is covered by the key at its middle.
pub fn Spread.cover(self, note: Note) -> Note {
  require @keyboard.has(note)
  claim @keyboard.has(result) and (result.key - note.key).abs() <= @max_shift
  claim @has(result)

  run_start = note.key - @position_in_run(note)
  Note {
    key: min(run_start + @max_shift, @keyboard.highest),
    strength: @keyboard.middle_strength(),
  }
}

pub fn Spread.has(self, note: Note) -> Bool {
  if not @keyboard.has(note) or note.strength != @keyboard.middle_strength() { return false }
  position = @position_in_run(note)

  // The last run may end before its middle.
  position == @max_shift or (position < @max_shift and note.key == @keyboard.highest)
}

fn Spread.position_in_run(self, note: Note) -> Int {
  (note.key - @keyboard.lowest) % (2 * @max_shift + 1)
}

pub proof fn spread_makes_every_note_sound(map: StandIns, note: Note) {
  require map.keyboard.has(note)
  require every recording: Note {
    if Spread.of(map).has(recording) { map.available.has(recording) }
  }

  claim map.sources.has(note)

  prove map.available.has(Spread.of(map).cover(note))
}
