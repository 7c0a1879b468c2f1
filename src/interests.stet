// What a musician's playing says about the recordings that they'll want next.
import ./keyboard { Note }
import ./spread { Spread }

const near_semitones = 2
const near_strengths = 1

pub type Level = untouched | near | played

// A turn is higher for a later note.
pub data Interest {
  level: Level = :untouched,
  turn: Size = 0,
  cover_turn: Size = 0,  // Of the latest played note that this recording covers in the spread.
}

pub type Interests { by_note: Map<Note, Interest> = Map(), turn: Size = 0 }

pub fn Interests.new() -> Interests { Interests {} }

pub fn Interests.get(self, note: Note) -> Interest { @by_note.get(note) else Interest {} }

pub fn Interests.play(edit self, played: Note, spread: Spread) {
  require spread.keyboard.has(played)

  @turn += 1
  @by_note[played] = Interest { ..@get(played), level: :played, turn: @turn }
  for note in spread.keyboard.notes() {
    if is_near(note, played) and @get(note).level is not :played {
      @by_note[note] = Interest { ..@get(note), level: :near, turn: @turn }
    }
  }

  cover = spread.cover(played)
  @by_note[cover] = Interest { ..@get(cover), cover_turn: @turn }
}

fn is_near(a: Note, b: Note) -> Bool {
  a.pitch_distance(b) <= near_semitones and a.strength_distance(b) <= near_strengths
}
