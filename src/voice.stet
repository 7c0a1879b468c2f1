// One note that's being played from a recording, and when its sound runs out.
import ./keyboard { Note }
import ./recording { Recording }

pub type ClientTime = u32  // Milliseconds on the client's clock.

// At `since`, the client began to play `note` from the start of the recording `source`.
pub data Voice { note: Note, source: Note, since: ClientTime }

// Returns when the sound in the recording's first `count` pieces has been played, rounded down.
pub fn Voice.runs_out(self, recording: Recording, count: Size) -> Int {
  require count <= recording.pieces.size

  sound = i128(recording.sound_in(count)) * 1000 * normal_speed
  pace = i128(recording.sound.bytes_per_second) * speed(@note.key - @source.key)
  @since + Int(sound / pace)
}

type Shift = Int where -127 <= it <= 127

// The speeds for 0 to 11 semitones up, in thousandths.
const speeds = [1000, 1059, 1122, 1189, 1260, 1335, 1414, 1498, 1587, 1682, 1782, 1888]

// Speeds are scaled up so that no shift has to be rounded, however many octaves down it is.
const most_octaves_down = 11
const normal_speed = 1000 << most_octaves_down

fn speed(shift: Shift) -> Int {
  speeds[shift.floor_mod(12)] << (most_octaves_down + shift.floor_div(12))
}
