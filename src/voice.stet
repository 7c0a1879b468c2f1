// One note that's being played from a recording, and when its sound runs out.
import ./keyboard { Note }
import ./recording { Recording }

pub type ClientTime = u32  // Milliseconds on the client's clock.

// At `since`, the client began to play `note` from the start of the recording `source`.
pub data Voice { note: Note, source: Note, since: ClientTime }

// Returns when the sound in the recording's first `count` pieces has been played, rounded down.
pub fn Voice.runs_out(self, recording: Recording, count: Size) -> Int {
  require count <= recording.pieces.size
  claim result == end_of(self, recording, count)

  sound = i128(recording.sound_in(count)) * 1000 * normal_speed
  pace = i128(recording.sound.bytes_per_second) * speed(@note.key - @source.key)
  @since + Int(sound / pace)
}

// The voice's time, plus the length of the sound in `count` pieces, divided by its speed.
pub spec fn end_of(voice: Voice, recording: Recording, count: Int) -> Int {
  voice.since
    + sound_bytes(recording, count) * 1000 * normal_speed / bytes_per_second(voice, recording)
}

// Whether the voice has played past all of the sound in `count` pieces. Nothing is rounded here.
pub spec fn has_played(voice: Voice, recording: Recording, count: Int, time: Int) -> Bool {
  (time - voice.since) * bytes_per_second(voice, recording)
    > sound_bytes(recording, count) * 1000 * normal_speed
}

pub proof fn rounding_takes_no_sound(voice: Voice, recording: Recording, count: Int, time: Int) {
  claim (end_of(voice, recording, count) < time) == has_played(voice, recording, count, time)
}

// How much the first `count` pieces and the file's sound overlap.
pub spec fn sound_bytes(recording: Recording, count: Int) -> Int {
  last = recording.pieces.get(count - 1) else return 0
  sound = recording.sound
  max(min(last.offset + last.size, sound.start + sound.size) - sound.start, 0)
}

// How fast the voice uses up its recording, scaled as speeds are.
spec fn bytes_per_second(voice: Voice, recording: Recording) -> Int {
  claim result > 0

  recording.sound.bytes_per_second * speed(voice.note.key - voice.source.key)
}

type Shift = Int where -127 <= it <= 127

// The speeds for 0 to 11 semitones up, in thousandths.
const speeds = [1000, 1059, 1122, 1189, 1260, 1335, 1414, 1498, 1587, 1682, 1782, 1888]

// Speeds are scaled up so that no shift has to be rounded, however many octaves down it is.
const most_octaves_down = 11
const normal_speed = 1000 << most_octaves_down

fn speed(shift: Shift) -> Int {
  speeds[shift.floor_mod(12)] << (most_octaves_down + shift.floor_div(12))
}
