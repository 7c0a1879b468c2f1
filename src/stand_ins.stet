// The map of which recording a player should use for each note.
import ./keyboard { Keyboard, Note, Semitones }

pub type StandIns {
  pub readonly keyboard: Keyboard,
  pub readonly max_shift: Semitones,
  pub readonly available: Set<Note> = Set(),      // The recordings that have been added.
  pub readonly sources: Map<Note, Note> = Map(),  // A note that isn't here is still silent.
}
  claim every note, source in @sources {
    @keyboard.has(note) and @available.has(source) and (note.key - source.key).abs() <= @max_shift
  }
  // Each note has the best recording within reach, so the order of arrival doesn't matter.
  claim every note: Note {
    every other in @available {
      if @keyboard.has(note) and note.pitch_distance(other) <= @max_shift {
        @sources.get(note) is some(source)
          and is_as_good(@keyboard, note, source, other)
          and if is_as_good(@keyboard, note, other, source) {
            (-source.key, source.strength) <= (-other.key, other.strength)
          }
      }
    }
  }
  claim every method { map_is_no_worse(@keyboard, old @sources, @sources) }

// Whether `a` is nearer to the note than `b`, or as near and shifted no further. A semitone counts
// 1 and a step of strength counts 16 / strengths, so both are multiplied by the strengths here.
pub spec fn is_as_good(keyboard: Keyboard, note: Note, a: Note, b: Note) -> Bool {
  extra_shift = (a.key - note.key).abs() - (b.key - note.key).abs()
  extra_steps = (a.strength - note.strength).abs() - (b.strength - note.strength).abs()
  extra_distance = extra_shift * keyboard.strengths + extra_steps * 16
  extra_distance < 0 or (extra_distance == 0 and extra_shift <= 0)
}

// No note has gone silent or has a worse match.
pub spec fn map_is_no_worse(
  keyboard: Keyboard,
  before: Map<Note, Note>,
  after: Map<Note, Note>,
) -> Bool {
  every note, was in before {
    after.get(note) is some(now) and is_as_good(keyboard, note, now, was)
  }
}

// A client that resumes, and reports every beginning that it had, gets a map that's no worse.
pub proof fn resuming_is_no_worse(before: StandIns, after: StandIns) {
  require after.keyboard == before.keyboard and after.max_shift >= before.max_shift
  require every recording in before.available { after.available.has(recording) }
  claim map_is_no_worse(before.keyboard, before.sources, after.sources)
}

// The nearer is better, and then the less shifted. A tie goes to the higher and then the softer
// recording, since a note that's too mellow stands out less than one that's too bright.
fn is_better(keyboard: Keyboard, note: Note, a: Note, b: Note) -> Bool {
  (scaled_distance(keyboard, note, a), note.pitch_distance(a), -a.key, a.strength)
    < (scaled_distance(keyboard, note, b), note.pitch_distance(b), -b.key, b.strength)
}

// A piano's strengths divide this many semitones of distance among them.
const strength_span = 16

// The distance in semitones, times the number of strengths, so that nothing is rounded.
fn scaled_distance(keyboard: Keyboard, note: Note, recording: Note) -> Int {
  note.pitch_distance(recording) * keyboard.strengths
    + note.strength_distance(recording) * strength_span
}

pub fn StandIns.new(keyboard: Keyboard, max_shift: Semitones) -> StandIns {
  StandIns { keyboard, max_shift }
}

// Makes a recording available, and returns the notes that have moved to it.
pub fn StandIns.add(edit self, recording: Note) -> List<Note> {
  claim @keyboard == old @keyboard and @max_shift == old @max_shift
  claim every note: Note {
    @available.has(note) == (note == recording or (old @available).has(note))
  }

  // A client that applies these changes has the same map as the server.
  claim every note: Note {
    if result.has(note) {
      @sources.get(note) == recording
    } else {
      @sources.get(note) == (old @sources).get(note)
    }
  }

  moved = @keyboard.notes().filter(note => @would_improve(note, recording))
  for note in moved { @sources[note] = recording }
  @available.add(recording)
  moved
}

fn StandIns.would_improve(self, note: Note, recording: Note) -> Bool {
  if note.pitch_distance(recording) > @max_shift { return false }
  is_better(@keyboard, note, recording, @sources.get(note) else return true)
}

pub fn StandIns.covers_keyboard(self) -> Bool { @keyboard.notes().all(note => @sources.has(note)) }
