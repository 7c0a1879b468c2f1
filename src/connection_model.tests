// A plain model of one connection, for the files in ./samples: what's sent and verified, the voices
// and the range. It follows the commands and their replies, and shares no arithmetic with the
// server.
import ./keyboard { Note }
import ./protocol { Command, Line }
import ./session { Reply }
import ./voice { Voice }

pub data ConnectionModel {
  ahead: Int,  // In milliseconds.
  now: Int = 0,
  range: (Int, Int) = (0, 127),
  voices: Map<Int, Voice> = Map(),
  sent: Map<Note, Int> = Map(),  // These two count each file's bytes.
  verified: Map<Note, Int> = Map(),
}

const file_size = 144

// From 4 semitones down to 4 up, in ten thousandths.
const speeds = [7935, 8410, 8910, 9440, 10_000, 10_590, 11_220, 11_890, 12_600]

// After the header's 44 bytes, each byte has 10 ms of sound.
fn runs_out(voice: Voice, bytes: Map<Note, Int>) -> Int {
  length = (bytes[voice.source] - 44) * 10
  voice.since + length * 10_000 / speeds[4 + voice.note.key - voice.source.key]
}

pub fn ConnectionModel.bytes_sent(self, note: Note) -> Int { @sent.get(note) else 0 }

pub fn ConnectionModel.is_outside(self, note: Note) -> Bool {
  note.key < @range.0 or note.key > @range.1
}

// The recording of the short voice that should be served first, if any voice is short.
pub fn ConnectionModel.first_to_run_out(self) -> Note? {
  short = @voices.keys().filter(number => {
    voice = @voices[number]
    @sent[voice.source] < file_size and runs_out(voice, @sent) < @now + @ahead
  })

  first = try short.min_by(number => {
    voice = @voices[number]
    (runs_out(voice, @sent), @is_outside(voice.source), number)
  })

  @voices[first].source
}

// Also checks that just the right voices are cut.
pub fn ConnectionModel.hear(edit self, command: Command, reply: Reply) {
  var expected = List<Line>()
  match (command, reply) {
    (:hold(number, voice), _) => {
      @voices[number] = voice
      @now = max(@now, voice.since)
    }
    (:release(number), _) => _ = @voices.swap_remove(number)
    (:time(time), _) => {
      @now = max(@now, time)
      for number in @voices.keys().sorted() {
        voice = @voices[number]
        if @verified[voice.source] < file_size and runs_out(voice, @verified) < @now {
          _ = @voices.swap_remove(number)
          expected.push(:cut(number))
        }
      }
    }
    (:keys(range), _) => @range = (range.low, range.high)
    (:next, :piece(note, piece)) => @sent[note] = piece.offset + piece.size
    (:got(note, size, _), :lines([.., :ok])) => {
      @verified[note] = max(@verified.get(note) else 0, size)
      @sent[note] = max(@bytes_sent(note), size)
    }
    (:got(note, size, _), :lines([:damaged(_, kept)])) => if kept < size <= kept + 40 {
      @sent[note] = kept
    }
    else => {}
  }

  if reply is :lines(lines) {
    expect lines.filter(line => line is :cut(_)) == expected
    if command is :hold(_, _) | :release(_) | :time(_) | :keys(_) {
      expect lines == expected + [:ok]
    }
  }
}
