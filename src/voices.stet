// The notes that one client is holding, and the time on its clock.
import ./download { Download }
import ./keyboard { Note }
import ./voice { ClientTime, Voice }

pub type VoiceNumber = Int where 0 <= it <= 255

pub type Voices {
  pub readonly held: [Voice?; 256] = [none; 256],  // By number.
  pub readonly now: ClientTime = 0,  // The greatest time that the client has given.
  pub readonly ahead: Duration,  // How much sound a voice should have been sent beyond now.
}

pub fn Voices.new(ahead: Duration) -> Voices { Voices { ahead } }

pub fn Voices.hold(edit self, number: VoiceNumber, voice: Voice) {
  @held[number] = voice
  @now = max(@now, voice.since)
}

pub fn Voices.release(edit self, number: VoiceNumber) { @held[number] = none }

// Frees the voices that have run out of verified sound, and returns their numbers, lowest first.
pub fn Voices.advance(edit self, time: ClientTime, download: Download) -> List<VoiceNumber> {
  @now = max(@now, time)
  var cut = List<VoiceNumber>()
  for number in 0..@held.size {
    if @held[number] is some(voice) and is_cut_off(voice, download, @now) {
      @held[number] = none
      cut.push(number)
    }
  }

  cut
}

// A voice that reaches the end of its recording's sound hasn't been cut off.
fn is_cut_off(voice: Voice, download: Download, now: ClientTime) -> Bool {
  progress = download.progress_of(voice.source)
  recording = progress.recording
  recording.sound_in(progress.verified) < recording.sound.size
    and voice.runs_out(recording, progress.verified) < now
}

// Returns the recording of the short voice that runs out first, and of the lowest in a tie.
pub fn Voices.most_urgent(self, download: Download) -> Note? {
  // Voices run out on whole milliseconds, so rounding up lets in no more of them.
  var soonest = @now + @ahead.micros().ceil_div(1000)
  var source: Note? = none
  for slot in @held {
    voice = slot else continue
    progress = download.progress_of(voice.source)
    if progress.is_all_sent() { continue }
    runs_out = voice.runs_out(progress.recording, progress.sent)
    if runs_out < soonest {
      soonest = runs_out
      source = voice.source
    }
  }

  source
}
