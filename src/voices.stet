// The notes that one client is holding, and the time on its clock.
import ./download { Download, recording_of, sent_pieces, verified_pieces }
import ./keyboard { KeyRange, Note }
import ./voice { ClientTime, Voice, end_of, has_played, rounding_takes_no_sound, sound_bytes }

pub type VoiceNumber = Int where 0 <= it <= 255

pub type Voices {
  pub readonly held: [Voice?; 256] = [none; 256],  // By number.
  pub readonly now: ClientTime = 0,  // The greatest time that the client has given.
  pub readonly ahead: Duration,  // How much sound a voice should have been sent beyond now.
}

// Whether the voice has played all of its verified sound, and its recording has more.
pub spec fn is_starved(voice: Voice, download: Download, now: Int) -> Bool {
  recording = recording_of(download, voice.source) else return false
  verified = verified_pieces(download, voice.source)
  has_played(voice, recording, verified, now)
    and sound_bytes(recording, verified) < recording.sound.size
}

// When the voice's sent sound runs out, if it's short.
pub spec fn short_at(voices: Voices, download: Download, number: Int) -> Int? {
  voice = try try voices.held.get(number)
  recording = try recording_of(download, voice.source)
  sent = sent_pieces(download, voice.source)
  end = end_of(voice, recording, sent)
  if sent < recording.pieces.size and (end - voices.now) * 1000 < voices.ahead.micros() {
    end
  } else {
    none
  }
}

// Whether this is the recording of the short voice that runs out first. A tie goes to a recording
// inside the range, and then to the lowest number.
pub spec fn is_most_urgent(
  voices: Voices,
  download: Download,
  range: KeyRange,
  source: Note,
) -> Bool {
  any number in 0..256 {
    voices.held[number] is some(voice)
      and voice.source == source
      and short_at(voices, download, number) is some(end)
      and every other in 0..256 {
        if voices.held[other] is some(rival)
            and short_at(voices, download, other) is some(other_end) {
          (end, not range.has(source), number) <= (other_end, not range.has(rival.source), other)
        }
      }
  }
}

pub spec fn has_short_voice(voices: Voices, download: Download) -> Bool {
  any number in 0..256 { short_at(voices, download, number) is not none }
}

pub fn Voices.new(ahead: Duration) -> Voices { Voices { ahead } }

pub fn Voices.hold(edit self, number: VoiceNumber, voice: Voice) {
  @held[number] = voice
  @now = max(@now, voice.since)
}

pub fn Voices.release(edit self, number: VoiceNumber) { @held[number] = none }

// Frees the voices that have run out of verified sound, and returns their numbers, lowest first.
pub fn Voices.advance(edit self, time: ClientTime, download: Download) -> List<VoiceNumber> {
  claim @now == max(old @now, time) and @ahead == old @ahead
  claim every number: VoiceNumber {
    was = (old @held)[number]
    result.has(number) == (was is some(voice) and is_starved(voice, download, @now))
      and @held[number] == if result.has(number) { none } else { was }
  }

  claim every at in 1..result.size { result[at - 1] < result[at] }

  @now = max(@now, time)
  var cut = List<VoiceNumber>()
  for number in 0..@held.size {
    invariant every other: VoiceNumber {
      was = (old @held)[other]
      cut.has(other)
          == (other < number and was is some(voice) and is_starved(voice, download, @now))
        and @held[other] == if cut.has(other) { none } else { was }
    }

    if @held[number] is some(voice) and is_cut_off(voice, download, @now) {
      @held[number] = none
      cut.push(number)
    }
  }

  cut
}

// A voice that reaches the end of its recording's sound hasn't been cut off.
fn is_cut_off(voice: Voice, download: Download, now: ClientTime) -> Bool {
  claim result == is_starved(voice, download, now)

  progress = download.progress_of(voice.source)
  recording = progress.recording
  proof rounding_takes_no_sound(voice, recording, progress.verified, now)
  recording.sound_in(progress.verified) < recording.sound.size
    and voice.runs_out(recording, progress.verified) < now
}

// Returns the recording of the short voice that should be served first.
pub fn Voices.most_urgent(self, download: Download, range: KeyRange) -> Note? {
  claim (result is not none) == has_short_voice(self, download)
  claim if result is some(source) { is_most_urgent(self, download, range, source) }

  // Voices run out on whole milliseconds, so rounding up lets in no more of them.
  var soonest = @now + @ahead.micros().ceil_div(1000)
  var source: Note? = none, is_source_outside = false
  spec var chosen = 0
  for number, slot in @held {
    invariant if source is some(note) {
      0 <= chosen < number
        and @held[chosen] is some(voice)
        and voice.source == note
        and short_at(self, download, chosen) == soonest
        and is_source_outside != range.has(note)
    } else {
      soonest == @now + @ahead.micros().ceil_div(1000) and not is_source_outside
    }

    invariant every other in 0..number {
      if @held[other] is some(rival) and short_at(self, download, other) is some(end) {
        source is not none
          and (soonest, is_source_outside, chosen) <= (end, not range.has(rival.source), other)
      }
    }

    voice = slot else continue
    progress = download.progress_of(voice.source)
    if progress.is_all_sent() { continue }
    runs_out = voice.runs_out(progress.recording, progress.sent)
    is_outside = not range.has(voice.source)
    if (runs_out, is_outside) < (soonest, is_source_outside) {
      soonest = runs_out
      source = voice.source
      is_source_outside = is_outside
      spec chosen = number
    }
  }

  source
}
