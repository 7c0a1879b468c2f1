// Works out the reply to each of one client's commands, without touching the network or the disk.
import ./download { Download, has_gone_back, recording_of, sent_pieces, verified_pieces }
import ./interests { Interests }
import ./keyboard { KeyRange, Note, Semitones, all_keys }
import ./library { Library }
import ./protocol { Command, Line, Refusal }
import ./recording { Digest, Piece }
import ./schedule { lacks_spread_beginning, must_wait_for }
import ./spread { Spread }
import ./stand_ins { StandIns, is_as_good }
import ./voice { ClientTime, Voice }
import ./voices { VoiceNumber, Voices, has_short_voice, is_most_urgent, is_starved }

part session_rules

pub type Session {
  download: Download,
  interests: Interests = Interests(),
  voices: Voices,
  range: KeyRange = all_keys,
  phase: Phase = :resuming,
}
  claim @phase is :resuming or (@phase is :playable) == is_all_sounding(@download.map)
  claim every method { @download.map.keyboard == old @download.map.keyboard }
  claim every method {
    @download.map.max_shift == old @download.map.max_shift and every note: Note {
      recording_of(@download, note) == recording_of(old @download, note)
    }
  }

// While it's resuming, a client reports what it already has. The map is held back until it's done,
// since a map that's half rebuilt would be worse than the one that the client is playing from.
type Phase = resuming | partly_playable | playable

pub type Reply = catalog | lines(List<Line>) | piece(Note, Piece)

pub fn Session.new(library: Library, max_shift: Semitones, ahead: Duration) -> Session {
  claim every note: Note { result.told(note) is none }
  claim result.download.map.max_shift == max_shift
  claim result.download.map.keyboard == library.keyboard
  claim result.voices.ahead == ahead and result.voices.now == 0
  claim every slot in result.voices.held { slot is none }
  claim result.range.low == 0 and result.range.high == 127
  claim every note: Note {
    recording_of(result.download, note) == library.recordings.get(note)
      and verified_pieces(result.download, note) == 0
      and not has_gone_back(result.download, note)
  }

  Session { download: Download(library, max_shift), voices: Voices(ahead) }
}

pub fn Session.answer(edit self, command: Command) -> Reply fails Refusal {
  // The rules that are named here are spelled out in session_rules.stet, in this order.

  // Refusals.
  claim if fails { identical(self, old self) }
  claim if must_accept(old self, command) { succeeds }
  claim if command is :hold(_, voice) { succeeds == can_hold(@download, voice) }

  // The map.
  claim (@phase is :resuming) == (old @phase is :resuming and command is not :start)
  claim if (old self).has_told_every_note() { @has_told_every_note() }
  claim if succeeds { lines_add_up_to_map(old self, self, lines_of(result)) }
  claim if succeeds and command is :start { gives_whole_map(self, lines_of(result)) }
  claim if succeeds { map_lines_are_safe(old self, self, lines_of(result)) }
  claim if succeeds { playable_comes_once(old self, self, lines_of(result)) }
  claim if succeeds { complete_comes_when_done(self, command, lines_of(result)) }

  // Reports.
  claim verifies_only_by_report(old @download, @download, command)
  claim resent_pieces_take_turns(old @download, @download)
  claim report_takes_effect(old @download, @download, command)
  claim if succeeds {
    report_is_answered_truly(@download, command, lines_of(result))
  }

  // Pieces.
  claim if succeeds and command is :next { brings_piece_while_any_is_unsent(old @download, result) }
  claim if succeeds { skips_no_piece(old @download, @download, result) }
  claim if succeeds and result is :piece(note, piece) {
    is_first_unsent(old @download, note, piece)
      and spread_goes_first(old @download, note)
      and short_voice_goes_next(old self, note)
      and range_goes_next(old self, note)
  }

  // The range: `keys` replaces it and does nothing more, and no other command changes it.
  claim if command is :keys(range) {
    succeeds and lines_of(result) == [:ok] and identical(self, Session { ..old self, range })
  } else {
    @range == old @range
  }

  // Voices.
  claim @voices.ahead == old @voices.ahead
  claim if succeeds {
    voices_keep_their_notes(old @voices, @voices, command, lines_of(result))
  }

  claim if succeeds { now_is_greatest_time(old @voices, @voices, command) }
  claim if succeeds {
    cuts_just_starved_voices(old self, self, command, lines_of(result))
  }

  claim if succeeds and command is :time(_) { cuts_come_lowest_first(lines_of(result)) }

  match command {
    :hello => :catalog
    :start => :lines(@start())
    :next => @next_piece()
    :play(note) => :lines(@play(note))
    :got(note, size, digest) => :lines(@check_arrival(note, size, digest))
    :hold(number, voice) => :lines(@hold(number, voice))
    :release(number) => :lines(@release(number))
    :time(time) => :lines(@advance(time))
    :keys(range) => :lines(@set_range(range))
  }
}

fn Session.start(edit self) -> List<Line> {
  if @phase is :resuming { @phase = :partly_playable }
  map = @download.map
  sounding = map.keyboard.notes().filter(note => map.sources.has(note))
  @phase.announce(map, sounding)
}

fn Session.next_piece(edit self) -> Reply fails Refusal {
  if @phase is :resuming { fail :not_started }
  if schedule.pick(@download, @interests, @voices, @range) is some(note) {
    return :piece(note, @download.take_piece(note))
  }

  :lines([if @download.is_complete() { :complete } else { :wait }])
}

fn Session.play(edit self, note: Note) -> List<Line> fails Refusal {
  if not @download.map.keyboard.has(note) { fail :no_such_note }
  @interests.play(note, Spread.of(@download.map))
  [:ok]
}

fn Session.hold(edit self, number: VoiceNumber, voice: Voice) -> List<Line> fails Refusal {
  map = @download.map
  if not map.keyboard.has(voice.note) or not map.keyboard.has(voice.source) { fail :no_such_note }
  if not map.available.has(voice.source)
      or voice.note.pitch_distance(voice.source) > map.max_shift {
    fail :no_such_stand_in
  }

  @voices.hold(number, voice)
  @play(voice.note)
}

fn Session.release(edit self, number: VoiceNumber) -> List<Line> {
  @voices.release(number)
  [:ok]
}

fn Session.advance(edit self, time: ClientTime) -> List<Line> {
  @voices.advance(time, @download).map(number => Line.cut(number)) + [:ok]
}

fn Session.set_range(edit self, range: KeyRange) -> List<Line> {
  @range = range
  [:ok]
}

fn Session.check_arrival(edit self, note: Note, size: Size, digest: Digest) -> List<Line>
    fails Refusal {
  if not @download.map.keyboard.has(note) { fail :no_such_note }
  count = @download.progress_of(note).recording.pieces_in(size) else fail :no_such_piece
  match @download.verify(note, count, digest) {
    :intact(moved) => {
      // A note that sounded still does, so a keyboard that was playable stays so.
      prove if is_all_sounding(old @download.map) { is_all_sounding(@download.map) }
      @phase.announce(@download.map, moved)
    }
    :damaged => [:damaged(note, @download.progress_of(note).verified_size())]
  }
}

// Says what each of the notes now plays.
fn Phase.announce(edit self, map: StandIns, notes: [Note]) -> List<Line> {
  claim every note: Note {
    last_source(result, note)
      == if self is not :resuming and notes.has(note) { map.sources.get(note) } else { none }
  }

  claim self
    == if old self is :partly_playable and not notes.is_empty() and is_all_sounding(map) {
      :playable
    } else {
      old self
    }

  claim every line in result {
    if line is :map(note, source) {
      self is not :resuming and map.sources.get(note) == source
    } else {
      line is :playable | :ok
    }
  }

  claim result is [.., :ok]
  claim result.count_of(:playable) == Int(self != old self)
  claim if self != old self { result is [.., :playable, :ok] }

  if self is :resuming or notes.is_empty() { return [:ok] }
  var lines = List<Line>()
  for note in notes {
    lines.push(:map(note, map.sources.get(note) else panic("only notes that sound are announced")))
  }

  if self is :partly_playable and map.covers_keyboard() {
    self = :playable
    lines.push(:playable)
  }

  lines.push(:ok)
  lines
}
