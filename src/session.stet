// Works out the reply to each of one client's commands, without touching the network or the disk.
import ./download { Download, has_gone_back, recording_of, sent_pieces, verified_pieces }
import ./interests { Interests }
import ./keyboard { KeyRange, Keyboard, Note, Semitones, all_keys }
import ./library { Library }
import ./protocol { Command, Line, Refusal }
import ./recording { Digest, Piece }
import ./schedule { lacks_spread_beginning, must_wait_for }
import ./spread { Spread }
import ./stand_ins { StandIns, is_as_good }
import ./voice { ClientTime, Voice }
import ./voices { VoiceNumber, Voices, has_short_voice, is_most_urgent, is_starved }

pub type Session {
  download: Download,
  interests: Interests = Interests(),
  voices: Voices,
  range: KeyRange = all_keys,
  phase: Phase = :resuming,
}
  claim @phase is :resuming or (@phase is :playable) == is_all_sounding(@download.map)
  claim every method { @download.map.keyboard == old @download.map.keyboard }
  claim every method {
    @download.map.max_shift == old @download.map.max_shift and every note: Note {
      recording_of(@download, note) == recording_of(old @download, note)
    }
  }

// While it's resuming, a client reports what it already has. The map is held back until it's done,
// since a map that's half rebuilt would be worse than the one that the client is playing from.
type Phase = resuming | partly_playable | playable

pub type Reply = catalog | lines(List<Line>) | piece(Note, Piece)

// What the lines so far have told the client to play for a note. The claims of `new` and `answer`
// show that it's just what they add up to.
spec fn Session.told(self, note: Note) -> Note? {
  if @phase is :resuming { none } else { @download.map.sources.get(note) }
}

spec fn Session.has_told_every_note(self) -> Bool {
  @phase is not :resuming and is_all_sounding(@download.map)
}

spec fn is_all_sounding(map: StandIns) -> Bool {
  every note: Note {
    if map.keyboard.has(note) { map.sources.has(note) }
  }
}

spec fn piece_of(download: Download, note: Note, at: Int) -> Piece? {
  if recording_of(download, note) is some(recording) { recording.pieces.get(at) } else { none }
}

spec fn lines_of(reply: Reply) -> [Line] {
  if reply is :lines(lines) { lines } else { [] }
}

// The source in a note's last `map` line, if it has one.
spec fn last_source(lines: [Line], note: Note) -> Note? {
  claim if result is some(source) { lines.has(:map(note, source)) }
  claim if result is none {
    every line in lines { not (line is :map(target, _) and target == note) }
  }

  last = lines.last() else return none
  if last is :map(target, source) and target == note { return source }
  last_source(lines[..lines.size - 1], note)
}

pub fn Session.new(library: Library, max_shift: Semitones, ahead: Duration) -> Session {
  claim every note: Note { result.told(note) is none }
  claim result.download.map.max_shift == max_shift
  claim result.download.map.keyboard == library.keyboard
  claim result.voices.ahead == ahead and result.voices.now == 0
  claim every slot in result.voices.held { slot is none }
  claim result.range.low == 0 and result.range.high == 127
  claim every note: Note {
    recording_of(result.download, note) == library.recordings.get(note)
      and verified_pieces(result.download, note) == 0
      and not has_gone_back(result.download, note)
  }

  Session { download: Download(library, max_shift), voices: Voices(ahead) }
}

pub fn Session.answer(edit self, command: Command) -> Reply fails Refusal {
  claim if fails { identical(self, old self) }

  // A client that applies each `map` line has the server's map, from its first `start` on.
  claim (@phase is :resuming) == (old @phase is :resuming and command is not :start)
  claim if succeeds {
    every note: Note {
      (last_source(lines_of(result), note) else (old self).told(note)) == @told(note)
    }
  }

  // `start` gives the whole map, even to a client that has forgotten it.
  claim if command is :start {
    succeeds and every note: Note {
      last_source(lines_of(result), note) == @download.map.sources.get(note)
    }
  }

  // Each `map` line is safe to act on as soon as it arrives: it names a verified beginning within
  // reach, which is no worse than the note's last, and the rest of the reply doesn't change it.
  claim if succeeds {
    every line in lines_of(result) {
      if line is :map(note, source) {
        recording_of(@download, source) is some(recording)
          and verified_pieces(@download, source) >= recording.beginning_pieces
          and (source.key - note.key).abs() <= old @download.map.max_shift
          and @told(note) == source
          and if (old self).told(note) is some(was) {
            is_as_good(@download.map.keyboard, note, source, was)
          }
      }
    }
  }

  // `playable` comes once, after the line that gives the last silent note a source.
  claim if (old self).has_told_every_note() { @has_told_every_note() }
  claim if succeeds {
    lines = lines_of(result)
    is_due = @has_told_every_note() and not (old self).has_told_every_note()
    lines.count_of(:playable) == Int(is_due) and if is_due { lines is [.., :playable, :ok] }
  }

  // `complete` answers `next` exactly when every piece is verified, and by then the client has been
  // told to play each note's own recording.
  claim if succeeds {
    lines_of(result).has(:complete) == (command is :next and @download.is_complete())
  }

  claim if succeeds and lines_of(result).has(:complete) {
    every note: Note {
      if @download.map.keyboard.has(note) { @told(note) == note }
    }
  }

  // Pieces count as verified only by a report that has the size and the digest of the last of them.
  claim every note: Note {
    was = verified_pieces(old @download, note)
    now = verified_pieces(@download, note)
    now == was
      or (now > was
        and command is :got(reported, size, digest)
        and reported == note
        and piece_of(@download, note, now - 1) is some(piece)
        and piece.end() == size
        and piece.digest == digest)
  }

  // Once sending has gone back in a recording, its pieces are verified one at a time, and only
  // after they've been sent again. So an old report can't vouch for a piece that's being replaced.
  claim every note: Note {
    was_sent = sent_pieces(old @download, note)
    if has_gone_back(old @download, note) {
      has_gone_back(@download, note)
        and verified_pieces(@download, note) <= was_sent
        and verified_pieces(@download, note) <= verified_pieces(old @download, note) + 1
    } else {
      has_gone_back(@download, note) == (sent_pieces(@download, note) < was_sent)
    }
  }

  // A report of a piece is never refused. If it's right, the piece is verified, unless sending has
  // gone back and it's out of turn. If it's wrong and that's the first unverified piece, it's the
  // next of its recording to be sent.
  claim if command is :got(note, size, digest)
      and recording_of(@download, note) is some(recording) {
    every at, piece in recording.pieces {
      if piece.end() == size {
        succeeds
          and if piece.digest == digest {
            is_in_turn =
              at <= verified_pieces(old @download, note) and at < sent_pieces(old @download, note)
            if is_in_turn or not has_gone_back(old @download, note) {
              verified_pieces(@download, note) > at
            }
          } else {
            at != verified_pieces(@download, note) or sent_pieces(@download, note) == at
          }
      }
    }
  }

  // The client hears `ok` only of a report that's right and has counted. Of any other it hears
  // `damaged`, and how much of the file it can keep.
  claim if succeeds
      and command is :got(note, size, digest)
      and recording_of(@download, note) is some(recording) {
    verified = verified_pieces(@download, note)
    kept = if piece_of(@download, note, verified - 1) is some(last) { last.end() } else { 0 }
    every at, piece in recording.pieces {
      if piece.end() == size {
        if piece.digest == digest and at < verified {
          lines_of(result) is [.., :ok]
        } else {
          lines_of(result) == [:damaged(note, kept)]
        }
      }
    }
  }

  // After `start`, `next` brings a piece for as long as any is unsent, and then `wait` or
  // `complete`.
  claim if command is :next and @phase is not :resuming {
    succeeds
      and (result is :piece(_, _))
        == any _, progress in old @download.progress { not progress.is_all_sent() }
      and (result is :piece(_, _) or lines_of(result) is [:wait | :complete])
  }

  // That's its recording's first unsent piece, and nothing goes ahead of the spread's beginnings.
  claim if succeeds and result is :piece(note, piece) {
    piece_of(@download, note, sent_pieces(old @download, note)) == piece and every other: Note {
      if lacks_spread_beginning(old @download, other) {
        lacks_spread_beginning(old @download, note)
      }
    }
  }

  // While a voice is short, only those beginnings go ahead of the one that runs out first.
  claim if succeeds and result is :piece(note, _) and has_short_voice(old @voices, old @download) {
    lacks_spread_beginning(old @download, note)
      or is_most_urgent(old @voices, old @download, @range, note)
  }

  // Nothing else from outside the range goes ahead of a piece inside it.
  claim if succeeds and result is :piece(note, _) {
    every other: Note {
      not must_wait_for(old @download, old @voices, @range, note, other)
    }
  }

  // `keys` replaces the range and does nothing more, and no other command changes it.
  claim if command is :keys(range) {
    succeeds and lines_of(result) == [:ok] and identical(self, Session { ..old self, range })
  } else {
    @range == old @range
  }

  // No piece is skipped: it counts as sent only once it has been handed out or verified.
  claim every note: Note {
    is_handed_out = succeeds and result is :piece(chosen, _) and chosen == note
    sent_pieces(@download, note) <= max(
      sent_pieces(old @download, note) + Int(is_handed_out),
      verified_pieces(@download, note),
    )
  }

  // A `hold` is accepted exactly when it's of a note, and of a verified beginning within reach.
  claim if command is :hold(_, Voice { note, source, .. }) {
    succeeds
      == (@download.map.keyboard.has(note)
        and recording_of(@download, source) is some(recording)
        and verified_pieces(@download, source) >= recording.beginning_pieces
        and (source.key - note.key).abs() <= @download.map.max_shift)
  }

  claim if command is :release(_) | :time(_) { succeeds }

  // A voice keeps what it was last given, until it's released or the client is told that it's cut.
  claim if succeeds {
    every number: VoiceNumber {
      @voices.held[number] == match command {
        :hold(target, voice) if target == number => some(voice)
        :release(target) if target == number => none
        else => if lines_of(result).has(:cut(number)) { none } else { (old @voices.held)[number] }
      }
    }
  }

  // Now is the greatest time that the client has given.
  claim @voices.ahead == old @voices.ahead
  claim if succeeds {
    @voices.now == match command {
      :hold(_, voice) => max(old @voices.now, voice.since)
      :time(time) => max(old @voices.now, time)
      else => old @voices.now
    }
  }

  // Only `time` cuts, and it cuts just the held voices that have played all of their verified sound
  // and lack the rest.
  claim if succeeds {
    every number: VoiceNumber {
      lines_of(result).has(:cut(number))
        == (command is :time(_)
          and (old @voices.held)[number] is some(voice)
          and is_starved(voice, @download, @voices.now))
    }
  }

  // They come lowest first, and then `ok`.
  claim if succeeds and command is :time(_) {
    lines = lines_of(result)
    lines is [.., :ok] and every at in 0..lines.size - 1 {
      lines[at] is :cut(number) and if lines[at + 1] is :cut(later) { number < later }
    }
  }

  match command {
    :hello => :catalog
    :start => :lines(@start())
    :next => @next_piece()
    :play(note) => :lines(@play(note))
    :got(note, size, digest) => :lines(@check_arrival(note, size, digest))
    :hold(number, voice) => :lines(@hold(number, voice))
    :release(number) => :lines(@release(number))
    :time(time) => :lines(@advance(time))
    :keys(range) => :lines(@set_range(range))
  }
}

fn Session.start(edit self) -> List<Line> {
  if @phase is :resuming { @phase = :partly_playable }
  map = @download.map
  sounding = map.keyboard.notes().filter(note => map.sources.has(note))
  @phase.announce(map, sounding)
}

fn Session.next_piece(edit self) -> Reply fails Refusal {
  if @phase is :resuming { fail :not_started }
  if schedule.pick(@download, @interests, @voices, @range) is some(note) {
    return :piece(note, @download.take_piece(note))
  }

  :lines([if @download.is_complete() { :complete } else { :wait }])
}

fn Session.play(edit self, note: Note) -> List<Line> fails Refusal {
  if not @download.map.keyboard.has(note) { fail :no_such_note }
  @interests.play(note, Spread.of(@download.map))
  [:ok]
}

fn Session.hold(edit self, number: VoiceNumber, voice: Voice) -> List<Line> fails Refusal {
  map = @download.map
  if not map.keyboard.has(voice.note) or not map.keyboard.has(voice.source) { fail :no_such_note }
  if not map.available.has(voice.source)
      or voice.note.pitch_distance(voice.source) > map.max_shift {
    fail :no_such_stand_in
  }

  @voices.hold(number, voice)
  @play(voice.note)
}

fn Session.release(edit self, number: VoiceNumber) -> List<Line> {
  @voices.release(number)
  [:ok]
}

fn Session.advance(edit self, time: ClientTime) -> List<Line> {
  @voices.advance(time, @download).map(number => Line.cut(number)) + [:ok]
}

fn Session.set_range(edit self, range: KeyRange) -> List<Line> {
  @range = range
  [:ok]
}

fn Session.check_arrival(edit self, note: Note, size: Size, digest: Digest) -> List<Line>
    fails Refusal {
  if not @download.map.keyboard.has(note) { fail :no_such_note }
  count = @download.progress_of(note).recording.pieces_in(size) else fail :no_such_piece
  match @download.verify(note, count, digest) {
    :intact(moved) => {
      // A note that sounded still does, so a keyboard that was playable stays so.
      prove if is_all_sounding(old @download.map) { is_all_sounding(@download.map) }
      @phase.announce(@download.map, moved)
    }
    :damaged => [:damaged(note, @download.progress_of(note).verified_size())]
  }
}

// Says what each of the notes now plays.
fn Phase.announce(edit self, map: StandIns, notes: [Note]) -> List<Line> {
  claim every note: Note {
    last_source(result, note)
      == if self is not :resuming and notes.has(note) { map.sources.get(note) } else { none }
  }

  claim self
    == if old self is :partly_playable and not notes.is_empty() and is_all_sounding(map) {
      :playable
    } else {
      old self
    }

  claim every line in result {
    if line is :map(note, source) {
      self is not :resuming and map.sources.get(note) == source
    } else {
      line is :playable | :ok
    }
  }

  claim result is [.., :ok]
  claim result.count_of(:playable) == Int(self != old self)
  claim if self != old self { result is [.., :playable, :ok] }

  if self is :resuming or notes.is_empty() { return [:ok] }
  var lines = List<Line>()
  for note in notes {
    lines.push(:map(note, map.sources.get(note) else panic("only notes that sound are announced")))
  }

  if self is :partly_playable and map.covers_keyboard() {
    self = :playable
    lines.push(:playable)
  }

  lines.push(:ok)
  lines
}
