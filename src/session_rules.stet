// The rules that `Session.answer` claims to keep. `before` and `after` are from either side of one
// command, and `lines` is its reply.
part of session

// Refusals.

// No report of a real piece is refused, and nor is `next` once the client has started.
spec fn must_accept(before: Session, command: Command) -> Bool {
  match command {
    :start | :release(_) | :time(_) | :keys(_) => true
    :next => before.phase is not :resuming
    :got(note, size, _) => recording_of(before.download, note) is some(recording)
      and any piece in recording.pieces { piece.end() == size }
    :hello | :play(_) | :hold(_, _) => false
  }
}

// A `hold` has to be of one of the piano's notes, and of a recording that can stand in for it.
spec fn can_hold(download: Download, voice: Voice) -> Bool {
  download.map.keyboard.has(voice.note) and can_stand_in(download, voice.note, voice.source)
}

// The map.

// Whether the source is a verified beginning within reach of the note.
spec fn can_stand_in(download: Download, note: Note, source: Note) -> Bool {
  recording_of(download, source) is some(recording)
    and verified_pieces(download, source) >= recording.beginning_pieces
    and (source.key - note.key).abs() <= download.map.max_shift
}

// A client that applies each `map` line has the server's map, from its first `start` on.
spec fn lines_add_up_to_map(before: Session, after: Session, lines: [Line]) -> Bool {
  every note: Note {
    (last_source(lines, note) else before.told(note)) == after.told(note)
  }
}

// `start` gives the whole map, even to a client that has forgotten it.
spec fn gives_whole_map(after: Session, lines: [Line]) -> Bool {
  every note: Note {
    last_source(lines, note) == after.download.map.sources.get(note)
  }
}

// Each `map` line is safe to act on as soon as it arrives: its source can stand in, is no worse
// than the note's last, and isn't changed by the rest of the reply.
spec fn map_lines_are_safe(before: Session, after: Session, lines: [Line]) -> Bool {
  every line in lines {
    if line is :map(note, source) {
      can_stand_in(after.download, note, source)
        and after.told(note) == source
        and if before.told(note) is some(was) {
          is_as_good(after.download.map.keyboard, note, source, was)
        }
    }
  }
}

// `playable` comes once, after the line that gives the last silent note a source.
spec fn playable_comes_once(before: Session, after: Session, lines: [Line]) -> Bool {
  is_due = after.has_told_every_note() and not before.has_told_every_note()
  lines.count_of(:playable) == Int(is_due) and if is_due { lines is [.., :playable, :ok] }
}

// `complete` answers `next` exactly when every piece is verified, and by then the client has been
// told to play each note's own recording.
spec fn complete_comes_when_done(after: Session, command: Command, lines: [Line]) -> Bool {
  lines.has(:complete) == (command is :next and after.download.is_complete())
    and if lines.has(:complete) {
      every note: Note {
        if after.download.map.keyboard.has(note) { after.told(note) == note }
      }
    }
}

// Reports.

// Pieces count as verified only by a report that has the size and the digest of the last of them.
spec fn verifies_only_by_report(before: Download, after: Download, command: Command) -> Bool {
  every note: Note {
    was = verified_pieces(before, note)
    now = verified_pieces(after, note)
    now == was
      or (now > was
        and command is :got(reported, size, digest)
        and reported == note
        and piece_of(after, note, now - 1) is some(piece)
        and piece.end() == size
        and piece.digest == digest)
  }
}

// Once sending has gone back in a recording, its pieces are verified one at a time, and only after
// they've been sent again. So an old report can't vouch for a piece that's being replaced.
spec fn resent_pieces_take_turns(before: Download, after: Download) -> Bool {
  every note: Note {
    was_sent = sent_pieces(before, note)
    if has_gone_back(before, note) {
      has_gone_back(after, note)
        and verified_pieces(after, note) <= was_sent
        and verified_pieces(after, note) <= verified_pieces(before, note) + 1
    } else {
      has_gone_back(after, note) == (sent_pieces(after, note) < was_sent)
    }
  }
}

// If a report is right, the piece is verified, unless sending has gone back and it's out of turn.
// If it's wrong and that's the first unverified piece, it's the next of its recording to be sent.
spec fn report_takes_effect(before: Download, after: Download, command: Command) -> Bool {
  :got(note, size, digest) = command else return true
  recording = recording_of(after, note) else return true
  every at, piece in recording.pieces {
    if piece.end() == size {
      if piece.digest == digest {
        is_in_turn = at <= verified_pieces(before, note) and at < sent_pieces(before, note)
        if is_in_turn or not has_gone_back(before, note) { verified_pieces(after, note) > at }
      } else {
        at != verified_pieces(after, note) or sent_pieces(after, note) == at
      }
    }
  }
}

// The client hears `ok` only of a report that's right and has counted. Of any other it hears
// `damaged`, and how much of the file it can keep.
spec fn report_is_answered_truly(after: Download, command: Command, lines: [Line]) -> Bool {
  :got(note, size, digest) = command else return true
  recording = recording_of(after, note) else return true
  verified = verified_pieces(after, note)
  kept = if piece_of(after, note, verified - 1) is some(last) { last.end() } else { 0 }
  every at, piece in recording.pieces {
    if piece.end() == size {
      if piece.digest == digest and at < verified {
        lines is [.., :ok]
      } else {
        lines == [:damaged(note, kept)]
      }
    }
  }
}

// Pieces.

// `next` brings a piece for as long as any is unsent, and then `wait` or `complete`.
spec fn brings_piece_while_any_is_unsent(before: Download, reply: Reply) -> Bool {
  (reply is :piece(_, _)) == (any _, progress in before.progress { not progress.is_all_sent() })
    and (reply is :piece(_, _) or lines_of(reply) is [:wait | :complete])
}

// A piece counts as sent only once it has been handed out or verified.
spec fn skips_no_piece(before: Download, after: Download, reply: Reply) -> Bool {
  every note: Note {
    is_handed_out = reply is :piece(chosen, _) and chosen == note
    sent_pieces(after, note)
      <= max(sent_pieces(before, note) + Int(is_handed_out), verified_pieces(after, note))
  }
}

spec fn is_first_unsent(before: Download, note: Note, piece: Piece) -> Bool {
  piece_of(before, note, sent_pieces(before, note)) == piece
}

// Nothing goes ahead of the spread's beginnings.
spec fn spread_goes_first(before: Download, chosen: Note) -> Bool {
  every other: Note {
    if lacks_spread_beginning(before, other) { lacks_spread_beginning(before, chosen) }
  }
}

// While a voice is short, only those beginnings go ahead of the one that runs out first.
spec fn short_voice_goes_next(before: Session, chosen: Note) -> Bool {
  not has_short_voice(before.voices, before.download)
    or lacks_spread_beginning(before.download, chosen)
    or is_most_urgent(before.voices, before.download, before.range, chosen)
}

// Nothing else from outside the range goes ahead of a piece inside it.
spec fn range_goes_next(before: Session, chosen: Note) -> Bool {
  every other: Note {
    not must_wait_for(before.download, before.voices, before.range, chosen, other)
  }
}

// Voices.

// A voice keeps what it was last given, until it's released or the client is told that it's cut.
spec fn voices_keep_their_notes(
  before: Voices,
  after: Voices,
  command: Command,
  lines: [Line],
) -> Bool {
  every number: VoiceNumber {
    after.held[number] == match command {
      :hold(target, voice) if target == number => some(voice)
      :release(target) if target == number => none
      else => if lines.has(:cut(number)) { none } else { before.held[number] }
    }
  }
}

// Now is the greatest time that the client has given.
spec fn now_is_greatest_time(before: Voices, after: Voices, command: Command) -> Bool {
  after.now == match command {
    :hold(_, voice) => max(before.now, voice.since)
    :time(time) => max(before.now, time)
    else => before.now
  }
}

// Only `time` cuts, and it cuts just the held voices that have played all of their verified sound
// and lack the rest.
spec fn cuts_just_starved_voices(
  before: Session,
  after: Session,
  command: Command,
  lines: [Line],
) -> Bool {
  every number: VoiceNumber {
    lines.has(:cut(number))
      == (command is :time(_)
        and before.voices.held[number] is some(voice)
        and is_starved(voice, after.download, after.voices.now))
  }
}

// The reply to `time` has nothing else but its last `ok`.
spec fn cuts_come_lowest_first(lines: [Line]) -> Bool {
  lines is [.., :ok] and every at in 0..lines.size - 1 {
    lines[at] is :cut(number) and if lines[at + 1] is :cut(later) { number < later }
  }
}

// The terms that the rules use.

// What the lines so far have told the client to play for a note. The claims of `new` and `answer`
// show that it's just what they add up to.
spec fn Session.told(self, note: Note) -> Note? {
  if @phase is :resuming { none } else { @download.map.sources.get(note) }
}

spec fn Session.has_told_every_note(self) -> Bool {
  @phase is not :resuming and is_all_sounding(@download.map)
}

spec fn is_all_sounding(map: StandIns) -> Bool {
  every note: Note {
    if map.keyboard.has(note) { map.sources.has(note) }
  }
}

spec fn piece_of(download: Download, note: Note, at: Int) -> Piece? {
  if recording_of(download, note) is some(recording) { recording.pieces.get(at) } else { none }
}

spec fn lines_of(reply: Reply) -> [Line] {
  if reply is :lines(lines) { lines } else { [] }
}

// The source in a note's last `map` line, if it has one.
spec fn last_source(lines: [Line], note: Note) -> Note? {
  claim if result is some(source) { lines.has(:map(note, source)) }
  claim if result is none {
    every line in lines { not (line is :map(target, _) and target == note) }
  }

  last = lines.last() else return none
  if last is :map(target, source) and target == note { return source }
  last_source(lines[..lines.size - 1], note)
}
