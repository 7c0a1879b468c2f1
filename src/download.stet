// What one client has been sent, what it has shown to be intact, and the map that follows.
import ./keyboard { Note, Semitones }
import ./library { Library }
import ./recording { Digest, Piece, Recording }
import ./stand_ins { StandIns }

// A recording's pieces are sent and verified in order, so two counts say how far it has got.
pub data Progress {
  recording: Frozen<Recording>,
  verified: Size = 0,
  sent: Size = 0,
  has_gone_back: Bool = false,  // Whether damage has ever lowered `sent`.
} where verified <= sent <= recording.pieces.size

pub fn Progress.is_beginning_verified(self) -> Bool { @verified >= @recording.beginning_pieces }
pub fn Progress.is_complete(self) -> Bool { @verified == @recording.pieces.size }
pub fn Progress.is_beginning_sent(self) -> Bool { @sent >= @recording.beginning_pieces }
pub fn Progress.is_all_sent(self) -> Bool { @sent == @recording.pieces.size }
pub fn Progress.verified_size(self) -> Int { @recording.bytes_in(@verified) }

// When sending goes back, the client loses the pieces behind the damaged one, but their reports may
// be on their way. So from then on, each piece has to be sent and then reported in its turn.
fn Progress.is_out_of_turn(self, count: Size) -> Bool {
  @has_gone_back and count > min(@verified + 1, @sent)
}

pub type Download { pub readonly progress: Map<Note, Progress>, pub readonly map: StandIns }
  claim every note: Note { @progress.has(note) == @map.keyboard.has(note) }
  claim every note: Note {
    @map.available.has(note)
      == (@progress.get(note) is some(progress) and progress.is_beginning_verified())
  }
  claim every method {
    stand_ins.map_is_no_worse(@map.keyboard, old @map.sources, @map.sources)
      and @map.max_shift == old @map.max_shift
  }
  // Reports are always checked against the recordings that the download began with.
  claim every method {
    @map.keyboard == old @map.keyboard
      and every note: Note { recording_of(self, note) == recording_of(old self, note) }
  }
  // Only `verify` counts anything as verified, or goes back.
  claim every method except [verify] {
    every note: Note {
      verified_pieces(self, note) == verified_pieces(old self, note)
        and has_gone_back(self, note) == has_gone_back(old self, note)
    }
  }

pub spec fn recording_of(download: Download, note: Note) -> Frozen<Recording>? {
  if download.progress.get(note) is some(progress) { progress.recording } else { none }
}

pub spec fn verified_pieces(download: Download, note: Note) -> Int {
  if download.progress.get(note) is some(progress) { progress.verified } else { 0 }
}

pub spec fn sent_pieces(download: Download, note: Note) -> Int {
  if download.progress.get(note) is some(progress) { progress.sent } else { 0 }
}

pub spec fn has_gone_back(download: Download, note: Note) -> Bool {
  download.progress.get(note) is some(progress) and progress.has_gone_back
}

pub fn Download.new(library: Library, max_shift: Semitones) -> Download {
  claim result.map.max_shift == max_shift and result.map.keyboard == library.keyboard
  claim every note, progress in result.progress {
    progress.sent == 0
      and not progress.has_gone_back
      and library.recordings.get(note) == progress.recording
  }

  var progress = Map<Note, Progress>()
  for note, recording in library.recordings { progress[note] = Progress { recording } }
  Download { progress, map: StandIns(library.keyboard, max_shift) }
}

pub fn Download.progress_of(self, note: Note) -> read Progress {
  @progress.get(note) else panic("the note is on the keyboard")
}

// Counts a recording's next piece as sent, and returns it.
pub fn Download.take_piece(edit self, note: Note) -> Piece {
  claim recording_of(self, note) is some(recording)
    and recording.pieces.get(sent_pieces(old self, note)) == result
  claim every other: Note {
    sent_pieces(self, other) == sent_pieces(old self, other) + Int(other == note)
  }

  claim identical(@map, old @map)

  edit progress = @progress.get(note) else panic("the note is on the keyboard")
  piece = progress.recording.pieces[progress.sent]
  progress.sent += 1
  piece
}

pub type Verdict = intact(moved: List<Note>) | damaged

// Checks the client's digest of a recording's first `count` pieces.
pub fn Download.verify(edit self, note: Note, count: Size, digest: Digest) -> Verdict {
  require 1 <= count <= @progress_of(note).recording.pieces.size
  claim (result is :intact(_))
    == (digest == (old self).progress_of(note).recording.pieces[count - 1].digest
      and not (old self).progress_of(note).is_out_of_turn(count))
  claim every other: Note {
    was = verified_pieces(old self, other)
    verified_pieces(self, other)
      == if other == note and result is :intact(_) { max(was, count) } else { was }
  }

  // No piece is left out. If the first unverified piece is damaged, sending goes back to it, and
  // sending only skips pieces that have been verified.
  claim every other: Note {
    was = sent_pieces(old self, other)
    verified = verified_pieces(self, other)
    sent_pieces(self, other)
      == if other == note and count == verified + 1 { verified } else { max(was, verified) }
  }

  claim every other: Note {
    has_gone_back(self, other)
      == (has_gone_back(old self, other) or sent_pieces(self, other) < sent_pieces(old self, other))
  }

  // The verdict lists every note whose source has changed.
  claim every other: Note {
    if result is :intact(moved) and moved.has(other) {
      @map.sources.get(other) == note
    } else {
      @map.sources.get(other) == (old @map.sources).get(other)
    }
  }

  var progress = copy @progress_of(note)
  if digest != progress.recording.pieces[count - 1].digest or progress.is_out_of_turn(count) {
    // One damaged piece spoils the digests of those that were already on their way behind it.
    // Going back for each of those too would send the same pieces several times.
    if count == progress.verified + 1 and count <= progress.sent {
      @progress[note] = Progress { ..progress, sent: progress.verified, has_gone_back: true }
    }

    return :damaged
  }

  was_available = progress.is_beginning_verified()
  progress.sent = max(progress.sent, count)
  progress.verified = max(progress.verified, count)
  is_newly_available = progress.is_beginning_verified() and not was_available
  @progress[note] = progress
  :intact(if is_newly_available { @map.add(note) } else { [] })
}

pub fn Download.is_all_sent(self) -> Bool { @progress.all((_, progress) => progress.is_all_sent()) }

pub fn Download.is_complete(self) -> Bool {
  claim result
    == every _, progress in @progress { progress.verified == progress.recording.pieces.size }

  // At completion, every key and strength uses its own recording.
  claim every note: Note {
    if result and @map.keyboard.has(note) { @map.sources.get(note) == note }
  }

  @progress.all((_, progress) => progress.is_complete())
}
