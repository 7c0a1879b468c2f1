// Works out the reply to each of one client's commands, without touching the network or the disk.
import ./download { Download }
import ./interests { Interests }
import ./keyboard { Note, Semitones }
import ./library { Library }
import ./protocol { Command, Line, Refusal }
import ./recording { Digest, Piece }
import ./schedule
import ./spread { Spread }
import ./stand_ins { StandIns }

pub type Session {
  download: Download,
  interests: Interests = Interests(),
  phase: Phase = :resuming,
}

// While it's resuming, a client reports what it already has. The map is held back until it's done,
// since a map that's half rebuilt would be worse than the one that the client is playing from.
type Phase = resuming | partly_playable | playable

pub type Reply = catalog | lines(List<Line>) | piece(Note, Piece)

pub fn Session.new(library: Library, max_shift: Semitones) -> Session {
  Session { download: Download(library, max_shift) }
}

pub fn Session.answer(edit self, command: Command) -> Reply fails Refusal {
  match command {
    :hello => :catalog
    :start => :lines(@start())
    :next => @next_piece()
    :play(note) => :lines(@play(note))
    :got(note, size, digest) => :lines(@check_arrival(note, size, digest))
  }
}

fn Session.start(edit self) -> List<Line> {
  if @phase is :resuming { @phase = :partly_playable }
  map = @download.map
  sounding = map.keyboard.notes().filter(note => map.sources.has(note))
  @phase.announce(map, sounding)
}

fn Session.next_piece(edit self) -> Reply fails Refusal {
  if @phase is :resuming { fail :not_started }
  if schedule.pick(@download, @interests) is some(note) {
    return :piece(note, @download.take_piece(note))
  }

  :lines([if @download.is_complete() { :complete } else { :wait }])
}

fn Session.play(edit self, note: Note) -> List<Line> fails Refusal {
  if not @download.map.keyboard.has(note) { fail :no_such_note }
  @interests.play(note, Spread.of(@download.map))
  [:ok]
}

fn Session.check_arrival(edit self, note: Note, size: Size, digest: Digest) -> List<Line>
    fails Refusal {
  if not @download.map.keyboard.has(note) { fail :no_such_note }
  count = @download.progress_of(note).recording.pieces_in(size) else fail :no_such_piece
  match @download.verify(note, count, digest) {
    :intact(moved) => @phase.announce(@download.map, moved)
    :damaged => [:damaged(note, @download.progress_of(note).verified_size())]
  }
}

// Says what each of the notes now plays.
fn Phase.announce(edit self, map: StandIns, notes: [Note]) -> List<Line> {
  if self is :resuming or notes.is_empty() { return [:ok] }
  var lines = List<Line>()
  for note in notes {
    lines.push(:map(note, map.sources.get(note) else panic("only notes that sound are announced")))
  }

  if self is :partly_playable and map.covers_keyboard() {
    self = :playable
    lines.push(:playable)
  }

  lines.push(:ok)
  lines
}
