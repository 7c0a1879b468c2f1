import ./keyboard { Keyboard }
import ./player { Player }
import ./samples

const five_keys = Keyboard { lowest: 60, highest: 64, strengths: 2 }

// A session and its client, with no network between them.
type Link { library: Library, session: Session, player: Player }

fn Link.new(max_shift: Semitones) -> Link {
  library = samples.library_of(five_keys)
  var link = Link { library, session: Session(library, max_shift), player: Player { max_shift } }
  link.send("start\n")
  link
}

fn Link.send(edit self, lines: Str) {
  for line in lines.lines() {
    match @session.answer(protocol.parse_command(line) else panic("the player sends commands")) {
      :catalog => {}
      :lines(text) => @player.receive(text)
      :piece(note, piece) => {
        file = samples.wav_file(note.key, note.strength)
        @player.receive(protocol.piece_message(note, piece, file[piece.offset..piece.end()]))
      }
    }
  }
}

type Few = Int where 0 <= it <= 4
type Step = ask(Few) | report(Few) | play(Few, Bool) | damage | reconnect

fn Link.take_step(edit self, step: Step) {
  match step {
    :ask(count) => @send("next\n".repeat(count + 1))
    :report(count) => for _ in 0..=count { @send(@player.reports.pop_front() else break) }
    :play(key, is_loud) => @send("play {60 + key} {if is_loud { 2 } else { 1 }}\n")
    :damage => @player.damages_next_piece = true
    :reconnect => {
      @session = Session(@library, @player.max_shift)
      greeting = @player.resume()
      @send(greeting)
    }
  }
}

fn Link.expect_to_finish(edit self) {
  // There are 40 pieces, and one more round brings `complete`.
  @player.damages_next_piece = false
  for _ in 0..41 {
    reports = @player.take_reports()
    @send(reports + "next\n")
  }

  @player.expect_whole_piano(10)
}

test "the rules hold and the download finishes, whatever happens on the way" (
  max_shift: Few,
  steps: List<Step>,
) {
  var link = Link(max_shift)
  for _ in 0..3 {
    for step in steps { link.take_step(step) }
  }

  link.expect_to_finish()
}

test "a damaged tail doesn't make the map worse after a reconnection" {
  var link = Link(0)
  steps: List<Step> = [:ask(4), :ask(4), :ask(4), :ask(4), :damage, :ask(0)]
  for step in steps { link.take_step(step) }
  for _ in 0..4 { link.take_step(:report(4)) }
  expect link.player.map.all((note, source) => note == source)
  link.take_step(:reconnect)
  link.expect_to_finish()
}
