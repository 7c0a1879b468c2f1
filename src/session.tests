import sha256
import ./connection_model { ConnectionModel }
import ./keyboard { Keyboard }
import ./player { Player }
import ./protocol
import ./samples

const five_keys = Keyboard { lowest: 60, highest: 64, strengths: 2 }

// What a connection's map should be, worked out from the client's commands alone.
type MapModel {
  has_started: Bool = false,
  beginnings: Set<(Int, Int)> = Set(),
  // The end of each damaged piece, until it's reported again.
  awaited: Map<(Int, Int), Int> = Map(),
}

fn MapModel.hear(edit self, command: Command) {
  if command is :start { @has_started = true }
  :got(Note { key, strength }, size, digest) = command else return
  note = (key, strength)
  if @awaited.get(note) is some(end) and size > end { return }  // It came behind a damaged piece.

  if digest == sha256.sha256(samples.wav_file(key, strength)[..size]) {
    _ = @awaited.swap_remove(note)
    if size >= 80 { @beginnings.add(note) }
  } else if @has_started {
    @awaited[note] = size
  }
}

fn MapModel.source(self, note: (Int, Int), player: Player) -> (Int, Int)? {
  if not @has_started { return none }
  in_reach = @beginnings.keys().filter(from => (from.0 - note.0).abs() <= player.max_shift)
  in_reach.min_by(from => (player.mismatch(note, from), -from.0, from.1))
}

// A session and its client, with no network between them.
type Link {
  library: Library,
  session: Session,
  player: Player,
  map_model: MapModel = MapModel {},
  connection: ConnectionModel = ConnectionModel { ahead: 1000 },
}

fn Link.new(max_shift: Semitones) -> Link {
  library = samples.library_of(five_keys)
  var link = Link {
    library,
    session: Session(library, max_shift, 1s),
    player: Player { notes: 10, strengths: 2, max_shift },
  }

  link.send("start\n")
  link
}

fn Link.send(edit self, lines: Str) {
  for line in lines.lines() {
    command = protocol.parse_command(line) else panic("the player sends commands")
    reply = @session.answer(command)
    if command is :next {
      @expect_short_voice_first(reply)
      @expect_range_first(reply)
    }

    match reply {
      :catalog => {}
      :lines(answer) => @player.receive(protocol.write_lines(answer))
      :piece(note, piece) => {
        file = samples.wav_file(note.key, note.strength)
        @player.receive(protocol.piece_message(note, piece, file[piece.offset..piece.end()]))
      }
    }

    @map_model.hear(command)
    @connection.hear(command, reply)
    @expect_map_of_model()
  }
}

fn Link.expect_short_voice_first(self, reply: Reply) {
  first = @connection.first_to_run_out() else return
  spread = Spread { keyboard: five_keys, max_shift: @player.max_shift }
  if five_keys.notes().all(note => not spread.has(note) or @connection.bytes_sent(note) >= 80) {
    expect reply is :piece(note, piece)
      and note == first
      and piece.offset == @connection.bytes_sent(note)
  } else {
    expect reply is :piece(note, piece) and spread.has(note) and piece.offset < 80
  }
}

fn Link.expect_range_first(self, reply: Reply) {
  :piece(note, piece) = reply else return
  spread = Spread { keyboard: five_keys, max_shift: @player.max_shift }
  is_excused = (spread.has(note) and piece.offset < 80) or @connection.first_to_run_out() == note
  if @connection.is_outside(note) and not is_excused {
    expect five_keys.notes()
      .all(other => @connection.is_outside(other) or @connection.bytes_sent(other) == 144)
  }
}

fn Link.expect_map_of_model(self) {
  for key in 60..=64 {
    for strength in 1..=2 {
      note = (key, strength)
      source = if @player.announced.has(note) { @player.map.get(note) } else { none }
      expect source == @map_model.source(note, @player)
    }
  }
}

type Few = Int where 0 <= it <= 4

type Step =
  | ask(Few)
  | report(Few)
  | play(Few, Bool)
  | hold(number: Few, key: Few, is_loud: Bool, wait: Few)
  | release(Few)
  | wait(Few)
  | keys(low: Few, width: Few)
  | damage
  | damage_hash
  | start_again
  | reconnect

// In milliseconds. An unshifted voice runs out of its beginning at 360, and of a piece more at 760.
const waits = [0, 1, 40, 360, 400]

fn Link.take_step(edit self, step: Step) {
  match step {
    :ask(count) => @send("next\n".repeat(count + 1))
    :report(count) => for _ in 0..=count { @send(@player.reports.pop_front() else break) }
    :play(key, is_loud) => @send("play {60 + key} {if is_loud { 2 } else { 1 }}\n")
    :hold(number, key, is_loud, wait) => {
      line =
        @player.hold(number, (60 + key, if is_loud { 2 } else { 1 }), @connection.now + waits[wait])
      @send(line)
    }
    :release(number) => {
      line = @player.release(number)
      @send(line)
    }
    :wait(wait) => @send("time {@connection.now + waits[wait]}\n")
    :keys(low, width) => @send("keys {60 + low} {60 + low + width}\n")
    :damage => @player.damages_next_piece = true
    :damage_hash => @player.damages_next_hash = true
    :start_again => {
      @player.announced.clear()
      @send("start\n")
    }
    :reconnect => {
      @session = Session(@library, @player.max_shift, 1s)
      @map_model = MapModel {}
      @connection = ConnectionModel { ahead: 1000 }
      greeting = @player.resume()
      @send(greeting)
    }
  }
}

fn Link.expect_to_finish(edit self) {
  // There are 40 pieces, and one more round brings `complete`.
  @player.damages_next_piece = false
  @player.damages_next_hash = false
  for _ in 0..41 {
    reports = @player.take_reports()
    @send(reports + "next\n")
  }

  @player.expect_whole_piano()
}

test "the rules hold and the download finishes, whatever happens on the way" (
  max_shift: Few,
  steps: List<Step>,
) {
  var link = Link(max_shift)
  for _ in 0..3 {
    for step in steps { link.take_step(step) }
  }

  link.expect_to_finish()
}

test "the rules hold and the download finishes, however reports cross the pieces that are resent" {
  var link = Link(4)
  link.take_step(:play(4, false))  // So this recording's four pieces come first.
  link.take_step(each(Step.damage, Step.damage_hash))
  link.take_step(:ask(each(0..4)))
  link.take_step(:report(0))

  link.take_step(each(Step.damage, Step.damage_hash, Step.start_again))
  for _ in 0..4 { link.take_step(each(Step.ask(0), Step.report(0))) }
  link.expect_to_finish()
}

test "the rules hold and the download finishes, whatever happens while voices are held" (
  max_shift: Few,
  steps: List<Step>,
) {
  var link = Link(max_shift)
  link.take_step(:ask(4))
  link.take_step(:report(4))
  for round in 0..=4 {
    link.take_step(:hold(round, round, true, 0))
    for step in steps { link.take_step(step) }
  }

  link.expect_to_finish()
}

test "a damaged tail doesn't make the map worse after a reconnection" {
  var link = Link(0)
  steps: List<Step> = [:ask(4), :ask(4), :ask(4), :ask(4), :damage, :ask(0)]
  for step in steps { link.take_step(step) }
  for _ in 0..4 { link.take_step(:report(4)) }
  expect link.player.map.all((note, source) => note == source)
  link.take_step(:reconnect)
  link.expect_to_finish()
}

test "a client that resumes before the whole keyboard sounds is told its map" {
  var link = Link(0)
  steps: List<Step> = [:ask(1), :report(1), :reconnect]
  for step in steps { link.take_step(step) }
  expect link.player.announced == Set.of([(60, 1), (60, 2)])
  expect not link.player.has_heard_playable
  link.expect_to_finish()
}

test "a second start repeats the whole map, but not `playable`" {
  var link = Link(4)
  steps: List<Step> = [:ask(1), :report(1), :start_again]
  for step in steps { link.take_step(step) }
  expect link.player.announced.size == 10 and link.player.has_heard_playable
  link.expect_to_finish()
}
