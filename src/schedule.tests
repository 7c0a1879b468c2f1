import ./connection_model { ConnectionModel }
import ./library { Library }
import ./protocol { Command }
import ./samples
import ./session { Session }
import ./voice { Voice }

type Client { download: Download, interests: Interests = Interests(), voices: Voices = Voices(1s) }

// With a shift of two semitones, this piano's spread is the keys 58, 63 and 68, at strength 4.
fn Client.new(max_shift: Int = 2) -> Client {
  library = samples.library_of(Keyboard { lowest: 56, highest: 70, strengths: 7 })
  Client { download: Download(library, max_shift) }
}

fn Client.play(edit self, key: Int, strength: Int) {
  @interests.play(Note { key, strength }, Spread.of(@download.map))
}

// Takes some pieces, and names each as KEY-STRENGTH@OFFSET. A tail starts at offset 80.
fn Client.receive(edit self, count: Int) -> List<Text> {
  var names = List<Text>()
  for _ in 0..count {
    note = pick(@download, @interests, @voices, all_keys) else break
    names.push("{note.key}-{note.strength}@{@download.take_piece(note).offset}")
  }

  names
}

test "the spread comes first, then the other keys, and then the other strengths" {
  var client = Client()
  expect client.receive(6) == ["58-4@0", "58-4@40", "63-4@0", "63-4@40", "68-4@0", "68-4@40"]
  expect client.receive(24).all(name => name.contains("-4@"))
  expect client.receive(60).all(name => name.contains("-2@") or name.contains("-6@"))
}

test "beginnings go ahead of tails, and tails grow evenly" {
  var client = Client()
  expect client.receive(210).all(name => name.ends_with("@0") or name.ends_with("@40"))
  expect client.receive(105).count(name => name.ends_with("@80")) == 105
  expect client.receive(105).count(name => name.ends_with("@120")) == 105
  expect client.receive(1).is_empty()
}

test "an early note reorders the spread, and then gets its own beginning" {
  var client = Client()
  client.play(70, 7)
  expect client.receive(8)
    == ["68-4@0", "68-4@40", "58-4@0", "58-4@40", "63-4@0", "63-4@40", "70-7@0", "70-7@40"]
}

test "a played note's cover goes ahead of a neighbor in the spread that can't reach it" {
  var client = Client(1)
  client.play(65, 4)
  expect client.receive(4) == ["66-4@0", "66-4@40", "63-4@0", "63-4@40"]
}

test "the latest note's cover goes first, even if it was itself played earlier" {
  var client = Client()
  for key in [58, 68, 59] { client.play(key, 4) }
  expect client.receive(4) == ["58-4@0", "58-4@40", "68-4@0", "68-4@40"]
}

test "a played note gets its beginning, its neighbors' beginnings, and then its tail" {
  var client = Client()
  _ = client.receive(6)
  client.play(70, 7)
  expect client.receive(2) == ["70-7@0", "70-7@40"]
  neighbors = client.receive(10).filter(name => name.ends_with("@0"))
  expect neighbors == ["68-6@0", "68-7@0", "69-6@0", "69-7@0", "70-6@0"]
  expect client.receive(3) == ["70-7@80", "70-7@120", "60-4@0"]
}

test "the latest note goes first, and doesn't demote a neighbor that was played" {
  var client = Client()
  _ = client.receive(6)
  client.play(60, 1)
  client.play(61, 1)
  client.play(62, 1)
  client.play(60, 1)
  expect client.receive(6) == ["60-1@0", "60-1@40", "62-1@0", "62-1@40", "61-1@0", "61-1@40"]
}

test "whatever is played, each piece is sent exactly once" (steps: List<(u8, u8, u8)>) {
  var client = Client(), names = List<Text>()
  for (key, strength, count) in steps {
    client.play(56 + key % 15, 1 + strength % 7)
    names += client.receive(count % 8)
  }

  names += client.receive(1000)
  expect names.size == 420 and Set.of(names).size == 420
}

test "the first beginning sounds the latest note, whatever was played before" {
  max_shift = each(0..=3)
  latest = each(56..=70)
  var client = Client(max_shift)
  if each(false, true) {
    for key in 56..=70 { client.play(key, 4) }
  }

  client.play(latest, each(1, 4))
  expect pick(client.download, client.interests, client.voices, all_keys) is some(first)
    and (first.key - latest).abs() <= max_shift
}

test "while a played note is silent, each piece is in reach of one that was played" (
  max_shift: UpToSix,
  steps: List<(u8, u8, Bool)>,
) {
  var client = Client(max_shift), played = List<Int>(), begun = List<Int>()
  for (key, strength, takes_piece) in steps {
    played.push(56 + key % 15)
    client.play(56 + key % 15, 1 + strength % 7)
    if not takes_piece or played.all(at => is_in_reach(at, begun, max_shift)) { continue }

    note = pick(client.download, client.interests, client.voices, all_keys)
      else panic("a note is still silent")
    expect is_in_reach(note.key, played, max_shift)
    if client.download.take_piece(note).end() == 80 { begun.push(note.key) }
  }
}

fn is_in_reach(key: Int, others: [Int], max_shift: Int) -> Bool {
  others.any(other => (key - other).abs() <= max_shift)
}

test "strengths are filled in from coarse to fine" {
  library = samples.library_of(Keyboard { lowest: 60, highest: 60, strengths: 16 })
  var client = Client { download: Download(library, 2) }
  firsts = client.receive(32).filter(name => name.ends_with("@0"))
  expect firsts == [8, 4, 12, 2, 6, 10, 14, 1, 3, 5, 7, 9, 11, 13, 15, 16].map(n => "60-{n}@0")
}

// With a shift of one semitone, this piano's spread is the keys 58, 61 and 63, at strength 4.
const seven_by_seven = Keyboard { lowest: 57, highest: 63, strengths: 7 }

table covering_key(key: Int) -> Int {
  57..=59 => 58
  60..=62 => 61
  else    => 63
}

// Where a recording's next piece comes in the order that README.md and NOTES.md give, once
// `sent` bytes of it have been sent.
fn rank(note: Note, sent: Int, plays: [Note]) -> (Int, Int, Int, Int) {
  covers = note.strength == 4 and covering_key(note.key) == note.key
  played = plays.find_last_where(play => play == note)
  near = plays.find_last_where(
    play => (play.key - note.key).abs() <= 2 and (play.strength - note.strength).abs() <= 1
  )
  covered = plays.find_last_where(play => covering_key(play.key) == note.key)

  (group, depth) = match (sent < 80, played, near) {
    (true, _, _) if covers => (1, -(covered else -1))
    (true, some(_), _) => (2, 0)
    (true, none, some(_)) => (3, 0)
    (false, some(_), _) => (4, sent)
    (true, none, none) => (5, [2, 1, 2, 0, 2, 1, 2][note.strength - 1])
    (false, none, _) => (6, sent)
  }

  (group, depth, -(played else near else -1), (note.key - 60).abs())
}

// A session for that piano, whose every piece is checked against `rank` and the model.
type Trial {
  library: Library,
  session: Session,
  model: ConnectionModel,
  plays: List<Note> = [],
  order: List<Note> = [],  // The recording of each piece so far.
}

fn Trial.new(ahead_ms: Int) -> Trial {
  library = samples.library_of(seven_by_seven)
  Trial {
    library,
    session: Session(library, 1, Duration.from_ms(ahead_ms)),
    model: ConnectionModel { ahead: ahead_ms },
  }
}

// It's for any command but `next`.
fn Trial.send(edit self, command: Command) {
  if command is :play(note) | :hold(_, Voice { note, .. }) { @plays.push(note) }
  reply = @session.answer(command)
  expect reply is :lines([.., :ok])
  @model.hear(command, reply)
}

fn Trial.rank_of(self, note: Note) -> (Int, Int, Int, Int) {
  rank(note, @model.bytes_sent(note), @plays)
}

// The recordings that needn't wait for any other, if no voice is short.
fn Trial.contenders(self) -> List<Note> {
  unsent = seven_by_seven.notes().filter(note => @model.bytes_sent(note) < 144)
  spread = unsent.filter(note => rank(note, @model.bytes_sent(note), []).0 == 1)
  allowed = if spread.is_empty() { unsent } else { spread }
  inside = allowed.filter(note => not @model.is_outside(note))
  if inside.is_empty() { allowed } else { inside }
}

fn Trial.expect_most_urgent(edit self) {
  notes = @contenders()
  ranks = notes.map(note => @rank_of(note))
  reply = @session.answer(:next)
  if reply is :piece(note, piece) {
    expect piece.offset == @model.bytes_sent(note) and piece.size == min(40, 144 - piece.offset)
    if @model.first_to_run_out() is some(first) and ranks.all(other => other.0 > 1) {
      expect note == first
    } else {
      expect notes.has(note) and @rank_of(note) == ranks.min()
    }

    @model.hear(:next, reply)
    @order.push(note)
  } else {
    expect ranks.is_empty()
  }
}

fn Trial.expect_to_finish(edit self) {
  for _ in 0..=49 * 4 { @expect_most_urgent() }
  expect seven_by_seven.notes().all(note => @model.bytes_sent(note) == 144)
}

type UpToSix = Int where 0 <= it <= 6

test "each piece is the most urgent, whatever has been played" (
  steps: List<(UpToSix, UpToSix, UpToSix)>,
) {
  var trial = Trial(1000)
  for (key, strength, count) in steps {
    // The first note is played before `start`.
    trial.send(:play(Note { key: 57 + key, strength: 1 + strength }))
    trial.send(:start)
    for _ in 0..count { trial.expect_most_urgent() }
  }

  trial.send(:start)
  trial.expect_to_finish()
}

type HeldStep { key: UpToSix, strength: UpToSix, wait: UpToSix, count: UpToSix }

// Each step holds a note, and gives the next of the ranges if any is left. Returns the recording of
// each piece, in the order that they came.
fn download_while_holding(ahead: UpToSix, steps: [HeldStep], ranges: [KeyRange]) -> List<Note> {
  var trial = Trial(160 + 200 * ahead)
  trial.send(:start)
  for at, step in steps {
    HeldStep { key, strength, wait, count } = step
    if ranges.get(at) is some(range) { trial.send(:keys(range)) }

    // The client turns out to have the beginning of a recording that's in reach, and holds that.
    note = Note { key: 57 + key, strength: 1 + strength }
    source = Note { key: (note.key + strength % 3 - 1).clamp(57, 63), strength: 1 + count }
    commands: List<Command> = [
      :got(source, 80, trial.library.recordings[source].pieces[1].digest),
      :hold(6 - key, Voice { note, source, since: u32(trial.model.now) }),
      :release(strength),
      :time(u32(trial.model.now + 40 * wait)),
    ]
    for command in commands { trial.send(command) }
    for _ in 0..count { trial.expect_most_urgent() }
  }

  trial.expect_to_finish()
  trial.order
}

test "each piece is the most urgent, whatever is held" (ahead: UpToSix, steps: List<HeldStep>) {
  _ = download_while_holding(ahead, steps, [])
}

test "each piece is the most urgent, whatever ranges are given" (
  ahead: UpToSix,
  steps: List<(HeldStep, UpToSix, UpToSix)>,
) {
  ranges = steps.map(((_, low, width)) => KeyRange { low: 57 + low, high: 57 + low + width })
  _ = download_while_holding(ahead, steps.map(step => step.0), ranges)
}

test "a range with all of the piano's keys or none leaves the order alone" (
  ahead: UpToSix,
  steps: List<HeldStep>,
  choice: UpToSix,
) {
  (low, high) = [(57, 63), (0, 63), (57, 127), (0, 127), (0, 56), (64, 127), (0, 0)][choice]
  expect download_while_holding(ahead, steps, [KeyRange { low, high }])
    == download_while_holding(ahead, steps, [])
}
