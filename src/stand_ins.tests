const octave = Keyboard { lowest: 60, highest: 71, strengths: 3 }

fn note(key: Int, strength: Int) -> Note { Note { key, strength } }

test "a recording stands in for every strength of the keys in reach" {
  var map = StandIns(octave, 2)
  expect map.add(note(61, 2)) == Keyboard { ..octave, highest: 63 }.notes()
  expect map.add(note(61, 2)).is_empty()
  expect not map.covers_keyboard()
}

test "with no shift allowed, a recording stands in only for its own key" {
  var map = StandIns(octave, 0)
  expect map.add(note(65, 1)) == [note(65, 1), note(65, 2), note(65, 3)]
}

test "the nearer recording wins, and ties go to the higher and the softer" {
  var map = StandIns(octave, 2)
  worst_first = [note(64, 3), note(64, 1), note(65, 3), note(63, 2), note(64, 2), note(66, 2)]
  for recording in worst_first {
    _ = map.add(recording)
    expect map.sources.get(note(65, 2)) == recording
  }
}

// The map of the keys 60 to 66 once the recordings have arrived. A test tries each order of them.
fn sources_after(strengths: keyboard.Strength, take recordings: List<Note>) -> Map<Note, Note> {
  var map = StandIns(Keyboard { lowest: 60, highest: 66, strengths }, 3)
  while not recordings.is_empty() { _ = map.add(recordings.remove(each(0..recordings.size))) }
  map.sources
}

test "a step of strength counts for less on a piano that has more, and isn't rounded" {
  expect sources_after(5, [note(60, 3), note(63, 4)]).get(note(60, 4)) == note(63, 4)
  expect sources_after(6, [note(60, 3), note(63, 4)]).get(note(60, 4)) == note(60, 3)
}

test "only pitch puts a recording out of reach" {
  sources = sources_after(4, [note(60, 1), note(64, 4)])
  expect sources.get(note(61, 4)) == note(64, 4)
  expect sources.get(note(60, 4)) == note(60, 1)
}

test "of three equally good recordings, the softer of the higher two wins" {
  expect sources_after(16, [note(62, 7), note(64, 9), note(64, 7)]).get(note(63, 8)) == note(64, 7)
}

test "between a higher stand-in and a softer one, the higher wins" {
  var map = StandIns(octave, 2)
  for recording in [note(64, 1), note(66, 3)] { _ = map.add(recording) }
  expect map.sources.get(note(65, 2)) == note(66, 3)
}

test "the order of arrival doesn't matter" (picks: List<u8>) {
  notes = octave.notes()
  var forward = StandIns(octave, 2), backward = StandIns(octave, 2)
  for pick in picks { _ = forward.add(notes[pick % notes.size]) }
  for pick in reverse picks { _ = backward.add(notes[pick % notes.size]) }
  expect forward.sources == backward.sources
}
