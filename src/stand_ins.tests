const octave = Keyboard { lowest: 60, highest: 71, strengths: 3 }

fn note(key: Int, strength: Int) -> Note { Note { key, strength } }

test "a recording stands in for every strength of the keys in reach" {
  var map = StandIns(octave, 2)
  expect map.add(note(61, 2)) == Keyboard { ..octave, highest: 63 }.notes()
  expect map.add(note(61, 2)).is_empty()
  expect not map.covers_keyboard()
}

test "with no shift allowed, a recording stands in only for its own key" {
  var map = StandIns(octave, 0)
  expect map.add(note(65, 1)) == [note(65, 1), note(65, 2), note(65, 3)]
}

test "pitch counts for more than strength, and ties go to the higher and the softer" {
  var map = StandIns(octave, 2)
  worst_first = [note(63, 2), note(64, 3), note(64, 1), note(64, 2), note(66, 2), note(65, 3)]
  for recording in worst_first {
    _ = map.add(recording)
    expect map.sources.get(note(65, 2)) == recording
  }
}

test "between a higher stand-in and a softer one, the higher wins" {
  var map = StandIns(octave, 2)
  for recording in [note(64, 1), note(66, 3)] { _ = map.add(recording) }
  expect map.sources.get(note(65, 2)) == note(66, 3)
}

test "the order of arrival doesn't matter" (picks: List<u8>) {
  notes = octave.notes()
  var forward = StandIns(octave, 2), backward = StandIns(octave, 2)
  for pick in picks { _ = forward.add(notes[pick % notes.size]) }
  for pick in reverse picks { _ = backward.add(notes[pick % notes.size]) }
  expect forward.sources == backward.sources
}
