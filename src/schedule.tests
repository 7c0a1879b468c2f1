import ./samples

// Its spread is the keys 58, 63 and 68, at strength 4.
fn small_piano() -> Download {
  Download(samples.library_of(Keyboard { lowest: 56, highest: 70, strengths: 7 }), 2)
}

// Sends some pieces, and names each as KEY-STRENGTH@OFFSET. A tail starts at offset 80.
fn send(edit download: Download, count: Int) -> List<Text> {
  var names = List<Text>()
  for _ in 0..count {
    note = pick(download) else break
    names.push("{note.key}-{note.strength}@{download.take_piece(note).offset}")
  }

  names
}

test "the spread comes first, then the other keys, and then the other strengths" {
  var download = small_piano()
  expect send(edit download, 6) == ["58-4@0", "58-4@40", "63-4@0", "63-4@40", "68-4@0", "68-4@40"]
  expect send(edit download, 24).all(name => name.contains("-4@"))
  expect send(edit download, 60).all(name => name.contains("-2@") or name.contains("-6@"))
}

test "beginnings go ahead of tails, and tails grow evenly" {
  var download = small_piano()
  expect send(edit download, 210).all(name => name.ends_with("@0") or name.ends_with("@40"))
  expect send(edit download, 105).count(name => name.ends_with("@80")) == 105
  expect send(edit download, 105).count(name => name.ends_with("@120")) == 105
  expect pick(download) is none
}
