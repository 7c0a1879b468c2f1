import ./samples

type Client { download: Download, interests: Interests = Interests() }

// This piano's spread is the keys 58, 63 and 68, at strength 4.
fn Client.new() -> Client {
  library = samples.library_of(Keyboard { lowest: 56, highest: 70, strengths: 7 })
  Client { download: Download(library, 2) }
}

fn Client.play(edit self, key: Int, strength: Int) {
  @interests.play(Note { key, strength }, Spread.of(@download.map))
}

// Takes some pieces, and names each as KEY-STRENGTH@OFFSET. A tail starts at offset 80.
fn Client.receive(edit self, count: Int) -> List<Text> {
  var names = List<Text>()
  for _ in 0..count {
    note = pick(@download, @interests) else break
    names.push("{note.key}-{note.strength}@{@download.take_piece(note).offset}")
  }

  names
}

test "the spread comes first, then the other keys, and then the other strengths" {
  var client = Client()
  expect client.receive(6) == ["58-4@0", "58-4@40", "63-4@0", "63-4@40", "68-4@0", "68-4@40"]
  expect client.receive(24).all(name => name.contains("-4@"))
  expect client.receive(60).all(name => name.contains("-2@") or name.contains("-6@"))
}

test "beginnings go ahead of tails, and tails grow evenly" {
  var client = Client()
  expect client.receive(210).all(name => name.ends_with("@0") or name.ends_with("@40"))
  expect client.receive(105).count(name => name.ends_with("@80")) == 105
  expect client.receive(105).count(name => name.ends_with("@120")) == 105
  expect client.receive(1).is_empty()
}

test "an early note reorders the spread, and then gets its own beginning" {
  var client = Client()
  client.play(70, 7)
  expect client.receive(8)
    == ["68-4@0", "68-4@40", "58-4@0", "58-4@40", "63-4@0", "63-4@40", "70-7@0", "70-7@40"]
}

test "a played note gets its beginning, its neighbors' beginnings, and then its tail" {
  var client = Client()
  _ = client.receive(6)
  client.play(70, 7)
  expect client.receive(2) == ["70-7@0", "70-7@40"]
  neighbors = client.receive(10).filter(name => name.ends_with("@0"))
  expect neighbors == ["68-6@0", "68-7@0", "69-6@0", "69-7@0", "70-6@0"]
  expect client.receive(3) == ["70-7@80", "70-7@120", "60-4@0"]
}

test "the latest note goes first, and doesn't demote a neighbor that was played" {
  var client = Client()
  _ = client.receive(6)
  client.play(60, 1)
  client.play(61, 1)
  client.play(62, 1)
  client.play(60, 1)
  expect client.receive(6) == ["60-1@0", "60-1@40", "62-1@0", "62-1@40", "61-1@0", "61-1@40"]
}

test "whatever is played, each piece is sent exactly once" (steps: List<(u8, u8, u8)>) {
  var client = Client(), names = List<Text>()
  for (key, strength, count) in steps {
    client.play(56 + key % 15, 1 + strength % 7)
    names += client.receive(count % 8)
  }

  names += client.receive(1000)
  expect names.size == 420 and Set.of(names).size == 420
}
