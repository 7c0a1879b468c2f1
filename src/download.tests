import ./keyboard { Keyboard }
import ./samples

const middle_c = Note { key: 60, strength: 1 }
const c_sharp = Note { key: 61, strength: 1 }
const wrong_digest: Digest = [0; 32]

fn two_keys() -> Download {
  Download(samples.library_of(Keyboard { lowest: 60, highest: 61, strengths: 1 }), 1)
}

fn Download.confirm(edit self, note: Note, count: Size) -> Verdict {
  @verify(note, count, @progress_of(note).recording.pieces[count - 1].digest)
}

test "a recording enters the map once all of its beginning is verified" {
  var download = two_keys()
  for _ in 0..4 { _ = download.take_piece(middle_c) }
  expect download.confirm(middle_c, 1) == :intact([])
  expect download.verify(middle_c, 2, wrong_digest) == :damaged
  expect download.map.sources.is_empty()
  for _ in 0..2 { _ = download.take_piece(middle_c) }
  expect download.confirm(middle_c, 2) == :intact([middle_c, c_sharp])
  expect download.confirm(middle_c, 3) == :intact([])
}

test "a damaged piece and those behind it are sent again, once" {
  var download = two_keys()
  for _ in 0..3 { _ = download.take_piece(middle_c) }
  _ = download.confirm(middle_c, 1)
  _ = download.verify(middle_c, 2, wrong_digest)
  expect download.take_piece(middle_c).offset == 40
  _ = download.verify(middle_c, 3, wrong_digest)
  expect download.take_piece(middle_c).offset == 80
}

test "once sending has gone back, a piece counts only after it's sent again, and in its turn" {
  var download = two_keys()
  for _ in 0..2 { _ = download.take_piece(middle_c) }
  _ = download.verify(middle_c, 1, wrong_digest)
  expect download.confirm(middle_c, each(1, 2)) == :damaged

  for _ in 0..2 { _ = download.take_piece(middle_c) }
  expect download.confirm(middle_c, 2) == :damaged
  expect download.confirm(middle_c, 1) == :intact([])
  expect download.confirm(middle_c, 2) == :intact([middle_c, c_sharp])
}

test "a wrong hash from a client that's resuming doesn't cost it its right one" {
  var download = two_keys()
  expect download.verify(middle_c, 1, wrong_digest) == :damaged
  expect download.confirm(middle_c, 4) == :intact([middle_c, c_sharp])
}

test "a late report takes nothing back" {
  var download = two_keys()
  _ = download.confirm(middle_c, 3)
  expect download.verify(middle_c, 1, wrong_digest) == :damaged
  expect download.confirm(middle_c, 1) == :intact([])
  expect download.take_piece(middle_c).offset == 120
}

test "a download isn't complete until its last tail is verified" {
  var download = two_keys()
  _ = download.confirm(middle_c, 4)
  _ = download.confirm(c_sharp, 3)
  _ = download.take_piece(c_sharp)
  expect not download.is_complete()
  _ = download.confirm(c_sharp, 4)
  expect download.is_complete()
}
