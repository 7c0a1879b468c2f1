import codec

fn abc(beginning_size: Int) -> Recording {
  var builder = Builder()
  builder.add_piece("ab")
  builder.add_piece("c")
  builder.finish(Sound { start: 0, size: 3, bytes_per_second: 1 }, beginning_size)
}

test "the last piece's digest is that of the whole file" {
  expect codec.hex(abc(1).pieces[1].digest)
    == "ba7816bf8f01cfea414140de5dae2223b00361a396177a9cb410ff61f20015ad"
}

test "a beginning is rounded up to whole pieces" {
  expect abc(each(1, 2)).beginning_size() == 2
  expect abc(3).beginning_size() == 3
}

test "only the sound counts, wherever the pieces end" {
  var builder = Builder()
  for piece in "...ssss...".bytes.chunks(2) { builder.add_piece(piece) }
  recording = builder.finish(Sound { start: 3, size: 4, bytes_per_second: 1 }, 4)
  expect List.filled_by(6, count => recording.sound_in(count)) == [0, 0, 1, 3, 4, 4]
}
