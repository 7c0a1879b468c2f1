const middle_c = Note { key: 60, strength: 2 }

test "a report reads as it was written" (note: Note, size: Size, digest: Digest) {
  line = "got {note.key} {note.strength} {size} {codec.hex(digest)}"
  expect parse_command(line) == Command.got(note, size, digest)
}

test "a command has just its own words" {
  command = each("hello", "start", "next", "play 60 2", "got 60 2 40 {"0".repeat(64)}")
  expect parse_command(command) is not none
  expect parse_command(command + " 1") is none
  expect parse_command(command.cut_last(' ').0 + "x") is none
}

test "a digest has 64 hex digits" {
  expect parse_command("got 60 2 40 {each("0".repeat(62), "0".repeat(66), "g".repeat(64))}") is none
}

test "a note is a MIDI key and a strength from 1 to 127" {
  expect parse_command("play 60 2") == Command.play(middle_c)
  expect parse_command("play {each("128 1", "-1 1", "60 0", "60 128", "+60 1")}") is none
}
