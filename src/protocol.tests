const middle_c = Note { key: 60, strength: 2 }

test "a report reads as it was written" (note: Note, size: Size, digest: Digest) {
  line = "got {note.key} {note.strength} {size} {codec.hex(digest)}"
  expect parse_command(line) == Command.got(note, size, digest)
}

test "a held voice reads as it was written" (number: VoiceNumber, voice: Voice) {
  Voice { note, source, since } = voice
  line = "hold {number} {note.key} {note.strength} {source.key} {source.strength} {since}"
  expect parse_command(line) == Command.hold(number, voice)
}

test "a range reads as it was written" (range: KeyRange) {
  expect parse_command("keys {range.low} {range.high}") == Command.keys(range)
}

test "a command has just its own words" {
  command = each(
    "hello",
    "start",
    "next",
    "play 60 2",
    "got 60 2 40 {"0".repeat(64)}",
    "hold 0 60 2 61 1 0",
    "release 0",
    "time 0",
    "keys 48 72",
  )
  expect parse_command(command) is not none
  expect parse_command(command + " 1") is none
  expect parse_command(command.cut_last(' ').0 + "x") is none
}

test "a digest has 64 hex digits" {
  expect parse_command("got 60 2 40 {each("0".repeat(62), "0".repeat(66), "g".repeat(64))}") is none
}

test "a note is a MIDI key and a strength from 1 to 127" {
  expect parse_command("play 60 2") == Command.play(middle_c)
  expect parse_command("play {each("128 1", "-1 1", "60 0", "60 128", "+60 1")}") is none
}

test "a range is two MIDI keys, with the lower first" {
  (low, high) = each((0, 0), (0, 127), (127, 127))
  expect parse_command("keys {low} {high}") == Command.keys(KeyRange { low, high })

  ends =
    each("66 65", "60 128", "128 128", "-1 60", "+48 72", "48 C5", "0 99999999999999999999", "")
  expect parse_command("keys {ends}") is none
}

test "a voice is from 0 to 255, and a time is from 0 to 4294967295" {
  expect parse_command("release 255") == Command.release(255)
  expect parse_command("time 4294967295") == Command.time(4_294_967_295)

  number = each("256", "-1", "+1", "one")
  expect parse_command("release {number}") is none
  expect parse_command("hold {number} 60 2 60 2 0") is none

  time = each("4294967296", "-1", "1.5", "5ms", "99999999999999999999")
  expect parse_command("time {time}") is none
  expect parse_command("hold 0 60 2 60 2 {time}") is none
}
