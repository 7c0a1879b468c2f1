// The helpers for the tests in scenes/, which run the real main on a simulated network, disk and
// clock. A scene chooses one of the three kinds of piano below, and calls its `serve`.
import codec
import sha256
import server/scenarios { write_bytes, write_bytes_until, write_file }
import ./samples { chunk, format_chunk, wav_file, wav_of }

// A made-up piano, and the options that it's served with. Its keys start at 60.
pub data TestPiano {
  files: Map<(Int, Int), List<u8>>,  // By key and strength.
  piece_size: Int?,                  // With none, the server uses its default.
  options: List<Text> = [],
}

// For tests of the map and of downloads. Each recording has four pieces of up to 40 bytes, and the
// first two are its beginning.
pub fn tiny_piano(highest: Int = 65, strengths: Int = 3) -> TestPiano {
  var piano = TestPiano { files: Map(), piece_size: 40, options: ["--beginning=200ms"] }
  for key in 60..=highest {
    for strength in 1..=strengths { piano.files[(key, strength)] = wav_file(key, strength) }
  }

  piano
}

pub const long_sound = 10_000
pub const short_sound = 1156  // With the header, this is just two pieces.

// For tests of voices and ranges. Each file has 44 bytes of header, and then a byte of sound for
// each millisecond. A beginning is one piece of 600 bytes, so it has 556 ms of sound.
pub fn timed_piano(sound_size: Int, highest: Int = 66) -> TestPiano {
  piano_of(List.filled_by(highest - 59, i => {
    wav_of(format_chunk(1000) + chunk("data", "{60 + i}".repeat(sound_size / 2)))
  }))
}

// For tests that make their own files. It has one for each key, at one strength.
pub fn piano_of(files: [List<u8>], piece_size: Int? = 600) -> TestPiano {
  var piano = TestPiano { files: Map(), piece_size }
  for i, file in files { piano.files[(60 + i, 1)] = file }
  piano
}

pub fn TestPiano.with_option(self, option: Str) -> TestPiano {
  TestPiano { ..self, options: @options + [option] }
}

// Runs `scenario` against a server that has the piano.
pub fn TestPiano.serve(self, scenario: fn(TestPiano)) {
  @install(piano => {
    piano.start()
    scenario(piano)
  })
}

// Runs `scenario` on a disk that has the piano, with no server yet.
pub fn TestPiano.install(self, scenario: fn(TestPiano)) {
  scenarios.run(main, autostart: false, () => {
    for (key, strength), file in @files { write_file("piano/{key}-{strength}.wav", file) }
    scenario(self)
  })
}

fn TestPiano.arguments(self) -> List<Text> {
  var arguments: List<Text> = ["--listen", "127.0.0.1:8090", "--piano", "piano"]
  if @piece_size is some(size) { arguments.push("--piece-bytes={size}") }
  arguments + @options
}

pub fn TestPiano.start(self) { scenarios.start(@arguments()) }

// Runs a server that's expected to exit by itself.
pub fn TestPiano.run_to_end(self) -> scenarios.CommandResult {
  scenarios.run_command(@arguments().join(" "))
}

pub fn TestPiano.expect_no_start(self, message: Str) {
  ended = @run_to_end()
  expect ended.exit_code == 1
  expect ended.stderr.contains(message)
}

// The report of a client that has the first `size` bytes of a recording intact.
pub fn TestPiano.got(self, key: Int, strength: Int, size: Int) -> Text {
  "got {key} {strength} {size} {codec.hex(sha256.sha256(@files[(key, strength)][..size]))}\n"
}

pub const wrong_hash: Text = "0".repeat(64)

// Asks for one piece for each KEY-STRENGTH@OFFSET, and checks its line and its bytes.
pub fn TestPiano.expect_pieces(self, connection: Str, names: Str) {
  for name in names.words() {
    [key, strength, offset] = name.split_in(ascii_set("-@")).filter_map(part => part.to_int())
      else panic("a piece's name has three numbers")
    bytes = @files[(key, strength)][offset..].first_items(@piece_size else 65_536)
    expected = concat(["piece {key} {strength} {offset} {bytes.size}\n", bytes])
    expect write_bytes(connection, "next\n", 1s).bytes() == expected
  }
}

// Starts, and verifies the first piece of 63-1. That's the whole spread of a timed piano whose
// highest key is 66.
pub fn TestPiano.begin(self, connection: Str) {
  expect_ok(connection, ["start"])
  @expect_pieces(connection, "63-1@0")
  expect send(connection, @got(63, 1, 600)).ends_with("playable\nok\n")
}

// The map that `begin` leads to.
pub const first_map: Text = List.filled_by(7, i => "map {60 + i} 1 63 1\n").join("")

// Sends text on the named connection, which stays open, and returns what arrives within a second.
pub fn send(connection: Str, text: Str) -> Text {
  write_bytes(connection, text, 1s).bytes().utf8_lossy()
}

// Waits for the replies to all of the lines, which a simulation may delay. The catalog marks their
// end.
pub fn exchange(connection: Str, lines: Str, catalog: Str) -> List<u8> {
  reply =
    write_bytes_until(connection, lines + "hello\n", 1m, reply => reply.bytes().ends_with(catalog))
  bytes = reply.bytes()
  expect bytes.ends_with(catalog)
  bytes[..bytes.size - catalog.size]
}

pub fn expect_ok(connection: Str, lines: [Str]) {
  for line in lines { expect send(connection, "{line}\n") == "ok\n" }
}

pub fn expect_refusal(connection: Str, text: Str, code: Str) {
  reply = write_bytes(connection, text, 1s)
  expect reply.bytes().utf8_lossy().lines() is [line] and line.starts_with("error {code} ")
  expect reply.is_closed()
}
