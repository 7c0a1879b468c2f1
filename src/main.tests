// These tests run the real main on a simulated network, disk and clock.
import codec
import sha256
import tasks
import server/scenarios {
  checkpoint, kill, remove_file, send_sigterm, write_bytes, write_bytes_until, write_file,
}
import ./player { Player }
import ./samples { chunk, format_chunk, format_of, saying, wav_file, wav_of }

// A made-up piano, and the options that it's served with. Its keys start at 60.
data TestPiano {
  files: Map<(Int, Int), List<u8>>,  // By key and strength.
  piece_size: Int?,                  // With none, the server uses its default.
  options: List<Text> = [],
}

// For tests of the map and of downloads. Each recording has four pieces of up to 40 bytes, and the
// first two are its beginning.
fn tiny_piano(highest: Int = 65, strengths: Int = 3) -> TestPiano {
  var piano = TestPiano { files: Map(), piece_size: 40, options: ["--beginning=200ms"] }
  for key in 60..=highest {
    for strength in 1..=strengths { piano.files[(key, strength)] = wav_file(key, strength) }
  }

  piano
}

const long_sound = 10_000
const short_sound = 1156  // With the header, this is just two pieces.

// For tests of voices and ranges. Each file has 44 bytes of header, and then a byte of sound for
// each millisecond. A beginning is one piece of 600 bytes, so it has 556 ms of sound.
fn timed_piano(sound_size: Int, highest: Int = 66) -> TestPiano {
  piano_of(List.filled_by(highest - 59, i => {
    wav_of(format_chunk(1000) + chunk("data", "{60 + i}".repeat(sound_size / 2)))
  }))
}

// For tests that make their own files. It has one for each key, at one strength.
fn piano_of(files: [List<u8>], piece_size: Int? = 600) -> TestPiano {
  var piano = TestPiano { files: Map(), piece_size }
  for i, file in files { piano.files[(60 + i, 1)] = file }
  piano
}

fn TestPiano.with_option(self, option: Str) -> TestPiano {
  TestPiano { ..self, options: @options + [option] }
}

// Runs `scenario` against a server that has the piano.
fn TestPiano.serve(self, scenario: fn(TestPiano)) {
  @install(piano => {
    piano.start()
    scenario(piano)
  })
}

// Runs `scenario` on a disk that has the piano, with no server yet.
fn TestPiano.install(self, scenario: fn(TestPiano)) {
  scenarios.run(main, autostart: false, () => {
    for (key, strength), file in @files { write_file("piano/{key}-{strength}.wav", file) }
    scenario(self)
  })
}

fn TestPiano.arguments(self) -> List<Text> {
  var arguments: List<Text> = ["--listen", "127.0.0.1:8090", "--piano", "piano"]
  if @piece_size is some(size) { arguments.push("--piece-bytes={size}") }
  arguments + @options
}

fn TestPiano.start(self) { scenarios.start(@arguments()) }

// Runs a server that's expected to exit by itself.
fn TestPiano.run_to_end(self) -> scenarios.CommandResult {
  scenarios.run_command(@arguments().join(" "))
}

fn TestPiano.expect_no_start(self, message: Str) {
  ended = @run_to_end()
  expect ended.exit_code == 1
  expect ended.stderr.contains(message)
}

// The report of a client that has the first `size` bytes of a recording intact.
fn TestPiano.got(self, key: Int, strength: Int, size: Int) -> Text {
  "got {key} {strength} {size} {codec.hex(sha256.sha256(@files[(key, strength)][..size]))}\n"
}

const wrong_hash: Text = "0".repeat(64)

// Asks for one piece for each KEY-STRENGTH@OFFSET, and checks its line and its bytes.
fn TestPiano.expect_pieces(self, connection: Str, names: Str) {
  for name in names.words() {
    [key, strength, offset] = name.split_in(ascii_set("-@")).filter_map(part => part.to_int())
      else panic("a piece's name has three numbers")
    bytes = @files[(key, strength)][offset..].first_items(@piece_size else 65_536)
    expected = concat(["piece {key} {strength} {offset} {bytes.size}\n", bytes])
    expect write_bytes(connection, "next\n", 1s).bytes() == expected
  }
}

// Starts, and verifies the first piece of 63-1. That's the whole spread of a timed piano whose
// highest key is 66.
fn TestPiano.begin(self, connection: Str) {
  expect_ok(connection, ["start"])
  @expect_pieces(connection, "63-1@0")
  expect send(connection, @got(63, 1, 600)).ends_with("playable\nok\n")
}

// Sends text on the named connection, which stays open, and returns what arrives within a second.
fn send(connection: Str, text: Str) -> Text {
  write_bytes(connection, text, 1s).bytes().utf8_lossy()
}

// Waits for the replies to all of the lines, which a simulation may delay. The catalog marks their
// end.
fn exchange(connection: Str, lines: Str, catalog: Str) -> List<u8> {
  reply =
    write_bytes_until(connection, lines + "hello\n", 1m, reply => reply.bytes().ends_with(catalog))
  bytes = reply.bytes()
  expect bytes.ends_with(catalog)
  bytes[..bytes.size - catalog.size]
}

fn expect_ok(connection: Str, lines: [Str]) {
  for line in lines { expect send(connection, "{line}\n") == "ok\n" }
}

fn expect_refusal(connection: Str, text: Str, code: Str) {
  reply = write_bytes(connection, text, 1s)
  expect reply.bytes().utf8_lossy().lines() is [line] and line.starts_with("error {code} ")
  expect reply.is_closed()
}

test "hello describes the piano, whatever else is in its folder" with scenarios {
  tiny_piano().install(piano => {
    write_file("piano/LICENSE.txt", "")
    write_file("piano/._60-1.wav", "")
    piano.start()
    lines = send("a", "hello\n").lines()
    expect lines.size == 20
    expect lines[..2] == ["piano 60 65 3 40", "recording 60 1 144 80"]
    expect lines[18..] == ["recording 65 3 144 80", "ok"]
  })
}

test "a piano with a gap is refused" with scenarios {
  tiny_piano().install(piano => {
    name = each("62-3.wav", "60-3.wav", "65-3.wav", "60-1.wav")
    remove_file("piano/{name}")
    piano.expect_no_start(name)
  })
}

test "a piano with a misnamed recording is refused" with scenarios {
  tiny_piano().install(piano => {
    write_file("piano/{each("C4.wav", "66-1.WAV")}", "")
    piano.expect_no_start("isn't named KEY-STRENGTH.wav")
  })
}

test "a piano with a broken recording is refused" with scenarios {
  tiny_piano().install(piano => {
    write_file("piano/61-1.wav", wav_file(61, 1)[..100])
    piano.expect_no_start("is cut short")
  })
}

test "a folder with no recordings is refused" with scenarios {
  piano_of([]).install(piano => {
    write_file("piano/LICENSE.txt", "")
    piano.expect_no_start("has no recordings")
  })
}

test "an option that's out of range is refused" with scenarios {
  option = each(
    "--max-shift=-1",
    "--max-shift=128",
    "--beginning=0s",
    "--ahead=0s",
    "--ahead=-1s",
    "--piece-bytes=0",
    "--piece-bytes=1048577",
  )
  tiny_piano().with_option(option).install(piano => {
    ended = piano.run_to_end()
    expect ended.exit_code == 2 and ended.stderr.contains(option.cut('=').0)
  })
}

test "a stand-in reaches as far as the operator allows, and no further" with scenarios {
  max_shift = each(0, 1, 2, 3, 4)
  tiny_piano().with_option("--max-shift={max_shift}").serve(piano => {
    reached = List.filled_by(3 * (max_shift + 1), i => "map {60 + i / 3} {1 + i % 3} 60 1\n")
    expect send("a", piano.got(60, 1, 80) + "start\n") == "ok\n" + reached.join("") + "ok\n"
    piano.expect_pieces("a", "{60 + max_shift}-2@0")
  })
}

test "by default, a beginning is half a second, in pieces of 64 KiB" with scenarios {
  // With its 44 bytes of header, half a second just fills one piece of the first file.
  sound = chunk("data", "x".repeat(140_000))
  first = wav_of(format_chunk(2 * (65_536 - 44)) + sound)
  second = wav_of(format_chunk(2 * (65_536 - 43)) + sound)
  piano_of([first, second], piece_size: none).serve(_ => {
    expect send("a", "hello\n")
      == "piano 60 61 1 65536\nrecording 60 1 140044 65536\nrecording 61 1 140044 131072\nok\n"
  })
}

test "a recording is sent whole, with the chunks that follow its sound" with scenarios {
  loop_points = chunk("smpl", "0123456789".repeat(6))
  file = wav_of(format_chunk(100) + chunk("data", "la".repeat(50)) + loop_points)
  piano_of([file], piece_size: 40).with_option("--beginning=200ms").serve(piano => {
    expect send("a", "hello\n") == "piano 60 60 1 40\nrecording 60 1 212 80\nok\n"
    expect_ok("a", ["start"])
    for offset in 0..file.size by 40 { piano.expect_pieces("a", "60-1@{offset}") }
    expect send("a", piano.got(60, 1, 200) + "next\n").ends_with("ok\nwait\n")
    expect send("a", piano.got(60, 1, 212) + "next\n") == "ok\ncomplete\n"
  })
}

// The first `size` bytes of a file that has 44 of header, then its sound, then 68 of loop points.
fn looped_file(sound_size: Int, size: Int) -> List<u8> {
  sound = chunk("data", "x".repeat(sound_size))
  wav_of(format_chunk(100) + sound + chunk("smpl", "0123456789".repeat(6)))[..size]
}

fn expect_served_as_it_is(file: [u8]) {
  size = file.size
  piano_of([file], piece_size: none).serve(piano => {
    expect send("a", "hello\n") == "piano 60 60 1 65536\nrecording 60 1 {size} {size}\nok\n"
    expect_ok("a", ["start"])
    piano.expect_pieces("a", "60-1@0")
    expect send("a", piano.got(60, 1, size) + "next\n") == "map 60 1 60 1\nplayable\nok\ncomplete\n"
  })
}

test "a whole file whose header overstates its size is served as it is" with scenarios {
  (sound_size, size, says) =
    each((8001, 8045, 8038), (8001, 8045, 8046), (8000, 8044, 8044), (8000, 8112, 8112))
  expect_served_as_it_is(saying(says, looped_file(sound_size, size)))
}

test "an overstated file with a letter for padding ahead of its sound is served" with scenarios {
  (sound_size, says) = each((8000, 8056), (8001, 8050))
  sound = chunk("data", "x".repeat(sound_size))
  file = wav_of(chunk("JUNK", "abc", padding: 'x') + format_chunk(100) + sound)
  expect_served_as_it_is(saying(says, file[..56 + sound_size]))
}

test "a file that's 9 bytes short, or has lost sound or loop points, is refused" with scenarios {
  (size, says) = each((8044, 8045), (8043, 8036), (8108, 8104), (8044, 8104))
  tiny_piano().install(piano => {
    write_file("piano/61-1.wav", saying(says, looped_file(8000, size)))
    piano.expect_no_start("is cut short")
  })
}

test "one verified beginning makes this whole keyboard playable" with scenarios {
  tiny_piano().serve(piano => {
    expect_ok("a", ["start"])
    piano.expect_pieces("a", "63-2@0 63-2@40")
    expect send("a", piano.got(63, 2, 40)) == "ok\n"

    map = List.filled_by(18, i => "map {60 + i / 3} {1 + i % 3} 63 2\n").join("")
    expect send("a", piano.got(63, 2, 80)) == map + "playable\nok\n"
    expect send("a", piano.got(63, 1, 80))
      == List.filled_by(6, i => "map {60 + i} 1 63 1\n").join("") + "ok\n"
  })
}

test "a loud note doesn't move to the softest recording for the sake of a semitone" with scenarios {
  tiny_piano(66, 16).serve(piano => {
    _ = send("a", "start\n" + piano.got(66, 8, 80))
    reply = send("a", piano.got(61, 1, 80))
    expect not reply.contains("map 63 16 ") and not reply.contains("map 63 6 ")
    for note in ["63 1", "60 16", "63 5"] { expect reply.contains("map {note} 61 1\n") }
  })
}

test "a loud note moves to a further key for a nearer strength" with scenarios {
  tiny_piano(66, 16).serve(piano => {
    _ = send("a", "start\n" + piano.got(61, 1, 80))
    reply = send("a", piano.got(66, 8, 80))
    for note in ["63 16", "63 6"] { expect reply.contains("map {note} 66 8\n") }
    expect not reply.contains("map 63 5 ")
  })
}

test "the map is the same in either order of arrival, and for a client that resumes"
    with scenarios {
  tiny_piano(66, 16).serve(piano => {
    _ = send("a", "start\n" + piano.got(66, 8, 80) + piano.got(61, 1, 80))
    _ = send("b", "start\n" + piano.got(61, 1, 80) + piano.got(66, 8, 80))
    map = send("a", "start\n").trim_suffix("ok\n")
    expect map.count("map") == 7 * 16
    expect send("b", "start\n") == map + "ok\n"
    expect send("c", piano.got(61, 1, 80) + piano.got(66, 8, 80) + "start\n")
      == "ok\nok\n{map}playable\nok\n"
  })
}

test "a played note steers only its own musician's download" with scenarios {
  tiny_piano().serve(piano => {
    for connection in ["a", "b"] { _ = send(connection, "start\nnext\nnext\n") }
    expect send("a", "play 65 3\n") == "ok\n"
    piano.expect_pieces("a", "65-3@0")
    piano.expect_pieces("b", "60-2@0")
  })
}

test "a damaged piece stays out of the map, and is sent again" with scenarios {
  tiny_piano().serve(piano => {
    _ = send("a", "start\nnext\nnext\n" + piano.got(63, 2, 40))
    expect send("a", "got 63 2 80 {wrong_hash}\n") == "damaged 63 2 40\n"
    expect send("a", "got 63 2 120 {wrong_hash}\n") == "damaged 63 2 40\n"
    piano.expect_pieces("a", "63-2@40")
  })
}

test "the pieces behind a damaged one are sent again, even if only its hash was damaged"
    with scenarios {
  tiny_piano().serve(piano => {
    _ = send("a", "start\nnext\nnext\n")
    expect send("a", "got 63 2 40 {wrong_hash}\n") == "damaged 63 2 0\n"
    piano.expect_pieces("a", "63-2@0")

    // This report was on its way when the client went back, and dropped the piece that it's of.
    expect send("a", piano.got(63, 2, 80)) == "damaged 63 2 0\n"
    piano.expect_pieces("a", "63-2@40")
    expect send("a", piano.got(63, 2, 40) + piano.got(63, 2, 80)).ends_with("playable\nok\n")
  })
}

test "a client that hasn't reported its pieces is told to wait" with scenarios {
  tiny_piano().serve(_ => {
    expect_ok("a", ["start"])
    _ = send("a", "next\n".repeat(18 * 4))
    expect send("a", "next\n") == "wait\n"
  })
}

test "a client resumes after a restart, and is sent no map that's worse than it had"
    with scenarios {
  tiny_piano().serve(piano => {
    before = send("a", piano.got(63, 2, 144) + piano.got(60, 1, 80) + "start\n")
    expect before.starts_with("ok\nok\nmap 60 1 60 1\n") and before.count("map") == 18

    kill()
    piano.start()
    expect send("b", piano.got(60, 1, 80) + piano.got(63, 2, 144) + "start\n") == before
    expect send("b", piano.got(60, 2, 40)) == "ok\n"
    piano.expect_pieces("b", "60-2@40")
  })
}

test "a recording that has changed or gone isn't sent until it's put back" with scenarios {
  tiny_piano().serve(piano => {
    for connection in ["a", "b"] { expect_ok(connection, ["start"]) }
    write_file("piano/63-2.wav", wav_file(60, 1))
    piano.expect_pieces("a", "63-2@0")  // The two files have the same header.
    expect_refusal("a", "next\n", "unreadable")

    remove_file("piano/63-2.wav")
    expect_refusal("b", "next\n", "unreadable")

    write_file("piano/63-2.wav", wav_file(63, 2))
    expect send("c", piano.got(63, 2, 40) + "start\n") == "ok\nok\n"
    piano.expect_pieces("c", "63-2@40")
  })
}

test "a change to any piece of a recording is noticed" with scenarios {
  offset = each(0, 40, 80, 120)
  tiny_piano().serve(_ => {
    var file = wav_file(63, 2)
    file[offset + 20] ^= 1
    write_file("piano/63-2.wav", file)

    reply = write_bytes("a", "start\n" + "next\n".repeat(18 * 4), 1s)
    expect reply.bytes().contains("error unreadable ")
    expect not reply.bytes().contains("piece 63 2 {offset} ")
  })
}

test "a held note is sent sound for a second ahead, and no more" with scenarios {
  timed_piano(long_sound).serve(piano => {
    piano.begin("a")
    expect_ok("a", ["hold 0 63 1 63 1 0"])
    piano.expect_pieces("a", "63-1@600 61-1@0")
    expect_ok("a", ["time 156"])
    piano.expect_pieces("a", "62-1@0")
    expect_ok("a", ["time 157"])
    piano.expect_pieces("a", "63-1@1200")
  })
}

test "the operator sets how far ahead that is" with scenarios {
  // Two pieces run out at 1156, and three at 1756.
  (ahead, pieces) = each(("1us", 1), ("1156ms", 2), ("1156001us", 3), ("2s", 4))
  timed_piano(long_sound).with_option("--ahead={ahead}").serve(piano => {
    piano.begin("a")
    expect_ok("a", ["hold 0 63 1 63 1 0"])
    for piece in 1..pieces { piano.expect_pieces("a", "63-1@{600 * piece}") }
    piano.expect_pieces("a", "61-1@0")
  })
}

test "a voice is sent its stand-in's tail, even after the map has moved on" with scenarios {
  timed_piano(long_sound).serve(piano => {
    piano.begin("a")
    expect_ok("a", ["hold 0 66 1 63 1 0"])
    piano.expect_pieces("a", "63-1@600 63-1@1200 66-1@0")
    for size in [1200, 1800] { expect send("a", piano.got(63, 1, size)).ends_with("ok\n") }
    reply = send("a", piano.got(66, 1, 600))
    expect reply.contains("map 66 1 66 1\n") and reply.ends_with("ok\n")
    expect_ok("a", ["time 500"])
    piano.expect_pieces("a", "63-1@1800")
  })
}

test "the voice that runs out first goes first, and the lowest in a tie" with scenarios {
  (time, first, second) = each((0, 60, 63), (1, 63, 60))
  timed_piano(long_sound).serve(piano => {
    piano.begin("a")
    expect send("a", piano.got(60, 1, 600)).ends_with("ok\n")
    expect_ok("a", ["hold 5 63 1 63 1 0", "hold 2 60 1 60 1 {time}"])
    piano.expect_pieces("a", "{first}-1@600 {second}-1@600")
  })
}

test "a held note's damaged piece is sent again at once" with scenarios {
  timed_piano(long_sound).serve(piano => {
    piano.begin("a")
    expect_ok("a", ["hold 0 63 1 63 1 0"])
    piano.expect_pieces("a", "63-1@600")
    expect send("a", "got 63 1 1200 {wrong_hash}\n") == "damaged 63 1 600\n"
    piano.expect_pieces("a", "63-1@600")
  })
}

test "a client that resumes holds its voices again, and the spread still goes first"
    with scenarios {
  timed_piano(long_sound, highest: 73).serve(piano => {
    for size in [600, 1200] { expect send("a", piano.got(63, 1, size)) == "ok\n" }
    expect_ok("a", ["hold 0 63 1 63 1 5000", "time 5500", "time 0"])
    _ = send("a", "start\n")
    piano.expect_pieces("a", "70-1@0 63-1@1200")
  })
}

test "a voice is cut once, when its verified sound has run out" with scenarios {
  timed_piano(long_sound).serve(piano => {
    piano.begin("a")
    expect_ok("a", ["hold 7 66 1 63 1 0", "hold 3 63 1 63 1 0", "hold 1 60 1 63 1 0"])
    piano.expect_pieces("a", "63-1@600")  // This is sent, but never verified.
    expect_ok("a", ["time 467"])
    expect send("a", "time 557\n") == "cut 3\ncut 7\nok\n"
    expect_ok("a", ["time 661"])
    expect send("a", "time 662\n") == "cut 1\nok\n"
    piano.expect_pieces("a", "60-1@0")
  })
}

test "a released voice isn't cut, and its note still counts as played" with scenarios {
  timed_piano(long_sound).serve(piano => {
    piano.begin("a")
    expect_ok("a", ["hold 0 66 1 63 1 0", "release 0", "release 0"])
    piano.expect_pieces("a", "66-1@0")
    expect_ok("a", ["time 9000"])
  })
}

test "a voice isn't cut if all of its sound is verified" with scenarios {
  timed_piano(long_sound).serve(piano => {
    piano.begin("a")
    expect send("a", piano.got(63, 1, 10_044)).ends_with("ok\n")
    expect_ok("a", ["hold 0 63 1 63 1 0", "time 99999"])
  })
}

test "what's before and after a file's sound doesn't count, and each has its own rate"
    with scenarios {
  // These have 400 bytes ahead of 1,400 of sound, and then 608 of loop points.
  rest = chunk("LIST", "i".repeat(348))
    + chunk("data", "x".repeat(1400))
    + chunk("smpl", "0".repeat(600))
  slow = wav_of(format_chunk(100) + rest)
  fast = wav_of(format_chunk(400) + rest)
  piano_of([slow, fast]).serve(piano => {
    expect send("a", piano.got(60, 1, 600) + piano.got(61, 1, 600)) == "ok\nok\n"
    expect_ok("a", ["hold 0 60 1 60 1 0", "hold 1 61 1 61 1 0", "time 500"])
    expect send("a", "time 501\n") == "cut 1\nok\n"
    expect_ok("a", ["time 2000"])
    expect send("a", "time 2001\n") == "cut 0\nok\n"

    expect send("a", piano.got(60, 1, 1800)) == "ok\n"
    expect_ok("a", ["hold 0 60 1 60 1 0", "time 4294967295"])
  })
}

// A file with 288,000 bytes of sound, at 48,000 frames a second.
fn studio_file(tag: u16, frame_size: u16, bytes_per_second: u32) -> List<u8> {
  format = format_of(tag, 48_000, frame_size, bytes_per_second)
  wav_of(chunk("fmt ", format) + chunk("data", "x".repeat(288_000)))
}

test "PCM is timed by its frames, whatever bytes per second its header gives" with scenarios {
  file = studio_file(1, 6, each(48_000, 0, 576_000))
  piano_of([file]).serve(piano => {
    expect send("a", "hello\n") == "piano 60 60 1 600\nrecording 60 1 288044 144600\nok\n"
    expect send("a", piano.got(60, 1, 144_600)) == "ok\n"
    expect_ok("a", ["hold 0 60 1 60 1 0", "time 501"])
    expect send("a", "time 502\n") == "cut 0\nok\n"
  })
}

test "another format, or one with empty frames, is timed by its bytes per second" with scenarios {
  file = each(studio_file(2, 6, 48_000), studio_file(1, 0, 48_000))
  piano_of([file]).serve(_ => {
    expect send("a", "hello\n") == "piano 60 60 1 600\nrecording 60 1 288044 24600\nok\n"
  })
}

test "a hold replaces what the voice held, and moves the time on without cutting" with scenarios {
  timed_piano(long_sound).serve(piano => {
    piano.begin("a")
    expect_ok("a", ["hold 0 63 1 63 1 0", "hold 1 63 1 63 1 0", "hold 0 63 1 63 1 600"])
    expect send("a", "time 0\n") == "cut 1\nok\n"
  })
}

test "a hold needs a note, and a verified beginning within reach" with scenarios {
  timed_piano(long_sound).serve(piano => {
    for connection in ["a", "b", "c", "d", "e", "f", "g"] { piano.begin(connection) }
    expect_refusal("a", "hold 0 60 1 60 1 0\n", "no_such_stand_in")
    expect send("b", piano.got(60, 1, 600)).ends_with("ok\n")
    expect_refusal("b", "hold 0 64 1 60 1 0\n", "no_such_stand_in")
    expect_refusal("c", "hold 0 67 1 63 1 0\n", "no_such_note")
    expect_refusal("d", "hold 0 66 1 67 1 0\n", "no_such_note")
    expect_refusal("e", "release 256\n", "bad_command")
    expect_refusal("f", "time 4294967296\n", "bad_command")

    // The map has moved 60-1 to its own recording, but the client's may be behind.
    expect send("g", piano.got(60, 1, 600)).ends_with("ok\n")
    expect_ok("g", ["hold 0 60 1 63 1 0"])
  })
}

test "voices and the time belong to their connection, and end with it" with scenarios {
  timed_piano(long_sound).serve(piano => {
    for connection in ["a", "b"] { piano.begin(connection) }
    expect_ok("a", ["hold 0 63 1 63 1 0", "hold 1 63 1 63 1 9000"])
    expect_ok("b", ["hold 2 63 1 63 1 0", "release 0", "time 556"])
    expect send("a", "time 0\n") == "cut 0\nok\n"
    expect_refusal("a", "sing\n", "bad_command")

    expect send("a", piano.got(63, 1, 600)).ends_with("ok\n")
    expect_ok("a", ["hold 0 63 1 63 1 0", "time 556"])
    expect send("a", "time 99999\n") == "cut 0\nok\n"
  })
}

test "the recordings outside a range wait for every piece inside it" with scenarios {
  timed_piano(short_sound).serve(piano => {
    piano.begin("a")
    expect_ok("a", ["keys 65 66"])
    piano.expect_pieces("a", "65-1@0 66-1@0 65-1@600 66-1@600 60-1@0")
  })
}

test "played notes steer the order inside a range, and the order outside it" with scenarios {
  timed_piano(short_sound).serve(piano => {
    piano.begin("a")
    expect_ok("a", ["keys 65 66", "play 66 1", "play 61 1"])
    piano.expect_pieces("a", "66-1@0 65-1@0 66-1@600 65-1@600 61-1@0")

    // This note is outside, and its neighbor 64 is inside.
    piano.begin("b")
    expect_ok("b", ["keys 62 64", "play 66 1"])
    piano.expect_pieces("b", "64-1@0 62-1@0 64-1@600 62-1@600 63-1@600 66-1@0")
  })
}

test "a later range replaces the earlier" with scenarios {
  timed_piano(short_sound).serve(piano => {
    piano.begin("a")
    expect_ok("a", ["keys 66 66"])
    piano.expect_pieces("a", "66-1@0")
    expect_ok("a", ["keys 64 64"])
    piano.expect_pieces("a", "64-1@0 64-1@600 60-1@0")
  })
}

test "a damaged piece inside the range is sent again before any more outside it" with scenarios {
  timed_piano(short_sound).serve(piano => {
    piano.begin("a")
    expect_ok("a", ["keys 66 66"])
    piano.expect_pieces("a", "66-1@0 66-1@600 60-1@0")
    expect send("a", piano.got(66, 1, 600)) == "map 65 1 66 1\nmap 66 1 66 1\nok\n"
    expect send("a", "got 66 1 1200 {wrong_hash}\n") == "damaged 66 1 600\n"
    piano.expect_pieces("a", "66-1@600 61-1@0")
  })
}

test "a range may reach past the piano's keys, or miss them all" with scenarios {
  timed_piano(short_sound).serve(piano => {
    for connection in ["a", "b", "c", "d"] { piano.begin(connection) }
    expect_ok("a", ["keys 66 127"])
    expect_ok("b", ["keys 0 59"])
    expect_ok("c", ["keys 0 127"])
    piano.expect_pieces("a", "66-1@0")
    for connection in ["b", "c", "d"] { piano.expect_pieces(connection, "60-1@0") }
  })
}

test "a range may come before start, and complete still means the whole piano" with scenarios {
  timed_piano(short_sound).serve(piano => {
    expect_ok("a", ["keys 63 64", "start"])
    piano.expect_pieces("a", "63-1@0 64-1@0 63-1@600 64-1@600")
    piano.expect_pieces("a", "60-1@0 61-1@0 62-1@0 65-1@0 66-1@0")
    piano.expect_pieces("a", "60-1@600 61-1@600 62-1@600 65-1@600 66-1@600")
    for key in [63, 64] { expect send("a", piano.got(key, 1, 1200)).ends_with("ok\n") }
    expect send("a", "next\n") == "wait\n"
    for key in [60, 61, 62, 65, 66] { expect send("a", piano.got(key, 1, 1200)).ends_with("ok\n") }
    expect send("a", "next\n") == "complete\n"
  })
}

test "a bad range closes the connection, and the range that it had ends with it" with scenarios {
  line = each("keys 66 65\n", "keys 60 128\n", "keys 60\n")
  timed_piano(short_sound).serve(piano => {
    piano.begin("a")
    expect_ok("a", ["keys 66 66"])
    expect_refusal("a", line, "bad_command")
    piano.begin("a")
    piano.expect_pieces("a", "60-1@0")
  })
}

test "the spread's beginnings don't wait for a range, but those inside it go first" with scenarios {
  // The spread is 63, 70 and 77. Only 70 covers the range's lowest key.
  timed_piano(short_sound, highest: 80).serve(piano => {
    expect_ok("a", ["keys 73 77", "play 73 1", "start"])
    piano.expect_pieces("a", "77-1@0 70-1@0 63-1@0")
    for key in [77, 70] { _ = send("a", piano.got(key, 1, 600)) }
    expect send("a", piano.got(63, 1, 600)).ends_with("playable\nok\n")
    piano.expect_pieces("a", "73-1@0 74-1@0 75-1@0 73-1@600 76-1@0")
    piano.expect_pieces("a", "74-1@600 75-1@600 76-1@600 77-1@600 71-1@0")
  })
}

test "a short voice doesn't wait for a range that its recording is outside" with scenarios {
  key = each(65, 63)
  timed_piano(short_sound).serve(piano => {
    piano.begin("a")
    expect_ok("a", ["keys 65 66", "hold 0 {key} 1 63 1 0"])
    piano.expect_pieces("a", "63-1@600 65-1@0 66-1@0 65-1@600 66-1@600")
  })
}

test "a range breaks a tie between short voices, but the one that runs out first still goes first"
    with scenarios {
  // Both notes are inside the range, but the lower voice's recording is outside it.
  (time, pieces) = each((0, "65-1@600 63-1@600"), (1, "63-1@600 65-1@600"))
  timed_piano(short_sound).serve(piano => {
    piano.begin("a")
    _ = send("a", piano.got(65, 1, 600))
    expect_ok("a", ["keys 64 66", "hold 2 64 1 63 1 0", "hold 5 66 1 65 1 {time}"])
    piano.expect_pieces("a", pieces)
  })
}

test "a voice that has just enough sound isn't short, inside a range or outside it" with scenarios {
  keys = each("keys 60 63", "keys 60 62")
  timed_piano(long_sound).serve(piano => {
    piano.begin("a")
    expect send("a", piano.got(63, 1, 1200)).ends_with("ok\n")
    expect_ok("a", [keys, "hold 0 63 1 63 1 0", "time 156"])
    piano.expect_pieces("a", "61-1@0")
    expect_ok("a", ["time 157"])
    piano.expect_pieces("a", "63-1@1200")
  })
}

// The piano's 72 pieces take four rounds. That leaves one for damage, and one to hear `complete`.
fn download(connection: Str, edit player: Player, catalog: Str) {
  player.receive(exchange(connection, "start\n", catalog))
  for round in 0..6 {
    lines = player.take_reports() + "play {60 + round} 1\n" + "next\n".repeat(20)
    player.receive(exchange(connection, lines, catalog))
  }
}

test "clients that download at once each get the whole piano" with scenarios {
  tiny_piano().serve(_ => {
    catalog = send("a", "hello\n")
    players = simulate(only: [], () => tasks.map_index(3, i => {
      var player = Player { notes: 18, strengths: 3, max_shift: 3, damages_next_piece: i == 1 }
      download("client-{i}", edit player, catalog)
      player
    }))

    for player in players { player.expect_whole_piano() }
  })
}

test "clients that hold notes at once are each told of their own cuts" with scenarios {
  timed_piano(long_sound).serve(piano => {
    catalog = send("a", "hello\n")
    replies = simulate(only: [], () => tasks.map_index(3, i => {
      time = 1000 * i
      [
        piano.got(63, 1, 600) + "hold {i} 63 1 63 1 {time}\nhold 9 63 1 63 1 {time}\n",
        if i == 1 { "release 9\n" } else { "time {time + 556}\n" },
        "time {time + 557}\n",
      ]
        .map(lines => exchange("client-{i}", lines, catalog).utf8_lossy())
        .join("")
    }))

    expect replies == ["cut 0\ncut 9\n", "cut 1\n", "cut 2\ncut 9\n"].map(
      cuts => "ok\n".repeat(4) + cuts + "ok\n"
    )
  })
}

test "clients that give ranges at once are each sent their own keys first" with scenarios {
  timed_piano(short_sound).serve(piano => {
    catalog = send("a", "hello\n")
    replies = simulate(only: [], () => tasks.map_index(3, i => {
      _ = exchange("client-{i}", "keys {64 + i} {64 + i}\nstart\nnext\n", catalog)
      exchange("client-{i}", "next\n", catalog)
    }))

    for i, reply in replies {
      expect reply == concat(["piece {64 + i} 1 0 600\n", piano.files[(64 + i, 1)][..600]])
    }
  })
}

test "a bad line closes the connection" with scenarios {
  tiny_piano().serve(piano => {
    expect_refusal("a", "sing\nhello\n", "bad_command")
    expect_refusal("b", "x".repeat(300), "too_long")
    expect_refusal("c", "got 60 1 40 abcd\n", "bad_command")
    expect_refusal("d", "got 59 1 40 {wrong_hash}\n", "no_such_note")
    expect_refusal("e", "got 60 4 40 {wrong_hash}\n", "no_such_note")
    expect_refusal("f", piano.got(60, 1, 41), "no_such_piece")
    expect_refusal("g", piano.got(60, 1, 0), "no_such_piece")
    expect_refusal("h", "play 66 1\n", "no_such_note")
    expect_refusal("i", "next\n", "not_started")
    expect_refusal("j", "play 60 99999999999999999999\n", "bad_command")
  })
}

test "a line may have 256 bytes, and no more" with scenarios {
  tiny_piano().serve(_ => {
    expect send("a", "start".pad_end(256) + "\n") == "ok\n"
    expect_refusal("a", "start".pad_end(257) + "\n", "too_long")
  })
}

test "a client that's silent for a minute is disconnected, and forgotten" with scenarios {
  tiny_piano().serve(piano => {
    _ = send("a", piano.got(63, 2, 80) + "start\nplay 65 3\n")
    expect not write_bytes("a", "", 58s).is_closed()
    goodbye = write_bytes("a", "", 4s)
    expect goodbye.is_closed() and goodbye.bytes().is_empty()

    expect_ok("a", ["start"])
    _ = send("a", "next\nnext\n")
    piano.expect_pieces("a", "60-2@0")
  })
}

test "a second server on the same port gives up" with scenarios {
  tiny_piano().serve(piano => { expect piano.run_to_end().exit_code == 1 })
}

test "a shutdown doesn't wait for an idle client" with scenarios {
  tiny_piano().serve(_ => {
    expect send("a", "hello\n").ends_with("ok\n")
    since = checkpoint()
    send_sigterm()
    expect since.exit_codes() == [0]
    expect checkpoint().at - since.at < 1000
  })
}
