// These tests run the real main on a simulated network, disk and clock.
import codec
import sha256
import tasks
import server/scenarios {
  checkpoint, kill, remove_file, send_sigterm, start, write_bytes, write_bytes_until, write_file,
}
import ./player { Player }
import ./samples { chunk, format_chunk, format_of, saying, wav_file, wav_of }

// Each recording has four pieces, and the first two are its beginning.
const arguments: [Str] = [
  "--listen", "127.0.0.1:8090", "--piano", "piano", "--piece-bytes", "40", "--beginning", "200ms",
]

fn write_piano(highest: Int, strengths: Int) {
  for key in 60..=highest {
    for strength in 1..=strengths {
      write_file("piano/{key}-{strength}.wav", wav_file(key, strength))
    }
  }
}

// Runs `scenario` on a disk that has a piano with the keys 60 to 65, at three strengths.
fn with_piano(scenario: fn()) {
  scenarios.run(main, autostart: false, settings: arguments, () => {
    write_piano(65, 3)
    scenario()
  })
}

fn with_server(scenario: fn()) {
  with_piano(() => {
    start([])
    scenario()
  })
}

// Runs `scenario` against a server whose piano has the keys 60 to 66, at this many strengths.
fn with_strengths(strengths: Int, scenario: fn()) {
  scenarios.run(main, autostart: false, settings: arguments, () => {
    write_piano(66, strengths)
    start([])
    scenario()
  })
}

// Sends text on the named connection, which stays open, and returns what arrives within a second.
fn send(connection: Str, text: Str) -> Text {
  write_bytes(connection, text, 1s).bytes().utf8_lossy()
}

fn report(key: Int, strength: Int, held: [u8]) -> Text {
  "got {key} {strength} {held.size} {codec.hex(sha256.sha256(held))}\n"
}

// The report of a client that has the first `size` bytes of a recording intact.
fn got(key: Int, strength: Int, size: Int) -> Text {
  report(key, strength, wav_file(key, strength)[..size])
}

fn begin(connection: Str) { expect send(connection, "start\n") == "ok\n" }

fn expect_piece(connection: Str, key: Int, strength: Int, offset: Int) {
  bytes = copy wav_file(key, strength)[offset..].first_items(40)
  expected = concat(["piece {key} {strength} {offset} {bytes.size}\n", bytes])
  expect write_bytes(connection, "next\n", 1s).bytes() == expected
}

fn expect_refusal(connection: Str, text: Str, code: Str) {
  reply = write_bytes(connection, text, 1s)
  expect reply.bytes().utf8_lossy().lines() is [line] and line.starts_with("error {code} ")
  expect reply.is_closed()
}

fn expect_no_start(message: Str) {
  ended = scenarios.run_command(arguments.join(" "))
  expect ended.exit_code == 1
  expect ended.stderr.contains(message)
}

test "hello describes the piano, whatever else is in its folder" with scenarios {
  with_piano(() => {
    write_file("piano/LICENSE.txt", "")
    write_file("piano/._60-1.wav", "")
    start([])
    lines = send("a", "hello\n").lines()
    expect lines.size == 20
    expect lines[..2] == ["piano 60 65 3 40", "recording 60 1 144 80"]
    expect lines[18..] == ["recording 65 3 144 80", "ok"]
  })
}

test "a piano with a gap is refused" with scenarios {
  with_piano(() => {
    name = each("62-3.wav", "60-3.wav", "65-3.wav", "60-1.wav")
    remove_file("piano/{name}")
    expect_no_start(name)
  })
}

test "a piano with a misnamed recording is refused" with scenarios {
  with_piano(() => {
    write_file("piano/{each("C4.wav", "66-1.WAV")}", "")
    expect_no_start("isn't named KEY-STRENGTH.wav")
  })
}

test "a piano with a broken recording is refused" with scenarios {
  with_piano(() => {
    write_file("piano/61-1.wav", wav_file(61, 1)[..100])
    expect_no_start("is cut short")
  })
}

test "a folder with no recordings is refused" with scenarios {
  scenarios.run(main, autostart: false, files: [("piano/LICENSE.txt", "")], () => {
    expect_no_start("has no recordings")
  })
}

test "an option that's out of range is refused" with scenarios {
  option = each(
    "--max-shift=-1",
    "--max-shift=128",
    "--beginning=0s",
    "--ahead=0s",
    "--ahead=-1s",
    "--piece-bytes=0",
    "--piece-bytes=1048577",
  )
  with_piano(() => {
    ended = scenarios.run_command("{arguments.join(" ")} {option}")
    expect ended.exit_code == 2 and ended.stderr.contains(option.cut('=').0)
  })
}

test "a stand-in reaches as far as the operator allows, and no further" with scenarios {
  max_shift = each(0, 1, 2, 3, 4)
  with_piano(() => {
    start(arguments.map(argument => copy argument) + ["--max-shift={max_shift}"])
    reached = List.filled_by(3 * (max_shift + 1), i => "map {60 + i / 3} {1 + i % 3} 60 1\n")
    expect send("a", got(60, 1, 80) + "start\n") == "ok\n" + reached.join("") + "ok\n"
    expect_piece("a", 60 + max_shift, 2, 0)
  })
}

test "by default, a beginning is half a second, in pieces of 64 KiB" with scenarios {
  // With its 44 bytes of header, half a second just fills one piece of the first file.
  sound = chunk("data", "x".repeat(140_000))
  files: List<(Str, [u8])> = [
    ("piano/60-1.wav", wav_of(format_chunk(2 * (65_536 - 44)) + sound)),
    ("piano/61-1.wav", wav_of(format_chunk(2 * (65_536 - 43)) + sound)),
  ]
  scenarios.run(main, settings: arguments[..4], files: files, () => {
    expect send("a", "hello\n")
      == "piano 60 61 1 65536\nrecording 60 1 140044 65536\nrecording 61 1 140044 131072\nok\n"
  })
}

test "a recording is sent whole, with the chunks that follow its sound" with scenarios {
  loop_points = chunk("smpl", "0123456789".repeat(6))
  file = wav_of(format_chunk(100) + chunk("data", "la".repeat(50)) + loop_points)
  scenarios.run(main, settings: arguments, files: [("piano/60-1.wav", file)], () => {
    expect send("a", "hello\n") == "piano 60 60 1 40\nrecording 60 1 212 80\nok\n"
    begin("a")
    for offset in 0..file.size by 40 {
      bytes = file[offset..].first_items(40)
      expect write_bytes("a", "next\n", 1s).bytes()
        == concat(["piece 60 1 {offset} {bytes.size}\n", bytes])
    }

    expect send("a", report(60, 1, file[..200]) + "next\n").ends_with("ok\nwait\n")
    expect send("a", report(60, 1, file) + "next\n") == "ok\ncomplete\n"
  })
}

// The first `size` bytes of a file that has 44 of header, then its sound, then 68 of loop points.
fn looped_file(sound_size: Int, size: Int) -> List<u8> {
  sound = chunk("data", "x".repeat(sound_size))
  wav_of(format_chunk(100) + sound + chunk("smpl", "0123456789".repeat(6)))[..size]
}

fn expect_served_as_it_is(file: [u8]) {
  size = file.size
  scenarios.run(main, settings: arguments[..4], files: [("piano/60-1.wav", file)], () => {
    expect send("a", "hello\n") == "piano 60 60 1 65536\nrecording 60 1 {size} {size}\nok\n"
    begin("a")
    expect write_bytes("a", "next\n", 1s).bytes() == concat(["piece 60 1 0 {size}\n", file])
    expect send("a", report(60, 1, file) + "next\n") == "map 60 1 60 1\nplayable\nok\ncomplete\n"
  })
}

test "a whole file whose header overstates its size is served as it is" with scenarios {
  (sound_size, size, says) =
    each((8001, 8045, 8038), (8001, 8045, 8046), (8000, 8044, 8044), (8000, 8112, 8112))
  expect_served_as_it_is(saying(says, looped_file(sound_size, size)))
}

test "an overstated file with a letter for padding ahead of its sound is served" with scenarios {
  (sound_size, says) = each((8000, 8056), (8001, 8050))
  sound = chunk("data", "x".repeat(sound_size))
  file = wav_of(chunk("JUNK", "abc", padding: 'x') + format_chunk(100) + sound)
  expect_served_as_it_is(saying(says, file[..56 + sound_size]))
}

test "a file that's 9 bytes short, or has lost sound or loop points, is refused" with scenarios {
  (size, says) = each((8044, 8045), (8043, 8036), (8108, 8104), (8044, 8104))
  with_piano(() => {
    write_file("piano/61-1.wav", saying(says, looped_file(8000, size)))
    expect_no_start("is cut short")
  })
}

test "one verified beginning makes this whole keyboard playable" with scenarios {
  with_server(() => {
    begin("a")
    expect_piece("a", 63, 2, 0)
    expect_piece("a", 63, 2, 40)
    expect send("a", got(63, 2, 40)) == "ok\n"

    map = List.filled_by(18, i => "map {60 + i / 3} {1 + i % 3} 63 2\n").join("")
    expect send("a", got(63, 2, 80)) == map + "playable\nok\n"
    expect send("a", got(63, 1, 80))
      == List.filled_by(6, i => "map {60 + i} 1 63 1\n").join("") + "ok\n"
  })
}

test "a loud note doesn't move to the softest recording for the sake of a semitone" with scenarios {
  with_strengths(16, () => {
    _ = send("a", "start\n" + got(66, 8, 80))
    reply = send("a", got(61, 1, 80))
    expect not reply.contains("map 63 16 ") and not reply.contains("map 63 6 ")
    for note in ["63 1", "60 16", "63 5"] { expect reply.contains("map {note} 61 1\n") }
  })
}

test "a loud note moves to a further key for a nearer strength" with scenarios {
  with_strengths(16, () => {
    _ = send("a", "start\n" + got(61, 1, 80))
    reply = send("a", got(66, 8, 80))
    for note in ["63 16", "63 6"] { expect reply.contains("map {note} 66 8\n") }
    expect not reply.contains("map 63 5 ")
  })
}

test "the map is the same in either order of arrival, and for a client that resumes"
    with scenarios {
  with_strengths(16, () => {
    _ = send("a", "start\n" + got(66, 8, 80) + got(61, 1, 80))
    _ = send("b", "start\n" + got(61, 1, 80) + got(66, 8, 80))
    map = send("a", "start\n").trim_suffix("ok\n")
    expect map.count("map") == 7 * 16
    expect send("b", "start\n") == map + "ok\n"
    expect send("c", got(61, 1, 80) + got(66, 8, 80) + "start\n") == "ok\nok\n{map}playable\nok\n"
  })
}

test "a played note steers only its own musician's download" with scenarios {
  with_server(() => {
    for connection in ["a", "b"] { _ = send(connection, "start\nnext\nnext\n") }
    expect send("a", "play 65 3\n") == "ok\n"
    expect_piece("a", 65, 3, 0)
    expect_piece("b", 60, 2, 0)
  })
}

test "a damaged piece stays out of the map, and is sent again" with scenarios {
  with_server(() => {
    _ = send("a", "start\nnext\nnext\n" + got(63, 2, 40))
    expect send("a", "got 63 2 80 {"0".repeat(64)}\n") == "damaged 63 2 40\n"
    expect send("a", "got 63 2 120 {"0".repeat(64)}\n") == "damaged 63 2 40\n"
    expect_piece("a", 63, 2, 40)
  })
}

test "the pieces behind a damaged one are sent again, even if only its hash was damaged"
    with scenarios {
  with_server(() => {
    _ = send("a", "start\nnext\nnext\n")
    expect send("a", "got 63 2 40 {"0".repeat(64)}\n") == "damaged 63 2 0\n"
    expect_piece("a", 63, 2, 0)

    // This report was on its way when the client went back, and dropped the piece that it's of.
    expect send("a", got(63, 2, 80)) == "damaged 63 2 0\n"
    expect_piece("a", 63, 2, 40)
    expect send("a", got(63, 2, 40) + got(63, 2, 80)).ends_with("playable\nok\n")
  })
}

test "a client that hasn't reported its pieces is told to wait" with scenarios {
  with_server(() => {
    begin("a")
    _ = send("a", "next\n".repeat(18 * 4))
    expect send("a", "next\n") == "wait\n"
  })
}

test "a client resumes after a restart, and is sent no map that's worse than it had"
    with scenarios {
  with_server(() => {
    before = send("a", got(63, 2, 144) + got(60, 1, 80) + "start\n")
    expect before.starts_with("ok\nok\nmap 60 1 60 1\n") and before.count("map") == 18

    kill()
    start([])
    expect send("b", got(60, 1, 80) + got(63, 2, 144) + "start\n") == before
    expect send("b", got(60, 2, 40)) == "ok\n"
    expect_piece("b", 60, 2, 40)
  })
}

test "a recording that has changed or gone isn't sent until it's put back" with scenarios {
  with_server(() => {
    for connection in ["a", "b"] { begin(connection) }
    write_file("piano/63-2.wav", wav_file(60, 1))
    expect_piece("a", 63, 2, 0)  // The two files have the same header.
    expect_refusal("a", "next\n", "unreadable")

    remove_file("piano/63-2.wav")
    expect_refusal("b", "next\n", "unreadable")

    write_file("piano/63-2.wav", wav_file(63, 2))
    expect send("c", got(63, 2, 40) + "start\n") == "ok\nok\n"
    expect_piece("c", 63, 2, 40)
  })
}

test "a change to any piece of a recording is noticed" with scenarios {
  offset = each(0, 40, 80, 120)
  with_server(() => {
    var file = wav_file(63, 2)
    file[offset + 20] ^= 1
    write_file("piano/63-2.wav", file)

    reply = write_bytes("a", "start\n" + "next\n".repeat(18 * 4), 1s)
    expect reply.bytes().contains("error unreadable ")
    expect not reply.bytes().contains("piece 63 2 {offset} ")
  })
}

// A file with 44 bytes of header, and then ten seconds of sound at a byte for each millisecond.
fn long_file(key: Int) -> List<u8> {
  wav_of(format_chunk(1000) + chunk("data", "{key}".repeat(5000)))
}

// A beginning is one piece, which has 556 ms of a long file's sound.
const long_arguments: [Str] = [
  "--listen", "127.0.0.1:8090", "--piano", "piano", "--piece-bytes", "600",
]

// Runs `scenario` against a server that has a long file for each key from 60 up, at one strength.
fn with_long_files(highest: Int, scenario: fn()) { with_long_files_and([], highest, scenario) }

fn with_long_files_and(options: [Text], highest: Int, scenario: fn()) {
  scenarios.run(main, autostart: false, settings: long_arguments, () => {
    for key in 60..=highest { write_file("piano/{key}-1.wav", long_file(key)) }
    start(long_arguments.map(argument => copy argument) + options)
    scenario()
  })
}

fn verify_long(connection: Str, key: Int, size: Int) -> Text {
  reply = send(connection, report(key, 1, long_file(key)[..size]))
  expect reply.ends_with("ok\n")
  reply
}

fn expect_long_piece(connection: Str, key: Int, offset: Int) {
  expected = concat(["piece {key} 1 {offset} 600\n", long_file(key)[offset..offset + 600]])
  expect write_bytes(connection, "next\n", 1s).bytes() == expected
}

// Starts, and verifies the beginning of 63-1, which is the whole spread of the keys 60 to 66.
fn begin_long(connection: Str) {
  begin(connection)
  expect_long_piece(connection, 63, 0)
  _ = verify_long(connection, 63, 600)
}

fn expect_ok(connection: Str, lines: [Str]) {
  for line in lines { expect send(connection, "{line}\n") == "ok\n" }
}

test "a held note is sent sound for a second ahead, and no more" with scenarios {
  with_long_files(66, () => {
    begin_long("a")
    expect_ok("a", ["hold 0 63 1 63 1 0"])
    expect_long_piece("a", 63, 600)
    expect_long_piece("a", 61, 0)
    expect_ok("a", ["time 156"])
    expect_long_piece("a", 62, 0)
    expect_ok("a", ["time 157"])
    expect_long_piece("a", 63, 1200)
  })
}

test "the operator sets how far ahead that is" with scenarios {
  // Two pieces run out at 1156, and three at 1756.
  (ahead, pieces) = each(("1us", 1), ("1156ms", 2), ("1156001us", 3), ("2s", 4))
  with_long_files_and(["--ahead={ahead}"], 66, () => {
    begin_long("a")
    expect_ok("a", ["hold 0 63 1 63 1 0"])
    for piece in 1..pieces { expect_long_piece("a", 63, 600 * piece) }
    expect_long_piece("a", 61, 0)
  })
}

test "a voice is sent its stand-in's tail, even after the map has moved on" with scenarios {
  with_long_files(66, () => {
    begin_long("a")
    expect_ok("a", ["hold 0 66 1 63 1 0"])
    expect_long_piece("a", 63, 600)
    expect_long_piece("a", 63, 1200)
    expect_long_piece("a", 66, 0)
    for size in [1200, 1800] { _ = verify_long("a", 63, size) }
    expect verify_long("a", 66, 600).contains("map 66 1 66 1\n")
    expect_ok("a", ["time 500"])
    expect_long_piece("a", 63, 1800)
  })
}

test "the voice that runs out first goes first, and the lowest in a tie" with scenarios {
  (time, first, second) = each((0, 60, 63), (1, 63, 60))
  with_long_files(66, () => {
    begin_long("a")
    _ = verify_long("a", 60, 600)
    expect_ok("a", ["hold 5 63 1 63 1 0", "hold 2 60 1 60 1 {time}"])
    expect_long_piece("a", first, 600)
    expect_long_piece("a", second, 600)
  })
}

test "a held note's damaged piece is sent again at once" with scenarios {
  with_long_files(66, () => {
    begin_long("a")
    expect_ok("a", ["hold 0 63 1 63 1 0"])
    expect_long_piece("a", 63, 600)
    expect send("a", "got 63 1 1200 {"0".repeat(64)}\n") == "damaged 63 1 600\n"
    expect_long_piece("a", 63, 600)
  })
}

test "a client that resumes holds its voices again, and the spread still goes first"
    with scenarios {
  with_long_files(73, () => {
    for size in [600, 1200] { expect verify_long("a", 63, size) == "ok\n" }
    expect_ok("a", ["hold 0 63 1 63 1 5000", "time 5500", "time 0"])
    _ = send("a", "start\n")
    expect_long_piece("a", 70, 0)
    expect_long_piece("a", 63, 1200)
  })
}

test "a voice is cut once, when its verified sound has run out" with scenarios {
  with_long_files(66, () => {
    begin_long("a")
    expect_ok("a", ["hold 7 66 1 63 1 0", "hold 3 63 1 63 1 0", "hold 1 60 1 63 1 0"])
    expect_long_piece("a", 63, 600)  // This is sent, but never verified.
    expect_ok("a", ["time 467"])
    expect send("a", "time 557\n") == "cut 3\ncut 7\nok\n"
    expect_ok("a", ["time 661"])
    expect send("a", "time 662\n") == "cut 1\nok\n"
    expect_long_piece("a", 60, 0)
  })
}

test "a released voice isn't cut, and its note still counts as played" with scenarios {
  with_long_files(66, () => {
    begin_long("a")
    expect_ok("a", ["hold 0 66 1 63 1 0", "release 0", "release 0"])
    expect_long_piece("a", 66, 0)
    expect_ok("a", ["time 9000"])
  })
}

test "a voice isn't cut if all of its sound is verified" with scenarios {
  with_long_files(66, () => {
    begin_long("a")
    _ = verify_long("a", 63, 10_044)
    expect_ok("a", ["hold 0 63 1 63 1 0", "time 99999"])
  })
}

test "what's before and after a file's sound doesn't count, and each has its own rate"
    with scenarios {
  // These have 400 bytes ahead of 1,400 of sound, and then 608 of loop points.
  rest = chunk("LIST", "i".repeat(348))
    + chunk("data", "x".repeat(1400))
    + chunk("smpl", "0".repeat(600))
  slow = wav_of(format_chunk(100) + rest)
  fast = wav_of(format_chunk(400) + rest)
  files: List<(Str, [u8])> = [("piano/60-1.wav", slow), ("piano/61-1.wav", fast)]
  scenarios.run(main, settings: long_arguments, files: files, () => {
    expect send("a", report(60, 1, slow[..600]) + report(61, 1, fast[..600])) == "ok\nok\n"
    expect_ok("a", ["hold 0 60 1 60 1 0", "hold 1 61 1 61 1 0", "time 500"])
    expect send("a", "time 501\n") == "cut 1\nok\n"
    expect_ok("a", ["time 2000"])
    expect send("a", "time 2001\n") == "cut 0\nok\n"

    expect send("a", report(60, 1, slow[..1800])) == "ok\n"
    expect_ok("a", ["hold 0 60 1 60 1 0", "time 4294967295"])
  })
}

// A file with 288,000 bytes of sound, at 48,000 frames a second.
fn studio_file(tag: u16, frame_size: u16, bytes_per_second: u32) -> List<u8> {
  format = format_of(tag, 48_000, frame_size, bytes_per_second)
  wav_of(chunk("fmt ", format) + chunk("data", "x".repeat(288_000)))
}

test "PCM is timed by its frames, whatever bytes per second its header gives" with scenarios {
  file = studio_file(1, 6, each(48_000, 0, 576_000))
  scenarios.run(main, settings: long_arguments, files: [("piano/60-1.wav", file)], () => {
    expect send("a", "hello\n") == "piano 60 60 1 600\nrecording 60 1 288044 144600\nok\n"
    expect send("a", report(60, 1, file[..144_600])) == "ok\n"
    expect_ok("a", ["hold 0 60 1 60 1 0", "time 501"])
    expect send("a", "time 502\n") == "cut 0\nok\n"
  })
}

test "another format, or one with empty frames, is timed by its bytes per second" with scenarios {
  file = each(studio_file(2, 6, 48_000), studio_file(1, 0, 48_000))
  scenarios.run(main, settings: long_arguments, files: [("piano/60-1.wav", file)], () => {
    expect send("a", "hello\n") == "piano 60 60 1 600\nrecording 60 1 288044 24600\nok\n"
  })
}

test "a hold replaces what the voice held, and moves the time on without cutting" with scenarios {
  with_long_files(66, () => {
    begin_long("a")
    expect_ok("a", ["hold 0 63 1 63 1 0", "hold 1 63 1 63 1 0", "hold 0 63 1 63 1 600"])
    expect send("a", "time 0\n") == "cut 1\nok\n"
  })
}

test "a hold needs a note, and a verified beginning within reach" with scenarios {
  with_long_files(66, () => {
    for connection in ["a", "b", "c", "d", "e", "f", "g"] { begin_long(connection) }
    expect_refusal("a", "hold 0 60 1 60 1 0\n", "no_such_stand_in")
    _ = verify_long("b", 60, 600)
    expect_refusal("b", "hold 0 64 1 60 1 0\n", "no_such_stand_in")
    expect_refusal("c", "hold 0 67 1 63 1 0\n", "no_such_note")
    expect_refusal("d", "hold 0 66 1 67 1 0\n", "no_such_note")
    expect_refusal("e", "release 256\n", "bad_command")
    expect_refusal("f", "time 4294967296\n", "bad_command")

    // The map has moved 60-1 to its own recording, but the client's may be behind.
    _ = verify_long("g", 60, 600)
    expect_ok("g", ["hold 0 60 1 63 1 0"])
  })
}

test "voices and the time belong to their connection, and end with it" with scenarios {
  with_long_files(66, () => {
    for connection in ["a", "b"] { begin_long(connection) }
    expect_ok("a", ["hold 0 63 1 63 1 0", "hold 1 63 1 63 1 9000"])
    expect_ok("b", ["hold 2 63 1 63 1 0", "release 0", "time 556"])
    expect send("a", "time 0\n") == "cut 0\nok\n"
    expect_refusal("a", "sing\n", "bad_command")

    _ = verify_long("a", 63, 600)
    expect_ok("a", ["hold 0 63 1 63 1 0", "time 556"])
    expect send("a", "time 99999\n") == "cut 0\nok\n"
  })
}

// A file of two pieces. The first is its beginning, which has 556 ms of sound.
fn short_file(key: Int) -> List<u8> {
  wav_of(format_chunk(1000) + chunk("data", "{key}".repeat(578)))
}

// Runs `scenario` against a server that has a short file for each key from 60 up, at one strength.
fn with_short_files(highest: Int, scenario: fn()) {
  scenarios.run(main, autostart: false, settings: long_arguments, () => {
    for key in 60..=highest { write_file("piano/{key}-1.wav", short_file(key)) }
    start([])
    scenario()
  })
}

fn report_short(connection: Str, key: Int, size: Int) -> Text {
  send(connection, report(key, 1, short_file(key)[..size]))
}

// Asks for one piece for each name. 65a is the first piece of 65-1, and 65b is the second.
fn expect_pieces(connection: Str, names: Str) {
  for name in names.words() {
    key = name[..2].to_int() else panic("a name begins with its key")
    offset = if name.ends_with("a") { 0 } else { 600 }
    expected = concat(["piece {key} 1 {offset} 600\n", short_file(key)[offset..offset + 600]])
    expect write_bytes(connection, "next\n", 1s).bytes() == expected
  }
}

// Starts, and verifies the beginning of 63-1.
fn begin_short(connection: Str) {
  begin(connection)
  expect_pieces(connection, "63a")
  expect report_short(connection, 63, 600).ends_with("playable\nok\n")
}

test "the recordings outside a range wait for every piece inside it" with scenarios {
  with_short_files(66, () => {
    begin_short("a")
    expect_ok("a", ["keys 65 66"])
    expect_pieces("a", "65a 66a 65b 66b 60a")
  })
}

test "played notes steer the order inside a range, and the order outside it" with scenarios {
  with_short_files(66, () => {
    begin_short("a")
    expect_ok("a", ["keys 65 66", "play 66 1", "play 61 1"])
    expect_pieces("a", "66a 65a 66b 65b 61a")

    // This note is outside, and its neighbor 64 is inside.
    begin_short("b")
    expect_ok("b", ["keys 62 64", "play 66 1"])
    expect_pieces("b", "64a 62a 64b 62b 63b 66a")
  })
}

test "a later range replaces the earlier" with scenarios {
  with_short_files(66, () => {
    begin_short("a")
    expect_ok("a", ["keys 66 66"])
    expect_pieces("a", "66a")
    expect_ok("a", ["keys 64 64"])
    expect_pieces("a", "64a 64b 60a")
  })
}

test "a damaged piece inside the range is sent again before any more outside it" with scenarios {
  with_short_files(66, () => {
    begin_short("a")
    expect_ok("a", ["keys 66 66"])
    expect_pieces("a", "66a 66b 60a")
    expect report_short("a", 66, 600) == "map 65 1 66 1\nmap 66 1 66 1\nok\n"
    expect send("a", "got 66 1 1200 {"0".repeat(64)}\n") == "damaged 66 1 600\n"
    expect_pieces("a", "66b 61a")
  })
}

test "a range may reach past the piano's keys, or miss them all" with scenarios {
  with_short_files(66, () => {
    for connection in ["a", "b", "c", "d"] { begin_short(connection) }
    expect_ok("a", ["keys 66 127"])
    expect_ok("b", ["keys 0 59"])
    expect_ok("c", ["keys 0 127"])
    expect_pieces("a", "66a")
    for connection in ["b", "c", "d"] { expect_pieces(connection, "60a") }
  })
}

test "a range may come before start, and complete still means the whole piano" with scenarios {
  with_short_files(66, () => {
    expect_ok("a", ["keys 63 64", "start"])
    expect_pieces("a", "63a 64a 63b 64b 60a 61a 62a 65a 66a 60b 61b 62b 65b 66b")
    for key in [63, 64] { expect report_short("a", key, 1200).ends_with("ok\n") }
    expect send("a", "next\n") == "wait\n"
    for key in [60, 61, 62, 65, 66] { expect report_short("a", key, 1200).ends_with("ok\n") }
    expect send("a", "next\n") == "complete\n"
  })
}

test "a bad range closes the connection, and the range that it had ends with it" with scenarios {
  line = each("keys 66 65\n", "keys 60 128\n", "keys 60\n")
  with_short_files(66, () => {
    begin_short("a")
    expect_ok("a", ["keys 66 66"])
    expect_refusal("a", line, "bad_command")
    begin_short("a")
    expect_pieces("a", "60a")
  })
}

test "the spread's beginnings don't wait for a range, but those inside it go first" with scenarios {
  // The spread is 63, 70 and 77. Only 70 covers the range's lowest key.
  with_short_files(80, () => {
    expect_ok("a", ["keys 73 77", "play 73 1", "start"])
    expect_pieces("a", "77a 70a 63a")
    for key in [77, 70] { _ = report_short("a", key, 600) }
    expect report_short("a", 63, 600).ends_with("playable\nok\n")
    expect_pieces("a", "73a 74a 75a 73b 76a 74b 75b 76b 77b 71a")
  })
}

test "a short voice doesn't wait for a range that its recording is outside" with scenarios {
  key = each(65, 63)
  with_short_files(66, () => {
    begin_short("a")
    expect_ok("a", ["keys 65 66", "hold 0 {key} 1 63 1 0"])
    expect_pieces("a", "63b 65a 66a 65b 66b")
  })
}

test "a range breaks a tie between short voices, but the one that runs out first still goes first"
    with scenarios {
  // Both notes are inside the range, but the lower voice's recording is outside it.
  (time, pieces) = each((0, "65b 63b"), (1, "63b 65b"))
  with_short_files(66, () => {
    begin_short("a")
    _ = report_short("a", 65, 600)
    expect_ok("a", ["keys 64 66", "hold 2 64 1 63 1 0", "hold 5 66 1 65 1 {time}"])
    expect_pieces("a", pieces)
  })
}

test "a voice that has just enough sound isn't short, inside a range or outside it" with scenarios {
  keys = each("keys 60 63", "keys 60 62")
  with_long_files(66, () => {
    begin_long("a")
    _ = verify_long("a", 63, 1200)
    expect_ok("a", [keys, "hold 0 63 1 63 1 0", "time 156"])
    expect_long_piece("a", 61, 0)
    expect_ok("a", ["time 157"])
    expect_long_piece("a", 63, 1200)
  })
}

// Waits for the replies to all of the lines, which a simulation may delay. The catalog marks their
// end.
fn exchange(connection: Str, lines: Str, catalog: Str) -> List<u8> {
  reply =
    write_bytes_until(connection, lines + "hello\n", 1m, reply => reply.bytes().ends_with(catalog))
  bytes = reply.bytes()
  expect bytes.ends_with(catalog)
  bytes[..bytes.size - catalog.size]
}

// The piano's 72 pieces take four rounds. That leaves one for damage, and one to hear `complete`.
fn download(connection: Str, edit player: Player, catalog: Str) {
  player.receive(exchange(connection, "start\n", catalog))
  for round in 0..6 {
    lines = player.take_reports() + "play {60 + round} 1\n" + "next\n".repeat(20)
    player.receive(exchange(connection, lines, catalog))
  }
}

test "clients that download at once each get the whole piano" with scenarios {
  with_server(() => {
    catalog = send("a", "hello\n")
    players = simulate(only: [], () => tasks.map_index(3, i => {
      var player = Player { notes: 18, strengths: 3, max_shift: 3, damages_next_piece: i == 1 }
      download("client-{i}", edit player, catalog)
      player
    }))

    for player in players { player.expect_whole_piano() }
  })
}

test "clients that hold notes at once are each told of their own cuts" with scenarios {
  with_long_files(66, () => {
    catalog = send("a", "hello\n")
    replies = simulate(only: [], () => tasks.map_index(3, i => {
      time = 1000 * i
      [
        report(63, 1, long_file(63)[..600])
          + "hold {i} 63 1 63 1 {time}\nhold 9 63 1 63 1 {time}\n",
        if i == 1 { "release 9\n" } else { "time {time + 556}\n" },
        "time {time + 557}\n",
      ]
        .map(lines => exchange("client-{i}", lines, catalog).utf8_lossy())
        .join("")
    }))

    expect replies == ["cut 0\ncut 9\n", "cut 1\n", "cut 2\ncut 9\n"].map(
      cuts => "ok\n".repeat(4) + cuts + "ok\n"
    )
  })
}

test "clients that give ranges at once are each sent their own keys first" with scenarios {
  with_short_files(66, () => {
    catalog = send("a", "hello\n")
    replies = simulate(only: [], () => tasks.map_index(3, i => {
      _ = exchange("client-{i}", "keys {64 + i} {64 + i}\nstart\nnext\n", catalog)
      exchange("client-{i}", "next\n", catalog)
    }))

    for i, reply in replies {
      expect reply == concat(["piece {64 + i} 1 0 600\n", short_file(64 + i)[..600]])
    }
  })
}

test "a bad line closes the connection" with scenarios {
  with_server(() => {
    expect_refusal("a", "sing\nhello\n", "bad_command")
    expect_refusal("b", "x".repeat(300), "too_long")
    expect_refusal("c", "got 60 1 40 abcd\n", "bad_command")
    expect_refusal("d", got(59, 1, 40), "no_such_note")
    expect_refusal("e", got(60, 4, 40), "no_such_note")
    expect_refusal("f", got(60, 1, 41), "no_such_piece")
    expect_refusal("g", got(60, 1, 0), "no_such_piece")
    expect_refusal("h", "play 66 1\n", "no_such_note")
    expect_refusal("i", "next\n", "not_started")
    expect_refusal("j", "play 60 99999999999999999999\n", "bad_command")
  })
}

test "a line may have 256 bytes, and no more" with scenarios {
  with_server(() => {
    expect send("a", "start".pad_end(256) + "\n") == "ok\n"
    expect_refusal("a", "start".pad_end(257) + "\n", "too_long")
  })
}

test "a client that's silent for a minute is disconnected, and forgotten" with scenarios {
  with_server(() => {
    _ = send("a", got(63, 2, 80) + "start\nplay 65 3\n")
    expect not write_bytes("a", "", 58s).is_closed()
    goodbye = write_bytes("a", "", 4s)
    expect goodbye.is_closed() and goodbye.bytes().is_empty()

    begin("a")
    _ = send("a", "next\nnext\n")
    expect_piece("a", 60, 2, 0)
  })
}

test "a second server on the same port gives up" with scenarios {
  with_server(() => {
    expect scenarios.run_command(arguments.join(" ")).exit_code == 1
  })
}

test "a shutdown doesn't wait for an idle client" with scenarios {
  with_server(() => {
    expect send("a", "hello\n").ends_with("ok\n")
    since = checkpoint()
    send_sigterm()
    expect since.exit_codes() == [0]
    expect checkpoint().at - since.at < 1000
  })
}
