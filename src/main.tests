// These tests run the real main on a simulated network, disk and clock.
import server/scenarios { checkpoint, remove_file, send_sigterm, start, write_bytes, write_file }
import ./samples { wav_file }

// Each recording has four pieces, and the first two are its beginning.
const arguments: [Str] = [
  "--listen", "127.0.0.1:8090", "--piano", "piano", "--piece-bytes", "40", "--beginning", "200ms",
]

// Runs `scenario` on a disk that has a piano with the keys 60 to 65, at three strengths.
fn with_piano(scenario: fn()) {
  scenarios.run(main, autostart: false, settings: arguments, () => {
    for key in 60..=65 {
      for strength in 1..=3 {
        write_file("piano/{key}-{strength}.wav", wav_file(key, strength))
      }
    }

    scenario()
  })
}

fn with_server(scenario: fn()) {
  with_piano(() => {
    start([])
    scenario()
  })
}

// Sends text on the named connection, which stays open, and returns what arrives within a second.
fn send(connection: Str, text: Str) -> Text {
  write_bytes(connection, text, 1s).bytes().utf8_lossy()
}

fn expect_refusal(connection: Str, text: Str, code: Str) {
  reply = write_bytes(connection, text, 1s)
  expect reply.bytes().utf8_lossy().lines() is [line] and line.starts_with("error {code} ")
  expect reply.is_closed()
}

fn expect_no_start(message: Str) {
  ended = scenarios.run_command(arguments.join(" "))
  expect ended.exit_code == 1
  expect ended.stderr.contains(message)
}

test "hello describes the piano, whatever else is in its folder" with scenarios {
  with_piano(() => {
    write_file("piano/LICENSE.txt", "")
    write_file("piano/._60-1.wav", "")
    start([])
    lines = send("a", "hello\n").lines()
    expect lines.size == 20
    expect lines[..2] == ["piano 60 65 3 40", "recording 60 1 144 80"]
    expect lines[18..] == ["recording 65 3 144 80", "ok"]
  })
}

test "a piano with a gap is refused" with scenarios {
  with_piano(() => {
    remove_file("piano/62-3.wav")
    expect_no_start("62-3.wav")
  })
}

test "a piano with a misnamed recording is refused" with scenarios {
  with_piano(() => {
    write_file("piano/C4.wav", "")
    expect_no_start("isn't named KEY-STRENGTH.wav")
  })
}

test "a piano with a broken recording is refused" with scenarios {
  with_piano(() => {
    write_file("piano/61-1.wav", wav_file(61, 1)[..100])
    expect_no_start("is cut short")
  })
}

test "a bad line closes the connection" with scenarios {
  with_server(() => {
    expect_refusal("a", "sing\nhello\n", "bad_command")
    expect_refusal("b", "x".repeat(300), "too_long")
  })
}

test "a shutdown doesn't wait for an idle client" with scenarios {
  with_server(() => {
    expect send("a", "hello\n").ends_with("ok\n")
    since = checkpoint()
    send_sigterm()
    expect since.exit_codes() == [0]
    expect checkpoint().at - since.at < 1000
  })
}
