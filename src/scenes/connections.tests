// What ends a connection.
import server/scenarios { checkpoint, send_sigterm, write_bytes }
import ../main {
  expect_ok, expect_refusal, first_map, send, short_sound, timed_piano, tiny_piano, wrong_hash,
}

test "a bad line closes the connection" with scenarios {
  tiny_piano().serve(piano => {
    expect_refusal("a", "sing\nhello\n", "bad_command")
    expect_refusal("b", "x".repeat(300), "too_long")
    expect_refusal("c", "got 60 1 40 abcd\n", "bad_command")
    expect_refusal("d", "got 59 1 40 {wrong_hash}\n", "no_such_note")
    expect_refusal("e", "got 60 4 40 {wrong_hash}\n", "no_such_note")
    expect_refusal("f", piano.got(60, 1, 41), "no_such_piece")
    expect_refusal("g", piano.got(60, 1, 0), "no_such_piece")
    expect_refusal("h", "play 66 1\n", "no_such_note")
    expect_refusal("i", "next\n", "not_started")
    expect_refusal("j", "play 60 99999999999999999999\n", "bad_command")
  })
}

test "spaces, leading zeros and a hash's case don't matter, but a command's does" with scenarios {
  timed_piano(short_sound).serve(piano => {
    hash = piano.got(63, 1, 600).trim_prefix("got 63 1 600 ").trim().upper_ascii()
    expect send("a", "got  063 1 0600 {hash}\r\n") == "ok\n"
    expect send("a", "start\n") == first_map + "playable\nok\n"
    expect_refusal("a", "NEXT\n", "bad_command")
  })
}

test "a line may have 256 bytes, and no more" with scenarios {
  tiny_piano().serve(_ => {
    expect send("a", "start".pad_end(256) + "\n") == "ok\n"
    expect_refusal("a", "start".pad_end(257) + "\n", "too_long")
  })
}

test "a client that's silent for a minute is disconnected, and forgotten" with scenarios {
  tiny_piano().serve(piano => {
    _ = send("a", piano.got(63, 2, 80) + "start\nplay 65 3\n")
    expect not write_bytes("a", "", 58s).is_closed()
    goodbye = write_bytes("a", "", 4s)
    expect goodbye.is_closed() and goodbye.bytes().is_empty()

    expect_ok("a", ["start"])
    _ = send("a", "next\nnext\n")
    piano.expect_pieces("a", "60-2@0")
  })
}

test "a shutdown doesn't wait for an idle client" with scenarios {
  tiny_piano().serve(_ => {
    expect send("a", "hello\n").ends_with("ok\n")
    since = checkpoint()
    send_sigterm()
    expect since.exit_codes() == [0]
    expect checkpoint().at - since.at < 1000
  })
}
