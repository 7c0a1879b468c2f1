// How a keyboard's range changes the order.
import tasks
import server/scenarios
import ../main {
  exchange, expect_ok, expect_refusal, long_sound, send, short_sound, timed_piano, wrong_hash,
}

test "the recordings outside a range wait for every piece inside it" with scenarios {
  timed_piano(short_sound).serve(piano => {
    piano.begin("a")
    expect_ok("a", ["keys 65 66"])
    piano.expect_pieces("a", "65-1@0 66-1@0 65-1@600 66-1@600 60-1@0")
  })
}

test "played notes steer the order inside a range, and the order outside it" with scenarios {
  timed_piano(short_sound).serve(piano => {
    piano.begin("a")
    expect_ok("a", ["keys 65 66", "play 66 1", "play 61 1"])
    piano.expect_pieces("a", "66-1@0 65-1@0 66-1@600 65-1@600 61-1@0")

    // This note is outside, and its neighbor 64 is inside.
    piano.begin("b")
    expect_ok("b", ["keys 62 64", "play 66 1"])
    piano.expect_pieces("b", "64-1@0 62-1@0 64-1@600 62-1@600 63-1@600 66-1@0")
  })
}

test "a later range replaces the earlier" with scenarios {
  timed_piano(short_sound).serve(piano => {
    piano.begin("a")
    expect_ok("a", ["keys 66 66"])
    piano.expect_pieces("a", "66-1@0")
    expect_ok("a", ["keys 64 64"])
    piano.expect_pieces("a", "64-1@0 64-1@600 60-1@0")
  })
}

test "a damaged piece inside the range is sent again before any more outside it" with scenarios {
  timed_piano(short_sound).serve(piano => {
    piano.begin("a")
    expect_ok("a", ["keys 66 66"])
    piano.expect_pieces("a", "66-1@0 66-1@600 60-1@0")
    expect send("a", piano.got(66, 1, 600)) == "map 65 1 66 1\nmap 66 1 66 1\nok\n"
    expect send("a", "got 66 1 1200 {wrong_hash}\n") == "damaged 66 1 600\n"
    piano.expect_pieces("a", "66-1@600 61-1@0")
  })
}

test "a range may reach past the piano's keys, or miss them all" with scenarios {
  timed_piano(short_sound).serve(piano => {
    for connection in ["a", "b", "c", "d"] { piano.begin(connection) }
    expect_ok("a", ["keys 66 127"])
    expect_ok("b", ["keys 0 59"])
    expect_ok("c", ["keys 0 127"])
    piano.expect_pieces("a", "66-1@0")
    for connection in ["b", "c", "d"] { piano.expect_pieces(connection, "60-1@0") }
  })
}

test "a range may come before start, and complete still means the whole piano" with scenarios {
  timed_piano(short_sound).serve(piano => {
    expect_ok("a", ["keys 63 64", "start"])
    piano.expect_pieces("a", "63-1@0 64-1@0 63-1@600 64-1@600")
    piano.expect_pieces("a", "60-1@0 61-1@0 62-1@0 65-1@0 66-1@0")
    piano.expect_pieces("a", "60-1@600 61-1@600 62-1@600 65-1@600 66-1@600")
    for key in [63, 64] { expect send("a", piano.got(key, 1, 1200)).ends_with("ok\n") }
    expect send("a", "next\n") == "wait\n"
    for key in [60, 61, 62, 65, 66] { expect send("a", piano.got(key, 1, 1200)).ends_with("ok\n") }
    expect send("a", "next\n") == "complete\n"
  })
}

test "a bad range closes the connection, and the range that it had ends with it" with scenarios {
  line = each("keys 66 65\n", "keys 60 128\n", "keys 60\n")
  timed_piano(short_sound).serve(piano => {
    piano.begin("a")
    expect_ok("a", ["keys 66 66"])
    expect_refusal("a", line, "bad_command")
    piano.begin("a")
    piano.expect_pieces("a", "60-1@0")
  })
}

test "the spread's beginnings don't wait for a range, but those inside it go first" with scenarios {
  // The spread is 63, 70 and 77. Only 70 covers the range's lowest key.
  timed_piano(short_sound, highest: 80).serve(piano => {
    expect_ok("a", ["keys 73 77", "play 73 1", "start"])
    piano.expect_pieces("a", "77-1@0 70-1@0 63-1@0")
    for key in [77, 70] { _ = send("a", piano.got(key, 1, 600)) }
    expect send("a", piano.got(63, 1, 600)).ends_with("playable\nok\n")
    piano.expect_pieces("a", "73-1@0 74-1@0 75-1@0 73-1@600 76-1@0")
    piano.expect_pieces("a", "74-1@600 75-1@600 76-1@600 77-1@600 71-1@0")
  })
}

test "a short voice doesn't wait for a range that its recording is outside" with scenarios {
  key = each(65, 63)
  timed_piano(short_sound).serve(piano => {
    piano.begin("a")
    expect_ok("a", ["keys 65 66", "hold 0 {key} 1 63 1 0"])
    piano.expect_pieces("a", "63-1@600 65-1@0 66-1@0 65-1@600 66-1@600")
  })
}

test "a range breaks a tie between short voices, but the one that runs out first still goes first"
    with scenarios {
  // Both notes are inside the range, but the lower voice's recording is outside it.
  (time, pieces) = each((0, "65-1@600 63-1@600"), (1, "63-1@600 65-1@600"))
  timed_piano(short_sound).serve(piano => {
    piano.begin("a")
    _ = send("a", piano.got(65, 1, 600))
    expect_ok("a", ["keys 64 66", "hold 2 64 1 63 1 0", "hold 5 66 1 65 1 {time}"])
    piano.expect_pieces("a", pieces)
  })
}

test "a voice that has just enough sound isn't short, inside a range or outside it" with scenarios {
  keys = each("keys 60 63", "keys 60 62")
  timed_piano(long_sound).serve(piano => {
    piano.begin("a")
    expect send("a", piano.got(63, 1, 1200)).ends_with("ok\n")
    expect_ok("a", [keys, "hold 0 63 1 63 1 0", "time 156"])
    piano.expect_pieces("a", "61-1@0")
    expect_ok("a", ["time 157"])
    piano.expect_pieces("a", "63-1@1200")
  })
}

test "clients that give ranges at once are each sent their own keys first" with scenarios {
  timed_piano(short_sound).serve(piano => {
    catalog = send("a", "hello\n")
    replies = simulate(only: [], () => tasks.map_index(3, i => {
      _ = exchange("client-{i}", "keys {64 + i} {64 + i}\nstart\nnext\n", catalog)
      exchange("client-{i}", "next\n", catalog)
    }))

    for i, reply in replies {
      expect reply == concat(["piece {64 + i} 1 0 600\n", piano.files[(64 + i, 1)][..600]])
    }
  })
}
