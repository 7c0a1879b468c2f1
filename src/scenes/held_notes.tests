// Feeding and cutting voices.
import tasks
import server/scenarios
import ../main {
  exchange, expect_ok, expect_refusal, first_map, long_sound, piano_of, send, short_sound,
  timed_piano, wrong_hash,
}
import ../samples { chunk, format_chunk, wav_of }

test "a held note is sent sound for a second ahead, and no more" with scenarios {
  timed_piano(long_sound).serve(piano => {
    piano.begin("a")
    expect_ok("a", ["hold 0 63 1 63 1 0"])
    piano.expect_pieces("a", "63-1@600 61-1@0")
    expect_ok("a", ["time 156"])
    piano.expect_pieces("a", "62-1@0")
    expect_ok("a", ["time 157"])
    piano.expect_pieces("a", "63-1@1200")
  })
}

test "the operator sets how far ahead that is" with scenarios {
  // Two pieces run out at 1156, and three at 1756.
  (ahead, pieces) = each(("1us", 1), ("1156ms", 2), ("1156001us", 3), ("2s", 4))
  timed_piano(long_sound).with_option("--ahead={ahead}").serve(piano => {
    piano.begin("a")
    expect_ok("a", ["hold 0 63 1 63 1 0"])
    for piece in 1..pieces { piano.expect_pieces("a", "63-1@{600 * piece}") }
    piano.expect_pieces("a", "61-1@0")
  })
}

test "a voice is sent its stand-in's tail, even after the map has moved on" with scenarios {
  timed_piano(long_sound).serve(piano => {
    piano.begin("a")
    expect_ok("a", ["hold 0 66 1 63 1 0"])
    piano.expect_pieces("a", "63-1@600 63-1@1200 66-1@0")
    for size in [1200, 1800] { expect send("a", piano.got(63, 1, size)).ends_with("ok\n") }
    reply = send("a", piano.got(66, 1, 600))
    expect reply.contains("map 66 1 66 1\n") and reply.ends_with("ok\n")
    expect_ok("a", ["time 500"])
    piano.expect_pieces("a", "63-1@1800")
  })
}

test "the voice that runs out first goes first, and the lowest in a tie" with scenarios {
  (time, first, second) = each((0, 60, 63), (1, 63, 60))
  timed_piano(long_sound).serve(piano => {
    piano.begin("a")
    expect send("a", piano.got(60, 1, 600)).ends_with("ok\n")
    expect_ok("a", ["hold 5 63 1 63 1 0", "hold 2 60 1 60 1 {time}"])
    piano.expect_pieces("a", "{first}-1@600 {second}-1@600")
  })
}

test "a held note's damaged piece is sent again at once" with scenarios {
  timed_piano(long_sound).serve(piano => {
    piano.begin("a")
    expect_ok("a", ["hold 0 63 1 63 1 0"])
    piano.expect_pieces("a", "63-1@600")
    expect send("a", "got 63 1 1200 {wrong_hash}\n") == "damaged 63 1 600\n"
    piano.expect_pieces("a", "63-1@600")
  })
}

test "a client that resumes holds its voices again, and the spread still goes first"
    with scenarios {
  timed_piano(long_sound, highest: 73).serve(piano => {
    for size in [600, 1200] { expect send("a", piano.got(63, 1, size)) == "ok\n" }
    expect_ok("a", ["hold 0 63 1 63 1 5000", "time 5500", "time 0"])
    _ = send("a", "start\n")
    piano.expect_pieces("a", "70-1@0 63-1@1200")
  })
}

test "a voice is cut once, when its verified sound has run out" with scenarios {
  timed_piano(long_sound).serve(piano => {
    piano.begin("a")
    expect_ok("a", ["hold 7 66 1 63 1 0", "hold 3 63 1 63 1 0", "hold 1 60 1 63 1 0"])
    piano.expect_pieces("a", "63-1@600")  // This is sent, but never verified.
    expect_ok("a", ["time 467"])
    expect send("a", "time 557\n") == "cut 3\ncut 7\nok\n"
    expect_ok("a", ["time 661"])
    expect send("a", "time 662\n") == "cut 1\nok\n"
    piano.expect_pieces("a", "60-1@0")
  })
}

test "a released voice isn't cut, and its note still counts as played" with scenarios {
  timed_piano(long_sound).serve(piano => {
    piano.begin("a")
    expect_ok("a", ["hold 0 66 1 63 1 0", "release 0", "release 0"])
    piano.expect_pieces("a", "66-1@0")
    expect_ok("a", ["time 9000"])
  })
}

test "a voice isn't cut if all of its sound is verified" with scenarios {
  timed_piano(long_sound).serve(piano => {
    piano.begin("a")
    expect send("a", piano.got(63, 1, 10_044)).ends_with("ok\n")
    expect_ok("a", ["hold 0 63 1 63 1 0", "time 99999"])
  })
}

test "a voice is fed the rest of its file, even when all of its sound is sent" with scenarios {
  tags = chunk("LIST", "i".repeat(1192))
  file = wav_of(format_chunk(1000) + chunk("data", "x".repeat(556)) + tags)
  piano_of(List.filled(7, file)).serve(piano => {
    piano.begin("a")
    expect_ok("a", ["hold 0 63 1 63 1 0"])
    piano.expect_pieces("a", "63-1@600 63-1@1200 61-1@0")
    expect_ok("a", ["time 9000"])
  })
}

test "a voice that ran out is kept if enough is verified before the next time" with scenarios {
  timed_piano(short_sound).serve(piano => {
    piano.begin("a")
    expect_ok("a", ["hold 0 63 1 63 1 0", "hold 1 63 1 63 1 700"])
    expect send("a", piano.got(63, 1, 1200)) == "ok\n"
    expect_ok("a", ["time 700"])
  })
}

test "a voice that's cut leaves the map as it was" with scenarios {
  timed_piano(short_sound).serve(piano => {
    piano.begin("a")
    expect_ok("a", ["hold 0 63 1 63 1 0", "hold 1 63 1 63 1 700"])
    expect send("a", "time 700\n") == "cut 0\nok\n"
    expect send("a", "start\n") == first_map + "ok\n"
  })
}

test "a hold replaces what the voice held, and moves the time on without cutting" with scenarios {
  timed_piano(long_sound).serve(piano => {
    piano.begin("a")
    expect_ok("a", ["hold 0 63 1 63 1 0", "hold 1 63 1 63 1 0", "hold 0 63 1 63 1 600"])
    expect send("a", "time 0\n") == "cut 1\nok\n"
  })
}

test "a hold needs a note, and a verified beginning within reach" with scenarios {
  timed_piano(long_sound).serve(piano => {
    for connection in ["a", "b", "c", "d", "e", "f", "g"] { piano.begin(connection) }
    expect_refusal("a", "hold 0 60 1 60 1 0\n", "no_such_stand_in")
    expect send("b", piano.got(60, 1, 600)).ends_with("ok\n")
    expect_refusal("b", "hold 0 64 1 60 1 0\n", "no_such_stand_in")
    expect_refusal("c", "hold 0 67 1 63 1 0\n", "no_such_note")
    expect_refusal("d", "hold 0 66 1 67 1 0\n", "no_such_note")
    expect_refusal("e", "release 256\n", "bad_command")
    expect_refusal("f", "time 4294967296\n", "bad_command")

    // The map has moved 60-1 to its own recording, but the client's may be behind.
    expect send("g", piano.got(60, 1, 600)).ends_with("ok\n")
    expect_ok("g", ["hold 0 60 1 63 1 0"])
  })
}

test "voices and the time belong to their connection, and end with it" with scenarios {
  timed_piano(long_sound).serve(piano => {
    for connection in ["a", "b"] { piano.begin(connection) }
    expect_ok("a", ["hold 0 63 1 63 1 0", "hold 1 63 1 63 1 9000"])
    expect_ok("b", ["hold 2 63 1 63 1 0", "release 0", "time 556"])
    expect send("a", "time 0\n") == "cut 0\nok\n"
    expect_refusal("a", "sing\n", "bad_command")

    expect send("a", piano.got(63, 1, 600)).ends_with("ok\n")
    expect_ok("a", ["hold 0 63 1 63 1 0", "time 556"])
    expect send("a", "time 99999\n") == "cut 0\nok\n"
  })
}

test "clients that hold notes at once are each told of their own cuts" with scenarios {
  timed_piano(long_sound).serve(piano => {
    catalog = send("a", "hello\n")
    replies = simulate(only: [], () => tasks.map_index(3, i => {
      time = 1000 * i
      [
        piano.got(63, 1, 600) + "hold {i} 63 1 63 1 {time}\nhold 9 63 1 63 1 {time}\n",
        if i == 1 { "release 9\n" } else { "time {time + 556}\n" },
        "time {time + 557}\n",
      ]
        .map(lines => exchange("client-{i}", lines, catalog).utf8_lossy())
        .join("")
    }))

    expect replies == ["cut 0\ncut 9\n", "cut 1\n", "cut 2\ncut 9\n"].map(
      cuts => "ok\n".repeat(4) + cuts + "ok\n"
    )
  })
}
