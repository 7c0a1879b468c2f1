// Sending pieces, checking them and resuming.
import tasks
import server/scenarios { kill, remove_file, write_bytes, write_file }
import ../main {
  exchange, expect_ok, expect_refusal, first_map, send, short_sound, timed_piano, tiny_piano,
  wrong_hash,
}
import ../player { Player }
import ../samples { wav_file }

// The piano's 72 pieces take four rounds. That leaves one for damage, and one to hear `complete`.
fn download(connection: Str, edit player: Player, catalog: Str) {
  player.receive(exchange(connection, "start\n", catalog))
  for round in 0..6 {
    lines = player.take_reports() + "play {60 + round} 1\n" + "next\n".repeat(20)
    player.receive(exchange(connection, lines, catalog))
  }
}

test "a played note steers only its own musician's download" with scenarios {
  tiny_piano().serve(piano => {
    for connection in ["a", "b"] { _ = send(connection, "start\nnext\nnext\n") }
    expect send("a", "play 65 3\n") == "ok\n"
    piano.expect_pieces("a", "65-3@0")
    piano.expect_pieces("b", "60-2@0")
  })
}

test "a damaged piece stays out of the map, and is sent again" with scenarios {
  tiny_piano().serve(piano => {
    _ = send("a", "start\nnext\nnext\n" + piano.got(63, 2, 40))
    expect send("a", "got 63 2 80 {wrong_hash}\n") == "damaged 63 2 40\n"
    expect send("a", "got 63 2 120 {wrong_hash}\n") == "damaged 63 2 40\n"
    piano.expect_pieces("a", "63-2@40")
  })
}

test "the pieces behind a damaged one are sent again, even if only its hash was damaged"
    with scenarios {
  tiny_piano().serve(piano => {
    _ = send("a", "start\nnext\nnext\n")
    expect send("a", "got 63 2 40 {wrong_hash}\n") == "damaged 63 2 0\n"
    piano.expect_pieces("a", "63-2@0")

    // This report was on its way when the client went back, and dropped the piece that it's of.
    expect send("a", piano.got(63, 2, 80)) == "damaged 63 2 0\n"
    piano.expect_pieces("a", "63-2@40")
    expect send("a", piano.got(63, 2, 40) + piano.got(63, 2, 80)).ends_with("playable\nok\n")
  })
}

test "a client that hasn't reported its pieces is told to wait" with scenarios {
  tiny_piano().serve(_ => {
    expect_ok("a", ["start"])
    _ = send("a", "next\n".repeat(18 * 4))
    expect send("a", "next\n") == "wait\n"
  })
}

test "sending goes back only for a report of the first unverified piece" with scenarios {
  timed_piano(short_sound).serve(piano => {
    _ = send("a", "start\n" + "next\n".repeat(14))
    expect send("a", "got 60 1 1200 {wrong_hash}\nnext\n") == "damaged 60 1 0\nwait\n"
    expect send("a", "got 60 1 600 {wrong_hash}\n") == "damaged 60 1 0\n"
    piano.expect_pieces("a", "60-1@0 60-1@600")
    expect send("a", "next\n") == "wait\n"
  })
}

test "a client resumes after a restart, and is sent no map that's worse than it had"
    with scenarios {
  tiny_piano().serve(piano => {
    before = send("a", piano.got(63, 2, 144) + piano.got(60, 1, 80) + "start\n")
    expect before.starts_with("ok\nok\nmap 60 1 60 1\n") and before.count("map") == 18

    kill()
    piano.start()
    expect send("b", piano.got(60, 1, 80) + piano.got(63, 2, 144) + "start\n") == before
    expect send("b", piano.got(60, 2, 40)) == "ok\n"
    piano.expect_pieces("b", "60-2@40")
  })
}

test "after a restart with longer beginnings, a note is silent until its beginning is whole"
    with scenarios {
  timed_piano(short_sound).serve(piano => {
    piano.begin("a")
    kill()
    piano.with_option("--beginning=1s").start()
    expect send("b", piano.got(63, 1, 600) + "start\n") == "ok\nok\n"
    piano.expect_pieces("b", "63-1@600")
    expect send("b", piano.got(63, 1, 1200)) == first_map + "playable\nok\n"
  })
}

test "a recording that has changed or gone isn't sent until it's put back" with scenarios {
  tiny_piano().serve(piano => {
    for connection in ["a", "b"] { expect_ok(connection, ["start"]) }
    write_file("piano/63-2.wav", wav_file(60, 1))
    piano.expect_pieces("a", "63-2@0")  // The two files have the same header.
    expect_refusal("a", "next\n", "unreadable")

    remove_file("piano/63-2.wav")
    expect_refusal("b", "next\n", "unreadable")

    write_file("piano/63-2.wav", wav_file(63, 2))
    expect send("c", piano.got(63, 2, 40) + "start\n") == "ok\nok\n"
    piano.expect_pieces("c", "63-2@40")
  })
}

test "a change to any piece of a recording is noticed" with scenarios {
  offset = each(0, 40, 80, 120)
  tiny_piano().serve(_ => {
    var file = wav_file(63, 2)
    file[offset + 20] ^= 1
    write_file("piano/63-2.wav", file)

    reply = write_bytes("a", "start\n" + "next\n".repeat(18 * 4), 1s)
    expect reply.bytes().contains("error unreadable ")
    expect not reply.bytes().contains("piece 63 2 {offset} ")
  })
}

test "clients that download at once each get the whole piano" with scenarios {
  tiny_piano().serve(_ => {
    catalog = send("a", "hello\n")
    players = simulate(only: [], () => tasks.map_index(3, i => {
      var player = Player { notes: 18, strengths: 3, max_shift: 3, damages_next_piece: i == 1 }
      download("client-{i}", edit player, catalog)
      player
    }))

    for player in players { player.expect_whole_piano() }
  })
}
