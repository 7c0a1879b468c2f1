// The map that a client is sent.
import server/scenarios
import ../main { expect_ok, send, tiny_piano }

test "a stand-in reaches as far as the operator allows, and no further" with scenarios {
  max_shift = each(0, 1, 2, 3, 4)
  tiny_piano().with_option("--max-shift={max_shift}").serve(piano => {
    reached = List.filled_by(3 * (max_shift + 1), i => "map {60 + i / 3} {1 + i % 3} 60 1\n")
    expect send("a", piano.got(60, 1, 80) + "start\n") == "ok\n" + reached.join("") + "ok\n"
    piano.expect_pieces("a", "{60 + max_shift}-2@0")
  })
}

test "one verified beginning makes this whole keyboard playable" with scenarios {
  tiny_piano().serve(piano => {
    expect_ok("a", ["start"])
    piano.expect_pieces("a", "63-2@0 63-2@40")
    expect send("a", piano.got(63, 2, 40)) == "ok\n"

    map = List.filled_by(18, i => "map {60 + i / 3} {1 + i % 3} 63 2\n").join("")
    expect send("a", piano.got(63, 2, 80)) == map + "playable\nok\n"
    expect send("a", piano.got(63, 1, 80))
      == List.filled_by(6, i => "map {60 + i} 1 63 1\n").join("") + "ok\n"
  })
}

test "a loud note doesn't move to the softest recording for the sake of a semitone" with scenarios {
  tiny_piano(66, 16).serve(piano => {
    _ = send("a", "start\n" + piano.got(66, 8, 80))
    reply = send("a", piano.got(61, 1, 80))
    expect not reply.contains("map 63 16 ") and not reply.contains("map 63 6 ")
    for note in ["63 1", "60 16", "63 5"] { expect reply.contains("map {note} 61 1\n") }
  })
}

test "a loud note moves to a further key for a nearer strength" with scenarios {
  tiny_piano(66, 16).serve(piano => {
    _ = send("a", "start\n" + piano.got(61, 1, 80))
    reply = send("a", piano.got(66, 8, 80))
    for note in ["63 16", "63 6"] { expect reply.contains("map {note} 66 8\n") }
    expect not reply.contains("map 63 5 ")
  })
}

test "the map is the same in either order of arrival, and for a client that resumes"
    with scenarios {
  tiny_piano(66, 16).serve(piano => {
    _ = send("a", "start\n" + piano.got(66, 8, 80) + piano.got(61, 1, 80))
    _ = send("b", "start\n" + piano.got(61, 1, 80) + piano.got(66, 8, 80))
    map = send("a", "start\n").trim_suffix("ok\n")
    expect map.count("map") == 7 * 16
    expect send("b", "start\n") == map + "ok\n"
    expect send("c", piano.got(61, 1, 80) + piano.got(66, 8, 80) + "start\n")
      == "ok\nok\n{map}playable\nok\n"
  })
}
