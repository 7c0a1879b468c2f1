// How the server reads its options and the piano's folder, and when it won't start.
import server/scenarios { remove_file, write_file }
import ../main { piano_of, send, tiny_piano }
import ../samples { chunk, format_chunk, wav_file, wav_of }

test "hello describes the piano, whatever else is in its folder" with scenarios {
  tiny_piano().install(piano => {
    write_file("piano/LICENSE.txt", "")
    write_file("piano/._60-1.wav", "")
    piano.start()
    lines = send("a", "hello\n").lines()
    expect lines.size == 20
    expect lines[..2] == ["piano 60 65 3 40", "recording 60 1 144 80"]
    expect lines[18..] == ["recording 65 3 144 80", "ok"]
  })
}

test "a piano with a gap is refused" with scenarios {
  tiny_piano().install(piano => {
    name = each("62-3.wav", "60-3.wav", "65-3.wav", "60-1.wav")
    remove_file("piano/{name}")
    piano.expect_no_start(name)
  })
}

test "a piano with a misnamed recording is refused" with scenarios {
  tiny_piano().install(piano => {
    write_file("piano/{each("C4.wav", "66-1.WAV")}", "")
    piano.expect_no_start("isn't named KEY-STRENGTH.wav")
  })
}

test "a piano with a broken recording is refused" with scenarios {
  tiny_piano().install(piano => {
    write_file("piano/61-1.wav", wav_file(61, 1)[..100])
    piano.expect_no_start("is cut short")
  })
}

test "a folder with no recordings is refused" with scenarios {
  piano_of([]).install(piano => {
    write_file("piano/LICENSE.txt", "")
    piano.expect_no_start("has no recordings")
  })
}

test "an option that's out of range is refused" with scenarios {
  option = each(
    "--max-shift=-1",
    "--max-shift=128",
    "--beginning=0s",
    "--ahead=0s",
    "--ahead=-1s",
    "--piece-bytes=0",
    "--piece-bytes=1048577",
  )
  tiny_piano().with_option(option).install(piano => {
    ended = piano.run_to_end()
    expect ended.exit_code == 2 and ended.stderr.contains(option.cut('=').0)
  })
}

test "by default, a beginning is half a second, in pieces of 64 KiB" with scenarios {
  // With its 44 bytes of header, half a second just fills one piece of the first file.
  sound = chunk("data", "x".repeat(140_000))
  first = wav_of(format_chunk(2 * (65_536 - 44)) + sound)
  second = wav_of(format_chunk(2 * (65_536 - 43)) + sound)
  piano_of([first, second], piece_size: none).serve(_ => {
    expect send("a", "hello\n")
      == "piano 60 61 1 65536\nrecording 60 1 140044 65536\nrecording 61 1 140044 131072\nok\n"
  })
}

test "a second server on the same port gives up" with scenarios {
  tiny_piano().serve(piano => { expect piano.run_to_end().exit_code == 1 })
}
