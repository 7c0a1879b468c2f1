// Which WAV files the server takes, and how their headers time them.
import server/scenarios { write_file }
import ../main { expect_ok, piano_of, send, tiny_piano }
import ../samples { chunk, format_chunk, format_of, saying, wav_of }

// The first `size` bytes of a file that has 44 of header, then its sound, then 68 of loop points.
fn looped_file(sound_size: Int, size: Int) -> List<u8> {
  sound = chunk("data", "x".repeat(sound_size))
  wav_of(format_chunk(100) + sound + chunk("smpl", "0123456789".repeat(6)))[..size]
}

// A file with 288,000 bytes of sound, at 48,000 frames a second.
fn studio_file(tag: u16, frame_size: u16, bytes_per_second: u32) -> List<u8> {
  format = format_of(tag, 48_000, frame_size, bytes_per_second)
  wav_of(chunk("fmt ", format) + chunk("data", "x".repeat(288_000)))
}

fn expect_served_as_it_is(file: [u8]) {
  size = file.size
  piano_of([file], piece_size: none).serve(piano => {
    expect send("a", "hello\n") == "piano 60 60 1 65536\nrecording 60 1 {size} {size}\nok\n"
    expect_ok("a", ["start"])
    piano.expect_pieces("a", "60-1@0")
    expect send("a", piano.got(60, 1, size) + "next\n") == "map 60 1 60 1\nplayable\nok\ncomplete\n"
  })
}

test "a recording is sent whole, with the chunks that follow its sound" with scenarios {
  loop_points = chunk("smpl", "0123456789".repeat(6))
  file = wav_of(format_chunk(100) + chunk("data", "la".repeat(50)) + loop_points)
  piano_of([file], piece_size: 40).with_option("--beginning=200ms").serve(piano => {
    expect send("a", "hello\n") == "piano 60 60 1 40\nrecording 60 1 212 80\nok\n"
    expect_ok("a", ["start"])
    for offset in 0..file.size by 40 { piano.expect_pieces("a", "60-1@{offset}") }
    expect send("a", piano.got(60, 1, 200) + "next\n").ends_with("ok\nwait\n")
    expect send("a", piano.got(60, 1, 212) + "next\n") == "ok\ncomplete\n"
  })
}

test "a whole file whose header overstates its size is served as it is" with scenarios {
  (sound_size, size, says) =
    each((8001, 8045, 8038), (8001, 8045, 8046), (8000, 8044, 8044), (8000, 8112, 8112))
  expect_served_as_it_is(saying(says, looped_file(sound_size, size)))
}

test "an overstated file with a letter for padding ahead of its sound is served" with scenarios {
  (sound_size, says) = each((8000, 8056), (8001, 8050))
  sound = chunk("data", "x".repeat(sound_size))
  file = wav_of(chunk("JUNK", "abc", padding: 'x') + format_chunk(100) + sound)
  expect_served_as_it_is(saying(says, file[..56 + sound_size]))
}

test "a file that's 9 bytes short, or has lost sound or loop points, is refused" with scenarios {
  (size, says) = each((8044, 8045), (8043, 8036), (8108, 8104), (8044, 8104))
  tiny_piano().install(piano => {
    write_file("piano/61-1.wav", saying(says, looped_file(8000, size)))
    piano.expect_no_start("is cut short")
  })
}

test "missing padding after the sound doesn't hide a cut, whatever the chunk is" with scenarios {
  // Read a byte late, this LIST is empty, and its zeros pass for more empty chunks.
  sound = chunk("data", "x".repeat(8001))[..8009]
  whole = wav_of(concat([format_chunk(1000), sound, chunk("LIST", List.filled(60, u8(0)))]))
  piano_of([saying(8105, whole[..8110])]).install(piano => piano.expect_no_start("is cut short"))
}

test "what's before and after a file's sound doesn't count, and each has its own rate"
    with scenarios {
  // These have 400 bytes ahead of 1,400 of sound, and then 608 of loop points.
  rest = chunk("LIST", "i".repeat(348))
    + chunk("data", "x".repeat(1400))
    + chunk("smpl", "0".repeat(600))
  slow = wav_of(format_chunk(100) + rest)
  fast = wav_of(format_chunk(400) + rest)
  piano_of([slow, fast]).serve(piano => {
    expect send("a", piano.got(60, 1, 600) + piano.got(61, 1, 600)) == "ok\nok\n"
    expect_ok("a", ["hold 0 60 1 60 1 0", "hold 1 61 1 61 1 0", "time 500"])
    expect send("a", "time 501\n") == "cut 1\nok\n"
    expect_ok("a", ["time 2000"])
    expect send("a", "time 2001\n") == "cut 0\nok\n"

    expect send("a", piano.got(60, 1, 1800)) == "ok\n"
    expect_ok("a", ["hold 0 60 1 60 1 0", "time 4294967295"])
  })
}

test "PCM is timed by its frames, whatever bytes per second its header gives" with scenarios {
  file = studio_file(1, 6, each(48_000, 0, 576_000))
  piano_of([file]).serve(piano => {
    expect send("a", "hello\n") == "piano 60 60 1 600\nrecording 60 1 288044 144600\nok\n"
    expect send("a", piano.got(60, 1, 144_600)) == "ok\n"
    expect_ok("a", ["hold 0 60 1 60 1 0", "time 501"])
    expect send("a", "time 502\n") == "cut 0\nok\n"
  })
}

test "another format, or one with empty frames, is timed by its bytes per second" with scenarios {
  file = each(studio_file(2, 6, 48_000), studio_file(1, 0, 48_000))
  piano_of([file]).serve(_ => {
    expect send("a", "hello\n") == "piano 60 60 1 600\nrecording 60 1 288044 24600\nok\n"
  })
}
