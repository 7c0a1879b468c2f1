import ./keyboard { KeyNumber }
import ./recording { Piece }
import ./wav { Sound }

// When a voice runs out of a recording that's one piece, and all sound.
fn runs_out(key: KeyNumber, from_key: KeyNumber, since: ClientTime, size: u32, rate: u32) -> Int {
  recording = Recording {
    pieces: [Piece { offset: 0, size, crc: 0, digest: [0; 32] }],
    beginning_pieces: 1,
    sound: Sound { start: 0, size, bytes_per_second: rate },
  }

  voice = Voice {
    note: Note { key, strength: 1 },
    source: Note { key: from_key, strength: 2 },
    since,
  }

  voice.runs_out(recording, 1)
}

test "a shifted voice runs out sooner or later than its recording would" {
  expect runs_out(63, 63, 5000, 556, 1000) == 5556
  expect [556, 1156, 1756].map(size => runs_out(66, 63, 0, u32(size), 1000)) == [467, 972, 1476]
  expect runs_out(60, 63, 0, 556, 1000) == 661
  expect runs_out(60, 63, 0, 841, 1000) == 1000
}

test "the time is rounded down once, at the end" {
  expect runs_out(48, 60, 0, 2, 3) == 1333  // And not twice 666.
  expect runs_out(47, 60, 0, 472, 1000) == 1000
  expect runs_out(35, 60, 0, 236, 1000) == 1000
  expect runs_out(11, 60, 0, 59, 1000) == 1000
  expect runs_out(1, 60, 0, 1059, 32_000) == 1000  // 1.059 / 32 isn't a number of thousandths.
}

test "each speed is equal temperament's to three places, and each octave doubles it" {
  expect speed(0) == normal_speed
  for shift in 0..12 {
    expect F64(speed(shift)) / F64(normal_speed)
      == (2.0.pow(F64(shift) / 12.0) * 1000.0).round() / 1000.0
  }

  for shift in -127..=115 { expect speed(shift + 12) == 2 * speed(shift) }
}

test "the longest and the shortest sounds have a time, at the widest shifts" {
  most = u32.max_value()
  expect runs_out(0, 127, most, most, 1) == 6_588_838_017_933_587
  expect runs_out(127, 0, 0, 1, most) == 0
  expect runs_out(127, 0, 0, most, 1) == 2_799_935_913
}
