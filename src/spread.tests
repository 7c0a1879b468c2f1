fn Spread.notes(self) -> List<Note> { @keyboard.notes().filter(note => @has(note)) }

test "13 recordings cover a grand piano" {
  spread = Spread { keyboard: Keyboard { lowest: 21, highest: 108, strengths: 16 }, max_shift: 3 }
  expect spread.notes() == List.filled_by(13, i => Note { key: 24 + 7 * i, strength: 8 })
}

test "no smaller spread could cover the keyboard" (spread: Spread) {
  keys = spread.keyboard.highest - spread.keyboard.lowest + 1
  expect spread.notes().size == keys.ceil_div(2 * spread.max_shift + 1)
}
