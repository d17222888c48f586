// Some texts can't say where their words end.
import ./helpers { english }

test "a right code with two words split isn't read as other bytes" {
  expect english.encode([0xc0, 0xa6, 0xa5]) == "second piano peanut laptop"
  expect english.decode("second piano pea nut lap top") fails _
}

test "a split word doesn't make up for one that was dropped" {
  expect english.encode([0x0c, 0x37]) == "atrium dungeon cowboy"
  expect english.decode("atrium cow boy") fails _
}

test "a piece that could join either neighbor is refused, with or without the last word" {
  expect english.decode("yacht yellow aflo at las picnic {each("unwrap", "")}") fails problem
    and problem is not :ambiguous_word(_, _)
}
