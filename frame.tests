fn first(place: Place) -> Symbol { Symbol { side: 0, place } }
fn second(place: Place) -> Symbol { Symbol { side: 1, place } }

// This is the published check value of CRC-8/SAE-J1850, which inverts its first and last values.
expect ~checksum(0xff, "123456789") == 0x4b

test "the lists take turns, and the check word stays in the last one" {
  expect seal(0, []) == [second(spare)]
  expect seal(0, [7]) == [first(7), first(8)]
  expect seal(1, [255]) == [first(255), first(0)]
  expect seal(0, [1, 2]) == [first(1), second(2), second(2 + 1 + 0x1d)]
}

test "bytes come back exactly" (seed: u8, bytes: List<u8>) {
  expect open(seed, seal(seed, bytes)) == bytes
}

test "a dropped word is placed" (seed: u8, bytes: List<u8>) {
  for at in 0..=bytes.size {
    var symbols = seal(seed, bytes)
    symbols.remove(at)
    expected: Problem = if at < bytes.size - 1 { :broken_alternation(at) } else { :no_check_word }
    expect open(seed, symbols) fails expected
  }
}

test "a repeated word is noticed" (seed: u8, bytes: List<u8>) {
  for at in 0..=bytes.size {
    var symbols = seal(seed, bytes)
    symbols.insert(at, symbols[at])
    expect open(seed, symbols) fails :broken_alternation(_)
  }
}

test "swapped neighbors are noticed" (seed: u8, bytes: List<u8>) {
  for at in 0..bytes.size {
    var symbols = seal(seed, bytes)
    symbols.swap(at, at + 1)
    expect open(seed, symbols) fails _
  }
}

test "the check word can't change places with the last word, whatever the checksum" {
  for seed in 0..256 {
    for byte in 0..256 {
      expect open(u8(seed), seal(u8(seed), [u8(byte)]).reversed()) fails :wrong_check_word
    }
  }
}

test "the spare isn't read as a byte" {
  expect open(0, [first(spare), first(each(0..list_size))]) fails :wrong_check_word
}
