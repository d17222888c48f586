// Turns bytes into numbered words and back, with no thought for how the words are spelled.
//
// Bytes take their words from the two lists in turn. The check word then comes from the same list
// as the word before it, which marks the end. So the count of words decides which list each one is
// from, and no code is still a code once it has lost or gained a word.

must only panic explicitly

import ./problem { Problem }

// A list has a word for each byte, and a spare. With the spare, each of the 256 checksums has a
// check word that differs from the word before it, so those two can't be swapped unnoticed.
pub const list_size = 257
const spare = 256

pub type Side = Int where 0 <= it <= 1
pub type Place = Int where 0 <= it < list_size

// A word, as the list that it's in and its place there.
pub data Symbol { side: Side, place: Place }

// One step of a CRC-8, with the polynomial 0x1d.
fn mix(checksum: u8, byte: u8) -> u8 {
  var bits = checksum ^ byte
  for _ in 0..8 {
    bits = if bits >= 0x80 { (bits <<% 1) ^ 0x1d } else { bits <<% 1 }
  }

  bits
}

pub fn checksum(seed: u8, bytes: [u8]) -> u8 {
  claim result == checksum_of(seed, bytes)

  var sum = seed
  for byte in bytes { sum = mix(sum, byte) }
  sum
}

// The check word is 1 to 256 places after the last word, counting around the end of its list. The
// other bytes decide how far. No such distance is half way around 257 places, so it's never the
// same in both directions.
fn check_symbol(seed: u8, bytes: [u8]) -> Symbol {
  claim is_check(result, seed, bytes)

  last = bytes.last() else return Symbol { side: 1, place: spare }
  others = bytes[..bytes.size - 1]
  Symbol { side: others.size % 2, place: (Int(last) + 1 + checksum(seed, others)) % list_size }
}

// Returns a word for each byte, and then the check word.
pub fn seal(seed: u8, bytes: [u8]) -> List<Symbol> {
  claim is_code(result, seed, bytes)

  var symbols = List<Symbol>()
  for at, byte in bytes { symbols.push(Symbol { side: at % 2, place: byte }) }
  symbols.push(check_symbol(seed, bytes))
  symbols
}

// Returns the bytes that `seal` made these words from.
pub fn open(seed: u8, symbols: [Symbol]) -> List<u8> fails Problem {
  claim if succeeds { is_code(symbols, seed, result) }
  claim every bytes: List<u8> {
    if is_code(symbols, seed, bytes) { succeeds and result == bytes }
  }

  claim every at in 0..symbols.size - 1 {
    if breaks_at(symbols, at) { fails :broken_alternation(found) and found == at }
  }

  claim if alternates(symbols, symbols.size) { fails :no_check_word }

  check = symbols.last() else fail :no_check_word
  body = symbols[..symbols.size - 1]
  for at, symbol in body {
    if symbol.side != at % 2 { fail :broken_alternation(at) }
  }

  if check.side == body.size % 2 { fail :no_check_word }

  var bytes = List<u8>()
  for symbol in body {
    // The spare stands for no byte, so it was heard in place of another word.
    bytes.push(u8.of(symbol.place) else fail :wrong_check_word)
  }

  if check != check_symbol(seed, bytes) { fail :wrong_check_word }
  bytes
}

// The format, as the claims describe it.

pub spec fn checksum_of(seed: u8, bytes: [u8]) -> u8 {
  last = bytes.last() else return seed
  mix(checksum_of(seed, bytes[..bytes.size - 1]), last)
}

pub spec fn is_check(symbol: Symbol, seed: u8, bytes: [u8]) -> Bool {
  last = bytes.last() else return symbol.side == 1 and symbol.place == 256
  symbol.side == (bytes.size - 1) % 2
    and symbol.place == (last + 1 + checksum_of(seed, bytes[..bytes.size - 1])) % 257
}

pub spec fn is_code(symbols: [Symbol], seed: u8, bytes: [u8]) -> Bool {
  symbols.size == bytes.size + 1
    and (every at in 0..bytes.size {
      symbols[at].side == at % 2 and symbols[at].place == bytes[at]
    })
    and is_check(symbols[bytes.size], seed, bytes)
}

// Whether the first `count` words take the lists in turn.
pub spec fn alternates(symbols: [Symbol], count: Int) -> Bool {
  count <= symbols.size and every at in 0..count { symbols[at].side == at % 2 }
}

pub spec fn breaks_at(symbols: [Symbol], at: Int) -> Bool {
  0 <= at < symbols.size and alternates(symbols, at) and symbols[at].side != at % 2
}

// The laws for numbered words. Those for typed words, in proved.stet, follow from these.

pub proof fn bytes_come_back(seed: u8, bytes: [u8]) { claim open(seed, seal(seed, bytes)) == bytes }

pub proof fn a_dropped_word_is_placed(
  seed: u8,
  bytes: [u8],
  code: [Symbol],
  heard: [Symbol],
  at: Size,
) {
  require is_code(code, seed, bytes)
  require at <= bytes.size and heard == code.without(at)

  claim if at < bytes.size - 1 {
    open(seed, heard) fails :broken_alternation(found) and found == at
  } else {
    open(seed, heard) fails :no_check_word
  }
}

// The extra word may be any at all, so this covers one that's repeated.
pub proof fn an_extra_word_is_noticed(
  seed: u8,
  bytes: [u8],
  code: [Symbol],
  heard: [Symbol],
  at: Size,
) {
  require is_code(code, seed, bytes)
  require at < heard.size and heard.without(at) == code

  claim open(seed, heard) fails _
}

pub proof fn swapped_neighbors_are_noticed(
  seed: u8,
  bytes: [u8],
  code: [Symbol],
  heard: [Symbol],
  at: Size,
) {
  require is_code(code, seed, bytes)
  require at < bytes.size
  require heard == code.with_item_at(at, code[at + 1]).with_item_at(at + 1, code[at])

  claim open(seed, heard) fails _
}

pub proof fn a_wrong_word_is_noticed(
  seed: u8,
  bytes: [u8],
  code: [Symbol],
  heard: [Symbol],
  at: Size,
) {
  require is_code(code, seed, bytes)
  require at < heard.size == code.size
  require heard[at] != code[at] and heard == code.with_item_at(at, heard[at])

  claim open(seed, heard) fails _

  if open(seed, heard) returns other {
    end = bytes.size - 1
    if at < end {
      one_byte_changes_checksum(seed, bytes[..end], other[..end], at)
    }
  }
}

proof fn mix_loses_nothing(a: u8, b: u8, c: u8) {
  require a != b

  claim mix(a, c) != mix(b, c) and mix(c, a) != mix(c, b)
}

proof fn one_byte_changes_checksum(seed: u8, a: [u8], b: [u8], at: Int) {
  require 0 <= at < a.size == b.size and a[at] != b[at]
  require every other in 0..a.size { other == at or a[other] == b[other] }

  claim checksum_of(seed, a) != checksum_of(seed, b)

  end = a.size - 1
  if at == end {
    mix_loses_nothing(a[end], b[end], checksum_of(seed, a[..end]))
  } else {
    one_byte_changes_checksum(seed, a[..end], b[..end], at)
    mix_loses_nothing(checksum_of(seed, a[..end]), checksum_of(seed, b[..end]), a[end])
  }
}
