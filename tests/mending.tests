// A small misspelling is mended, and the mending is reported.
import random
import spoken { Codebook, Mending, Separation }
import ./helpers { coffee, english }

test "each mending is reported, as it was typed" {
  expect english.decode("Secnod zig vector enigma netwerks") == :mended(coffee, [
    Mending { at: 0, typed: "Secnod", word: "second" },
    Mending { at: 4, typed: "netwerks", word: "network" },
  ])
}

test "a word that's right, in any case or cut short, isn't reported beside one that's mended" {
  expect english.decode("SECOND Zig vectro enigma net")
    == :mended(coffee, [Mending { at: 2, typed: "vectro", word: "vector" }])
}

test "the caller can mend less, or nothing" {
  expect english.decode("secnod zigzag vector enigma netwerks", 1) fails :unknown_word(4)
  expect english.decode("secnod zigzag vector enigma netwerks", 0) fails :unknown_word(0)
}

test "up to two edits are mended, unless the caller asks for more" {
  two = "second zigzag vector enigma nxtwxrk"
  expect english.decode(two) is :mended(bytes, _) and bytes == coffee
  expect english.decode_words(two.words().list()) == english.decode(two)

  three = "second zigzag vector enigma nxtwxrx"
  expect english.decode(three) fails :unknown_word(4)
  expect english.decode_words(three.words().list()) fails :unknown_word(4)
  expect english.decode(three, 3) is :mended(read, _) and read == coffee
}

test "a tie is refused, even where the check word would settle it" {
  expect english.decode("second zigzag vectex enigma network") fails :ambiguous_word(2, words)
    and words == ["vector", "vortex"]
}

test "mending doesn't hide a dropped word" {
  expect english.decode("second vectro enigma network") fails :broken_alternation(1)
}

test "a word that's mended into the wrong one is caught" {
  expect english.decode("second zigzag vextex enigma network") fails :wrong_check_word
}

test "one ordinary word can be mended into the code for no bytes" {
  mendings: List<Mending> = [Mending { at: 0, typed: "combine", word: "zombie" }]
  expect english.decode("combine") == :mended([], mendings)
  expect english.compare(coffee, "combine") == :another_code(mendings)
  expect english.decode("combine", 1) fails :unknown_word(0)
}

test "a very long word is unknown" {
  expect english.decode("z".repeat(100_000)) fails :unknown_word(0)
}

test "a very long word is refused promptly, even if the caller allows any number of edits" {
  expect english.decode("c0ffee42".repeat(20_000), 1_000_000) fails :unknown_word(0)
}

fn one_edit_from(word: Str, letter: Char) -> List<Text> {
  var found = List<Text>()
  for at in 0..=word.size {
    (before, rest) = (word[..at], word[at..])
    found.push("{before}{letter}{rest}")
    if rest.size >= 1 {
      found.append(["{before}{letter}{rest[1..]}", "{before}{rest[1..]}"])
    }

    if rest.size >= 2 { found.push("{before}{rest[1..2]}{rest[..1]}{rest[2..]}") }
  }

  found
}

test "one edit in any word never stops it from being read" (byte: u8, letter: u8) {
  words = english.encode_words([byte, byte])
  for at, word in words {
    for typed in one_edit_from(word, Char('a' + letter % 26)) {
      var heard = copy words
      heard[at] = typed
      expect english.decode_words(heard)
        == if word.starts_with(typed) {
          :exact([byte, byte])
        } else {
          :mended([byte, byte], [Mending { at, typed, word }])
        }
    }
  }
}

test "at a distance of five, every word can have two edits at once" {
  set_time_limit(120s)
  var rng = random.new(1)
  vocabulary =
    List.filled_by(700, _ => List.filled_by(9, _ => 'a' + u8(rng.below(26))).utf8_lossy())
  book = Codebook(vocabulary, Separation { min_distance: 5 })

  bytes = List.filled_by(200, _ => u8(rng.below(256)))
  var heard = book.encode_words(bytes)
  for edit typed in heard {
    for _ in 0..2 {
      choices = one_edit_from(typed, Char('a' + u8(rng.below(26))))
      typed = choices[rng.below(choices.size)]
    }
  }

  expect book.decode_words(heard) is :mended(read, _) and read == bytes
}
