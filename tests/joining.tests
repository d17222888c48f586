// Someone who hears "zigzag" may well write "zig zag".
import spoken { Mending }
import ./helpers {
  ShortCode, coffee, english, greek_book, outcome, plain_outcome, plain_words, slip,
}

// The bytes whose code starts with these words.
fn bytes_for(words: Str) -> List<u8> {
  words.words().map(word => u8((english.words().find(word) else panic("{word} isn't listed")) / 2))
}

test "two pieces that spell a word are that word, and no mending" {
  text = each(
    "second zig zag vector enigma net work",
    "Second, Zig-Zag, Vector, Enigma, NET.WORK",
    "sec zig\u{200e} zag vec eni net",
    "second zig – \u{200b}\r\n zag vector enigma networ、k",
  )

  max_edits = each(0, 2)
  expect english.decode(text, max_edits) == :exact(coffee)
  expect english.compare(coffee, text, max_edits) == :exact_match
}

test "neither piece need be a word" {
  expect english.decode("up date week end lounge") == :exact([0xe7, 0xf7])
  expect english.compare(coffee, "up date week end lounge") == :another_code([])
}

test "a joined word counts once in a mending's position" {
  text = "secnod zig zag vectro enigma network"
  mendings: List<Mending> = [
    Mending { at: 0, typed: "secnod", word: "second" },
    Mending { at: 2, typed: "vectro", word: "vector" },
  ]

  expect english.decode(text) == :mended(coffee, mendings)
  expect english.compare(coffee, text) == :mended_match(mendings)
}

test "and in a problem's" {
  expect english.decode("second zig zag enigma net work") fails :broken_alternation(2)
  expect english.decode("second zig zag vectex enigma net work") fails :ambiguous_word(2, words)
    and words == ["vector", "vortex"]
}

test "and in a comparison's counts" {
  expect english.compare(coffee, "second zig zag") == :unfinished(2, [])
  expect english.compare(coffee, "second zig zag walnut enigma net work")
    == :slips([slip(:wrong, 2, 2)], [])
  expect english.compare(coffee, "second zig zag vector net work enigma")
    == :slips([slip(:swapped, 3, 3)], [])
}

test "an abbreviation, a misspelling or three pieces aren't joined" {
  expect english.decode("second zig {each("za", "zog")} vector enigma network") fails :unknown_word(
    2
  )
  expect english.decode("second zigzag vector enigma ne tw ork") fails :ambiguous_word(4, _)
}

test "a list's entries aren't joined" {
  words = ["second", "zig", "zag", "vector", "enigma", "network"]
  expect english.decode_words(words) fails :unknown_word(2)
  expect english.compare_words(coffee, words) == :slips([slip(:extra, 2, 2)], [])
}

test "a piece that could join either neighbor is in doubt" {
  expect english.decode("make up date") fails :word_in_doubt(0)
  expect english.decode("second be fore st") fails :word_in_doubt(1)
}

test "pieces may be in any script, case or normal form" {
  book = greek_book()
  text = "{book.encode([])[..4]}{each(" ός", " Ο\u{301}Σ", "ο \u{301}ς")}"
  expect book.decode(text, 0) == :exact([])
}

test "two abbreviations that happen to spell a word are in doubt" {
  bytes = bytes_for("boxcar caramel")
  check = english.encode_words(bytes)[2]
  expect english.decode("box car {check}", each(0, 2)) fails :word_in_doubt(0)
  expect english.compare(bytes, "box car {check}") is :slips([_, _], [])
  expect english.decode("box cara {check}") == :exact(bytes)
}

test "a repeated abbreviation isn't taken for one word" {
  bytes = bytes_for("second pompom vector")
  check = english.encode_words(bytes)[3]
  expect english.decode("second pom vector {check}") == :exact(bytes)
  expect english.decode("second pom pom vector {check}") fails :word_in_doubt(1)
  expect english.compare(bytes, "second pom pom vector {check}")
    == :slips([slip(:unclear, 1, 1)], [])
}

// Joined, one of these codes in 256 would pass the check with other bytes.
test "if the words around a dropped one spell a word, that doubt is told in place of the break" {
  (first, second, typed) = each(("cowboy", "boycott", "boy"), ("teapot", "pivot", "pot"))
  for dropped in english.lists().0[..256] {
    code = english.encode_words(bytes_for("second {first} {dropped} {second} vector"))
    (start, end) = ("second {first[..3]}", "{typed} vector {code[5]}")
    _ = english.decode("{start} {dropped} {end}")
    expect english.decode("{start} {end}") fails :word_in_doubt(1)
  }
}

test "a piece that takes more edits than are allowed is no word, and is joined" {
  bytes = bytes_for("dustpan")
  text = "dust pan {english.encode_words(bytes)[1]}"  // "pan" is two edits from piano.
  expect english.decode(text, each(0, 1)) == :exact(bytes)
  expect english.compare(bytes, text, each(0, 1)) == :exact_match
  expect english.decode(text, 2) fails :word_in_doubt(0)
}

test "every word is read, wherever it's split, unless both pieces are words" {
  for word in english.words() {
    for at in 1..word.size {
      pieces = [word[..at], word[at..]]
      expected = plain_words(pieces, 2)
      expect english.compare([], pieces.join(" ")) == english.compare_words([], expected)
      expect outcome(() => english.decode(pieces.join("-"))) == plain_outcome(expected, 2)
    }
  }
}

type Mishap = split | cut | misspell | repeat | drop
type Mishaps = List<(Mishap, u8, u8)> where it.size <= 8

test "the reader and the comparison both find the words that a plain model does" (
  bytes: ShortCode,
  mishaps: Mishaps,
  draw: u8,
) {
  var pieces = english.encode_words(bytes)
  for (mishap, which, place) in mishaps {
    if pieces.is_empty() { break }
    at = Int(which) % pieces.size
    size = 1 + Int(place) % pieces[at].size
    (start, rest) = ("{pieces[at][..size]}", "{pieces[at][size..]}")
    match mishap {
      :split => if not rest.is_empty() {
        pieces[at] = start
        pieces.insert(at + 1, rest)
      }
      :cut => pieces[at] = start
      :misspell => pieces[at] = "{start}x{rest}"
      :repeat => pieces.insert(at, pieces[at])
      :drop => pieces.remove_range(at, at + 1)
    }
  }

  (text, max_edits) = (pieces.join(" "), Int(draw) % 3)
  words = plain_words(pieces, max_edits)
  expect outcome(() => english.decode(text, max_edits)) == plain_outcome(words, max_edits)
  expect english.compare(bytes, text, max_edits, 99)
    == english.compare_words(bytes, words, max_edits, 99)
}
