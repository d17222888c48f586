// Comparing a code that I hear with the one that I hold.
import spoken { Comparison, Mending }
import ./helpers { ShortCode, coffee, english, slip }
import ./mishaps { FewDraws, Mishap, after_mishaps }

test "my code is a match, in any case or cut short" {
  expect english.compare(coffee, "SEC-ZIG-VEC-ENI-NET") == :exact_match
  expect english.compare(coffee, "SEC-ZIG-VEC-ENI-NET", max_slips: 0) == :exact_match
  expect english.compare([], "zombie") == :exact_match
}

test "a match says that it was mended" {
  expect english.compare(coffee, "secnod zig vec eni net")
    == :mended_match([Mending { at: 0, typed: "secnod", word: "second" }])
  expect english.compare(coffee, "secnod zig vec eni net", 0) == :slips([slip(:unclear, 0, 0)], [])
}

test "no slips are told for another code, however near it is" {
  expect english.decode("second zigzag vector enrich nibble") == :exact([0xc0, 0xff, 0xee, 0x43])
  expect english.compare(coffee, "second zigzag vector enrich nibble") == :another_code([])
  expect english.compare(coffee, "zombie") == :another_code([])
  expect english.compare(coffee, "zmobie")
    == :another_code([Mending { at: 0, typed: "zmobie", word: "zombie" }])
}

test "the start of my code is unfinished" {
  expect english.compare(coffee, "second zigzag vector enigma") == :unfinished(4, [])
  expect english.compare(coffee, "second zigzag vector enigma", max_slips: 0) == :unfinished(4, [])
  expect english.compare(coffee, "") == :unfinished(0, [])
  expect english.compare([], "") == :unfinished(0, [])
  expect english.compare(coffee, "second zigzg")
    == :unfinished(2, [Mending { at: 1, typed: "zigzg", word: "zigzag" }])
}

test "each kind of slip is placed, unless none is allowed" {
  (heard, expected) = each(
    ("second zigzag walnut enigma network", slip(:wrong, 2, 2)),
    ("second zigzag enigma network", slip(:missing, 2, 2)),
    ("second zigzag zig vector enigma network", slip(:repeated, 2, 2)),
    ("second zigzag vector network enigma", slip(:swapped, 3, 3)),
    ("second zigzag vector enigma network apple", slip(:extra, 5, 5)),
  )

  expect english.compare(coffee, heard) == :slips([expected], [])
  expect english.compare(coffee, heard, max_slips: 0) == :too_different
}

test "my code doesn't help to read a word" {
  expect english.compare(coffee, "second zigzag {each("vectex", "ve", "xxxxxx")} enigma network")
    == :slips([slip(:unclear, 2, 2)], [])
}

test "a word with nothing to see is extra in a list, and no word in a text" {
  words = ["second", each("", "\u{200e}"), "zigzag", "vector", "enigma", "network"]
  expect english.compare_words(coffee, words) == :slips([slip(:extra, 1, 1)], [])
  expect english.compare(coffee, words.join(" ")) == :exact_match
}

test "several slips are told in order, and a mending has its place among the heard words" {
  bytes: List<u8> = [0x01, 0x23, 0x45, 0x67, 0x89, 0xab, 0xcd, 0xef]
  expect english.encode(bytes) == "acorn circus eraser huddle memory poetry splash veteran awning"

  heard = "acorn erasre huddle poetry memory splash walnut awning"
  expect english.compare(bytes, heard) == :slips(
    [slip(:missing, 1, 1), slip(:swapped, 4, 3), slip(:wrong, 7, 6)],
    [Mending { at: 1, typed: "erasre", word: "eraser" }],
  )
  expect english.compare(bytes, heard, max_slips: 2) == :too_different
}

test "ties are settled from the start" {
  expect english.compare(coffee, "second apple enigma network")
    == :slips([slip(:missing, 1, 1), slip(:wrong, 2, 1)], [])
  expect english.compare(coffee, "second vector apple enigma network")
    == :slips([slip(:missing, 1, 1), slip(:extra, 3, 2)], [])
}

test "I can allow any number of slips" {
  heard = "apple banana cactus dragon eagle"
  expect english.compare(coffee, heard) == :too_different
  expect english.compare(coffee, heard, max_slips: each(5, 1_000_000_000, 1 << 56))
    == :slips(List.filled_by(5, at => slip(:wrong, at, at)), [])
}

test "the defaults are two edits and three slips, for a text and for a list" {
  heard = each(
    "second zigzag vector enigma nxtwxrk",
    "second zigzag vector enigma nxtwxrx",
    "apple banana cactus enigma network",
    "apple banana cactus dragon network",
  )

  expected = english.compare(coffee, heard, 2, 3)
  expect english.compare(coffee, heard) == expected
  expect english.compare_words(coffee, heard.words().list()) == expected
}

fn message(heard: Str) -> Text { "{english.compare(coffee, heard)}" }

test message {
  "sec zig vec eni net"       => "the codes match"
  "secnod zig vec eni net"    => "the codes match (heard word 1 was mended)"
  "secnod zig vectro eni net" => "the codes match (heard words 1, 3 were mended)"
  "zombie"                    => "that is another code"
  "zmobie"                    => "that is another code (heard word 1 was mended)"
  ""                          => "the code is unfinished after 0 words"
  "secnod"                    => "the code is unfinished after 1 word (heard word 1 was mended)"
  "sec zig wal eni net"       => "heard word 3 is wrong"
  "sec zig ve enigam net"     => "heard word 3 is unclear (heard word 4 was mended)"
  "sec zig zig vec eni net"   => "heard word 3 repeats the one before it"
  "app sec zig vec net"       => "heard word 1 is extra; word 4 of the code is missing"
  "zig vec net eni"           => "word 1 of the code is missing; heard words 3 and 4 are swapped"
  "appel ban cac dra eag"     => "the codes are too different"
}

test "the answer is a match or another code just when the reader says so" (
  bytes: ShortCode,
  other: ShortCode,
  draws: FewDraws,
  limits: u8,
) {
  (max_edits, max_slips) = (Int(limits) % 3, Int(limits) % 5)
  mishaps: List<Mishap> = [:drop, :repeat, :swap, :replace, :cut, :add_letter, :garble, :stop]
  words = after_mishaps(bytes, mishaps, draws)
  for held in [bytes, other] {
    answer = english.compare_words(held, words, max_edits, max_slips)
    reading = english.decode_words(words, max_edits) catch _ {
      expect answer is :unfinished(_, _) | :slips(_, _) | :too_different
      continue
    }

    expected: Comparison = match reading {
      :exact(read) => if read == held { :exact_match } else { :another_code([]) }
      :mended(read, mendings) => if read == held {
        :mended_match(mendings)
      } else {
        :another_code(mendings)
      }
    }

    expect answer == expected
  }
}
