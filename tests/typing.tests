// A word may be cut short, in any case or script, and with any gap after it.
import ./helpers { ShortCode, coffee, english, greek_book, greek_words }

test "each word may be cut to three letters or more" (bytes: ShortCode, size: u8) {
  words = english.encode_words(bytes).map(word => word.first_bytes(3 + Int(size) % 6))
  expect english.decode_words(words) == :exact(bytes)
}

test "a shorter start will do if only one word has it" {
  expect english.decode("se-zi-ve-en-ne") fails :ambiguous_word(0, _)
  expect english.decode("sec zi vec eni net") == :exact(coffee)
  expect english.decode("sec z vec eni net") fails :ambiguous_word(1, candidates)
    and candidates == ["zenith", "zigzag", "zodiac", "zombie"]
}

test "an empty word isn't an abbreviation" {
  expect english.decode_words([each("", " ")]) fails :unknown_word(0)
}

test "completions narrow as letters are typed" {
  expect english.completions("") == english.words()
  expect english.completions("Zo") == ["zodiac", "zombie"]
  expect english.completions("zom") == ["zombie"]
  expect english.completions("zombie") == ["zombie"]
  expect english.completions("zombies").is_empty()
}

test "letters needn't be Latin, and are counted as letters and not as bytes" {
  book = greek_book()
  words = book.encode_words([1, 2, 3])
  expect words.all(word => greek_words().has(word))
  expect book.decode_words(words.map(word => word[..4])) == :exact([1, 2, 3])

  // A final sigma is the same letter as a capital one, and an accent may be typed after its letter.
  capitals = words.map(word => "{word[..4]}Ο\u{301}Σ")
  expect book.decode_words(capitals) == :exact([1, 2, 3])
}

test "case, and what's between the words, make no difference" {
  gap = each("  ", "-", ", ", ".", "\r\n", "\u{a0}")
  text = english.encode_words([1, 2, 3]).join(gap).upper_ascii()
  expect english.decode("{gap}{text}{gap}") == :exact([1, 2, 3])
}

test "the hyphens, commas and periods of other keyboards and typesetters separate words" {
  gap = each("، ", "،", "，", "、", "。", "। ", "\u{2010}", "\u{2011}", " – ")
  expect english.decode(english.encode_words([1, 2, 3]).join(gap)) == :exact([1, 2, 3])
}

test "brackets and quotation marks don't separate words" {
  mark = each("「", "“", "\u{ff02}", "\u{ff07}")
  expect english.decode("second{mark}zigzag vector enigma network") fails :unknown_word(0)
}
