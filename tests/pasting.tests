// Text that's copied from a message or a page can hold characters that nobody sees.
import spoken { Mending, Reading }
import ./helpers { ShortCode, coffee, english, greek_book, invisibles, outcome, plain_words }
import ./mishaps { FewDraws, after_mishaps }

test "a pasted code that looks right is exact" {
  text = each(
    "\u{feff}sec zig vec eni net",
    "\u{200e}second zigzag vector enigma network",
    "\u{2068}sec\u{ad}ond zig\u{200b}zag vector enigma network\u{2069} \u{200e}",
  )

  expect english.decode(text) == :exact(coffee)
  expect english.decode(text, 0) == :exact(coffee)
}

test "invisible characters between gaps are no word, and take no position" {
  expect english.decode("second \u{200e} zigzag enigma network") fails :broken_alternation(2)
  expect english.decode("\u{200e}") fails :no_check_word
}

test "a real misspelling is still reported, and quoted with its invisible characters" {
  expect english.decode("\u{200e}secnod\u{200e} zig vec eni net")
    == :mended(coffee, [Mending { at: 0, typed: "\u{200e}secnod\u{200e}", word: "second" }])
}

test "a zero width space isn't a gap" {
  expect english.decode("second zigzag\u{200b}vector enigma network") fails :unknown_word(1)
}

test "in a list, an entry with nothing to see is an empty word" {
  expect english.decode_words([
    "second",
    "\u{200e}",
    "zigzag",
    "vector",
    "enigma",
    "network",
  ]) fails :unknown_word(1)
}

test "invisible characters don't hide the completions" {
  expect english.completions("\u{200e}ve") == ["vector", "velvet", "verdict", "veteran"]
}

test "every invisible character is ignored, wherever it stands" {
  for c in invisibles {
    expect english.decode("{c}s{c}ec{c} {c}{c} zig-{c}-vec eni net {c}", 0) == :exact(coffee)
    expect english.decode_words(["{c} sec {c}", "z{c}ig", "vec", "eni", "net"], 0) == :exact(coffee)
    expect english.completions("{c}z{c}o{c}") == ["zodiac", "zombie"]
    expect english.completions("{c}").size == spoken.word_count
  }
}

test "an invisible character doesn't keep an accent from its letter" {
  book = greek_book()
  word = book.encode([])
  for c in invisibles {
    expect book.decode("{word[..4]}ο{c}\u{301}ς", 0) == :exact([])
  }
}

// These are a control, a format character and a blank symbol.
test "a character that's hard to see, but that Unicode doesn't call ignorable, is an edit" {
  typed = "sec{each('\u{1}', '\u{600}', '\u{2800}')}ond"
  expect english.decode("{typed} zig vec eni net")
    == :mended(coffee, [Mending { at: 0, typed, word: "second" }])
}

// Each stray is a place in the text, and which invisible character goes there.
fn with_invisibles(text: Str, strays: [(u8, u16)]) -> Text {
  var chars = text.char_list()
  for (place, which) in strays {
    chars.insert(Int(place) % (chars.size + 1), invisibles[Int(which) % invisibles.size])
  }

  Text.from_chars(chars)
}

// The same reading, with its mendings quoting these words.
fn quoting(reading: Reading, words: [Str]) -> Reading {
  :mended(bytes, mendings) = reading else return reading
  :mended(bytes, mendings.map(mending => Mending { ..mending, typed: words[mending.at] }))
}

test "invisible characters change no reading, problem or completion" (
  bytes: ShortCode,
  draws: FewDraws,
  strays: List<(u8, u16)>,
  max_edits: u8,
) {
  limit = Int(max_edits) % 4
  typed = after_mishaps(bytes, [:drop_letter, :add_letter, :split, :merge, :cut], draws).join(" ")
  pasted = with_invisibles(typed, strays)
  (typed_list, pasted_list) = (typed.split(' ').list(), pasted.split(' ').list())
  pasted_pieces = pasted_list.filter(piece => not piece.chars.all(c => invisibles.has(c)))
  pasted_words = plain_words(pasted_pieces, limit)

  expect outcome(() => english.decode(pasted, limit))
    == outcome(() => quoting(english.decode(typed, limit), pasted_words))
  expect outcome(() => english.decode_words(pasted_list, limit))
    == outcome(() => quoting(english.decode_words(typed_list, limit), pasted_list))
  for at, word in pasted_list {
    expect english.completions(word) == english.completions(typed_list[at])
  }
}
