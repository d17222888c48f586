// Text that's copied from a message or a page can hold characters that nobody sees.
import spoken { Mending }
import ./helpers { english }

const coffee: List<u8> = [0xc0, 0xff, 0xee, 0x42]

test "a pasted code that looks right is exact" {
  text = each(
    "\u{feff}sec zig vec eni net",
    "\u{200e}second zigzag vector enigma network",
    "\u{2068}sec\u{ad}ond zig\u{200b}zag vector enigma network\u{2069} \u{200e}",
  )

  expect english.decode(text) == :exact(coffee)
  expect english.decode(text, 0) == :exact(coffee)
}

test "invisible characters between gaps are no word, and take no position" {
  expect english.decode("second \u{200e} zigzag enigma network") fails :broken_alternation(2)
  expect english.decode("\u{200e}") fails :no_check_word
}

test "a real misspelling is still reported, and quoted with its invisible characters" {
  expect english.decode("\u{200e}secnod\u{200e} zig vec eni net")
    == :mended(coffee, [Mending { at: 0, typed: "\u{200e}secnod\u{200e}", word: "second" }])
}

test "a zero width space isn't a gap" {
  expect english.decode("second zigzag\u{200b}vector enigma network") fails :unknown_word(1)
}

test "in a list, an entry with nothing to see is an empty word" {
  expect english.decode_words([
    "second",
    "\u{200e}",
    "zigzag",
    "vector",
    "enigma",
    "network",
  ]) fails :unknown_word(1)
}

test "invisible characters don't hide the completions" {
  expect english.completions("\u{200e}ve") == ["vector", "velvet", "verdict", "veteran"]
}
