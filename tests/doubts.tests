// Some texts can't say where their words end.
import random
import spoken { Codebook, Mending, Problem, Separation }
import ./helpers { coffee, crowded_book, english, outcome, slip }

test "a right code with two words split isn't read as other bytes" {
  longer: List<u8> = [0xc0, 0xa6, 0xa5, 0x98, 0x7e]
  text = "second piano pea nut lap top"
  expect english.encode(longer[..3]) == "second piano peanut laptop"
  expect english.decode(text) fails :word_in_doubt(2)
  expect english.decode("second piano pea-nut lap-top", 0) fails :word_in_doubt(2)
  expect english.compare(longer[..3], text)
    == :slips([slip(:unclear, 2, 2), slip(:unclear, 3, 3)], [])
  expect english.compare(longer, text) == :too_different
  expect english.decode("second piano pean nut lapt top") == :exact(longer)
}

test "a split word doesn't make up for one that was dropped" {
  expect english.encode([0x0c, 0x37]) == "atrium dungeon cowboy"
  expect english.decode("atrium cow boy") fails :word_in_doubt(1)
  expect english.decode("atrium cowb boy") == :exact([0x0c, 0x28])
  expect english.compare([0x0c, each(0x37, 0x28)], "atrium cow boy")
    == :slips([slip(:missing, 1, 1), slip(:unclear, 2, 1)], [])
}

test "a list's entries are never in doubt" {
  expect english.decode_words(["atrium", "cow", "boy"]) == :exact([0x0c, 0x28])
  expect english.compare_words([0x0c, 0x28], ["atrium", "cow", "boy"]) == :exact_match
}

test "a piece that could join either neighbor is refused, with or without the last word" {
  expect english.decode("yacht yellow aflo at las picnic unwrap") fails :word_in_doubt(2)
  expect english.decode("yacht yellow aflo at las picnic") fails :word_in_doubt(2)
  expect english.decode("yacht yellow afloat las picnic unwrap")
    == :exact([0xfd, 0xfd, 0x02, 0x7e, 0xa7])
  expect english.decode("yacht yellow afloat las picnic") fails :no_check_word
}

test "neither the check word nor my code settles a doubt" {
  bytes: List<u8> = [0xc0, 0xd0, 0xee, 0x42]
  text = "second sun set vector enigma soldier"
  expect english.encode(bytes) == "second sunset vector enigma soldier"
  expect english.decode(text) fails :word_in_doubt(1)
  expect english.compare(bytes, text) == :slips([slip(:unclear, 1, 1)], [])
}

test "the first word that can't be read is reported, before a break in the alternation" {
  expect english.decode("qqqqqq sun set vector enigma soldier") fails :unknown_word(0)
  expect english.decode("z sun set vector enigma soldier") fails :ambiguous_word(0, _)
  expect english.decode("second sun set qqqqqq enigma soldier") fails :word_in_doubt(1)
  expect english.decode("second second sun set vector enigma soldier") fails :word_in_doubt(2)
  expect english.decode("zig zag sun set") fails :word_in_doubt(1)
}

test "a piece that would be mended makes a doubt, and no mending" {
  expect english.decode("bazaar absent tea pot", 1) == :exact([0x14, 0x00])
  expect english.decode("bazaar absent tea pot", 2) fails :word_in_doubt(2)
  expect english.compare([0x14, 0x00], "bazaar absnet tea pot")
    == :slips([slip(:unclear, 2, 2)], [Mending { at: 1, typed: "absnet", word: "absent" }])
}

test "two runs in doubt aren't a repeat, though a split word and its whole are" {
  text = "second sun set sun set zigzag vector enigma network"
  expect english.decode(text) fails :word_in_doubt(1)
  expect english.compare(coffee, text) == :slips([slip(:extra, 1, 1), slip(:extra, 1, 2)], [])
  expect english.compare(coffee, "second zig zag zigzag vector enigma network")
    == :slips([slip(:repeated, 2, 2)], [])
}

test "a comparison goes on past a doubt, which counts once in a mending's position" {
  text = "second sun set vectro enigma soldier"
  expect english.decode(text) fails :word_in_doubt(1)
  expect english.compare([0xc0, 0xd0, 0xee, 0x42], text)
    == :slips([slip(:unclear, 1, 1)], [Mending { at: 2, typed: "vectro", word: "vector" }])
}

test "two listed words in full are two words, even if they spell a third" {
  (first, second) = ("qqe", "\u{301}qq")
  vocabulary = english.words()[3..] + [first, second, "qq\u{e9}qq"]
  book = Codebook(vocabulary, Separation { min_distance: 1 })
  expect book.compare([], "{first} {second}") == :slips([slip(:extra, 0, 0)], [])
}

test "the message says what to do about a doubt, and quotes no words" {
  expect "{Problem.word_in_doubt(2)}"
    == "it's unclear where word 3 ends: type the words there in full, with no gap inside them"
}

// The word whole, in two pieces, or cut to a start that no other word has.
fn typed_right(book: Codebook, word: Str, edit rng: random.Rng) -> Text {
  size = 1 + rng.below(word.size)
  is_cut = rng.below(2) == 0 and book.completions(word[..size]).size == 1
  if is_cut { word[..size] } else { "{word[..size]} {word[size..]}" }
}

// The positions of a code's words, and then the same with each drop, repeat and swap.
fn orders(count: Size) -> List<List<Int>> {
  right = List.filled_by(count, at => Int(at))
  var found: List<List<Int>> = [right]
  for at in 0..count {
    found.append([right[..at] + right[at + 1..], right[..=at] + right[at..]])
    if at > 0 { found.push(right[..at - 1] + [at, at - 1] + right[at + 1..]) }
  }

  found
}

test "words that are typed right are read as if they were whole, unless one is in doubt" {
  set_time_limit(120s)
  var rng = random.new(1), accepted = 0
  book = if each(false, true) { crowded_book(edit rng) } else { english }
  max_edits = each(0, 2)
  for _ in 0..300 {
    bytes = List.filled_by(rng.below(6), _ => u8(rng.below(256)))
    whole = book.encode_words(bytes)
    typed = whole.map(word => typed_right(book, word, edit rng))
    for n, order in orders(whole.size) {
      read = outcome(() => book.decode(order.map(at => typed[at]).join(" "), max_edits))
      if read is :refused(:word_in_doubt(_)) { continue }
      expect read == outcome(() => book.decode_words(order.map(at => whole[at]), max_edits))
      expect if n == 0 { read == :accepted(:exact(bytes)) } else { read is :refused(_) }
      if n == 0 { accepted += 1 }
    }
  }

  expect accepted > 150
}
