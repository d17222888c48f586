import ./tests/helpers { chars_with, invisibles }

const english: Str = embed "demo/vocabulary.txt"

fn picked(vocabulary: Str, separation: Separation = Separation {}) -> Text {
  select(vocabulary.split(',').list(), separation, 9).map(word => word.spelling).join(",")
}

test "words come back in order, as the vocabulary spelled them" {
  expect picked("zebra,Tiger, walnut\r,Straße,हिन्दी") == "Straße,Tiger,walnut,zebra,हिन्दी"
}

test "what can't be said as one word is passed over" {
  expect picked(",ox,cat's,ice cream,t-shirt,route66,a.m.,ti\u{3164}ger,walnut") == "walnut"
}

test "of two that clash, the one nearer to six letters stays" {
  expect picked("carpenter,carrot") == "carrot"
  expect picked("locket,pockets") == "locket"
  expect picked("harp,carpet") == "carpet"
  expect picked("rocket,pocketbook") == "rocket"
}

test "a word counts once, however it's written" {
  expect not picked("tiger,TIGER,tiger").has(',')
  expect not picked("\u{e9}clair,e\u{301}clair").has(',')
}

test "the caller can ask for more separation, or less" {
  expect picked("carpenter,carrot", Separation { opening_size: 4 }) == "carpenter,carrot"
  expect picked("locket,pockets", Separation { min_distance: 2 }) == "locket,pockets"
  expect picked("kitten,sitting") == "kitten,sitting"
  expect picked("kitten,sitting", Separation { min_distance: 4 }) == "kitten"
  expect picked("山,川", Separation { opening_size: 1, min_distance: 1 }) == "山,川"
  expect picked("tiger", Separation { opening_size: 1 << 56, min_distance: 1 << 56 }) == ""
}

test "a greater distance also keeps a word farther from the start of another" {
  // "marble" is two edits from "gamble".
  expect picked("marble,gamblesome", Separation { min_distance: 4 }) == "gamblesome,marble"
  expect picked("marble,gamblesome", Separation { min_distance: 5 }) == "marble"
  expect picked("marble,tumblesome", Separation { min_distance: 6 }) == "marble,tumblesome"
  expect picked("marble,tumblesome", Separation { min_distance: 7 }) == "tumblesome"
}

test "a word needs as many letters as the opening, and as the distance" {
  expect picked("fox,lion", Separation { opening_size: 4, min_distance: 1 }) == "lion"
  expect picked("fox,lion", Separation { opening_size: 1, min_distance: 4 }) == "lion"
  expect picked("fox", Separation { opening_size: 1, min_distance: 4 }) == ""
  expect picked("fox", Separation { opening_size: 3, min_distance: 3 }) == "fox"
}

test "a word holds letters and their marks, and no punctuation, digits or symbols" {
  for byte in 0..128 {
    expect is_part_of_word(Char(u8(byte))) == u8(byte).is_letter()
  }

  expect "ßЖ山\u{301}\u{93f}".chars.all(is_part_of_word)
  expect not "’–、٣€🐯\u{a0}\u{200d}\u{20dd}\u{fe0f}".chars.any(is_part_of_word)
}

test "every visible letter of every script may be in a word" {
  for point in 0..0x11_0000 {
    c = Char.of(u32(point)) else continue
    is_mark = unicode.category(c) is :nonspacing_mark | :spacing_mark
    expect is_part_of_word(c)
      == ((unicode.is_letter(c) or is_mark) and not unicode.is_default_ignorable(c))
  }
}

// With so few letters, generated words often clash.
const alphabet: [Str; 4] = ["a", "b", "c", "A"]

type Letter = Int where 0 <= it < 4

test "the vocabulary's order, repeats and case make no difference" (words: List<List<Letter>>) {
  entries = words.map(word => word.map(letter => alphabet[letter]).join(""))
  expected = picked(entries.join(","))
  expect picked(entries.reversed().join(",")) == expected
  expect picked((entries.sorted() + entries).join(",")) == expected
  expect picked(entries.join(",").upper_ascii()) == expected.upper_ascii()
}

type Small = Int where 1 <= it <= 5

test "at any separation, order, repeats and case make no difference, and the picks stay" (
  words: List<List<Letter>>,
  opening_size: Small,
  min_distance: Small,
) {
  separation = Separation { opening_size, min_distance }
  entries = words.map(word => word.map(letter => alphabet[letter]).join(""))
  expected = picked(entries.join(","), separation)
  expect picked((entries.reversed() + entries).join(","), separation) == expected
  expect picked(entries.join(",").upper_ascii(), separation) == expected.upper_ascii()
  expect picked(expected, separation) == expected
}

const margins: [Str; 4] = ["\u{feff}", " ", "\r\n", "\u{3000}"]

type Margin = List<Letter> where it.size <= 4

fn margin_text(margin: Margin) -> Text { margin.map(part => margins[part]).join("") }

test "any mix of byte order marks and whitespace around the entries makes no difference" (
  words: List<(Margin, List<Letter>, Margin)>,
) {
  var plain = List<Text>(), saved = List<Text>()
  for (before, word, after) in words {
    entry = word.map(letter => alphabet[letter]).join("")
    plain.push(entry)
    saved.push("{margin_text(before)}{entry}{margin_text(after)}")
  }

  expect picked(saved.join(",")) == picked(plain.join(","))
}

// Trimming or ignoring any more would change the lists of vocabularies that have no such mark.
test "nothing else that's hard to see is trimmed, and nothing is dropped from inside an entry" {
  spaces = chars_with("White_Space")
  for c in spaces + invisibles + chars_with("Control") + chars_with("Format") {
    expected = if c == '\u{feff}' or spaces.has(c) { "walnut" } else { "" }
    expect picked("{c}walnut") == expected and picked("walnut{c}") == expected
    expect picked("wal{c}nut") == ""
  }
}

test "a real vocabulary gives well separated words from all over the alphabet" {
  vocabulary = english.words().list()
  words = select(vocabulary, Separation {}, 514)
  expect words.size == 514
  expect words.all(word => vocabulary.has(word.spelling))
  expect Set.of(words.map(word => word.spelling[..3])).size == 514
  expect Set.of(words.map(word => word.letters[0])).size >= 24
  for i, word in words {
    expect words[..i].all(other => distance(word.letters, other.letters, 2) is none)
  }
}
