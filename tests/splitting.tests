// Someone who hears "zigzag" may well write "zig zag".
import random
import spoken { Codebook, Mending, Problem, Separation }
import ./helpers {
  ShortCode, coffee, crowded_book, english, greek_book, outcome, plain_outcome, plain_words, slip,
}
import ./mishaps { ManyDraws, after_mishaps }

// The bytes whose code starts with these words.
fn bytes_for(words: Str) -> List<u8> {
  words.words().map(word => u8((english.words().find(word) else panic("{word} isn't listed")) / 2))
}

// Pieces that are read as one word.

test "two pieces that spell a word are that word, and no mending" {
  text = each(
    "second zig zag vector enigma net work",
    "Second, Zig-Zag, Vector, Enigma, NET.WORK",
    "sec zig\u{200e} zag vec eni net",
    "second zig – \u{200b}\r\n zag vector enigma networ、k",
  )

  max_edits = each(0, 2)
  expect english.decode(text, max_edits) == :exact(coffee)
  expect english.compare(coffee, text, max_edits) == :exact_match
}

test "two pieces are joined even if neither is a word" {
  expect english.decode("up date week end lounge") == :exact([0xe7, 0xf7])
  expect english.compare(coffee, "up date week end lounge") == :another_code([])
}

test "a joined word counts once in a mending's position" {
  text = "secnod zig zag vectro enigma network"
  mendings: List<Mending> = [
    Mending { at: 0, typed: "secnod", word: "second" },
    Mending { at: 2, typed: "vectro", word: "vector" },
  ]

  expect english.decode(text) == :mended(coffee, mendings)
  expect english.compare(coffee, text) == :mended_match(mendings)
}

test "a joined word counts once in a problem's position" {
  expect english.decode("second zig zag enigma net work") fails :broken_alternation(2)
  expect english.decode("second zig zag vectex enigma net work") fails :ambiguous_word(2, words)
    and words == ["vector", "vortex"]
}

test "a joined word counts once in a comparison's counts" {
  expect english.compare(coffee, "second zig zag") == :unfinished(2, [])
  expect english.compare(coffee, "second zig zag walnut enigma net work")
    == :slips([slip(:wrong, 2, 2)], [])
  expect english.compare(coffee, "second zig zag vector net work enigma")
    == :slips([slip(:swapped, 3, 3)], [])
}

test "pieces may be in any script, case or normal form" {
  book = greek_book()
  text = "{book.encode([])[..4]}{each(" ός", " Ο\u{301}Σ", "ο \u{301}ς")}"
  expect book.decode(text, 0) == :exact([])
}

test "a piece that takes more edits than are allowed is no word, and is joined" {
  bytes = bytes_for("dustpan")
  text = "dust pan {english.encode_words(bytes)[1]}"  // "pan" is two edits from piano.
  expect english.decode(text, each(0, 1)) == :exact(bytes)
  expect english.compare(bytes, text, each(0, 1)) == :exact_match
  expect english.decode(text, 2) fails :word_in_doubt(0)
}

// Pieces that stay apart.

test "an abbreviation, a misspelling or three pieces aren't joined" {
  expect english.decode("second zig {each("za", "zog")} vector enigma network") fails :unknown_word(
    2
  )
  expect english.decode("second zigzag vector enigma ne tw ork") fails :ambiguous_word(4, _)
}

test "a list's entries aren't joined" {
  words = ["second", "zig", "zag", "vector", "enigma", "network"]
  expect english.decode_words(words) fails :unknown_word(2)
  expect english.compare_words(coffee, words) == :slips([slip(:extra, 2, 2)], [])
}

test "a list's entries are never in doubt" {
  expect english.decode_words(["atrium", "cow", "boy"]) == :exact([0x0c, 0x28])
  expect english.compare_words([0x0c, 0x28], ["atrium", "cow", "boy"]) == :exact_match
}

test "two listed words in full are two words, even if they spell a third" {
  (first, second) = ("qqe", "\u{301}qq")
  vocabulary = english.words()[3..] + [first, second, "qq\u{e9}qq"]
  book = Codebook(vocabulary, Separation { min_distance: 1 })
  expect book.compare([], "{first} {second}") == :slips([slip(:extra, 0, 0)], [])
}

// Texts that can't say where their words end.

test "two abbreviations that happen to spell a word are in doubt" {
  bytes = bytes_for("boxcar caramel")
  check = english.encode_words(bytes)[2]
  expect english.decode("box car {check}", each(0, 2)) fails :word_in_doubt(0)
  expect english.compare(bytes, "box car {check}") is :slips([_, _], [])
  expect english.decode("box cara {check}") == :exact(bytes)
}

test "a piece that would be mended makes a doubt, and no mending" {
  expect english.decode("bazaar absent tea pot", 1) == :exact([0x14, 0x00])
  expect english.decode("bazaar absent tea pot", 2) fails :word_in_doubt(2)
  expect english.compare([0x14, 0x00], "bazaar absnet tea pot")
    == :slips([slip(:unclear, 2, 2)], [Mending { at: 1, typed: "absnet", word: "absent" }])
}

test "a piece that could join either neighbor is in doubt" {
  expect english.decode("make up date") fails :word_in_doubt(0)
  expect english.decode("second be fore st") fails :word_in_doubt(1)
}

test "a piece that could join either neighbor is refused, with or without the last word" {
  expect english.decode("yacht yellow aflo at las picnic unwrap") fails :word_in_doubt(2)
  expect english.decode("yacht yellow aflo at las picnic") fails :word_in_doubt(2)
  expect english.decode("yacht yellow afloat las picnic unwrap")
    == :exact([0xfd, 0xfd, 0x02, 0x7e, 0xa7])
  expect english.decode("yacht yellow afloat las picnic") fails :no_check_word
}

test "a run of more than two pieces is one word in doubt, however it could be grouped" {
  (run, rest) = each(
    ("micro be fore", "zigzag vector"),
    ("micro be fore", "zigzag"),
    ("micro be fore", "zig zag"),
    ("zigza g eneral", ""),    // Either way, that's zigzag and general.
    ("gumdr op era ser", ""),  // Only gumdrop and eraser would leave no piece over.
    ("guit ar cade t ackle", "sec vec"),
  )

  expect english.decode("{run} {rest}") fails :word_in_doubt(0)
  expect english.compare([], "{run} {rest}") == english.compare([], "qqqqqq {rest}")
}

test "a long run is in doubt even if its groupings have different counts of words" {
  book = Codebook(english.words()[1..] + ["bebo"], Separation { min_distance: 1 })

  // It's microbe and boxcar, or else microbe, bebo and a misspelled boxcar.
  expect book.decode("micro be bo xcar zigzag vector enigma") fails :word_in_doubt(0)
}

test "neither the check word nor my code settles a doubt" {
  bytes: List<u8> = [0xc0, 0xd0, 0xee, 0x42]
  text = "second sun set vector enigma soldier"
  expect english.encode(bytes) == "second sunset vector enigma soldier"
  expect english.decode(text) fails :word_in_doubt(1)
  expect english.compare(bytes, text) == :slips([slip(:unclear, 1, 1)], [])
}

test "the first word that can't be read is reported, before a break in the alternation" {
  expect english.decode("qqqqqq sun set vector enigma soldier") fails :unknown_word(0)
  expect english.decode("z sun set vector enigma soldier") fails :ambiguous_word(0, _)
  expect english.decode("second sun set qqqqqq enigma soldier") fails :word_in_doubt(1)
  expect english.decode("second second sun set vector enigma soldier") fails :word_in_doubt(2)
  expect english.decode("zig zag sun set") fails :word_in_doubt(1)
}

test "two runs in doubt aren't a repeat, though a split word and its whole are" {
  text = "second sun set sun set zigzag vector enigma network"
  expect english.decode(text) fails :word_in_doubt(1)
  expect english.compare(coffee, text) == :slips([slip(:extra, 1, 1), slip(:extra, 1, 2)], [])
  expect english.compare(coffee, "second zig zag zigzag vector enigma network")
    == :slips([slip(:repeated, 2, 2)], [])
}

test "a comparison goes on past a doubt, which counts once in a mending's position" {
  text = "second sun set vectro enigma soldier"
  expect english.decode(text) fails :word_in_doubt(1)
  expect english.compare([0xc0, 0xd0, 0xee, 0x42], text)
    == :slips([slip(:unclear, 1, 1)], [Mending { at: 2, typed: "vectro", word: "vector" }])
}

test "the message says what to do about a doubt, and quotes no words" {
  expect "{Problem.word_in_doubt(2)}"
    == "it's unclear where word 3 ends: type the words there in full, with no gap inside them"
}

// No way of splitting words gives other bytes, or hides a mistake.

test "a right code with two words split isn't read as other bytes" {
  longer: List<u8> = [0xc0, 0xa6, 0xa5, 0x98, 0x7e]
  text = "second piano pea nut lap top"
  expect english.encode(longer[..3]) == "second piano peanut laptop"
  expect english.decode(text) fails :word_in_doubt(2)
  expect english.decode("second piano pea-nut lap-top", 0) fails :word_in_doubt(2)
  expect english.compare(longer[..3], text)
    == :slips([slip(:unclear, 2, 2), slip(:unclear, 3, 3)], [])
  expect english.compare(longer, text) == :too_different
  expect english.decode("second piano pean nut lapt top") == :exact(longer)
}

test "a split word doesn't make up for one that was dropped" {
  expect english.encode([0x0c, 0x37]) == "atrium dungeon cowboy"
  expect english.decode("atrium cow boy") fails :word_in_doubt(1)
  expect english.decode("atrium cowb boy") == :exact([0x0c, 0x28])
  expect english.compare([0x0c, each(0x37, 0x28)], "atrium cow boy")
    == :slips([slip(:missing, 1, 1), slip(:unclear, 2, 1)], [])
}

test "a dropped word is noticed, though the last word could then be read as another" {
  expect english.decode("ability mermaid micro lounge be fore") is :exact(_)
  expect english.decode("ability mermaid microbe fore") is :exact(_)
  expect english.decode("ability mermaid micro be fore") fails :word_in_doubt(2)
}

test "a repeated abbreviation isn't taken for one word" {
  bytes = bytes_for("second pompom vector")
  check = english.encode_words(bytes)[3]
  expect english.decode("second pom vector {check}") == :exact(bytes)
  expect english.decode("second pom pom vector {check}") fails :word_in_doubt(1)
  expect english.compare(bytes, "second pom pom vector {check}")
    == :slips([slip(:unclear, 1, 1)], [])
}

// Joined, one of these codes in 256 would pass the check with other bytes.
test "if the words around a dropped one spell a word, that doubt is told in place of the break" {
  (first, second, typed) = each(("cowboy", "boycott", "boy"), ("teapot", "pivot", "pot"))
  for dropped in english.lists().0[..256] {
    code = english.encode_words(bytes_for("second {first} {dropped} {second} vector"))
    (start, end) = ("second {first[..3]}", "{typed} vector {code[5]}")
    _ = english.decode("{start} {dropped} {end}")
    expect english.decode("{start} {end}") fails :word_in_doubt(1)
  }
}

// Every right way to type a word, other than whole: in two pieces, or cut to a start that no other
// word has.
fn splits_and_cuts(book: Codebook, word: Str) -> List<Text> {
  var ways = List<Text>()
  for size in 1..word.size {
    ways.push("{word[..size]} {word[size..]}")
    if book.completions(word[..size]).size == 1 { ways.push(word[..size]) }
  }

  ways
}

fn one_of(ways: [Text], edit rng: random.Rng) -> Text { ways[rng.below(ways.size)] }

// The positions of a code's words, and then the same with each drop, repeat and swap.
fn right_and_wrong_orders(count: Size) -> List<List<Int>> {
  right = List.filled_by(count, at => Int(at))
  var found: List<List<Int>> = [right]
  for at in 0..count {
    found.append([right[..at] + right[at + 1..], right[..=at] + right[at..]])
    if at > 0 { found.push(right[..at - 1] + [at, at - 1] + right[at + 1..]) }
  }

  found
}

test "words that are typed right are read as if they were whole, unless one is in doubt" {
  set_time_limit(120s)
  var rng = random.new(1), accepted = 0
  book = if each(false, true) { crowded_book(edit rng) } else { english }
  max_edits = each(0, 2)
  for _ in 0..300 {
    bytes = List.filled_by(rng.below(6), _ => u8(rng.below(256)))
    whole = book.encode_words(bytes)
    typed = whole.map(word => one_of([word] + splits_and_cuts(book, word), edit rng))
    for n, order in right_and_wrong_orders(whole.size) {
      read = outcome(() => book.decode(order.map(at => typed[at]).join(" "), max_edits))
      if read is :refused(:word_in_doubt(_)) { continue }
      expect read == outcome(() => book.decode_words(order.map(at => whole[at]), max_edits))
      expect if n == 0 { read == :accepted(:exact(bytes)) } else { read is :refused(_) }
      if n == 0 { accepted += 1 }
    }
  }

  expect accepted > 150
}

// With other words before them, words that only fail the check could pass it.
fn could_pass(book: Codebook, words: [Text]) -> Bool {
  outcome(() => book.decode(words.join(" "), 0)) is :accepted(_) | :refused(:wrong_check_word)
}

test "however the words are split or cut, a mistake isn't left for the check word to catch" {
  set_time_limit(120s)
  var rng = random.new(1), accepted = 0
  book = crowded_book(edit rng)
  for _ in 0..10_000 {
    bytes = List.filled_by(5, _ => u8(rng.below(256)))
    words = book.encode_words(bytes).map(word => one_of(splits_and_cuts(book, word), edit rng))
    if outcome(() => book.decode(words.join(" "), 0)) != :accepted(:exact(bytes)) { continue }
    accepted += 1
    for at in 0..words.size {
      expect not could_pass(book, words[..at] + words[at + 1..])
      expect not could_pass(book, words[..=at] + words[at..])
      if at == 0 { continue }
      var swapped = copy words
      swapped.swap(at - 1, at)
      if at < bytes.size {
        expect not could_pass(book, swapped)
      } else if could_pass(book, swapped) {
        // The last two are from one list, so the check word does catch this, if they're read right.
        expect book.compare(bytes, swapped.join(" "), 0, 1) is :slips([told], [])
          and told.kind == :swapped
      }
    }
  }

  expect accepted > 5000
}

// The slow model in helpers.tests finds the same words.

test "every word is read, wherever it's split, unless both pieces are words" {
  for word in english.words() {
    for at in 1..word.size {
      pieces = [word[..at], word[at..]]
      expected = plain_words(pieces, 2)
      expect english.compare([], pieces.join(" ")) == english.compare_words([], expected)
      expect outcome(() => english.decode(pieces.join("-"))) == plain_outcome(expected, 2)
    }
  }
}

test "the reader and the comparison both find the words that a plain model does" (
  bytes: ShortCode,
  draws: ManyDraws,
  limit: u8,
) {
  typed = after_mishaps(bytes, [:split, :cut, :add_letter, :repeat, :drop], draws)
  pieces = typed.filter(piece => not piece.is_empty())
  (text, max_edits) = (pieces.join(" "), Int(limit) % 3)
  words = plain_words(pieces, max_edits)
  expect outcome(() => english.decode(text, max_edits)) == plain_outcome(words, max_edits)
  expect english.compare(bytes, text, max_edits, 99)
    == english.compare_words(bytes, words, max_edits, 99)
}
