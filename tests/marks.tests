// Normalizing can reorder the marks on a letter, so a word that's cut between two of them may not
// begin with the same characters as the whole word does.
import spoken { Codebook, Mending }
import unicode
import ./helpers { english, slip }

const burmese = "\u{1005}\u{101e}\u{1016}\u{103c}\u{1004}\u{103a}\u{1037}"
const arabic = "\u{62a}\u{648}\u{642}\u{651}\u{64e}\u{639}"

// The English lists with these words in place of their last ones. The very last is the code for no
// bytes.
fn ending_in(words: [Text]) -> Codebook {
  Codebook(english.words()[..spoken.word_count - words.size] + words)
}

fn start_of(word: Str, size: Size) -> Text { Text.from_chars(word.char_list()[..size]) }

test "a word that's cut between two marks is read and offered like any other start" {
  (word, shortest) = each((burmese, 5), (arabic, 3))
  book = ending_in([word])
  for size in shortest..=word.char_count() {
    typed = start_of(word, size)
    expect book.decode(typed, 2) == :exact([])
    expect book.decode(typed, 0) == :exact([])
    expect book.completions(typed) == [word]
  }
}

test "an accent that makes one character with its letter is still an edit if it's missing" {
  book = ending_in(["zombi\u{1ec7}"])
  typed = "zombi{each("\u{ea}", "\u{1eb9}", "e\u{302}", "e")}"
  expect book.decode(typed) == :mended([], [Mending { at: 0, typed, word: "zombi\u{1ec7}" }])
  expect book.decode(typed, 0) fails :unknown_word(0)
  expect book.completions(typed).is_empty()
}

test "a mark that's missing from an earlier letter is an edit" {
  book = ending_in(["zzzq\u{323}q\u{301}"])
  expect book.decode("zzzqq\u{301}") is :mended(_, [_])
}

test "a cut that's the first letters of another word is read as that one, and both are offered" {
  words: List<Text> = ["zq\u{301}aaa", "zq\u{301}\u{323}www"]
  book = ending_in(words)
  expect book.compare([], "zq\u{301}") == :slips([slip(:wrong, 0, 0)], [])
  expect book.completions("zq\u{301}") == words
}

test "a cut that's a misspelling of another word is mended to that one, if edits are allowed" {
  (typed, other, word) = ("zzzq\u{301}", "zyzq\u{301}", "zzzq\u{301}\u{323}www")
  book = ending_in([other, word])
  expect book.compare([], typed)
    == :slips([slip(:wrong, 0, 0)], [Mending { at: 0, typed, word: other }])
  expect book.decode(typed, 0) == :exact([])
  expect book.completions(typed) == [word]
}

test "a cut that several words have is ambiguous" {
  words: List<Text> = ["zq\u{301}\u{323}www", "zq\u{301}\u{331}aaa"]
  expect ending_in(words).decode("zq\u{301}") fails :ambiguous_word(0, named) and named == words
}

test "a cut that two words have is read as the one that it would be mended to" {
  (typed, far, near) = ("zq\u{301}", "zq\u{323}\u{301}aaaa", "zq\u{331}\u{301}w")
  book = ending_in([far, near])
  expect book.encode([]) == near
  expect book.completions(typed) == [far, near]
  expect book.decode(typed, 2) == :exact([])
  expect book.decode(typed, each(0, 1)) fails :ambiguous_word(0, named) and named == [far, near]
}

test "the first letters of several words are ambiguous, and a word that they cut is named too" {
  words: List<Text> = ["q\u{301}aaaa", "q\u{301}bbbb", "q\u{323}\u{301}www"]
  book = ending_in(words)
  expect book.decode("q\u{301}") fails :ambiguous_word(0, named) and named == words
  expect book.completions("q\u{301}") == words
}

test "a word may be typed as two pieces that part between two marks" {
  expect ending_in([burmese]).decode("{start_of(burmese, 6)} \u{1037}", each(0, 2)) == :exact([])
}

// Some of these change places when they're normalized, and some never do. None combines with a q.
const marks: List<Char> = "\u{301}\u{308}\u{323}\u{5b7}\u{5bc}\u{64e}\u{651}\u{902}\u{93f}\u{e38}\u{e48}\u{1037}\u{103a}\u{302e}".char_list()

type Draws = List<u8> where it.size <= 4

fn permutations(chars: [Char]) -> List<Text> {
  if chars.is_empty() { return [""] }
  var found = List<Text>()
  for at, first in chars {
    found.append(permutations(chars[..at] + chars[at + 1..]).map(rest => "{first}{rest}"))
  }

  found
}

test "a word's starts are just those of the ways to type it" (draws: Draws, is_last: Bool) {
  ending = if is_last { "" } else { "q\u{323}\u{301}" }
  spellings = permutations(draws.map(draw => marks[Int(draw) % marks.size]))
    .map(order => "zzzq{order}{ending}")
  word = spellings[0]
  book = ending_in([word])
  right = spellings.filter(spelling => unicode.nfd(spelling) == unicode.nfd(word))
  for spelling in spellings {
    for size in 3..=spelling.char_count() {
      typed = start_of(spelling, size)
      if right.any(other => other.starts_with(typed)) {
        expect book.decode(typed, 0) == :exact([]) and book.decode(typed, 2) == :exact([])
        expect book.compare([], typed) == :exact_match and book.completions(typed) == [word]
      } else {
        expect book.decode(typed, 0) fails :unknown_word(0)
        expect book.completions(typed).is_empty()
      }
    }
  }
}
