// Normalizing can reorder the marks on a letter, so a word that's cut between two of them may not
// begin with the same characters as the whole word does.
import spoken { Codebook }
import unicode
import ./helpers { english }

const burmese = "\u{1005}\u{101e}\u{1016}\u{103c}\u{1004}\u{103a}\u{1037}"
const arabic = "\u{62a}\u{648}\u{642}\u{651}\u{64e}\u{639}"

// The English lists with these words in place of their last ones. The very last is the code for no
// bytes.
fn ending_in(words: [Text]) -> Codebook {
  Codebook(english.words()[..spoken.word_count - words.size] + words)
}

fn start_of(word: Str, size: Size) -> Text { Text.from_chars(word.char_list()[..size]) }

test "a word that's cut between two marks is read and offered like any other start" {
  (word, shortest) = each((burmese, 5), (arabic, 3))
  book = ending_in([word])
  for size in shortest..=word.char_count() {
    typed = start_of(word, size)
    expect book.decode(typed, 2) == :exact([])
    expect book.decode(typed, 0) == :exact([])
    expect book.completions(typed) == [word]
  }
}

// Some of these change places when they're normalized, and some never do. None combines with a q.
const marks: List<Char> = "\u{301}\u{308}\u{323}\u{5b7}\u{5bc}\u{64e}\u{651}\u{902}\u{93f}\u{e38}\u{e48}\u{1037}\u{103a}\u{302e}".char_list()

type Draws = List<u8> where it.size <= 4

fn orders(chars: [Char]) -> List<Text> {
  if chars.is_empty() { return [""] }
  var found = List<Text>()
  for at, first in chars {
    found.append(orders(chars[..at] + chars[at + 1..]).map(rest => "{first}{rest}"))
  }

  found
}

test "a word's starts are just those of the ways to type it" (draws: Draws, is_last: Bool) {
  ending = if is_last { "" } else { "q\u{323}\u{301}" }
  spellings =
    orders(draws.map(draw => marks[Int(draw) % marks.size])).map(order => "zzzq{order}{ending}")
  word = spellings[0]
  book = ending_in([word])
  right = spellings.filter(spelling => unicode.nfd(spelling) == unicode.nfd(word))
  for spelling in spellings {
    for size in 3..=spelling.char_count() {
      typed = start_of(spelling, size)
      if right.any(other => other.starts_with(typed)) {
        expect book.decode(typed, 0) == :exact([]) and book.decode(typed, 2) == :exact([])
        expect book.compare([], typed) == :exact_match and book.completions(typed) == [word]
      } else {
        expect book.decode(typed, 0) fails :unknown_word(0)
        expect book.completions(typed).is_empty()
      }
    }
  }
}
