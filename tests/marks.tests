// Normalizing can reorder the marks on a letter, so a word that's cut between two of them may not
// begin with the same characters as the whole word does.
import spoken { Codebook }
import ./helpers { english }

const burmese = "\u{1005}\u{101e}\u{1016}\u{103c}\u{1004}\u{103a}\u{1037}"
const arabic = "\u{62a}\u{648}\u{642}\u{651}\u{64e}\u{639}"

// The English lists with these words in place of their last ones. The very last is the code for no
// bytes.
fn ending_in(words: [Text]) -> Codebook {
  Codebook(english.words()[..spoken.word_count - words.size] + words)
}

fn start_of(word: Str, size: Size) -> Text { Text.from_chars(word.char_list()[..size]) }

test "a word that's cut between two marks is read and offered like any other start" {
  (word, shortest) = each((burmese, 5), (arabic, 3))
  book = ending_in([word])
  for size in shortest..=word.char_count() {
    typed = start_of(word, size)
    expect book.decode(typed, 2) == :exact([])
    expect book.decode(typed, 0) == :exact([])
    expect book.completions(typed) == [word]
  }
}
