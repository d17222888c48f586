// A piece that could join either neighbor mustn't hide a word that's dropped, repeated or swapped.
import random
import spoken { Codebook, Separation }
import ./helpers { crowded_book, english, outcome }

test "a dropped word is noticed, though the last word could then be read as another" {
  expect english.decode("ability mermaid micro lounge be fore") is :exact(_)
  expect english.decode("ability mermaid microbe fore") is :exact(_)
  expect english.decode("ability mermaid micro be fore") fails :word_in_doubt(2)
}

test "a run of more than two pieces is one word in doubt, however it could be grouped" {
  (run, rest) = each(
    ("micro be fore", "zigzag vector"),
    ("micro be fore", "zigzag"),
    ("micro be fore", "zig zag"),
    ("zigza g eneral", ""),    // Either way, that's zigzag and general.
    ("gumdr op era ser", ""),  // Only gumdrop and eraser would leave no piece over.
    ("guit ar cade t ackle", "sec vec"),
  )

  expect english.decode("{run} {rest}") fails :word_in_doubt(0)
  expect english.compare([], "{run} {rest}") == english.compare([], "qqqqqq {rest}")
}

test "so it is if the two readings have different counts of words" {
  book = Codebook(english.words()[1..] + ["bebo"], Separation { min_distance: 1 })

  // It's microbe and boxcar, or else microbe, bebo and a misspelled boxcar.
  expect book.decode("micro be bo xcar zigzag vector enigma") fails :word_in_doubt(0)
}

fn typed_somehow(word: Str, edit rng: random.Rng) -> Text {
  at = rng.below(4)
  if at == 0 { word[..3] } else { "{word[..at]} {word[at..]}" }
}

// With other words before them, words that only fail the check could pass it.
fn could_pass(book: Codebook, words: [Text]) -> Bool {
  outcome(() => book.decode(words.join(" "), 0)) is :accepted(_) | :refused(:wrong_check_word)
}

test "however the words are split or cut, a mistake isn't left for the check word to catch" {
  set_time_limit(120s)
  var rng = random.new(1), accepted = 0
  book = crowded_book(edit rng)
  for _ in 0..10_000 {
    bytes = List.filled_by(5, _ => u8(rng.below(256)))
    words = book.encode_words(bytes).map(word => typed_somehow(word, edit rng))
    if outcome(() => book.decode(words.join(" "), 0)) != :accepted(:exact(bytes)) { continue }
    accepted += 1
    for at in 0..words.size {
      expect not could_pass(book, words[..at] + words[at + 1..])
      expect not could_pass(book, words[..=at] + words[at..])
      if at == 0 { continue }
      var swapped = copy words
      swapped.swap(at - 1, at)
      if at < bytes.size {
        expect not could_pass(book, swapped)
      } else if could_pass(book, swapped) {
        // The last two are from one list, so the check word does catch this, if they're read right.
        expect book.compare(bytes, swapped.join(" "), 0, 1) is :slips([told], [])
          and told.kind == :swapped
      }
    }
  }

  expect accepted > 5000
}
