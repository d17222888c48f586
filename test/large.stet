// Runs the built package on far more than a pairing code needs.
import random
import spoken { Codebook }

fn made_up_word(edit rng: random.Rng) -> Text {
  var word = ""
  for _ in 0..3 + rng.below(10) { word.push('a' + u8(rng.below(26))) }
  word
}

fn main() {
  var rng = random.new(1)
  vocabulary = List.filled_by(500_000, _ => made_up_word(edit rng))
  book = Codebook(vocabulary)

  bytes = List.filled_by(1_000_000, _ => u8(rng.below(256)))
  var words = book.encode_words(bytes)
  if book.decode(words.join(" ")) != :exact(bytes) { panic("the bytes didn't come back") }

  pasted = "\u{feff}".repeat(1_000_000) + words.join("\u{200e} \u{200b} \u{ad}")
  if book.decode(pasted) != :exact(bytes) { panic("invisible characters changed the reading") }

  words.remove(654_321)
  _ = book.decode_words(words) catch problem {
    if problem == :broken_alternation(654_321) { return }
    fail problem
  }

  panic("the dropped word wasn't noticed")
}
