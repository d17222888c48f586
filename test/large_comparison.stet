// Compares codes of a million words, with no real limit on the slips. A search that filled in a
// whole table, or whose work grew with the limit, would never finish these.
import random
import spoken { Codebook, Comparison, Slip }

const vocabulary: Str = embed "../demo/vocabulary.txt"
const any_number = 1_000_000_000

fn place_three_slips(book: Codebook, bytes: [u8]) {
  var words = book.encode_words(bytes)
  words[999_000] = "xxxxxx"
  words.swap(500_000, 500_001)
  words.remove(10)
  expected: Comparison = :slips(
    [
      Slip { kind: :missing, my_at: 10, heard_at: 10 },
      Slip { kind: :swapped, my_at: 500_000, heard_at: 499_999 },
      Slip { kind: :unclear, my_at: 999_000, heard_at: 998_999 },
    ],
    [],
  )

  for max_slips in [3, any_number] {
    if book.compare(bytes, words.join(" "), max_slips: max_slips) != expected {
      panic("the three slips weren't placed")
    }
  }
}

fn slip_count(book: Codebook, bytes: [u8], words: [Str]) -> Size {
  answer = book.compare_words(bytes, words, max_slips: any_number)
  :slips(found, _) = answer else panic("no slips were told")
  found.size
}

fn main() {
  var rng = random.new(1)
  book = Codebook(vocabulary.words().list())
  bytes = List.filled_by(1_000_000, _ => u8(rng.below(256)))
  place_three_slips(book, bytes)

  // Zeros repeat every two words, so they also agree at the wrong shifts.
  place_three_slips(book, List.filled(1_000_000, u8(0)))

  words = book.encode_words(bytes)
  if book.compare_words(bytes, words.reversed()) != :too_different { panic("it wasn't refused") }
  if book.compare_words(bytes[..4], words) != :another_code([]) { panic("it's another code") }

  // Here one side is short. Without its check word, the long one is no code.
  if slip_count(book, bytes[..4], words[..bytes.size]) != bytes.size - 5 {
    panic("extra words were miscounted")
  }

  if slip_count(book, bytes, words[7..12]) != words.size - 5 {
    panic("missing words were miscounted")
  }
}
