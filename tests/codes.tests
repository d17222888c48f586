// Bytes come back from their code, and a mistake in it is noticed.
import spoken { Codebook, Separation }
import ./helpers { ShortCode, coffee, english, english_words }

test "the lists and the format stay as they are, so that old codes can be read" {
  expect english.encode([]) == "zombie"
  expect english.encode([0, 0, 0]) == "ability absent ability beggar"
  expect english.encode(coffee) == "second zigzag vector enigma network"
}

// Any other word in the lists would almost surely change the check word.
test "the lists for another separation stay as they are" {
  book = Codebook(english_words(), Separation { opening_size: 4, min_distance: 2 })
  expect book.encode(coffee) == "second zipper vector engine gerbil"
}

test "the lists for another script stay as they are" {
  letters = "абвгдежзиклмнопрстуфхцчшэюя".char_list()
  vocabulary = letters.flat_map(a => letters.map(b => "{a}{b}ёжß"))
  book = Codebook(vocabulary, Separation { opening_size: 2, min_distance: 1 })
  expect book.encode(coffee) == "хаёжß ячёжß эюёжß жюёжß уяёжß"
}

test "every byte has its own word in each list" {
  (first, second) = english.lists()
  expect Set.of(first + second).size == 514
  for byte in 0..256 {
    words = english.encode_words([u8(byte), u8(byte)])
    expect words[0] == first[byte] and words[1] == second[byte] and second.has(words[2])
    expect english.decode_words(words) == :exact([u8(byte), u8(byte)])
  }
}

test "bytes come back exactly" (bytes: List<u8>) {
  expect english.decode(english.encode(bytes)) == :exact(bytes)
}

test "zeros keep their count" {
  zeros = List.filled(each(0, 1, 2, 255, 256, 257, 1000), u8(0))
  expect english.decode(english.encode(zeros)) == :exact(zeros)
}

test "no words aren't the code for no bytes" {
  expect english.decode(each("", " - ")) fails :no_check_word
}

test "dropping, repeating or swapping words is noticed" (bytes: ShortCode) {
  words = english.encode_words(bytes)
  for at in 0..words.size {
    expect english.decode_words(words[..at] + words[at + 1..]) fails _
    expect english.decode_words(words[..=at] + words[at..]) fails _
    expect english.decode_words(words[..at]) fails :no_check_word
    if at > 0 {
      var swapped = copy words
      swapped.swap(at - 1, at)
      expect english.decode_words(swapped) fails _
    }
  }
}

test "the message says where a word went missing" {
  var words = english.encode_words([1, 2, 3, 4, 5])
  words.remove(2)
  expect english.decode_words(words) fails :broken_alternation(2)
  expect "{spoken.Problem.broken_alternation(2)}".starts_with("the alternation breaks at word 3:")
}

test "mistakes are noticed in a text of abbreviations and misspellings" {
  expect english.decode("sec-zigzga-vec-enigam-net") is :mended(_, _)
  expect english.decode("sec-vec-enigam-net") fails :broken_alternation(1)
  expect english.decode("sec-zigzga-zig-vec-enigam-net") fails :broken_alternation(2)
  expect english.decode("sec-vec-zigzga-enigam-net") fails :broken_alternation(1)
  expect english.decode("sec-zigzga-vec-net-enigam") fails :wrong_check_word
}

test "an unknown word's position is reported" {
  var words = english.encode_words([1, 2, 3])
  words[1] = "qqqqqq"
  expect english.decode_words(words) fails :unknown_word(1)
  expect "{spoken.Problem.unknown_word(1)}" == "word 2 isn't one of the code's words"
}

test "the first unknown word is reported, even after a break in the alternation" {
  expect english.decode("second vector qqqqqq z") fails :unknown_word(2)
  expect english.decode("second vector z qqqqqq") fails :ambiguous_word(2, _)
}

// Each word moves up by one place in its list, so the check word would move with the byte's word.
test "a code from slightly different lists is refused" {
  other = Codebook(english.words()[2..] + ["zzzqqq", "zzyxxx"])
  expect other.decode(english.encode([9])) fails :wrong_check_word
}

test "lists that differ slightly can still accept some of each other's codes" {
  other = Codebook(english_words() + ["literal"])
  expect other.words().has("literal") and not other.words().has("perfume")
  expect english.words().has("perfume")

  shared = "vibrant village violin volcano roadway"
  expect english.decode(shared) == :exact([0xf0, 0xf1, 0xf2, 0xf3])
  expect other.decode(shared) == :exact([0xf0, 0xf1, 0xf2, 0xf3])
  expect other.decode("second zigzag vector enigma network") fails :no_check_word
}
