// Which lists a vocabulary gives, and when it is refused.
import spoken { Codebook, Separation, TooFewWords }
import ./helpers { english, english_words }

test "a codebook's own words make it again" {
  expect Codebook(english.words().reversed()) == english
  expect Codebook(english_words().reversed()) == english
}

test "a vocabulary that's too small is refused" {
  expect Codebook([]) fails TooFewWords { found: 0 }
  expect Codebook(english.words()[1..]) fails TooFewWords { found: 513 }
  expect "{TooFewWords { found: 513 }}".starts_with("found 513 of the 514 ")
}

test "the advice for too few words is to try a larger opening" {
  vocabulary = english_words()[..648]
  expect Codebook(vocabulary) fails refusal
    and "{refusal}"
      == "found 513 of the 514 well separated words that are needed: "
        + "add to the vocabulary, or try a smaller min_distance, "
        + "or a larger opening_size if the words are long enough"
  expect Codebook(vocabulary, Separation { opening_size: 4 }).words().size == 514
}

fn words_found(vocabulary: [Str], separation: Separation) -> Size {
  Codebook(vocabulary, separation).words().size catch refusal { refusal.found }
}

test "moving a setting the way that the message advises finds more words" {
  vocabulary = english_words()[..each(100, 300, 648)]
  found = words_found(vocabulary, Separation {})
  advice = "{TooFewWords { found }}"
  opening_size = if advice.contains("larger opening_size") { 4 } else { 2 }
  min_distance = if advice.contains("larger min_distance") { 4 } else { 2 }
  expect words_found(vocabulary, Separation { opening_size }) > found
  expect words_found(vocabulary, Separation { min_distance }) > found
}

test "a Tibetan word of two syllables is passed over, for the dot between them" {
  (first, second) = ("\u{f56}\u{f7c}\u{f51}", "\u{f66}\u{f90}\u{f51}")
  others = english.words()[..513]
  expect Codebook(others + ["{first}\u{f0b}{second}"]) fails TooFewWords { found: 513 }
  expect Codebook(others + ["{first}{second}"]).words().has("{first}{second}")
}

fn with_ability_as(entry: Str, words: [Str]) -> List<Text> {
  expect words.has("ability")
  words.map(word => if word == "ability" { "{entry}" } else { "{word}" })
}

// An editor may put one at the start of a vocabulary's file.
test "a byte order mark around an entry doesn't change the codebook" {
  entry = each("\u{feff}ability", " \u{feff} ability\u{feff}")
  saved = Codebook(with_ability_as(entry, english.words()))
  expect saved == english and saved.words()[0] == "ability"
  expect Codebook(with_ability_as(entry, english_words())) == english
}

test "an entry with a byte order mark inside it, or another invisible character, is passed over" {
  entry = each("\u{200e}ability", "abi\u{feff}lity")
  expect Codebook(with_ability_as(entry, english.words())) fails TooFewWords { found: 513 }
}
