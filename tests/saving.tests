// An editor may put a byte order mark at the start of a vocabulary's file.
import spoken { Codebook, TooFewWords }
import ./helpers { english, english_words }

fn with_ability_as(entry: Str, words: [Str]) -> List<Text> {
  expect words.has("ability")
  words.map(word => if word == "ability" { "{entry}" } else { "{word}" })
}

test "a byte order mark around an entry doesn't change the codebook" {
  entry = each("\u{feff}ability", " \u{feff} ability\u{feff}")
  saved = Codebook(with_ability_as(entry, english.words()))
  expect saved == english and saved.words()[0] == "ability"
  expect Codebook(with_ability_as(entry, english_words())) == english
}

test "an entry with a mark inside it, or with another invisible character, is passed over" {
  entry = each("\u{200e}ability", "abi\u{feff}lity")
  expect Codebook(with_ability_as(entry, english.words())) fails TooFewWords { found: 513 }
}
