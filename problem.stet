// Why some words couldn't be read. A position counts words from 0.
pub type Problem =
  | unknown_word(Size)                // The word at this position is like none in the lists.
  | ambiguous_word(Size, List<Text>)  // The word at this position could be any of these.
  | word_in_doubt(Size)               // The text can't say where the word at this position ends.
  | broken_alternation(Size)          // The word at this position is from the wrong list.
  | no_check_word                     // The words alternate to the end, so the end is missing.
  | wrong_check_word                  // The lists are in order, so some word was taken for another.

// The messages count from 1, as people do. They quote no words, since a code may be a secret.
Problem is Shown {
  fn text(self) -> Text {
    match self {
      :unknown_word(at) => "word {at + 1} isn't one of the code's words"
      :ambiguous_word(at, words) => "word {at + 1} could be any of {words.size} words"
      :word_in_doubt(at) => "it's unclear where word {at + 1} ends: type the words there in full, with no gap inside them"
      :broken_alternation(at) => "the alternation breaks at word {at + 1}: a word is missing, repeated, swapped or misheard there"
      :no_check_word => "the code has no check word: a word is missing or misheard at the end"
      :wrong_check_word =>
        "the check word doesn't match: a word is wrong or out of place, or the word lists differ"
    }
  }
}
