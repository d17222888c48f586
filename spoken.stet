// Spells bytes as words that are easy to tell apart, for people who compare a code aloud.
//
// This file builds the codebook. Its parts spell a code (encoding.stet), read one (reading.stet),
// find a text's words (joining.stet) and compare what was heard with a code (comparing.stet).

pub module

import ./edits
import ./frame { Symbol }
import ./gaps
import ./lookup
import ./problem
import ./selection { Word, letters_of }
import ./slips

part encoding, reading, reading_terms, joining, comparing, proofs/hearing, proofs/runs

pub type Problem = problem.Problem
pub type Separation = selection.Separation
pub type Count = selection.Count
pub type Slip = slips.Slip
pub type SlipKind = slips.Kind

// How many words a codebook has, in its two lists together.
pub const word_count = 2 * frame.list_size

// Only `found` words that are different enough from each other were found in a vocabulary.
pub data TooFewWords { found: Size }

TooFewWords is Shown {
  fn text(self) -> Text {
    "found {@found} of the {word_count} well separated words that are needed: "
      + "add to the vocabulary, or try a smaller min_distance, "
      + "or a larger opening_size if the words are long enough"
  }
}

// Two lists of words. They're kept as one, in alphabetical order, in which the lists take turns.
// So a word that's taken for its neighbor breaks the alternation, and the reader can say where.
pub type Codebook {
  internal readonly entries: List<Word>,
  // This depends on the words, so that a code from other lists is unlikely to pass the check.
  internal readonly seed: u8,
  // Every two neighboring pieces of a text are looked up here.
  index_by_letters: Map<List<Char>, Size>,
} where entries.size == word_count
  // A word that's typed in full can't be a prefix of another.
  claim every index, word in @entries {
    word.letters.size > 0 and lookup.is_only_prefix(@entries, word.letters, index)
  }

  // Nor can it be split in two when a text is read.
  claim every word in @entries { gaps.is_one_word(word.spelling) }

  claim is_index_by_letters(@index_by_letters, @entries)

Codebook is Equal

// Builds the lists from a vocabulary, whose order, repeats and case make no difference. Entries
// are trimmed of whitespace and byte order marks. Those that are then too short, or have anything
// but letters in them, are passed over.
pub fn Codebook.new(vocabulary: [Str], separation: Separation = Separation {}) -> Codebook
    fails TooFewWords {
  claim if succeeds {
    selection.is_selection(result.entries, vocabulary, separation)
  }

  claim if fails TooFewWords { found } {
    found < 514 and found == selection.select(vocabulary, separation, 514).size
  }

  entries = selection.select(vocabulary, separation, word_count)
  if entries.size != word_count { fail TooFewWords { found: entries.size } }

  prove every word in entries { gaps.is_one_word(word.spelling) } by {
    selection.a_candidate_has_no_gap(word.spelling, separation)
  }

  var hash: u32 = 0
  for word in entries { hash = word.hash(hash) }
  Codebook { index_by_letters: index_by_letters(entries), entries, seed: u8.wrap(hash) }
}

fn index_by_letters(words: [Word]) -> Map<List<Char>, Size> {
  claim is_index_by_letters(result, words)

  var map = Map<List<Char>, Size>()
  for index, word in words { map[word.letters] = index }
  map
}

// Returns the words of both lists, in order. As a vocabulary, with the same separation, they make
// this codebook again.
pub fn Codebook.words(self) -> List<Text> { @entries.map(word => word.spelling) }

// Returns the list for the first, third, fifth… byte, and the list for the others. Each has the
// words for 0 to 255, and then one that's only ever a check word.
pub fn Codebook.lists(self) -> (List<Text>, List<Text>) { (@list(0), @list(1)) }

fn Codebook.list(self, side: frame.Side) -> List<Text> {
  List.filled_by(frame.list_size, place => @spelling_of(Symbol { side, place }))
}

// The claims are written in these terms.

spec fn is_index_by_letters(map: Map<List<Char>, Size>, words: [Word]) -> Bool {
  (every word in words { map.has(word.letters) })
    and every letters, index in map { index < words.size and words[index].letters == letters }
}
