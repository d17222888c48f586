// Finds the word that someone meant by what they typed.
//
// It always searches both lists. If it tried only the list whose turn it is, then after a dropped
// word it could find a likeness there, and hide the break.
//
// A *prefix* of a word is its first letters, just as they stand. A *start* is a prefix, or else the
// word cut between two marks on one letter (see marks.stet).

import ./edits { distance, edit_count }
import ./marks
import ./selection { Separation, Word }

// What was found, as indexes in the words that were searched.
pub type Found =
  | start_of(Size)  // It's this word, in full or cut short.
  | closest(Size)   // It's a small misspelling of this one.
  | several(List<Size>)
  | nothing

// The first of these readings that fits is the answer.
//  1. It's a prefix of just one word.
//  2. It's a prefix of none, and a small misspelling of the one that's closest.
//  3. It's a start of one word, or of several.
//  4. It's a small misspelling, and several words are closest.
// A cut between two marks doesn't count until 3, or a word that's whole or has one edit could be
// mistaken for such a cut of another.
pub fn find(words: [Word], typed: [Char], max_edits: Size) -> Found {
  claim match result {
    :start_of(index) => means(words, typed, index, max_edits) and is_start(words[index], typed)
    :closest(index) => means(words, typed, index, max_edits) and not is_start(words[index], typed)
    :several(indexes) => indexes.size > 1 and are_the_candidates(words, typed, max_edits, indexes)
    :nothing => every word in words { not could_mean(words, typed, max_edits, word) }
  }

  claim every index in 0..words.size {
    if means(words, typed, index, max_edits) {
      result is :start_of(found) | :closest(found) and found == index
    }
  }

  claim every index in 0..words.size {
    if typed.size > 0 and is_only_prefix(words, typed, index) {
      result is :start_of(found) and found == index
    }
  }

  if typed.is_empty() { return :nothing }
  prefixed = indexes_where(words, word => word.letters.starts_with(typed))
  if prefixed is [index] { return :start_of(index) }

  closest: List<Size> = if prefixed.is_empty() { mendable_to(words, typed, max_edits) } else { [] }

  prove every index in 0..words.size {
    means_by_letters(words, typed, index, max_edits) == (closest.size == 1 and closest[0] == index)
  }

  // Without a mark at its end, it starts just the words that were found above.
  started = if marks.ends_in_mark(typed) { starting_with(words, typed) } else { prefixed }

  prove every index, word in words { started.has(index) == is_start(word, typed) }

  // A word that's only cut short needs no mending.
  if closest is [index] {
    return if started.has(index) { :start_of(index) } else { :closest(index) }
  }

  if started is [index] { return :start_of(index) }
  if started.size > 1 { return :several(started) }
  if closest.size > 1 { :several(closest) } else { :nothing }
}

// Returns the words that this is a start of.
pub fn starting_with(words: [Word], typed: [Char]) -> List<Size> {
  claim every index in result { index < words.size and is_start(words[index], typed) }
  claim every index, word in words {
    if is_start(word, typed) { result.has(index) }
  }

  claim is_rising(result)

  may_be_cut = marks.ends_in_mark(typed)
  indexes_where(words, word => {
    word.letters.starts_with(typed)
      or (may_be_cut and marks.left_to_type(word.letters, typed) is not none)
  })
}

fn indexes_where(words: [Word], is_wanted: pure fn(Word) -> Bool) -> List<Size> {
  claim every index in result { index < words.size and is_wanted(words[index]) }
  claim every index, word in words {
    if is_wanted(word) { result.has(index) }
  }

  claim is_rising(result)

  var found = List<Size>()
  for index, word in words {
    if is_wanted(word) { found.push(index) }
  }

  found
}

// Returns the closest words if this is a small misspelling of any of them, and otherwise none.
fn mendable_to(words: [Word], typed: [Char], max_edits: Size) -> List<Size> {
  proved require not is_any_prefix(words, typed)

  claim is_rising(result) and every index in result { index < words.size }
  claim every index, word in words {
    result.has(index) == could_be_mended_to(words, typed, max_edits, word)
  }

  claim result.is_empty() == not is_misspelling(words, typed, max_edits)
  claim every index in 0..words.size {
    means_by_letters(words, typed, index, max_edits) == (result.size == 1 and result[0] == index)
  }

  // A misspelling with more edits than any word has letters isn't small, and counting them is slow.
  longest = words.max_by(word => word.letters.size) else return []
  (near, edits) = nearest(words, typed, min(max_edits, longest.letters.size))
  if near.any(index => is_small_misspelling(words[index], edits)) { near } else { [] }
}

// Returns the words that are the fewest edits away, and how many edits that is. There are none if
// it would be more than `max_edits`.
fn nearest(words: [Word], typed: [Char], max_edits: Size) -> (List<Size>, Size) {
  claim result.1 <= max_edits
  claim every index in result.0 {
    index < words.size and edit_count(words[index].letters, typed) == result.1
  }

  claim every index, word in words {
    edit_count(word.letters, typed) > result.1 or result.0.has(index)
  }

  claim is_rising(result.0)
  claim if result.0.is_empty() { result.1 == max_edits }

  var found = List<Size>(), fewest = max_edits
  for index, word in words {
    edits = distance(word.letters, typed, max_edits) else continue
    if edits < fewest {
      found.clear()
      fewest = edits
    }

    if edits == fewest { found.push(index) }
  }

  (found, fewest)
}

// Most of a word has to be right, or almost any two letters would be mended into a short one.
fn is_small_misspelling(word: Word, edits: Size) -> Bool { 2 * edits < word.letters.size }

// The claims are written in these terms.

pub spec fn is_rising(indexes: [Size]) -> Bool {
  every at in 1..indexes.size { indexes[at - 1] < indexes[at] }
}

pub spec fn is_any_prefix(words: [Word], typed: [Char]) -> Bool {
  any word in words { word.letters.starts_with(typed) }
}

pub spec fn is_only_prefix(words: [Word], typed: [Char], index: Int) -> Bool {
  0 <= index < words.size
    and every other, word in words { word.letters.starts_with(typed) == (other == index) }
}

// No word is closer than this one.
pub spec fn is_closest(words: [Word], typed: [Char], word: Word) -> Bool {
  every rival in words {
    edit_count(word.letters, typed) <= edit_count(rival.letters, typed)
  }
}

// Every other word is farther.
pub spec fn is_only_closest(words: [Word], typed: [Char], index: Int) -> Bool {
  0 <= index < words.size and every other, rival in words {
    other == index or edit_count(words[index].letters, typed) < edit_count(rival.letters, typed)
  }
}

// It's a prefix of no word, and it's a small misspelling of at least one of the closest.
pub spec fn is_misspelling(words: [Word], typed: [Char], max_edits: Size) -> Bool {
  not is_any_prefix(words, typed) and any word in words {
    is_closest(words, typed, word)
      and edit_count(word.letters, typed) <= max_edits
      and 2 * edit_count(word.letters, typed) < word.letters.size
  }
}

spec fn could_be_mended_to(words: [Word], typed: [Char], max_edits: Size, word: Word) -> Bool {
  is_misspelling(words, typed, max_edits) and is_closest(words, typed, word)
}

// It's the word in full or cut short, perhaps between two marks on one letter.
pub spec fn is_start(word: Word, typed: [Char]) -> Bool {
  opaque

  word.letters.starts_with(typed)
    or (marks.ends_in_mark(typed) and marks.left_to_type(word.letters, typed) is not none)
}

// It's a prefix of this word and no other, or else it's a small misspelling, and this word alone is
// closest.
pub spec fn means_by_letters(words: [Word], typed: [Char], index: Int, max_edits: Size) -> Bool {
  (typed.size > 0 and is_only_prefix(words, typed, index))
    or (is_misspelling(words, typed, max_edits) and is_only_closest(words, typed, index))
}

// Letters that mean no word as they stand may still be a start of just one, cut between two marks.
pub spec fn means(words: [Word], typed: [Char], index: Int, max_edits: Size) -> Bool {
  opaque

  means_by_letters(words, typed, index, max_edits)
    or (typed.size > 0 and 0 <= index < words.size and every other, word in words {
      is_start(word, typed) == (other == index)
        and not means_by_letters(words, typed, other, max_edits)
    })
}

// Whether what was typed could mean this word.
pub spec fn could_mean(words: [Word], typed: [Char], max_edits: Size, word: Word) -> Bool {
  opaque

  typed.size > 0
    and (is_start(word, typed)
      or (could_be_mended_to(words, typed, max_edits, word)
        and every other in words { not is_start(other, typed) }))
}

// These are all the words that it could mean, once each and in order.
pub spec fn are_the_candidates(
  words: [Word],
  typed: [Char],
  max_edits: Size,
  indexes: [Size],
) -> Bool {
  is_rising(indexes)
    and (every index in indexes { index < words.size })
    and every index, word in words {
      indexes.has(index) == could_mean(words, typed, max_edits, word)
    }
}

// The word is cut no shorter than its opening, or has fewer edits than half of `min_distance`.
pub spec fn is_typed_well_enough(
  word: [Char],
  typed: [Char],
  separation: Separation,
  max_edits: Size,
) -> Bool {
  count = edit_count(word, typed)
  (word.starts_with(typed) and typed.size >= separation.opening_size)
    or (2 * count < separation.min_distance and count <= max_edits)
}

pub proof fn nothing_means_two_words(
  words: [Word],
  typed: [Char],
  a: Int,
  b: Int,
  max_edits: Size,
) {
  require means(words, typed, a, max_edits) and means(words, typed, b, max_edits)

  claim a == b
}

// This is what the separation is for. It doesn't depend on what the other words happen to be.
pub proof fn well_enough_is_understood(
  words: [Word],
  typed: [Char],
  index: Size,
  separation: Separation,
  max_edits: Size,
) {
  require index < words.size and selection.is_well_separated(words, separation)
  require is_typed_well_enough(words[index].letters, typed, separation, max_edits)

  claim means(words, typed, index, max_edits)

  word = words[index].letters
  if word.starts_with(typed) and typed.size >= separation.opening_size { return }

  // If a rival were as close, the way through what was typed would be under `min_distance`.
  prove every other, rival in words {
    if other != index { edit_count(word, typed) < edit_count(rival.letters, typed) }
  } by {
    edits.no_detour_is_shorter(word, typed, rival.letters)
    edits.count_is_the_same_both_ways(typed, rival.letters)
  }
}
