// Finds the word that someone meant by what they typed.
//
// It always searches both lists. If it tried only the list whose turn it is, then after a dropped
// word it could find a likeness there, and hide the break.

import ./edits { distance, edit_count }
import ./selection { Separation, Word }

// What was found, as indexes in the words that were searched.
pub type Found =
  | start_of(Size)  // It's the whole word, or a start that no other word has.
  | closest(Size)   // It starts no word, and is a small misspelling of this one.
  | several(List<Size>)
  | nothing

pub fn starting_with(words: [Word], typed: [Char]) -> List<Size> {
  claim every index in result {
    index < words.size and words[index].letters.starts_with(typed)
  }

  claim every index, word in words {
    if word.letters.starts_with(typed) { result.has(index) }
  }

  claim is_rising(result)

  var found = List<Size>()
  for index, word in words {
    if word.letters.starts_with(typed) { found.push(index) }
  }

  found
}

// Returns the words that are the fewest edits away, and how many edits that is. There are none if
// it would be more than `max_edits`.
fn nearest(words: [Word], typed: [Char], max_edits: Size) -> (List<Size>, Size) {
  claim result.1 <= max_edits
  claim every index in result.0 {
    index < words.size and edit_count(words[index].letters, typed) == result.1
  }

  claim every index, word in words {
    edit_count(word.letters, typed) > result.1 or result.0.has(index)
  }

  claim is_rising(result.0)
  claim if result.0.is_empty() { result.1 == max_edits }

  var found = List<Size>(), fewest = max_edits
  for index, word in words {
    edits = distance(word.letters, typed, max_edits) else continue
    if edits < fewest {
      found.clear()
      fewest = edits
    }

    if edits == fewest { found.push(index) }
  }

  (found, fewest)
}

// Most of a word has to be right, or almost any two letters would be mended into a short one.
fn is_small_slip(word: Word, edits: Size) -> Bool { 2 * edits < word.letters.size }

pub fn find(words: [Word], typed: [Char], max_edits: Size) -> Found {
  claim match result {
    :start_of(index) => typed.size > 0 and is_only_start(words, typed, index)
    :closest(index) =>
      is_misspelling(words, typed, max_edits) and is_only_closest(words, typed, index)
    :several(indexes) => indexes.size > 1 and are_the_candidates(words, typed, max_edits, indexes)
    :nothing => typed.is_empty()
      or not (starts_a_word(words, typed) or is_misspelling(words, typed, max_edits))
  }

  claim every index in 0..words.size {
    if typed.size > 0 and is_only_start(words, typed, index) {
      result is :start_of(found) and found == index
    }
  }

  claim every index in 0..words.size {
    if is_misspelling(words, typed, max_edits) and is_only_closest(words, typed, index) {
      result is :closest(found) and found == index
    }
  }

  if typed.is_empty() { return :nothing }
  starts = starting_with(words, typed)
  if starts.size == 1 { return :start_of(starts[0]) }
  if starts.size > 1 { return :several(starts) }

  // No slip that's longer than every word is small, and counting that far is slow.
  longest = words.max_by(word => word.letters.size) else return :nothing
  (near, edits) = nearest(words, typed, min(max_edits, longest.letters.size))
  if not near.any(index => is_small_slip(words[index], edits)) { return :nothing }
  if near.size == 1 { :closest(near[0]) } else { :several(near) }
}

// The claims are written in these terms.

pub spec fn is_rising(indexes: [Size]) -> Bool {
  every at in 1..indexes.size { indexes[at - 1] < indexes[at] }
}

pub spec fn starts_a_word(words: [Word], typed: [Char]) -> Bool {
  any word in words { word.letters.starts_with(typed) }
}

pub spec fn is_only_start(words: [Word], typed: [Char], index: Int) -> Bool {
  0 <= index < words.size
    and every other, word in words { word.letters.starts_with(typed) == (other == index) }
}

// No word is closer than this one.
pub spec fn is_closest(words: [Word], typed: [Char], word: Word) -> Bool {
  every rival in words {
    edit_count(word.letters, typed) <= edit_count(rival.letters, typed)
  }
}

// Every other word is farther.
pub spec fn is_only_closest(words: [Word], typed: [Char], index: Int) -> Bool {
  0 <= index < words.size and every other, rival in words {
    other == index or edit_count(words[index].letters, typed) < edit_count(rival.letters, typed)
  }
}

// It starts no word, and it's a small slip for at least one of the closest.
pub spec fn is_misspelling(words: [Word], typed: [Char], max_edits: Size) -> Bool {
  not starts_a_word(words, typed) and any word in words {
    is_closest(words, typed, word)
      and edit_count(word.letters, typed) <= max_edits
      and 2 * edit_count(word.letters, typed) < word.letters.size
  }
}

// What was typed starts this word and no other, or else it's a small misspelling, and this word
// alone is closest.
pub spec fn means(words: [Word], typed: [Char], index: Int, max_edits: Size) -> Bool {
  (typed.size > 0 and is_only_start(words, typed, index))
    or (is_misspelling(words, typed, max_edits) and is_only_closest(words, typed, index))
}

// Whether what was typed could mean this word.
pub spec fn could_mean(words: [Word], typed: [Char], max_edits: Size, word: Word) -> Bool {
  typed.size > 0
    and (word.letters.starts_with(typed)
      or (is_misspelling(words, typed, max_edits) and is_closest(words, typed, word)))
}

// These are all the words that it could mean, once each and in order.
pub spec fn are_the_candidates(
  words: [Word],
  typed: [Char],
  max_edits: Size,
  indexes: [Size],
) -> Bool {
  is_rising(indexes)
    and (every index in indexes { index < words.size })
    and every index, word in words {
      indexes.has(index) == could_mean(words, typed, max_edits, word)
    }
}

// The word is cut no shorter than its opening, or has fewer slips than half of `min_distance`.
pub spec fn is_typed_well_enough(
  word: [Char],
  typed: [Char],
  separation: Separation,
  max_edits: Size,
) -> Bool {
  slips = edit_count(word, typed)
  (word.starts_with(typed) and typed.size >= separation.opening_size)
    or (2 * slips < separation.min_distance and slips <= max_edits)
}

// This is what the separation is for. It doesn't depend on what the other words happen to be.
pub proof fn well_enough_is_understood(
  words: [Word],
  typed: [Char],
  index: Size,
  separation: Separation,
  max_edits: Size,
) {
  require index < words.size and selection.is_well_separated(words, separation)
  require is_typed_well_enough(words[index].letters, typed, separation, max_edits)

  claim means(words, typed, index, max_edits)

  word = words[index].letters
  if word.starts_with(typed) and typed.size >= separation.opening_size { return }

  // If a rival were as close, the way through what was typed would be under `min_distance`.
  prove every other, rival in words {
    if other != index { edit_count(word, typed) < edit_count(rival.letters, typed) }
  } by {
    edits.no_detour_is_shorter(word, typed, rival.letters)
    edits.count_is_the_same_both_ways(typed, rival.letters)
  }
}
