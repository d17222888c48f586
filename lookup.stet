// Finds the word that someone meant by what they typed.
//
// It always searches both lists. If it tried only the list whose turn it is, then after a dropped
// word it could find a likeness there, and hide the break.

import ./edits { distance }
import ./selection { Word }

// What was found, as indexes in the words that were searched.
pub type Found =
  | start_of(Size)  // It's the whole word, or a start that no other word has.
  | closest(Size)   // It starts no word, and is a small misspelling of this one.
  | several(List<Size>)
  | nothing

pub fn starting_with(words: [Word], typed: [Char]) -> List<Size> {
  claim every index in result {
    index < words.size and words[index].letters.starts_with(typed)
  }

  claim every index, word in words {
    if word.letters.starts_with(typed) { result.has(index) }
  }

  claim every at in 1..result.size { result[at - 1] < result[at] }

  var found = List<Size>()
  for index, word in words {
    if word.letters.starts_with(typed) { found.push(index) }
  }

  found
}

// Returns the words that are the fewest edits away, and how many edits that is. There are none if
// it would be more than `max_edits`.
fn nearest(words: [Word], typed: [Char], max_edits: Size) -> (List<Size>, Size) {
  claim result.1 <= max_edits
  claim every index in result.0 {
    index < words.size and distance(words[index].letters, typed, max_edits) == result.1
  }

  claim every index, word in words {
    if distance(word.letters, typed, max_edits) is some(edits) {
      edits > result.1 or result.0.has(index)
    }
  }

  var found = List<Size>(), fewest = max_edits
  for index, word in words {
    edits = distance(word.letters, typed, max_edits) else continue
    if edits < fewest {
      found.clear()
      fewest = edits
    }

    if edits == fewest { found.push(index) }
  }

  (found, fewest)
}

// Most of a word has to be right, or almost any two letters would be mended into a short one.
fn is_small_slip(word: Word, edits: Size) -> Bool { 2 * edits < word.letters.size }

pub fn find(words: [Word], typed: [Char], max_edits: Size) -> Found {
  claim if result is :start_of(index) { is_only_start(words, typed, index) }
  claim every index in 0..words.size {
    if typed.size > 0 and is_only_start(words, typed, index) {
      result is :start_of(found) and found == index
    }
  }

  claim if result is :closest(index) { is_only_closest(words, typed, max_edits, index) }
  claim if result is :several(indexes) {
    every index in indexes { index < words.size }
  }

  if typed.is_empty() { return :nothing }
  starts = starting_with(words, typed)
  if starts.size == 1 { return :start_of(starts[0]) }
  if starts.size > 1 { return :several(starts) }

  (near, edits) = nearest(words, typed, max_edits)
  if not near.any(index => is_small_slip(words[index], edits)) { return :nothing }
  if near.size == 1 { :closest(near[0]) } else { :several(near) }
}

pub spec fn is_only_start(words: [Word], typed: [Char], index: Int) -> Bool {
  0 <= index < words.size
    and every other, word in words { word.letters.starts_with(typed) == (other == index) }
}

// The word is within `max_edits` of what was typed, and every other word is farther.
pub spec fn is_only_closest(words: [Word], typed: [Char], max_edits: Size, index: Int) -> Bool {
  0 <= index < words.size
    and distance(words[index].letters, typed, max_edits) is some(edits)
    and every other, word in words {
      if other != index and distance(word.letters, typed, max_edits) is some(rival) {
        rival > edits
      }
    }
}
