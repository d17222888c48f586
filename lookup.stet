// Finds the word that someone meant by what they typed.
//
// It always searches both lists. If it tried only the list whose turn it is, then after a dropped
// word it could find a likeness there, and hide the break.

import ./selection { Word }

// What was found, as indexes in the words that were searched.
pub type Found =
  | start_of(Size)  // It's the whole word, or a start that no other word has.
  | several(List<Size>)
  | nothing

pub fn starting_with(words: [Word], typed: [Char]) -> List<Size> {
  var found = List<Size>()
  for index, word in words {
    if word.letters.starts_with(typed) { found.push(index) }
  }

  found
}

pub fn find(words: [Word], typed: [Char]) -> Found {
  if typed.is_empty() { return :nothing }
  starts = starting_with(words, typed)
  match starts {
    [] => :nothing
    [only] => :start_of(only)
    else => :several(starts)
  }
}
