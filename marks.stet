// Normalizing puts the marks on a letter in one order, whichever was typed first. So a word that's
// cut between two of them can lack a mark that comes before its last in the whole word's letters.

import unicode

fn is_mark(c: Char) -> Bool { unicode.category(c) is :nonspacing_mark | :spacing_mark }

pub fn ends_in_mark(typed: [Char]) -> Bool { typed.last() is some(last) and is_mark(last) }

// Returns the marks that are still to be typed for these letters to be the first of the word's, or
// none if no marks would do that. An accent that makes one character with its letter is no mark
// here, since both are already normalized.
pub fn left_to_type(word: [Char], typed: [Char]) -> List<Char>? {
  var lacking = List<Char>(), at = 0
  for letter in word {
    if at == typed.size { break }
    if letter == typed[at] {
      at += 1
    } else if is_mark(letter) {
      lacking.push(letter)
    } else {
      return none
    }
  }

  if at < typed.size { return none }
  finished = unicode.nfc(Text.from_chars(typed + lacking))
  if word.starts_with(finished.char_list()) { lacking } else { none }
}
