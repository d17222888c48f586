// Picks words that are easy to tell apart from a vocabulary.

import crc
import unicode
import ./edits { distance }

// Words of about this many letters are quick to say, and still long enough to differ well.
const ideal_size = 6

pub type Count = Size where it >= 1

// How different the words have to be.
pub data Separation {
  // No two words begin with the same run of this many letters, so it's enough to type those.
  opening_size: Count = 3,
  // Any two words are at least this many edits apart.
  min_distance: Count = 3,
}

// A word is shown as the vocabulary spelled it, and compared by its letters.
pub type Word { pub readonly spelling: Text, pub readonly letters: List<Char> }
  claim @letters == letters_of(@spelling)

pub fn Word.new(spelling: Str) -> Word { Word { spelling, letters: letters_of(spelling) } }

// Continues a CRC-32 with the word's letters.
pub fn Word.hash(self, earlier: u32) -> u32 {
  var hash = earlier
  for letter in @letters { hash = crc.crc32(hash, u32(Int(letter)).le_bytes()) }
  hash
}

// Case doesn't count, and nor does whether an accent was typed apart from its letter.
pub fn letters_of(text: Str) -> List<Char> { unicode.name_key(text).char_list() }

// Returns up to `count` words from the vocabulary, in the order of their letters.
//
// Two people have to get the same words, so these don't depend on the vocabulary's order. For the
// same reason, any change to which words are picked makes the codes of earlier versions unreadable.
pub fn select(vocabulary: [Str], separation: Separation, count: Size) -> List<Word> {
  claim is_selection(result, vocabulary, separation)

  var chosen = List<Word>()
  for word in best_first(vocabulary) {
    invariant is_selection(chosen, vocabulary, separation)

    if chosen.size == count { break }
    if is_usable(word, separation) and fits_among(word, chosen, separation) { chosen.push(word) }
  }

  chosen.sort_by(word => word.letters[..])
  chosen
}

fn best_first(vocabulary: [Str]) -> List<Word> {
  claim every word in result { is_from(word, vocabulary) }

  var words = vocabulary.map(entry => Word(unicode.trim(entry)))
  words.sort_by(word => (word.letters[..], word.spelling[..]))
  words.sort_by_int(rank)
  words
}

// A hash orders the words of one size, or a large vocabulary would fill the lists from A to C.
fn rank(word: Word) -> Int {
  ((word.letters.size - ideal_size).abs() << 32) + Int(word.hash(0))
}

fn is_usable(word: Word, separation: Separation) -> Bool {
  word.letters.size >= max(separation.opening_size, separation.min_distance)
    and word.spelling.chars.all(is_part_of_word)
}

// Anything else is hard to say or to see, or might be read as the gap between two words.
fn is_part_of_word(c: Char) -> Bool {
  (unicode.is_letter(c) or unicode.category(c) is :nonspacing_mark | :spacing_mark)
    and not unicode.is_default_ignorable(c)
}

fn fits_among(word: Word, chosen: [Word], separation: Separation) -> Bool {
  // The openings are much quicker to compare, and turn away most of a large vocabulary.
  chosen.all(other => opens_differently(word, other, separation))
    and chosen.all(other => is_spelled_apart(word, other, separation))
}

fn opens_differently(a: Word, b: Word, separation: Separation) -> Bool {
  a.letters.first_items(separation.opening_size) != b.letters.first_items(separation.opening_size)
}

fn is_spelled_apart(a: Word, b: Word, separation: Separation) -> Bool {
  // After this many slips, a word is still closer to itself than to any other.
  slips = (separation.min_distance - 1) / 2
  distance(a.letters, b.letters, separation.min_distance - 1) is none
    and not can_slip_into_start(a.letters, b.letters, slips)
    and not can_slip_into_start(b.letters, a.letters, slips)
}

// "harp" and "carpet" are three edits apart, but one slip turns the first into an abbreviation of
// the second.
fn can_slip_into_start(word: [Char], other: [Char], slips: Size) -> Bool {
  for size in max(word.size - slips, 0)..=min(word.size + slips, other.size) {
    if distance(word, other[..size], slips) is not none { return true }
  }

  false
}

pub spec fn is_selection(words: [Word], vocabulary: [Str], separation: Separation) -> Bool {
  every i, word in words {
    word.letters.size >= separation.opening_size
      and is_from(word, vocabulary)
      and every j, other in words { i == j or are_apart(word.letters, other.letters, separation) }
  }
}

pub spec fn is_from(word: Word, vocabulary: [Str]) -> Bool {
  any entry in vocabulary { word.spelling == unicode.trim(entry) }
}

// The distance is the same in both directions, but that's only tested, so this allows either.
pub spec fn are_apart(a: [Char], b: [Char], separation: Separation) -> Bool {
  opening = separation.opening_size
  too_near = separation.min_distance - 1
  opening <= a.size
    and opening <= b.size
    and a[..opening] != b[..opening]
    and (distance(a, b, too_near) is none or distance(b, a, too_near) is none)
}
