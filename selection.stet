// Picks words that are easy to tell apart from a vocabulary.

import crc
import unicode
import ./edits { distance, edit_count }
import ./gaps

// Words of about this many letters are quick to say, and still long enough to differ well.
const ideal_size = 6

pub type Count = Size where it >= 1

// How different the words have to be.
pub data Separation {
  // No two words begin with the same run of this many letters, so it's enough to type those.
  opening_size: Count = 3,
  // Any two words are at least this many edits apart.
  min_distance: Count = 3,
}

// A word is shown as the vocabulary spelled it, and compared by its letters.
pub type Word { pub readonly spelling: Text, pub readonly letters: List<Char> }
  claim @letters == letters_of(@spelling)

pub fn Word.new(spelling: Str) -> Word { Word { spelling, letters: letters_of(spelling) } }

// Continues a CRC-32 with the word's letters.
pub fn Word.hash(self, earlier: u32) -> u32 {
  var hash = earlier
  for letter in @letters { hash = crc.crc32(hash, u32(Int(letter)).le_bytes()) }
  hash
}

// Case doesn't count, and nor do invisible characters, or whether an accent was typed apart from
// its letter.
pub fn letters_of(text: Str) -> List<Char> {
  // Most words have none, and needn't be copied.
  if not text.chars.any(unicode.is_default_ignorable) { return unicode.name_key(text).char_list() }

  // They're dropped before the rest is normalized, since one could stand before an accent.
  visible = text.chars.filter(c => not unicode.is_default_ignorable(c))
  unicode.name_key(Text.from_chars(visible)).char_list()
}

// Returns up to `count` words from the vocabulary, in the order of their letters.
//
// Two people have to get the same words, so these don't depend on the vocabulary's order. For the
// same reason, any change to which words are picked makes the codes of earlier versions unreadable.
pub fn select(vocabulary: [Str], separation: Separation, count: Size) -> List<Word> {
  claim is_selection(result, vocabulary, separation) and result.size <= count
  claim if result.size < count { leaves_nothing_out(result, vocabulary, separation) }

  var chosen = List<Word>()
  candidates = best_first(vocabulary)
  for at, word in candidates {
    invariant is_selection(chosen, vocabulary, separation)
    invariant every passed in candidates[..at] { has_no_place(passed.spelling, chosen, separation) }

    if chosen.size == count { break }
    if is_usable(word, separation) and fits_among(word, chosen, separation) { chosen.push(word) }
  }

  chosen.sort_by(word => word.letters[..])
  chosen
}

fn best_first(vocabulary: [Str]) -> List<Word> {
  claim every word in result { is_from(word, vocabulary) }
  claim every entry in vocabulary {
    any word in result { word.spelling == trimmed(entry) }
  }

  var words = vocabulary.map(entry => Word(trimmed(entry)))
  words.sort_by(word => (word.letters[..], word.spelling[..]))
  words.sort_by_int(rank)
  words
}

// An editor may put a byte order mark at the start of a file. Other invisible characters are left
// in, so that their entries are passed over: trimming those too would change existing lists.
fn trimmed(entry: Str) -> Str {
  unicode.trim_where(entry, c => c.is_space() or c == '\u{feff}')
}

// A hash orders the words of one size, or a large vocabulary would fill the lists from A to C.
fn rank(word: Word) -> Int {
  ((word.letters.size - ideal_size).abs() << 32) + Int(word.hash(0))
}

fn is_usable(word: Word, separation: Separation) -> Bool {
  claim result == is_candidate(word.spelling, separation)

  word.letters.size >= max(separation.opening_size, separation.min_distance)
    and word.spelling.chars.all(is_part_of_word)
}

// Anything else is hard to say or to see, or might be read as the gap between two words.
fn is_part_of_word(c: Char) -> Bool {
  match unicode.category(c) {
    :uppercase_letter | :lowercase_letter | :titlecase_letter | :modifier_letter | :other_letter
      | :nonspacing_mark | :spacing_mark => not unicode.is_default_ignorable(c)
    else => false
  }
}

fn fits_among(word: Word, chosen: [Word], separation: Separation) -> Bool {
  claim result == every other in chosen { are_apart(word.letters, other.letters, separation) }
  claim if result {
    every other in chosen { are_apart(other.letters, word.letters, separation) }
  }

  // The openings are much quicker to compare, and turn away most of a large vocabulary.
  chosen.all(other => opens_differently(word, other, separation))
    and chosen.all(other => is_spelled_apart(word, other, separation))
}

fn opens_differently(a: Word, b: Word, separation: Separation) -> Bool {
  a.letters.first_items(separation.opening_size) != b.letters.first_items(separation.opening_size)
}

fn is_spelled_apart(a: Word, b: Word, separation: Separation) -> Bool {
  claim result
    == (is_far_from(a.letters, b.letters, separation)
      and is_far_from(b.letters, a.letters, separation))

  proof edits.count_is_the_same_both_ways(a.letters, b.letters)

  // After this many edits, a word is still closer to itself than to any other.
  max_edits = (separation.min_distance - 1) / 2
  distance(a.letters, b.letters, separation.min_distance - 1) is none
    and not is_near_a_start(a.letters, b.letters, max_edits)
    and not is_near_a_start(b.letters, a.letters, max_edits)
}

// "harp" and "carpet" are three edits apart, but one edit turns the first into an abbreviation of
// the second.
fn is_near_a_start(word: [Char], other: [Char], max_edits: Size) -> Bool {
  claim result == any size in 0..other.size + 1 { edit_count(word, other[..size]) <= max_edits }

  for size in max(word.size - max_edits, 0)..=min(word.size + max_edits, other.size) {
    if distance(word, other[..size], max_edits) is not none { return true }
  }

  false
}

// The claims are written in these terms.

pub spec fn is_selection(words: [Word], vocabulary: [Str], separation: Separation) -> Bool {
  is_well_separated(words, separation) and every word in words { is_from(word, vocabulary) }
}

pub spec fn is_well_separated(words: [Word], separation: Separation) -> Bool {
  every i, word in words {
    is_candidate(word.spelling, separation)
      and every j, other in words { i == j or are_apart(word.letters, other.letters, separation) }
  }
}

pub spec fn is_from(word: Word, vocabulary: [Str]) -> Bool {
  any entry in vocabulary { word.spelling == trimmed(entry) }
}

pub spec fn is_candidate(spelling: Str, separation: Separation) -> Bool {
  letters_of(spelling).size >= separation.opening_size
    and letters_of(spelling).size >= separation.min_distance
    and every c in spelling.chars { is_part_of_word(c) }
}

pub spec fn are_apart(a: [Char], b: [Char], separation: Separation) -> Bool {
  a.first_items(separation.opening_size) != b.first_items(separation.opening_size)
    and is_far_from(a, b, separation)
    and is_far_from(b, a, separation)
}

// The word is `min_distance` edits from the other, and at least half that from any start of it.
pub spec fn is_far_from(word: [Char], other: [Char], separation: Separation) -> Bool {
  edit_count(word, other) >= separation.min_distance and every size in 0..other.size + 1 {
    2 * edit_count(word, other[..size]) >= separation.min_distance
  }
}

// No entry could be added to these words.
pub spec fn leaves_nothing_out(words: [Word], vocabulary: [Str], separation: Separation) -> Bool {
  every entry in vocabulary { has_no_place(trimmed(entry), words, separation) }
}

spec fn has_no_place(spelling: Str, words: [Word], separation: Separation) -> Bool {
  not is_candidate(spelling, separation) or any word in words {
    not are_apart(letters_of(spelling), word.letters, separation)
  }
}

pub proof fn a_candidate_has_no_gap(spelling: Str, separation: Separation) {
  require is_candidate(spelling, separation)

  claim gaps.is_one_word(spelling)

  prove every c in spelling.chars { not gaps.is_gap_point(Int(c)) } by {
    no_gap_is_part_of_a_word(c)
  }

  gaps.chars_are_code_points(spelling)
}

proof fn no_gap_is_part_of_a_word(c: Char) { claim not (gaps.is_gap(c) and is_part_of_word(c)) }
