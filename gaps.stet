// Splits a text into words, at the gaps that people put between them.
//
// `unicode.split_where` would do the job, but it has no claims for a proof to use.

import unicode

pub fn is_gap(c: Char) -> Bool {
  if c.is_space() { return true }

  // The rest of ASCII's punctuation is left in the word, to be mended as a misspelling.
  if Int(c) < 128 { return c is '-' | ',' | '.' }

  // Unicode has no category for just commas and periods, and files them under other punctuation.
  // The two fullwidth quotation marks are there too, and no quotation mark is a gap.
  unicode.category(c) is :dash_punctuation | :other_punctuation and c is not '\u{ff02}' | '\u{ff07}'
}

// Whether there's nothing to see in it, which is true of an empty text too.
fn is_invisible(text: Str) -> Bool {
  claim result == not has_visible(text)

  proof chars_are_code_points(text)
  text.chars.all(unicode.is_default_ignorable)
}

// A word keeps its invisible characters, so that it can be quoted, but they alone don't make one.
pub fn split(text: Str) -> List<Str> {
  claim result == words_from([], text)
  claim every word in result { word.size > 0 }

  var words = List<Str>(), start = 0, at = 0
  for c in text.chars {
    invariant 0 <= start <= at <= text.size and _rest == text.bytes[at..]
    invariant words + words_from(text.bytes[start..at], _rest) == words_from([], text)

    prove Int(c) == utf8_point(text.bytes[at..], 0) and c.utf8_size() == utf8_width(text[at])
    if is_gap(c) {
      if not is_invisible(text[start..at]) { words.push(text[start..at]) }
      start = at + c.utf8_size()
    }

    at += c.utf8_size()
  }

  if not is_invisible(text[start..at]) { words.push(text[start..at]) }
  words
}

// The claims are written in these terms. To a proof, a text is its bytes.

pub spec fn is_gap_point(point: Int) -> Bool {
  0 <= point < 0x11_0000 and Char.of(u32(point)) is some(c) and is_gap(c)
}

pub spec fn has_visible(text: [u8]) -> Bool {
  any point in utf8_chars(text) { not unicode.is_default_ignorable_spec(point) }
}

// The words of a text, where `word` has been read since the last gap and `rest` is still to come.
pub spec fn words_from(word: [u8], rest: [u8]) -> [[u8]] {
  decreases rest.size

  ended: [[u8]] = if has_visible(word) { [word] } else { [] }
  if rest.size == 0 or not utf8_whole(rest, 0) { return ended }
  size = utf8_width(rest[0])
  if is_gap_point(utf8_point(rest, 0)) {
    ended + words_from([], rest[size..])
  } else {
    words_from(word + rest[..size], rest[size..])
  }
}

pub spec fn is_one_word(text: [u8]) -> Bool { has_visible(text) and is_unbroken(text) }

spec fn is_unbroken(text: [u8]) -> Bool {
  text.size > 0 and is_utf8(text) and every point in utf8_chars(text) { not is_gap_point(point) }
}

pub spec fn is_all_gaps(text: [u8]) -> Bool {
  text.size > 0 and is_utf8(text) and every point in utf8_chars(text) { is_gap_point(point) }
}

// Whatever gap they're joined with, splitting gives the words back.
pub proof fn words_come_back(words: [[u8]], gap: [u8]) {
  require is_all_gaps(gap) and every word in words { is_one_word(word) }

  claim words_from([], words.join(gap)) == words

  if words.size > 0 { joined_before(words, gap, []) }
}

pub proof fn the_usual_gaps_are_gaps() {
  claim is_all_gaps(" ")
    and is_all_gaps("\n")
    and is_all_gaps("-")
    and is_all_gaps(",")
    and is_all_gaps(".")
}

proof fn joined_before(words: [[u8]], gap: [u8], rest: [u8]) {
  require words.size > 0 and is_all_gaps(gap) and every word in words { is_one_word(word) }
  decreases words.size

  claim words_from([], words.join(gap) + rest)
    == words[..words.size - 1] + words_from(words[words.size - 1], rest)

  (others, last) = (words[..words.size - 1], words[words.size - 1])
  letters_are_kept([], last, rest)
  if others.size > 0 {
    joined_before(others, gap, gap + (last + rest))
    gaps_end_a_word(others[others.size - 1], gap, last + rest)
  }
}

proof fn letters_are_kept(word: [u8], letters: [u8], rest: [u8]) {
  require is_unbroken(letters)
  decreases letters.size

  claim words_from(word, letters + rest) == words_from(word + letters, rest)

  size = utf8_width(letters[0])
  if size < letters.size {
    letters_are_kept(word + letters[..size], letters[size..], rest)
  }
}

proof fn gaps_end_a_word(word: [u8], gap: [u8], rest: [u8]) {
  require is_all_gaps(gap)
  decreases gap.size

  claim words_from(word, gap + rest) == words_from(word, []) + words_from([], rest)

  first_char(gap, rest)
  size = utf8_width(gap[0])
  if size < gap.size { gaps_end_a_word([], gap[size..], rest) }
}

// What follows a text doesn't change its first character.
proof fn first_char(text: [u8], rest: [u8]) {
  require text.size > 0 and is_utf8(text)

  spec size = utf8_width(text[0])

  claim size <= text.size and is_utf8(text[size..]) and utf8_whole(text + rest, 0)
  claim utf8_chars(text) == [utf8_point(text + rest, 0)] + utf8_chars(text[size..])
  claim (text + rest)[..size] == text[..size] and (text + rest)[size..] == text[size..] + rest
}

pub proof fn chars_are_code_points(text: Str) {
  claim text.chars.remaining().map(c => Int(c)) == utf8_chars(text)
}
