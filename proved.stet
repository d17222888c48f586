// The laws that compare what was spelled with what is read. This file is only here for its proofs.
import ./frame { Symbol, open, seal }
import ./gaps
import ./lookup
import ./selection { letters_of }
import ./spoken { Codebook, Problem, Separation }

// Each of these spells some bytes, does something to the words and reads them.

pub fn read_unchanged(book: Codebook, bytes: [u8], max_edits: Size) -> spoken.Reading
    fails Problem {
  claim succeeds and result is :exact(read) and read == bytes

  words = book.encode_words(bytes)
  book.decode_words(words, max_edits)
}

pub fn read_text_unchanged(book: Codebook, bytes: [u8], max_edits: Size) -> spoken.Reading
    fails Problem {
  claim succeeds and result is :exact(read) and read == bytes

  text = book.encode(bytes)
  proof gaps.words_come_back(book.encode_words(bytes), " ")
  book.decode(text, max_edits)
}

// Any of the words, or all of them, may be cut short or a little misspelled.
pub proof fn abbreviations_and_misspellings_are_read(
  book: Codebook,
  bytes: List<u8>,
  typed: [Str],
  separation: Separation,
  max_edits: Size,
) {
  // `Codebook.new` claims this of the separation that it was given.
  require selection.is_well_separated(book.entries, separation)
  require book.encode_words(bytes) returns _ and typed.size == bytes.size + 1
  require every at, word in book.encode_words(bytes) {
    lookup.is_typed_well_enough(letters_of(word), letters_of(typed[at]), separation, max_edits)
  }

  claim spoken.bytes_of(book.decode_words(typed, max_edits)) == bytes

  code = seal(book.seed, bytes)
  prove every at, symbol in code { book.is_read_as(typed[at], symbol, max_edits) } by {
    lookup.well_enough_is_understood(
      book.entries,
      letters_of(typed[at]),
      spoken.index_for(symbol),
      separation,
      max_edits,
    )
  }

  prove book.are_read_as(typed, code, max_edits)
}

// So each law about a list of words holds for a text too, with any gap between its words, unless
// two neighbors spell a listed word.
pub proof fn a_text_is_read_as_its_words(
  book: Codebook,
  words: [Str],
  gap: Str,
  text: Str,
  max_edits: Size,
) {
  require gaps.is_all_gaps(gap) and every word in words { gaps.is_one_word(word) }
  require text == words.join(gap)
  require every at in 1..words.size { not book.are_linked(words[at - 1], words[at]) }
  require gaps.split(text) returns _ and book.words_in(text, max_edits) returns _

  claim if book.decode_words(words, max_edits) returns reading {
    book.decode(text, max_edits) == reading
  }

  claim if book.decode_words(words, max_edits) fails problem {
    book.decode(text, max_edits) fails same and same == problem
  }

  gaps.words_come_back(words, gap)
  found = book.words_in(text, max_edits)
  prove found == words
}

pub fn read_with_drop(book: Codebook, bytes: [u8], at: Size, max_edits: Size) fails Problem {
  require at <= bytes.size

  claim if at < bytes.size - 1 {
    fails :broken_alternation(found) and found == at
  } else {
    fails :no_check_word
  }

  var words = book.encode_words(bytes)
  words.remove(at)
  spec heard = seal(book.seed, bytes).without(at)
  proof a_dropped_word_is_placed(book.seed, bytes, heard, at)
  _ = book.decode_words(words, max_edits)
}

pub fn repeat_is_refused(book: Codebook, bytes: [u8], at: Size, max_edits: Size) -> Bool {
  require at <= bytes.size

  claim result

  var words = book.encode_words(bytes)
  words.insert(at, words[at])
  _ = book.decode_words(words, max_edits) catch _ { return true }
  false
}

pub fn swap_is_refused(book: Codebook, bytes: [u8], at: Size, max_edits: Size) -> Bool {
  require at < bytes.size

  claim result

  var words = book.encode_words(bytes)
  words.swap(at, at + 1)
  spec code = seal(book.seed, bytes)
  spec heard = code.with_item_at(at, code[at + 1]).with_item_at(at + 1, code[at])
  proof swapped_neighbors_are_noticed(book.seed, bytes, heard, at)
  prove book.are_whole_words(words, heard)
  _ = book.decode_words(words, max_edits) catch _ { return true }
  false
}

// The same laws for any code that the reader accepts, however its words were cut short or
// misspelled.

// Reads the words, and returns the bytes. The numbered words are for the proofs.
fn read_code(book: Codebook, words: [Str], max_edits: Size) -> (List<u8>, List<Symbol>)
    fails Problem {
  claim if succeeds {
    result.1 == seal(book.seed, result.0) and book.are_read_as(words, result.1, max_edits)
  }

  claim if succeeds {
    result.0 == spoken.bytes_of(book.decode_words(words, max_edits))
  }

  claim fails == (book.decode_words(words, max_edits) fails _)

  :exact(bytes) | :mended(bytes, _) = book.decode_words(words, max_edits)
  (bytes, seal(book.seed, bytes))
}

pub fn typed_drop_is_placed(book: Codebook, typed: List<Text>, at: Size, max_edits: Size) -> Bool {
  require at < typed.size

  claim result

  (_bytes, _code) = read_code(book, typed, max_edits) catch _ { return true }
  var words = copy typed
  words.remove(at)
  proof a_dropped_word_is_placed(book.seed, _bytes, _code.without(at), at)
  _ = book.decode_words(words, max_edits) catch problem {
    return problem == if at < typed.size - 2 { :broken_alternation(at) } else { :no_check_word }
  }

  false
}

// The extra word may be a repeat, in the same spelling or another, or anything else at all.
pub fn typed_extra_is_refused(
  book: Codebook,
  typed: List<Text>,
  at: Size,
  extra: Text,
  max_edits: Size,
) -> Bool {
  require at <= typed.size

  claim result

  (_, _code) = read_code(book, typed, max_edits) catch _ { return true }
  var words = copy typed
  words.insert(at, extra)
  (_bytes, _heard) = read_code(book, words, max_edits) catch _ { return true }
  prove book.are_read_as(typed, _heard.without(at), max_edits)
  prove _heard.without(at) == _code
  proof a_dropped_word_is_placed(book.seed, _bytes, _code, at)
  false
}

pub fn typed_swap_is_refused(book: Codebook, typed: List<Text>, at: Size, max_edits: Size) -> Bool {
  require at + 1 < typed.size

  claim result

  (_bytes, _code) = read_code(book, typed, max_edits) catch _ { return true }
  var words = copy typed
  words.swap(at, at + 1)
  spec heard = _code.with_item_at(at, _code[at + 1]).with_item_at(at + 1, _code[at])
  proof swapped_neighbors_are_noticed(book.seed, _bytes, heard, at)
  _ = book.decode_words(words, max_edits) catch _ { return true }
  false
}

// Whatever is typed in place of one word, and however it's mended, it never gives other bytes.
pub fn one_word_cannot_change_the_bytes(
  book: Codebook,
  typed: List<Text>,
  at: Size,
  other: Text,
  max_edits: Size,
) -> Bool {
  require at < typed.size

  claim result

  (bytes, _code) = read_code(book, typed, max_edits) catch _ { return true }
  var words = copy typed
  words[at] = other
  (read, _heard) = read_code(book, words, max_edits) catch _ { return true }
  prove every place, symbol in _code {
    if place != at { _heard[place] == symbol }
  } by {
    lookup.nothing_means_two_words(
      book.entries,
      letters_of(typed[place]),
      spoken.index_for(symbol),
      spoken.index_for(_heard[place]),
      max_edits,
    )
  }

  proof if _heard[at] != _code[at] { a_wrong_word_is_noticed(book.seed, bytes, _heard, at) }
  read == bytes
}

// The same laws for a text, in which any of the words may also be typed as two.

pub proof fn a_right_text_never_gives_other_bytes(
  book: Codebook,
  bytes: List<u8>,
  code: List<Symbol>,
  text: Str,
  max_edits: Size,
) {
  require code == seal(book.seed, bytes)
  require book.is_typed_as(code, gaps.split(text), max_edits)

  claim if book.decode(text, max_edits) returns reading { spoken.bytes_of(reading) == bytes }
  claim if book.decode(text, max_edits) fails problem { problem is :word_in_doubt(_) }
}

pub proof fn a_drop_in_a_text_is_placed_or_in_doubt(
  book: Codebook,
  bytes: List<u8>,
  heard: List<Symbol>,
  at: Size,
  text: Str,
  max_edits: Size,
) {
  require at <= bytes.size and heard == seal(book.seed, bytes).without(at)
  require book.is_typed_as(heard, gaps.split(text), max_edits)

  claim book.decode(text, max_edits) fails problem
    and (problem is :word_in_doubt(_)
      or problem == if at < bytes.size - 1 { :broken_alternation(at) } else { :no_check_word })

  a_dropped_word_is_placed(book.seed, bytes, heard, at)
}

pub proof fn an_extra_word_in_a_text_is_refused(
  book: Codebook,
  bytes: List<u8>,
  heard: List<Symbol>,
  at: Size,
  text: Str,
  max_edits: Size,
) {
  require at < heard.size and heard.without(at) == seal(book.seed, bytes)
  require book.is_typed_as(heard, gaps.split(text), max_edits)

  claim book.decode(text, max_edits) fails _
}

pub proof fn a_swap_in_a_text_is_refused(
  book: Codebook,
  bytes: List<u8>,
  heard: List<Symbol>,
  at: Size,
  text: Str,
  max_edits: Size,
) {
  spec code = seal(book.seed, bytes)

  require at < bytes.size
  require heard == code.with_item_at(at, code[at + 1]).with_item_at(at + 1, code[at])
  require book.is_typed_as(heard, gaps.split(text), max_edits)

  claim book.decode(text, max_edits) fails _

  swapped_neighbors_are_noticed(book.seed, bytes, heard, at)
}

// A comparison agrees with the reader, however many slips are allowed.

pub proof fn a_match_is_what_the_reader_returns(
  book: Codebook,
  bytes: List<u8>,
  words: [Str],
  max_edits: Size,
  max_slips: Size,
) {
  spec answer = book.compare_words(bytes, words, max_edits, max_slips)

  claim if book.decode_words(words, max_edits) returns reading {
    if spoken.bytes_of(reading) == bytes {
      answer is :exact_match | :mended_match(_)
    } else {
      answer is :another_code(_)
    }
  }

  claim if book.decode_words(words, max_edits) fails _ {
    answer is :unfinished(_, _) | :slips(_, _) | :too_different
  }

  spoken.heard_bytes_are_the_readers(book, words, max_edits)
}

pub proof fn a_text_is_compared_as_it_is_read(
  book: Codebook,
  bytes: List<u8>,
  text: Str,
  max_edits: Size,
  max_slips: Size,
) {
  spec answer = book.compare(bytes, text, max_edits, max_slips)

  // Both find the same words, and my bytes have no part in that.
  spec words = book.words_in(text, max_edits)

  claim answer == book.compare_words(bytes, words, max_edits, max_slips)
  claim if book.decode_words(words, max_edits) returns reading {
    book.decode(text, max_edits) == reading
  }

  claim if book.decode_words(words, max_edits) fails problem {
    book.decode(text, max_edits) fails same
      and (same == problem or (problem is :unknown_word(at) and same == :word_in_doubt(at)))
  }

  claim (answer is :exact_match | :mended_match(_))
    == (book.decode(text, max_edits) returns reading and spoken.bytes_of(reading) == bytes)
}

// The reader's laws for numbered words, and two that go further.

pub proof fn bytes_come_back(seed: u8, bytes: [u8]) { claim open(seed, seal(seed, bytes)) == bytes }

pub proof fn a_dropped_word_is_placed(seed: u8, bytes: [u8], heard: [Symbol], at: Size) {
  require at <= bytes.size and heard == seal(seed, bytes).without(at)

  claim if at < bytes.size - 1 {
    open(seed, heard) fails :broken_alternation(found) and found == at
  } else {
    open(seed, heard) fails :no_check_word
  }
}

// The extra word may be any at all, so this covers one that's repeated.
pub proof fn an_extra_word_is_noticed(seed: u8, bytes: [u8], heard: [Symbol], at: Size) {
  require at < heard.size and heard.without(at) == seal(seed, bytes)

  claim open(seed, heard) fails _
}

pub proof fn swapped_neighbors_are_noticed(seed: u8, bytes: [u8], heard: [Symbol], at: Size) {
  spec code = seal(seed, bytes)

  require at < bytes.size
  require heard == code.with_item_at(at, code[at + 1]).with_item_at(at + 1, code[at])

  claim open(seed, heard) fails _
}

pub proof fn a_wrong_word_is_noticed(seed: u8, bytes: [u8], heard: [Symbol], at: Size) {
  spec code = seal(seed, bytes)

  require at < heard.size == code.size
  require heard[at] != code[at] and heard == code.with_item_at(at, heard[at])

  claim open(seed, heard) fails _

  if open(seed, heard) returns other {
    end = bytes.size - 1
    if at < end {
      frame.one_byte_changes_checksum(seed, bytes[..end], other[..end], at)
    }
  }
}
