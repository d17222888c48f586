// The laws behind the rules in NOTES.md, in the same order. This file is only here for its proofs.
//
// A rule about one call is claimed on that function, and its heading here says where. frame.stet
// has the laws for numbered words, which those of rules 1 and 2 rest on.
import ./frame { Symbol, seal }
import ./gaps
import ./lookup
import ./selection { letters_of }
import ./spoken { Codebook, Separation, bytes_of, index_for }

// Rule 1. My bytes come back.

pub proof fn a_whole_list_comes_back(book: Codebook, bytes: List<u8>, max_edits: Size) {
  claim book.decode_words(book.encode_words(bytes), max_edits) returns :exact(read)
    and read == bytes
}

pub proof fn a_whole_text_comes_back(book: Codebook, bytes: List<u8>, text: Str, max_edits: Size) {
  require text == book.encode(bytes)

  // `encode` and `decode` make these calls, so this leaves out no case in which those return.
  require book.encode_words(bytes) returns _
    and seal(book.seed, bytes) returns _
    and gaps.split(text) returns _

  claim book.decode(text, max_edits) returns :exact(read) and read == bytes

  gaps.words_come_back(book.encode_words(bytes), " ")
}

// Any of the words, or all of them, may be cut short or a little misspelled.
pub proof fn abbreviations_and_misspellings_are_read(
  book: Codebook,
  bytes: List<u8>,
  typed: [Str],
  separation: Separation,
  max_edits: Size,
) {
  // `Codebook.new` claims this of the separation that it was given.
  require selection.is_well_separated(book.entries, separation)
  require book.encode_words(bytes) returns _ and typed.size == bytes.size + 1
  require every at, word in book.encode_words(bytes) {
    lookup.is_typed_well_enough(letters_of(word), letters_of(typed[at]), separation, max_edits)
  }

  claim bytes_of(book.decode_words(typed, max_edits)) == bytes

  code = seal(book.seed, bytes)
  prove every at, symbol in code { book.is_read_as(typed[at], symbol, max_edits) } by {
    lookup.well_enough_is_understood(
      book.entries,
      letters_of(typed[at]),
      index_for(symbol),
      separation,
      max_edits,
    )
  }

  prove book.are_read_as(typed, code, max_edits)
}

// In a text, any of the words may also be typed as two.
pub proof fn a_right_text_never_gives_other_bytes(
  book: Codebook,
  bytes: List<u8>,
  code: List<Symbol>,
  text: Str,
  max_edits: Size,
) {
  require code == seal(book.seed, bytes)
  require book.is_typed_as(code, gaps.split(text), max_edits)

  claim if book.decode(text, max_edits) returns reading { bytes_of(reading) == bytes }
  claim if book.decode(text, max_edits) fails problem { problem is :word_in_doubt(_) }
}

// Each law about a list holds for a text too, with any gap between its words, unless two neighbors
// spell a listed word.
pub proof fn a_text_is_read_as_its_words(
  book: Codebook,
  words: [Str],
  gap: Str,
  text: Str,
  max_edits: Size,
) {
  require gaps.is_all_gaps(gap) and every word in words { gaps.is_one_word(word) }
  require text == words.join(gap)
  require every at in 1..words.size { not book.are_linked(words[at - 1], words[at]) }
  require gaps.split(text) returns _ and book.words_in(text, max_edits) returns _

  claim if book.decode_words(words, max_edits) returns reading {
    book.decode(text, max_edits) == reading
  }

  claim if book.decode_words(words, max_edits) fails problem {
    book.decode(text, max_edits) fails same and same == problem
  }

  gaps.words_come_back(words, gap)
}

// Rule 2. A mistake is noticed.
//
// A law for a list starts from any that the reader accepts, however its words were cut short or
// misspelled. One for a text starts from the words that were meant, each typed in one piece or two.

pub proof fn a_drop_in_a_list_is_placed(
  book: Codebook,
  right: [Str],
  typed: [Str],
  at: Size,
  max_edits: Size,
) {
  require book.decode_words(right, max_edits) returns _
  require at < right.size and typed == right.without(at)

  claim book.decode_words(typed, max_edits) fails problem
    and problem == if at < right.size - 2 { :broken_alternation(at) } else { :no_check_word }

  bytes = bytes_of(book.decode_words(right, max_edits))
  code = book.recognize(right, max_edits).0
  heard = code.without(at)
  prove book.are_read_as(typed, heard, max_edits)
  frame.a_dropped_word_is_placed(book.seed, bytes, code, heard, at)
}

pub proof fn a_drop_in_a_text_is_placed_or_in_doubt(
  book: Codebook,
  bytes: List<u8>,
  heard: List<Symbol>,
  at: Size,
  text: Str,
  max_edits: Size,
) {
  require at <= bytes.size and heard == seal(book.seed, bytes).without(at)
  require book.is_typed_as(heard, gaps.split(text), max_edits)

  claim book.decode(text, max_edits) fails problem
    and (problem is :word_in_doubt(_)
      or problem == if at < bytes.size - 1 { :broken_alternation(at) } else { :no_check_word })

  frame.a_dropped_word_is_placed(book.seed, bytes, seal(book.seed, bytes), heard, at)
}

// The extra word may be a repeat, in the same spelling or another, or anything else at all.
pub proof fn an_extra_word_in_a_list_is_refused(
  book: Codebook,
  right: [Str],
  typed: [Str],
  at: Size,
  max_edits: Size,
) {
  require book.decode_words(right, max_edits) returns _
  require at < typed.size and typed.without(at) == right

  claim book.decode_words(typed, max_edits) fails _

  // If it were accepted, then dropping the extra word would be refused.
  if book.decode_words(typed, max_edits) returns _ {
    a_drop_in_a_list_is_placed(book, typed, right, at, max_edits)
  }
}

pub proof fn an_extra_word_in_a_text_is_refused(
  book: Codebook,
  bytes: List<u8>,
  heard: List<Symbol>,
  at: Size,
  text: Str,
  max_edits: Size,
) {
  require at < heard.size and heard.without(at) == seal(book.seed, bytes)
  require book.is_typed_as(heard, gaps.split(text), max_edits)

  claim book.decode(text, max_edits) fails _
}

pub proof fn a_swap_in_a_list_is_refused(
  book: Codebook,
  right: [Str],
  typed: [Str],
  at: Size,
  max_edits: Size,
) {
  require book.decode_words(right, max_edits) returns _
  require at + 1 < right.size
  require typed == right.with_item_at(at, right[at + 1]).with_item_at(at + 1, right[at])

  claim book.decode_words(typed, max_edits) fails _

  bytes = bytes_of(book.decode_words(right, max_edits))
  code = book.recognize(right, max_edits).0
  heard = code.with_item_at(at, code[at + 1]).with_item_at(at + 1, code[at])
  prove book.are_read_as(typed, heard, max_edits)
  frame.swapped_neighbors_are_noticed(book.seed, bytes, code, heard, at)
}

pub proof fn a_swap_in_a_text_is_refused(
  book: Codebook,
  bytes: List<u8>,
  heard: List<Symbol>,
  at: Size,
  text: Str,
  max_edits: Size,
) {
  spec code = seal(book.seed, bytes)

  require at < bytes.size
  require heard == code.with_item_at(at, code[at + 1]).with_item_at(at + 1, code[at])
  require book.is_typed_as(heard, gaps.split(text), max_edits)

  claim book.decode(text, max_edits) fails _

  frame.swapped_neighbors_are_noticed(book.seed, bytes, code, heard, at)
}

// Whatever is typed in place of one word, and however it's mended, it never gives other bytes.
pub proof fn one_word_cannot_change_the_bytes(
  book: Codebook,
  right: [Str],
  typed: [Str],
  at: Size,
  max_edits: Size,
) {
  spec bytes = bytes_of(book.decode_words(right, max_edits))

  require book.decode_words(right, max_edits) returns _
  require at < right.size == typed.size and typed == right.with_item_at(at, typed[at])

  claim if book.decode_words(typed, max_edits) returns reading { bytes_of(reading) == bytes }

  if book.decode_words(typed, max_edits) returns _ {
    (code, heard) = (book.recognize(right, max_edits).0, book.recognize(typed, max_edits).0)
    prove every other, symbol in code {
      if other != at { heard[other] == symbol }
    } by {
      spoken.a_word_is_read_in_one_way(book, right[other], symbol, heard[other], max_edits)
    }

    if heard[at] != code[at] {
      frame.a_wrong_word_is_noticed(book.seed, bytes, code, heard, at)
    }
  }
}

// Rule 3. A mending is never a guess or a secret. `decode_words` claims `is_fair_reading`.

// Rule 4. Pieces are joined exactly. `words_in` claims `are_made_of`.

// Rule 5. The words are easy to tell apart. `Codebook.new` claims `is_selection`.

// Rule 6. Both sides get the same lists. This is only tested, in selection.tests and
// tests/building.tests.

// Rule 7. Invisible characters don't count. This is only tested, in tests/pasting.tests.

// Rule 8. A comparison agrees with the reader, however many slips are allowed.

pub proof fn a_match_is_what_the_reader_returns(
  book: Codebook,
  bytes: List<u8>,
  words: [Str],
  max_edits: Size,
  max_slips: Size,
) {
  spec answer = book.compare_words(bytes, words, max_edits, max_slips)

  claim if book.decode_words(words, max_edits) returns reading {
    if bytes_of(reading) == bytes {
      answer is :exact_match | :mended_match(_)
    } else {
      answer is :another_code(_)
    }
  }

  claim if book.decode_words(words, max_edits) fails _ {
    answer is :unfinished(_, _) | :slips(_, _) | :too_different
  }

  spoken.heard_bytes_are_the_readers(book, words, max_edits)
}

pub proof fn a_text_is_compared_as_it_is_read(
  book: Codebook,
  bytes: List<u8>,
  text: Str,
  max_edits: Size,
  max_slips: Size,
) {
  spec answer = book.compare(bytes, text, max_edits, max_slips)

  // Both find the same words, and my bytes have no part in that.
  spec words = book.words_in(text, max_edits)

  claim answer == book.compare_words(bytes, words, max_edits, max_slips)
  claim if book.decode_words(words, max_edits) returns reading {
    book.decode(text, max_edits) == reading
  }

  claim if book.decode_words(words, max_edits) fails problem {
    book.decode(text, max_edits) fails same
      and (same == problem or (problem is :unknown_word(at) and same == :word_in_doubt(at)))
  }

  claim (answer is :exact_match | :mended_match(_))
    == (book.decode(text, max_edits) returns reading and bytes_of(reading) == bytes)
}

// Rule 9. The slips are all that differs. `compare_words` claims `explains` and `needs_at_least`.

// Rule 10. No answer of a comparison spells out my code. `compare_words` claims that its mendings
// are those of the heard words alone. Its messages are only tested, in tests/comparing.tests.
