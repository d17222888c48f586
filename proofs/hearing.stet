// Why a comparison hears just the codes that the reader reads.
part of spoken

proof fn hearing_is_reading(
  book: Codebook,
  words: [Str],
  heard: [Symbol?],
  code: [Symbol],
  max_edits: Size,
) {
  require book.are_heard_as(words, heard, max_edits)

  claim book.are_read_as(words, code, max_edits) == slips.are_same(code, heard)

  prove every at, symbol in code {
    if at < words.size and book.is_read_as(words[at], symbol, max_edits) { heard[at] == symbol }
  } by {
    if at < words.size
        and book.is_read_as(words[at], symbol, max_edits)
        and heard[at] is some(other) {
      a_word_is_read_in_one_way(book, words[at], symbol, other, max_edits)
    }
  }
}

internal proof fn a_word_is_read_in_one_way(
  book: Codebook,
  typed: Str,
  a: Symbol,
  b: Symbol,
  max_edits: Size,
) {
  require book.is_read_as(typed, a, max_edits) and book.is_read_as(typed, b, max_edits)

  claim a == b

  lookup.nothing_means_two_words(
    book.entries,
    letters_of(typed),
    index_for(a),
    index_for(b),
    max_edits,
  )
}

internal proof fn heard_bytes_are_the_readers(book: Codebook, words: [Str], max_edits: Size) {
  spec heard = book.hear(words, max_edits).0

  claim if book.decode_words(words, max_edits) returns reading {
    book.accepted_bytes(heard) is some(bytes) and bytes == bytes_of(reading)
  }

  claim if book.decode_words(words, max_edits) fails _ { book.accepted_bytes(heard) is none }

  if book.hear(words, max_edits) returns _ {
    prove every code: List<Symbol> {
      book.are_read_as(words, code, max_edits) == slips.are_same(code, heard)
    }
  }
}
