// Why the runs of a text are the words that were meant, up to the first that's in doubt.
part of spoken

// A word's two pieces are always in one run. So a run of two that isn't one word is two words of a
// piece each, which are both read on their own, and that puts it in doubt.
//
// The words are those of the first `end` pieces, which don't stop in the middle of a meant word.
proof fn runs_are_the_meant_words(
  book: Codebook,
  meant: [Symbol],
  pieces: [Str],
  count: Int,
  words: [Str],
  end: Int,
  max_edits: Size,
) {
  require 0 <= end <= count <= pieces.size
  require book.uses_up(meant, pieces, count, max_edits)
  require book.are_made_of(words, pieces, end, max_edits)
  require if 0 < end < count { not book.are_linked(pieces[end - 1], pieces[end]) }
  decreases count + end

  claim book.agree_until_doubt(words, meant, max_edits)
  claim if end == count and first_doubt(words) == words.size { words.size == meant.size }

  if end == 0 { return }
  (others, last) = (meant[..meant.size - 1], meant[meant.size - 1])
  is_one_piece = book.is_read_as(pieces[count - 1], last, max_edits)
    and book.uses_up(others, pieces, count - 1, max_edits)
  before = if is_one_piece { count - 1 } else { count - 2 }
  if end < count {
    runs_are_the_meant_words(book, others, pieces, before, words, end, max_edits)
    return
  }

  (earlier, start) = (words[..words.size - 1], book.run_start(pieces, end - 1))
  found = words[words.size - 1]
  if found != in_doubt {
    prove start == before
    if not is_one_piece { a_whole_word_is_read(book, found, last, max_edits) }
    runs_are_the_meant_words(book, others, pieces, start, earlier, start, max_edits)
  } else {
    runs_are_the_meant_words(book, meant, pieces, count, earlier, start, max_edits)
  }
}

proof fn a_whole_word_is_read(book: Codebook, typed: Str, symbol: Symbol, max_edits: Size) {
  require letters_of(typed) == book.word_for(symbol).letters

  claim book.is_read_as(typed, symbol, max_edits)
}

// The position of the first word that's in doubt, or the count of words if none is.
spec fn first_doubt(words: [Str]) -> Int {
  words.find_where(word => word == in_doubt) else words.size
}

spec fn Codebook.agree_until_doubt(self, words: [Str], meant: [Symbol], max_edits: Size) -> Bool {
  first_doubt(words) <= meant.size and every at in 0..first_doubt(words) {
    words[at] != in_doubt and @is_read_as(words[at], meant[at], max_edits)
  }
}

spec fn Codebook.are_meant_or_in_doubt(
  self,
  words: [Str],
  meant: [Symbol],
  max_edits: Size,
) -> Bool {
  at = first_doubt(words)
  if at < words.size {
    words[at] == in_doubt and @is_first_unread(words, at, max_edits)
  } else {
    @are_read_as(words, meant, max_edits)
  }
}

proof fn words_are_as_meant_or_in_doubt(
  book: Codebook,
  meant: [Symbol],
  pieces: [Str],
  words: [Str],
  max_edits: Size,
) {
  require book.is_typed_as(meant, pieces, max_edits)
  require book.are_made_of(words, pieces, pieces.size, max_edits)

  claim book.are_meant_or_in_doubt(words, meant, max_edits)

  runs_are_the_meant_words(book, meant, pieces, pieces.size, words, pieces.size, max_edits)
}

proof fn a_doubt_is_unknown(book: Codebook, max_edits: Size) {
  claim letters_of(in_doubt).size == 0 and not book.is_readable(letters_of(in_doubt), max_edits)
}

proof fn whole_words_stay_apart(book: Codebook, pieces: [Str], meant: [Symbol]) {
  require book.are_whole_words(pieces, meant)

  claim every at in 1..pieces.size { not book.are_linked(pieces[at - 1], pieces[at]) }
}
