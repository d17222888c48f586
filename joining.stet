// Finds the words of a text, in which a word may be typed as two pieces, as in "zig zag".
//
// Pieces make a run if every two neighbors spell a listed word, and each longest run is one word.
// It's in doubt if the text could be grouped in another way: "box car" is also boxcar and caramel,
// cut short, and "micro be fore" is microbe and forest, or else microbe and before.
part of spoken

// This stands for a run that's in doubt. No piece of a text is empty, so it's never taken for one.
// Like any empty word it can't be read, and so a doubt needs no case of its own in reading words.
const in_doubt: Str = ""

// Returns a word for each run: a lone piece as it was typed, the listed word that two pieces spell,
// or `in_doubt`.
internal fn Codebook.words_in(self, text: Str, max_edits: Size) -> List<Str> {
  spec typed = gaps.split(text)

  claim @are_made_of(result, typed, typed.size, max_edits)
  claim if every at in 1..typed.size { not @are_linked(typed[at - 1], typed[at]) } {
    result.size == typed.size and every at, word in result { word == typed[at] }
  }

  pieces = gaps.split(text)

  // "zag" takes a slow search, and a long code has it many times. Only parts of words get in here.
  var known = Map<List<Char>, Bool>()
  var words = List<Str>(), start = 0
  for at, piece in pieces {
    invariant @are_made_of(words, pieces, at, max_edits) and @is_remembered(known, max_edits)
    invariant if at > 0 { start == @run_start(pieces, at - 1) }
    invariant if every other in 1..pieces.size {
      not @are_linked(pieces[other - 1], pieces[other])
    } {
      words.size == at and every other, word in words { word == pieces[other] }
    }

    if at > 0 and @index_of_joined(pieces[at - 1], piece) is some(index) {
      is_in_doubt = at - start > 1
        or (@is_readable_cached(pieces[at - 1], max_edits, edit known)
          and @is_readable_cached(piece, max_edits, edit known))
      words[words.size - 1] = if is_in_doubt { in_doubt } else { @entries[index].spelling }
    } else {
      words.push(piece)
      start = at
    }
  }

  words
}

// The index of the word that two pieces spell in full.
fn Codebook.index_of_joined(self, first: Str, second: Str) -> Size? {
  claim (result is not none) == @are_linked(first, second)
  claim if result is some(index) {
    index < @entries.size and @join_into(first, second, @entries[index])
  }

  index = try @index_by_letters.get(letters_together(first, second))

  // Two listed words can spell a third, if one begins with an accent for the other's last letter.
  if @index_by_letters.has(letters_of(first)) and @index_by_letters.has(letters_of(second)) {
    return none
  }

  index
}

fn letters_together(first: Str, second: Str) -> List<Char> { letters_of(first + second) }

// Whether the reader would take this piece for a word, on its own.
fn Codebook.is_readable_cached(
  self,
  piece: Str,
  max_edits: Size,
  edit known: Map<List<Char>, Bool>,
) -> Bool {
  claim if @is_remembered(old known, max_edits) {
    @is_remembered(known, max_edits) and result == @is_readable(letters_of(piece), max_edits)
  }

  letters = letters_of(piece)
  known.get_or_insert_by(letters, () => {
    lookup.find(@entries, letters, max_edits) is :start_of(_) | :closest(_)
  })
}

// The claims are written in these terms.

internal spec fn Codebook.is_listed(self, piece: Str) -> Bool {
  any word in @entries { word.letters == letters_of(piece) }
}

// The two pieces spell that word, exactly and in full, and aren't both listed words themselves.
internal spec fn Codebook.join_into(self, first: Str, second: Str, word: Word) -> Bool {
  word.letters == letters_together(first, second) and not (@is_listed(first) and @is_listed(second))
}

internal spec fn Codebook.are_linked(self, first: Str, second: Str) -> Bool {
  opaque

  any word in @entries { @join_into(first, second, word) }
}

// Where the run begins that has the piece at `at`.
spec fn Codebook.run_start(self, pieces: [Str], at: Int) -> Int {
  decreases at

  claim if at >= 0 { 0 <= result <= at }
  claim if 0 < result < pieces.size { not @are_linked(pieces[result - 1], pieces[result]) }

  if 0 < at < pieces.size and @are_linked(pieces[at - 1], pieces[at]) {
    @run_start(pieces, at - 1)
  } else {
    at
  }
}

// There's a word for each longest run in the first `count` pieces, in order.
spec fn Codebook.are_made_of(
  self,
  words: [Str],
  pieces: [Str],
  count: Int,
  max_edits: Size,
) -> Bool {
  decreases words.size

  if words.size == 0 or not 0 < count <= pieces.size { return words.size == 0 and count == 0 }
  start = @run_start(pieces, count - 1)
  @is_word_of_run(words[words.size - 1], pieces[start..count], max_edits)
    and @are_made_of(words[..words.size - 1], pieces, start, max_edits)
}

spec fn Codebook.is_word_of_run(self, found: Str, run: [Str], max_edits: Size) -> Bool {
  if run.size == 1 { return found == run[0] and found != in_doubt }
  if run.size != 2 { return found == in_doubt }
  if @is_readable(letters_of(run[0]), max_edits) and @is_readable(letters_of(run[1]), max_edits) {
    return found == in_doubt
  }

  found != in_doubt
    and any word in @entries { found == word.spelling and @join_into(run[0], run[1], word) }
}

// The pieces are the words that were meant, in order. Each word is one piece that's read as it,
// whether whole, cut short or misspelled, or else two pieces that spell it.
internal spec fn Codebook.is_typed_as(
  self,
  meant: [Symbol],
  pieces: [Str],
  max_edits: Size,
) -> Bool {
  opaque

  @uses_up(meant, pieces, pieces.size, max_edits)
}

// The same, for the first `count` pieces.
spec fn Codebook.uses_up(
  self,
  meant: [Symbol],
  pieces: [Str],
  count: Int,
  max_edits: Size,
) -> Bool {
  decreases meant.size

  if meant.size == 0 or not 0 < count <= pieces.size { return meant.size == 0 and count == 0 }
  (others, last) = (meant[..meant.size - 1], meant[meant.size - 1])
  (@is_read_as(pieces[count - 1], last, max_edits)
      and @uses_up(others, pieces, count - 1, max_edits))
    or (count >= 2
      and @join_into(pieces[count - 2], pieces[count - 1], @word_for(last))
      and @uses_up(others, pieces, count - 2, max_edits))
}

spec fn Codebook.is_remembered(self, known: Map<List<Char>, Bool>, max_edits: Size) -> Bool {
  every letters, answer in known { answer == @is_readable(letters, max_edits) }
}
