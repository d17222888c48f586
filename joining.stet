// Finds the words of a text, in which a word may be typed as two pieces, as in "zig zag".
part of spoken

// Two pieces that spell a listed word become that word, and every other piece stays as it was
// typed.
internal fn Codebook.words_in(self, text: Str, max_edits: Size) -> List<Str> {
  pieces = gaps.split(text)
  var words = List<Str>(), at = 0
  while at < pieces.size {
    // "box car" is also boxcar and caramel, and "pom pom" is a repeat. Joining those would lose a
    // word from a good code, or hide a mistake in a bad one.
    if @spelled_at(pieces, at) is some(index)
        and not (@is_word(pieces[at], max_edits) and @is_word(pieces[at + 1], max_edits)) {
      words.push(@entries[index].spelling)
      at += 2
    } else {
      words.push(pieces[at])
      at += 1
    }
  }

  words
}

// The index of the word that this piece and the next spell in full.
fn Codebook.spelled_at(self, pieces: [Str], at: Size) -> Size? {
  if at + 1 >= pieces.size { return none }
  @indexes.get(letters_of(pieces[at] + pieces[at + 1]))
}

// Whether the reader would take this piece for a word, on its own.
fn Codebook.is_word(self, piece: Str, max_edits: Size) -> Bool {
  lookup.find(@entries, letters_of(piece), max_edits) is :start_of(_) | :closest(_)
}
