// Finds the words of a text, in which a word may be typed as two pieces, as in "zig zag".
part of spoken

// Two neighboring pieces that spell a listed word in full. Words are given by their indexes.
type Pair {
  word: Size,
  first: Size?,   // The word that the first piece means on its own.
  second: Size?,  // And the second.
}

// Two pieces that spell a listed word become that word. Any other stays as it was typed.
internal fn Codebook.words_in(self, text: Str, max_edits: Size) -> List<Str> {
  spec typed = gaps.split(text)

  claim @are_made_of(result, typed, typed.size, max_edits)
  claim if every at in 0..typed.size { not @is_split_word(typed, at, max_edits) } {
    result == typed
  }

  pieces = gaps.split(text)
  pairs = @pairs_in(pieces, max_edits)
  prove every at in 0..pieces.size { can_join(pairs, at) == @is_split_word(pieces, at, max_edits) }
  var words = List<Str>(), at = 0
  while at < pieces.size {
    invariant 0 <= at <= pieces.size and @are_made_of(words, pieces, at, max_edits)
    invariant if every other in 0..pieces.size { not @is_split_word(pieces, other, max_edits) } {
      words == pieces[..at]
    }

    if pairs[at] is some(pair) and can_join(pairs, at) {
      if could_hide_a_mistake(pairs, at) {
        // The second piece is no word on its own, so the reader will say that it's unclear.
        words.push(pieces[at])
        prove @are_made_of(words, pieces, at + 1, max_edits)
        words.push(pieces[at + 1])
      } else {
        words.push(@entries[pair.word].spelling)
      }

      at += 2
    } else {
      words.push(pieces[at])
      at += 1
    }
  }

  words
}

// "box car" is also boxcar and caramel, and "pom pom" is a repeat. Joining two words would lose one
// from a good code, or hide a mistake in a bad one.
fn can_join(pairs: [Pair?], at: Size) -> Bool {
  require at < pairs.size

  pairs[at] is some(pair) and (pair.first is none or pair.second is none)
}

// "micro be fore" is microbe and forest, but it's also what is left of microbe and before, if a
// word was dropped between them. The alternation still shows such a mistake, unless the two
// readings differ in their last two words, or may differ in more than one.
fn could_hide_a_mistake(pairs: [Pair?], at: Size) -> Bool {
  require at < pairs.size and pairs[pairs.size - 1] is none

  claim if result {
    pairs[at + 1] is not none and pairs[at] is some(pair) and pair.first is not none
  }

  one_way = pairs[at] else return false
  other_way = pairs[at + 1] else return false
  if one_way.first is none { return false }

  // If the third piece joins the fourth, then the other way needs a place for the fourth.
  if pairs[at + 2] is some(next) and can_join(pairs, at + 2) {
    return next.second is not none or can_join(pairs, at + 3)
  }

  left = pairs.size - (at + 3)
  is_near_end = left < 2 or (left == 2 and can_join(pairs, at + 3))
  is_near_end and other_way.second is some(third) and third != other_way.word
}

// For each piece, the pair that it makes with the next.
fn Codebook.pairs_in(self, pieces: [Str], max_edits: Size) -> List<Pair?> {
  claim result.size == pieces.size
  claim every at, found in result { @is_pair_at(found, pieces, at, max_edits) }

  // "zag" takes a slow search, and a long code has it many times. Only parts of words get in here.
  var known = Map<List<Char>, Size?>()
  var pairs = List<Pair?>()
  for at in 0..pieces.size {
    invariant @is_remembered(known, max_edits) and pairs.size == at
    invariant every earlier, found in pairs { @is_pair_at(found, pieces, earlier, max_edits) }

    if @spelled_at(pieces, at) is some(word) {
      first = @recall(pieces[at], max_edits, edit known)
      second = @recall(pieces[at + 1], max_edits, edit known)
      pairs.push(Pair { word, first, second })
    } else {
      pairs.push(none)
    }
  }

  pairs
}

// The word that this piece and the next spell in full.
fn Codebook.spelled_at(self, pieces: [Str], at: Size) -> Size? {
  if at + 1 >= pieces.size { return none }
  @indexes.get(letters_together(pieces[at], pieces[at + 1]))
}

fn letters_together(first: Str, second: Str) -> List<Char> { letters_of(first + second) }

fn Codebook.recall(self, piece: Str, max_edits: Size, edit known: Map<List<Char>, Size?>) -> Size? {
  claim if @is_remembered(old known, max_edits) {
    @is_remembered(known, max_edits)
      and (result is not none) == @is_word(letters_of(piece), max_edits)
  }

  letters = letters_of(piece)
  known.get_or_insert_by(letters, () => @meaning_of(letters, max_edits))
}

// The word that the reader would take these letters for.
fn Codebook.meaning_of(self, letters: [Char], max_edits: Size) -> Size? {
  claim (result is not none) == @is_word(letters, max_edits)

  match lookup.find(@entries, letters, max_edits) {
    :start_of(index) | :closest(index) => index
    :several(_) | :nothing => none
  }
}

// The claims are written in these terms.

// The reader would take these letters for a word, on their own.
internal spec fn Codebook.is_word(self, letters: [Char], max_edits: Size) -> Bool {
  any index in 0..@entries.size { lookup.means(@entries, letters, index, max_edits) }
}

// This piece and the next spell that word, exactly and in full.
spec fn spell(pieces: [Str], at: Int, word: Word) -> Bool {
  0 <= at < pieces.size - 1 and word.letters == letters_together(pieces[at], pieces[at + 1])
}

// They spell a listed word, and aren't both words on their own.
internal spec fn Codebook.is_split_word(self, pieces: [Str], at: Int, max_edits: Size) -> Bool {
  0 <= at < pieces.size - 1
    and (any word in @entries { spell(pieces, at, word) })
    and not (@is_word(letters_of(pieces[at]), max_edits)
      and @is_word(letters_of(pieces[at + 1]), max_edits))
}

// The words use up the first `count` pieces, in order. Each is a piece as it was typed, or the word
// that two pieces spell. A split word is only left in pieces if it shares one with another.
spec fn Codebook.are_made_of(
  self,
  words: [Str],
  pieces: [Str],
  count: Int,
  max_edits: Size,
) -> Bool {
  decreases words.size

  if words.size == 0 or not 0 < count <= pieces.size { return words.size == 0 and count == 0 }
  (others, last) = (words[..words.size - 1], words[words.size - 1])
  (@is_left_alone(last, pieces, count - 1, max_edits)
      and @are_made_of(others, pieces, count - 1, max_edits))
    or (@is_joined(last, pieces, count - 2, max_edits)
      and @are_made_of(others, pieces, count - 2, max_edits))
}

spec fn Codebook.is_left_alone(self, found: Str, pieces: [Str], at: Int, max_edits: Size) -> Bool {
  0 <= at < pieces.size
    and found == pieces[at]
    and if @is_split_word(pieces, at, max_edits) {
      @is_split_word(pieces, at - 1, max_edits) or @is_split_word(pieces, at + 1, max_edits)
    }
}

spec fn Codebook.is_joined(self, found: Str, pieces: [Str], at: Int, max_edits: Size) -> Bool {
  @is_split_word(pieces, at, max_edits)
    and any word in @entries { found == word.spelling and spell(pieces, at, word) }
}

spec fn Codebook.is_pair_at(self, found: Pair?, pieces: [Str], at: Int, max_edits: Size) -> Bool {
  pair = found else return every word in @entries { not spell(pieces, at, word) }
  pair.word < @entries.size
    and spell(pieces, at, @entries[pair.word])
    and (pair.first is not none) == @is_word(letters_of(pieces[at]), max_edits)
    and (pair.second is not none) == @is_word(letters_of(pieces[at + 1]), max_edits)
}

spec fn Codebook.is_remembered(self, known: Map<List<Char>, Size?>, max_edits: Size) -> Bool {
  every letters, meaning in known { (meaning is not none) == @is_word(letters, max_edits) }
}
