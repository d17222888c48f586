// Finds the words of a text, in which a word may be typed as two pieces, as in "zig zag".
part of spoken

// Two neighboring pieces that spell a listed word in full. Words are given by their indexes.
type Pair {
  word: Size,
  first: Size?,   // The word that the first piece means on its own.
  second: Size?,  // And the second.
}

// Two pieces that spell a listed word become that word. Any other stays as it was typed.
internal fn Codebook.words_in(self, text: Str, max_edits: Size) -> List<Str> {
  pieces = gaps.split(text)
  pairs = @pairs_in(pieces, max_edits)
  var words = List<Str>(), at = 0
  while at < pieces.size {
    if pairs[at] is some(pair) and can_join(pairs, at) {
      if could_hide_a_mistake(pairs, at) {
        // The second piece is no word on its own, so the reader will say that it's unclear.
        words.extend(pieces[at..at + 2])
      } else {
        words.push(@entries[pair.word].spelling)
      }

      at += 2
    } else {
      words.push(pieces[at])
      at += 1
    }
  }

  words
}

// "box car" is also boxcar and caramel, and "pom pom" is a repeat. Joining two words would lose one
// from a good code, or hide a mistake in a bad one.
fn can_join(pairs: [Pair?], at: Size) -> Bool {
  pairs[at] is some(pair) and (pair.first is none or pair.second is none)
}

// "micro be fore" is microbe and forest, but it's also what is left of microbe and before, if a
// word was dropped between them. The alternation still shows such a mistake, unless the two
// readings differ in their last two words, or may differ in more than one.
fn could_hide_a_mistake(pairs: [Pair?], at: Size) -> Bool {
  one_way = pairs[at] else return false
  other_way = pairs[at + 1] else return false
  if one_way.first is none { return false }

  // If the third piece joins the fourth, then the other way needs a place for the fourth.
  if pairs[at + 2] is some(next) and can_join(pairs, at + 2) {
    return next.second is not none or can_join(pairs, at + 3)
  }

  left = pairs.size - (at + 3)
  is_near_end = left < 2 or (left == 2 and can_join(pairs, at + 3))
  is_near_end and other_way.second is some(third) and third != other_way.word
}

// For each piece, the pair that it makes with the next.
fn Codebook.pairs_in(self, pieces: [Str], max_edits: Size) -> List<Pair?> {
  // "zag" takes a slow search, and a long code has it many times. Only parts of words get in here.
  var known = Map<List<Char>, Size?>()
  var pairs = List<Pair?>()
  for at in 0..pieces.size {
    if @spelled_at(pieces, at) is some(word) {
      first = @recall(pieces[at], max_edits, edit known)
      second = @recall(pieces[at + 1], max_edits, edit known)
      pairs.push(Pair { word, first, second })
    } else {
      pairs.push(none)
    }
  }

  pairs
}

// The word that this piece and the next spell in full.
fn Codebook.spelled_at(self, pieces: [Str], at: Size) -> Size? {
  if at + 1 >= pieces.size { return none }
  @indexes.get(letters_of(pieces[at] + pieces[at + 1]))
}

fn Codebook.recall(self, piece: Str, max_edits: Size, edit known: Map<List<Char>, Size?>) -> Size? {
  letters = letters_of(piece)
  known.get_or_insert_by(letters, () => @meaning_of(letters, max_edits))
}

// The word that the reader would take these letters for.
fn Codebook.meaning_of(self, letters: [Char], max_edits: Size) -> Size? {
  match lookup.find(@entries, letters, max_edits) {
    :start_of(index) | :closest(index) => index
    :several(_) | :nothing => none
  }
}
