// Reads words back into bytes. The terms in the claims are defined in reading_terms.stet.
part of spoken

// The word at position `at`, counting from 0, was typed as `typed` and read as `word`.
pub data Mending { at: Size, typed: Text, word: Text }

// The bytes that were read. It's a variant so that a caller can't overlook a mending.
pub type Reading =
  | exact(List<u8>)  // Each word was spelled right, in full or cut short.
  | mended(List<u8>, List<Mending>)

pub const default_max_edits = 2

// Reads a code whose words have whitespace, hyphens, commas or periods between them, in any script.
// A word may be cut short, as long as no other word starts the same way. One that's misspelled by
// up to `max_edits` edits is mended, if a single word is closest and most of it was typed right.
// Invisible characters are ignored, wherever they stand. Two pieces that spell a word in full, such
// as "zig zag", are read as that word, unless the text can't say where its words end.
pub fn Codebook.decode(self, text: Str, max_edits: Size = default_max_edits) -> Reading
    fails Problem {
  spec found = @words_in(text, max_edits)

  // Whole words are never in doubt.
  claim every bytes: List<u8> {
    if @are_whole_words(gaps.split(text), frame.seal(@seed, bytes)) {
      succeeds and result is :exact(read) and read == bytes
    }
  } by {
    whole_words_stay_apart(self, gaps.split(text), frame.seal(@seed, bytes))
  }

  // Unless a word is in doubt, the text gives the bytes or the problem that the meant words do.
  claim every meant: List<Symbol> {
    if @is_typed_as(meant, gaps.split(text), max_edits) {
      if fails problem {
        problem is :word_in_doubt(_) or (frame.open(@seed, meant) fails same and same == problem)
      } else {
        succeeds and frame.is_code(meant, @seed, bytes_of(result))
      }
    }
  } by {
    words_are_as_meant_or_in_doubt(self, meant, gaps.split(text), found, max_edits)
  }

  // A doubt is told just when it's the first word that can't be read.
  claim every at: Size {
    (fails :word_in_doubt(told) and told == at)
      == (@is_first_unread(found, at, max_edits) and found[at] == in_doubt)
  } by {
    a_doubt_is_unknown(self, max_edits)
  }

  words = @words_in(text, max_edits)

  // To `decode_words`, a run in doubt is an unknown word. So it's reported in the same turn as one:
  // after any earlier word that can't be read, and before a break in the alternation.
  @decode_words(words, max_edits) catch :unknown_word(at) {
    fail if words[at] == in_doubt { :word_in_doubt(at) } else { :unknown_word(at) }
  }
}

// Reads a code that's already split into words, so none are joined. One with nothing to see in it
// is unknown.
pub fn Codebook.decode_words(self, words: [Str], max_edits: Size = default_max_edits) -> Reading
    fails Problem {
  claim if succeeds { @is_fair_reading(words, max_edits, result) }
  claim every bytes: List<u8> {
    if @are_read_as(words, frame.seal(@seed, bytes), max_edits) {
      succeeds and bytes_of(result) == bytes
    }
  }

  claim every bytes: List<u8> {
    if @are_whole_words(words, frame.seal(@seed, bytes)) {
      succeeds and result is :exact(read) and read == bytes
    }
  }

  claim every meant: List<Symbol> {
    if @are_read_as(words, meant, max_edits) and frame.open(@seed, meant) fails problem {
      fails same and same == problem
    }
  }

  claim if fails problem { @is_fair_refusal(words, max_edits, problem) }
  claim if fails :unknown_word(at) { @is_first_unread(words, at, max_edits) }
  claim every at in 0..words.size {
    if @is_first_unread(words, at, max_edits) {
      fails :unknown_word(found) | :ambiguous_word(found, _) and found == at
    }
  }

  // The codebook bounds the work of comparing two words, whatever is typed or allowed.
  claim before edits.distance(_, _, limit) {
    any word in @entries { limit <= word.letters.size }
  }

  (symbols, mendings) = @recognize(words, max_edits)
  bytes = frame.open(@seed, symbols)
  if mendings.is_empty() { :exact(bytes) } else { :mended(bytes, mendings) }
}

// Reads each word, with no thought for their order, and stops at the first that can't be read.
internal fn Codebook.recognize(self, words: [Str], max_edits: Size) -> (List<Symbol>, List<Mending>)
    fails Problem {
  claim every meant: List<Symbol> {
    if @are_whole_words(words, meant) { succeeds and result.0 == meant and result.1.is_empty() }
  }

  claim every meant: List<Symbol> {
    if @are_read_as(words, meant, max_edits) { succeeds and result.0 == meant }
  }

  claim if succeeds {
    @are_read_as(words, result.0, max_edits) and @are_mendings_of(result.1, words, max_edits)
  }

  claim if fails problem { @is_fair_refusal(words, max_edits, problem) }
  claim if fails problem {
    problem is :unknown_word(at) | :ambiguous_word(at, _) and @is_first_unread(words, at, max_edits)
  }

  var symbols = List<Symbol>(), mendings = List<Mending>()
  for at in 0..words.size {
    // The words so far are read,
    invariant symbols.size == at
      and every earlier, symbol in symbols { @is_read_as(words[earlier], symbol, max_edits) }

    // and their mendings are listed.
    invariant @are_mendings_of(mendings, words[..at], max_edits)

    symbol = @read_word(words, at, max_edits, edit mendings) catch Unread { candidates } {
      if candidates.is_empty() { fail :unknown_word(at) }
      fail :ambiguous_word(at, @spellings_at(candidates))
    }

    symbols.push(symbol)
  }

  (symbols, mendings)
}

// A word can't be read, since it could mean each of these entries: either none, or several.
data Unread { candidates: List<Size> }

// Reads the word at `at`, and adds its mending if it has one. The reader and the comparison both
// read every word here.
fn Codebook.read_word(
  self,
  words: [Str],
  at: Size,
  max_edits: Size,
  edit mendings: List<Mending>,
) -> Symbol fails Unread {
  require at < words.size

  spec letters = letters_of(words[at])

  claim succeeds == @is_readable(letters, max_edits)
  claim every symbol: Symbol {
    @is_read_as(words[at], symbol, max_edits) == (succeeds and result == symbol)
  }

  claim every symbol: Symbol {
    if words[at] == @word_for(symbol).spelling {
      succeeds and result == symbol and mendings.size == (old mendings).size
    }
  }

  claim if fails Unread { candidates } {
    candidates.size != 1 and lookup.are_the_candidates(@entries, letters, max_edits, candidates)
  }

  claim if @are_mendings_of(old mendings, words[..at], max_edits) {
    @are_mendings_of(mendings, words[..=at], max_edits)
  }

  typed = words[at]
  match lookup.find(@entries, letters_of(typed), max_edits) {
    :start_of(index) => symbol_at(index)
    :closest(index) => {
      mendings.push(Mending { at, typed, word: @entries[index].spelling })
      symbol_at(index)
    }
    :several(candidates) => fail Unread { candidates }
    :nothing => fail Unread { candidates: [] }
  }
}

// Returns the words that begin with what has been typed, in alphabetical order. They're from both
// lists, since offering only the word that fits would help someone to enter a code that's wrong.
pub fn Codebook.completions(self, typed: Str) -> List<Text> {
  claim every word in @entries {
    if lookup.is_start(word, letters_of(typed)) { result.has(word.spelling) }
  }

  claim every offered in result {
    any word in @entries {
      word.spelling == offered and lookup.is_start(word, letters_of(typed))
    }
  }

  @spellings_at(lookup.starting_with(@entries, letters_of(typed)))
}

fn Codebook.spellings_at(self, indexes: [Size]) -> List<Text> {
  claim result.size == indexes.size
  claim every index in indexes { result.has(@entries[index].spelling) }
  claim every spelling in result {
    any index in indexes { spelling == @entries[index].spelling }
  }

  indexes.map(index => @entries[index].spelling)
}
