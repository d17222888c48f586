// Spells bytes as words that are easy to tell apart, for people who compare a code aloud.

pub module

import ./edits
import ./frame { Symbol }
import ./gaps
import ./lookup
import ./problem
import ./selection { Word, letters_of }
import ./slips

part comparing, joining, proofs/hearing, proofs/runs

pub type Problem = problem.Problem
pub type Separation = selection.Separation
pub type Count = selection.Count
pub type Slip = slips.Slip
pub type SlipKind = slips.Kind

// How many words a codebook has, in its two lists together.
pub const word_count = 2 * frame.list_size

// Only `found` words that are different enough from each other were found in a vocabulary.
pub data TooFewWords { found: Size }

TooFewWords is Shown {
  fn text(self) -> Text {
    "found {@found} of the {word_count} well separated words that are needed: "
      + "add to the vocabulary, or try a smaller min_distance, "
      + "or a larger opening_size if the words are long enough"
  }
}

// The word at position `at`, counting from 0, was typed as `typed` and read as `word`.
pub data Mending { at: Size, typed: Text, word: Text }

// The bytes that were read. It's a variant so that a caller can't overlook a mending.
pub type Reading =
  | exact(List<u8>)  // Each word was spelled right, in full or cut short.
  | mended(List<u8>, List<Mending>)

pub const default_max_edits = 2
pub const default_max_slips = 3

// Two lists of words. They're kept as one, in alphabetical order, in which the lists take turns.
// So a word that's taken for its neighbor breaks the alternation, and the reader can say where.
pub type Codebook {
  internal readonly entries: List<Word>,
  // This depends on the words, so that a code from other lists is unlikely to pass the check.
  internal readonly seed: u8,
  // Every two neighboring pieces of a text are looked up here.
  index_by_letters: Map<List<Char>, Size>,
} where entries.size == word_count
  // A word that's typed in full can't be a prefix of another.
  claim every index, word in @entries {
    word.letters.size > 0 and lookup.is_only_prefix(@entries, word.letters, index)
  }

  // Nor can it be split in two when a text is read.
  claim every word in @entries { gaps.is_one_word(word.spelling) }

  claim is_index_by_letters(@index_by_letters, @entries)

Codebook is Equal

// Builds the lists from a vocabulary, whose order, repeats and case make no difference. Entries
// are trimmed of whitespace and byte order marks. Those that are then too short, or have anything
// but letters in them, are passed over.
pub fn Codebook.new(vocabulary: [Str], separation: Separation = Separation {}) -> Codebook
    fails TooFewWords {
  claim if succeeds {
    selection.is_selection(result.entries, vocabulary, separation)
  }

  claim if fails TooFewWords { found } {
    found < 514 and found == selection.select(vocabulary, separation, 514).size
  }

  entries = selection.select(vocabulary, separation, word_count)
  if entries.size != word_count { fail TooFewWords { found: entries.size } }

  prove every word in entries { gaps.is_one_word(word.spelling) } by {
    selection.a_candidate_has_no_gap(word.spelling, separation)
  }

  var hash: u32 = 0
  for word in entries { hash = word.hash(hash) }
  Codebook { index_by_letters: index_by_letters(entries), entries, seed: u8.wrap(hash) }
}

fn index_by_letters(words: [Word]) -> Map<List<Char>, Size> {
  claim is_index_by_letters(result, words)

  var map = Map<List<Char>, Size>()
  for index, word in words { map[word.letters] = index }
  map
}

// Returns the words of both lists, in order. As a vocabulary, with the same separation, they make
// this codebook again.
pub fn Codebook.words(self) -> List<Text> { @entries.map(word => word.spelling) }

// Returns the list for the first, third, fifth… byte, and the list for the others. Each has the
// words for 0 to 255, and then one that's only ever a check word.
pub fn Codebook.lists(self) -> (List<Text>, List<Text>) { (@list(0), @list(1)) }

fn Codebook.list(self, side: frame.Side) -> List<Text> {
  List.filled_by(frame.list_size, place => @spelling_of(Symbol { side, place }))
}

fn Codebook.spelling_of(self, symbol: Symbol) -> Text {
  @entries[2 * symbol.place + symbol.side].spelling
}

fn symbol_at(index: Size) -> Symbol { Symbol { side: index % 2, place: index / 2 } }

// Returns a word for each byte and then a check word, with spaces between them.
pub fn Codebook.encode(self, bytes: [u8]) -> Text { @encode_words(bytes).join(" ") }

// Returns the same words as a list.
pub fn Codebook.encode_words(self, bytes: [u8]) -> List<Text> {
  claim @are_whole_words(result, frame.seal(@seed, bytes))

  frame.seal(@seed, bytes).map(symbol => @spelling_of(symbol))
}

// Reads a code whose words have whitespace, hyphens, commas or periods between them, in any script.
// A word may be cut short, as long as no other word starts the same way. One that's misspelled by
// up to `max_edits` edits is mended, if a single word is closest and most of it was typed right.
// Invisible characters are ignored, wherever they stand. Two pieces that spell a word in full, such
// as "zig zag", are read as that word, unless the text can't say where its words end.
pub fn Codebook.decode(self, text: Str, max_edits: Size = default_max_edits) -> Reading
    fails Problem {
  spec found = @words_in(text, max_edits)

  // Whole words are never in doubt.
  claim every bytes: List<u8> {
    if @are_whole_words(gaps.split(text), frame.seal(@seed, bytes)) {
      succeeds and result is :exact(read) and read == bytes
    }
  }

  // Unless a word is in doubt, the text gives the bytes or the problem that the meant words do.
  claim every meant: List<Symbol> {
    if @is_typed_as(meant, gaps.split(text), max_edits) {
      if fails problem {
        problem is :word_in_doubt(_) or (frame.open(@seed, meant) fails same and same == problem)
      } else {
        succeeds and frame.is_code(meant, @seed, bytes_of(result))
      }
    }
  }

  // A doubt is told just when it's the first word that can't be read.
  claim every at: Size {
    (fails :word_in_doubt(told) and told == at)
      == (@is_first_unread(with_blanks(found), at, max_edits) and found[at] is none)
  }

  words = @words_in(text, max_edits)
  proof a_blank_is_unknown(self, max_edits)
  prove every meant: List<Symbol> {
    if @is_typed_as(meant, gaps.split(text), max_edits) {
      @are_meant_or_in_doubt(words, meant, max_edits)
    }
  } by {
    words_are_as_meant_or_in_doubt(self, meant, gaps.split(text), words, max_edits)
  }

  prove every meant: List<Symbol> {
    if @are_whole_words(gaps.split(text), meant) { @are_whole_words(with_blanks(words), meant) }
  } by {
    whole_words_stay_apart(self, gaps.split(text), meant)
  }

  @decode_words(with_blanks(words), max_edits) catch :unknown_word(at) {
    fail if words[at] is none { :word_in_doubt(at) } else { :unknown_word(at) }
  }
}

// Reads a code that's already split into words, so none are joined. One with nothing to see in it
// is unknown.
pub fn Codebook.decode_words(self, words: [Str], max_edits: Size = default_max_edits) -> Reading
    fails Problem {
  claim if succeeds { @is_fair_reading(words, max_edits, result) }
  claim every bytes: List<u8> {
    if @reads_as(words, frame.seal(@seed, bytes), max_edits) {
      succeeds and bytes_of(result) == bytes
    }
  }

  claim every bytes: List<u8> {
    if @are_whole_words(words, frame.seal(@seed, bytes)) {
      succeeds and result is :exact(read) and read == bytes
    }
  }

  claim every meant: List<Symbol> {
    if @reads_as(words, meant, max_edits) and frame.open(@seed, meant) fails problem {
      fails same and same == problem
    }
  }

  claim if fails problem { @is_fair_refusal(words, max_edits, problem) }
  claim if fails :unknown_word(at) { @is_first_unread(words, at, max_edits) }
  claim every at in 0..words.size {
    if @is_first_unread(words, at, max_edits) {
      fails :unknown_word(found) | :ambiguous_word(found, _) and found == at
    }
  }

  // The codebook bounds the work of comparing two words, whatever is typed or allowed.
  claim before edits.distance(_, _, limit) {
    any word in @entries { limit <= word.letters.size }
  }

  (symbols, mendings) = @recognize(words, max_edits)
  bytes = frame.open(@seed, symbols)
  if mendings.is_empty() { :exact(bytes) } else { :mended(bytes, mendings) }
}

// Works out which word each one is, with no thought for their order.
fn Codebook.recognize(self, words: [Str], max_edits: Size) -> (List<Symbol>, List<Mending>)
    fails Problem {
  claim every meant: List<Symbol> {
    if @are_whole_words(words, meant) { succeeds and result.0 == meant and result.1.is_empty() }
  }

  claim every meant: List<Symbol> {
    if @reads_as(words, meant, max_edits) { succeeds and result.0 == meant }
  }

  claim if succeeds {
    @reads_as(words, result.0, max_edits) and @reports(words, result.0, result.1)
  }

  claim if fails problem { @is_fair_refusal(words, max_edits, problem) }
  claim if fails problem {
    problem is :unknown_word(at) | :ambiguous_word(at, _) and @is_first_unread(words, at, max_edits)
  }

  var symbols = List<Symbol>(), mendings = List<Mending>()
  for at, typed in words {
    match lookup.find(@entries, letters_of(typed), max_edits) {
      :start_of(index) => symbols.push(symbol_at(index))
      :closest(index) => {
        symbols.push(symbol_at(index))
        mendings.push(Mending { at, typed, word: @entries[index].spelling })
      }
      :several(indexes) => fail :ambiguous_word(at, @spellings_at(indexes))
      :nothing => fail :unknown_word(at)
    }
  }

  (symbols, mendings)
}

// Returns the words that begin with what has been typed, in alphabetical order. They're from both
// lists, since offering only the word that fits would help someone to enter a code that's wrong.
pub fn Codebook.completions(self, typed: Str) -> List<Text> {
  claim every word in @entries {
    if lookup.is_start(word, letters_of(typed)) { result.has(word.spelling) }
  }

  claim every offered in result {
    any word in @entries {
      word.spelling == offered and lookup.is_start(word, letters_of(typed))
    }
  }

  @spellings_at(lookup.starting_with(@entries, letters_of(typed)))
}

fn Codebook.spellings_at(self, indexes: [Size]) -> List<Text> {
  indexes.map(index => @entries[index].spelling)
}

// The claims above are written in these terms.

spec fn is_index_by_letters(map: Map<List<Char>, Size>, words: [Word]) -> Bool {
  (every word in words { map.has(word.letters) })
    and every letters, index in map { index < words.size and words[index].letters == letters }
}

// Whether these are the symbols' words, in full.
internal spec fn Codebook.are_whole_words(self, words: [Str], symbols: [Symbol]) -> Bool {
  words.size == symbols.size and every at, symbol in symbols {
    words[at] == @entries[2 * symbol.place + symbol.side].spelling
  }
}

internal spec fn Codebook.word_for(self, symbol: Symbol) -> Word {
  @entries[2 * symbol.place + symbol.side]
}

internal spec fn Codebook.reads_as(self, words: [Str], symbols: [Symbol], max_edits: Size) -> Bool {
  words.size == symbols.size and every at, symbol in symbols {
    lookup.means(@entries, letters_of(words[at]), 2 * symbol.place + symbol.side, max_edits)
  }
}

// It isn't the symbol's word, either in full or cut short.
spec fn Codebook.needs_mending(self, typed: Str, symbol: Symbol) -> Bool {
  not lookup.is_start(@word_for(symbol), letters_of(typed))
}

// There's a mending for each word that needs one and for no other, once and in order.
spec fn Codebook.reports(self, words: [Str], symbols: [Symbol], mendings: [Mending]) -> Bool {
  words.size == symbols.size
    and (every mending in mendings {
      mending.at < words.size
        and mending.typed == words[mending.at]
        and mending.word == @word_for(symbols[mending.at]).spelling
        and @needs_mending(words[mending.at], symbols[mending.at])
    })
    and (every n in 1..mendings.size { mendings[n - 1].at < mendings[n].at })
    and every at, symbol in symbols {
      if @needs_mending(words[at], symbol) {
        any mending in mendings { mending.at == at }
      }
    }
}

internal spec fn bytes_of(reading: Reading) -> [u8] {
  match reading {
    :exact(bytes) | :mended(bytes, _) => bytes
  }
}

internal spec fn Codebook.is_fair_reading(
  self,
  words: [Str],
  max_edits: Size,
  reading: Reading,
) -> Bool {
  match reading {
    :exact(bytes) => @reads_as(words, frame.seal(@seed, bytes), max_edits)
      and @reports(words, frame.seal(@seed, bytes), [])
    :mended(bytes, mendings) => mendings.size > 0
      and @reads_as(words, frame.seal(@seed, bytes), max_edits)
      and @reports(words, frame.seal(@seed, bytes), mendings)
  }
}

// The word at `at` is the first that means no listed word.
spec fn Codebook.is_first_unread(self, words: [Str], at: Int, max_edits: Size) -> Bool {
  opaque

  0 <= at < words.size
    and not @is_readable(letters_of(words[at]), max_edits)
    and every earlier in 0..at { @is_readable(letters_of(words[earlier]), max_edits) }
}

// A word is only called unknown if it could mean none, and ambiguous if it could mean each of those
// that are named and no other. In a list, none is in doubt.
internal spec fn Codebook.is_fair_refusal(
  self,
  words: [Str],
  max_edits: Size,
  problem: Problem,
) -> Bool {
  match problem {
    :unknown_word(at) => at < words.size and every word in @entries {
      not lookup.could_mean(@entries, letters_of(words[at]), max_edits, word)
    }
    :ambiguous_word(at, named) => at < words.size
      and letters_of(words[at]).size > 0
      and named.size > 1
      and (every word in @entries {
        if lookup.could_mean(@entries, letters_of(words[at]), max_edits, word) {
          named.has(word.spelling)
        }
      })
      and every spelling in named {
        any word in @entries {
          word.spelling == spelling
            and lookup.could_mean(@entries, letters_of(words[at]), max_edits, word)
        }
      }
    :word_in_doubt(_) => false
    else => true
  }
}
