// Compares a code that I hear with the one that I hold.
part of spoken

pub const default_max_slips = 3

// The answer is the first of these that fits. There are two kinds of match so that a caller can't
// overlook a mending.
pub type Comparison =
  | exact_match  // The words are my code, in full or cut short.
  | mended_match(List<Mending>)
  | another_code(List<Mending>)       // The reader accepts the words, with other bytes.
  | unfinished(Size, List<Mending>)   // This many words were heard, and they start my code.
  | slips(List<Slip>, List<Mending>)  // The fewest that turn my code into the words, in order.
  | too_different                     // That would take more slips than were allowed.

// The messages count from 1, as people do. They quote no words, since a code may be a secret.
Comparison is Shown {
  fn text(self) -> Text {
    match self {
      :exact_match => "the codes match"
      :mended_match(mendings) => "the codes match" + mending_note(mendings)
      :another_code(mendings) => "that is another code" + mending_note(mendings)
      :unfinished(count, mendings) =>
        "the code is unfinished after {count.with_noun("word", "words")}" + mending_note(mendings)
      :slips(found, mendings) => found.map(slip => "{slip}").join("; ") + mending_note(mendings)
      :too_different => "the codes are too different"
    }
  }
}

fn mending_note(mendings: [Mending]) -> Text {
  numbers = mendings.map(mending => "{mending.at + 1}").join(", ")
  match mendings.size {
    0 => ""
    1 => " (heard word {numbers} was mended)"
    else => " (heard words {numbers} were mended)"
  }
}

// Compares a text with the code for `bytes`. The words are found and read just as `decode` would,
// with no help from `bytes`, and up to `max_slips` slips are told. A word that's in doubt counts as
// an unknown one.
//
// The positions of slips, and `:unfinished`, show which words were right. Don't let them reach
// someone who might be guessing a secret.
pub fn Codebook.compare(
  self,
  bytes: [u8],
  text: Str,
  max_edits: Size = default_max_edits,
  max_slips: Size = default_max_slips,
) -> Comparison {
  @compare_words(bytes, @words_in(text, max_edits), max_edits, max_slips)
}

// The same, for a code that's already split into words.
pub fn Codebook.compare_words(
  self,
  bytes: [u8],
  words: [Str],
  max_edits: Size = default_max_edits,
  max_slips: Size = default_max_slips,
) -> Comparison {
  spec code = frame.seal(@seed, bytes)

  // Neither of these depends on my bytes.
  spec symbols = @hear(words, max_edits).0
  spec mended = @hear(words, max_edits).1

  claim (result is :exact_match | :mended_match(_)) == @are_read_as(words, code, max_edits)
  claim (result is :another_code(_)) == (@accepted_bytes(symbols) is some(other) and other != bytes)
  claim (result is :unfinished(_, _))
    == (words.size < code.size and @are_read_as(words, code[..words.size], max_edits))

  claim match result {
    :exact_match => mended.is_empty()
    :mended_match(told) => told == mended and told.size > 0
    :another_code(told) => told == mended
    :unfinished(count, told) => told == mended and count == words.size
    :slips(listed, told) => told == mended
      and 1 <= listed.size <= max_slips
      and slips.explains(listed, code, symbols)
      and slips.needs_at_least(listed.size, code, symbols)
    :too_different => slips.needs_at_least(max_slips + 1, code, symbols)
  }

  mine = frame.seal(@seed, bytes)
  (heard, mendings) = @hear(words, max_edits)
  proof if words.size < code.size {
    hearing_is_reading(self, words, heard, code[..words.size], max_edits)
  }

  if @accepted_bytes(heard) is some(accepted) {
    if accepted != bytes { return :another_code(mendings) }
    return if mendings.is_empty() { :exact_match } else { :mended_match(mendings) }
  }

  if slips.is_unfinished(mine, heard) { return :unfinished(heard.size, mendings) }
  found = slips.between(mine, heard, max_slips) else return :too_different
  proof slips.no_slips_means_the_same(mine, heard)
  :slips(found, mendings)
}

// Reads each word, and goes on past one that's unknown or ambiguous, which is heard as none.
fn Codebook.hear(self, words: [Str], max_edits: Size) -> (List<Symbol?>, List<Mending>) {
  claim @are_heard_as(words, result.0, max_edits) and @are_mendings_of(result.1, words, max_edits)

  var heard = List<Symbol?>(), mendings = List<Mending>()
  for at in 0..words.size {
    heard.push(@read_word(words, at, max_edits, edit mendings) catch _ { none })
  }

  (heard, mendings)
}

// The bytes that the reader would return, or none if it would refuse the words.
fn Codebook.accepted_bytes(self, heard: [Symbol?]) -> List<u8>? {
  claim if result is some(bytes) {
    any code: List<Symbol> {
      slips.are_same(code, heard) and frame.is_code(code, @seed, bytes)
    }
  }

  claim every code: List<Symbol> {
    every bytes: List<u8> {
      if slips.are_same(code, heard) and frame.is_code(code, @seed, bytes) { result == bytes }
    }
  }

  var symbols = List<Symbol>()
  for symbol in heard { symbols.push(try symbol) }
  frame.open(@seed, symbols) catch _ { return none }
}
