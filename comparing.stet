// Compares a code that I hear with the one that I hold.
part of spoken

// The answer is the first of these that fits. There are two kinds of match so that a caller can't
// overlook a mending.
pub type Comparison =
  | exact_match  // The words are my code, in full or cut short.
  | mended_match(List<Mending>)
  | another_code(List<Mending>)       // The reader accepts the words, with other bytes.
  | unfinished(Size, List<Mending>)   // This many words were heard, and they start my code.
  | slips(List<Slip>, List<Mending>)  // The fewest that turn my code into the words, in order.
  | too_different                     // That would take more slips than were allowed.

// The messages count from 1, as people do. They quote no words, since a code may be a secret.
Comparison is Shown {
  fn text(self) -> Text {
    match self {
      :exact_match => "the codes match"
      :mended_match(mendings) => "the codes match" + mending_note(mendings)
      :another_code(mendings) => "that is another code" + mending_note(mendings)
      :unfinished(count, mendings) =>
        "the code is unfinished after {count.with_noun("word", "words")}" + mending_note(mendings)
      :slips(found, mendings) => found.map(slip => "{slip}").join("; ") + mending_note(mendings)
      :too_different => "the codes are too different"
    }
  }
}

fn mending_note(mendings: [Mending]) -> Text {
  numbers = mendings.map(mending => "{mending.at + 1}").join(", ")
  match mendings.size {
    0 => ""
    1 => " (heard word {numbers} was mended)"
    else => " (heard words {numbers} were mended)"
  }
}

// Compares a text with the code for `bytes`. Each word is read on its own, just as `decode` would
// read it, and up to `max_slips` slips are told.
//
// The positions of slips, and `:unfinished`, show which words were right. Don't let them reach
// someone who might be guessing a secret.
pub fn Codebook.compare(
  self,
  bytes: [u8],
  text: Str,
  max_edits: Size = default_max_edits,
  max_slips: Size = default_max_slips,
) -> Comparison {
  @compare_words(bytes, gaps.split(text), max_edits, max_slips)
}

// The same, for a code that's already split into words.
pub fn Codebook.compare_words(
  self,
  bytes: [u8],
  words: [Str],
  max_edits: Size = default_max_edits,
  max_slips: Size = default_max_slips,
) -> Comparison {
  (heard, mendings) = @hear(words, max_edits)
  if @bytes_spelled_by(heard) is some(spelled) {
    if spelled != bytes { return :another_code(mendings) }
    return if mendings.is_empty() { :exact_match } else { :mended_match(mendings) }
  }

  mine = frame.seal(@seed, bytes)
  if slips.is_unfinished(mine, heard) { return :unfinished(heard.size, mendings) }
  found = slips.between(mine, heard, max_slips) else return :too_different
  :slips(found, mendings)
}

// This is like `recognize`, but goes on past a word that's unknown or ambiguous, which is none.
fn Codebook.hear(self, words: [Str], max_edits: Size) -> (List<Symbol?>, List<Mending>) {
  var heard = List<Symbol?>(), mendings = List<Mending>()
  for at, typed in words {
    match lookup.find(@entries, letters_of(typed), max_edits) {
      :start_of(index) => heard.push(symbol_at(index))
      :closest(index) => {
        heard.push(symbol_at(index))
        mendings.push(Mending { at, typed, word: @entries[index].spelling })
      }
      :several(_) | :nothing => heard.push(none)
    }
  }

  (heard, mendings)
}

// The bytes that the reader would return, or none if it would refuse the words.
fn Codebook.bytes_spelled_by(self, heard: [Symbol?]) -> List<u8>? {
  var symbols = List<Symbol>()
  for symbol in heard { symbols.push(try symbol) }
  frame.open(@seed, symbols) catch _ { return none }
}
