// Spells bytes as words.
part of spoken

// Returns a word for each byte and then a check word, with spaces between them.
pub fn Codebook.encode(self, bytes: [u8]) -> Text { @encode_words(bytes).join(" ") }

// Returns the same words as a list.
pub fn Codebook.encode_words(self, bytes: [u8]) -> List<Text> {
  claim @are_whole_words(result, frame.seal(@seed, bytes))

  frame.seal(@seed, bytes).map(symbol => @spelling_of(symbol))
}

fn Codebook.spelling_of(self, symbol: Symbol) -> Text {
  @entries[2 * symbol.place + symbol.side].spelling
}

fn symbol_at(index: Size) -> Symbol { Symbol { side: index % 2, place: index / 2 } }

// The claims are written in these terms.

// Where the symbol's word is among the entries.
internal spec fn index_for(symbol: Symbol) -> Int { 2 * symbol.place + symbol.side }

internal spec fn Codebook.word_for(self, symbol: Symbol) -> Word { @entries[index_for(symbol)] }

// Whether these are the symbols' words, in full.
internal spec fn Codebook.are_whole_words(self, words: [Str], symbols: [Symbol]) -> Bool {
  words.size == symbols.size
    and every at, symbol in symbols { words[at] == @word_for(symbol).spelling }
}
