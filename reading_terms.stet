// The terms in which the claims about reading and comparing are written.
part of spoken

// The reader would take these letters for a word, on their own.
internal spec fn Codebook.is_readable(self, letters: [Char], max_edits: Size) -> Bool {
  any index in 0..@entries.size { lookup.means(@entries, letters, index, max_edits) }
}

// What was typed means the symbol's word, whether it's whole, cut short or misspelled.
internal spec fn Codebook.is_read_as(self, typed: Str, symbol: Symbol, max_edits: Size) -> Bool {
  lookup.means(@entries, letters_of(typed), index_for(symbol), max_edits)
}

internal spec fn Codebook.are_read_as(
  self,
  words: [Str],
  symbols: [Symbol],
  max_edits: Size,
) -> Bool {
  words.size == symbols.size
    and every at, symbol in symbols { @is_read_as(words[at], symbol, max_edits) }
}

// The same, with none for each word that can't be read.
spec fn Codebook.are_heard_as(self, words: [Str], heard: [Symbol?], max_edits: Size) -> Bool {
  words.size == heard.size and every at, typed in words {
    if heard[at] is some(symbol) {
      @is_read_as(typed, symbol, max_edits)
    } else {
      not @is_readable(letters_of(typed), max_edits)
    }
  }
}

// What was typed means the symbol's word, but isn't that word in full or cut short.
spec fn Codebook.is_mended_to(self, typed: Str, symbol: Symbol, max_edits: Size) -> Bool {
  @is_read_as(typed, symbol, max_edits)
    and not lookup.is_start(@word_for(symbol), letters_of(typed))
}

// There's a mending for each word that needs one and for no other, once and in order.
spec fn Codebook.are_mendings_of(self, mendings: [Mending], words: [Str], max_edits: Size) -> Bool {
  (every mending in mendings {
    mending.at < words.size and mending.typed == words[mending.at] and any symbol: Symbol {
      @is_mended_to(words[mending.at], symbol, max_edits)
        and mending.word == @word_for(symbol).spelling
    }
  })
    and (every n in 1..mendings.size { mendings[n - 1].at < mendings[n].at })
    and every at, typed in words {
      if any symbol: Symbol { @is_mended_to(typed, symbol, max_edits) } {
        any mending in mendings { mending.at == at }
      }
    }
}

internal spec fn bytes_of(reading: Reading) -> [u8] {
  match reading {
    :exact(bytes) | :mended(bytes, _) => bytes
  }
}

internal spec fn Codebook.is_fair_reading(
  self,
  words: [Str],
  max_edits: Size,
  reading: Reading,
) -> Bool {
  @are_read_as(words, frame.seal(@seed, bytes_of(reading)), max_edits) and match reading {
    :exact(_) => @are_mendings_of([], words, max_edits)
    :mended(_, mendings) => mendings.size > 0 and @are_mendings_of(mendings, words, max_edits)
  }
}

// The word at `at` is the first that means no listed word.
spec fn Codebook.is_first_unread(self, words: [Str], at: Int, max_edits: Size) -> Bool {
  opaque

  0 <= at < words.size
    and not @is_readable(letters_of(words[at]), max_edits)
    and every earlier in 0..at { @is_readable(letters_of(words[earlier]), max_edits) }
}

// A word is only called unknown if it could mean none, and ambiguous if it could mean each of those
// that are named and no other. In a list, none is in doubt.
internal spec fn Codebook.is_fair_refusal(
  self,
  words: [Str],
  max_edits: Size,
  problem: Problem,
) -> Bool {
  match problem {
    :unknown_word(at) => at < words.size and every word in @entries {
      not lookup.could_mean(@entries, letters_of(words[at]), max_edits, word)
    }
    :ambiguous_word(at, named) => at < words.size
      and letters_of(words[at]).size > 0
      and named.size > 1
      and (every word in @entries {
        if lookup.could_mean(@entries, letters_of(words[at]), max_edits, word) {
          named.has(word.spelling)
        }
      })
      and every spelling in named {
        any word in @entries {
          word.spelling == spelling
            and lookup.could_mean(@entries, letters_of(words[at]), max_edits, word)
        }
      }
    :word_in_doubt(_) => false
    else => true
  }
}
