// The terms in which the claims about reading and comparing are written.
part of spoken

internal spec fn Codebook.reads_as(self, words: [Str], symbols: [Symbol], max_edits: Size) -> Bool {
  words.size == symbols.size and every at, symbol in symbols {
    lookup.means(@entries, letters_of(words[at]), 2 * symbol.place + symbol.side, max_edits)
  }
}

// It isn't the symbol's word, either in full or cut short.
spec fn Codebook.needs_mending(self, typed: Str, symbol: Symbol) -> Bool {
  not lookup.is_start(@word_for(symbol), letters_of(typed))
}

// There's a mending for each word that needs one and for no other, once and in order.
spec fn Codebook.reports(self, words: [Str], symbols: [Symbol], mendings: [Mending]) -> Bool {
  words.size == symbols.size
    and (every mending in mendings {
      mending.at < words.size
        and mending.typed == words[mending.at]
        and mending.word == @word_for(symbols[mending.at]).spelling
        and @needs_mending(words[mending.at], symbols[mending.at])
    })
    and (every n in 1..mendings.size { mendings[n - 1].at < mendings[n].at })
    and every at, symbol in symbols {
      if @needs_mending(words[at], symbol) {
        any mending in mendings { mending.at == at }
      }
    }
}

internal spec fn bytes_of(reading: Reading) -> [u8] {
  match reading {
    :exact(bytes) | :mended(bytes, _) => bytes
  }
}

internal spec fn Codebook.is_fair_reading(
  self,
  words: [Str],
  max_edits: Size,
  reading: Reading,
) -> Bool {
  match reading {
    :exact(bytes) => @reads_as(words, frame.seal(@seed, bytes), max_edits)
      and @reports(words, frame.seal(@seed, bytes), [])
    :mended(bytes, mendings) => mendings.size > 0
      and @reads_as(words, frame.seal(@seed, bytes), max_edits)
      and @reports(words, frame.seal(@seed, bytes), mendings)
  }
}

// The word at `at` is the first that means no listed word.
spec fn Codebook.is_first_unread(self, words: [Str], at: Int, max_edits: Size) -> Bool {
  opaque

  0 <= at < words.size
    and not @is_readable(letters_of(words[at]), max_edits)
    and every earlier in 0..at { @is_readable(letters_of(words[earlier]), max_edits) }
}

// A word is only called unknown if it could mean none, and ambiguous if it could mean each of those
// that are named and no other. In a list, none is in doubt.
internal spec fn Codebook.is_fair_refusal(
  self,
  words: [Str],
  max_edits: Size,
  problem: Problem,
) -> Bool {
  match problem {
    :unknown_word(at) => at < words.size and every word in @entries {
      not lookup.could_mean(@entries, letters_of(words[at]), max_edits, word)
    }
    :ambiguous_word(at, named) => at < words.size
      and letters_of(words[at]).size > 0
      and named.size > 1
      and (every word in @entries {
        if lookup.could_mean(@entries, letters_of(words[at]), max_edits, word) {
          named.has(word.spelling)
        }
      })
      and every spelling in named {
        any word in @entries {
          word.spelling == spelling
            and lookup.could_mean(@entries, letters_of(words[at]), max_edits, word)
        }
      }
    :word_in_doubt(_) => false
    else => true
  }
}
