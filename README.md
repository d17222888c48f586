# spoken
This package spells bytes as words that are easy to tell apart. It's for people who read a code
aloud or type one in, as they do when they pair two devices.

    c0 ff ee 42   ⇄   second zigzag vector enigma network

Each byte becomes a word, and a check word comes last. The reader accepts abbreviations, mends small
misspellings, and notices a word that's dropped, repeated or swapped. If you already hold the bytes,
a comparison says where the words that you hear differ from yours.

## Getting started
Add the package with `stet add PATH/TO/THIS/FOLDER my/spoken`. You supply the vocabulary, so to
start with, put a copy of demo/vocabulary.txt beside your program.

```stet
import codec
import my/spoken { Codebook }

const vocabulary: Str = embed "vocabulary.txt"

fn read_back(book: Codebook, typed: Str) {
  reading = book.decode(typed) catch problem {
    Console.print("refused: {problem}")
    return
  }

  :exact(bytes) | :mended(bytes, _) = reading
  if reading is :mended(_, mendings) {
    for mending in mendings { Console.print("read {mending.typed} as {mending.word}") }
  }

  Console.print(if bytes.size == 4 { codec.hex(bytes) } else { "refused: that isn't four bytes" })
}

fn main() {
  book = Codebook(vocabulary.words().list())
  mine: List<u8> = [0xc0, 0xff, 0xee, 0x42]
  Console.print(book.encode(mine))

  read_back(book, "secnod zig vec eni net")
  read_back(book, "second zigzag enigma network")

  answer = book.compare(mine, "second walnut vector network enigma")
  match answer {
    :exact_match => Console.print("paired")
    :mended_match(_) => Console.print("paired: {answer}")
    // Show this only to whoever holds the code, since it tells which words were right.
    else => Console.print("not paired: {answer}")
  }
}
```

It prints this:

```
second zigzag vector enigma network
read secnod as second
c0ffee42
refused: the alternation breaks at word 3: a word is missing, repeated, swapped or misheard there
not paired: heard word 2 is wrong; heard words 4 and 5 are swapped
```

demo/main.stet is a longer program.

| Call | What it does |
|-|-|
| `Codebook(vocabulary, separation)` | Builds two lists of words, or fails with `TooFewWords`. You can leave out `separation`. |
| `encode(bytes)` | Returns the code as a text. |
| `decode(text, max_edits)` | Returns `:exact(bytes)` or `:mended(bytes, mendings)`, or fails with a `Problem`. By default `max_edits` is 2, and 0 turns mending off. |
| `compare(bytes, text, max_edits, max_slips)` | Returns a `Comparison` of the text with the code for your bytes. By default `max_slips` is 3, and it may be 0. |
| `encode_words`, `decode_words`, `compare_words` | These do the same with a list of words in place of a text. |
| `completions(typed)` | Returns the words of both lists that start that way. |
| `lists()`, `words()` | These return the two lists, and all their words as one list. |

Positions count from 0. Problems and answers print as messages for people, which count from 1 and
quote no words, since a code may be a secret.

## Before you rely on it
- **Both sides need the same lists.** One added word can change them, so save `book.words()` and use
  that as the vocabulary from then on. One pairing that works doesn't show that the lists are the
  same, since lists that differ slightly can accept many of each other's codes. If one side adds
  "literal" to the demo's vocabulary, about half of the four-byte codes are accepted.
- **Test the length, if you expect one.** A code can have any number of bytes, and the code for no
  bytes is a single word. So one ordinary word can be mended into it, as "combine" is into "zombie".
- **The check word only guards against accidents.** Anyone can compute it, and two or more mistakes
  at once pass it about one time in 256.
- **A comparison's details mustn't reach someone who might be guessing a secret.** Its positions
  show which words were right, and `:unfinished` lets them guess a word at a time, even with no
  slips allowed. Tell them only whether it matched. A comparison doesn't take constant time.

## Reading a code
The bytes take their words from the two lists in turn, so a missing word breaks the alternation. The
check word comes from the same list as the word before it, which marks the end. It's never that same
word.

- Words may be separated by whitespace, hyphens, commas or periods. Case doesn't count, and nor do
  the invisible characters that pasted text can hold.
- A word may be cut to any start that no other word has. By default, three letters are always
  enough.
- A misspelling is mended if one word is closest, and it takes no more than `max_edits` edits, and
  those are fewer than half of the word's letters. An *edit* adds, drops or changes a letter, or
  swaps two neighbors. A word's first letters are never mended into another word.

| Problem | What it means |
|-|-|
| `:unknown_word(at)` | That word is like none in the lists. |
| `:ambiguous_word(at, words)` | It starts several words, or is equally close to them. |
| `:word_in_doubt(at)` | The text can't say where that word ends. See below. |
| `:broken_alternation(at)` | A word is missing, repeated, swapped or misheard there. |
| `:no_check_word` | One of the last two words is missing or misheard, or the code was cut short. |
| `:wrong_check_word` | A word is wrong or out of place, or the code is from other lists. |

You're told of one problem. If any word is unknown, ambiguous or in doubt, it's the first of those.

### A word that's typed as two
In a text, two neighboring pieces that spell a listed word in full are read as that word, whatever
gap is between them. So "net-work" and "zig zag" are one word each. That's no mending, and the word
counts once in every position. Pieces that only make an abbreviation or a misspelling aren't joined,
and nor is a word in three pieces. A list's entries are never joined, and two listed words in full
are always two words.

Sometimes a text can't say where a word ends, and then that word is *in doubt*. There are two ways.
- Both pieces are also read as words on their own. "sun set" is sunset, but it's also sunset and
  settler, cut short. A piece that would be mended counts, so "tea pot" (teapot and pivot) is in
  doubt unless `max_edits` is under 2.
- There's a run of three or more pieces in which every two neighbors spell a word, as in
  "micro be fore".

The pieces in doubt count as one word, and the code is refused. The alternation, the check word and
the code that you hold never settle a doubt, but typing the words there in full does. With the
demo's vocabulary, about one eight-byte code in 500 is refused in this way if every word is cut to
three letters. And if the pieces around a dropped word spell a listed word, you're told of that
doubt in place of the break.

## Comparing a code with your own
`compare` finds and reads the words just as `decode` would, with no help from your code. A word in
doubt is like an unknown one, and has no mending. The answer is the first of these that fits.

| Comparison | What it means |
|-|-|
| `:exact_match`, `:mended_match(mendings)` | The words are your code. |
| `:another_code(mendings)` | The reader accepts them, with other bytes, which `decode` can give you. No slips are told, so that nobody is coached into a match. |
| `:unfinished(count, mendings)` | The `count` words, perhaps none, are the start of your code. |
| `:slips(slips, mendings)` | These are the fewest slips that turn your code into what was heard, in order. |
| `:too_different` | That would take more than `max_slips`. No slips or mendings are told, so even a missing word isn't placed. |

A `Slip` is a mistake in whole words. It has a `kind`, and comes after `my_at` of your words and
`heard_at` heard words. A mending's position is among the heard words. The check word counts like
any other, and no word is part of two slips.

| SlipKind | What it means |
|-|-|
| `:swapped` | Two neighbors came in the opposite order. |
| `:missing` | A word of yours wasn't heard. |
| `:extra` | A heard word has no place in yours. |
| `:repeated` | An extra word is read as the same listed word as the heard word before it. |
| `:wrong` | Another listed word came in place of yours. |
| `:unclear` | A word that's unknown, ambiguous or in doubt came in place of yours, even if it could be yours. |

With several slips, those that are told may not be those that were made, since another list may be
shorter or as short. Ties are settled from the start, by the first of these that still leads to the
fewest: the words agree, swapped, missing, extra, wrong.

## Choosing a vocabulary
A codebook takes 514 words, and you should expect to need about 3,000 ordinary English words to find
them. Among all 514, no two begin with the same three letters, any two are at least three edits
apart, and none is one edit from the start of another. To change the threes, pass a separation such
as `spoken.Separation { opening_size: 4, min_distance: 3 }`. A greater distance needs more words.

Words of about six letters are picked first, in one pass. So a vocabulary that only just holds
enough may be refused, and adding a word can leave fewer. Words are picked by spelling alone, so
leave out any that sound alike, as kernel and colonel do, or that you wouldn't want said.

The vocabulary's order, repeats and case make no difference. Whitespace and byte order marks around
an entry are trimmed. An entry is then passed over if it has an invisible character, anything else
but letters and their marks, or fewer letters than `opening_size` or `min_distance`.

## What's proved and what's only tested
The compiler proves these for every codebook and every string of bytes. proved.stet has the laws.

- **Your bytes come back.** A code that's typed whole gives exactly the bytes that were spelled. So
  does a list in which each word is either cut to three letters or more, or has one edit. With other
  settings, that's `opening_size` letters, or fewer edits than half of `min_distance` and no more
  than `max_edits`.
- **Splitting words can't change the bytes.** If each word of a text is typed so that it's read as
  that word, or in two pieces, you get your bytes or a doubt. Pieces are joined or put in doubt just
  as described above, and a text with nothing to join is read just as the list of its words is.
- **One mistake is noticed.** If you drop a word, repeat one, add a listed one or swap two
  neighbors, the code is refused, even when its words are cut short, misspelled or split. A dropped
  word's position is reported, unless it was one of the last two or a word is in doubt. In a list,
  any extra entry is refused, and nothing that you type in place of one word can give other bytes.
- **A mending is never a guess or a secret.** A word is only mended by the rule above. Every mending
  is reported, once and in order, and no other word is.
- **A refusal is fair.** A word is only called unknown or ambiguous when it is, and it's the first
  that can't be read. The words that are named for it, and the completions, are just those that fit.
- **A comparison agrees with the reader.** It's a match exactly when `decode` would return your
  bytes, another code exactly when it would return others, and unfinished exactly when the words are
  just the start of your code. Every answer but `:too_different` has all the mendings, and they
  don't depend on your bytes.
- **The slips are all that differs.** Each is what its kind says, and no shorter list would do.
  Codes are only called too different when it would take more slips than you allow.
- **The words are easy to tell apart.** They all come from your vocabulary, and are as far apart as
  you asked. A vocabulary is refused only if none of its other entries could be added to the words
  that were picked. Wherever edits are counted, the count is the fewest possible.

The proofs are about calls that return, so they don't rule out a panic. They trust the code that
drops invisible characters, folds case, normalizes accents and recognizes a cut between two marks.
Two rare limits on splitting and cutting words are in the next section.

These things are only tested:
- Case, accents and invisible characters are handled as described, and so are cuts between two
  marks.
- The right characters count as letters and as gaps, and a vocabulary's entries are trimmed.
- Both sides get the same lists, whatever the vocabulary's order, repeats, case and byte order
  marks. Enough words are found, and the lists and the check word stay the same from version to
  version.
- A code from other lists is usually refused.
- The defaults are as given here, and ties between lists of slips are settled as described.
- `lists()` and `words()` return the lists, and words are offered in Unicode's order (é after z).
- The messages say what they should, and quote no words.
- Very long words and codes are read, refused and compared promptly.

## Other scripts, and Unicode
A vocabulary needn't be in Latin letters, and the spaces, dashes, commas and periods of any script
separate words. You only need this section if you go beyond plain English.

- **Tibetan** words of more than one syllable are passed over, because of the dot between syllables.
- **A Korean syllable** counts as one letter, so a word needs three syllables by default. A
  half-typed syllable has no completions: 가 doesn't offer 간각.
- **Turkish** ı and i aren't the same letters as their capitals, so a Turkish vocabulary in capitals
  gives other lists.
- **An accent** that makes one character with its letter, as in é or ệ, is an edit if it's missing.
  So "zombiê" is a misspelling of "zombiệ", and no start of it.
- **A word that's cut between two marks** on one letter is read and offered like any other start,
  whichever mark was typed first, if Unicode counts both orders as the same text. But the cut
  doesn't win over another word, even one that it would be mended to. It's then a mistake like any
  other, though your word is still among the completions. Nor do such cuts count when the lists'
  words are kept apart.
- **A word that's split into two listed words** is read as those two, so the promises about split
  words don't cover it. This takes a listed word that begins with a combining mark or the end of a
  Korean syllable.
- **Invisible characters** are all those that Unicode calls default ignorable, so even a zero width
  space is no gap. In a text, they alone make no word and take no position. In a list, an entry with
  nothing else is an unknown word.
- **The Unicode version** is that of the Stet toolchain that builds your program
  (`unicode.version`). If a vocabulary has characters that a newer version adds or changes, two
  toolchains can make different lists from it, even from a saved `book.words()`, or refuse it. With
  such a vocabulary, build both sides with the same Unicode version.

## Speed
Building a codebook takes about 0.1 s. Reading takes about a microsecond for each word that needs no
mending, and 0.1 ms for each one that does. A word that's typed as two costs as much as a mending
the first time that it comes up in a text, and about a microsecond after that. It's proved that
`decode_words` never counts more edits than the longest listed word has letters, whatever
`max_edits` is.

Comparing a million words with three slips takes about as long as reading them, however many slips
are allowed. A comparison goes on past unknown words, and each costs as much as a mending. If both
codes are long, memory grows with the square of the slips that are found or allowed, whichever is
fewer: 10,000 take about 0.6 s and 600 MB. So keep `max_slips` small for long codes from strangers.
