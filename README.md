# spoken
Spells bytes as words that are easy to tell apart, for people who compare a code aloud. You supply
the vocabulary. The reader accepts abbreviations and words that are typed as two, mends small
misspellings, and notices a word that's dropped, repeated or swapped. If you already hold the bytes,
a comparison says where the words that you hear differ from yours.

    c0 ff ee 42   ⇄   second zigzag vector enigma network

## Using it
Add the package with `stet add PATH/TO/THIS/FOLDER my/spoken`. To start with, put a copy of
demo/vocabulary.txt beside your program.

```stet
import codec
import my/spoken { Codebook }

const vocabulary: Str = embed "vocabulary.txt"

fn main() {
  book = Codebook(vocabulary.words().list())
  Console.print(book.encode([0xc0, 0xff, 0xee, 0x42]))  // second zigzag vector enigma network

  match book.decode("secnod zig vec eni net") {
    :exact(bytes) => Console.print(codec.hex(bytes))
    :mended(bytes, mendings) => {
      for mending in mendings { Console.print("read {mending.typed} as {mending.word}") }
      Console.print(codec.hex(bytes))  // c0ffee42
    }
  }
}
```

demo/main.stet is a longer program, which also handles the refusals.

| Call | What it does |
|-|-|
| `Codebook(vocabulary, separation)` | Builds the two lists, or fails with `TooFewWords`. `separation` is optional. |
| `encode(bytes)`, `encode_words(bytes)` | Returns a word for each byte and a check word, as a text or as a list. |
| `decode(text, max_edits)`, `decode_words(words, max_edits)` | Returns `:exact(bytes)` or `:mended(bytes, mendings)`, or fails with a `Problem`. `max_edits` is 2 if it's left out, and 0 turns mending off. |
| `compare(bytes, text, max_edits, max_slips)`, `compare_words(bytes, words, max_edits, max_slips)` | Returns a `Comparison` of what was heard with the code for your bytes. `max_edits` is as for `decode`. `max_slips` is 3 if it's left out, and may be 0. |
| `completions(typed)` | Returns the words of both lists that start that way. |
| `lists()`, `words()` | Returns the two lists, or all their words as one. |

| Problem | What it means |
|-|-|
| `:unknown_word(at)` | That word is like none in the lists. |
| `:ambiguous_word(at, words)` | It starts several words, or is equally close to them. |
| `:word_in_doubt(at)` | The text can't say where that word ends. See below. |
| `:broken_alternation(at)` | A word is missing, repeated, swapped or misheard there. |
| `:no_check_word` | One of the last two words is missing or misheard, or the code was cut short. |
| `:wrong_check_word` | A word is wrong or out of place, or the code is from other lists. |

The first word that's unknown, ambiguous or in doubt is reported, before any break in the
alternation. Positions count from 0. A Problem prints as a message for people, which counts from 1.

Pasted text can hold invisible characters, such as a direction mark or a soft hyphen. The reader and
`completions` ignore all that Unicode calls default ignorable, so even a zero width space is no gap.
In a text, they alone make no word and take no position. In a list, an entry with nothing else is an
empty word, and is unknown.

## A word that's typed as two
In a text, two neighboring pieces that spell a listed word in full are read as that word, whatever
gap is between them.

```stet
book.decode("second zig zag vector enigma net-work")  // :exact([0xc0, 0xff, 0xee, 0x42])
```

That's no mending, so it works with `max_edits` 0, and the word counts once in every position and
count. Pieces that only make an abbreviation or a misspelling aren't joined, nor is a word in three.

Some texts can't say where their words end. Take each longest run of two or more pieces in which
every two neighbors spell a listed word, though two listed words typed in full are always two words.
- **A run of two is read as its word, unless both pieces are read as words on their own.** Then it's
  *in doubt*: "sun set" is also sunset and settler, cut short. A piece that would be mended counts,
  so "tea pot" (teapot and pivot) is in doubt unless `max_edits` is under 2.
- **Any longer run is in doubt,** such as "micro be fore".

A run in doubt counts as one word, and is refused with `:word_in_doubt`. The alternation, the check
word and the code that you hold never settle it. Typing the words there in full does. A list's
entries are never joined or in doubt.

This has two costs.
- With the demo's vocabulary, about one eight-byte code in 500 is refused as a text if every word is
  cut to three letters, as boxcar and caramel are in "box car".
- If the pieces around a dropped word spell a listed word, you're told of that doubt in place of
  the break.

## Comparing a code with your own
In pairing, you hold the bytes and the other person reads out their words.

```stet
answer = book.compare([0xc0, 0xff, 0xee, 0x42], "second walnut vector network enigma")
match answer {
  :exact_match => Console.print("paired")
  :mended_match(mendings) => {
    for mending in mendings { Console.print("read {mending.typed} as {mending.word}") }
    Console.print("paired")
  }
  // Only for whoever holds the code.
  else => Console.print("{answer}")  // heard word 2 is wrong; heard words 4 and 5 are swapped
}
```

**Positions show which words were right, so they mustn't reach someone who might be guessing a
secret.** Nor must `:unfinished`, which lets them guess a word at a time, even with no slips
allowed. Tell them only whether it matched. A comparison doesn't take constant time.

The heard words are found and read just as the reader would, with no help from your code. A run in
doubt is like an unknown word, and has no mending. The answer is the first of these that fits.

| Comparison | What it means |
|-|-|
| `:exact_match`, `:mended_match(mendings)` | The words are your code. |
| `:another_code(mendings)` | The reader accepts them, with other bytes. No slips are told, so that nobody is coached into a match. |
| `:unfinished(count, mendings)` | The `count` words, perhaps none, are the start of your code. |
| `:slips(slips, mendings)` | These are the fewest slips that turn your code into what was heard, in order. |
| `:too_different` | That would take more than `max_slips`. |

A `Slip` has a `kind`, and comes after `my_at` of your words and `heard_at` heard words. A mending's
position is among the heard words. The check word counts like any other, and no word is part of two
slips.

| SlipKind | What it means |
|-|-|
| `:swapped` | Two neighbors came in the opposite order. |
| `:missing` | A word of yours wasn't heard. |
| `:extra` | A heard word has no place in yours. |
| `:repeated` | An extra word is read as the same listed word as the heard word before it. |
| `:wrong` | Another listed word came in place of yours. |
| `:unclear` | A word that's unknown, ambiguous or in doubt came in place of yours, even if it could be yours. |

With several slips, those that are told may not be those that were made: a shorter list may explain
the same words, or another that's as short. Ties are settled from the start, by the first of these
that still leads to the fewest: the words agree, swapped, missing, extra, wrong.

Answers and slips print as messages for people, which count from 1 and quote no words.

## The vocabulary
A codebook takes 514 words. No two begin with the same three letters, any two are at least three
edits apart, and none is one edit from the start of another. An edit adds, drops or changes a
letter, or swaps two neighbors. To change the threes, pass a separation such as
`spoken.Separation { opening_size: 4, min_distance: 3 }`. A greater distance needs more words.

Expect to need about 3,000 ordinary English words. Those of about six letters are picked first, in
one pass, so a vocabulary that only just holds enough may be refused, and adding a word can leave
fewer. Words are picked by spelling alone, so leave out any that sound alike, as kernel and colonel
do, or that you wouldn't want said.

Any script will do. A Korean syllable counts as one letter, so a word needs three syllables by
default, and a half-typed syllable has no completions: 가 doesn't offer 간각.

A word that's cut between two marks on one letter is read and offered like any other start,
whichever mark was typed first, if Unicode counts both orders as the same text. There are two limits.
- If the letters as they stand are read as another word, cut short or misspelled, that reading is
  kept. Your word is still among the completions.
- An accent that makes one character with its letter, as in é or ệ, is an edit if it's missing. So
  "zombiê" is a misspelling of "zombiệ", and no start of it.

Both sides need the same vocabulary and separation, and one added word can change the lists. To fix
them for good, save `book.words()` and use that as the vocabulary. Its order, repeats and case make
no difference, except that Turkish ı and i aren't the same letters as their capitals, so a Turkish
vocabulary in capitals gives other lists. Whitespace and byte order marks around an entry are
trimmed, and an entry that still has an invisible character is passed over.

The Unicode version is that of the Stet toolchain that builds your program (`unicode.version`). It
decides which characters are letters, and how they're folded and normalized. So if a vocabulary has
characters that a newer version adds or changes, two toolchains can make different lists from it,
and the two sides then refuse each other's codes. Even a saved `book.words()` can be refused, or
give other lists. With such a vocabulary, build both sides with the same Unicode version.

## The code
Bytes take their words from the two lists in turn. The check word comes from the same list as the
word before it, which marks the end, and it's never that same word. frame.stet has the details.

Two or more mistakes at once can pass the check, about one time in 256. It guards against
accidents, and anyone can compute it.

## What's proved and what's tested
These are proved for every codebook and byte string. proved.stet has the laws about whole codes.

**Spelling and reading**
- The bytes come back exactly, with their length, both from a text and from a list of words.
- They also come back from a list if each word is either cut no shorter than its opening, or has a
  few edits: fewer than half of `min_distance`, and no more than `max_edits`. By default, that's
  three letters or one edit. This leaves out cuts between two marks, which are covered below.
- No listed word holds a gap, such as a space, a hyphen, a comma or a period.
- A text is cut into pieces at its gaps, so "enig,a" is two. Unless two neighbors spell a listed
  word, the text is read just as the list of its pieces is.

**Words that are typed as two**
- A text's words are its lone pieces and its longest runs, in order, with none lost. A run is the
  listed word that it spells exactly, or is in doubt, just as the rule above says.
- A doubt is reported exactly when it's the first word that can't be read, and never for a list.
- Say that each word is typed as one piece that's read as that word, or as two that spell it and
  aren't both listed words. Then you get your bytes or a doubt, and never other bytes.
- If you also drop a word, add or repeat one, or swap two neighbors, the text is refused. Unless a
  word is in doubt, a dropped word is reported as it is in a list.
- The reader and the comparison find the same words in a text, whatever bytes you hold.

**Mistakes,** in any list that would have been accepted, even with abbreviations and misspellings.
- Dropping a word, adding or repeating one, or swapping two neighbors is refused, and that includes
  the check word.
- A dropped word's position is reported. If it was one of the last two, the problem is
  `:no_check_word`.
- Whatever word is typed in place of one of them, the code is refused or gives the same bytes.

**Abbreviations and mendings**
- Each word that's accepted is read as the one that the returned bytes have in that place. What was
  typed is either the first letters of that word and no other, or else those of no word and a small
  misspelling: closer to that word than to any other, within `max_edits`, and under half of its
  letters. Failing both, it's that word and no other, cut between two marks. A list whose words are
  all typed in those ways is accepted.
- Each misspelled word is reported as a mending, once and in order, and no other word is.
- A word is called unknown only if it's empty, or starts no word and is no small misspelling of a
  closest one. An ambiguous word's list has just the words that it starts, or that tie for closest.
- In a list, the first word that's unknown or ambiguous is reported, before any other problem.
- Completions are just the words that start with what was typed.
- However large `max_edits` is, `decode_words` counts no more edits than the longest listed word has
  letters.

**Comparing,** for a text or a list of words
- It's a match exactly when the reader, given the same words and edits, returns your bytes, and
  another code exactly when it returns others. It's unfinished exactly when the words are read as
  the start of your code, but not all of it.
- The slips that are told are all that differs, in order, and each is what its kind says. No shorter
  list would do, and there are from 1 to `max_slips` of them. It's too different only if more are
  needed.
- Every answer but `:too_different` has each mending, once and in order, and `:exact_match` means
  that there were none. The mendings don't depend on your bytes, and by its type an answer has no
  other words.

**The lists**
- Their words are all trimmed entries of the vocabulary, and have at least `opening_size` and
  `min_distance` letters.
- Any two have different openings and are at least `min_distance` edits apart, and each is at least
  half that far from any start of the other, apart from those that are cut between two marks.
- A vocabulary is refused only if no other entry could be added to the words that were picked.
- Wherever edits are counted, the count is the fewest that turn one spelling into the other, for
  words of any length (edits.stet).

The proofs are about calls that return, so they don't rule out a panic. They count and compare
letters after invisible characters are dropped, and after Unicode's case folding and normalizing,
all of which they take as given. They also trust the code that recognizes a cut between two marks.

These are only tested:
- that folding, which characters a word may hold, and which other characters are gaps
- that a word's cuts between two marks are found, and nothing else is taken for one
- how a vocabulary's entries are trimmed, and so that a byte order mark doesn't change the lists
- that invisible characters change no reading, problem or completion
- that the defaults are three letters, three edits apart, and two edits to mend
- that enough words are found, and the same ones whatever the vocabulary's order, repeats and case
- that the lists and the check word stay the same from one version to the next
- what `lists()` and `words()` return, and that words are offered in Unicode's order (é after z)
- that a very long word is refused promptly, and a long code of split words is read promptly
- the messages
- which of several equally short lists of slips is told, and that three slips is the default
- that a comparison's messages quote no words, and that long codes are compared promptly
- that a code from other lists is refused, which fails about one time in 256

Building a codebook takes about 0.1 s, and reading takes about a microsecond for each word that
needs no mending, and 0.1 ms for each one that does. A word that's typed as two costs as much as a
mending the first time that it comes up in a text, and about a microsecond after that.

Comparing a million words with three slips takes about as long as reading them, however many slips
are allowed. A comparison goes on past unknown words, and each costs as much as a mending. If both
codes are long, memory grows with the square of the slips that are found or allowed, whichever is
fewer: 10,000 take about 0.6 s and 600 MB. So keep `max_slips` small for long codes from strangers.
