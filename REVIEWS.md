# Reviews

## 2027-01-07, at 942c5c2
The examples use the demo's vocabulary and the default limits. Positions count from 0.

### Bugs, worst first
Both give wrong bytes as `:exact`, also with `max_edits` 0. Each text is also another code with its
words cut short, so they bear on the first open question in NOTES.md. But that question doesn't
tell the owner of wrong bytes, and README.md said that such a code is refused.

1. **A code that was heard right is read as other bytes.** c0 a6 a5 is "second piano peanut laptop".
   - Input: `decode("second piano pea nut lap top")`, or the same with "pea-nut lap-top".
   - Right answer: c0 a6 a5, since TICKET.md says that two pieces which spell a word are that word,
     typed right. Under README.md's exception it would be a refusal. Neither allows other bytes, and
     SPEC.md says that every byte string returns exactly, with its length.
   - It returned `:exact` with five bytes, c0 a6 a5 98 7e. `compare` says `:another_code` to someone
     who holds c0 a6 a5, and `:exact_match` to someone who holds the five.
   - Likewise c0 9e 19, typed as "second optical box car new born", gives c0 9e 19 1e 95, with
     "born" mended to acorn. This is rare: as a code's last two words, 43 pairs of splits do it,
     and these two are the ones that split ordinary compounds in both words.
2. **One dropped word goes unnoticed.** 0c 37 is "atrium dungeon cowboy".
   - Input: `decode("atrium cow boy")`, in which "dungeon" was dropped.
   - Right answer: `:no_check_word`, as for "atrium cowboy". SPEC.md says that dropping one word is
     always detected, and so does rule 2 in NOTES.md.
   - It returned `:exact` with 0c 28. `compare` with 0c 37 says `:another_code`, and tells no slip.
   - Likewise "stadium see saw" (ce c2 without "sesame") gives ce c0, and "second already lap top"
     (c0 05 1e without "canyon") gives c0 05 7e. Ten of the compounds do this as the check word, each
     in about one code in 256.

### Gaps for the owner to decide
README.md or NOTES.md names each of these, so they aren't counted as bugs.
- **Many split compounds are still refused.** Of 59 that I tried, 24 stay apart (18 with no edits
  allowed). With every compound split, 35% of random codes of eight bytes are refused, out of the
  67% that hold one. The answer blames a mistake that nobody made: c0 d0 ee 42, typed as "second sun
  set vector enigma soldier", breaks the alternation at 3, and a comparison tells of an extra word.
- **Allowing more edits can refuse a right code.** "bazaar absent tea pot" is 14 00 with `max_edits`
  1, but by default "tea pot" is teapot and pivot.
- **A piece that could join either neighbor doesn't always join the one before it,** as the ticket
  asks. "ability mermaid micro be fore" is refused, though "ability mermaid microbe fore" is read.
- **Near such a piece, a dropped word can be misplaced,** and not only one word late, as NOTES.md
  has it. "yacht yellow aflo at las picnic unwrap" is read as fd fd 02 7e a7. Without its last word,
  at 6, the problem is an ambiguous word at 3. A comparison then tells of an extra word and a missing
  one, where with "afloat" it says `:unfinished`.
- **A stranger's long text is costly to compare.** 100,000 unknown words (700 KB) against four bytes
  take 4 s to be called too different, and the reader refuses them in 0.05 s. Two unrelated codes of
  10,000 words take 580 MB if `max_slips` is large.

### What else I tried, with no bug found
All through a caller that isn't committed, with models of my own for the code and the distances.
- Some 140,000 codes with words split or cut short, most of them built to have a piece that could
  join either neighbor. For those that were accepted, every drop, repeat and swap (2.5 million
  texts) was refused. A comparison matched just when the reader returned the bytes.
- 10,000 comparisons with many ties. Each list of slips was as short as the model's, and splitting
  words, capitals and invisible characters changed no answer.
- Split words in Greek, German, Turkish, Korean, Hindi, Japanese and Thai letters, composed and
  decomposed. Empty text, odd gaps, quotation marks, a code pasted twice, and limits of 0 and 2^56.
- A million words, whole, split or all zeros, a word of 10 MB, 900,000 combining marks, and a
  vocabulary of 300,000 entries. Each took about a second or less.

## 2027-01-07, at e519862
The review above looked at split words, so this one looked at building the lists, real vocabularies
in other languages, other separations, and the check word. The code hasn't changed since then.

### Bugs, worst first
Both are small, and neither gives wrong bytes.

1. **The message for too few words gives advice that's backward.**
   - Input: `Codebook` with the first 648 words of the demo's vocabulary.
   - It failed with "found 513 of the 514 well separated words that are needed: add to the
     vocabulary, or lower opening_size or min_distance". Lowered to 2, `opening_size` finds 113
     words, and at 1 it finds 12. Both give the same advice again, though 1 is the least allowed.
   - Right answer: advice that can help. *Raising* `opening_size` to 4 builds this codebook. Lowering
     it only helps where entries are shorter than the opening, as with two-letter Chinese words.
   - Likewise 1,314 other English words give 475 by default, 166 at 2, and all 514 at 4. The demo's
     whole vocabulary is refused at 2, with 215 found, and the caller is told to go lower.
2. **A word that's typed right and cut short is reported as mended, or refused,** if it's cut between
   two marks on one letter.
   - Input: take the demo's `book.words()` with the Burmese စသဖြင့် (U+1005 101E 1016 103C 1004 103A
     1037) in place of "zombie", so that it's the code for no bytes. Decode its first six characters.
   - Right answer: `:exact`, as for its first five and for all seven. Rule 4 in NOTES.md says that a
     word typed right and cut short is never reported as mended, and README.md that any script will
     do. Its exception is for half-typed Korean syllables alone.
   - It returned `:mended`, and `:unknown_word(0)` with `max_edits` 0. `completions` offers the word
     after five characters, and nothing after six.
   - Lists from real Burmese words had 34 starts that don't offer their word, and Arabic ones had
     four, such as توقّ for توقَّع. Some are unknown at the default limits too, as ကြည် is for ကြည့်ရှုပါ.

### Gaps for the owner to decide
README.md or NOTES.md gives the rule behind each of these, so they aren't counted as bugs.
- **With other lists, "one time in 256" is per pair of vocabularies, and not per code.** Of 556 added
  words that changed the demo's lists, three left the check as it was. If one side adds "literal",
  47% of the other's four-byte codes are accepted and the rest are refused, so a trial pairing can
  work though the lists differ. With those three, every accepted code that I tried had the right bytes.
- **One ordinary word can be a whole code.** `decode("combine")` is `:mended` with no bytes, since
  it's two edits from "zombie". A caller that expects some length has to test it.
- **"Any script will do" hardly holds for Tibetan.** Its syllables have a dot (U+0F0B) between them,
  so every word of more than one, such as བོད་སྐད, is passed over. 5,747 Dzongkha entries gave 39 words.

### What else I tried, with no bug found
All through a caller that isn't committed, which added the package as README.md says.
- README.md's examples of reading and comparing print what it says.
- Real vocabularies in 32 languages, shuffled, doubled, in either case, decomposed, and saved by
  `words()`. Only Turkish ı changed the lists. In each, 1,000 codes agreed with a model of my own,
  and came back in capitals, decomposed and cut short, again but for ı.
- 15,158 letters that have a case or a decomposition, each typed in five forms. Only ı differed.
- Eleven kinds of mistake that the proofs leave out, such as two words dropped or repeated, a swap
  of words two apart, and a code that's reversed or lacks its start, in codes of 3, 4 and 8 bytes.
  None passed more than about one time in 256.
- Seven vocabularies at five separations, four of them made so that words overlap a lot. Codes with
  split and shortened words that were read right were refused after every drop, repeat and swap
  (1.9 million texts). One Chinese code gained two bytes, which is bug 1 of the review above.
- Building from 480,000 real entries takes 0.3 s by default, and 11 s with a `min_distance` of 25.
  A million Russian, Greek, Hindi or Korean words are read in about a second, and a million zeros
  with 5,000 slips are compared in 2.3 s.
