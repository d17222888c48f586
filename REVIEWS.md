# Reviews

## 2027-01-07, at 942c5c2
The examples use the demo's vocabulary and the default limits. Positions count from 0.

### Bugs, worst first
Both give wrong bytes as `:exact`, also with `max_edits` 0. Each text is also another code with its
words cut short, so they bear on the first open question in NOTES.md. But that question doesn't
tell the owner of wrong bytes, and README.md said that such a code is refused.

1. **A code that was heard right is read as other bytes.** c0 a6 a5 is "second piano peanut laptop".
   - Input: `decode("second piano pea nut lap top")`, or the same with "pea-nut lap-top".
   - Right answer: c0 a6 a5, since TICKET.md says that two pieces which spell a word are that word,
     typed right. Under README.md's exception it would be a refusal. Neither allows other bytes, and
     SPEC.md says that every byte string returns exactly, with its length.
   - It returned `:exact` with five bytes, c0 a6 a5 98 7e. `compare` says `:another_code` to someone
     who holds c0 a6 a5, and `:exact_match` to someone who holds the five.
   - Likewise c0 9e 19, typed as "second optical box car new born", gives c0 9e 19 1e 95, with
     "born" mended to acorn. This is rare: as a code's last two words, 43 pairs of splits do it,
     and these two are the ones that split ordinary compounds in both words.
2. **One dropped word goes unnoticed.** 0c 37 is "atrium dungeon cowboy".
   - Input: `decode("atrium cow boy")`, in which "dungeon" was dropped.
   - Right answer: `:no_check_word`, as for "atrium cowboy". SPEC.md says that dropping one word is
     always detected, and so does rule 2 in NOTES.md.
   - It returned `:exact` with 0c 28. `compare` with 0c 37 says `:another_code`, and tells no slip.
   - Likewise "stadium see saw" (ce c2 without "sesame") gives ce c0, and "second already lap top"
     (c0 05 1e without "canyon") gives c0 05 7e. Ten of the compounds do this as the check word, each
     in about one code in 256.

### Gaps for the owner to decide
README.md or NOTES.md names each of these, so they aren't counted as bugs.
- **Many split compounds are still refused.** Of 59 that I tried, 24 stay apart (18 with no edits
  allowed). With every compound split, 35% of random codes of eight bytes are refused, out of the
  67% that hold one. The answer blames a mistake that nobody made: c0 d0 ee 42, typed as "second sun
  set vector enigma soldier", breaks the alternation at 3, and a comparison tells of an extra word.
- **Allowing more edits can refuse a right code.** "bazaar absent tea pot" is 14 00 with `max_edits`
  1, but by default "tea pot" is teapot and pivot.
- **A piece that could join either neighbor doesn't always join the one before it,** as the ticket
  asks. "ability mermaid micro be fore" is refused, though "ability mermaid microbe fore" is read.
- **Near such a piece, a dropped word can be misplaced,** and not only one word late, as NOTES.md
  has it. "yacht yellow aflo at las picnic unwrap" is read as fd fd 02 7e a7. Without its last word,
  at 6, the problem is an ambiguous word at 3. A comparison then tells of an extra word and a missing
  one, where with "afloat" it says `:unfinished`.
- **A stranger's long text is costly to compare.** 100,000 unknown words (700 KB) against four bytes
  take 4 s to be called too different, and the reader refuses them in 0.05 s. Two unrelated codes of
  10,000 words take 580 MB if `max_slips` is large.

### What else I tried, with no bug found
All through a caller that isn't committed, with models of my own for the code and the distances.
- Some 140,000 codes with words split or cut short, most of them built to have a piece that could
  join either neighbor. For those that were accepted, every drop, repeat and swap (2.5 million
  texts) was refused. A comparison matched just when the reader returned the bytes.
- 10,000 comparisons with many ties. Each list of slips was as short as the model's, and splitting
  words, capitals and invisible characters changed no answer.
- Split words in Greek, German, Turkish, Korean, Hindi, Japanese and Thai letters, composed and
  decomposed. Empty text, odd gaps, quotation marks, a code pasted twice, and limits of 0 and 2^56.
- A million words, whole, split or all zeros, a word of 10 MB, 900,000 combining marks, and a
  vocabulary of 300,000 entries. Each took about a second or less.
