# Notes

## Rules that must always hold
1. **My bytes come back.** If I type the words whole, I get exactly the bytes that were spelled, and
   as many of them, even none or all zeros. If I type each word right, whether whole, in two pieces
   or cut to a start that no other word has, I get those bytes or a refusal, and never other bytes.
   There are two limits.
   - A word that's split into two listed words is two words. That takes a listed word that begins
     with a combining mark or the end of a Korean syllable.
   - A cut between two marks doesn't win over another word, even one that it would be mended to.
     It's then a mistake like any other: one is refused, but two can pass the check.
2. **A mistake is noticed.** If I drop a word, repeat one or swap two neighbors, the code is
   refused. That includes the check word, and each way of typing in rule 1, within the same two
   limits. The reader tells me where a word went missing, unless a word is in doubt, as it is if the
   pieces around the missing one spell a listed word. Then I'm told of the doubt.
3. **A mending is never a guess or a secret.** My misspelling is mended only when a single word is
   closest, and never without my being told. A word that I typed right, in full or cut short, is
   never reported as mended, unless it's cut between two marks and another word wins, as in rule 1.
4. **Pieces are joined exactly.** A word that's read from two pieces is just what they spell
   together.
5. **The words are easy to tell apart.** No two words in the lists start alike or are spelled nearly
   alike, and all are from my vocabulary.
6. **Both sides get the same lists** from the same vocabulary, whether or not it was saved with a
   byte order mark.
7. **Invisible characters don't count.** In what I type or paste, they never change the bytes, the
   problem and its position, which words are mended, or the completions.
8. **A comparison agrees with the reader.** Both find the same words in a text. I'm told of a match
   exactly when the reader, given the same words and edits, returns my bytes, and I can't overlook
   that a match was mended.
9. **The slips are all that differs.** Putting them right gives my code, and no shorter list would.
   I'm told none for words that the reader accepts as another code.
10. **No answer of a comparison spells out my code.** Only mendings hold words, and each comes from
    what was heard alone.

## Other rules that a user would notice
- Neither list has its own part of the alphabet.
- Outside ASCII, most punctuation separates words, but brackets and quotation marks don't.
- A mending quotes the word as it was typed, with any invisible characters.
- Case follows Unicode's default rules, so Turkish I typed for ı, or İ for i, is an edit.
- A misspelled abbreviation is compared with whole words only, so it's usually refused.
- Mending searches both lists, and neither the alternation nor the check word breaks a tie.
- If a misspelling is small for any of the closest words, they're all offered as ambiguous. If it's
  small for none, the word is unknown, even where it would be small for a longer word that's
  farther.
- A problem is reported without the mendings that came before it.
- The code for no bytes is the last word of the second list. No words at all are refused.
- A slip's message counts the heard words, since those are what the speaker can find again. For a
  missing word it counts mine. An answer's message says which heard words were mended.
- Which words are picked, and the check word, are a format: changing either breaks existing codes.
