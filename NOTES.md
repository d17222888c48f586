# Notes

## Open questions about the spec
1. **What if a word is split into two listed words?** "Two listed words typed in full are always two
   words" then clashes with rules 13 and 14: the text can be, letter for letter, another code typed
   whole. It's read as two words, which keeps rule 1. This takes a listed word that begins with a
   combining mark or the end of a Korean syllable, and only changing the lists would rule it out.
2. **Should a cut between two marks win over another word?** It doesn't: the ticket keeps a reading
   as another word, and that's taken to include a mending. Such a cut is then no start of its own
   word for rules 4, 13 and 14. One in a code is refused, but two, or one with another mistake, can
   pass the check like any two mistakes. If the cut won, a word that's whole or has one slip would
   no longer always be read.

## Rules that must always hold
1. I get back exactly the bytes that I spelled, and as many of them, even none or all zeros.
2. If I drop a word, repeat a word or swap two neighbors, I'm told. That includes the check word.
3. If a word goes missing, I'm told where, unless a word is in doubt, as it is if the pieces around
   the missing one spell a listed word. Then I'm told of the doubt.
4. My misspelling is mended only when a single word is closest, and never without my being told.
   A word that I typed right, in full or cut short, is never reported as mended, unless it's cut
   between two marks and is read as another word.
5. No two words in the lists start alike or are spelled nearly alike, and all are from my vocabulary.
6. The other side builds the same lists from the same vocabulary, whether or not it was saved with
   a byte order mark.
7. Invisible characters in what I type or paste never change the bytes, the problem and its
   position, which words are mended, or the completions.
8. A comparison tells me of a match exactly when the reader, given the same words and edits, returns
   my bytes. I can't overlook that a match was mended.
9. The slips that I'm told are all that differs: putting them right gives my code, and no shorter
   list would. I'm told none for words that the reader accepts as another code.
10. No answer of a comparison spells out my code. Only mendings hold words, and each comes from what
    was heard alone.
11. A word that's read from two pieces is exactly what they spell together.
12. The reader and the comparison find the same words in a text.
13. If I type each word right, whether whole, in two pieces or cut to a start that no other word has,
    I get my bytes or a refusal, and never other bytes. Typed whole, I always get them.
14. If I also drop a word, repeat one or swap two neighbors, the text is refused.

## Other rules that a user would notice
- The check word comes from the *same* list as the word before it. If it took the next turn, a code
  that lost its last word would still alternate, and 1 in 256 of those would pass the check.
- Openings are unique across both lists together. Neither list has its own part of the alphabet.
- A small misspelling is up to two edits, unless the caller says otherwise, and fewer than half of
  the word's letters.
- Words may be separated by whitespace, hyphens, commas or periods, of any script. Outside ASCII, so
  may dashes and most other punctuation, but not brackets or quotation marks.
- A mending quotes the word as it was typed, with any invisible characters.
- Case doesn't count, but accents do: a missing accent is one edit. Case follows Unicode's default
  rules, so Turkish I typed for ı, or İ for i, is an edit too.
- Any start that only one word has is an abbreviation, even if it's under three letters.
- A word's first letters are read as an abbreviation, and never mended into another word. A
  misspelled abbreviation is compared with whole words only, so it's usually refused.
- Mending searches both lists, and neither the alternation nor the check word breaks a tie.
- If a misspelling is small for any of the closest words, they're all offered as ambiguous. If it's
  small for none, the word is unknown, even where it would be small for a longer word that's farther.
- Only the first problem is reported, without the mendings that came before it.
- No bytes are spelled as one word, the last of the second list. No words at all are refused.
- A vocabulary's entries are trimmed of whitespace and byte order marks (U+FEFF), in any mix. Those
  that then have an invisible character, anything else but letters and their marks, or fewer letters
  than `opening_size` or `min_distance`, are passed over.
- A comparison places a missing word only within the slips that I allow. "Too different" is a
  refusal: it accepts no word, and so has no positions and no mendings.
- "Another code" doesn't give that code's bytes. The reader does.
- A slip's message counts the heard words, since those are what the speaker can find again. For a
  missing word it counts mine. An answer's message says which heard words were mended.
- Messages quote no words, since a code may be a secret.
- Which words are picked, and the check word, are a format: changing either breaks existing codes.
