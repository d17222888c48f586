# spoken
Spells bytes as words that are easy to tell apart, for people who compare a code aloud.
