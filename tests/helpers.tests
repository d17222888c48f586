import spoken { Codebook }

const vocabulary: Str = embed "../demo/vocabulary.txt"

pub fn english_words() -> List<Str> { vocabulary.words().list() }

pub const english: Codebook = Codebook(english_words()) catch e { panic("{e}") }

// For tests that read the whole code again for each of its words.
pub type ShortCode = List<u8> where it.size <= 20
