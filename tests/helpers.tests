import spoken { Codebook }
import unicode

const vocabulary: Str = embed "../demo/vocabulary.txt"

pub fn english_words() -> List<Str> { vocabulary.words().list() }

pub const english: Codebook = Codebook(english_words()) catch e { panic("{e}") }

// For tests that read the whole code again for each of its words.
pub type ShortCode = List<u8> where it.size <= 20

pub fn chars_with(property: Str) -> List<Char> {
  ranges = unicode.property_ranges(property) else panic("Unicode has no such property")
  var chars = List<Char>()
  for range in ranges.chunks(2) {
    for point in range[0]..=range[1] { chars.push(Char.of(u32(point)) else continue) }
  }

  chars
}

pub const invisibles: List<Char> = chars_with("Default_Ignorable_Code_Point")
