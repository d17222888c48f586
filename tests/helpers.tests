import spoken { Codebook, Problem, Reading }
import unicode

const vocabulary: Str = embed "../demo/vocabulary.txt"

pub fn english_words() -> List<Str> { vocabulary.words().list() }

pub const english: Codebook = Codebook(english_words()) catch e { panic("{e}") }

// For tests that read the whole code again for each of its words.
pub type ShortCode = List<u8> where it.size <= 20

pub fn chars_with(property: Str) -> List<Char> {
  ranges = unicode.property_ranges(property) else panic("Unicode has no such property")
  var chars = List<Char>()
  for range in ranges.chunks(2) {
    for point in range[0]..=range[1] { chars.push(Char.of(u32(point)) else continue) }
  }

  chars
}

pub const invisibles: List<Char> = chars_with("Default_Ignorable_Code_Point")

pub type Outcome = accepted(Reading) | refused(Problem)

pub fn outcome(decode: fn() -> Reading fails Problem) -> Outcome {
  reading = decode() catch problem { return :refused(problem) }
  :accepted(reading)
}

// A slow model of how a text's pieces make words, for the English lists.
pub fn plain_words(pieces: [Str], max_edits: Size) -> List<Text> {
  [first, second, ..] = pieces else return pieces.map(piece => "{piece}")
  if spell_a_word(first, second)
      and not (is_read_alone(first, max_edits) and is_read_alone(second, max_edits)) {
    return ["{first}{second}"] + plain_words(pieces[2..], max_edits)
  }

  ["{first}"] + plain_words(pieces[1..], max_edits)
}

const listed: Set<Text> = Set.of(english.words())

fn spell_a_word(first: Str, second: Str) -> Bool {
  visible = "{first}{second}".chars.filter(c => not invisibles.has(c))
  listed.has(Text.from_chars(visible).lower_ascii())
}

fn is_read_alone(piece: Str, max_edits: Size) -> Bool {
  outcome(() => english.decode_words([piece], max_edits))
    is not :refused(:unknown_word(_) | :ambiguous_word(_, _))
}
