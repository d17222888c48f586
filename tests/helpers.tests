import random
import spoken { Codebook, Problem, Reading, Separation }
import unicode

const vocabulary: Str = embed "../demo/vocabulary.txt"

pub fn english_words() -> List<Str> { vocabulary.words().list() }

pub const english: Codebook = Codebook(english_words()) catch e { panic("{e}") }

// In these lists, many neighboring pieces happen to spell a word.
pub fn crowded_book(edit rng: random.Rng) -> Codebook {
  entries = List.filled_by(3000, _ => List.filled_by(4, _ => 'a' + u8(rng.below(9))).utf8_lossy())
  Codebook(entries, Separation { min_distance: 1 })
}

// For tests that read the whole code again for each of its words.
pub type ShortCode = List<u8> where it.size <= 20

pub fn chars_with(property: Str) -> List<Char> {
  ranges = unicode.property_ranges(property) else panic("Unicode has no such property")
  var chars = List<Char>()
  for range in ranges.chunks(2) {
    for point in range[0]..=range[1] { chars.push(Char.of(u32(point)) else continue) }
  }

  chars
}

pub const invisibles: List<Char> = chars_with("Default_Ignorable_Code_Point")

pub type Outcome = accepted(Reading) | refused(Problem)

pub fn outcome(decode: fn() -> Reading fails Problem) -> Outcome {
  reading = decode() catch problem { return :refused(problem) }
  :accepted(reading)
}

// A slow model of how a text's pieces make words, for the English lists.
pub fn plain_words(pieces: [Str], max_edits: Size) -> List<Text> {
  [first, second, ..] = pieces else return pieces.map(piece => "{piece}")
  if not starts_with_pair(pieces, max_edits) {
    return ["{first}"] + plain_words(pieces[1..], max_edits)
  }

  rest = plain_words(pieces[2..], max_edits)
  if is_risky_tie(pieces, max_edits) { return ["{first}", "{second}"] + rest }
  ["{first}{second}"] + rest
}

const listed: Set<Text> = Set.of(english.words())

fn spelled(first: Str, second: Str) -> Text {
  Text.from_chars("{first}{second}".chars.filter(c => not invisibles.has(c))).lower_ascii()
}

fn starts_with_pair(pieces: [Str], max_edits: Size) -> Bool {
  [first, second, ..] = pieces else return false
  listed.has(spelled(first, second))
    and [first, second].any(piece => read_alone(piece, max_edits) is none)
}

// The second open question in NOTES.md.
fn is_risky_tie(pieces: [Str], max_edits: Size) -> Bool {
  if not starts_with_pair(pieces[1..], max_edits) or read_alone(pieces[0], max_edits) is none {
    return false
  }

  rest = pieces[3..]
  if starts_with_pair(pieces[2..], max_edits) {
    return read_alone(rest[0], max_edits) is not none or starts_with_pair(rest, max_edits)
  }

  third = read_alone(pieces[2], max_edits) else return false
  third != spelled(pieces[1], pieces[2]) and plain_words(rest, max_edits).size <= 1
}

fn read_alone(piece: Str, max_edits: Size) -> Text? {
  if english.completions(piece) is [word] { return word }
  match english.compare_words([], [piece], max_edits) {
    :mended_match([mending]) | :slips(_, [mending]) => mending.word
    else => none
  }
}
