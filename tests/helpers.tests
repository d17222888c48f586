// What the other tests share.
import random
import spoken { Codebook, Problem, Reading, Separation, Slip, SlipKind }
import unicode

const vocabulary: Str = embed "../demo/vocabulary.txt"

pub fn english_words() -> List<Str> { vocabulary.words().list() }

pub const english: Codebook = Codebook(english_words()) catch e { panic("{e}") }

// In the English lists, its code is "second zigzag vector enigma network".
pub const coffee: List<u8> = [0xc0, 0xff, 0xee, 0x42]

// Each word is two letters, which take four bytes, and then "ός".
pub fn greek_words() -> List<Text> {
  letters = "αβγδεζηθικλμνξοπρστυφχψω".char_list()
  letters.flat_map(a => letters.map(b => "{a}{b}ός"))
}

pub fn greek_book() -> Codebook {
  Codebook(greek_words(), Separation { opening_size: 2, min_distance: 1 })
}

// In these lists, many neighboring pieces happen to spell a word.
pub fn crowded_book(edit rng: random.Rng) -> Codebook {
  entries = List.filled_by(3000, _ => List.filled_by(4, _ => 'a' + u8(rng.below(9))).utf8_lossy())
  Codebook(entries, Separation { min_distance: 1 })
}

// For tests that read the whole code again for each of its words.
pub type ShortCode = List<u8> where it.size <= 20

pub fn chars_with(property: Str) -> List<Char> {
  ranges = unicode.property_ranges(property) else panic("Unicode has no such property")
  var chars = List<Char>()
  for range in ranges.chunks(2) {
    for point in range[0]..=range[1] { chars.push(Char.of(u32(point)) else continue) }
  }

  chars
}

pub const invisibles: List<Char> = chars_with("Default_Ignorable_Code_Point")

pub fn slip(kind: SlipKind, my_at: Size, heard_at: Size) -> Slip { Slip { kind, my_at, heard_at } }

pub type Outcome = accepted(Reading) | refused(Problem)

pub fn outcome(decode: fn() -> Reading fails Problem) -> Outcome {
  reading = decode() catch problem { return :refused(problem) }
  :accepted(reading)
}

// A slow model of how a text's pieces make words, for the English lists. A run in doubt is given as
// an empty word.
pub fn plain_words(pieces: [Str], max_edits: Size) -> List<Text> {
  if pieces.is_empty() { return [] }
  var size = 1
  while size < pieces.size and join_into_a_word(pieces[size - 1], pieces[size]) { size += 1 }
  run = pieces[..size]
  is_in_doubt = size > 2 or (size == 2 and run.all(piece => is_readable(piece, max_edits)))
  [if is_in_doubt { "" } else { run.join("") }] + plain_words(pieces[size..], max_edits)
}

// What the reader should make of a text that has these plain words.
pub fn plain_outcome(words: [Text], max_edits: Size) -> Outcome {
  read = outcome(() => english.decode_words(words, max_edits))
  if read is :refused(:unknown_word(at)) and words[at].is_empty() {
    return :refused(:word_in_doubt(at))
  }

  read
}

const listed: Set<Text> = Set.of(english.words())

fn is_listed(text: Str) -> Bool {
  listed.has(Text.from_chars(text.chars.filter(c => not invisibles.has(c))).lower_ascii())
}

fn join_into_a_word(first: Str, second: Str) -> Bool {
  is_listed(first + second) and not (is_listed(first) and is_listed(second))
}

fn is_readable(piece: Str, max_edits: Size) -> Bool {
  read = outcome(() => english.decode_words([piece], max_edits))
  read is not :refused(:unknown_word(_) | :ambiguous_word(_, _))
}
