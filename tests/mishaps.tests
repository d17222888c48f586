// Draws what can go wrong on the way from a code's words to what's typed.
import ./helpers { english }

pub type Mishap =
  | drop
  | repeat
  | swap     // It changes places with the next word.
  | replace  // Another listed word comes in its place.
  | garble   // A word that's like none in the lists does.
  | stop     // The code ends before it.
  | merge    // The gap after it is lost.
  // The rest happen at some letter of the word, and may leave an empty one.
  | split
  | cut
  | add_letter
  | drop_letter

// Each number picks from whatever there is to pick from, counting around as often as it takes.
pub data Draw { mishap: u8, word: u8, detail: u8 }

pub type FewDraws = List<Draw> where it.size <= 4
pub type ManyDraws = List<Draw> where it.size <= 8

// The English words for these bytes, after a mishap for each draw. A test names the mishaps that
// matter to it, so that the others don't crowd them out.
pub fn after_mishaps(bytes: [u8], mishaps: [Mishap], draws: [Draw]) -> List<Text> {
  var words = english.encode_words(bytes)
  for draw in draws {
    if words.is_empty() { break }
    at = Int(draw.word) % words.size
    size = Int(draw.detail) % (words[at].size + 1)
    (start, rest) = ("{words[at][..size]}", "{words[at][size..]}")
    match mishaps[Int(draw.mishap) % mishaps.size] {
      :drop => words.remove_range(at, at + 1)
      :repeat => words.insert(at, words[at])
      :swap => words.swap(at, (at + 1) % words.size)
      :replace => words[at] = english.words()[draw.detail]
      :garble => words[at] = "xxxxxx"
      :stop => words.truncate(at)
      :merge => if at + 1 < words.size {
        next = words.remove(at + 1)
        words[at].add(next)
      }
      :split => {
        words[at] = start
        words.insert(at + 1, rest)
      }
      :cut => words[at] = start
      :add_letter => words[at] = "{start}x{rest}"
      :drop_letter => words[at] = "{start}{rest[min(1, rest.size)..]}"
    }
  }

  words
}
