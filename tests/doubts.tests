// Some texts can't say where their words end.
import random
import spoken { Codebook }
import ./helpers { crowded_book, english, outcome }

test "a right code with two words split isn't read as other bytes" {
  expect english.encode([0xc0, 0xa6, 0xa5]) == "second piano peanut laptop"
  expect english.decode("second piano pea nut lap top") fails _
}

test "a split word doesn't make up for one that was dropped" {
  expect english.encode([0x0c, 0x37]) == "atrium dungeon cowboy"
  expect english.decode("atrium cow boy") fails _
}

test "a piece that could join either neighbor is refused, with or without the last word" {
  expect english.decode("yacht yellow aflo at las picnic {each("unwrap", "")}") fails problem
    and problem is not :ambiguous_word(_, _)
}

// The word whole, in two pieces, or cut to a start that no other word has.
fn typed_right(book: Codebook, word: Str, edit rng: random.Rng) -> Text {
  size = 1 + rng.below(word.size)
  is_cut = rng.below(2) == 0 and book.completions(word[..size]).size == 1
  if is_cut { word[..size] } else { "{word[..size]} {word[size..]}" }
}

// The positions of a code's words, and then the same with each drop, repeat and swap.
fn orders(count: Size) -> List<List<Int>> {
  right = List.filled_by(count, at => Int(at))
  var found: List<List<Int>> = [right]
  for at in 0..count {
    found.append([right[..at] + right[at + 1..], right[..=at] + right[at..]])
    if at > 0 { found.push(right[..at - 1] + [at, at - 1] + right[at + 1..]) }
  }

  found
}

test "words that are typed right are read as if they were whole, unless one is in doubt" {
  set_time_limit(120s)
  var rng = random.new(1), accepted = 0
  book = if each(false, true) { crowded_book(edit rng) } else { english }
  max_edits = each(0, 2)
  for _ in 0..300 {
    bytes = List.filled_by(rng.below(6), _ => u8(rng.below(256)))
    whole = book.encode_words(bytes)
    typed = whole.map(word => typed_right(book, word, edit rng))
    for n, order in orders(whole.size) {
      read = outcome(() => book.decode(order.map(at => typed[at]).join(" "), max_edits))
      if read is :refused(:word_in_doubt(_)) { continue }
      expect read == outcome(() => book.decode_words(order.map(at => whole[at]), max_edits))
      expect if n == 0 { read == :accepted(:exact(bytes)) } else { read is :refused(_) }
      if n == 0 { accepted += 1 }
    }
  }

  expect accepted > 150
}
