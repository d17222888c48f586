// In these tests each letter is a word, and ? is one that's unknown or ambiguous.

fn symbol_for(letter: u8) -> Symbol { Symbol { side: letter % 2, place: letter / 2 } }

fn found(mine: Str, heard: Str, max_slips: Size) -> List<Slip>? {
  between(
    mine.bytes.map(symbol_for),
    heard.bytes.map(letter => if letter == '?' { none } else { some(symbol_for(letter)) }),
    max_slips,
  )
}

fn told(mine: Str, heard: Str) -> Text {
  slips = found(mine, heard, 1 << 56) else panic("any two codes are some slips apart")
  slips.map(slip => "{slip.kind.name} {slip.my_at} {slip.heard_at}").join(", ")
}

test told {
  "", ""         => ""
  "abc", "abc"   => ""
  "abc", "bac"   => "swapped 0 0"
  "abc", "bc"    => "missing 0 0"
  "abc", "abbbc" => "repeated 2 2, repeated 2 3"
  "abc", "axxbc" => "extra 1 1, repeated 1 2"
  "abc", "a??bc" => "extra 1 1, extra 1 2"
  "abc", "x?c"   => "wrong 0 0, unclear 1 1"
  "abab", "baba" => "swapped 0 0, swapped 2 2"
  // A swap and then a word between the pair would be two, but no word is part of two slips.
  "ca", "abc"    => "missing 0 0, extra 2 1, extra 2 2"
}

// The model works out the whole list from every place, from the ends back. Of the steps that are
// possible at a place, in the order that settles ties, it takes the first with the shortest list.
fn modeled(mine: Str, heard: Str) -> List<Slip> {
  var best = List.filled(mine.size + 1, List.filled(heard.size + 1, List<Slip>()))
  for i in reverse 0..mine.size + 1 {
    for j in reverse 0..heard.size + 1 {
      (a, b) = (mine[i..], heard[j..])
      var ways = List<List<Slip>>()
      if a.size > 0 and b.size > 0 and a[0] == b[0] { ways.push(best[i + 1][j + 1]) }
      if a.size > 1 and b.size > 1 and a[0] == b[1] and a[1] == b[0] {
        ways.push(one(:swapped, i, j) + best[i + 2][j + 2])
      }

      if a.size > 0 { ways.push(one(:missing, i, j) + best[i + 1][j]) }
      if b.size > 0 {
        is_repeat = b[0] != '?' and heard[..j].ends_with(b[..1])
        ways.push(one(if is_repeat { :repeated } else { :extra }, i, j) + best[i][j + 1])
      }

      if a.size > 0 and b.size > 0 and a[0] != b[0] {
        ways.push(one(if b[0] == '?' { :unclear } else { :wrong }, i, j) + best[i + 1][j + 1])
      }

      ways.sort_by(way => way.size)
      if ways.first() is some(way) { best[i][j] = way }
    }
  }

  best[0][0]
}

fn one(kind: Kind, my_at: Size, heard_at: Size) -> List<Slip> { [Slip { kind, my_at, heard_at }] }

fn agrees_with_model(mine: Str, heard: Str) -> Bool {
  slips = modeled(mine, heard)
  [slips.size, slips.size + 1, 1 << 56].all(limit => found(mine, heard, limit) == slips)
    and (slips.is_empty() or found(mine, heard, slips.size - 1) is none)
}

fn all_codes(letters: Str, max_size: Size) -> List<Text> {
  var codes: List<Text> = [""]
  for _ in 0..max_size {
    codes = codes.flat_map(code => letters.chars.map(letter => "{code}{letter}"))
    codes.push("")
  }

  codes
}

test "the slips agree with the model for all codes of up to four words from three" {
  set_time_limit(120s)
  for mine in all_codes("abc", 4) {
    for heard in all_codes("abc?", 4) { expect agrees_with_model(mine, heard) }
  }
}

type Draws = List<u8> where it.size <= 24

fn drawn(draws: Draws, letters: Str) -> Text {
  draws.map(draw => letters[Int(draw) % letters.size]).utf8_lossy()
}

test "the slips agree with the model for longer codes" (mine: Draws, heard: Draws) {
  expect agrees_with_model(drawn(mine, "abc"), drawn(heard, "abc?"))
  expect agrees_with_model(drawn(mine, "ab"), drawn(heard, "ab"))
}
