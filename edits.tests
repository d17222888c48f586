fn between(a: Str, b: Str, limit: Size) -> Size? { distance(a.char_list(), b.char_list(), limit) }

test between {
  "", "", 0              => 0
  "tiger", "tiger", 0    => 0
  "tiger", "tigre", 2    => 1
  "tiger", "tigger", 2   => 1
  "tiger", "iger", 2     => 1
  "tiger", "tíger", 2    => 1
  "ca", "abc", 2         => 2
  "kitten", "sitting", 3 => 3
  "kitten", "sitting", 2 => none
  "tiger", "", 1 << 56   => 5
}

test "long words need no square table" {
  expect between("ab".repeat(50_000), "ba".repeat(50_000), 2) == 2
}

// The model tries every edit, and then every edit of those.
fn one_edit_from(word: Str) -> List<Text> {
  var found = List<Text>()
  for at in 0..=word.size {
    (before, rest) = (word[..at], word[at..])
    for letter in ["a", "b", "c"] {
      found.push("{before}{letter}{rest}")
      if rest.size >= 1 { found.push("{before}{letter}{rest[1..]}") }
    }

    if rest.size >= 1 { found.push("{before}{rest[1..]}") }
    if rest.size >= 2 { found.push("{before}{rest[1..2]}{rest[..1]}{rest[2..]}") }
  }

  found
}

fn within(word: Str, limit: Int) -> Map<Text, Int> {
  var reached = Map<Text, Int>()
  reached[word] = 0
  for edits in 1..=limit {
    for known in reached.keys() {
      for next in one_edit_from(known) { _ = reached.get_or_insert(next, edits) }
    }
  }

  reached
}

test "the distance agrees with trying every edit, for all words of up to five letters from abc" {
  words = within("", 5).keys()
  expect words.size == 364
  for a in words {
    reached = within(a, 3)
    for b in words {
      for limit in 0..=3 {
        expected = if reached.get(b) is some(edits) and edits <= limit { edits } else { none }
        expect between(a, b, limit) == expected
      }
    }
  }
}

test "long words can be many edits apart, and swapped letters far from each other" {
  expect between("abcdefghijklmnop", "badcfehgjilknmpo", 8) == 8
  expect between("abcdefghijklmnop", "badcfehgjilknmpo", 7) is none
  expect between("the axxxb end", "the ba end", 4) == 4
  expect between("the ab end", "the bxxxa end", 4) == 4
  expect between("the ab end", "the bxxxa end", 3) is none
}
