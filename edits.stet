// Counts the edits between two spellings. An edit adds, drops or changes a letter, or swaps two
// neighboring letters.
//
// This is the full Damerau-Levenshtein distance, and not the common shortcut that never edits a
// swapped pair again. The shortcut puts "ca" three edits from "abc", though "ac" is one from each,
// so words that it called three apart could still share a misspelling.

// The distances between the first i letters of one word and the first j of the other. Only those
// where i and j are within the limit of each other are kept, since the rest are over it.
type Band { limit: Size, cells: List<Int> }

fn Band.new(rows: Size, limit: Size) -> Band {
  Band { limit, cells: List.filled(rows * (2 * limit + 1), 0) }
}

fn Band.index(self, i: Int, j: Int) -> Int { i * (2 * @limit + 1) + j - i + @limit }

fn Band.get(self, i: Int, j: Int) -> Int {
  if (i - j).abs() > @limit { @limit + 1 } else { @cells[@index(i, j)] }
}

// Works out the distance between `a` and `b`, from those between their shorter beginnings.
fn Band.extend_to(self, a: [Char], b: [Char]) -> Int {
  (i, j) = (a.size, b.size)
  if i == 0 or j == 0 { return i + j }
  if a[i - 1] == b[j - 1] { return @get(i - 1, j - 1) }
  without_swap = 1 + min(@get(i - 1, j - 1), min(@get(i - 1, j), @get(i, j - 1)))

  // A swap also pays for each letter that's dropped from between the pair, or added there.
  dropped = letters_since(b[j - 1], a[..i - 1], @limit) else return without_swap
  added = letters_since(a[i - 1], b[..j - 1], @limit) else return without_swap
  min(without_swap, @get(i - 2 - dropped, j - 2 - added) + dropped + 1 + added)
}

// How many letters follow the last `letter` in `word`, if it's among the last `limit`.
fn letters_since(letter: Char, word: [Char], limit: Size) -> Int? {
  recent = word.last_items(limit)
  recent.size - 1 - try recent.find_last_where(each => each == letter)
}

// Returns the fewest edits that turn `a` into `b`, or none if that's more than `limit`.
pub fn distance(a: [Char], b: [Char], limit: Size) -> Size? {
  if (a.size - b.size).abs() > limit { return none }

  var band = Band.new(a.size + 1, min(limit, max(a.size, b.size)))
  for i in 0..=a.size {
    var can_be_near = false
    for j in max(i - band.limit, 0)..=min(i + band.limit, b.size) {
      edits = band.extend_to(a[..i], b[..j])
      band.cells[band.index(i, j)] = edits
      if edits <= limit { can_be_near = true }
    }

    if not can_be_near { return none }
  }

  total = band.get(a.size, b.size)
  if total <= limit { total } else { none }
}
