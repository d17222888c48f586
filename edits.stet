// Counts the edits between two spellings. An edit adds, drops or changes a letter, or swaps two
// neighboring letters.
//
// This is the full Damerau-Levenshtein distance, and not the common shortcut that never edits a
// swapped pair again. The shortcut puts "ca" three edits from "abc", though "ac" is one from each,
// so words that it called three apart could still share a misspelling.

part proofs/edit_table, proofs/fewest_edits

// The distances between the first i letters of one word and the first j of the other. Only those
// where i and j are within the limit of each other are kept, since the rest are over it.
type Band { limit: Size, cells: List<Int> }

fn Band.new(rows: Size, limit: Size) -> Band {
  Band { limit, cells: List.filled(rows * (2 * limit + 1), 0) }
}

fn Band.index(self, i: Int, j: Int) -> Int { i * (2 * @limit + 1) + j - i + @limit }

fn Band.get(self, i: Int, j: Int) -> Int {
  if (i - j).abs() > @limit { @limit + 1 } else { @cells[@index(i, j)] }
}

// Works out the distance between `a` and `b`, from those between their shorter beginnings. Only the
// proof needs the whole words that they begin.
fn Band.extend_to(
  self,
  a: [Char],
  b: [Char],
  whole_a: ProofOnly<List<Char>>,
  whole_b: ProofOnly<List<Char>>,
) -> Int {
  proved require a.is_prefix_of(whole_a) and b.is_prefix_of(whole_b)
  proved require @is_filled_to(whole_a, whole_b, a.size, b.size)
  claim @agrees(result, cell(whole_a, whole_b, a.size, b.size))

  (i, j) = (a.size, b.size)
  if i == 0 or j == 0 { return i + j }
  proof diagonals_never_fall(whole_a, whole_b, i, j)
  prove @agrees(@get(i - 1, j - 1), cell(whole_a, whole_b, i - 1, j - 1))
  prove @agrees(@get(i - 1, j), cell(whole_a, whole_b, i - 1, j))
  prove @agrees(@get(i, j - 1), cell(whole_a, whole_b, i, j - 1))
  if a[i - 1] == b[j - 1] { return @get(i - 1, j - 1) }
  without_swap = 1 + min(@get(i - 1, j - 1), min(@get(i - 1, j), @get(i, j - 1)))

  // A swap also pays for each letter that's dropped from between the pair, or added there.
  dropped = letters_since(b[j - 1], a[..i - 1], @limit) else return without_swap
  added = letters_since(a[i - 1], b[..j - 1], @limit) else return without_swap
  min(without_swap, @get(i - 2 - dropped, j - 2 - added) + dropped + 1 + added)
}

// How many letters follow the last `letter` in `word`, if it's among the last `limit`.
fn letters_since(letter: Char, word: [Char], limit: Size) -> Int? {
  claim if result is some(count) {
    0 <= count < word.size
      and word[word.size - 1 - count] == letter
      and every at in word.size - count..word.size { word[at] != letter }
  } else {
    every at in max(word.size - limit, 0)..word.size { word[at] != letter }
  }

  recent = word.last_items(limit)
  recent.size - 1 - try recent.find_last_where(each => each == letter)
}

// Returns the fewest edits that turn `a` into `b`, or none if that's more than `limit`.
pub fn distance(a: [Char], b: [Char], limit: Size) -> Size? {
  claim if result is some(edits) {
    edits == edit_count(a, b) <= limit
  } else {
    edit_count(a, b) > limit
  }

  if (a.size - b.size).abs() > limit { return none }

  var band = Band.new(a.size + 1, min(limit, max(a.size, b.size)))
  for i in 0..a.size + 1 {
    proof every_row_is_as_near(a, b, i)
    var can_be_near = false
    for j in max(i - band.limit, 0)..min(i + band.limit, b.size) + 1 {
      // The cells so far are right, and a near word shows itself by the last cell's diagonal.
      invariant band.is_filled_to(a, b, i, j)
      invariant can_be_near or j <= max(i + b.size - a.size, 0) or edit_count(a, b) > limit

      edits = band.extend_to(a[..i], b[..j], proof_only(a), proof_only(b))
      band.cells[band.index(i, j)] = edits
      if edits <= limit { can_be_near = true }
    }

    if not can_be_near { return none }
  }

  total = band.get(a.size, b.size)
  if total <= limit { total } else { none }
}

// The claims are written in these terms.

pub spec type Edit = add(Int, Char) | drop(Int) | change(Int, Char) | swap(Int)

// An edit at a place that the word doesn't have does nothing.
pub spec fn edited(word: [Char], step: Edit) -> [Char] {
  match step {
    :add(at, letter) if 0 <= at <= word.size => word[..at] + [letter] + word[at..]
    :drop(at) if 0 <= at < word.size => word.without(at)
    :change(at, letter) if 0 <= at < word.size => word.with_item_at(at, letter)
    :swap(at) if 0 <= at < word.size - 1 =>
      word.with_item_at(at, word[at + 1]).with_item_at(at + 1, word[at])
    else => word
  }
}

pub spec fn after(word: [Char], edits: [Edit]) -> [Char] {
  last = edits.last() else return word
  edited(after(word, edits[..edits.size - 1]), last)
}

// The fewest edits that turn `a` into `b`. The next two laws show that it's just that, so there's
// no need to trust the table that it's read from.
pub spec fn edit_count(a: [Char], b: [Char]) -> Int {
  opaque

  claim result >= (a.size - b.size).abs()

  cell(a, b, a.size, b.size)
}

pub proof fn that_many_edits_will_do(a: [Char], b: [Char]) {
  claim edits_between(a, b).size == edit_count(a, b) and after(a, edits_between(a, b)) == b
}

pub proof fn no_fewer_edits_will_do(a: [Char], edits: [Edit]) {
  claim edit_count(a, after(a, edits)) <= edits.size

  each_edit_costs_one(a, a, edits)
  diagonal_is_zero(a, a.size)
}

pub proof fn count_is_the_same_both_ways(a: [Char], b: [Char]) {
  claim edit_count(a, b) == edit_count(b, a)

  cell_is_symmetric(a, b, a.size, b.size)
}

// So words that are far apart can't share a near misspelling.
pub proof fn no_detour_is_shorter(a: [Char], between: [Char], b: [Char]) {
  claim edit_count(a, b) <= edit_count(a, between) + edit_count(between, b)

  each_edit_costs_one(a, between, edits_between(between, b))
}

pub spec fn edits_between(a: [Char], b: [Char]) -> [Edit] { edits_to(a, b, a.size, b.size) }
