// The whole table of distances, with no band and no shortcuts, and why `distance` agrees with it.
part of edits

// The last place before `end` that has this letter, or -1.
spec fn last_place(word: [Char], end: Int, letter: Char) -> Int {
  require 0 <= end <= word.size
  decreases end
  claim -1 <= result < end and (result == -1 or word[result] == letter)
  claim every at in result + 1..end { word[at] != letter }

  if end == 0 or word[end - 1] == letter { end - 1 } else { last_place(word, end - 1, letter) }
}

// The distance between the first i letters of `a` and the first j of `b`.
spec fn cell(a: [Char], b: [Char], i: Int, j: Int) -> Int {
  opaque

  require 0 <= i <= a.size and 0 <= j <= b.size
  decreases i + j
  claim i - j <= result and j - i <= result and result <= max(i, j)

  if i == 0 or j == 0 { return i + j }
  kept = cell(a, b, i - 1, j - 1) + if a[i - 1] == b[j - 1] { 0 } else { 1 }
  without_swap = min(kept, 1 + min(cell(a, b, i - 1, j), cell(a, b, i, j - 1)))
  k = last_place(a, i - 1, b[j - 1])
  l = last_place(b, j - 1, a[i - 1])
  if k < 0 or l < 0 { return without_swap }
  min(without_swap, cell(a, b, k, l) + (i - k) + (j - l) - 3)
}

// a[k] and a[i - 1] change places, to become b[j - 1] and b[l].
spec fn can_swap(a: [Char], b: [Char], i: Int, j: Int, k: Int, l: Int) -> Bool {
  0 <= k < i - 1
    and i <= a.size
    and 0 <= l < j - 1
    and j <= b.size
    and a[k] == b[j - 1]
    and b[l] == a[i - 1]
}

// The ways in which a cell can get its value.
spec type Move = edge | drop | add | keep | swap(Int, Int)

spec fn best_move(a: [Char], b: [Char], i: Int, j: Int) -> Move {
  opaque

  require 0 <= i <= a.size and 0 <= j <= b.size
  claim match result {
    :edge => (i == 0 or j == 0) and cell(a, b, i, j) == i + j
    :drop => i > 0 and j > 0 and cell(a, b, i, j) == cell(a, b, i - 1, j) + 1
    :add => i > 0 and j > 0 and cell(a, b, i, j) == cell(a, b, i, j - 1) + 1
    :keep => i > 0
      and j > 0
      and cell(a, b, i, j) == cell(a, b, i - 1, j - 1) + if a[i - 1] == b[j - 1] { 0 } else { 1 }
    :swap(k, l) =>
      can_swap(a, b, i, j, k, l) and cell(a, b, i, j) == cell(a, b, k, l) + (i - k) + (j - l) - 3
  } by {
    unfold cell(a, b, i, j) 1
  }

  if i == 0 or j == 0 { return :edge }
  here = cell(a, b, i, j)
  if here == cell(a, b, i - 1, j) + 1 { return :drop }
  if here == cell(a, b, i, j - 1) + 1 { return :add }
  if here == cell(a, b, i - 1, j - 1) + if a[i - 1] == b[j - 1] { 0 } else { 1 } { return :keep }
  :swap(last_place(a, i - 1, b[j - 1]), last_place(b, j - 1, a[i - 1]))
}

// No move gives less than the cell has.

proof fn by_dropping_and_adding(a: [Char], b: [Char], i: Int, j: Int, k: Int, l: Int) {
  require 0 <= k <= i <= a.size and 0 <= l <= j <= b.size
  decreases i + j
  claim cell(a, b, i, j) <= cell(a, b, k, l) + (i - k) + (j - l)

  if k < i {
    by_dropping_and_adding(a, b, i - 1, j, k, l)
  } else if l < j {
    by_dropping_and_adding(a, b, i, j - 1, k, l)
  }
}

// a[k] is kept as b[l], or changed into it, and the letters after those are dropped and added.
proof fn by_keeping(a: [Char], b: [Char], i: Int, j: Int, k: Int, l: Int) {
  require 0 <= k < i <= a.size and 0 <= l < j <= b.size
  claim cell(a, b, i, j) <= cell(a, b, k, l) + (i - k) + (j - l) - if a[k] == b[l] { 2 } else { 1 }
}

proof fn by_swapping(a: [Char], b: [Char], i: Int, j: Int, k: Int, l: Int) {
  require can_swap(a, b, i, j, k, l)
  claim cell(a, b, i, j) <= cell(a, b, k, l) + (i - k) + (j - l) - 3

  by_dropping_and_adding(a, b, last_place(a, i - 1, b[j - 1]), last_place(b, j - 1, a[i - 1]), k, l)
}

proof fn cell_is_symmetric(a: [Char], b: [Char], i: Int, j: Int) {
  require 0 <= i <= a.size and 0 <= j <= b.size
  decreases i + j
  claim cell(a, b, i, j) == cell(b, a, j, i)

  if i > 0 and j > 0 {
    cell_is_symmetric(a, b, i - 1, j - 1)
    cell_is_symmetric(a, b, i - 1, j)
    cell_is_symmetric(a, b, i, j - 1)
    k = last_place(a, i - 1, b[j - 1])
    l = last_place(b, j - 1, a[i - 1])
    if k >= 0 and l >= 0 { cell_is_symmetric(a, b, k, l) }
  }
}

// One more letter of `b` saves at most one edit.
proof fn a_letter_saves_one_at_most(a: [Char], b: [Char], i: Int, j: Int) {
  require 0 <= i <= a.size and 0 < j <= b.size
  decreases i
  claim cell(a, b, i, j - 1) <= cell(a, b, i, j) + 1

  match best_move(a, b, i, j) {
    :drop => a_letter_saves_one_at_most(a, b, i - 1, j)
    :swap(k, l) => {
      by_keeping(a, b, i, j - 1, i - 1, l)
      by_dropping_and_adding(a, b, i - 1, l, k, l)
    }
    else => {}
  }
}

// So a cell is never less than the one that's diagonally before it.
proof fn diagonals_never_fall(a: [Char], b: [Char], i: Int, j: Int) {
  require 0 < i <= a.size and 0 < j <= b.size
  claim cell(a, b, i - 1, j - 1) <= cell(a, b, i, j)

  match best_move(a, b, i, j) {
    // The move's edit makes up for the one that a letter may have saved.
    :drop => a_letter_saves_one_at_most(a, b, i - 1, j)
    :swap(k, l) => by_keeping(a, b, i - 1, j - 1, k, l)
    else => {}
  }
}

// So each row has a cell that's no more than the last one of the table.
proof fn every_row_is_as_near(a: [Char], b: [Char], i: Int) {
  require 0 <= i <= a.size
  decreases a.size - i
  claim cell(a, b, i, max(i + b.size - a.size, 0)) <= cell(a, b, a.size, b.size)

  j = i + b.size - a.size
  if i < a.size and j >= 0 {
    every_row_is_as_near(a, b, i + 1)
    diagonals_never_fall(a, b, i + 1, j + 1)
  }
}

// A band doesn't need to know by how much a distance is over its limit.
spec fn Band.agrees(self, edits: Int, exact: Int) -> Bool {
  min(edits, @limit + 1) == min(exact, @limit + 1)
}

spec fn Band.slot(self, i: Int, j: Int) -> Int { i * (2 * @limit + 1) + j - i + @limit }

// The band is right in the rows above row i, and in that row before column j.
spec fn Band.is_filled_to(self, a: [Char], b: [Char], i: Int, j: Int) -> Bool {
  every row in 0..a.size + 1 {
    every column in 0..b.size + 1 {
      if (row < i or (row == i and column < j)) and -@limit <= row - column <= @limit {
        0 <= @slot(row, column) < @cells.size
          and @agrees(@cells[@slot(row, column)], cell(a, b, row, column))
      }
    }
  }
}
