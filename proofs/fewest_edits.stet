// Why the table's last cell really is the fewest edits: that many will do, and no fewer will.
part of edits

// That many will do. These spell out the edits that the table counts.

proof fn one_after_another(word: [Char], first: [Edit], second: [Edit]) {
  decreases second.size
  claim after(word, first + second) == after(after(word, first), second)

  if second.size > 0 { one_after_another(word, first, second[..second.size - 1]) }
}

// The edits that drop `gap` from between `front` and `back`.
spec fn dropping(front: [Char], gap: [Char], back: [Char]) -> [Edit] {
  decreases gap.size
  claim result.size == gap.size and after(front + gap + back, result) == front + back

  if gap.size == 0 { return [] }
  prove front + gap + back == front + gap[..gap.size - 1] + ([gap[gap.size - 1]] + back)
  dropping(front, gap[..gap.size - 1], [gap[gap.size - 1]] + back) + [Edit.drop(front.size)]
}

// The edits that add it there.
spec fn adding(front: [Char], gap: [Char], back: [Char]) -> [Edit] {
  decreases gap.size
  claim result.size == gap.size and after(front + back, result) == front + gap + back

  if gap.size == 0 { return [] }
  last = gap.size - 1
  adding(front, gap[..last], back) + [Edit.add(front.size + last, gap[last])]
}

// The edits that turn the first i letters of `a` into the first j of `b`.
spec fn edits_to(a: [Char], b: [Char], i: Int, j: Int) -> [Edit] {
  opaque

  require 0 <= i <= a.size and 0 <= j <= b.size
  decreases i + j
  claim result.size == cell(a, b, i, j) and after(a, result) == b[..j] + a[i..]

  match best_move(a, b, i, j) {
    :edge => if i == 0 { adding([], b[..j], a) } else { dropping([], a[..i], a[i..]) }
    :drop => edits_to(a, b, i - 1, j) + [Edit.drop(j)]
    :add => edits_to(a, b, i, j - 1) + [Edit.add(j - 1, b[j - 1])]
    :keep => if a[i - 1] == b[j - 1] {
      edits_to(a, b, i - 1, j - 1)
    } else {
      edits_to(a, b, i - 1, j - 1) + [Edit.change(j - 1, b[j - 1])]
    }
    :swap(k, l) => {
      before = edits_to(a, b, k, l)
      closing = dropping(b[..l] + [a[k]], a[k + 1..i - 1], a[i - 1..])
      opening = adding(b[..l + 1], b[l + 1..j - 1], [b[j - 1]] + a[i..])
      one_after_another(a, before, closing)
      prove b[..l] + a[k..] == b[..l] + [a[k]] + a[k + 1..i - 1] + a[i - 1..]
      swapped = before + closing + [Edit.swap(l)]
      prove after(a, swapped) == b[..l + 1] + ([b[j - 1]] + a[i..])
      one_after_another(a, swapped, opening)
      prove b[..l + 1] + b[l + 1..j - 1] + ([b[j - 1]] + a[i..]) == b[..j] + a[i..]
      swapped + opening
    }
  }
}

// No fewer will, since an edit that turns `b` into `c` adds at most one to any cell. Each kind of
// edit has a lemma, which mends the cell's best move wherever the edit has spoiled it.

proof fn later_letters_do_not_count(a: [Char], b: [Char], c: [Char], i: Int, j: Int) {
  require 0 <= i <= a.size and 0 <= j <= min(b.size, c.size)
  require every at in 0..j { b[at] == c[at] }
  decreases i + j
  claim cell(a, c, i, j) <= cell(a, b, i, j)

  match best_move(a, b, i, j) {
    :edge => {}
    :drop => later_letters_do_not_count(a, b, c, i - 1, j)
    :add => later_letters_do_not_count(a, b, c, i, j - 1)
    :keep => later_letters_do_not_count(a, b, c, i - 1, j - 1)
    :swap(k, l) => later_letters_do_not_count(a, b, c, k, l)
  }
}

// The first j letters of `b`, with one added at `at`, are the first j + 1 of `c`.
proof fn adding_costs_one(a: [Char], b: [Char], c: [Char], at: Int, i: Int, j: Int) {
  require 0 <= i <= a.size and 0 <= at <= j <= b.size and j < c.size
  require every n in 0..j {
    b[n] == c[if n < at { n } else { n + 1 }]
  }

  decreases i + j
  claim cell(a, c, i, j + 1) <= cell(a, b, i, j) + 1

  if j == at {
    later_letters_do_not_count(a, b, c, i, j)
    return
  }

  match best_move(a, b, i, j) {
    :edge => {}
    :drop => adding_costs_one(a, b, c, at, i - 1, j)
    :add => adding_costs_one(a, b, c, at, i, j - 1)
    :keep => adding_costs_one(a, b, c, at, i - 1, j - 1)
    :swap(k, l) => if at <= l {
      adding_costs_one(a, b, c, at, k, l)
      by_swapping(a, c, i, j + 1, k, l + 1)
    } else {
      later_letters_do_not_count(a, b, c, k, l)
      by_swapping(a, c, i, j + 1, k, l)
    }
  }
}

proof fn dropping_costs_one(a: [Char], b: [Char], c: [Char], at: Int, i: Int, j: Int) {
  require 0 <= i <= a.size and 0 <= at < j <= b.size and c == b.without(at)
  decreases i + j
  claim cell(a, c, i, j - 1) <= cell(a, b, i, j) + 1

  if j == at + 1 {
    later_letters_do_not_count(a, b, c, i, at)
    a_letter_saves_one_at_most(a, b, i, j)
    return
  }

  match best_move(a, b, i, j) {
    :edge => {}
    :drop => dropping_costs_one(a, b, c, at, i - 1, j)
    :add => dropping_costs_one(a, b, c, at, i, j - 1)
    :keep => dropping_costs_one(a, b, c, at, i - 1, j - 1)
    :swap(k, l) => if at < l {
      dropping_costs_one(a, b, c, at, k, l)
      by_swapping(a, c, i, j - 1, k, l - 1)
    } else {
      later_letters_do_not_count(a, b, c, k, l)
      by_keeping(a, c, i, j - 1, k, l)
      if at > l { by_swapping(a, c, i, j - 1, k, l) }
    }
  }
}

proof fn changing_costs_one(a: [Char], b: [Char], c: [Char], at: Int, i: Int, j: Int) {
  require 0 <= i <= a.size and 0 <= j <= b.size == c.size
  require every n in 0..b.size { n == at or b[n] == c[n] }
  decreases i + j
  claim cell(a, c, i, j) <= cell(a, b, i, j) + 1

  match best_move(a, b, i, j) {
    :edge => {}
    :drop => changing_costs_one(a, b, c, at, i - 1, j)
    :add => changing_costs_one(a, b, c, at, i, j - 1)
    :keep => {
      changing_costs_one(a, b, c, at, i - 1, j - 1)
      if at == j - 1 { later_letters_do_not_count(a, b, c, i - 1, j - 1) }
    }
    :swap(k, l) => if at == l {
      later_letters_do_not_count(a, b, c, k, l)
      by_keeping(a, c, i, j, k, j - 1)
      by_dropping_and_adding(a, c, k, j - 1, k, l)
    } else if at == j - 1 {
      later_letters_do_not_count(a, b, c, k, l)
      by_keeping(a, c, i, j, i - 1, l)
      by_dropping_and_adding(a, c, i - 1, l, k, l)
    } else {
      changing_costs_one(a, b, c, at, k, l)
      by_swapping(a, c, i, j, k, l)
    }
  }
}

// If b[j - 1] saves an edit, it's because a letter of `a` is kept as it. This is that one's place.
spec fn kept_as_last(a: [Char], b: [Char], i: Int, j: Int) -> Int {
  opaque

  require 0 <= i <= a.size and 0 < j <= b.size and cell(a, b, i, j) < cell(a, b, i, j - 1)
  decreases i
  claim 0 <= result < i and a[result] == b[j - 1]
  claim cell(a, b, result, j - 1) + (i - 1 - result) <= cell(a, b, i, j)

  move = best_move(a, b, i, j)
  if move is :swap(k, l) {
    by_keeping(a, b, i, j - 1, i - 1, l)
    by_dropping_and_adding(a, b, i - 1, l, k, l)
  }

  by_dropping_and_adding(a, b, i, j - 1, i - 1, j - 1)
  if move is :drop { kept_as_last(a, b, i - 1, j) } else { i - 1 }
}

proof fn swapping_costs_one(a: [Char], b: [Char], c: [Char], at: Int, i: Int, j: Int) {
  require 0 <= i <= a.size and 0 <= at and at + 2 <= j <= b.size == c.size
  require c[at] == b[at + 1] and c[at + 1] == b[at]
  require every n in 0..b.size { n == at or n == at + 1 or b[n] == c[n] }
  decreases i + j
  claim cell(a, c, i, j) <= cell(a, b, i, j) + 1

  if j == at + 2 {
    adding_costs_one(a, b, c, at, i, at + 1)
    if cell(a, b, i, j) < cell(a, b, i, at + 1) {
      second = kept_as_last(a, b, i, j)
      if cell(a, b, second, at + 1) < cell(a, b, second, at) {
        // Both letters were kept, so now they're swapped.
        first = kept_as_last(a, b, second, at + 1)
        later_letters_do_not_count(a, b, c, first, at)
        by_swapping(a, c, second + 1, j, first, at)
      } else {
        later_letters_do_not_count(a, b, c, second, at)
      }
    }

    return
  }

  match best_move(a, b, i, j) {
    :edge => {}
    :drop => swapping_costs_one(a, b, c, at, i - 1, j)
    :add => swapping_costs_one(a, b, c, at, i, j - 1)
    :keep => swapping_costs_one(a, b, c, at, i - 1, j - 1)
    :swap(k, l) => if l > at + 1 {
      swapping_costs_one(a, b, c, at, k, l)
      by_swapping(a, c, i, j, k, l)
    } else if l == at + 1 {
      adding_costs_one(a, b, c, at, k, l)
      by_dropping_and_adding(a, c, k, j - 1, k, l + 1)
      by_keeping(a, c, i, j, k, j - 1)
    } else if l == at {
      later_letters_do_not_count(a, b, c, k, l)
      by_dropping_and_adding(a, c, k, l + 1, k, l)
      by_swapping(a, c, i, j, k, l + 1)
    } else {
      later_letters_do_not_count(a, b, c, k, l)
      by_swapping(a, c, i, j, k, l)
    }
  }
}

proof fn each_edit_costs_one(a: [Char], b: [Char], edits: [Edit]) {
  decreases edits.size
  claim edit_count(a, after(b, edits)) <= edit_count(a, b) + edits.size

  last = edits.last() else return
  each_edit_costs_one(a, b, edits[..edits.size - 1])
  before = after(b, edits[..edits.size - 1])
  c = edited(before, last)
  if c != before {
    match last {
      :add(at, _) => adding_costs_one(a, before, c, at, a.size, before.size)
      :drop(at) => dropping_costs_one(a, before, c, at, a.size, before.size)
      :change(at, _) => changing_costs_one(a, before, c, at, a.size, before.size)
      :swap(at) => swapping_costs_one(a, before, c, at, a.size, before.size)
    }
  }
}

proof fn diagonal_is_zero(a: [Char], i: Int) {
  require 0 <= i <= a.size
  decreases i
  claim cell(a, a, i, i) == 0

  if i > 0 { diagonal_is_zero(a, i - 1) }
}
