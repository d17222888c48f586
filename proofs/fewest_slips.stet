// The fewest slips from every place, with no shortcuts, and why the fronts agree with that.
part of slips

spec fn is_place(mine: [Symbol], heard: [Symbol?], i: Int, j: Int) -> Bool {
  0 <= i <= mine.size and 0 <= j <= heard.size
}

spec fn is_swap(mine: [Symbol], heard: [Symbol?], i: Int, j: Int) -> Bool {
  is_heard_as(mine, heard, i, j + 1) and is_heard_as(mine, heard, i + 1, j)
}

// The fewest slips in what follows i of my words and j heard words.
spec fn fewest(mine: [Symbol], heard: [Symbol?], i: Int, j: Int) -> Int {
  opaque

  decreases mine.size - i + heard.size - j
  claim if is_place(mine, heard, i, j) {
    (mine.size - i - (heard.size - j)).abs() <= result <= max(mine.size - i, heard.size - j)
  }

  if i >= mine.size or j >= heard.size { return mine.size - i + heard.size - j }
  kept = fewest(mine, heard, i + 1, j + 1) + if is_heard_as(mine, heard, i, j) { 0 } else { 1 }
  without_swap = min(kept, 1 + min(fewest(mine, heard, i + 1, j), fewest(mine, heard, i, j + 1)))
  if not is_swap(mine, heard, i, j) { return without_swap }
  min(without_swap, 1 + fewest(mine, heard, i + 2, j + 2))
}

// Leaving out one word of either code adds at most one slip.

proof fn without_my_word(mine: [Symbol], heard: [Symbol?], i: Int, j: Int) {
  require is_place(mine, heard, i, j) and i < mine.size
  decreases heard.size - j
  claim fewest(mine, heard, i + 1, j) <= fewest(mine, heard, i, j) + 1

  if j < heard.size { without_my_word(mine, heard, i, j + 1) }
}

proof fn without_a_heard_word(mine: [Symbol], heard: [Symbol?], i: Int, j: Int) {
  require is_place(mine, heard, i, j) and j < heard.size
  decreases mine.size - i
  claim fewest(mine, heard, i, j + 1) <= fewest(mine, heard, i, j) + 1

  if i < mine.size { without_a_heard_word(mine, heard, i + 1, j) }
}

// So at one shift, a later place never needs more slips.
proof fn later_needs_no_more(mine: [Symbol], heard: [Symbol?], shift: Int, i: Int, later: Int) {
  require is_place(mine, heard, i, i + shift) and is_place(mine, heard, later, later + shift)
  require i <= later
  decreases later - i
  claim fewest(mine, heard, later, later + shift) <= fewest(mine, heard, i, i + shift)

  if i < later {
    without_my_word(mine, heard, i, i + shift + 1)
    without_a_heard_word(mine, heard, i + 1, i + shift)
    later_needs_no_more(mine, heard, shift, i + 1, later)
  }
}

proof fn agreeing_is_best(mine: [Symbol], heard: [Symbol?], i: Int, j: Int) {
  require is_heard_as(mine, heard, i, j)
  claim fewest(mine, heard, i, j) == fewest(mine, heard, i + 1, j + 1)

  later_needs_no_more(mine, heard, j - i, i, i + 1)
}

// No list of slips is shorter than the count.

proof fn no_fewer_will_do(mine: [Symbol], heard: [Symbol?]) {
  claim every slips: List<Slip> {
    if explains(slips, mine, heard) { fewest(mine, heard, 0, 0) <= slips.size }
  } by {
    each_slip_costs_one(slips, mine, heard, mine.size, heard.size)
  }
}

proof fn each_slip_costs_one(slips: [Slip], mine: [Symbol], heard: [Symbol?], i: Int, j: Int) {
  require explains_up_to(slips, mine, heard, i, j)
  decreases (slips.size, i)
  claim fewest(mine, heard, 0, 0) <= slips.size + fewest(mine, heard, i, j)

  if is_heard_as(mine, heard, i - 1, j - 1) and explains_up_to(slips, mine, heard, i - 1, j - 1) {
    each_slip_costs_one(slips, mine, heard, i - 1, j - 1)
  } else if slips.last() is some(last) {
    each_slip_costs_one(slips[..slips.size - 1], mine, heard, last.my_at, last.heard_at)
  }
}

proof fn the_rest_agrees(slips: [Slip], mine: [Symbol], heard: [Symbol?], i: Int, j: Int) {
  require is_place(mine, heard, i, j) and fewest(mine, heard, i, j) == 0
  require explains_up_to(slips, mine, heard, i, j)
  decreases mine.size - i
  claim explains(slips, mine, heard)

  if i < mine.size { the_rest_agrees(slips, mine, heard, i + 1, j + 1) }
}

// At this shift, `count` slips are enough for just the places from `start` on.
spec fn is_start(mine: [Symbol], heard: [Symbol?], shift: Int, count: Int, start: Int) -> Bool {
  every i in 0..mine.size + 1 {
    if is_place(mine, heard, i, i + shift) {
      (start <= i) == (fewest(mine, heard, i, i + shift) <= count)
    }
  }
}

// They're enough for the first place from `start` on.
spec fn is_enough_from(
  mine: [Symbol],
  heard: [Symbol?],
  shift: Int,
  count: Int,
  start: Int,
) -> Bool {
  i = max(start, max(0, -shift))
  not is_place(mine, heard, i, i + shift) or fewest(mine, heard, i, i + shift) <= count
}

proof fn a_start_is_found(mine: [Symbol], heard: [Symbol?], shift: Int, count: Int, start: Int) {
  require is_enough_from(mine, heard, shift, count, start)
  require start <= min(mine.size, heard.size - shift)
  require if is_place(mine, heard, start - 1, start - 1 + shift) {
    fewest(mine, heard, start - 1, start - 1 + shift) > count
  }

  claim is_start(mine, heard, shift, count, start)

  prove every i in 0..mine.size + 1 {
    if is_place(mine, heard, i, i + shift) {
      (start <= i) == (fewest(mine, heard, i, i + shift) <= count)
    }
  } by {
    if start <= i {
      later_needs_no_more(mine, heard, shift, max(start, max(0, -shift)), i)
    } else {
      later_needs_no_more(mine, heard, shift, i, start - 1)
    }
  }
}

// It's the front for `count` slips, at every shift that the rest of `limit` could come back from.
spec fn Front.is_right(self, mine: [Symbol], heard: [Symbol?], count: Int, limit: Int) -> Bool {
  last_shift = heard.size - mine.size
  (low, high) = (max(last_shift - count, count - limit), min(last_shift + count, limit - count))
  (high < low or (@lowest_shift <= low and high < @lowest_shift + @starts.size))
    and every n, start in @starts { is_start(mine, heard, @lowest_shift + n, count, start) }
}

spec fn Front.has(self, i: Int, j: Int) -> Bool {
  0 <= j - i - @lowest_shift < @starts.size and @starts[j - i - @lowest_shift] <= i
}

spec fn Front.is_right_at(
  self,
  mine: [Symbol],
  heard: [Symbol?],
  count: Int,
  i: Int,
  j: Int,
) -> Bool {
  not is_place(mine, heard, i, j) or @has(i, j) == (fewest(mine, heard, i, j) <= count)
}

// A front is right about each place that's one slip on from this one.
proof fn front_near(
  front: Front,
  mine: [Symbol],
  heard: [Symbol?],
  count: Int,
  limit: Int,
  i: Int,
  j: Int,
) {
  require front.is_right(mine, heard, count, limit) and (j - i).abs() < limit - count
  claim front.is_right_at(mine, heard, count, i + 2, j + 2)
  claim front.is_right_at(mine, heard, count, i + 1, j)
  claim front.is_right_at(mine, heard, count, i, j + 1)
  claim front.is_right_at(mine, heard, count, i + 1, j + 1)
}
