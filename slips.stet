// Finds the fewest slips that turn my code into the words that were heard. A heard word is none if
// it's unknown, ambiguous or in doubt, and then it agrees with no word of mine.
//
// A place is a count of my words and a count of heard words, and its shift is the second less the
// first. The search goes back from the ends of both codes, and finds how far it can get at each
// shift with no slips, then with one, and so on until it gets to their starts. This is Ukkonen's
// method, which keeps nothing for the words that agree. It goes backward so that the slips can then
// be chosen from the start, which is how ties are settled.
//
// edits.stet won't do for this, since it may edit a swapped pair again.

import ./frame { Symbol }

part proofs/fewest_slips

// What went wrong, and how many words of each code that takes up.
pub table Kind | my_words: Size | heard_words: Size {
  swapped      | 2              | 2  // Two neighbors came in the opposite order.
  missing      | 1              | 0  // A word of mine wasn't heard.
  extra        | 0              | 1  // A heard word has no place in mine.
  repeated     | 0              | 1  // An extra word is the same listed word as the one before it.
  wrong        | 1              | 1  // Another listed word came in place of mine.
  unclear      | 1              | 1  // The word in place of mine is unknown, ambiguous or in doubt.
}

// A slip that comes after `my_at` of my words, and after `heard_at` heard words.
pub data Slip { kind: Kind, my_at: Size, heard_at: Size }

// The messages count from 1, as people do.
Slip is Shown {
  fn text(self) -> Text {
    number = @heard_at + 1
    match @kind {
      :swapped => "heard words {number} and {number + 1} are swapped"
      :missing => "word {@my_at + 1} of the code is missing"
      :extra => "heard word {number} is extra"
      :repeated => "heard word {number} repeats the one before it"
      :wrong => "heard word {number} is wrong"
      :unclear => "heard word {number} is unclear"
    }
  }
}

// Whether the heard words start my code, and some of it is still to come.
pub fn is_unfinished(mine: [Symbol], heard: [Symbol?]) -> Bool {
  for at in 0..heard.size {
    if not agree(mine, heard, at, at) { return false }
  }

  heard.size < mine.size
}

// Returns the fewest slips in order, or none if there are more than `max_slips`.
pub fn between(mine: [Symbol], heard: [Symbol?], max_slips: Size) -> List<Slip>? {
  claim if result is some(found) {
    found.size <= max_slips
      and explains(found, mine, heard)
      and needs_at_least(found.size, mine, heard)
  } else {
    needs_at_least(max_slips + 1, mine, heard)
  }

  proof no_fewer_will_do(mine, heard)

  // No more slips are ever needed than the longer code has words.
  limit = min(max_slips, max(mine.size, heard.size))

  var fronts = List<Front>(), front = Front { lowest_shift: 0, starts: [] }
  for count in 0..limit + 1 {
    // Fewer than `count` slips won't do.
    invariant fronts.size == count and count <= fewest(mine, heard, 0, 0)

    // The latest front is right,
    invariant front.is_right(mine, heard, count - 1, limit)

    // and so are those that were kept for the way back.
    invariant every n, earlier in fronts { earlier.is_right(mine, heard, n - 1, limit) }

    next = front.widened(mine, heard, count, limit)
    fronts.push(front)
    if next.covers(0, 0) { return slips_through(fronts, mine, heard, proof_only(limit)) }
    front = next
  }

  none
}

// The places from which some number of slips is enough for the rest of both codes. At each shift,
// those are all the places from some count of my words on, and `starts` has that count.
type Front { lowest_shift: Int, starts: List<Int> }

fn Front.start(self, shift: Int) -> Int? { @starts.get(shift - @lowest_shift) }

fn Front.covers(self, i: Int, j: Int) -> Bool { @start(j - i) is some(start) and start <= i }

// Returns the front for `count` slips, given that this one is for one fewer.
fn Front.widened(self, mine: [Symbol], heard: [Symbol?], count: Size, limit: Size) -> Front {
  proved require @is_right(mine, heard, count - 1, limit)
  claim result.is_right(mine, heard, count, limit)

  // A slip changes the shift by one at most. Leaving out the shifts that are too far from 0 for the
  // slips that remain keeps each front narrow when either code is short.
  last_shift = heard.size - mine.size
  lowest_shift = max(last_shift - count, count - limit)
  highest_shift = min(last_shift + count, limit - count)

  var starts = List<Int>()
  for shift in lowest_shift..highest_shift + 1 {
    starts.push(@next_start(mine, heard, shift, proof_only(count), proof_only(limit)))
  }

  Front { lowest_shift, starts }
}

// How far back one more slip gets at this shift, along with the words that agree before it.
fn Front.next_start(
  self,
  mine: [Symbol],
  heard: [Symbol?],
  shift: Int,
  count: ProofOnly<Int>,
  limit: ProofOnly<Int>,
) -> Int {
  proved require @is_right(mine, heard, count - 1, limit)
  proved require shift.abs() <= limit - count and (heard.size - mine.size - shift).abs() <= count
  claim is_start(mine, heard, shift, count, result)

  var at = min(mine.size, heard.size - shift)
  if @start(shift) is some(start) {
    at = min(at, start - if are_swapped(mine, heard, start - 2, start - 2 + shift) { 2 } else { 1 })
  }

  if @start(shift - 1) is some(after_missing) { at = min(at, after_missing - 1) }
  if @start(shift + 1) is some(after_extra) { at = min(at, after_extra) }
  while agree(mine, heard, at - 1, at - 1 + shift) { at -= 1 }

  proof a_start_is_found(mine, heard, shift, count, at)
  at
}

// Goes through both codes from the start. `fronts[n]` has the places that need fewer than n slips.
fn slips_through(
  fronts: [Front],
  mine: [Symbol],
  heard: [Symbol?],
  limit: ProofOnly<Int>,
) -> List<Slip> {
  proved require fronts.size - 1 == fewest(mine, heard, 0, 0) <= limit
  proved require every n, front in fronts { front.is_right(mine, heard, n - 1, limit) }
  claim result.size == fronts.size - 1 and explains(result, mine, heard)

  var slips = List<Slip>(), i = 0, j = 0
  for left in reverse 1..fronts.size {
    invariant fewest(mine, heard, i, j) == left - 1

    while agree(mine, heard, i, j) {
      invariant is_place(mine, heard, i, j) and explains_up_to(slips, mine, heard, i, j)
      invariant fewest(mine, heard, i, j) == left and (j - i).abs() <= slips.size

      proof agreeing_is_best(mine, heard, i, j)
      i += 1
      j += 1
    }

    proof front_near(fronts[left], mine, heard, left - 1, limit, i, j)
    kind = fronts[left].first_slip_from(mine, heard, i, j)
    prove happened(
      Slip { kind, my_at: i, heard_at: j },
      mine,
      heard,
      i + kind.my_words,
      j + kind.heard_words,
    )
    slips.push(Slip { kind, my_at: i, heard_at: j })
    i += kind.my_words
    j += kind.heard_words
  }

  proof the_rest_agrees(slips, mine, heard, i, j)
  slips
}

// The slip that leads into this front, from a place that's one slip outside it. The order of these
// lines settles ties.
fn Front.first_slip_from(self, mine: [Symbol], heard: [Symbol?], i: Size, j: Size) -> Kind {
  if are_swapped(mine, heard, i, j) and @covers(i + 2, j + 2) { return :swapped }
  if i < mine.size and @covers(i + 1, j) { return :missing }
  if @covers(i, j + 1) {
    is_repeat = j > 0 and heard[j] is not none and heard[j] == heard[j - 1]
    return if is_repeat { :repeated } else { :extra }
  }

  if heard[j] is none { :unclear } else { :wrong }
}

fn agree(mine: [Symbol], heard: [Symbol?], i: Int, j: Int) -> Bool {
  0 <= i < mine.size and 0 <= j < heard.size and heard[j] == mine[i]
}

fn are_swapped(mine: [Symbol], heard: [Symbol?], i: Int, j: Int) -> Bool {
  agree(mine, heard, i, j + 1) and agree(mine, heard, i + 1, j)
}

// The claims are written in these terms.

// These slips, in this order, are all that differs between the two codes.
pub spec fn explains(slips: [Slip], mine: [Symbol], heard: [Symbol?]) -> Bool {
  explains_up_to(slips, mine, heard, mine.size, heard.size)
}

// No shorter list of slips explains what was heard.
pub spec fn needs_at_least(count: Int, mine: [Symbol], heard: [Symbol?]) -> Bool {
  every slips: List<Slip> {
    if explains(slips, mine, heard) { slips.size >= count }
  }
}

pub spec fn are_same(mine: [Symbol], heard: [Symbol?]) -> Bool {
  mine.size == heard.size and every at, symbol in mine { heard[at] == symbol }
}

pub proof fn no_slips_means_the_same(mine: [Symbol], heard: [Symbol?]) {
  claim if explains([], mine, heard) { are_same(mine, heard) }
}

// Whether they explain the first i of my words and the first j heard words. Either those end with
// words that agree, or they end with the last slip.
spec fn explains_up_to(slips: [Slip], mine: [Symbol], heard: [Symbol?], i: Int, j: Int) -> Bool {
  decreases (slips.size, i)

  if is_heard_as(mine, heard, i - 1, j - 1) and explains_up_to(slips, mine, heard, i - 1, j - 1) {
    return true
  }

  last = slips.last() else return i == 0 and j == 0
  happened(last, mine, heard, i, j)
    and explains_up_to(slips[..slips.size - 1], mine, heard, last.my_at, last.heard_at)
}

// The words from the slip's positions up to these ends are just what its kind says.
spec fn happened(
  slip: Slip,
  mine: [Symbol],
  heard: [Symbol?],
  my_end: Int,
  heard_end: Int,
) -> Bool {
  (i, j) = (slip.my_at, slip.heard_at)
  my_end <= mine.size and heard_end <= heard.size and match slip.kind {
    :swapped => my_end == i + 2
      and heard_end == j + 2
      and is_heard_as(mine, heard, i, j + 1)
      and is_heard_as(mine, heard, i + 1, j)
    :missing => my_end == i + 1 and heard_end == j
    :extra | :repeated => my_end == i
      and heard_end == j + 1
      and (slip.kind is :repeated) == (j > 0 and heard[j] is some(word) and heard[j - 1] == word)
    :wrong => my_end == i + 1 and heard_end == j + 1 and heard[j] is some(word) and word != mine[i]
    :unclear => my_end == i + 1 and heard_end == j + 1 and heard[j] is none
  }
}

spec fn is_heard_as(mine: [Symbol], heard: [Symbol?], i: Int, j: Int) -> Bool {
  0 <= i < mine.size and 0 <= j < heard.size and heard[j] is some(word) and word == mine[i]
}
