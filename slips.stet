// Finds the fewest slips that turn my code into the words that were heard. A heard word is none if
// it's unknown or ambiguous, and then it agrees with no word of mine.
//
// A place is a count of my words and a count of heard words, and its shift is the second less the
// first. The search goes back from the ends of both codes, and finds how far it can get at each
// shift with no slips, then with one, and so on until it gets to their starts. This is Ukkonen's
// method, which keeps nothing for the words that agree. It goes backward so that the slips can then
// be chosen from the start, which is how ties are settled.
//
// edits.stet won't do for this, since it may edit a swapped pair again.

import ./frame { Symbol }

// What went wrong, and how many words of each code that takes up.
pub table Kind | my_words: Size | heard_words: Size {
  swapped      | 2              | 2  // Two neighbors came in the opposite order.
  missing      | 1              | 0  // A word of mine wasn't heard.
  extra        | 0              | 1  // A heard word has no place in mine.
  repeated     | 0              | 1  // An extra word is the same listed word as the one before it.
  wrong        | 1              | 1  // Another listed word came in place of mine.
  unclear      | 1              | 1  // An unknown or ambiguous word came in place of mine.
}

// A slip that comes after `my_at` of my words, and after `heard_at` heard words.
pub data Slip { kind: Kind, my_at: Size, heard_at: Size }

// The messages count from 1, as people do.
Slip is Shown {
  fn text(self) -> Text {
    number = @heard_at + 1
    match @kind {
      :swapped => "heard words {number} and {number + 1} are swapped"
      :missing => "word {@my_at + 1} of the code is missing"
      :extra => "heard word {number} is extra"
      :repeated => "heard word {number} repeats the one before it"
      :wrong => "heard word {number} is wrong"
      :unclear => "heard word {number} is unclear"
    }
  }
}

// Whether the heard words start my code, and some of it is still to come.
pub fn is_unfinished(mine: [Symbol], heard: [Symbol?]) -> Bool {
  for at in 0..heard.size {
    if not agree(mine, heard, at, at) { return false }
  }

  heard.size < mine.size
}

// Returns the fewest slips in order, or none if there are more than `max_slips`.
pub fn between(mine: [Symbol], heard: [Symbol?], max_slips: Size) -> List<Slip>? {
  // No more slips are ever needed than the longer code has words.
  limit = min(max_slips, max(mine.size, heard.size))

  var fronts = List<Front>(), front = Front { lowest_shift: 0, starts: [] }
  for count in 0..limit + 1 {
    next = front.widened(mine, heard, count, limit)
    fronts.push(front)
    if next.covers(0, 0) { return slips_through(fronts, mine, heard) }
    front = next
  }

  none
}

// The places from which some number of slips is enough for the rest of both codes. At each shift,
// those are all the places from some count of my words on, and `starts` has that count.
type Front { lowest_shift: Int, starts: List<Int> }

fn Front.start(self, shift: Int) -> Int? { @starts.get(shift - @lowest_shift) }

fn Front.covers(self, i: Int, j: Int) -> Bool { @start(j - i) is some(start) and start <= i }

// Returns the front for `count` slips, given that this one is for one fewer.
fn Front.widened(self, mine: [Symbol], heard: [Symbol?], count: Size, limit: Size) -> Front {
  // A slip changes the shift by one at most. Leaving out the shifts that are too far from 0 for the
  // slips that remain keeps each front narrow when either code is short.
  last_shift = heard.size - mine.size
  lowest_shift = max(last_shift - count, count - limit)
  highest_shift = min(last_shift + count, limit - count)

  var starts = List<Int>()
  for shift in lowest_shift..highest_shift + 1 { starts.push(@next_start(mine, heard, shift)) }
  Front { lowest_shift, starts }
}

// How far back one more slip gets at this shift, along with the words that agree before it.
fn Front.next_start(self, mine: [Symbol], heard: [Symbol?], shift: Int) -> Int {
  var at = min(mine.size, heard.size - shift)
  if @start(shift) is some(start) {
    at = min(at, start - if are_swapped(mine, heard, start - 2, start - 2 + shift) { 2 } else { 1 })
  }

  if @start(shift - 1) is some(after_missing) { at = min(at, after_missing - 1) }
  if @start(shift + 1) is some(after_extra) { at = min(at, after_extra) }
  while agree(mine, heard, at - 1, at - 1 + shift) { at -= 1 }
  at
}

// Goes through both codes from the start. `fronts[n]` has the places that need fewer than n slips.
fn slips_through(fronts: [Front], mine: [Symbol], heard: [Symbol?]) -> List<Slip> {
  var slips = List<Slip>(), i = 0, j = 0
  for left in reverse 1..fronts.size {
    while agree(mine, heard, i, j) {
      i += 1
      j += 1
    }

    kind = fronts[left].first_slip_from(mine, heard, i, j)
    slips.push(Slip { kind, my_at: i, heard_at: j })
    i += kind.my_words
    j += kind.heard_words
  }

  slips
}

// The slip that leads into this front, from a place that's one slip outside it. The order of these
// lines settles ties.
fn Front.first_slip_from(self, mine: [Symbol], heard: [Symbol?], i: Size, j: Size) -> Kind {
  if are_swapped(mine, heard, i, j) and @covers(i + 2, j + 2) { return :swapped }
  if i < mine.size and @covers(i + 1, j) { return :missing }
  if @covers(i, j + 1) {
    is_repeat = j > 0 and heard[j] is not none and heard[j] == heard[j - 1]
    return if is_repeat { :repeated } else { :extra }
  }

  if heard[j] is none { :unclear } else { :wrong }
}

fn agree(mine: [Symbol], heard: [Symbol?], i: Int, j: Int) -> Bool {
  0 <= i < mine.size and 0 <= j < heard.size and heard[j] == mine[i]
}

fn are_swapped(mine: [Symbol], heard: [Symbol?], i: Int, j: Int) -> Bool {
  agree(mine, heard, i, j + 1) and agree(mine, heard, i + 1, j)
}
