fn found(typed: Str, max_edits: Size) -> Found {
  words = ["fox", "bridge", "griddle", "carpet", "carol"].map(word => Word(word))
  find(words, typed.char_list(), max_edits)
}

test "the one closest word is found, though another is in reach" {
  expect found("bridgle", 2) == :closest(1)
  expect found("gridgle", 2) == :closest(2)
}

test "a tie isn't broken" { expect found("cartt", 2) == :several([3, 4]) }

test "a start comes before a misspelling" {
  expect found("carpe", 2) == :start_of(3)
  expect found("car", 2) == :several([3, 4])
}

test "a misspelling has to be small" {
  expect found("brigde", 0) == :nothing
  expect found("brxdgx", 1) == :nothing
  expect found("brxdgx", 2) == :closest(1)
  expect found("bxxdgx", 9) == :nothing
  expect found("fix", 2) == :closest(0)
  expect found("xx", 2) == :nothing
}

test "a tie is a tie, even if the misspelling is small for only one of the words" {
  words = ["bird", "birch", "lamp"].map(word => Word(word))
  expect find(words, "birxx".char_list(), 2) == :several([0, 1])
}

test "a farther word isn't taken when the misspelling is too big for the closest" {
  words = ["lamp", "example"].map(word => Word(word))
  expect find(words, "campl".char_list(), 3) == :nothing
  expect find(words[1..], "campl".char_list(), 3) == :closest(0)
}
