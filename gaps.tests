import ./tests/helpers { chars_with, invisibles }

fn pieces(text: Str) -> Text { split(text).join("|") }

test pieces {
  ""                           => ""
  " -,."                       => ""
  "one"                        => "one"
  "one two"                    => "one|two"
  ", one-two.\r\nthree, "      => "one|two|three"
  "山\u{3000}川\u{a0}é"        => "山|川|é"
  "\u{200e} a\u{200b}b \u{ad}" => "a\u{200b}b"
  "it's a/b;c_d"               => "it's|a/b;c_d"
}

test "a text is split just as the library's splitter would split it" (text: Text) {
  parts = unicode.split_where(text, is_gap)
  expect split(text) == parts.filter(word => word.chars.any(c => not invisibles.has(c)))
}

// Unicode's terminal punctuation is what ends a phrase or a sentence in each script.
test "every script's spaces, dashes, commas and periods are gaps" {
  marks = chars_with(each("White_Space", "Dash_Punctuation", "Terminal_Punctuation"))
  expect not marks.is_empty()
  for mark in marks {
    if mark is '!' | ':' | ';' | '?' { continue }
    expect pieces("one{mark}two") == "one|two"
  }
}

test "no script's brackets or quotation marks are gaps" {
  marks = chars_with(
    each(
      "Open_Punctuation",
      "Close_Punctuation",
      "Initial_Punctuation",
      "Final_Punctuation",
      "Quotation_Mark",
    )
  )
  expect not marks.is_empty()
  for mark in marks { expect pieces("one{mark}two") == "one{mark}two" }
}
