// Reads a code of a million words that are each typed as two. A reader that tried to mend "zag"
// every time would take some twenty-five times as long as it does for whole words.
import spoken { Codebook }

const vocabulary: Str = embed "../demo/vocabulary.txt"

fn time_to_read(book: Codebook, bytes: [u8], text: Str) -> Duration {
  start = Clock.monotonic()
  if book.decode(text) != :exact(bytes) { panic("the bytes didn't come back") }
  if book.compare(bytes, text) != :exact_match { panic("the codes didn't match") }
  Clock.monotonic() - start
}

fn main() {
  book = Codebook(vocabulary.words().list())
  bytes = List.filled_by(1_000_000, at => u8(if at % 2 == 0 { 0xe7 } else { 0xff }))
  whole = book.encode(bytes)
  split = whole.replace("update", "up date").replace("zigzag", "zig-zag")
  if split.size < whole.size + bytes.size { panic("the words weren't split") }

  if time_to_read(book, bytes, split) > time_to_read(book, bytes, whole) * 10 {
    panic("words that are typed as two were slow to read")
  }
}
