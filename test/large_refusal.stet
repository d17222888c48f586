// Refuses a long text of unknown words. A reader that went on to look up each of them would take
// several seconds.
import spoken { Codebook }

const vocabulary: Str = embed "../demo/vocabulary.txt"

fn main() {
  book = Codebook(vocabulary.words().list())
  text = "xxxxxx ".repeat(100_000)

  start = Clock.monotonic()
  _ = book.decode(text) catch problem {
    if problem != :unknown_word(0) { fail problem }
    if Clock.monotonic() - start > 1s { panic("the text was slow to refuse") }
    return
  }

  panic("the text wasn't refused")
}
