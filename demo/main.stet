// A program that uses the package. It spells a pairing code, reads back what people might type, and
// compares what they might say with the code.
import codec
import spoken { Codebook }

const vocabulary: Str = embed "vocabulary.txt"

fn read_back(book: Codebook, typed: Str) {
  Console.print("> {typed}")
  reading = book.decode(typed) catch problem {
    Console.print("  refused: {problem}")
    if problem is :ambiguous_word(_, words) {
      Console.print("  did you mean {words.join(" or ")}?")
    }

    return
  }

  match reading {
    :exact(bytes) => Console.print("  {codec.hex(bytes)}")
    :mended(bytes, mendings) => {
      for mending in mendings { Console.print("  read {mending.typed} as {mending.word}") }
      Console.print("  {codec.hex(bytes)}")
    }
  }
}

fn compare(book: Codebook, bytes: [u8], heard: Str) {
  Console.print("Heard: {heard}")
  Console.print("  {book.compare(bytes, heard)}")
}

fn main() {
  book = Codebook(vocabulary.words().list())
  bytes: List<u8> = [0xc0, 0xff, 0xee, 0x42]
  code = book.encode(bytes)
  Console.print("Say: {code}")

  read_back(book, code)
  read_back(book, "SEC-ZIG-VEC-ENI-NET")
  read_back(book, "second zig zag vector enigma net-work")
  read_back(book, "second sun set vector enigma soldier")
  read_back(book, "secnod zigzag vector enigma network")
  read_back(book, "second zigzag vectex enigma network")
  read_back(book, "second zigzag enigma network")
  read_back(book, "second zigzag vector enigma")
  read_back(book, "second zigzag vector network enigma")

  Console.print("ve… could be {book.completions("ve").join(", ")}")

  compare(book, bytes, code)
  compare(book, bytes, "secnod zig vec eni net")
  compare(book, bytes, "second zigzag vector enrich nibble")
  compare(book, bytes, "second zigzag")
  compare(book, bytes, "second zig zag walnut enigma net work")
  compare(book, bytes, "second walnut vector network enigma")
  compare(book, bytes, "apple banana cactus dragon eagle")
}
