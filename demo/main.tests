import system { FakeLog, FakeStdout }

test "the demo reads what it can, and says why it refuses the rest" {
  var stdout = FakeStdout.new()
  code = with Console = edit stdout, Log = FakeLog.new() { main() }
  expect code == 0
  expect stdout.out.utf8_lossy() == """
    Say: second zigzag vector enigma network
    > second zigzag vector enigma network
      c0ffee42
    > SEC-ZIG-VEC-ENI-NET
      c0ffee42
    > second zig zag vector enigma net-work
      c0ffee42
    > second sun set vector enigma soldier
      refused: it's unclear where word 2 ends: type the words there in full, with no gap inside them
    > secnod zigzag vector enigma network
      read secnod as second
      c0ffee42
    > second zigzag vectex enigma network
      refused: word 3 could be any of 2 words
      did you mean vector or vortex?
    > second zigzag enigma network
      refused: the alternation breaks at word 3: a word is missing, repeated, swapped or misheard there
    > second zigzag vector enigma
      refused: the code has no check word: a word is missing or misheard at the end
    > second zigzag vector network enigma
      refused: the check word doesn't match: a word is wrong or out of place, or the word lists differ
    ve… could be vector, velvet, verdict, veteran
    Heard: second zigzag vector enigma network
      the codes match
    Heard: secnod zig vec eni net
      the codes match (heard word 1 was mended)
    Heard: second zigzag vector enrich nibble
      that is another code
    Heard: second zigzag
      the code is unfinished after 2 words
    Heard: second zig zag walnut enigma net work
      heard word 3 is wrong
    Heard: second walnut vector network enigma
      heard word 2 is wrong; heard words 4 and 5 are swapped
    Heard: apple banana cactus dragon eagle
      the codes are too different

    """
}
