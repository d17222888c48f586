// The laws that compare what was spelled with what is read. This file is only here for its proofs.
import ./frame { Symbol, open, seal }

pub proof fn bytes_come_back(seed: u8, bytes: [u8]) { claim open(seed, seal(seed, bytes)) == bytes }

pub proof fn a_dropped_word_is_placed(seed: u8, bytes: [u8], heard: [Symbol], at: Size) {
  require at <= bytes.size and heard == seal(seed, bytes).without(at)

  claim if at < bytes.size - 1 {
    open(seed, heard) fails :broken_alternation(found) and found == at
  } else {
    open(seed, heard) fails :no_check_word
  }
}

// The extra word may be any at all, so this covers one that's repeated.
pub proof fn an_extra_word_is_noticed(seed: u8, bytes: [u8], heard: [Symbol], at: Size) {
  require at < heard.size and heard.without(at) == seal(seed, bytes)

  claim open(seed, heard) fails _
}

pub proof fn swapped_neighbors_are_noticed(seed: u8, bytes: [u8], heard: [Symbol], at: Size) {
  spec code = seal(seed, bytes)

  require at < bytes.size
  require heard == code.with_item_at(at, code[at + 1]).with_item_at(at + 1, code[at])

  claim open(seed, heard) fails _
}

pub proof fn a_wrong_word_is_noticed(seed: u8, bytes: [u8], heard: [Symbol], at: Size) {
  spec code = seal(seed, bytes)

  require at < heard.size == code.size
  require heard[at] != code[at] and heard == code.with_item_at(at, heard[at])

  claim open(seed, heard) fails _

  if open(seed, heard) returns other {
    end = bytes.size - 1
    prove every i in 0..bytes.size { (other[i] == bytes[i]) == (i != at) }
    if at < end {
      frame.one_byte_changes_checksum(seed, bytes[..end], other[..end], at)
    } else if end >= 0 {
      prove other[..end] == bytes[..end]
    }
  }
}
