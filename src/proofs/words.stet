// What a word's bytes say about the word.

part of words

pub proof fn same_bytes(a: u64, b: u64) {
  require every k in 0..8 { byte_of(a, k) == byte_of(b, k) }
  claim a == b by bits
}

proof fn folding_and_shifting(word: u64, count: Int) {
  require 0 <= count < 8
  claim every k in 0..8 {
    byte_of((word | case_bits) >> (8 * count), k)
      == if k + count < 8 { byte_of(word, k + count) | 0x20 } else { 0 }
  }
}
