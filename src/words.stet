// Reads a name eight bytes at a time, with the first byte lowest, and with its case folded.

part proofs/words

import ./names { folded }

// Setting this bit makes a capital small. It changes only one other byte that a name can have, `_`,
// which becomes DEL. No name has a DEL, so names that differ by more than case still differ.
pub const case_bit: u8 = 0x20
pub const case_bits: u64 = 0x2020_2020_2020_2020

// Multiplying by this mixes every bit of a word into the high ones. It's 2^64 over the golden
// ratio.
pub const scramble: u64 = 0x9e37_79b9_7f4a_7c15

pub fn unfold(byte: u8) -> u8 {
  if byte == 0x7f { '_' } else { byte }
}

pub spec fn folded_byte(name: [u8], at: Int) -> u8 {
  if 0 <= at < name.size { folded(name)[at] } else { 0 }
}

// The word that begins at `start`, put together a byte at a time.
pub spec fn word_of(name: [u8], start: Int) -> u64 {
  opaque

  claim every k in 0..8 { byte_of(result, k) == folded_byte(name, start + k) }

  u64(folded_byte(name, start))
    | (u64(folded_byte(name, start + 1)) <<% 8)
    | (u64(folded_byte(name, start + 2)) <<% 16)
    | (u64(folded_byte(name, start + 3)) <<% 24)
    | (u64(folded_byte(name, start + 4)) <<% 32)
    | (u64(folded_byte(name, start + 5)) <<% 40)
    | (u64(folded_byte(name, start + 6)) <<% 48)
    | (u64(folded_byte(name, start + 7)) <<% 56)
}

// Bytes past the end of the name are 0.
pub inline fn word_at(name: [u8], start: Int) -> u64 {
  require 0 <= start < name.size and name.size >= 8
  claim result == word_of(name, start)
  claim never panics

  at = min(start, name.size - 8)
  word = (name.load_le64(at) | case_bits) >> (8 * (start - at))
  proof {
    loaded_word_has_bytes(name, at)
    folding_and_shifting(name.load_le64(at), start - at)
    same_bytes(word, word_of(name, start))
  }

  word
}

// Like `word_at(name, 0)`, for a name of any size.
pub inline fn first_word(name: [u8]) -> u64 {
  claim result == word_of(name, 0)
  claim never panics

  word = if name.is_empty() {
    0
  } else {
    first_bytes(name.load_le64_padded() | case_bits, name.size)
  }

  proof folding_and_shifting(name.load_le64_padded(), 0)
  proof same_bytes(word, word_of(name, 0))
  word
}

// Clears all but the first `count` bytes.
pub inline fn first_bytes(word: u64, count: Int) -> u64 {
  require count >= 1
  claim every k in 0..8 {
    byte_of(result, k) == if k < count { byte_of(word, k) } else { 0 }
  }

  word & (u64.max_value() >> (64 - 8 * min(count, 8)))
}
