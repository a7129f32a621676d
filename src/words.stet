// Reads a name eight bytes at a time, with the first byte lowest, and with its case folded.

// Setting this bit makes a capital small. It changes only one other byte that a name can have, `_`,
// which becomes DEL. No name has a DEL, so names that differ by more than case still differ.
pub const case_bit: u8 = 0x20
pub const case_bits: u64 = 0x2020_2020_2020_2020

// Multiplying by this mixes every bit of a word into the high ones. It's 2^64 over the golden
// ratio.
pub const scramble: u64 = 0x9e37_79b9_7f4a_7c15

pub fn unfold(byte: u8) -> u8 {
  if byte == 0x7f { '_' } else { byte }
}

// Bytes past the end of the name are 0.
pub inline fn word_at(name: [u8], start: Int) -> u64 {
  require 0 <= start < name.size and name.size >= 8

  at = min(start, name.size - 8)
  (name.load_le64(at) | case_bits) >> (8 * (start - at))
}

// Like `word_at(name, 0)`, for a name of any size.
pub inline fn first_word(name: [u8]) -> u64 {
  if name.is_empty() { 0 } else { first_bytes(name.load_le64_padded() | case_bits, name.size) }
}

// Clears all but the first `count` bytes.
pub inline fn first_bytes(word: u64, count: Int) -> u64 {
  require count >= 1

  word & (u64.max_value() >> (64 - 8 * min(count, 8)))
}
