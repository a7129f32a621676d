// Says without a search that a name isn't in the tree, which settles most hosts. It's sometimes
// wrong the other way, so only the tree can say that a name is there.

part proofs/filter

import random
import ./names { folded }
import ./words { scramble }

// A shorter name has no sketch.
pub const min_sketched_size = 4

// These bits of a letter are the same in either case.
const caseless_bits: u32 = 0x1f1f_1f1f

// How many values those five bits of one byte can have.
const caseless_value_count = 32

// About one name in 70 is then wrongly let through.
const bits_per_name = 16

const end_hash_bits = 11

// `words` is a Bloom filter of the names of two or more parts. `wild_ends` is set at the hash of
// the last three bytes of any host whose last part has a wildcard.
pub type Filter { words: List<u64>, wild_ends: [u8; 1 << end_hash_bits] } where words.size > 0
  // What's let through stays so.
  claim every method {
    every sketch: u32 {
      if (old self).passes(sketch) { @passes(sketch) }
    }
  }
  claim every method {
    every part: List<u8> {
      if (old self).passes_all_under(part) { @passes_all_under(part) }
    }
  }

// Whether a name with this sketch is let through.
pub spec fn Filter.passes(self, sketch: u32) -> Bool {
  opaque
  (index, pattern) = place_of(sketch, @words.size)
  pattern & ~@words[index] == 0
}

// Whether every host with this last part is let through.
pub spec fn Filter.passes_all_under(self, last_part: [u8]) -> Bool {
  opaque
  has_wild_ends(@wild_ends, last_part, caseless_value_count)
}

pub fn Filter.new(name_count: Size) -> Filter {
  claim never panics

  words = List.filled(1 + name_count * bits_per_name / 64, u64(0))
  Filter { words, wild_ends: [0; 1 << end_hash_bits] }
}

pub fn Filter.add(edit self, sketch: u32) {
  claim @passes(sketch)

  (index, pattern) = place_of(sketch, @words.size)
  proof setting_bits_keeps_others(@words[index], pattern)
  @words[index] |= pattern
}

pub fn Filter.add_wildcard(edit self, last_part: [u8]) {
  require not last_part.is_empty()
  claim @passes_all_under(folded(last_part))

  // The hash takes three bytes, so for a part of one, it takes whichever byte is before the dot.
  for byte in 0..if last_part.size == 1 { caseless_value_count } else { 1 } {
    invariant has_wild_ends(@wild_ends, folded(last_part), byte)

    host = concat([[0, u8(byte), '.'], last_part])
    proof ends_hash_alike(host, last_part, u8(byte))
    @wild_ends[wild_index(host)] = 1
  }
}

// Whether the tree may have the host's parts from `start` on.
pub inline fn Filter.may_have(self, host: [u8], start: Int) -> Bool {
  proved require 0 <= start <= host.size - min_sketched_size
  claim result == @passes(sketch_for(folded(host)[start..]))
  claim never panics

  (index, pattern) = place_of(sketch_of(host, start), @words.size)
  (pattern & ~@words[index]) == 0
}

// Whether anything but the unwritten `*` may match a host whose last two parts begin at `start`.
pub inline fn Filter.may_match(self, host: [u8], start: Int) -> Bool {
  proved require 0 <= start <= host.size - min_sketched_size
  claim if @passes(sketch_for(folded(host)[start..])) { result }
  claim every last in 1..host.size {
    if host[last - 1] == '.' and @passes_all_under(folded(host)[last..]) { result }
  } by {
    wildcard_passes(self, host, last)
  }

  claim never panics

  @may_have(host, start) or @wild_ends[wild_index(host)] != 0
}

pub fn Filter.size_in_bytes(self) -> Int { 8 * @words.size + @wild_ends.size }

// Stands for the name from `start` on, by its first four bytes, its last three and its size.
pub inline fn sketch_of(name: [u8], start: Int) -> u32 {
  require 0 <= start <= name.size - min_sketched_size
  claim result == sketch_for(folded(name)[start..])
  claim never panics

  (name.load_le32(start) & caseless_bits) +% end_hash(name) +% u32.wrap(name.size - start)
}

// A name's word, and its bits there.
inline fn place_of(sketch: u32, word_count: Size) -> (Int, u64) {
  require word_count > 0
  claim 0 <= result.0 < word_count
  claim never panics

  hash = u64(sketch) *% scramble
  (Int(hash.mul_high(u64(word_count))), patterns[u32.wrap(hash) >> 23])
}

// Each has four bits set. Looking one up takes fewer instructions than setting them.
const patterns = random_patterns()

fn random_patterns() -> [u64; 512] {
  var rng = random.new(1), all = [u64(0); 512]
  for edit pattern in all {
    while pattern.count_ones() < 4 { pattern |= u64(1) << rng.below(64) }
  }

  all
}

inline fn wild_index(name: [u8]) -> Int { end_hash(name) >> (32 - end_hash_bits) }

inline fn end_hash(name: [u8]) -> u32 {
  require name.size >= 4
  claim result == end_hash_for(name)
  claim never panics

  (name.load_le32(name.size - 4) & (caseless_bits <<% 8)) *% 0x2c1b_3c6d
}
