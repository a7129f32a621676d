// Why a host hashes as the name that it ends in does, in either case.

part of filter

spec fn caseless(byte: u8) -> u32 { u32(byte & 0x1f) }

spec fn above_a_byte(a: u8, b: u8, c: u8) -> u32 {
  (caseless(a) <<% 8) | (caseless(b) <<% 16) | (caseless(c) <<% 24)
}

spec fn hash_of_three(a: u8, b: u8, c: u8) -> u32 { above_a_byte(a, b, c) *% 0x2c1b_3c6d }

spec fn end_hash_for(name: [u8]) -> u32 {
  require name.size >= 3

  hash_of_three(name[name.size - 3], name[name.size - 2], name[name.size - 1])
}

pub spec fn sketch_for(name: [u8]) -> u32 {
  opaque
  if name.size < min_sketched_size { return 0 }
  (caseless(name[0]) | above_a_byte(name[1], name[2], name[3]))
    +% end_hash_for(name)
    +% u32(name.size % (1 << 32))
}

// The hash of a host that ends in this byte, a dot and this part.
spec fn wild_hash(byte: u8, last_part: [u8]) -> u32 {
  require last_part.size > 0

  if last_part.size == 1 { return hash_of_three(byte, '.', last_part[0]) }
  if last_part.size == 2 { return hash_of_three('.', last_part[0], last_part[1]) }
  end_hash_for(last_part)
}

spec fn has_wild_ends(wild_ends: [u8; 1 << end_hash_bits], last_part: [u8], count: Int) -> Bool {
  last_part.size > 0 and every byte in 0..caseless_value_count {
    byte >= count or wild_ends[wild_hash(u8(byte), last_part) >> (32 - end_hash_bits)] != 0
  }
}

proof fn setting_bits_keeps_others(word: u64, added: u64) {
  claim added & ~(word | added) == 0
  claim every pattern: u64 {
    if pattern & ~word == 0 { pattern & ~(word | added) == 0 }
  }
}

proof fn folding_keeps_caseless_bits(name: [u8]) {
  claim every i in 0..name.size { caseless(folded(name)[i]) == caseless(name[i]) }
}

proof fn ends_hash_alike(host: [u8], last_part: [u8], byte: u8) {
  require last_part.size > 0 and host == [0, byte, '.'] + last_part
  claim end_hash_for(host) == wild_hash(byte, folded(last_part))

  folding_keeps_caseless_bits(last_part)
}

proof fn wildcard_passes(filter: Filter, host: [u8], last: Int) {
  require host.size >= 4 and 1 <= last < host.size and host[last - 1] == '.'
  require filter.passes_all_under(folded(host)[last..])
  claim filter.wild_ends[end_hash_for(host) >> (32 - end_hash_bits)] != 0

  folding_keeps_caseless_bits(host)
  byte = host[host.size - 3] & 0x1f
  prove end_hash_for(host) == wild_hash(byte, folded(host)[last..])
}
