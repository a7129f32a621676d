// What tells a domain name from other text. This follows the URL Standard's host parser, but
// allows less punctuation.

part proofs/host

import ./characters { has_forbidden_byte, is_allowed_ascii }
import ./names {
  ends_in_parts, has_no_empty_part, is_domain_name, is_numeral, is_start, without_final_dot,
}
import ./unchanged { is_unchanged }

// A host whose last part is a number is an IPv4 address.
pub inline fn is_number(part: [u8]) -> Bool {
  claim result == is_numeral(part)
  claim never panics

  if not (part.first() is some('0'..='9')) { return false }
  if part.starts_with_no_case_ascii("0x") {
    return part[2..].all(byte => byte.to_digit(16) is not none)
  }

  part.all(byte => byte.is_digit())
}

// Returns the host without its final dot, or none if it isn't a domain name.
pub inline fn domain_name(host: Str) -> Str? {
  claim (result is not none) == is_domain_name(without_final_dot(host))
  claim if result is some(name) { name == without_final_dot(host) }
  claim never panics

  name = host.strip_suffix(".") else host
  if is_number(name[part_start(name, name.size)..]) { return none }
  if has_empty_part(name) { return none }
  if is_allowed_ascii(name) { return name }
  if has_forbidden_byte(name) or not is_unchanged(name) { return none }
  name
}

// Returns where the part that ends at `end` begins.
pub inline fn part_start(name: [u8], end: Int) -> Int {
  require 0 <= end <= name.size
  claim 0 <= result <= end and (result == 0 or name[result - 1] == '.')
  claim every i in result..end { name[i] != '.' }
  claim never panics

  var at = end
  while at >= 8 {
    invariant 0 <= at <= end and every i in at..end { name[i] != '.' }

    dots = dots_in(name.load_le64(at - 8))
    if dots != 0 { return at - dots.leading_zeros() / 8 }
    at -= 8
  }

  8 - dots_in(name[..at].load_le64_padded()).leading_zeros() / 8
}

// Returns where the host's last parts begin, taking as many as `other` has, or none if there are
// too few. Sizes can't say where that is, since a part and its `xn--` form differ in size.
pub fn aligned_start(host: [u8], other: [u8]) -> Int? {
  claim if result is some(start) { is_start(host, start) }
  claim if ends_in_parts(host, other) { result == host.size - other.size }
  claim never panics

  var start = part_start(host, host.size), other_start = part_start(other, other.size)
  while other_start > 0 {
    invariant if ends_in_parts(host, other) { host.size - start == other.size - other_start }
    decreases other_start

    if start == 0 { return none }
    start = part_start(host, start - 1)
    other_start = part_start(other, other_start - 1)
  }

  start
}

inline fn has_empty_part(name: [u8]) -> Bool {
  claim result == not has_no_empty_part(name)
  claim never panics

  if name.is_empty() or name[0] == '.' or name[name.size - 1] == '.' { return true }
  if name.size < 8 {
    proof two_dots_in_a_word(name.load_le64_padded(), name, 0)
    return has_two_dots(name.load_le64_padded())
  }

  // The words overlap, so that each pair of neighbors is inside one of them.
  proof two_dots_in_a_word(name.load_le64(name.size - 8), name, name.size - 8)
  var found = has_two_dots(name.load_le64(name.size - 8))
  spec var done = 0
  for at in 0..name.size - 8 by 7 {
    invariant done == at
    invariant if found {
      not has_no_empty_part(name)
    } else {
      are_dots_apart(name, 0, done + 1) and are_dots_apart(name, name.size - 8, name.size)
    }

    proof two_dots_in_a_word(name.load_le64(at), name, at)
    found |= has_two_dots(name.load_le64(at))
    spec done += 7
  }

  found
}

inline fn has_two_dots(word: u64) -> Bool { (dots_in(word) & (dots_in(word) >> 8)) != 0 }

// Sets the top bit of each byte that's a dot, and clears every other bit.
inline fn dots_in(word: u64) -> u64 {
  claim every k in 0..8 {
    u8.wrap(result >> (8 * k)) == if u8.wrap(word >> (8 * k)) == '.' { 0x80 } else { 0 }
  }

  low_bits: u64 = 0x7f7f_7f7f_7f7f_7f7f
  difference = word ^ 0x2e2e_2e2e_2e2e_2e2e
  ~(((difference & low_bits) +% low_bits) | difference | low_bits)
}
