// The words in which claims speak of names. None of this is built. It calls none of the code that
// it judges, except to ask whether a URL parser would change a name that isn't ASCII.

part proofs/names

import ./unchanged { is_unchanged_text }

// A name with its case folded. See `folding_ignores_only_case`.
pub spec fn folded(name: [u8]) -> [u8] {
  opaque

  claim result.size == name.size and every i in 0..name.size { result[i] == name[i] | 0x20 }

  name.map(byte => byte | 0x20)
}

pub spec fn is_ascii(name: [u8]) -> Bool {
  every i in 0..name.size { name[i] < 128 }
}

// Whether a part begins at this offset.
pub spec fn is_start(name: [u8], at: Int) -> Bool {
  0 <= at <= name.size and (at == 0 or name[at - 1] == '.')
}

// Whether `start` is where the part that reaches `end` begins.
pub spec fn is_nearest_start(name: [u8], start: Int, end: Int) -> Bool {
  is_start(name, start) and start <= end <= name.size and every i in start..end { name[i] != '.' }
}

pub spec fn first_part_size(name: [u8]) -> Int {
  opaque

  claim 0 <= result <= name.size and (result == name.size or name[result] == '.')
  claim every i in 0..result { name[i] != '.' }

  name.find_where(byte => byte == '.') else name.size
}

pub spec fn first_part(name: [u8]) -> [u8] { name[..first_part_size(name)] }

// A name without its first part. The parent of `uk` is the empty name.
pub spec fn parent_of(name: [u8]) -> [u8] {
  claim name.is_empty() or result.size < name.size

  name[min(first_part_size(name) + 1, name.size)..]
}

// Whether a name is `ending`, or is `ending` with more parts in front.
pub spec fn is_under(name: [u8], ending: [u8]) -> Bool {
  decreases name.size
  claim if result { name == ending or ending.size < name.size }

  name == ending or (not name.is_empty() and is_under(parent_of(name), ending))
}

pub spec fn is_part(part: [u8]) -> Bool {
  part.size > 0 and every i in 0..part.size { part[i] != '.' }
}

// Puts a part in front of a name.
pub spec fn joined(part: [u8], parent: [u8]) -> [u8] {
  opaque

  claim result.size == part.size + if parent.is_empty() { 0 } else { 1 + parent.size }

  if parent.is_empty() { part } else { part + ['.'] + parent }
}

pub spec fn without_final_dot(host: [u8]) -> [u8] {
  if host.size > 0 and host[host.size - 1] == '.' { host[..host.size - 1] } else { host }
}

pub spec fn without_first_dot(domain: [u8]) -> [u8] {
  if domain.size > 0 and domain[0] == '.' { domain[1..] } else { domain }
}

// Whether a host is `name`, or is `name` with more parts in front, ignoring ASCII case.
pub spec fn ends_in_parts(host: [u8], name: [u8]) -> Bool {
  at = host.size - name.size
  is_start(host, at) and host[at..].equals_no_case_ascii(name)
}

pub spec fn is_allowed(byte: u8) -> Bool {
  byte >= 128 or byte is 'a'..='z' | 'A'..='Z' | '0'..='9' | '-' | '_' | '.'
}

pub spec fn has_allowed_bytes(name: [u8]) -> Bool {
  every i in 0..name.size { is_allowed(name[i]) }
}

pub spec fn has_no_empty_part(name: [u8]) -> Bool {
  name.size > 0
    and name[0] != '.'
    and name[name.size - 1] != '.'
    and every i in 1..name.size { name[i - 1] != '.' or name[i] != '.' }
}

pub spec fn is_numeral(part: [u8]) -> Bool {
  if part.size >= 2 and part[0] == '0' and part[1] is 'x' | 'X' {
    every i in 2..part.size { part[i] is '0'..='9' | 'a'..='f' | 'A'..='F' }
  } else {
    part.size > 0 and every i in 0..part.size { part[i] is '0'..='9' }
  }
}

pub spec fn ends_in_a_number(name: [u8]) -> Bool {
  any start in 0..name.size {
    is_nearest_start(name, start, name.size) and is_numeral(name[start..])
  }
}

// Takes a host without its final dot.
pub spec fn is_domain_name(name: [u8]) -> Bool {
  has_no_empty_part(name)
    and has_allowed_bytes(name)
    and not ends_in_a_number(name)
    and (is_ascii(name) or is_unchanged_text(name))
}

// Whether a name has a part from `start` up to `end`.
pub spec fn has_part_at(name: [u8], start: Int, end: Int) -> Bool {
  is_nearest_start(name, start, end) and (end == name.size or name[end] == '.')
}
