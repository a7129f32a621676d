// What tells a domain name from other text. This follows the URL Standard's host parser.

const forbidden = ascii_set_where(c => c <= ' ' or c == 0x7f or `#%/:<>?@[\]^|`.has(c))

// Catches an IPv6 address, a port, a path and a user's name.
pub fn has_forbidden_byte(text: [u8]) -> Bool { text.find_in(forbidden) is not none }

// A host whose last part is a number is an IPv4 address.
pub fn is_number(part: [u8]) -> Bool {
  if part.starts_with_no_case_ascii("0x") {
    return part[2..].all(byte => byte.to_digit(16) is not none)
  }

  not part.is_empty() and part.all(byte => byte.is_digit())
}

// Returns the host without its final dot, or none if it isn't a domain name.
pub fn domain_name(host: Str) -> Str? {
  name = host.strip_suffix(".") else host
  if name.is_empty() or name.starts_with(".") or name.ends_with(".") { return none }
  if name.contains("..") or has_forbidden_byte(name) { return none }
  if is_number(name[part_start(name, name.size)..]) { return none }
  name
}

// Returns where the part that ends at `end` begins.
pub fn part_start(name: [u8], end: Int) -> Int {
  dot = name[..end].find_last('.') else return 0
  dot + 1
}
