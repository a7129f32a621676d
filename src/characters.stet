// Which characters a name may have.
//
// In ASCII, hosts and entries alike have only letters, digits, `-`, `_` and dots. Outside it, a
// host may have whatever a URL parser leaves alone, which unchanged.stet decides. An entry has to
// pass that test too, and `has_stray_char` as well.

import unicode
import ./names { has_allowed_bytes, is_allowed, is_ascii }
import ./rows { is_any_lane, row_of, row_size }
import ./unchanged { is_joiner }

const forbidden = ascii_set_where(c => not (c.is_letter() or c.is_digit() or "-_.".has(c)))

fn is_forbidden(byte: u8) -> Bool {
  claim result == not is_allowed(byte)

  forbidden.has(byte)
}

// Catches an IPv6 address, a port, a path, a certificate's `*` and a comma from the text around.
pub inline fn has_forbidden_byte(text: [u8]) -> Bool {
  claim result == not has_allowed_bytes(text)

  text.find_in(forbidden) is not none
}

// These are the forbidden bytes that divide a URL or a list, and the controls.
const delimiters = ascii_set_where(c => c <= ' ' or c == 0x7f or `!#%/:<>?@[\]^|`.has(c))

pub fn has_delimiter(text: [u8]) -> Bool { text.find_in(delimiters) is not none }

// Finds a character outside ASCII that isn't a letter, a mark, a number or a joiner. A host may
// have one, but in a list it's far likelier to have been pasted in by mistake.
pub fn has_stray_char(name: Str) -> Bool {
  for char in name.chars {
    if Int(char) < 128 or is_joiner(char) { continue }
    if unicode.category(char).label.get(0) is not some('L' | 'M' | 'N') { return true }
  }

  false
}

// Checks the bytes of a name of any size, a row at a time.
pub inline fn is_allowed_ascii(name: [u8]) -> Bool {
  claim result == (is_ascii(name) and has_allowed_bytes(name))
  claim never panics

  var at = 0
  while at < name.size {
    end = min(at + row_size, name.size)
    if not is_allowed_ascii_row(row_of(name[at..end], 'a')) { return false }
    at = end
  }

  true
}

pub inline fn is_allowed_ascii_row(row: [u8; row_size]) -> Bool {
  claim result == every k in 0..row_size { row[k] < 128 and is_allowed(row[k]) }

  not is_any_lane(k => i8.wrap(row[k]) <= limits[row[k] & 63])
}

// A byte is allowed if it's above the limit for its low six bits. Two ASCII bytes share those, and
// wherever the higher is forbidden, so is the lower. Other bytes count as negative.
type Limit = i8 where it >= -1
const limits = limits_of_allowed_bytes()

fn limits_of_allowed_bytes() -> [Limit; 64] {
  var by_index: [Limit; 64] = [-1; 64]
  for byte in 0..128 {
    if is_forbidden(u8(byte)) { by_index[byte % 64] = i8(byte) }
  }

  by_index
}
