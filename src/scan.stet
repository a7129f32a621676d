// Checks a whole host and finds its parts at once, if it's an ordinary one.

import masks
import ./filter { min_sketched_size }
import ./host { is_forbidden }
import ./words { case_bit, case_bits }

const row_size = 64

// A bit for each position at which a part begins.
pub type Starts { bits: u64 }

// `last` and `second` are where the last part and the one before it begin.
pub data Scan { starts: Starts, last: Int, second: Int }

// An ordinary host is a domain name in ASCII that's shorter than a row. It has two or more parts
// and no final dot, and it can't be an address, since its last part begins with a letter or
// another byte from 0x40 up.
pub inline fn scan_ordinary(host: [u8]) -> Scan? {
  if not (min_sketched_size <= host.size < row_size) { return none }

  row = row_of(host, 'a')
  if has_odd_byte(row) { return none }

  // A dot that begins a part leaves it empty.
  dots = masks.bitmask_x64(k => row[k] == '.')
  starts = Starts { bits: (dots <<% 1) +% 1 }
  if (dots & starts.bits) != 0 { return none }

  last = starts.last()
  if not (0 <= last < host.size) or (host[last] & 0x40) == 0 { return none }

  second = starts.before(last).last()
  if not (0 <= second <= host.size - min_sketched_size) { return none }
  Scan { starts, last, second }
}

// Tells most sites apart by their last eight bytes. In ASCII, two hosts of one site are spelled
// alike as far back as their second dot from the end. False means nothing.
pub inline fn plainly_differ(a: [u8], b: [u8]) -> Bool {
  if not (8 <= a.size <= row_size and 8 <= b.size <= row_size) { return false }

  end = a.load_be64(a.size - 8)
  difference = (end ^ b.load_be64(b.size - 8)) & ~case_bits

  // Counting every byte that isn't a letter is quicker than finding the dots, and misses none.
  shared = difference ^ (difference -% 1)
  non_letters = (shared & ~end & 0x4040_4040_4040_4040).count_ones()
  if difference == 0 or non_letters >= 2 { return false }

  row = row_of(a, 0)
  other = row_of(b, 0)
  masks.bitmask_x64(k => (row[k] | other[k]) >= 128) == 0
}

// Whether two pieces of ordinary hosts are the same, apart from case.
pub inline fn is_same_piece(a: [u8], b: [u8]) -> Bool {
  row = row_of(a, 0)
  other = row_of(b, 0)
  masks.bitmask_x64(k => ((row[k] ^ other[k]) & ~case_bit) != 0) == 0
}

// Returns -1 if there's none.
pub inline fn Starts.last(self) -> Int { 63 - @bits.leading_zeros() }

pub inline fn Starts.before(self, position: Int) -> Starts {
  Starts { bits: @bits & ((u64(1) << position) - 1) }
}

// With AVX-512 this is one masked load.
inline fn row_of(bytes: [u8], padding: u8) -> [u8; row_size] {
  require bytes.size <= row_size

  var row = [padding; row_size]
  row[..bytes.size].copy_from(bytes)
  row
}

inline fn has_odd_byte(row: [u8; row_size]) -> Bool {
  masks.bitmask_x64(k => i8.wrap(row[k]) <= limits[row[k] & 63]) != 0
}

// A byte is allowed if it's above the limit for its low six bits. Two ASCII bytes share those, and
// wherever the higher is forbidden, so is the lower. Other bytes count as negative.
type Limit = i8 where it >= -1
const limits = limits_of_allowed_bytes()

fn limits_of_allowed_bytes() -> [Limit; 64] {
  var by_index: [Limit; 64] = [-1; 64]
  for byte in 0..128 {
    if is_forbidden(u8(byte)) { by_index[byte % 64] = i8(byte) }
  }

  by_index
}
