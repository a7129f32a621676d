// Checks a whole host and finds its parts at once, if it's an ordinary one.

import masks
import ./filter { min_sketched_size }
import ./host { is_forbidden }
import ./words { case_bit }

const row_size = 64

// A bit for each position at which a part begins.
pub type Starts { bits: u64 }

// `last` and `second` are where the last part and the one before it begin.
pub data Scan { starts: Starts, last: Int, second: Int }

// An ordinary host is a domain name in ASCII that's shorter than a row. It has two or more parts
// and no final dot, and it can't be an address, since its last part begins with a letter.
pub inline fn scan_ordinary(host: [u8]) -> Scan? {
  if not (min_sketched_size <= host.size < row_size) { return none }

  var row = [u8('a'); row_size]
  row[..host.size].copy_from(host)
  if masks.bitmask_x64(k => i8.wrap(row[k]) <= limits[row[k] & 63]) != 0 { return none }

  // A dot that begins a part leaves it empty.
  dots = masks.bitmask_x64(k => row[k] == '.')
  starts = Starts { bits: (dots <<% 1) +% 1 }
  if (dots & starts.bits) != 0 { return none }

  last = starts.last()
  if last >= host.size or (host[last] & 0x40) == 0 { return none }

  second = starts.before(last).last()
  if not (0 <= second <= host.size - min_sketched_size) { return none }
  Scan { starts, last, second }
}

// Whether two pieces of ordinary hosts are the same, apart from case.
pub inline fn is_same_piece(a: [u8], b: [u8]) -> Bool {
  row = row_of(a)
  other = row_of(b)
  masks.bitmask_x64(k => ((row[k] ^ other[k]) & ~case_bit) != 0) == 0
}

// Returns -1 if there's none.
pub inline fn Starts.last(self) -> Int { 63 - @bits.leading_zeros() }

pub inline fn Starts.before(self, position: Int) -> Starts {
  Starts { bits: @bits & ((u64(1) << position) - 1) }
}

// With AVX-512 this is one masked load.
inline fn row_of(bytes: [u8]) -> [u8; row_size] {
  var row = [u8(0); row_size]
  row[..bytes.size].copy_from(bytes)
  row
}

// A byte is allowed if it's above the limit for its low six bits. Two ASCII bytes share those, and
// wherever the higher is forbidden, so is the lower. Other bytes count as negative.
const limits = limits_of_allowed_bytes()

fn limits_of_allowed_bytes() -> [i8; 64] {
  var by_index = [i8(-1); 64]
  for byte in 0..128 {
    if is_forbidden(u8(byte)) { by_index[byte % 64] = i8(byte) }
  }

  by_index
}
