// Checks a whole host and finds its parts at once, if it's an ordinary one.

import masks
import ./characters { is_allowed_ascii_row }
import ./filter { min_sketched_size }
import ./names {
  folded, has_allowed_bytes, is_allowed, is_ascii, is_domain_name, is_nearest_start, is_start,
}
import ./rows { is_any_lane, row_of, row_size }
import ./words { case_bit, case_bits }

part proofs/scan

// Of the bytes that a name can have in ASCII, the letters and `_` have this bit. Digits, `-` and
// the dot don't.
const letter_bit: u8 = 0x40
const letter_bits: u64 = 0x4040_4040_4040_4040

// A bit for each position at which a part begins.
pub type Starts { pub readonly bits: u64 }

// `last` and `second` are where the last part and the one before it begin.
pub data Scan { starts: Starts, last: Int, second: Int }

pub spec fn Starts.are_of(self, host: [u8]) -> Bool {
  every k in 0..row_size { has_bit(@bits, k) == is_start(host, k) }
}

// Whether the host is an ordinary one, and this is what a scan of it should find.
pub spec fn Scan.is_of(self, host: [u8]) -> Bool {
  host.size < row_size
    and is_ascii(host)
    and is_domain_name(host)
    and @starts.are_of(host)
    and is_nearest_start(host, @last, host.size)
    and is_nearest_start(host, @second, @last - 1)
    and @second <= host.size - min_sketched_size
}

// Whether two hosts differ this many bytes from their ends, with at most one dot after that.
pub spec fn differ_near_the_end(a: [u8], b: [u8], count: Int) -> Bool {
  1 <= count <= min(a.size, b.size)
    and folded(a)[a.size - count] != folded(b)[b.size - count]
    and every j in a.size - count + 1..a.size {
      every i in a.size - count + 1..j { a[i] != '.' or a[j] != '.' }
    }
}

// An ordinary host is a domain name in ASCII that's shorter than a row. It has two or more parts
// and no final dot, and it can't be an address, since its last part begins with a letter or `_`.
pub inline fn scan_ordinary(host: [u8]) -> Scan? {
  claim if result is some(scan) { scan.is_of(host) }
  claim never panics

  if not (min_sketched_size <= host.size < row_size) { return none }

  row = row_of(host, 'a')
  if not is_allowed_ascii_row(row) { return none }

  // A dot that begins a part leaves it empty.
  dots = masks.bitmask_x64(k => row[k] == '.')
  starts = Starts { bits: (dots <<% 1) +% 1 }
  if (dots & starts.bits) != 0 { return none }
  proof starts_follow_dots(host, dots, starts)

  last = starts.last()
  if not (0 <= last < host.size) or (host[last] & letter_bit) == 0 { return none }
  proof last_part_is_no_number(host, starts, last)

  second = starts.last_before(last)
  if not (0 <= second <= host.size - min_sketched_size) { return none }
  Scan { starts, last, second }
}

// Tells most sites apart by their last eight bytes. In ASCII, two hosts of one site are spelled
// alike as far back as their second dot from the end. False means nothing.
pub inline fn plainly_differ(a: [u8], b: [u8]) -> Bool {
  claim if result {
    is_ascii(a) and is_ascii(b) and any count in 1..9 { differ_near_the_end(a, b, count) }
  }

  claim if result { a.size >= 8 and b.size >= 8 }
  claim never panics

  if not (8 <= a.size <= row_size and 8 <= b.size <= row_size) { return false }

  end = a.load_be64(a.size - 8)
  difference = (end ^ b.load_be64(b.size - 8)) & ~case_bits

  // Counting every byte that isn't a letter is quicker than finding the dots, and misses none.
  shared = difference ^ (difference -% 1)
  non_letters = (shared & ~end & letter_bits).count_ones()
  if difference == 0 or non_letters >= 2 { return false }
  proof last_words_differ(a, b)

  row = row_of(a, 0)
  other = row_of(b, 0)
  not is_any_lane(k => (row[k] | other[k]) >= 128)
}

// Whether two pieces of ordinary hosts are the same, apart from case.
pub inline fn is_same_piece(a: [u8], b: [u8]) -> Bool {
  proved require a.size < row_size and b.size < row_size
  proved require has_allowed_bytes(a) and has_allowed_bytes(b)
  claim result == (folded(a) == folded(b))
  claim never panics

  row = row_of(a, 0)
  other = row_of(b, 0)
  proof comparing_rows(a, b, row, other)
  not is_any_lane(k => ((row[k] ^ other[k]) & ~case_bit) != 0)
}

// Returns -1 if there's none.
pub inline fn Starts.last(self) -> Int {
  claim result == -1 or has_bit(@bits, result)
  claim every k in 0..row_size { k <= result or not has_bit(@bits, k) }

  63 - @bits.leading_zeros()
}

pub inline fn Starts.last_before(self, position: Int) -> Int {
  proved require 0 <= position < row_size
  claim result == -1 or (result < position and has_bit(@bits, result))
  claim every k in result + 1..position { not has_bit(@bits, k) }
  claim never panics

  earlier = Starts { bits: @bits & ((u64(1) << position) - 1) }
  earlier.last()
}
