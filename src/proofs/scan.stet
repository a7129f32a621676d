// What the scan's masks say about a host's bytes.

part of scan

proof fn starts_follow_dots(host: [u8], dots: u64, starts: Starts) {
  require host.size < row_size and starts.bits == (dots <<% 1) +% 1 and dots & starts.bits == 0
  require every k in 0..row_size { has_bit(dots, k) == (k < host.size and host[k] == '.') }
  claim starts.are_of(host)
  claim every k in 0..host.size { host[k] != '.' or not is_start(host, k) }
}

proof fn last_part_is_no_number(host: [u8], starts: Starts, last: Int) {
  require starts.are_of(host) and host.size < row_size
  require last == starts.last() and 0 <= last < host.size and host[last] & letter_bit != 0
  claim is_nearest_start(host, last, host.size) and not names.ends_in_a_number(host)
}

proof fn comparing_bytes(a: u8, b: u8) {
  claim ((a ^ b) & ~case_bit == 0) == (a | 0x20 == b | 0x20)
  claim if is_allowed(a) { a | 0x20 != 0x20 }
  claim if is_allowed(b) { b | 0x20 != 0x20 }
}

proof fn comparing_rows(a: [u8], b: [u8], row: [u8; row_size], other: [u8; row_size]) {
  require a.size < row_size and b.size < row_size and has_allowed_bytes(a) and has_allowed_bytes(b)
  require every k in 0..row_size {
    row[k] == if k < a.size { a[k] } else { 0 }
  }

  require every k in 0..row_size {
    other[k] == if k < b.size { b[k] } else { 0 }
  }

  claim (folded(a) == folded(b)) == every k in 0..row_size { (row[k] ^ other[k]) & ~case_bit == 0 }

  if folded(a) == folded(b) {
    prove every k in 0..row_size { (row[k] ^ other[k]) & ~case_bit == 0 } by {
      comparing_bytes(row[k], other[k])
    }
  } else if every k in 0..row_size { (row[k] ^ other[k]) & ~case_bit == 0 } {
    comparing_bytes(row[min(a.size, b.size)], other[min(a.size, b.size)])
    prove a.size == b.size
    prove every k in 0..a.size { folded(a)[k] == folded(b)[k] }
  }
}

// The lowest byte that differs has at most one dot below it.
proof fn words_differ(end: u64, other: u64) {
  spec difference = (end ^ other) & ~case_bits
  spec lowest = difference.trailing_zeros() / 8

  require difference != 0
  require ((difference ^ (difference -% 1)) & ~end & letter_bits).count_ones() < 2

  claim 0 <= lowest < 8 and byte_of(end, lowest) | 0x20 != byte_of(other, lowest) | 0x20 by bits
  claim every j in 0..8 {
    every i in 0..8 {
      if i < j < lowest { byte_of(end, i) != '.' or byte_of(end, j) != '.' }
    }
  } by bits
}

proof fn last_word_has_bytes(host: [u8]) {
  require 8 <= host.size <= row_size
  claim every i in host.size - 8..host.size {
    host[i] == byte_of(host.load_be64(host.size - 8), host.size - 1 - i)
  }
}

proof fn last_words_differ(a: [u8], b: [u8]) {
  require 8 <= a.size <= row_size and 8 <= b.size <= row_size

  spec end = a.load_be64(a.size - 8)
  spec difference = (end ^ b.load_be64(b.size - 8)) & ~case_bits

  require difference != 0
  require ((difference ^ (difference -% 1)) & ~end & letter_bits).count_ones() < 2

  claim any count in 1..9 { differ_near_the_end(a, b, count) }

  words_differ(end, b.load_be64(b.size - 8))
  last_word_has_bytes(a)
  last_word_has_bytes(b)
  prove differ_near_the_end(a, b, difference.trailing_zeros() / 8 + 1)
}
