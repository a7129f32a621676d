// The one spelling of a part that the tree stores: its case is folded, and if it isn't ASCII, it's
// then put in its `xn--` form (RFC 3492). Lists are usually in Unicode and a browser's hosts in
// ASCII, so without this, `a.xn--55qx5d.cn` would miss the ending `公司.cn`.

part proofs/label

import unicode
import ./names {
  first_part_size, folded, has_allowed_bytes, has_no_empty_part, has_part_at, is_ascii, is_part,
  is_start, joined,
}
import ./unchanged { is_unchanged }

// DNS allows no longer label (RFC 1035, section 2.3.4).
pub const max_label_size = 63

const prefix = "xn--"

// Punycode's parameters (RFC 3492, section 5).
const digits = "abcdefghijklmnopqrstuvwxyz0123456789"
const base = 36
const min_threshold = 1
const max_threshold = 26
const skew = 38
const damp = 700
const first_bias = 72
const first_non_ascii = 128

// There are no more (code, position) pairs than this.
const max_steps = 1 << 40

// It's stored in place, so that a query can make one without allocating.
pub type Label { buffer: [u8; max_label_size] = [0; max_label_size], size: Size = 0 }
  where size <= max_label_size
  // Bytes are only added.
  claim every method {
    @size >= old @size and every i in 0..old @size { @buffer[i] == (old @buffer)[i] }
  }

pub data TooLong {}

// The spelling by which a name is matched. In ASCII it's just `folded`. For other parts it's
// whatever `Label` gives, so no claim says that the case folding or the Punycode is right.
pub spec fn spelling(name: [u8]) -> [u8] {
  decreases name.size
  claim result.is_empty() == name.is_empty()

  size = first_part_size(name)
  if size == name.size { return part_spelling(name) }
  part_spelling(name[..size]) + ['.'] + spelling(name[size + 1..])
}

pub spec fn part_spelling(part: [u8]) -> [u8] {
  opaque

  claim if is_ascii(part) {
    result == folded(part)
  } else {
    is_part(result) and result.size <= max_label_size + 1
  }

  if is_ascii(part) { return folded(part) }

  // A part that has no label is too long to match an entry's.
  too_long = repeated_byte('x', max_label_size + 1)
  if part.size > Size.max_items() or not is_utf8(part) { return too_long }
  label = Label(part) catch TooLong {} { return too_long }
  if is_part(folded(label.bytes())) { folded(label.bytes()) } else { too_long }
}

pub spec fn is_encoded(label: [u8]) -> Bool {
  label.size >= 4 and label[0] == 'x' and label[1] == 'n' and label[2] == '-' and label[3] == '-'
}

pub spec fn folds_outside_ascii(part: Str) -> Bool {
  any char in part.chars { Int(unicode.fold_char(char)) >= first_non_ascii }
}

pub fn Label.new(part: Str) -> Label fails TooLong {
  claim if succeeds and folds_outside_ascii(part) { is_encoded(result.bytes()) }
  claim if succeeds and not part.is_empty() { result.size > 0 }
  claim never panics
  claim terminates

  var codes = [u32(0); max_label_size], count = 0
  for char in part.chars {
    invariant 0 <= count <= max_label_size and (count > 0 or _rest == part)
    invariant if folds_outside_ascii(part) {
      folds_outside_ascii(_rest) or any i in 0..count { codes[i] >= first_non_ascii }
    }

    // Each character takes at least a byte.
    if count == max_label_size { fail TooLong {} }
    codes[count] = u32(Int(unicode.fold_char(char)))
    count += 1
  }

  var label = Label {}
  label.encode(codes[..count])
  label
}

pub fn Label.bytes(self) -> [u8] { @buffer[..@size] }

// Whether a part is written as an `xn--` form.
pub inline fn has_prefix(part: [u8]) -> Bool { part.starts_with_no_case_ascii(prefix) }

// Whether a part is put in its `xn--` form. Not all Unicode is, since the Kelvin sign folds to `k`.
pub fn needs_encoding(part: Str) -> Bool {
  claim if result { folds_outside_ascii(part) }
  claim never panics

  for char in part.chars {
    invariant if folds_outside_ascii(_rest) { folds_outside_ascii(part) }

    if Int(char) >= first_non_ascii and Int(unicode.fold_char(char)) >= first_non_ascii {
      return true
    }
  }

  false
}

// Whether two names have the same parts, however each part is spelled. A name that a URL parser
// would change is only itself, in any case, since `Label` doesn't give its true `xn--` form.
pub fn is_same_name(a: Str, b: Str) -> Bool {
  claim if is_ascii(a) and is_ascii(b) { result == a.bytes.equals_no_case_ascii(b) }
  claim never panics

  if a.bytes.equals_no_case_ascii(b) { return true }
  if a.bytes.is_ascii() and b.bytes.is_ascii() { return false }

  var other_parts = b.split('.')
  for part in a.split('.') {
    other = other_parts.next() else return false
    if not is_same_part(part, other) { return false }
  }

  other_parts.next() is none
    and (unicode.equals_no_case(a, b) or (is_unchanged(a) and is_unchanged(b)))
}

fn is_same_part(a: Str, b: Str) -> Bool {
  if unicode.equals_no_case(a, b) { return true }

  // Otherwise one has to be the `xn--` form of the other. A part that's too long has none.
  if not has_prefix(a) and not has_prefix(b) { return false }
  (Label(a).bytes() == Label(b).bytes()) catch TooLong {} { false }
}

// The ASCII characters come first. Then each of the others, from the lowest code up, is written as
// the number of steps through (code, position) pairs since the one before.
fn Label.encode(edit self, codes: [u32]) fails TooLong {
  require @size == 0 and codes.size <= max_label_size
  claim if succeeds and any code in codes { code >= first_non_ascii } {
    @size >= 4 and is_encoded(@buffer)
  }

  claim if succeeds and codes.size > 0 { @size > 0 }
  claim never panics

  ascii_count = codes.count(code => code < first_non_ascii)
  if ascii_count < codes.size {
    for at, byte in prefix.bytes {
      invariant @size == at and every i in 0..at { @buffer[i] == prefix[i] }

      @push(byte)
    }
  }

  for at, code in codes {
    invariant if ascii_count < codes.size {
      @size >= 4 and is_encoded(@buffer)
    } else {
      @size == at
    }

    if code < first_non_ascii { @push(u8(code)) }
  }

  if 0 < ascii_count < codes.size { @push('-') }
  @push_steps(codes, ascii_count)
}

fn Label.push_steps(edit self, codes: [u32], ascii_count: Size) fails TooLong {
  require ascii_count <= codes.size <= max_label_size
  claim never panics

  var done = ascii_count, lowest_left = first_non_ascii, steps = 0, bias = first_bias
  loop {
    invariant 0 <= done <= ascii_count + @size and 0 <= lowest_left <= 1 << 32
    invariant 0 <= steps <= 128 * lowest_left
    decreases (1 << 32) - lowest_left

    next = lowest_from(codes, lowest_left) else return
    steps += (next - lowest_left) * (done + 1)
    for at, code in codes {
      invariant 0 <= done <= ascii_count + @size and 0 <= steps <= 128 * next + at

      if code < next { steps += 1 }
      if code == next {
        @push_number(steps, bias)
        bias = next_bias(steps / if done == ascii_count { damp } else { 2 }, done + 1)
        steps = 0
        done += 1
      }
    }

    steps += 1
    lowest_left = next + 1
  }
}

fn lowest_from(codes: [u32], floor: Int) -> Int? {
  claim if result is some(code) { floor <= code < 1 << 32 }

  var lowest = 1 << 32
  for code in codes {
    if floor <= code < lowest { lowest = code }
  }

  if lowest < 1 << 32 { lowest } else { none }
}

// A digit that's below its threshold ends the number.
fn Label.push_number(edit self, number: Int, bias: Int) fails TooLong {
  require number >= 0 and 0 <= bias <= max_steps
  claim if succeeds { @size > old @size }
  claim never panics

  var rest = number, place = base
  loop {
    decreases max_label_size - @size

    threshold = (place - bias).clamp(min_threshold, max_threshold)
    if rest < threshold { return @push(digits[rest]) }
    @push(digits[threshold + (rest - threshold) % (base - threshold)])
    rest = (rest - threshold) / (base - threshold)
    place += base
  }
}

fn next_bias(damped_steps: Int, done: Int) -> Int {
  require 0 <= damped_steps <= max_steps and done > 0
  claim 0 <= result <= max_steps
  claim never panics

  var steps = damped_steps + damped_steps / done, bias = 0
  while steps > (base - min_threshold) * max_threshold / 2 {
    invariant steps >= 0 and bias >= 0 and steps + 4 * bias <= 2 * max_steps

    steps /= base - min_threshold
    bias += base
  }

  bias + (base - min_threshold + 1) * steps / (steps + skew)
}

fn Label.push(edit self, byte: u8) fails TooLong {
  if @size == max_label_size { fail TooLong {} }
  @buffer[@size] = byte
  @size += 1
}
