// Each node's label and marks, packed into four bytes and the label's tail.
//
// A label is one part of a name, in ASCII with its case folded. Its head is its first two bytes,
// and its tail is the rest. Its key is its scrambled head, plus a hash of its tail. That spreads
// siblings out, so a search seldom looks at more than one tail. And since a key and a tail give the
// head back, the head isn't stored.

import masks
import ./rules { Marks }
import ./shape { Siblings }
import ./words { case_bit, first_bytes, first_word, unfold, word_at }

const head_size = 2

// A head is multiplied by the low 16 bits of `key_scramble`, which `unscramble` undoes.
const key_scramble: u64 = 0x9e37_79b9_7f4a_9e37
const unscramble: u16 = 30599

// How many keys a search compares at once.
const window = 64

// A record has the marks and `has_encoded_child` in its low bits, and above them the offset of the
// tail in its block. There's room for that offset: 64 tails of 61 bytes take less than 2^12.
const flag_bits = 4
const nodes_per_block = 64

// There's one more record than there are nodes, to say where the last tail ends. The keys are
// padded so that a window can begin at any node, and the tails so that a word can begin at any
// byte.
pub type Nodes { keys: List<u16>, records: List<u16>, block_starts: List<Size>, tails: List<u8> }

pub fn Nodes.new() -> Nodes { Nodes { keys: [], records: [], block_starts: [], tails: [] } }

// Siblings have to be next to each other, and in order of their keys.
pub fn Nodes.push(edit self, label: [u8], marks: Marks, has_encoded_child: Bool) {
  @push_record(marks, has_encoded_child)
  @keys.push(key_of(label))
  for byte in label[min(head_size, label.size)..] { @tails.push(byte | case_bit) }
}

// This has to follow the last push.
pub fn Nodes.finish(edit self) {
  @push_record(Marks {}, false)
  @keys.grow_by(window, 0)
  @tails.grow_by(8, 0)

  @keys.shrink_to_fit()
  @records.shrink_to_fit()
  @block_starts.shrink_to_fit()
  @tails.shrink_to_fit()
}

// Finds the sibling whose label is `part`, whatever the case of its ASCII letters. `word` is the
// part's first word, which a caller who has the whole name can read faster.
pub inline fn Nodes.find(self, siblings: Siblings, part: [u8], word: u64) -> Size? {
  key = key_of_word(part, word)
  Siblings { first, end } = siblings

  // The keys are spread evenly, so a key says about where it belongs.
  guess = first + (((end - first) * key) >> 16)
  start = max(first, guess - window / 2)
  matches = @matches_from(start, key)
  node = start + matches.trailing_zeros()
  if matches != 0 and node < end and @has_tail_of(node, part, word) { return node }
  @search_from(start, siblings, part, word)
}

// Looks at every sibling that has the part's key, wherever it is.
simd fn Nodes.search_from(self, guess: Size, siblings: Siblings, part: [u8], word: u64) -> Size? {
  key = key_of_word(part, word)
  Siblings { first, end } = siblings

  // Step back until no match can come before the window.
  var start = guess
  while start > first and @keys[start] >= key { start = max(first, start - window) }

  while start < end {
    var matches = @matches_from(start, key)
    while matches != 0 {
      node = start + matches.trailing_zeros()
      if node >= end { return none }
      if @has_tail_of(node, part, word) { return node }
      matches &= matches - 1
    }

    if @keys[start + window - 1] > key { break }
    start += window
  }

  none
}

inline fn Nodes.matches_from(self, start: Int, key: u16) -> u64 {
  keys = @keys[start..start + window]
  masks.bitmask_x64(k => keys[k] == key)
}

inline fn Nodes.has_tail_of(self, node: Size, part: [u8], word: u64) -> Bool {
  start = @tail_start(node)
  if @tail_start(node + 1) - start != max(part.size - head_size, 0) { return false }

  stored = @tails.load_le64(start) <<% (8 * head_size)
  if (first_bytes(stored ^ word, part.size) >> (8 * head_size)) != 0 { return false }
  for at in 8..part.size by 8 {
    next = first_bytes(@tails.load_le64(start + at - head_size), part.size - at)
    if next != word_at(part, at) { return false }
  }

  true
}

pub fn Nodes.marks(self, node: Size) -> Marks {
  record = @records[node]
  Marks {
    is_ending: (record & 1) != 0,
    has_wildcard: (record & 2) != 0,
    is_exception: (record & 4) != 0,
  }
}

// Whether any child's label is an `xn--` form.
pub fn Nodes.has_encoded_child(self, node: Size) -> Bool { (@records[node] & 8) != 0 }

pub fn Nodes.label(self, node: Size) -> Text {
  var label = concat([[0, 0], @tails[@tail_start(node)..@tail_start(node + 1)]])
  tail_hash = key_of_word(label, label.load_le64_padded())
  label.store_le16(0, (@keys[node] -% tail_hash) *% unscramble)
  label.filter(byte => byte != 0).map(byte => unfold(byte)).into_text()
    else panic("a label is text")
}

pub fn Nodes.count(self) -> Int { @records.size - 1 }

pub fn Nodes.size_in_bytes(self) -> Int {
  2 * (@keys.size + @records.size) + 8 * @block_starts.size + @tails.size
}

// Ignores the case of ASCII letters.
pub inline fn key_of(label: [u8]) -> u16 { key_of_word(label, first_word(label)) }

// The head goes at the top, where it only meets the low bits of `key_scramble`.
inline fn key_of_word(label: [u8], word: u64) -> u16 {
  var rest: u64 = 0
  for at in 8..label.size by 8 {
    rest = (rest.rotate_left(32) ^ word_at(label, at)) *% key_scramble
  }

  u16(((word.rotate_right(8 * head_size) ^ (rest >> 16)) *% key_scramble) >> 48)
}

fn Nodes.push_record(edit self, marks: Marks, has_encoded_child: Bool) {
  node = @records.size
  if node % nodes_per_block == 0 { @block_starts.push(@tails.size) }
  offset = @tails.size - @block_starts[node / nodes_per_block]
  flags = Int(marks.is_ending)
    + 2 * Int(marks.has_wildcard)
    + 4 * Int(marks.is_exception)
    + 8 * Int(has_encoded_child)
  @records.push(u16((offset << flag_bits) | flags))
}

fn Nodes.tail_start(self, node: Size) -> Int {
  @block_starts[node / nodes_per_block] + (@records[node] >> flag_bits)
}
