// Each node's label and marks, packed into four bytes and the label's tail.
//
// A label is one part of a name, in lower-case ASCII. Its head is its first two bytes, and its tail
// is the rest. Its key is its scrambled head, XORed with a hash of its tail. That spreads siblings
// out, so a search seldom looks at more than one tail. And since a key and a tail give the head
// back, the head isn't stored.

import masks
import ./rules { Marks }
import ./shape { Siblings }

const head_size = 2

// Multiplying by `scramble` spreads heads over all the keys, and `unscramble` undoes it.
const scramble: u16 = 40503
const unscramble: u16 = 30599

// How many keys a search compares at once.
const window = 32

// A record has the marks in its low bits, and above them the offset of the tail in its block.
// There's room for that offset: 128 tails of 61 bytes take less than 2^13.
const mark_bits = 3
const nodes_per_block = 128

// A label has no 0 byte, since that pads the head of a label of one byte.
pub data Node { label: Text, marks: Marks }

// There's one more record than there are nodes, to say where the last tail ends. The keys are
// padded, so that a window can begin at any node.
pub type Nodes { keys: List<u16>, records: List<u16>, block_starts: List<Size>, tails: List<u8> }

// Siblings have to be next to each other, and in order of their keys.
pub fn Nodes.new(in_order: [Node]) -> Nodes {
  var nodes = Nodes { keys: [], records: [], block_starts: [], tails: [] }
  for node in in_order {
    nodes.push_record(node.marks)
    nodes.keys.push(key_of(node.label))
    nodes.tails.extend(tail_of(node.label))
  }

  nodes.push_record(Marks {})
  nodes.keys.grow_by(window, 0)
  nodes
}

// Finds the sibling whose label is `part`, whatever the case of its ASCII letters.
pub inline fn Nodes.find(self, siblings: Siblings, part: [u8]) -> Size? {
  key = key_of(part)
  Siblings { first, end } = siblings

  // The keys are spread evenly, so a key says about where it belongs. If the window around that
  // place is too far right, step back until no match can come before it.
  guess = first + (((end - first) * key) >> 16)
  var start = max(first, guess - window / 2)
  while start > first and @keys[start] >= key { start = max(first, start - window) }

  while start < end {
    keys = @keys[start..start + window]
    var matches = masks.bitmask_x32(k => keys[k] == key)
    while matches != 0 {
      node = start + matches.trailing_zeros()
      if node >= end { return none }
      if @tail(node).equals_no_case_ascii(tail_of(part)) { return node }
      matches &= matches - 1
    }

    if keys[window - 1] > key { break }
    start += window
  }

  none
}

pub fn Nodes.marks(self, node: Size) -> Marks {
  record = @records[node]
  Marks {
    is_ending: (record & 1) != 0,
    has_wildcard: (record & 2) != 0,
    is_exception: (record & 4) != 0,
  }
}

pub fn Nodes.label(self, node: Size) -> Text {
  head = ((@keys[node] ^ hash(@tail(node))) *% unscramble).le_bytes()
  concat([head.filter(byte => byte != 0), @tail(node)]).into_text() else panic("a label is text")
}

pub fn Nodes.count(self) -> Int { @records.size - 1 }

pub fn Nodes.size_in_bytes(self) -> Int {
  2 * (@keys.size + @records.size) + 8 * @block_starts.size + @tails.size
}

// Ignores the case of ASCII letters.
pub inline fn key_of(label: [u8]) -> u16 {
  head = u16((label.get(0) else 0).lower_ascii()) | (u16((label.get(1) else 0).lower_ascii()) << 8)
  (head *% scramble) ^ hash(tail_of(label))
}

fn tail_of(label: [u8]) -> [u8] { label[min(head_size, label.size)..] }

inline fn hash(tail: [u8]) -> u16 {
  case_bits: u64 = 0x2020_2020_2020_2020
  var state: u64 = 0
  for at in 0..tail.size by 8 {
    word = tail[at..].load_le64_padded() | case_bits
    state = (state.rotate_left(32) ^ word) *% 0x9e37_79b9_7f4a_7c15
  }

  u16(state >> 48)
}

fn Nodes.push_record(edit self, marks: Marks) {
  node = @records.size
  if node % nodes_per_block == 0 { @block_starts.push(@tails.size) }
  offset = @tails.size - @block_starts[node / nodes_per_block]
  flags = Int(marks.is_ending) + 2 * Int(marks.has_wildcard) + 4 * Int(marks.is_exception)
  @records.push(u16((offset << mark_bits) | flags))
}

fn Nodes.tail(self, node: Size) -> [u8] { @tails[@tail_start(node)..@tail_start(node + 1)] }

fn Nodes.tail_start(self, node: Size) -> Int {
  @block_starts[node / nodes_per_block] + (@records[node] >> mark_bits)
}
