// Each node's label and marks, packed into four bytes and the label's tail.
//
// A label is one part of a name, in lower-case ASCII. Its head is its first two bytes, and its tail
// is the rest. Its key is its head XORed with a hash of its tail. That spreads siblings out, so a
// search seldom looks at more than one tail. And since a key and a tail give the head back, the
// head isn't stored.

import ./rules { Marks }
import ./shape { Siblings }

const head_size = 2

// A record has the marks in its low bits, and above them the offset of the tail in its block.
// There's room for that offset: 128 tails of 61 bytes take less than 2^13.
const mark_bits = 3
const nodes_per_block = 128

// A label has no 0 byte, since that pads the head of a label of one byte.
pub data Node { label: Text, marks: Marks }

// There's one more record than there are nodes, to say where the last tail ends.
pub type Nodes { keys: List<u16>, records: List<u16>, block_starts: List<Size>, tails: List<u8> }

// Siblings have to be next to each other, and in order of their keys.
pub fn Nodes.new(in_order: [Node]) -> Nodes {
  var nodes = Nodes { keys: [], records: [], block_starts: [], tails: [] }
  for node in in_order {
    nodes.push_record(node.marks)
    nodes.keys.push(key_of(node.label))
    nodes.tails.extend(tail_of(node.label))
  }

  nodes.push_record(Marks {})
  nodes
}

// Finds the sibling whose label is `part`, whatever the case of its ASCII letters.
pub fn Nodes.find(self, siblings: Siblings, part: [u8]) -> Size? {
  key = key_of(part)
  var node = siblings.first + @keys[siblings.first..siblings.end].partition_point(k => k < key)
  while node < siblings.end and @keys[node] == key {
    if @tail(node).equals_no_case_ascii(tail_of(part)) { return node }
    node += 1
  }

  none
}

pub fn Nodes.marks(self, node: Size) -> Marks {
  record = @records[node]
  Marks {
    is_ending: (record & 1) != 0,
    has_wildcard: (record & 2) != 0,
    is_exception: (record & 4) != 0,
  }
}

pub fn Nodes.label(self, node: Size) -> Text {
  head = (@keys[node] ^ hash(@tail(node))).le_bytes()
  concat([head.filter(byte => byte != 0), @tail(node)]).into_text() else panic("a label is text")
}

pub fn Nodes.count(self) -> Int { @keys.size }

pub fn Nodes.size_in_bytes(self) -> Int {
  2 * (@keys.size + @records.size) + 8 * @block_starts.size + @tails.size
}

// Ignores the case of ASCII letters.
pub fn key_of(label: [u8]) -> u16 {
  head = [(label.get(0) else 0).lower_ascii(), (label.get(1) else 0).lower_ascii()]
  head.load_le16(0) ^ hash(tail_of(label))
}

fn tail_of(label: [u8]) -> [u8] { label[min(head_size, label.size)..] }

fn hash(tail: [u8]) -> u16 {
  case_bits: u64 = 0x2020_2020_2020_2020
  var state: u64 = 0
  for at in 0..tail.size by 8 {
    state = (state ^ (tail[at..].load_le64_padded() | case_bits)) *% 0x9e37_79b9_7f4a_7c15
  }

  u16(state >> 48)
}

fn Nodes.push_record(edit self, marks: Marks) {
  node = @records.size
  if node % nodes_per_block == 0 { @block_starts.push(@tails.size) }
  offset = @tails.size - @block_starts[node / nodes_per_block]
  flags = Int(marks.is_ending) + 2 * Int(marks.has_wildcard) + 4 * Int(marks.is_exception)
  @records.push(u16((offset << mark_bits) | flags))
}

fn Nodes.tail(self, node: Size) -> [u8] { @tails[@tail_start(node)..@tail_start(node + 1)] }

fn Nodes.tail_start(self, node: Size) -> Int {
  @block_starts[node / nodes_per_block] + (@records[node] >> mark_bits)
}
