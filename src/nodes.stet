// Each node's label and marks, packed into four and a half bytes and the label's tail.
//
// A label is one part of a name, in ASCII with its case folded. Its head is its first two bytes,
// and its tail is the rest. Its key is its scrambled head, plus a hash of its tail. That spreads
// siblings out, so a search seldom looks at more than one tail. And since a key and a tail give the
// head back, the head isn't stored.

part proofs/nodes

import masks
import ./label { max_label_size }
import ./names { folded }
import ./rules { BothMarks, Marks, Scope }
import ./shape { Siblings }
import ./words { case_bit, first_bytes, first_word, folded_byte, unfold, word_at, word_of }

const head_size = 2

// A head is multiplied by the low 16 bits of `key_scramble`, which `unscramble` undoes.
const key_scramble: u64 = 0x9e37_79b9_7f4a_9e37
const unscramble: u16 = 30599

// How many keys a search compares at once.
const window = 64

// A record has the marks of all entries and `has_encoded_child` in its low bits, and above them the
// offset of the tail in its block. There's room for that offset: 64 tails of 61 bytes take less
// than 2^12.
const flag_bits = 4
const encoded_child_flag = 8  // The three bits below it are the marks.
const nodes_per_block = 64

// There's one more record than there are nodes, to say where the last tail ends. The keys are
// padded so that a window can begin at any node, and the tails so that a word can begin at any
// byte. The registry entries' marks are kept apart, two nodes to a byte, since few queries read
// them.
pub type Nodes {
  keys: List<u16> = [],
  records: List<u16> = [],
  registry_marks: List<u8> = [],
  block_starts: List<Size> = [],
  tails: List<u8> = [],
  pub readonly pushed: ProofOnly<List<Node>> = proof_only([]),
  tail_starts: ProofOnly<List<Size>> = proof_only([0]),
}

// What `push` was given.
pub spec data Node { label: List<u8>, marks: BothMarks, has_encoded_child: Bool }

pub spec fn are_in_key_order(nodes: [Node], first: Int, end: Int) -> Bool {
  0 <= first <= end <= nodes.size and every j in first..end {
    every i in first..j { key_for(nodes[i].label) <= key_for(nodes[j].label) }
  }
}

pub spec fn Nodes.is_labeled(self, node: Int, part: [u8]) -> Bool {
  0 <= node < @pushed.size and folded(@pushed[node].label) == folded(part)
}

// A search gives a sibling that has the label, or none if no sibling has it.
pub spec fn Nodes.is_found(self, found: Size?, siblings: Siblings, part: [u8]) -> Bool {
  if found is some(node) {
    siblings.first <= node < siblings.end and @is_labeled(node, part)
  } else {
    every node in siblings.first..siblings.end { not @is_labeled(node, part) }
  }
}

pub fn Nodes.new() -> Nodes {
  claim result.is_open() and result.pushed.is_empty()

  Nodes {}
}

// Siblings have to be next to each other, and in order of their keys.
pub fn Nodes.push(edit self, label: [u8], marks: BothMarks, has_encoded_child: Bool) {
  proved require @is_open() and label.size <= max_label_size
  claim @is_open() and @pushed == old @pushed + [Node { label, marks, has_encoded_child }]
  claim never panics

  @push_record(marks.all, has_encoded_child)
  push_half_byte(edit @registry_marks, @keys.size, bits_of(marks.registry))
  @keys.push(key_of(label))
  push_folded(edit @tails, label[min(head_size, label.size)..])
  @pushed = proof_only(@pushed + [Node { label, marks, has_encoded_child }])
  @tail_starts = proof_only(@tail_starts + [@tails.size])
}

// This has to follow the last push.
pub fn Nodes.finish(edit self) {
  proved require @is_open()
  claim @is_finished() and @pushed == old @pushed
  claim never panics

  @push_record(Marks {}, false)
  @keys.grow_by(window, 0)
  @tails.grow_by(8, 0)

  @keys.shrink_to_fit()
  @records.shrink_to_fit()
  @registry_marks.shrink_to_fit()
  @block_starts.shrink_to_fit()
  @tails.shrink_to_fit()
}

// Finds the sibling whose label is `part`, whatever the case of its ASCII letters. `word` is the
// part's first word, which a caller who has the whole name can read faster.
pub inline fn Nodes.find(self, siblings: Siblings, part: [u8], word: u64) -> Size? {
  proved require @is_finished() and are_in_key_order(@pushed, siblings.first, siblings.end)
  proved require part.size > 0 and word == word_of(part, 0)
  claim @is_found(result, siblings, part)
  claim never panics

  key = key_of_word(part, word)
  Siblings { first, end } = siblings

  // The keys are spread evenly, so a key says about where it belongs.
  guess = first + share_of(end - first, key)
  start = max(first, guess - window / 2)
  matches = @matches_from(start, key)
  node = start + masks.first_set_bit(matches)
  if matches != 0 and node < end and @has_tail_of(node, part, word) { return node }
  @search_from(start, siblings, part, word)
}

// A list has at most 2^48 items, so the product with a key fits in a word.
inline fn share_of(count: Size, key: u16) -> Size {
  proved require count <= Size.max_items()
  claim result < count or result == 0
  claim never panics

  Size((u64(count) * key) >> 16)
}

// Looks at every sibling that has the part's key, wherever it is.
simd fn Nodes.search_from(self, guess: Size, siblings: Siblings, part: [u8], word: u64) -> Size? {
  proved require @is_finished() and are_in_key_order(@pushed, siblings.first, siblings.end)
  proved require part.size > 0 and word == word_of(part, 0)
  proved require siblings.first <= guess and (guess < siblings.end or guess == siblings.first)
  claim @is_found(result, siblings, part)
  claim never panics

  key = key_of_word(part, word)
  Siblings { first, end } = siblings
  proof keys_lead_to_the_label(self, first, end, part)

  // Step back until no match can come before the window.
  var start = guess
  while start > first and @keys[start] >= key {
    invariant first <= start <= end

    start = max(first, start - window)
  }

  while start < end {
    invariant first <= start
      and every node in first..min(start, end) { not @is_labeled(node, part) }

    var matches = @matches_from(start, key)
    spec var from = 0
    while matches != 0 {
      invariant 0 <= from <= window
      invariant every k in 0..window {
        has_bit(matches, k) == (k >= from and @keys[start + k] == key)
      }

      invariant every node in first..min(start + from, end) { not @is_labeled(node, part) }
      decreases matches

      node = start + masks.first_set_bit(matches)
      prove every other in start + from..node { @keys[other] != key }

      if node >= end { return none }
      if @has_tail_of(node, part, word) { return node }
      matches = masks.clear_first_set_bit(matches)
      spec from = node + 1 - start
    }

    if @keys[start + window - 1] > key { break }
    start += window
  }

  none
}

inline fn Nodes.matches_from(self, start: Int, key: u16) -> u64 {
  proved require 0 <= start <= @keys.size - window
  claim every k in 0..window { has_bit(result, k) == (@keys[start + k] == key) }
  claim never panics

  keys = @keys[start..start + window]
  masks.bitmask_x64(k => keys[k] == key)
}

inline fn Nodes.has_tail_of(self, node: Size, part: [u8], word: u64) -> Bool {
  proved require @is_finished() and node < @pushed.size and @keys.get(node) == key_for(part)
  proved require part.size > 0 and word == word_of(part, 0)
  claim result == @is_labeled(node, part)
  claim never panics

  proof key_and_tail_tell_the_label(self, node, part)
  start = @tail_start(node)
  @tail_start(node + 1) - start == max(part.size - head_size, 0)
    and is_tail_at(@tails, start, part, word)
}

inline fn is_tail_at(tails: [u8], start: Int, part: [u8], word: u64) -> Bool {
  proved require 0 <= start and start + tail_size(part) + 8 <= tails.size
  proved require part.size > 0 and word == word_of(part, 0)
  claim result == has_bytes(tails, start, part, head_size, part.size)
  claim never panics

  stored = tails.load_le64(start) <<% (8 * head_size)
  proof comparing_first_words(tails, start, part)
  if (first_bytes(stored ^ word, part.size) >> (8 * head_size)) != 0 { return false }

  spec var done = 8
  for at in 8..part.size by 8 {
    invariant done == at
    invariant has_bytes(tails, start, part, head_size, done)

    next = first_bytes(tails.load_le64(start + at - head_size), part.size - at)
    proof comparing_later_words(tails, start, part, at)
    if next != word_at(part, at) { return false }
    spec done += 8
  }

  true
}

pub inline fn Nodes.marks(self, node: Size, scope: Scope) -> Marks {
  proved require @is_finished() and node < @pushed.size
  claim result == @pushed[node].marks.in_scope(scope)
  claim never panics

  marks_in(match scope {
    :all_entries => @records[node]
    :registry_only => half_byte(@registry_marks, node)
  })
}

// Whether any child's label is an `xn--` form.
pub fn Nodes.has_encoded_child(self, node: Size) -> Bool {
  proved require @is_finished() and node < @pushed.size
  claim result == @pushed[node].has_encoded_child
  claim never panics

  (@records[node] & encoded_child_flag) != 0
}

pub fn Nodes.label(self, node: Size) -> Text {
  proved require @is_finished() and node < @pushed.size

  var label = concat([[0, 0], @tails[@tail_start(node)..@tail_start(node + 1)]])
  tail_hash = key_of_word(label, label.load_le64_padded())
  label.store_le16(0, (@keys[node] -% tail_hash) *% unscramble)
  label.filter(byte => byte != 0).map(byte => unfold(byte)).into_text()
    else panic("a label is text")
}

pub fn Nodes.count(self) -> Int {
  claim if @is_finished() { result == @pushed.size }

  @records.size - 1
}

pub fn Nodes.size_in_bytes(self) -> Int {
  2 * (@keys.size + @records.size) + @registry_marks.size + 8 * @block_starts.size + @tails.size
}

// Ignores the case of ASCII letters.
pub inline fn key_of(label: [u8]) -> u16 {
  claim result == key_for(label)
  claim never panics

  key_of_word(label, first_word(label))
}

// The head goes at the top, where it only meets the low bits of `key_scramble`.
inline fn key_of_word(label: [u8], word: u64) -> u16 {
  claim if word == word_of(label, 0) { result == key_for(label) }
  claim never panics

  var rest: u64 = 0
  spec var count = 0
  for at in 8..label.size by 8 {
    invariant at == 8 * (count + 1)
    invariant 0 <= count <= max(label.size - 1, 0) / 8 and rest == hash_of_later_words(label, count)

    rest = (rest.rotate_left(32) ^ word_at(label, at)) *% key_scramble
    spec count += 1
  }

  prove count == max(label.size - 1, 0) / 8
  u16(((word.rotate_right(8 * head_size) ^ (rest >> 16)) *% key_scramble) >> 48)
}

fn push_folded(edit tails: List<u8>, tail: [u8]) {
  claim tails == old tails + folded(tail)

  for byte in tail { tails.push(byte | case_bit) }
}

fn bits_of(marks: Marks) -> u8 {
  claim result < encoded_child_flag and marks_in(result) == marks

  u8(Int(marks.is_ending) + 2 * Int(marks.has_wildcard) + 4 * Int(marks.is_exception))
}

inline fn marks_in(bits: u16) -> Marks {
  Marks { is_ending: (bits & 1) != 0, has_wildcard: (bits & 2) != 0, is_exception: (bits & 4) != 0 }
}

// `count` is how many halves there are already. The high half of a byte is filled first.
fn push_half_byte(edit bytes: List<u8>, count: Size, half: u8) {
  proved require bytes.size == (count + 1) / 2 and half < 16
  claim bytes.size == count / 2 + 1 and half_byte(bytes, count) == half
  claim every i in 0..count { half_byte(bytes, i) == half_byte(old bytes, i) }
  claim never panics

  if count % 2 == 0 {
    bytes.push(half << 4)
  } else {
    bytes[count / 2] = (bytes[count / 2] & 0xf0) | half
  }
}

inline fn half_byte(bytes: [u8], at: Size) -> u8 {
  proved require at / 2 < bytes.size

  if at % 2 == 0 { bytes[at / 2] >> 4 } else { bytes[at / 2] & 0xf }
}

fn Nodes.push_record(edit self, marks: Marks, has_encoded_child: Bool) {
  proved require @is_open()
  claim @records.size == old @records.size + 1 and (old @records).is_prefix_of(@records)
  claim has_flags(@records[@records.size - 1], marks, has_encoded_child)
  claim are_offsets(@records, @block_starts, @tail_starts)
  claim has_room(@block_starts, @records.size, @tails.size + max_label_size - head_size)
  claim never panics

  node = @records.size
  if node % nodes_per_block == 0 { @block_starts.push(@tails.size) }
  offset = @tails.size - @block_starts[node / nodes_per_block]
  flags = Int(bits_of(marks)) + encoded_child_flag * Int(has_encoded_child)
  proof packing_a_record(offset, flags, marks, has_encoded_child)
  @records.push(u16((offset << flag_bits) | flags))
}

fn Nodes.tail_start(self, node: Size) -> Int {
  proved require @is_finished() and node <= @pushed.size
  claim result == @tail_starts[node]
  claim never panics

  @block_starts[node / nodes_per_block] + (@records[node] >> flag_bits)
}
