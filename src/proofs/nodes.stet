// How the arrays hold what was pushed, and why a key and a tail tell a label.

part of nodes

// A word is rotated before it's mixed, which leaves its head this far up.
const head_shift = 64 - 8 * head_size

spec fn hash_of_later_words(label: [u8], count: Int) -> u64 {
  if count <= 0 { return 0 }
  (hash_of_later_words(label, count - 1).rotate_left(32) ^ word_of(label, 8 * count))
    *% key_scramble
}

spec fn mixed(word: u64, rest: u64) -> u16 {
  u16(((word.rotate_right(8 * head_size) ^ (rest >> 16)) *% key_scramble) >> 48)
}

pub spec fn key_for(label: [u8]) -> u16 {
  opaque
  mixed(word_of(label, 0), hash_of_later_words(label, max(label.size - 1, 0) / 8))
}

spec fn tail_size(label: [u8]) -> Int { max(label.size - head_size, 0) }

// Whether the tail at `start` agrees with the label's bytes from `from` up to `end`.
spec fn has_bytes(tails: [u8], start: Int, label: [u8], from: Int, end: Int) -> Bool {
  every i in 0..label.size {
    if from <= i < end { tails.get(start + i - head_size) == folded(label)[i] }
  }
}

spec fn has_flags(record: u16, marks: Marks, has_encoded_child: Bool) -> Bool {
  marks_in(record) == marks and (record & encoded_child_flag != 0) == has_encoded_child
}

spec fn are_offsets(records: [u16], block_starts: [Size], tail_starts: [Size]) -> Bool {
  block_starts.size == (records.size + nodes_per_block - 1) / nodes_per_block
    and records.size <= tail_starts.size
    and every node in 0..records.size {
      block_starts[node / nodes_per_block] + (records[node] >> flag_bits) == tail_starts[node]
    }
}

// The last block's tails are no longer than its labels allow.
spec fn has_room(block_starts: [Size], count: Int, tails_size: Int) -> Bool {
  block_starts.is_empty()
    or tails_size - block_starts[block_starts.size - 1]
      <= (max_label_size - head_size) * (count - nodes_per_block * (block_starts.size - 1))
}

spec fn Nodes.stores(self, node: Int) -> Bool {
  0 <= node < min(@pushed.size, @tail_starts.size - 1)
    and node < min(@keys.size, @records.size)
    and @keys[node] == key_for(@pushed[node].label)
    and has_flags(@records[node], @pushed[node].marks.all, @pushed[node].has_encoded_child)
    and node / 2 < @registry_marks.size
    and marks_in(half_byte(@registry_marks, node)) == @pushed[node].marks.registry
    and @tail_starts[node + 1] == @tail_starts[node] + tail_size(@pushed[node].label)
    and @tail_starts[node + 1] <= @tail_starts[@tail_starts.size - 1]
    and has_bytes(
      @tails,
      @tail_starts[node],
      @pushed[node].label,
      head_size,
      @pushed[node].label.size,
    )
}

spec fn Nodes.stores_all(self) -> Bool {
  @tail_starts.size == @pushed.size + 1
    and are_offsets(@records, @block_starts, @tail_starts)
    and every node in 0..@pushed.size { @stores(node) }
}

// More nodes may be pushed.
pub spec fn Nodes.is_open(self) -> Bool {
  opaque
  @stores_all()
    and @keys.size == @pushed.size
    and @records.size == @pushed.size
    and @registry_marks.size == (@pushed.size + 1) / 2
    and @tails.size == @tail_starts[@pushed.size]
    and has_room(@block_starts, @records.size, @tails.size)
}

// The nodes may be read.
pub spec fn Nodes.is_finished(self) -> Bool {
  opaque
  @stores_all()
    and @keys.size == @pushed.size + window
    and @records.size == @pushed.size + 1
    and @tails.size == @tail_starts[@pushed.size] + 8
}

proof fn packing_a_record(offset: Int, flags: Int, marks: Marks, has_encoded_child: Bool) {
  require 0 <= offset < 4096
  require flags == Int(bits_of(marks)) + encoded_child_flag * Int(has_encoded_child)

  spec record = (offset << flag_bits) | flags
  claim 0 <= record < 65_536
    and u16(record) >> flag_bits == offset
    and has_flags(u16(record), marks, has_encoded_child)
}

proof fn same_tails_hash_alike(a: [u8], b: [u8], count: Int) {
  require every i in head_size..max(a.size, b.size) { folded_byte(a, i) == folded_byte(b, i) }
  claim hash_of_later_words(a, count) == hash_of_later_words(b, count)

  if count > 0 { same_tails_hash_alike(a, b, count - 1) }
}

proof fn same_labels_have_one_key(a: [u8], b: [u8]) {
  require folded(a) == folded(b)
  claim key_for(a) == key_for(b)

  same_tails_hash_alike(a, b, max(a.size - 1, 0) / 8)
}

proof fn top_of_a_product(word: u64) {
  spec low = word & 0xffff_ffff_ffff
  claim u16((word *% key_scramble) >> 48)
    == u16((low *% key_scramble) >> 48) +% (u16(word >> head_shift) *% 0x9e37)

  head = Int(word >> head_shift)
  prove Int(word *% key_scramble)
    == (Int(low *% key_scramble) + head * 0x9e37 * (1 << head_shift)) % (1 << 64)
}

proof fn key_tells_the_head(a: u64, b: u64, rest: u64) {
  require every k in 2..8 { byte_of(a, k) == byte_of(b, k) }
  require mixed(a, rest) == mixed(b, rest)
  claim a == b

  x = a.rotate_right(16) ^ (rest >> 16)
  y = b.rotate_right(16) ^ (rest >> 16)
  prove x & 0xffff_ffff_ffff == y & 0xffff_ffff_ffff by bits
  top_of_a_product(x)
  top_of_a_product(y)
  prove u16(x >> head_shift) *% 0x9e37 == u16(y >> head_shift) *% 0x9e37
  prove x >> head_shift == y >> head_shift
}

proof fn same_key_and_tail(a: [u8], b: [u8]) {
  require key_for(a) == key_for(b)
  require every i in head_size..max(a.size, b.size) { folded_byte(a, i) == folded_byte(b, i) }
  require tail_size(a) == tail_size(b)
  claim folded(a) == folded(b)

  count = max(a.size - 1, 0) / 8
  prove count == max(b.size - 1, 0) / 8
  same_tails_hash_alike(a, b, count)
  key_tells_the_head(word_of(a, 0), word_of(b, 0), hash_of_later_words(a, count))
}

proof fn key_and_tail_tell_the_label(nodes: Nodes, node: Size, part: [u8]) {
  require nodes.is_finished() and node < nodes.pushed.size and nodes.keys.get(node) == key_for(part)
  claim nodes.stores(node)
  claim nodes.is_labeled(node, part)
    == (tail_size(nodes.pushed[node].label) == tail_size(part)
      and has_bytes(nodes.tails, nodes.tail_starts[node], part, head_size, part.size))

  label = nodes.pushed[node].label
  if tail_size(label) == tail_size(part)
      and has_bytes(nodes.tails, nodes.tail_starts[node], part, head_size, part.size) {
    same_key_and_tail(label, part)
  }
}

proof fn keys_lead_to_the_label(nodes: Nodes, first: Size, end: Size, part: [u8]) {
  require nodes.is_finished() and are_in_key_order(nodes.pushed, first, end)
  claim end + window <= nodes.keys.size
  claim every j in first..end {
    every i in first..j { nodes.keys[i] <= nodes.keys[j] }
  }

  claim every node in first..end {
    if nodes.is_labeled(node, part) { nodes.keys[node] == key_for(part) }
  }

  prove every node in first..end {
    if nodes.is_labeled(node, part) { nodes.keys[node] == key_for(part) }
  } by {
    same_labels_have_one_key(nodes.pushed[node].label, part)
  }
}

proof fn comparing_past_the_head(loaded: u64, word: u64, size: Size) {
  require size >= 1
  claim (first_bytes((loaded <<% 16) ^ word, size) >> 16 == 0)
    == every k in 2..8 { k >= size or byte_of(loaded, k - 2) == byte_of(word, k) } by bits
}

proof fn comparing_first_words(tails: [u8], start: Int, part: [u8]) {
  require 0 <= start
    and start + tail_size(part) + 8 <= tails.size <= Size.max_items()
    and part.size > 0
  claim (first_bytes((tails.load_le64(start) <<% 16) ^ word_of(part, 0), part.size) >> 16 == 0)
    == has_bytes(tails, start, part, head_size, 8)

  loaded_word_has_bytes(tails, start)
  comparing_past_the_head(tails.load_le64(start), word_of(part, 0), part.size)
}

proof fn comparing_later_words(tails: [u8], start: Int, part: [u8], at: Int) {
  require 0 <= start
    and start + tail_size(part) + 8 <= tails.size <= Size.max_items()
    and 8 <= at < part.size

  spec loaded = tails.load_le64(start + at - head_size)
  claim (first_bytes(loaded, part.size - at) == word_of(part, at))
    == has_bytes(tails, start, part, at, at + 8)

  loaded_word_has_bytes(tails, start + at - head_size)
  next = first_bytes(loaded, part.size - at)
  prove every i in at..min(at + 8, part.size) {
    tails.get(start + i - head_size) == byte_of(next, i - at)
      and folded(part)[i] == byte_of(word_of(part, at), i - at)
  }
}
