// Finds the node of a short ending, such as `com` or `co.uk`, in one step. It may leave any ending
// out, and a query then takes the long way through the tree.

import ./words { scramble }

// A slot has the ending's word in its high six bytes, and the node in the other two.
pub const max_shortcut_size = 6
const node_bits = 16

const bucket_size = 8

// At this load, about one ending in 20 finds its bucket full.
const endings_per_bucket = 6

pub type Shortcuts { buckets: List<[u64; bucket_size]> } where buckets.size > 0

// Whether some slot leads from this word to this node.
pub spec fn Shortcuts.leads(self, word: u64, node: Int) -> Bool {
  word != 0 and any bucket in 0..@buckets.size {
    any k in 0..bucket_size {
      @buckets[bucket][k] >> node_bits == word and u16.wrap(@buckets[bucket][k]) == node
    }
  }
}

pub fn Shortcuts.new(count: Size) -> Shortcuts {
  claim every word: u64 {
    every node: Size { not result.leads(word, node) }
  }

  Shortcuts { buckets: List.filled(1 + count / endings_per_bucket, [u64(0); bucket_size]) }
}

pub fn Shortcuts.offer(edit self, word: u64, node: Size) {
  proved require word < 1 << (8 * max_shortcut_size)
  claim every from: u64 {
    every to: Size {
      if @leads(from, to) { (old self).leads(from, to) or (from == word and to == node) }
    }
  }

  if node >= 1 << node_bits { return }
  edit slots = @buckets[@bucket_of(word)]
  if slots.find(0) is some(free) { slots[free] = (word << node_bits) | u64(node) }
}

pub inline fn Shortcuts.find(self, word: u64) -> Size? {
  claim if word != 0 and result is some(node) { @leads(word, node) }
  claim never panics

  slots = @buckets[@bucket_of(word)]
  var found: u8 = 0
  for k in 0..bucket_size {
    found |= if (slots[k] >> node_bits) == word { u8(1) << k } else { 0 }
  }

  if found == 0 { none } else { u16.wrap(slots[found.trailing_zeros()]) }
}

pub fn Shortcuts.size_in_bytes(self) -> Int { 8 * bucket_size * @buckets.size }

inline fn Shortcuts.bucket_of(self, word: u64) -> Int {
  claim 0 <= result < @buckets.size

  Int((word *% scramble).mul_high(u64(@buckets.size)))
}
