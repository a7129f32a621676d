// Finds the node of a short ending, such as `com` or `co.uk`, in one step. It may leave any ending
// out, and a query then takes the long way through the tree.

import ./words { scramble }

// A slot has the ending's word in its high six bytes, and the node in the other two.
pub const max_shortcut_size = 6
const node_bits = 16

const bucket_size = 8

// At this load, about one ending in 20 finds its bucket full.
const endings_per_bucket = 6

pub type Shortcuts { buckets: List<[u64; bucket_size]> } where buckets.size > 0

pub fn Shortcuts.new(count: Size) -> Shortcuts {
  Shortcuts { buckets: List.filled(1 + count / endings_per_bucket, [u64(0); bucket_size]) }
}

pub fn Shortcuts.offer(edit self, word: u64, node: Size) {
  if node >= 1 << node_bits { return }
  edit slots = @buckets[@bucket_of(word)]
  if slots.find(0) is some(free) { slots[free] = (word << node_bits) | u64(node) }
}

pub inline fn Shortcuts.find(self, word: u64) -> Size? {
  slots = @buckets[@bucket_of(word)]
  var found: u8 = 0
  for k in 0..bucket_size {
    found |= if (slots[k] >> node_bits) == word { u8(1) << k } else { 0 }
  }

  if found == 0 { none } else { u16.wrap(slots[found.trailing_zeros()]) }
}

pub fn Shortcuts.size_in_bytes(self) -> Int { 8 * bucket_size * @buckets.size }

inline fn Shortcuts.bucket_of(self, word: u64) -> Int {
  Int((word *% scramble).mul_high(u64(@buckets.size)))
}
