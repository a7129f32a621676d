// The shape of a tree, as a level-order unary degree sequence (LOUDS).
//
// Nodes are numbered level by level, from the root at 0. Each in turn writes a 1 bit for each of
// its children, and then a 0 bit. So a node's run of 1s begins after as many 0s as its number, and
// the 1s before that run count the nodes that come before its first child, apart from the root.

// Where a node's run begins is kept for one node in this many. The rest are found by counting 0s.
const nodes_per_sample = 16

// The first bit is the lowest one of the first word. Most queries only go through the top two
// levels, whose runs are the longest, so `top` keeps where each of those nodes' children begin, and
// then where the last one's end.
pub type Shape { words: List<u64>, samples: List<Size>, top: List<Size> }

// The nodes from `first` up to, but not including, `end`.
pub data Siblings { first: Size, end: Size }

// Takes each node's number of children, in level order. A tree has at least its root.
pub fn Shape.new(child_counts: [Size]) -> Shape {
  require not child_counts.is_empty()

  bit_count = child_counts.sum() + child_counts.size
  var words = List.filled(bit_count.ceil_div(64), u64(0)), samples = List<Size>(), at = 0
  for node, count in child_counts {
    if node % nodes_per_sample == 0 { samples.push(at) }
    for bit in at..at + count { words[bit / 64] |= u64(1) << (bit % 64) }
    at += count + 1
  }

  var top: List<Size> = [1]
  for count in child_counts.first_items(1 + child_counts[0]) { top.push(top[top.size - 1] + count) }
  Shape { words, samples, top }
}

pub inline fn Shape.children(self, node: Size) -> Siblings {
  if node + 1 < @top.size { return Siblings { first: @top[node], end: @top[node + 1] } }

  start = @run_start(node)
  first = start - node + 1
  Siblings { first, end: first + (@nth_zero(start, 0) - start) }
}

pub fn Shape.size_in_bytes(self) -> Int { 8 * (@words.size + @samples.size + @top.size) }

inline fn Shape.run_start(self, node: Size) -> Size {
  sample = @samples[node / nodes_per_sample]
  runs_between = node % nodes_per_sample
  if runs_between == 0 { sample } else { @nth_zero(sample, runs_between - 1) + 1 }
}

// Returns the position of the 0 bit that has n others between `start` and it.
inline fn Shape.nth_zero(self, start: Size, n: Size) -> Size {
  var index = start / 64, left = n
  var zeros = ~@words[index] & (u64.max_value() <<% (start % 64))
  while zeros.count_ones() <= left {
    left -= zeros.count_ones()
    index += 1
    zeros = ~@words[index]
  }

  index * 64 + nth_one(zeros, left)
}

// Returns the position of the 1 bit that has n others below it.
inline fn nth_one(word: u64, n: Size) -> Size {
  var rest = word
  for _ in 0..n { rest &= rest - 1 }
  rest.trailing_zeros()
}
