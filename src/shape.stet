// The shape of a tree, as a level-order unary degree sequence (LOUDS).
//
// Nodes are numbered level by level, from the root at 0. Each in turn writes a 1 bit for each of
// its children, and then a 0 bit. So a node's run of 1s begins after as many 0s as its number, and
// the 1s before that run count the nodes that come before its first child, apart from the root.

part proofs/shape

// Where a node's run begins is kept for one node in this many. The rest are found by counting 0s.
const nodes_per_sample = 16

// The first bit is the lowest one of the first word. Most queries only go through the top two
// levels, whose runs are the longest, so `top` keeps where each of those nodes' children begin, and
// then where the last one's end. It stops early if a number doesn't fit.
pub type Shape {
  words: List<u64>,
  samples: List<Size>,
  top: List<u32>,
  pub readonly child_counts: ProofOnly<List<Size>>,
}
  claim is_louds(@words, @child_counts)
  claim are_samples(@samples, @child_counts, @child_counts.size)
  claim every node in 0..@top.size { @top[node] == first_child(@child_counts, node) }

// The nodes from `first` up to, but not including, `end`.
pub data Siblings { first: Size, end: Size }

// In level order, a node's children come after the root and the children of every earlier node.
pub spec fn first_child(child_counts: [Size], node: Int) -> Int {
  claim result >= 1

  if node <= 0 {
    1
  } else {
    first_child(child_counts, node - 1) + (child_counts.get(node - 1) else 0)
  }
}

// Takes each node's number of children, in level order. A tree has at least its root.
pub fn Shape.new(child_counts: [Size]) -> Shape {
  require not child_counts.is_empty()
  proved require first_child(child_counts, child_counts.size) <= Size.max_items()
  claim result.child_counts == child_counts
  claim never panics

  proof first_child_is_a_sum(child_counts, child_counts.size)
  bit_count = child_counts.sum() + child_counts.size
  var words = List.filled(bit_count.ceil_div(64), u64(0)), samples = List<Size>(), at = 0
  for node, count in child_counts {
    invariant at == start_of_run(child_counts, node) and 64 * words.size >= bit_count
    invariant are_samples(samples, child_counts, node)

    // The earlier nodes' runs are written, and every later bit is still 0.
    invariant has_runs(words, child_counts, node)
    invariant every i in at..64 * words.size { not is_one(words, i) }

    proof first_child_grows(child_counts, node + 1, child_counts.size)
    if node % nodes_per_sample == 0 { samples.push(at) }
    spec before = words
    set_ones(edit words, at, at + count)
    proof one_more_run(before, words, child_counts, node)
    at += count + 1
  }

  var top: List<u32> = [1]
  for node, count in child_counts.first_items(1 + child_counts[0]) {
    invariant top.size == node + 1
    invariant every i in 0..top.size { top[i] == first_child(child_counts, i) }

    proof first_child_grows(child_counts, node + 1, child_counts.size)
    top.push(u32.of(Int(top[node]) + count) else break)
  }

  Shape { words, samples, top, child_counts: proof_only(child_counts) }
}

pub inline fn Shape.children(self, node: Size) -> Siblings {
  proved require node < @child_counts.size
  claim result.first == first_child(@child_counts, node)
  claim result.end - result.first == @child_counts[node]
  claim never panics

  if node + 1 < @top.size { return Siblings { first: @top[node], end: @top[node + 1] } }

  start = @run_start(node)
  first = start - node + 1
  proof run_ends_at_its_zero(@words, @child_counts, node)
  Siblings { first, end: first + (@nth_zero(start, 0) - start) }
}

pub fn Shape.size_in_bytes(self) -> Int { 8 * (@words.size + @samples.size) + 4 * @top.size }

inline fn set_ones(edit words: [u64], start: Size, end: Size) {
  proved require start <= end <= 64 * words.size
  claim every i in 0..64 * words.size {
    is_one(words, i) == (is_one(old words, i) or start <= i < end)
  }

  claim never panics

  for bit in start..end { words[bit / 64] |= u64(1) << (bit % 64) }
}

inline fn Shape.run_start(self, node: Size) -> Size {
  proved require node < @child_counts.size
  claim result == start_of_run(@child_counts, node)
  claim never panics

  sample = @samples[node / nodes_per_sample]
  runs_between = node % nodes_per_sample
  if runs_between == 0 { return sample }

  proof run_ends_at_its_zero(@words, @child_counts, node - runs_between)
  proof run_ends_at_its_zero(@words, @child_counts, node - 1)
  @nth_zero(sample, runs_between - 1) + 1
}

// Returns the position of the 0 bit that has n others between `start` and it.
inline fn Shape.nth_zero(self, start: Size, n: Size) -> Size {
  spec rank = zeros_before(@words, start) + n
  proved require start < 64 * @words.size and rank < zeros_before(@words, 64 * @words.size)
  claim result < 64 * @words.size
    and not is_one(@words, result)
    and zeros_before(@words, result) == rank
  claim never panics

  var index = start / 64, left = n
  var zeros = ~@words[index] & (u64.max_value() <<% (start % 64))
  spec var from = start % 64
  while zeros.count_ones() <= left {
    invariant 0 <= index < @words.size and 0 <= from < 64 and 0 <= left <= n

    // `zeros` has this word's 0s that aren't counted yet, and `left` more are to be passed.
    invariant has_zeros_from(zeros, @words, index, from)
    invariant zeros_before(@words, 64 * index + from) + left == zeros_before(@words, start) + n
    decreases @words.size - index

    proof counting_zeros(zeros, @words, index, from, 64)
    proof counting_ones(zeros)
    left -= zeros.count_ones()
    index += 1
    zeros = ~@words[index]
    spec from = 0
  }

  bit = nth_one(zeros, left)
  proof counting_zeros(zeros, @words, index, from, bit)
  index * 64 + bit
}

// Returns the position of the 1 bit that has n others below it.
inline fn nth_one(word: u64, n: Size) -> Size {
  proved require n < word.count_ones()
  claim has_bit(word, result) and ones_below(word, result) == n
  claim never panics

  var rest = word
  for cleared in 0..n {
    invariant rest.count_ones() == word.count_ones() - cleared
    invariant lacks_lowest(rest, word, cleared)  // Each pass clears the lowest 1.

    proof clearing_the_lowest(rest, word, cleared)
    rest &= rest - 1
  }

  proof clearing_the_lowest(rest, word, n)
  rest.trailing_zeros()
}
