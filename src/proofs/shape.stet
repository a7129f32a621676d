// Why counting 0 bits finds a node's run.

part of shape

spec fn is_one(words: [u64], at: Int) -> Bool {
  0 <= at < 64 * words.size and has_bit(words[at / 64], at % 64)
}

spec fn start_of_run(child_counts: [Size], node: Int) -> Int {
  first_child(child_counts, node) - 1 + node
}

// Whether the bits from `start` up to `end` are 1s and then one 0.
spec fn is_run(words: [u64], start: Int, end: Int) -> Bool {
  every at in start..end { is_one(words, at) == (at < end - 1) }
}

spec fn has_runs(words: [u64], child_counts: [Size], end: Int) -> Bool {
  every node in 0..end {
    is_run(words, start_of_run(child_counts, node), start_of_run(child_counts, node + 1))
  }
}

spec fn is_louds(words: [u64], child_counts: [Size]) -> Bool {
  opaque
  start_of_run(child_counts, child_counts.size) <= 64 * words.size
    and has_runs(words, child_counts, child_counts.size)
}

spec fn are_samples(samples: [Size], child_counts: [Size], end: Int) -> Bool {
  samples.size == (end + nodes_per_sample - 1) / nodes_per_sample and every i in 0..samples.size {
    samples[i] == start_of_run(child_counts, nodes_per_sample * i)
  }
}

spec fn zeros_before(words: [u64], end: Int) -> Int {
  if end <= 0 {
    0
  } else {
    zeros_before(words, end - 1) + Int(not is_one(words, end - 1))
  }
}

spec fn ones_below(word: u64, end: Int) -> Int {
  if end <= 0 { 0 } else { ones_below(word, end - 1) + Int(has_bit(word, end - 1)) }
}

// Whether `zeros` has a 1 for each 0 in a word, from some bit on.
spec fn has_zeros_from(zeros: u64, words: [u64], index: Int, from: Int) -> Bool {
  every k in 0..64 {
    has_bit(zeros, k) == (k >= from and not is_one(words, 64 * index + k))
  }
}

// Whether `rest` is the word without that many of its lowest 1s.
spec fn lacks_lowest(rest: u64, word: u64, count: Int) -> Bool {
  every k in 0..64 {
    if has_bit(rest, k) {
      has_bit(word, k) and ones_below(word, k) == ones_below(rest, k) + count
    }
  }
}

pub proof fn first_child_grows(child_counts: [Size], node: Int, later: Int) {
  require 0 <= node <= later
  claim first_child(child_counts, node) <= first_child(child_counts, later)

  if node < later { first_child_grows(child_counts, node, later - 1) }
}

proof fn first_child_is_a_sum(child_counts: [Size], node: Int) {
  require 0 <= node <= child_counts.size
  claim first_child(child_counts, node) == 1 + child_counts[..node].sum()

  if node > 0 { first_child_is_a_sum(child_counts, node - 1) }
}

proof fn one_more_run(before: [u64], words: [u64], child_counts: [Size], node: Int) {
  spec start = start_of_run(child_counts, node)
  spec end = start_of_run(child_counts, node + 1)

  require 0 <= node and before.size == words.size and end <= 64 * words.size
  require has_runs(before, child_counts, node)
  require every i in start..64 * words.size { not is_one(before, i) }
  require every i in 0..64 * words.size {
    is_one(words, i) == (is_one(before, i) or start <= i < end - 1)
  }

  claim has_runs(words, child_counts, node + 1)
}

proof fn zeros_in_a_run(words: [u64], start: Int, end: Int, at: Int) {
  require 0 <= start <= at < end and is_run(words, start, end)
  claim zeros_before(words, at) == zeros_before(words, start)

  if at > start { zeros_in_a_run(words, start, end, at - 1) }
}

proof fn zeros_before_a_run(words: [u64], child_counts: [Size], node: Int) {
  require 0 <= node <= child_counts.size and is_louds(words, child_counts)
  claim zeros_before(words, start_of_run(child_counts, node)) == node

  if node > 0 {
    zeros_before_a_run(words, child_counts, node - 1)
    end = start_of_run(child_counts, node)
    zeros_in_a_run(words, start_of_run(child_counts, node - 1), end, end - 1)
  }
}

proof fn zeros_grow(words: [u64], at: Int, later: Int) {
  require 0 <= at < later
  claim zeros_before(words, at) + Int(not is_one(words, at)) <= zeros_before(words, later)

  if at + 1 < later { zeros_grow(words, at, later - 1) }
}

// The only 0 that has as many before it as a node's number is the one that ends its run.
proof fn run_ends_at_its_zero(words: [u64], child_counts: [Size], node: Int) {
  spec start = start_of_run(child_counts, node)
  spec last = start_of_run(child_counts, node + 1) - 1

  require 0 <= node < child_counts.size and is_louds(words, child_counts)

  claim start <= last < 64 * words.size
  claim zeros_before(words, start) == node and node < zeros_before(words, 64 * words.size)
  claim every at in 0..64 * words.size {
    if not is_one(words, at) and zeros_before(words, at) == node { at == last }
  }

  zeros_before_a_run(words, child_counts, node)
  prove every at in 0..64 * words.size {
    if not is_one(words, at) and zeros_before(words, at) == node { at == last }
  } by {
    if at < last { zeros_grow(words, at, last) }
  }
}

proof fn counting_zeros(zeros: u64, words: [u64], index: Int, from: Int, end: Int) {
  require 0 <= index and 0 <= from and 0 <= end <= 64 and has_zeros_from(zeros, words, index, from)
  claim ones_below(zeros, end)
    == zeros_before(words, 64 * index + max(from, end)) - zeros_before(words, 64 * index + from)

  if end > 0 { counting_zeros(zeros, words, index, from, end - 1) }
}

proof fn counting_ones(word: u64) { claim word.count_ones() == ones_below(word, 64) }

proof fn lowest_one(word: u64) {
  spec lowest = word.trailing_zeros()

  require word != 0

  claim has_bit(word, lowest) and every k in 0..64 {
    if k < lowest { not has_bit(word, k) }
  }

  claim every k in 0..64 {
    has_bit(word & (word - 1), k) == (has_bit(word, k) and k != lowest)
  }

  claim (word & (word - 1)).count_ones() == word.count_ones() - 1
}

proof fn ones_without_the_lowest(word: u64, end: Int) {
  require word != 0 and 0 <= end <= 64
  claim ones_below(word, end)
    == ones_below(word & (word - 1), end) + Int(word.trailing_zeros() < end)
  claim if end <= word.trailing_zeros() { ones_below(word, end) == 0 }

  if end > 0 { ones_without_the_lowest(word, end - 1) }
}

proof fn clearing_the_lowest(rest: u64, word: u64, count: Int) {
  require rest != 0 and lacks_lowest(rest, word, count)
  claim has_bit(word, rest.trailing_zeros()) and ones_below(word, rest.trailing_zeros()) == count
  claim lacks_lowest(rest & (rest - 1), word, count + 1)
  claim (rest & (rest - 1)).count_ones() == rest.count_ones() - 1

  lowest_one(rest)
  ones_without_the_lowest(rest, rest.trailing_zeros())
  prove every k in 0..64 {
    if has_bit(rest & (rest - 1), k) {
      has_bit(word, k) and ones_below(word, k) == ones_below(rest & (rest - 1), k) + count + 1
    }
  } by {
    ones_without_the_lowest(rest, k)
  }
}
