const unlisted = Marks {}
const ending = Marks { is_ending: true }
const wildcard = Marks { has_wildcard: true }
const exception = Marks { is_exception: true }

// Counts the parts in a host's ending. `path[i]` has the marks of its last i + 1 parts.
fn ending_parts(path: [Marks]) -> Int {
  var walk = Walk.new(0)
  for at, marks in path { walk = walk.step(at + 1, marks) }
  walk.ending
}

test ending_parts {
  [unlisted, unlisted]                     => 1
  [ending, ending, unlisted]               => 2
  [ending, unlisted, ending, unlisted]     => 3
  [unlisted, wildcard]                     => 1
  [unlisted, wildcard, unlisted, unlisted] => 3
  [wildcard, exception, unlisted]          => 1
  [wildcard, exception, ending]            => 1
  [wildcard, exception, exception]         => 2
}
