// Which match wins. This is the only module that knows what wildcards and exceptions mean.

// What the list says about one name, such as `kobe.jp`. It may say several things, or nothing.
pub data Marks {
  is_ending: Bool = false,     // It lists `kobe.jp`.
  has_wildcard: Bool = false,  // It lists `*.kobe.jp`.
  is_exception: Bool = false,  // It lists `!kobe.jp`.
}

// What's known after reading some of a name's parts, from right to left. A position stands for a
// part: a query uses the offset at which the part begins, and the builder uses its node's number.
pub type Walk {
  position: Int,
  pub readonly ending: Int,  // The position of the first part of the best ending so far.
  is_under_wildcard: Bool,
  is_under_exception: Bool,
}

// Every list has an unwritten `*`, so the last part is an ending even if nothing matches.
pub fn Walk.new(position: Int) -> Walk {
  Walk { position, ending: position, is_under_wildcard: true, is_under_exception: false }
}

// Reads the next part to the left. `marks` are those of the name that begins with that part.
pub fn Walk.step(self, position: Int, marks: Marks) -> Walk {
  is_under_exception = @is_under_exception or marks.is_exception
  ending = if marks.is_exception {
    @position
  } else if not is_under_exception and (marks.is_ending or @is_under_wildcard) {
    position
  } else {
    @ending
  }

  is_under_wildcard = marks.has_wildcard and not is_under_exception
  Walk { position, ending, is_under_wildcard, is_under_exception }
}

// Returns the marks that can change an answer, of those that the next step would read.
pub fn Walk.needed(self, marks: Marks) -> Marks {
  // An exception says that its parent is the ending, which may be so already.
  if marks.is_exception {
    return Marks { is_exception: @is_under_wildcard or @ending != @position }
  }

  if @is_under_exception { return Marks {} }
  Marks { ..marks, is_ending: marks.is_ending and not @is_under_wildcard }
}

// Counts the parts in a host's ending. `path[i]` has the marks of its last i + 1 parts. This takes
// the steps that a query takes, so that the rules can be stated about a whole host.
pub fn ending_parts(path: [Marks]) -> Int {
  // An exception beats every other match, and its own first part isn't in the ending.
  claim every i in 0..path.size {
    if path[i].is_exception and has_no_exception(path, i + 1, path.size) { result == i }
  }

  // Otherwise, the ending with the most parts wins.
  claim if path.size > 0 and has_no_exception(path, 0, path.size) {
    1 <= result <= path.size and is_match(path, result - 1)
  }

  claim if has_no_exception(path, 0, path.size) {
    every i in 0..path.size {
      if is_match(path, i) { i < result }
    }
  }

  var walk = Walk.new(0)
  for at, marks in path {
    invariant walk.is_under_exception == not has_no_exception(path, 0, at)
    invariant walk.is_under_wildcard
      == (not walk.is_under_exception and (at == 0 or path[at - 1].has_wildcard))

    walk = walk.step(at + 1, marks)
  }

  walk.ending
}

// Walks a host's path twice: with all of its marks, and with only those that the builder keeps.
pub fn dropping_keeps_the_ending(path: [Marks]) -> Bool {
  claim result

  var walk = Walk.new(0), after_dropping = Walk.new(0)
  for at, marks in path {
    // The walks differ only in that the second may have missed an exception, and everything but
    // another exception is dropped below one.
    invariant after_dropping.position == walk.position and after_dropping.ending == walk.ending
    invariant walk.is_under_exception or not after_dropping.is_under_exception
    invariant not (walk.is_under_exception and walk.is_under_wildcard)

    after_dropping = after_dropping.step(at + 1, walk.needed(marks))
    walk = walk.step(at + 1, marks)
  }

  after_dropping.ending == walk.ending
}

spec fn has_no_exception(path: [Marks], start: Int, end: Int) -> Bool {
  every i in 0..path.size {
    if start <= i < end { not path[i].is_exception }
  }
}

// Whether the last i + 1 parts match an ending, a wildcard or the unwritten `*`.
spec fn is_match(path: [Marks], i: Int) -> Bool {
  0 <= i < path.size and (i == 0 or path[i].is_ending or path[i - 1].has_wildcard)
}
