// The packed tree, and the walks that cut a host by it.
//
// Hosts are seldom in the cache, and the processor only fetches the next one early if few
// instructions are waiting for this one. So the commonest answer takes the fewest, and each rarer
// case is a function of its own.

import ./filter { Filter }
import ./host as hosts
import ./label { Label, TooLong, is_same_name, needs_encoding }
import ./nodes { Nodes }
import ./rules { Marks, Walk }
import ./scan { Scan, Starts, is_same_piece, plainly_differ, scan_ordinary }
import ./shape { Shape }
import ./shortcuts { Shortcuts }
import ./words { first_bytes, first_word, word_at }

// `shape` and `nodes` are the tree. The other two only save time.
pub data Tree { shape: Shape, nodes: Nodes, filter: Filter, shortcuts: Shortcuts }

// Where a host's site and ending begin. Each is -1 if there's none, which unlike an optional lets
// the pair be returned in registers.
pub data Cuts { site: Int, ending: Int }

pub const root = 0

pub simd fn Tree.cuts(self, host: Str) -> Cuts {
  scan = scan_ordinary(host) else return @general_cuts(host)
  @scanned_cuts(host, scan)
}

pub simd fn Tree.is_same_site(self, a: Str, b: Str) -> Bool {
  if plainly_differ(a, b) { return false }

  scan = scan_ordinary(a) else return @has_same_general_site(a, b)
  other = scan_ordinary(b) else return @has_same_general_site(a, b)
  if not is_same_piece(a.bytes[scan.second..], b.bytes[other.second..]) { return false }
  not @filter.may_match(a, scan.second) or @has_same_ordinary_site(a, b, scan.starts, other.starts)
}

pub fn Tree.size_in_bytes(self) -> Int {
  @shape.size_in_bytes()
    + @nodes.size_in_bytes()
    + @filter.size_in_bytes()
    + @shortcuts.size_in_bytes()
}

simd fn Tree.has_same_ordinary_site(
  self,
  a: [u8],
  b: [u8],
  a_starts: Starts,
  b_starts: Starts,
) -> Bool {
  a_site = @ordinary_cuts(a, a_starts).site
  b_site = @ordinary_cuts(b, b_starts).site
  if a_site < 0 or b_site < 0 { return is_same_piece(a, b) }
  is_same_piece(a[a_site..], b[b_site..])
}

fn Tree.has_same_general_site(self, a: Str, b: Str) -> Bool {
  a_site = @cuts(a).site
  if a_site < 0 { return is_same_name(a, b) }
  b_site = @cuts(b).site
  b_site >= 0 and is_same_name(a[a_site..], b[b_site..])
}

inline fn Tree.scanned_cuts(self, host: [u8], scan: Scan) -> Cuts {
  if @filter.may_match(host, scan.second) { return @ordinary_cuts(host, scan.starts) }
  Cuts { site: scan.second, ending: scan.last }
}

// Begins as far down the tree as a shortcut leads.
simd fn Tree.ordinary_cuts(self, host: [u8], starts: Starts) -> Cuts {
  if host.size < 8 { return @walk_from(root, host.size, host, starts) }

  last = starts.last()
  second = starts.last_before(last)
  if @shortcuts.find(word_at(host, second)) is some(node) {
    third = starts.last_before(second)
    if third >= 0 and @filter.may_have(host, third) {
      return @walk_from(node, second, host, starts)
    }

    return Cuts { site: third, ending: second }
  }

  top = @shortcuts.find(word_at(host, last)) else return @walk_from(root, host.size, host, starts)
  @walk_from(top, last, host, starts)
}

// `first` is the root, or the node of an ending that has no wildcard and begins at `position`.
simd fn Tree.walk_from(self, first: Size, position: Int, host: [u8], starts: Starts) -> Cuts {
  var walk = Walk.new(host.size), node = first, end = host.size
  if first != root {
    (walk, end) = (walk.step(position, Marks { is_ending: true }), position - 1)
  }

  while end > 0 {
    start = starts.last_before(end)
    node = @ordinary_child(node, host, start, end) else {
      walk = walk.step(start, Marks {})
      break
    }

    walk = walk.step(start, @nodes.marks(node))
    end = start - 1
  }

  Cuts { site: starts.last_before(walk.ending), ending: walk.ending }
}

inline fn Tree.ordinary_child(self, parent: Size, host: [u8], start: Int, end: Int) -> Size? {
  if parent != root and not @filter.may_have(host, start) { return none }

  part = host[start..end]
  word = if host.size >= 8 {
    first_bytes(word_at(host, start), part.size)
  } else {
    first_word(part)
  }

  @nodes.find(@shape.children(parent), part, word)
}

// Takes any text at all.
simd fn Tree.general_cuts(self, host: Str) -> Cuts {
  if host.bytes.strip_suffix(".") is some(bare) and scan_ordinary(bare) is some(scan) {
    return @scanned_cuts(bare, scan)
  }

  name = hosts.domain_name(host) else return Cuts { site: -1, ending: -1 }
  ending = @ending_start(name)
  Cuts { site: if ending == 0 { -1 } else { hosts.part_start(name, ending - 1) }, ending }
}

inline fn Tree.ending_start(self, name: Str) -> Int {
  var walk = Walk.new(name.size), node: Size = root, end = name.size
  while end > 0 {
    start = hosts.part_start(name, end)

    // A wildcard matches a part that isn't in the tree, but nothing further left can match.
    node = @child(node, name[start..end]) else return walk.step(start, Marks {}).ending
    walk = walk.step(start, @nodes.marks(node))
    end = start - 1
  }

  walk.ending
}

inline fn Tree.child(self, parent: Size, part: Str) -> Size? {
  siblings = @shape.children(parent)
  if part.bytes.is_ascii() { return @nodes.find(siblings, part, first_word(part)) }

  // Encoding is slow, and few nodes have a child that it could match.
  if not @nodes.has_encoded_child(parent) and needs_encoding(part) { return none }

  // No entry has a part that's too long.
  spelled = Label(part) catch TooLong {} { return none }
  @nodes.find(siblings, spelled.bytes(), first_word(spelled.bytes()))
}
