// The packed tree, and the walks that cut a host by it.
//
// Hosts are seldom in the cache, and the processor only fetches the next one early if few
// instructions are waiting for this one. So the commonest answer takes the fewest, and each rarer
// case is a function of its own.
//
// A host is ordinary if it's a domain name in ASCII of two or more parts and under 64 bytes, as
// `scan_ordinary` says exactly. Each way below goes on to the next only if it can't settle the
// host.
//
//   An ordinary host, with or without a final dot     Any other text
//   `ordinary_cuts` asks the filter.                  `general_cuts` checks that it's a name.
//   `ordinary_cuts_by_search` tries a shortcut.       `ascii_cuts_by_filter` asks the filter.
//   `ordinary_walk` goes down the tree.               `general_walk` goes down the tree.
//
// Each step down ends in `child_with_label`. Where the filter can help, a step begins with
// `child_in_ascii_host`. Otherwise it begins with `child_in_any_host`, which can spell Unicode.

part listing, proofs/origins, proofs/sites, proofs/walks

import ./entry { Listed, Section }
import ./filter { Filter, min_sketched_size, sketch_for }
import ./host as hosts
import ./label {
  Label, TooLong, ascii_is_spelled_by_folding, is_encoded, is_same_name, max_label_size,
  needs_encoding, part_spelling, spelling, spelling_a_part, spelling_in_unicode,
}
import ./names {
  first_part_size, folded, has_allowed_bytes, has_no_empty_part, has_part_at, is_ascii,
  is_domain_name, is_nearest_start, is_part, is_start, joined, parent_of, without_final_dot,
}
import ./nodes { Node, Nodes, are_in_key_order }
import ./rules {
  BothMarks, Marks, Origin, Scope, Walk, ending_of, has_matching_entry, has_no_short_exception,
  in_scope, is_covered, is_plain_ending, is_wild, kept_marks, leads_to_a_mark, origin_of,
}
import ./scan { Scan, Starts, differ_near_the_end, is_same_piece, plainly_differ, scan_ordinary }
import ./shape { Shape, first_child }
import ./shortcuts { Shortcuts, max_shortcut_size }
import ./words { first_bytes, first_word, same_bytes, word_at, word_of }

// `shape` and `nodes` are the tree, and the next two only save time. For the proofs, `list` has
// every entry that it was built from, dropped or not, and `names` has each node's whole name.
pub type Tree {
  shape: Shape,
  nodes: Nodes,
  filter: Filter,
  shortcuts: Shortcuts,
  pub readonly list: ProofOnly<List<Listed>>,
  names: ProofOnly<List<List<u8>>>,
}
  claim has_no_short_exception(@list)
  claim @nodes.is_finished() and is_tree_of(@list, @names, @nodes.pushed, @shape.child_counts)
  claim misses_no_name(@filter, @list)
  claim lead_to_plain_endings(@shortcuts, @list, @names)

// Where a host's site and ending begin. Each is -1 if there's none, which unlike an optional lets
// the record be returned in registers. Of a host that has a site, `is_wildcard_name` says whether
// it's a wildcard's own name that no exception matches, as `sch.uk` is for `*.sch.uk`. Of any
// other, it means nothing.
pub data Cuts { site: Int, ending: Int, is_wildcard_name: Bool }

// A wildcard's own name has a node in the tree. A host is only settled without a walk if it has no
// node or no site, so one that has a site is never such a name.
inline fn Cuts.without_a_walk(site: Int, ending: Int) -> Cuts {
  Cuts { site, ending, is_wildcard_name: false }
}

inline fn Cuts.after_a_walk(site: Int, walk: Walk) -> Cuts {
  Cuts { site, ending: walk.ending, is_wildcard_name: walk.is_at_wildcard }
}

pub const root = 0

// Whether the ending that the list gives a domain name begins at this offset.
pub spec fn is_ending_start(list: [Listed], name: [u8], at: Int) -> Bool {
  is_start(name, at) and at < name.size and spelling(name[at..]) == ending_of(list, spelling(name))
}

// The site is the ending and one more part.
pub spec fn Cuts.are_right(self, list: [Listed], name: [u8]) -> Bool {
  is_ending_start(list, name, @ending)
    and if @ending == 0 { @site == -1 } else { is_nearest_start(name, @site, @ending - 1) }
    and (@ending == 0 or @is_wildcard_name == is_wild(list, spelling(name)))
}

pub spec fn Cuts.are_right_for_host(self, list: [Listed], host: [u8]) -> Bool {
  name = without_final_dot(host)
  if is_domain_name(name) { @are_right(list, name) } else { @site == -1 and @ending == -1 }
}

pub spec fn Tree.listed(self, scope: Scope) -> [Listed] { in_scope(@list, scope) }

pub fn Tree.new(
  take shape: Shape,
  take nodes: Nodes,
  take filter: Filter,
  take shortcuts: Shortcuts,
  list: ProofOnly<List<Listed>>,
  names: ProofOnly<List<List<u8>>>,
) -> Tree {
  proved require has_no_short_exception(list)
  proved require nodes.is_finished() and is_tree_of(list, names, nodes.pushed, shape.child_counts)
  proved require misses_no_name(filter, list) and lead_to_plain_endings(shortcuts, list, names)
  claim result.list == list

  Tree { shape, nodes, filter, shortcuts, list, names }
}

pub simd fn Tree.cuts(self, scope: Scope, host: Str) -> Cuts {
  claim result.are_right_for_host(@listed(scope), host)
  claim never panics

  scan = scan_ordinary(host) else return @general_cuts(scope, host)
  @ordinary_cuts(scope, host, scan)
}

pub simd fn Tree.is_same_site(self, scope: Scope, a: Str, b: Str) -> Bool {
  claim result == @has_same_general_site(scope, a, b)
  claim never panics

  if plainly_differ(a, b) {
    proof plainly_different_sites(@listed(scope), a, @cuts(scope, a), b, @cuts(scope, b))
    return false
  }

  scan = scan_ordinary(a) else return @has_same_general_site(scope, a, b)
  other = scan_ordinary(b) else return @has_same_general_site(scope, a, b)
  proof comparing_scans(self, scope, a, scan, @cuts(scope, a), b, other, @cuts(scope, b))
  if not is_same_piece(a.bytes[scan.second..], b.bytes[other.second..]) { return false }
  not @filter.may_match(a, scan.second)
    or @has_same_ordinary_site(scope, a, b, scan.starts, other.starts)
}

pub fn Tree.origin(self, scope: Scope, host: Str) -> Origin? {
  spec bare = without_final_dot(host)
  claim (result is not none) == is_domain_name(bare)
  claim if result is some(origin) { origin == origin_of(@listed(scope), spelling(bare)) }
  claim never panics

  ending = @cuts(scope, host).ending
  if ending < 0 { return none }

  name = host.strip_suffix(".") else host
  if not @has_matching_entry(scope, name) { return :unlisted }
  if scope is :registry_only { return :registry }
  if not @has_matching_entry(:registry_only, name) { return :private }

  registry_ending = @cuts(:registry_only, host).ending
  proof spellings_tell_starts_apart(name, ending, registry_ending)
  if registry_ending == ending { :registry } else { :private }
}

pub fn Tree.size_in_bytes(self) -> Int {
  @shape.size_in_bytes()
    + @nodes.size_in_bytes()
    + @filter.size_in_bytes()
    + @shortcuts.size_in_bytes()
}

simd fn Tree.has_same_ordinary_site(
  self,
  scope: Scope,
  a: Str,
  b: Str,
  a_starts: Starts,
  b_starts: Starts,
) -> Bool {
  proved require is_ordinary(a, a_starts) and is_domain_name(a)
  proved require is_ordinary(b, b_starts) and is_domain_name(b)
  claim result == have_one_site(a, @cuts(scope, a).site, b, @cuts(scope, b).site)
  claim never panics

  a_cuts = @ordinary_cuts_by_search(scope, a, a_starts)
  b_cuts = @ordinary_cuts_by_search(scope, b, b_starts)
  proof {
    case_moves_no_cut(@listed(scope), a, a_cuts, a, @cuts(scope, a))
    case_moves_no_cut(@listed(scope), b, b_cuts, b, @cuts(scope, b))
    comparing_folded_sites(@listed(scope), a, a_cuts, b, b_cuts)
  }

  if a_cuts.site < 0 or b_cuts.site < 0 { return is_same_piece(a, b) }
  is_same_piece(a.bytes[a_cuts.site..], b.bytes[b_cuts.site..])
}

fn Tree.has_same_general_site(self, scope: Scope, a: Str, b: Str) -> Bool {
  claim if is_ascii(a) and is_ascii(b) {
    result == have_one_site(a, @cuts(scope, a).site, b, @cuts(scope, b).site)
  }

  claim never panics

  a_site = @cuts(scope, a).site
  if a_site < 0 { return is_same_name(a, b) }
  b_site = @cuts(scope, b).site
  b_site >= 0 and is_same_name(a[a_site..], b[b_site..])
}

inline fn Tree.ordinary_cuts(self, scope: Scope, host: [u8], scan: Scan) -> Cuts {
  proved require scan.is_of(host)
  claim result.are_right(@listed(scope), host)
  claim never panics

  if @filter.may_match(host, scan.second) {
    return @ordinary_cuts_by_search(scope, host, scan.starts)
  }

  proof the_filter_settles_it(self, scope, host, scan.second, scan.last)
  Cuts.without_a_walk(scan.second, scan.last)
}

// Begins as far down the tree as a shortcut leads.
simd fn Tree.ordinary_cuts_by_search(self, scope: Scope, host: [u8], starts: Starts) -> Cuts {
  proved require is_ordinary(host, starts)
  claim result.are_right(@listed(scope), host)
  claim never panics

  if host.size < 8 { return @ordinary_walk(scope, root, host.size, host, starts) }

  last = starts.last()
  proof the_part_before(host, starts, last)
  second = starts.last_before(last)
  if @shortcut(scope, host, second) is some(node) {
    third = starts.last_before(second)
    if third >= 0 and @filter.may_have(host, third) {
      return @ordinary_walk(scope, node, second, host, starts)
    }

    proof a_shortcut_settles_it(self, scope, host, third, second)
    return Cuts.without_a_walk(third, second)
  }

  top = @shortcut(scope, host, last)
    else return @ordinary_walk(scope, root, host.size, host, starts)
  @ordinary_walk(scope, top, last, host, starts)
}

inline fn Tree.shortcut(self, scope: Scope, host: [u8], start: Int) -> Size? {
  proved require is_name(host)
    and is_ascii(host)
    and is_start(host, start)
    and start < host.size
    and host.size >= 8
  claim if result is some(node) { @is_plain_node_for(scope, node, host, start) }
  claim never panics

  node = try @shortcuts.find(word_at(host, start))
  proof taking_a_shortcut(self, scope, host, start, node)

  // It may lead to a private ending.
  if scope is :registry_only and @nodes.marks(node, scope) != @nodes.marks(node, :all_entries) {
    return none
  }

  node
}

// `first` is the root, or the node of an ending that has no wildcard and begins at `position`.
simd fn Tree.ordinary_walk(
  self,
  scope: Scope,
  first: Size,
  position: Int,
  host: [u8],
  starts: Starts,
) -> Cuts {
  proved require is_ordinary(host, starts)
  proved require first == root or @is_plain_node_for(scope, first, host, position)
  claim result.are_right(@listed(scope), host)
  claim never panics

  var walk = Walk.new(host.size), node = first, end = host.size
  if first != root {
    (walk, end) = (walk.step(position, Marks { is_ending: true }), position - 1)
  }

  while end > 0 {
    invariant @has_walked(scope, walk, host, node, end)
    decreases end

    start = starts.last_before(end)
    proof the_part_ending_at(host, starts, end)
    proof stepping(self, scope, walk, host, node, start, end)
    node = @child_in_ascii_host(node, host, start, end) else {
      walk = walk.step(start, Marks {})
      break
    }

    walk = walk.step(start, @nodes.marks(node, scope))
    end = start - 1
  }

  proof the_part_before(host, starts, walk.ending)
  Cuts.after_a_walk(starts.last_before(walk.ending), walk)
}

inline fn Tree.child_in_ascii_host(self, parent: Size, host: [u8], start: Int, end: Int) -> Size? {
  proved require is_name(host) and is_ascii(host) and has_part_at(host, start, end)
  proved require @names.get(parent) == spelling(host[min(end + 1, host.size)..])
  proved require parent == root or (end < host.size and start <= host.size - min_sketched_size)
  claim @is_result_for(result, spelling(host[start..]))
  claim never panics

  if parent != root and not @filter.may_have(host, start) {
    proof the_filter_rules_it_out(self, host, start, end)
    return none
  }

  part = host[start..end]
  word = if host.size >= 8 {
    first_bytes(word_at(host, start), part.size)
  } else {
    first_word(part)
  }

  proof cutting_a_word(host, start, end)
  @child_with_label(parent, part, word)
}

// Takes any text at all. One that's ordinary but for a final dot goes the ordinary way.
simd fn Tree.general_cuts(self, scope: Scope, host: Str) -> Cuts {
  claim result.are_right_for_host(@listed(scope), host)
  claim never panics

  if host.bytes.strip_suffix(".") is some(bare) and scan_ordinary(bare) is some(scan) {
    return @ordinary_cuts(scope, bare, scan)
  }

  name = hosts.domain_name(host) else return Cuts.without_a_walk(-1, -1)

  // The filter only knows names as they're spelled in ASCII.
  can_filter = name.bytes.is_ascii()
  if can_filter and @ascii_cuts_by_filter(scope, name) is some(cuts) { return cuts }

  walk = @general_walk(scope, name, can_filter)
  site = if walk.ending == 0 { -1 } else { hosts.part_start(name, walk.ending - 1) }
  Cuts.after_a_walk(site, walk)
}

inline fn Tree.ascii_cuts_by_filter(self, scope: Scope, name: [u8]) -> Cuts? {
  proved require is_name(name) and is_ascii(name)
  claim if result is some(cuts) { cuts.are_right(@listed(scope), name) }
  claim never panics

  last = hosts.part_start(name, name.size)
  if last == 0 { return Cuts.without_a_walk(-1, 0) }

  second = hosts.part_start(name, last - 1)
  if second > name.size - min_sketched_size or @filter.may_match(name, second) { return none }
  proof the_filter_settles_it(self, scope, name, second, last)
  Cuts.without_a_walk(second, last)
}

// `can_filter` says that the name is ASCII. Even then, its last three bytes are too few to filter.
inline fn Tree.general_walk(self, scope: Scope, name: Str, can_filter: Bool) -> Walk {
  proved require is_name(name) and (is_ascii(name) or not can_filter)
  claim has_finished(@listed(scope), result, name)
  claim never panics

  var walk = Walk.new(name.size), node: Size = root, end = name.size
  while end > 0 {
    invariant @has_walked(scope, walk, name, node, end)
    decreases end

    start = hosts.part_start(name, end)
    proof stepping(self, scope, walk, name, node, start, end)

    found = if can_filter and start <= name.size - min_sketched_size {
      @child_in_ascii_host(node, name, start, end)
    } else {
      @child_in_any_host(node, name[start..end])
    }

    // A wildcard matches a part that isn't in the tree, but nothing further left can match.
    node = found else return walk.step(start, Marks {})
    walk = walk.step(start, @nodes.marks(node, scope))
    end = start - 1
  }

  walk
}

// Stops at the first entry that matches, which is usually the last part's own.
simd fn Tree.has_matching_entry(self, scope: Scope, name: Str) -> Bool {
  proved require is_name(name)
  claim result == has_matching_entry(@listed(scope), spelling(name))
  claim never panics

  var node: Size = root, end = name.size
  spec var at = name.size
  while end > 0 {
    // No entry above this node matches.
    invariant @has_reached(scope, name, node, at, end)
    decreases end

    start = hosts.part_start(name, end)
    proof looking_for_a_match(self, scope, name, node, at, start, end)
    if @nodes.marks(node, scope).match_longer_names() { return true }
    node = @child_in_any_host(node, name[start..end]) else return false
    end = start - 1
    spec at = start
  }

  proof a_node_says_what_matches(self, scope, node)
  @nodes.marks(node, scope).match_the_name()
}

inline fn Tree.child_in_any_host(self, parent: Size, part: Str) -> Size? {
  proved require parent < @names.size and is_part(part_spelling(part))
  claim @is_result_for(result, joined(part_spelling(part), @names[parent]))
  claim never panics

  if part.bytes.is_ascii() { return @child_with_label(parent, part, first_word(part)) }

  // Encoding is slow, and few nodes have a child that it could match.
  proof spelling_in_unicode(part)
  proof ruling_out_a_part(self, parent, part_spelling(part))
  if not @nodes.has_encoded_child(parent) and needs_encoding(part) { return none }

  // No entry has a part that's too long.
  spelled = Label(part) catch TooLong {} { return none }
  @child_with_label(parent, spelled.bytes(), first_word(spelled.bytes()))
}

// `part` is spelled as labels are, apart from its case.
inline fn Tree.child_with_label(self, parent: Size, part: [u8], word: u64) -> Size? {
  proved require parent < @names.size and part.size > 0 and word == word_of(part, 0)
  claim if is_part(folded(part)) {
    @is_result_for(result, joined(folded(part), @names[parent]))
  } else {
    result is none
  }

  claim never panics

  proof children_are_in_order(self, parent)
  found = @nodes.find(@shape.children(parent), part, word)
  proof searching_the_children(self, parent, part, found)
  found
}
