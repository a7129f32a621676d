// What the builder promises of a tree, and why each way through it then finds the right ending.

part of tree

pub spec fn is_tree_of(list: [Listed], names: [[u8]], nodes: [Node], child_counts: [Size]) -> Bool {
  names.size > 0
    and names[root].is_empty()
    and nodes.size == names.size
    and child_counts.size == names.size
    and first_child(child_counts, names.size) == names.size
    and names.size <= Size.max_items()
    and every node in 0..names.size { is_node_of(list, names, nodes, child_counts, node) }
}

// A node has the marks that were kept for its name, and a child for each part that leads to more.
pub spec fn is_node_of(
  list: [Listed],
  names: [[u8]],
  nodes: [Node],
  child_counts: [Size],
  node: Int,
) -> Bool {
  opaque

  require 0 <= node < names.size and nodes.size == names.size

  first = first_child(child_counts, node)
  end = first_child(child_counts, node + 1)
  nodes[node].marks == kept_marks(list, names[node])
    and node < first
    and are_in_key_order(nodes, first, end)
    and (every child in first..end { is_child(names, nodes, node, child) })
    and every part: List<u8> {
      if is_part(part) and leads_to_a_mark(list, joined(part, names[node])) {
        any child in first..end { folded(nodes[child].label) == part }
      }
    }
}

pub spec fn is_child(names: [[u8]], nodes: [Node], parent: Int, child: Int) -> Bool {
  require 0 <= parent < names.size and 0 <= child < names.size and nodes.size == names.size

  part = folded(nodes[child].label)
  is_part(part)
    and part.size <= max_label_size
    and names[child] == joined(part, names[parent])
    and (nodes[parent].has_encoded_child or not is_encoded(part))
}

pub spec fn lets_through(filter: Filter, list: [Listed], name: [u8]) -> Bool {
  if parent_of(name).is_empty() {
    name.is_empty() or filter.passes_all_under(name) or not kept_marks(list, name).all.has_wildcard
  } else {
    filter.passes(sketch_for(name)) or name.size < min_sketched_size
  }
}

pub spec fn misses_no_name(filter: Filter, list: [Listed]) -> Bool {
  opaque
  every name: List<u8> {
    if leads_to_a_mark(list, name) { lets_through(filter, list, name) }
  }
}

pub spec fn is_shortcut_to(list: [Listed], word: u64, name: [u8]) -> Bool {
  marks = kept_marks(list, name)
  0 < name.size <= max_shortcut_size
    and folded(name) == name
    and word == word_of(name, 0)
    and is_plain_ending(list, name)
    and (marks.registry != marks.all or is_plain_ending(in_scope(list, :registry_only), name))
}

pub spec fn lead_to_plain_endings(shortcuts: Shortcuts, list: [Listed], names: [[u8]]) -> Bool {
  opaque
  every word: u64 {
    every node: Size {
      if shortcuts.leads(word, node) {
        node < names.size and is_shortcut_to(list, word, names[node])
      }
    }
  }
}

// A list in a proof can be of any size, so wherever one is passed to code, a spec has to say that
// it has no more items than code's lists can.
spec fn is_name(host: [u8]) -> Bool {
  has_no_empty_part(host) and has_allowed_bytes(host) and host.size <= Size.max_items()
}

// It has two or more parts, and any two or more of its last ones have a sketch.
spec fn is_ordinary(host: [u8], starts: Starts) -> Bool {
  is_name(host)
    and is_ascii(host)
    and host.size < 64
    and starts.are_of(host)
    and not is_nearest_start(host, 0, host.size)
    and host.size >= min_sketched_size
    and not (host[host.size - 2] == '.' and host[host.size - 4] == '.')
}

spec fn Tree.is_node_for(self, node: Int, name: [u8]) -> Bool {
  root < node < min(@names.size, @nodes.pushed.size)
    and @names[node] == name
    and @nodes.pushed[node].marks == kept_marks(@list, name)
}

spec fn Tree.is_result_for(self, found: Size?, name: [u8]) -> Bool {
  if found is some(node) { @is_node_for(node, name) } else { not leads_to_a_mark(@list, name) }
}

spec fn Tree.is_plain_node_for(self, scope: Scope, node: Int, host: [u8], start: Int) -> Bool {
  is_start(host, start)
    and start < host.size
    and root < node < @names.size
    and @names[node] == spelling(host[start..])
    and is_plain_ending(@listed(scope), @names[node])
}

// The walk has reached `node`, and the next part ends at `end`.
spec fn Tree.has_walked(self, scope: Scope, walk: Walk, host: [u8], node: Int, end: Int) -> Bool {
  is_right_so_far(@listed(scope), walk, host)
    and walk.is_guarded(@list, scope, spelling(host[walk.position..]))
    and 0 <= node < @names.size
    and @names[node] == spelling(host[walk.position..])
    and (node == root) == (walk.position == host.size)
    and end == walk.position - Int(node != root)
    and (end > 0 or has_finished(@listed(scope), walk, host))
}

// The walk says of the whole host all that its cuts need.
spec fn has_finished(list: [Listed], walk: Walk, host: [u8]) -> Bool {
  is_ending_start(list, host, walk.ending) and walk.is_at_wildcard == is_wild(list, spelling(host))
}

spec fn is_right_so_far(list: [Listed], walk: Walk, host: [u8]) -> Bool {
  opaque

  claim if result { walk.position == host.size or is_start(host, walk.position) }

  (walk.position == host.size or is_start(host, walk.position))
    and (walk.ending == host.size or is_start(host, walk.ending))
    and walk.position <= walk.ending
    and walk.has_read(list, spelling(host[walk.position..]))
    and spelling(host[walk.ending..]) == ending_of(list, spelling(host[walk.position..]))
}

proof fn scanned_is_ordinary(host: [u8], scan: Scan) {
  require scan.is_of(host)
  claim is_ordinary(host, scan.starts)
}

proof fn the_part_ending_at(host: [u8], starts: Starts, end: Int) {
  require is_ordinary(host, starts)
    and 0 < end <= host.size
    and (end == host.size or host[end] == '.')

  spec start = starts.last_before(end)
  claim has_part_at(host, start, end)
    and (end == host.size or start <= host.size - min_sketched_size)

  prove has_bit(starts.bits, 0) and not has_bit(starts.bits, end)
}

proof fn the_part_before(host: [u8], starts: Starts, start: Int) {
  require is_ordinary(host, starts) and is_start(host, start)

  spec before = starts.last_before(start)
  claim if start == 0 {
    before == -1
  } else {
    has_part_at(host, before, start - 1) and before <= host.size - min_sketched_size
  }

  prove has_bit(starts.bits, 0)
}

proof fn the_parent_comes_next(host: [u8], start: Int, end: Int) {
  require is_name(host) and has_part_at(host, start, end)
  claim start < end and not spelling(host[start..]).is_empty()
  claim parent_of(spelling(host[start..])) == spelling(host[min(end + 1, host.size)..])

  spelling_a_part(host, start, end)
}

proof fn nothing_matches_further_left(
  list: [Listed],
  scope: Scope,
  host: [u8],
  from: Int,
  start: Int,
) {
  require is_name(host) and is_start(host, from) and is_start(host, start) and from <= start
  require not leads_to_a_mark(list, spelling(host[start..]))
  decreases start - from
  claim not leads_to_a_mark(list, spelling(host[from..]))
  claim ending_of(in_scope(list, scope), spelling(host[from..]))
    == ending_of(in_scope(list, scope), spelling(host[start..]))

  if from < start {
    end = from + first_part_size(host[from..])
    the_parent_comes_next(host, from, end)
    nothing_matches_further_left(list, scope, host, end + 1, start)
    rules.nothing_changes_past_a_dead_end(list, scope, spelling(host[from..]))
  }
}

proof fn one_step_is_right(
  whole: [Listed],
  scope: Scope,
  walk: Walk,
  host: [u8],
  start: Int,
  end: Int,
) {
  spec list = in_scope(whole, scope)

  require is_name(host) and has_no_short_exception(whole) and is_right_so_far(list, walk, host)
  require has_part_at(host, start, end) and walk.position == min(end + 1, host.size)
  require walk.is_guarded(whole, scope, spelling(host[walk.position..]))

  spec name = spelling(host[start..])
  spec next = walk.step(start, kept_marks(whole, name).in_scope(scope))
  claim is_right_so_far(list, next, host) and next.is_guarded(whole, scope, name)
  claim if start == 0 or not leads_to_a_mark(whole, name) { has_finished(list, next, host) }

  the_parent_comes_next(host, start, end)

  // This is where dropping is shown to change nothing.
  rules.querys_step(whole, scope, name, walk, start)
  rules.every_name_has_an_ending(list, name)
  if not leads_to_a_mark(whole, name) {
    nothing_matches_further_left(whole, scope, host, 0, start)
    rules.a_dead_end_is_not_wild(whole, scope, spelling(host))
  }
}

proof fn stepping(
  tree: Tree,
  scope: Scope,
  walk: Walk,
  host: [u8],
  node: Size,
  start: Int,
  end: Int,
) {
  require is_name(host)
    and tree.has_walked(scope, walk, host, node, end)
    and is_nearest_start(host, start, end)

  spec name = spelling(host[start..])
  claim has_part_at(host, start, end) and start < end and is_part(part_spelling(host[start..end]))
  claim name == joined(part_spelling(host[start..end]), tree.names[node])
  claim every child in 0..tree.names.size {
    if tree.is_node_for(child, name) {
      tree.has_walked(
        scope,
        walk.step(start, kept_marks(tree.list, name).in_scope(scope)),
        host,
        child,
        start - 1,
      )
    }
  }

  claim leads_to_a_mark(tree.list, name)
    or has_finished(tree.listed(scope), walk.step(start, Marks {}), host)

  one_step_is_right(tree.list, scope, walk, host, start, end)
  if not leads_to_a_mark(tree.list, name) { rules.a_dead_end_has_no_marks(tree.list, name) }
}

proof fn children_come_later(tree: Tree, parent: Size) {
  require parent < tree.nodes.count()
  claim parent < first_child(tree.shape.child_counts, parent)
}

proof fn children_are_in_order(tree: Tree, parent: Size) {
  require parent < tree.names.size
  claim are_in_key_order(
    tree.nodes.pushed,
    first_child(tree.shape.child_counts, parent),
    first_child(tree.shape.child_counts, parent + 1),
  )

  prove is_node_of(tree.list, tree.names, tree.nodes.pushed, tree.shape.child_counts, parent)
}

proof fn searching_the_children(tree: Tree, parent: Size, part: [u8], found: Size?) {
  require parent < tree.names.size and part.size <= Size.max_items()
  require tree.nodes.is_found(found, tree.shape.children(parent), part)
  claim if is_part(folded(part)) {
    tree.is_result_for(found, joined(folded(part), tree.names[parent]))
  } else {
    found is none
  }

  prove is_node_of(tree.list, tree.names, tree.nodes.pushed, tree.shape.child_counts, parent)
}

proof fn ruling_out_a_part(tree: Tree, parent: Size, part: [u8]) {
  require parent < tree.names.size and is_part(part) and part.size <= max_label_size + 1
  claim if leads_to_a_mark(tree.list, joined(part, tree.names[parent])) {
    part.size <= max_label_size
      and (tree.nodes.pushed[parent].has_encoded_child or not is_encoded(part))
  }
}

proof fn cutting_a_word(host: [u8], start: Int, end: Int) {
  require 0 <= start < end <= host.size <= Size.max_items()
  claim first_bytes(word_of(host, start), end - start) == word_of(host[start..end], 0)

  same_bytes(first_bytes(word_of(host, start), end - start), word_of(host[start..end], 0))
}

proof fn the_filter_rules_it_out(tree: Tree, host: [u8], start: Int, end: Int) {
  require is_name(host) and is_ascii(host) and has_part_at(host, start, end) and end < host.size
  require start <= host.size - min_sketched_size
    and not tree.filter.passes(sketch_for(folded(host)[start..]))
  claim not leads_to_a_mark(tree.list, spelling(host[start..]))

  ascii_is_spelled_by_folding(host, start)
}

proof fn a_shortcut_settles_it(tree: Tree, scope: Scope, host: [u8], site: Int, ending: Int) {
  require is_name(host) and is_ascii(host) and is_start(host, ending)
  require is_plain_ending(tree.listed(scope), spelling(host[ending..]))
  require ending == 0
    or (has_part_at(host, site, ending - 1)
      and site <= host.size - min_sketched_size
      and not tree.filter.passes(sketch_for(folded(host)[site..])))
  claim is_ending_start(tree.listed(scope), host, ending)
  claim ending == 0 or not is_wild(tree.listed(scope), spelling(host))

  if ending > 0 {
    the_filter_rules_it_out(tree, host, site, ending - 1)
    the_parent_comes_next(host, site, ending - 1)
    rules.a_plain_ending_stands(tree.list, scope, spelling(host[site..]))
    nothing_matches_further_left(tree.list, scope, host, 0, site)
    rules.a_dead_end_is_not_wild(tree.list, scope, spelling(host))
  }
}

proof fn the_filter_settles_it(tree: Tree, scope: Scope, host: [u8], second: Int, last: Int) {
  require is_name(host) and is_ascii(host) and is_nearest_start(host, last, host.size)
  require is_nearest_start(host, second, last - 1) and second <= host.size - min_sketched_size
  require not tree.filter.passes(sketch_for(folded(host)[second..]))
  require not tree.filter.passes_all_under(folded(host)[last..])
  claim Cuts.without_a_walk(second, last).are_right(tree.listed(scope), host)

  top = spelling(host[last..])
  the_parent_comes_next(host, last, host.size)
  ascii_is_spelled_by_folding(host, last)
  prove parent_of(top).is_empty() and not tree.filter.passes_all_under(top)
  prove not kept_marks(tree.list, top).all.has_wildcard by {
    unfold misses_no_name(tree.filter, tree.list)
    if not leads_to_a_mark(tree.list, top) { rules.a_dead_end_has_no_marks(tree.list, top) }
  }

  a_shortcut_settles_it(tree, scope, host, second, last)
}

proof fn taking_a_shortcut(tree: Tree, scope: Scope, host: [u8], start: Int, node: Size) {
  require is_name(host) and is_ascii(host) and is_start(host, start) and start < host.size
  require tree.shortcuts.find(word_of(host, start)) == node
  claim node < tree.nodes.pushed.size

  spec marks = tree.nodes.pushed[node].marks
  claim if marks.in_scope(scope) == marks.all { tree.is_plain_node_for(scope, node, host, start) }

  prove byte_of(word_of(host, start), 0) != 0
  prove node < tree.names.size and is_shortcut_to(tree.list, word_of(host, start), tree.names[node])
  prove is_node_of(tree.list, tree.names, tree.nodes.pushed, tree.shape.child_counts, node)
  ascii_is_spelled_by_folding(host, start)
}
