// Why the first mark on the way down says whether any entry matches a host.

part of tree

// The walk has reached the node of the parts from `at` on, and no entry further up matches.
spec fn Tree.has_reached(self, scope: Scope, host: [u8], node: Int, at: Int, end: Int) -> Bool {
  0 <= node < @names.size
    and (if at == host.size { end == at } else { is_start(host, at) and end == at - 1 })
    and @names[node] == spelling(host[at..])
    and (at == host.size or not is_covered(@listed(scope), parent_of(@names[node])))
}

proof fn a_node_says_what_matches(tree: Tree, scope: Scope, node: Size) {
  require node < tree.names.size

  spec list = tree.listed(scope)
  spec name = tree.names[node]
  spec marks = tree.nodes.pushed[node].marks.in_scope(scope)

  require name.is_empty() or not is_covered(list, parent_of(name))

  claim marks.match_the_name() == has_matching_entry(list, name)
  claim marks.match_longer_names() == is_covered(list, name)

  prove is_node_of(tree.list, tree.names, tree.nodes.pushed, tree.shape.child_counts, node)
  rules.the_first_match_is_kept(tree.list, scope, name)
}

proof fn a_match_goes_on(list: [Listed], host: [u8], from: Int, start: Int) {
  require is_name(host) and is_start(host, from) and is_start(host, start) and from <= start
  require has_matching_entry(list, spelling(host[start..]))
  decreases start - from
  claim has_matching_entry(list, spelling(host[from..]))

  if from < start {
    end = from + first_part_size(host[from..])
    the_parent_comes_next(host, from, end)
    a_match_goes_on(list, host, end + 1, start)
  }
}

proof fn no_match_past_a_dead_end(
  whole: [Listed],
  scope: Scope,
  host: [u8],
  from: Int,
  start: Int,
) {
  spec list = in_scope(whole, scope)

  require is_name(host) and is_start(host, from) and is_start(host, start) and from <= start
  require not leads_to_a_mark(whole, spelling(host[start..]))
  require not is_covered(list, parent_of(spelling(host[start..])))
  decreases start - from

  claim not is_covered(list, spelling(host[from..]))

  if from < start {
    end = from + first_part_size(host[from..])
    the_parent_comes_next(host, from, end)
    no_match_past_a_dead_end(whole, scope, host, end + 1, start)
  }

  nothing_matches_further_left(whole, scope, host, from, start)
  rules.a_dead_end_has_no_marks(whole, spelling(host[from..]))

  // An entry that matched here would have left a mark.
  rules.the_first_match_is_kept(whole, scope, spelling(host[from..]))
}

proof fn looking_for_a_match(
  tree: Tree,
  scope: Scope,
  host: [u8],
  node: Size,
  at: Int,
  start: Int,
  end: Int,
) {
  require is_name(host)
    and tree.has_reached(scope, host, node, at, end)
    and is_nearest_start(host, start, end)

  spec list = tree.listed(scope)
  spec name = spelling(host[start..])
  claim start < end and is_part(part_spelling(host[start..end]))
  claim name == joined(part_spelling(host[start..end]), tree.names[node])
  claim if tree.nodes.pushed[node].marks.in_scope(scope).match_longer_names() {
    has_matching_entry(list, spelling(host))
  } else {
    not is_covered(list, parent_of(name))
      and (leads_to_a_mark(tree.list, name) or not has_matching_entry(list, spelling(host)))
  }

  the_parent_comes_next(host, start, end)
  a_node_says_what_matches(tree, scope, node)
  if is_covered(list, tree.names[node]) {
    a_match_goes_on(list, host, 0, start)
  } else if not leads_to_a_mark(tree.list, name) {
    no_match_past_a_dead_end(tree.list, scope, host, 0, start)
  }
}

proof fn more_parts_spell_longer(host: [u8], from: Int, start: Int) {
  require is_name(host) and is_start(host, from) and is_start(host, start) and from < start
  decreases start - from
  claim spelling(host[from..]).size > spelling(host[start..]).size

  end = from + first_part_size(host[from..])
  if end + 1 < start { more_parts_spell_longer(host, end + 1, start) }
}

pub proof fn spellings_tell_starts_apart(host: [u8], a: Int, b: Int) {
  require is_name(host) and is_start(host, a) and is_start(host, b)
  claim (spelling(host[a..]) == spelling(host[b..])) == (a == b)

  if a != b { more_parts_spell_longer(host, min(a, b), max(a, b)) }
}
