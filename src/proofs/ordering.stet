// Why the level order has just the nodes that lead to a mark, with each one's children together.

part of draft

spec fn Draft.is_pruned(self) -> Bool {
  @has_names()
    and @has_every_entry()
    and every node in 0..@nodes.size { @nodes[node].marks == kept_marks(@list, @names[node]) }
}

spec fn Draft.is_kept_child(self, node: Int, parent: Int) -> Bool {
  root < node < min(@nodes.size, @names.size)
    and @nodes[node].parent == parent
    and leads_to_a_mark(@list, @names[node])
}

// Whether `child` is the parent's first kept child from `from` on, or is the root if there's none.
spec fn Draft.is_next(self, parent: Int, from: Int, child: Int) -> Bool {
  (child == root or (from <= child and @is_kept_child(child, parent)))
    and every other in from..@nodes.size {
      if @is_kept_child(other, parent) { root < child <= other }
    }
}

spec fn Draft.are_linked_from(self, links: [Links], from: Int) -> Bool {
  links.size == @nodes.size
    and (every parent in 0..links.size { @is_next(parent, from, links[parent].first_child) })
    and every node in 0..links.size {
      if node >= from and @is_kept_child(node, @nodes[node].parent) {
        @is_next(@nodes[node].parent, node + 1, links[node].next_sibling)
      }
    }
}

spec fn Draft.are_sorted(self, siblings: [Size]) -> Bool {
  every j in 0..siblings.size {
    every i in 0..j {
      key_for(@label_of(siblings[i])) <= key_for(@label_of(siblings[j]))
    }
  }
}

spec fn Draft.are_children(self, siblings: [Size], parent: Int) -> Bool {
  opaque
  @are_sorted(siblings)
    and (every node in siblings { @is_kept_child(node, parent) })
    and every node in 1..@nodes.size {
      if @is_kept_child(node, parent) { siblings.has(node) }
    }
}

spec fn Draft.has_children_of(self, order: [Size], child_counts: [Size], at: Int) -> Bool {
  first = first_child(child_counts, at)
  end = first_child(child_counts, at + 1)
  0 <= at < first <= end <= order.size and @are_children(order[first..end], order[at])
}

spec fn Draft.is_in_order_so_far(self, order: [Size], child_counts: [Size]) -> Bool {
  child_counts.size <= order.size
    and first_child(child_counts, child_counts.size) == order.size
    and order[0] == root
    and (every node in order { node < @nodes.size })
    and every at in 0..child_counts.size { @has_children_of(order, child_counts, at) }
}

spec fn Draft.is_level_order(self, order: [Size], child_counts: [Size]) -> Bool {
  child_counts.size == order.size and @is_in_order_so_far(order, child_counts)
}

proof fn a_kept_node_keeps_its_parent(draft: Draft, node: Int) {
  require draft.has_names()
    and root < node < draft.nodes.size
    and leads_to_a_mark(draft.list, draft.names[node])

  spec parent = draft.nodes[node].parent
  claim parent < node and (parent == root or leads_to_a_mark(draft.list, draft.names[parent]))

  naming(draft, node)
  if parent != root and not leads_to_a_mark(draft.list, draft.names[parent]) {
    rules.nothing_changes_past_a_dead_end(draft.list, :all_entries, draft.names[node])
  }
}

proof fn a_kept_child_leads_down(draft: Draft, top: Int, node: Int) {
  require draft.has_names()
    and root < top < draft.nodes.size
    and 0 <= node < draft.nodes.size
    and node != top
  require leads_to_a_mark(draft.list, draft.names[node])
    and is_under(draft.names[node], draft.names[top])
  decreases node
  claim any child in top + 1..draft.nodes.size { draft.is_kept_child(child, top) }

  naming(draft, node)
  a_kept_node_keeps_its_parent(draft, node)
  parent = draft.nodes[node].parent
  if parent != top { a_kept_child_leads_down(draft, top, parent) }
}

proof fn an_unmarked_node_is_kept_for_a_child(draft: Draft, node: Int) {
  require draft.is_pruned()
    and root < node < draft.nodes.size
    and draft.nodes[node].marks == BothMarks {}
  require every child in node + 1..draft.nodes.size { not draft.is_kept_child(child, node) }
  claim not leads_to_a_mark(draft.list, draft.names[node])

  prove every other in 0..draft.nodes.size {
    if is_under(draft.names[other], draft.names[node]) {
      kept_marks(draft.list, draft.names[other]) == BothMarks {}
    }
  } by {
    if leads_to_a_mark(draft.list, draft.names[other]) and other != node {
      a_kept_child_leads_down(draft, node, other)
    }
  }
}

proof fn linking_shows_what_is_kept(draft: Draft, links: [Links], node: Int) {
  require draft.is_pruned()
    and root < node < draft.nodes.size
    and draft.are_linked_from(links, node + 1)
  claim draft.nodes[node].parent < node
  claim leads_to_a_mark(draft.list, draft.names[node])
    == (draft.nodes[node].marks != BothMarks {} or links[node].first_child != root)

  if links[node].first_child != root {
    a_kept_node_keeps_its_parent(draft, links[node].first_child)
  } else if draft.nodes[node].marks == BothMarks {} {
    an_unmarked_node_is_kept_for_a_child(draft, node)
  } else if not leads_to_a_mark(draft.list, draft.names[node]) {
    rules.a_dead_end_has_no_marks(draft.list, draft.names[node])
  }
}
