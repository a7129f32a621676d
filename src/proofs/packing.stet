// Why the packed nodes, the filter and the shortcuts keep the claims of a Tree.

part of draft

spec fn Draft.names_in(self, order: [Size]) -> List<List<u8>> {
  opaque

  claim result.size == order.size
  claim every i in 0..order.size { order[i] >= @names.size or result[i] == @names[order[i]] }

  order.map(node => @names.get(node) else [])
}

spec fn Draft.is_packed(self, order: [Size], child_counts: [Size], at: Int, packed: Node) -> Bool {
  0 <= at < order.size
    and order[at] < @nodes.size
    and packed.label == @label_of(order[at])
    and packed.marks == @nodes[order[at]].marks
    and (packed.has_encoded_child
      or every child in first_child(child_counts, at)..first_child(child_counts, at + 1) {
        child < order.size and not is_encoded(folded(@label_of(order[child])))
      })
}

spec fn Draft.are_packed(
  self,
  order: [Size],
  child_counts: [Size],
  packed: [Node],
  count: Int,
) -> Bool {
  packed.size == count and every at in 0..count { @is_packed(order, child_counts, at, packed[at]) }
}

spec fn Draft.has_every_name(self, order: [Size]) -> Bool {
  every name: List<u8> {
    if leads_to_a_mark(@list, name) {
      any node in order { @names.get(node) == name }
    }
  }
}

proof fn a_last_part_is_short(draft: Draft, node: Size) {
  require draft.has_names() and node < draft.nodes.size
  claim if parent_of(draft.names[node]).is_empty() { draft.names[node].size <= max_label_size }
}

proof fn encoded_labels_have_the_prefix(draft: Draft, node: Size) {
  require draft.has_names() and node < draft.nodes.size

  spec label = draft.label_of(node)
  claim if is_encoded(folded(label)) { label.starts_with_no_case_ascii("xn--") }
}

proof fn every_ancestor_has_a_node(draft: Draft, node: Size, name: [u8]) {
  require draft.has_names() and node < draft.nodes.size and is_under(draft.names[node], name)
  decreases node
  claim draft.names.has(name)

  if draft.names[node] != name {
    naming(draft, node)
    every_ancestor_has_a_node(draft, draft.nodes[node].parent, name)
  }
}

proof fn a_needed_name_has_a_node(draft: Draft, name: [u8]) {
  require draft.is_pruned() and leads_to_a_mark(draft.list, name)
  claim draft.names.has(name)

  prove every node in 0..draft.nodes.size {
    if is_under(draft.names[node], name) { draft.names.has(name) }
  } by {
    every_ancestor_has_a_node(draft, node, name)
  }
}

proof fn a_kept_child_is_placed(
  draft: Draft,
  order: [Size],
  child_counts: [Size],
  at: Int,
  node: Int,
) {
  require draft.has_children_of(order, child_counts, at) and draft.is_kept_child(node, order[at])

  spec first = first_child(child_counts, at)
  spec end = first_child(child_counts, at + 1)
  claim any child in first..end { order[child] == node }
}

proof fn a_kept_node_is_in_the_order(
  draft: Draft,
  order: [Size],
  child_counts: [Size],
  node: Size,
) {
  require draft.has_names()
    and draft.is_level_order(order, child_counts)
    and node < draft.nodes.size
  require node == root or leads_to_a_mark(draft.list, draft.names[node])
  decreases node
  claim order.has(node)

  if node == root { return }
  a_kept_node_keeps_its_parent(draft, node)
  a_kept_node_is_in_the_order(draft, order, child_counts, draft.nodes[node].parent)
  if order.find(draft.nodes[node].parent) is some(at) {
    a_kept_child_is_placed(draft, order, child_counts, at, node)
  }
}

proof fn the_order_has_every_name(draft: Draft, order: [Size], child_counts: [Size]) {
  require draft.is_pruned() and draft.is_level_order(order, child_counts)
  claim draft.has_every_name(order)

  prove every name: List<u8> {
    if leads_to_a_mark(draft.list, name) {
      any node in order { draft.names.get(node) == name }
    }
  } by {
    a_needed_name_has_a_node(draft, name)
    if draft.names.find(name) is some(node) {
      a_kept_node_is_in_the_order(draft, order, child_counts, node)
    }
  }
}

proof fn a_needed_part_has_a_child(
  draft: Draft,
  order: [Size],
  child_counts: [Size],
  at: Int,
  part: [u8],
) {
  require draft.is_pruned()
    and draft.has_children_of(order, child_counts, at)
    and order[at] < draft.nodes.size

  spec name = joined(part, draft.names[order[at]])

  require is_part(part) and leads_to_a_mark(draft.list, name)

  claim any child in first_child(child_counts, at)..first_child(child_counts, at + 1) {
    folded(draft.label_of(order[child])) == part
  }

  a_needed_name_has_a_node(draft, name)
  if draft.names.find(name) is some(node) { naming(draft, node) }
}

proof fn packing_makes_a_node(
  draft: Draft,
  order: [Size],
  child_counts: [Size],
  packed: [Node],
  at: Int,
) {
  require draft.is_pruned() and draft.has_children_of(order, child_counts, at)
  require draft.are_packed(order, child_counts, packed, order.size)
  claim is_node_of(draft.list, draft.names_in(order), packed, child_counts, at)

  (first, end) = (first_child(child_counts, at), first_child(child_counts, at + 1))

  prove every child in first..end { tree.is_child(draft.names_in(order), packed, at, child) } by {
    naming(draft, order[child])
  }

  prove every part: List<u8> {
    if is_part(part) and leads_to_a_mark(draft.list, joined(part, draft.names[order[at]])) {
      any child in first..end { folded(packed[child].label) == part }
    }
  } by {
    a_needed_part_has_a_child(draft, order, child_counts, at, part)
  }
}

proof fn packing_makes_a_tree(draft: Draft, order: [Size], child_counts: [Size], packed: [Node]) {
  require draft.is_pruned()
    and draft.is_level_order(order, child_counts)
    and order.size <= Size.max_items()
  require draft.are_packed(order, child_counts, packed, order.size)
  claim is_tree_of(draft.list, draft.names_in(order), packed, child_counts)

  prove every at in 0..order.size {
    is_node_of(draft.list, draft.names_in(order), packed, child_counts, at)
  } by {
    packing_makes_a_node(draft, order, child_counts, packed, at)
  }
}

proof fn a_short_name_has_a_small_word(name: [u8], size: Int) {
  require name.size <= size < 8
  claim word_of(name, 0) < 1 << (8 * size)
}

proof fn joining_bytes(low: u64, high: u64, size: Int) {
  require 1 <= size <= 4 and every k in 0..8 { k < size or byte_of(low, k) == 0 }
  claim every k in 0..8 {
    byte_of(low | (((high <<% 8) | '.') <<% (8 * size)), k)
      == if k < size {
        byte_of(low, k)
      } else if k == size {
        '.'
      } else {
        byte_of(high, k - size - 1)
      }
  }
}

proof fn joining_words(label: [u8], top: [u8]) {
  require label.size > 0 and top.size > 0 and label.size + 1 + top.size <= max_shortcut_size

  spec high = (word_of(top, 0) <<% 8) | '.'
  spec word = word_of(label, 0) | (high <<% (8 * label.size))
  spec name = joined(folded(label), folded(top))
  claim word == word_of(name, 0)
  claim word_of(top, 0) < 1 << 32 and high << (8 * label.size) < 1 << (8 * max_shortcut_size)

  joining_bytes(word_of(label, 0), word_of(top, 0), label.size)
  prove name == folded(label) + ['.'] + folded(top)
  prove folded(name) == name
  same_bytes(word, word_of(name, 0))
}

proof fn a_shortcut_of_one_part(draft: Draft, node: Size) {
  require draft.is_pruned()
    and has_no_short_exception(draft.list)
    and root < node < draft.nodes.size
  require draft.nodes[node].parent == root and not draft.nodes[node].marks.all.has_wildcard
  require draft.label_of(node).size <= max_shortcut_size

  spec word = word_of(draft.label_of(node), 0)
  claim is_shortcut_to(draft.list, word, draft.names[node]) and word < 1 << (8 * max_shortcut_size)

  name = draft.names[node]
  naming(draft, node)
  prove name == folded(draft.label_of(node)) and folded(name) == name
  same_bytes(word, word_of(name, 0))
  a_short_name_has_a_small_word(name, max_shortcut_size)
}

proof fn a_shortcut_of_two_parts(draft: Draft, node: Size) {
  require draft.is_pruned() and has_no_short_exception(draft.list) and draft.is_named(node)

  spec parent = draft.nodes[node].parent
  spec name = draft.names[node]

  require parent != root and draft.nodes[parent].parent == root
  require draft.nodes[node].marks.all.is_ending and not draft.nodes[node].marks.all.has_wildcard
  require not draft.nodes[node].marks.all.is_exception
  require draft.label_of(node).size + 1 + draft.label_of(parent).size <= max_shortcut_size

  claim draft.label_of(parent).size > 0
    and name == joined(folded(draft.label_of(node)), folded(draft.label_of(parent)))
  claim is_shortcut_to(draft.list, word_of(name, 0), name)
    and word_of(name, 0) < 1 << (8 * max_shortcut_size)

  naming(draft, node)
  naming(draft, parent)
  prove draft.names[parent] == folded(draft.label_of(parent))
  prove name == folded(draft.label_of(node)) + ['.'] + folded(draft.label_of(parent))
  prove folded(name) == name
  a_short_name_has_a_small_word(name, max_shortcut_size)
}
