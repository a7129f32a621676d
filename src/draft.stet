// The tree while it's being built, before it's packed. It's a few flat lists, with no allocation
// for each node, since building takes far more memory than the packed tree does.

part proofs/adding, proofs/ordering, proofs/packing

import ./entry { Entry, Kind, Listed, Section, is_label, is_made_of_labels }
import ./filter { Filter, min_sketched_size, sketch_for, sketch_of }
import ./host { part_start }
import ./label { has_prefix, is_encoded, max_label_size }
import ./names {
  folded, has_part_at, is_part, is_start, is_under, joined, joined_comes_apart, parent_of,
}
import ./nodes { Node, Nodes, key_for, key_of }
import ./rules {
  BothMarks, Marks, Scope, Walk, both_marks_of, has_no_short_exception, in_scope, is_covered,
  kept_marks, leads_to_a_mark, nearest_exception, needed_marks, overrides_registry,
}
import ./shape { Shape, first_child }
import ./shortcuts { Shortcuts, max_shortcut_size }
import ./tree {
  Tree, is_node_of, is_shortcut_to, is_tree_of, lead_to_plain_endings, lets_through, misses_no_name,
  root,
}
import ./words { first_word, same_bytes, scramble, word_of }

// The root is first, and each node comes after its parent. `slots` is a hash table of the others,
// by parent and label. The root is nobody's child, so it stands for none, there and in `Links`.
pub type Draft {
  nodes: List<DraftNode>,
  labels: List<u8>,
  slots: List<Size>,
  pub readonly list: ProofOnly<List<Listed>> = proof_only([]),
  names: ProofOnly<List<List<u8>>> = proof_only([[]]),
}

type DraftNode {
  parent: Size = root,
  label_start: Size = 0,
  label_size: u8 = 0,
  key: u16 = 0,
  marks: BothMarks = BothMarks {},
  sketch: u32? = none,
}

type Links { first_child: Size = root, next_sibling: Size = root }

pub fn Draft.new() -> Draft {
  claim result.is_open() and result.list.is_empty()

  Draft { nodes: [DraftNode {}], labels: [], slots: List.filled(8, root) }
}

pub fn Draft.add(edit self, entry: Entry, section: Section) {
  proved require @is_open() and entry.is_valid()
  claim @is_open() and @list == old @list + [entry.listed(section)]

  name = entry.name.bytes
  var node: Size = root, end = name.size
  spec var at = name.size
  while end > 0 {
    invariant if at == name.size { end == at } else { is_start(name, at) and end == at - 1 }
    invariant @is_open()
      and @list == old @list
      and node < @names.size
      and @names[node] == folded(name)[at..]
    decreases end

    start = part_start(name, end)
    proof reading_a_label(name, start, end)
    is_sketched = node != root and name.size - start >= min_sketched_size
    node = @child(node, name[start..end], if is_sketched { sketch_of(name, start) } else { none })
    end = start - 1
    spec at = start
  }

  @mark(node, entry.kind, section)
}

// Drops the redundant entries, and lays out the rest level by level.
pub fn Draft.pack(take self) -> Tree {
  proved require @is_open()
  claim result.list == @list

  @slots = []
  @drop_redundant_marks()
  (order, child_counts) = @level_order()
  nodes = @packed_nodes(order, child_counts)
  proof packing_makes_a_tree(self, order, child_counts, nodes.pushed)
  proof the_order_has_every_name(self, order, child_counts)
  Tree(
    Shape(child_counts),
    nodes,
    @filter(order),
    @shortcuts(order, child_counts),
    @list,
    proof_only(@names_in(order)),
  )
}

fn Draft.label(self, node: Size) -> [u8] {
  proved require @has_names() and node < @nodes.size
  claim result == @label_of(node)
  claim never panics

  @labels[@nodes[node].label_start..][..@nodes[node].label_size]
}

fn Draft.mark(edit self, node: Size, kind: Kind, section: Section) {
  proved require @is_open() and node < @names.size
  proved require kind is not :exception or not parent_of(@names[node]).is_empty()
  claim @is_open() and @list == old @list + [Listed { section, kind, name: @names[node] }]

  spec before = self
  edit marks = @nodes[node].marks
  marks.all = marked(marks.all, kind)
  if section is :registry { marks.registry = marked(marks.registry, kind) }

  @list = proof_only(@list + [Listed { section, kind, name: @names[node] }])
  proof marking_a_node(before, self, node, kind, section)
}

fn marked(marks: Marks, kind: Kind) -> Marks {
  match kind {
    :ending => Marks { ..marks, is_ending: true }
    :wildcard => Marks { ..marks, has_wildcard: true }
    :exception => Marks { ..marks, is_exception: true }
  }
}

// Adds the child if it's new.
fn Draft.child(edit self, parent: Size, label: [u8], sketch: u32?) -> Size {
  spec name = joined(folded(label), (old @names)[parent])
  proved require @is_open() and parent < @names.size and is_label(label)
  proved require is_sketch_for(sketch, parent, name)
  claim @is_open() and @list == old @list and result < @names.size and @names[result] == name

  if 3 * @nodes.size > 2 * @slots.size { @grow_slots() }

  slot = @slot_of(parent, label)
  proof looking_up(self, parent, label, slot)
  if @slots[slot] == root {
    spec before = self
    @slots[slot] = @nodes.size
    @nodes.push(DraftNode {
      parent,
      label_start: @labels.size,
      label_size: u8(label.size),
      key: key_of(label),
      sketch,
    })

    @labels.extend(label)
    @names = proof_only(@names + [joined(folded(label), @names[parent])])
    proof adding_a_node(before, self, parent, label, slot)
  }

  @slots[slot]
}

fn Draft.grow_slots(edit self) {
  proved require @is_open()
  claim @is_open() and @list == old @list and @names == old @names

  @slots = List.filled(2 * @slots.size, root)
  for node in 1..@nodes.size {
    invariant @has_slots(node)

    slot = @slot_of(@nodes[node].parent, @label(node))
    @slots[slot] = node
  }
}

// Returns the child's slot, or the empty one where it belongs.
fn Draft.slot_of(self, parent: Size, label: [u8]) -> Int {
  proved require @has_names() and @slots.size > 0 and every node in @slots { node < @nodes.size }
  claim @is_slot_of(result, parent, label)

  var slot = home_slot(parent, label, @slots.size)
  loop {
    // Every slot that was passed holds some other node.
    invariant 0 <= slot < @slots.size and @is_not_before(slot, parent, label)

    node = @slots[slot]
    if node == root or (@nodes[node].parent == parent and @label(node) == label) { return slot }
    slot = if slot + 1 == @slots.size { 0 } else { slot + 1 }
  }
}

fn home_slot(parent: Size, label: [u8], slot_count: Size) -> Int {
  claim 0 <= result < max(slot_count, 1)
  claim never panics

  var hash = u64(parent) *% scramble
  for at in 0..label.size by 8 {
    hash = (hash.rotate_left(29) ^ label[at..].load_le64_padded()) *% scramble
  }

  Int(hash.mul_high(u64(slot_count)))
}

fn Draft.drop_redundant_marks(edit self) {
  proved require @has_names() and @has_every_entry() and @has_all_marks()
  claim @is_pruned() and @list == old @list

  spec before = self
  all = @needed_marks(:all_entries)
  registry = @needed_marks(:registry_only)
  overriding = @overriding_exceptions(registry)
  for node in 0..@nodes.size {
    // Earlier nodes have just the marks that matter, and later ones still have all of theirs.
    invariant every done in 0..node { @nodes[done].marks == kept_marks(@list, @names[done]) }
    invariant every later in node..@nodes.size { @nodes[later].marks == before.nodes[later].marks }

    needed = BothMarks { all: all[node], registry: registry[node] }
    @nodes[node].marks = @nodes[node].marks.kept(needed, overriding[node])
  }
}

// Walks down to each node as a query would, and returns the marks that matter there.
fn Draft.needed_marks(self, scope: Scope) -> List<Marks> {
  spec list = in_scope(@list, scope)
  proved require @has_names() and @has_all_marks()
  claim result.size == @nodes.size
  claim every node in 0..result.size { result[node] == needed_marks(list, @names[node]) }

  // The only entry at the root is `*`. It changes no ending, but it matches every name.
  has_star = @nodes[root].marks.in_scope(scope).has_wildcard
  var needed = List.filled(@nodes.size, Marks { has_wildcard: has_star })
  var covered = List.filled(@nodes.size, has_star)
  var walks = List.filled(@nodes.size, Walk.new(root))
  for node in 1..@nodes.size {
    invariant every done in 0..node {
      walks[done].position == done and walks[done].has_read_all(list, @names[done])
    }

    // A node is covered if a written entry matches every longer name under it.
    invariant every done in 0..node { needed[done] == needed_marks(list, @names[done]) }
    invariant every done in 0..node { covered[done] == is_covered(list, @names[done]) }

    proof naming(self, node)
    parent = @nodes[node].parent
    above = walks[parent]
    marks = @nodes[node].marks.in_scope(scope)
    proof rules.builders_step(list, @names[node], above, node)
    walks[node] = above.step(node, marks)
    needed[node] = above.needed(marks, covered[parent])
    covered[node] = covered[parent] or marks.match_longer_names()
  }

  needed
}

// Says of each node whether it has the nearest exception to an ending or a wildcard in `registry`.
fn Draft.overriding_exceptions(self, registry: [Marks]) -> List<Bool> {
  proved require @has_names() and @has_every_entry() and @has_all_marks()
  proved require registry.size == @nodes.size and every node in 0..registry.size {
    registry[node] == needed_marks(in_scope(@list, :registry_only), @names[node])
  }

  claim result.size == @nodes.size
  claim every node in 0..result.size { result[node] == overrides_registry(@list, @names[node]) }

  var overriding = List.filled(@nodes.size, false)
  var nearest: List<Size> = List.filled(@nodes.size, root)
  for node in 1..@nodes.size {
    invariant every done in 0..node {
      nearest[done] <= done and @names[nearest[done]] == nearest_exception(@list, @names[done])
    }

    invariant every other in 0..@nodes.size {
      if overriding[other] { overrides_registry(@list, @names[other]) }
    }

    invariant every done in 0..node {
      if nearest[done] != root and registry[done].make_endings() { overriding[nearest[done]] }
    }

    proof naming(self, node)
    proof rules.a_needed_mark_is_listed(@list, :registry_only, @names[node])
    DraftNode { parent, marks, .. } = @nodes[node]
    nearest[node] = if marks.all.is_exception { node } else { nearest[parent] }
    if nearest[node] != root and registry[node].make_endings() { overriding[nearest[node]] = true }
  }

  overriding
}

// Lists the nodes that lead to a mark, with siblings in order of their keys, and counts each one's
// children.
fn Draft.level_order(self) -> (List<Size>, List<Size>) {
  proved require @is_pruned()
  claim @is_level_order(result.0, result.1)

  links = @links()
  var order: List<Size> = [root], child_counts = List<Size>()
  while child_counts.size < order.size {
    invariant @is_in_order_so_far(order, child_counts)

    first = order.size
    @push_children(edit order, links, order[child_counts.size])
    child_counts.push(order.size - first)
  }

  (order, child_counts)
}

// Links each node to those of its children that lead to a mark.
fn Draft.links(self) -> List<Links> {
  proved require @is_pruned()
  claim @are_linked_from(result, 1)

  var links = List.filled(@nodes.size, Links {})
  for node in reverse 1..@nodes.size {
    // Each parent's chain has just its kept children from here on, in order.
    invariant @are_linked_from(links, node)

    proof linking_shows_what_is_kept(self, links, node)
    if @nodes[node].marks == BothMarks {} and links[node].first_child == root { continue }
    parent = @nodes[node].parent
    links[node].next_sibling = links[parent].first_child
    links[parent].first_child = node
  }

  links
}

inline fn Draft.push_children(self, edit order: List<Size>, links: [Links], parent: Size) {
  proved require @has_names() and @are_linked_from(links, 1) and parent < @nodes.size
  claim (old order).is_prefix_of(order) and @are_children(order[old order.size..], parent)

  first = order.size
  var child = links[parent].first_child
  while child != root {
    invariant (old order).is_prefix_of(order) and (child == root or @is_kept_child(child, parent))
    invariant every i in first..order.size { @is_kept_child(order[i], parent) }
    invariant every node in 1..@nodes.size {
      if @is_kept_child(node, parent) and (child == root or node < child) {
        order[first..].has(node)
      }
    }

    decreases if child == root { 0 } else { @nodes.size - child }

    order.push(child)
    child = links[child].next_sibling
  }

  @sort_by_key(edit order[first..])
}

inline fn Draft.sort_by_key(self, edit siblings: [Size]) {
  proved require @has_names() and every node in siblings { root < node < @nodes.size }
  claim @are_sorted(siblings)
  claim every node in siblings { (old siblings).has(node) }
  claim every node in old siblings { siblings.has(node) }

  siblings.sort_by_int(node => @nodes[node].key)
}

fn Draft.packed_nodes(self, order: [Size], child_counts: [Size]) -> Nodes {
  proved require @has_names() and @is_level_order(order, child_counts)
  claim result.is_finished() and @are_packed(order, child_counts, result.pushed, order.size)

  var nodes = Nodes.new(), first = 1
  for i, node in order {
    invariant first == first_child(child_counts, i)
    invariant nodes.is_open() and @are_packed(order, child_counts, nodes.pushed, i)

    children = order[first..first + child_counts[i]]
    nodes.push(@label(node), @nodes[node].marks, @has_encoded(children))
    first += children.size
  }

  nodes.finish()
  nodes
}

fn Draft.has_encoded(self, siblings: [Size]) -> Bool {
  proved require @has_names() and every node in siblings { node < @nodes.size }
  claim result or every node in siblings { not is_encoded(folded(@label_of(node))) }

  for node in siblings {
    if has_prefix(@label(node)) { return true }
    proof encoded_labels_have_the_prefix(self, node)
  }

  false
}

fn Draft.filter(self, order: [Size]) -> Filter {
  proved require @is_pruned()
    and @has_every_name(order)
    and every node in order { node < @nodes.size }
  claim misses_no_name(result, @list)

  var filter = Filter(order.count(node => @nodes[node].sketch is not none))
  for at, node in order {
    invariant every i in 0..at { lets_through(filter, @list, @names[order[i]]) }

    @add_to_filter(edit filter, node)
    prove every i in 0..at { lets_through(filter, @list, @names[order[i]]) } by {
      a_last_part_is_short(self, order[i])
    }
  }

  filter
}

inline fn Draft.add_to_filter(self, edit filter: Filter, node: Size) {
  proved require @is_pruned() and node < @nodes.size
  claim lets_through(filter, @list, @names[node])
  claim every sketch: u32 {
    if (old filter).passes(sketch) { filter.passes(sketch) }
  }

  claim every part: List<u8> {
    if (old filter).passes_all_under(part) { filter.passes_all_under(part) }
  }

  if node == root { return }

  DraftNode { parent, marks, sketch, .. } = @nodes[node]
  proof naming(self, node)
  if sketch is some(name) { filter.add(name) }
  if parent == root and marks.all.has_wildcard { filter.add_wildcard(@label(node)) }
}

fn Draft.shortcuts(self, order: [Size], child_counts: [Size]) -> Shortcuts {
  proved require @is_pruned()
    and has_no_short_exception(@list)
    and child_counts.size == order.size
    and every node in order { node < @nodes.size }
  claim lead_to_plain_endings(result, @list, @names_in(order))

  var shortcuts = Shortcuts(@shortcut_count(order, child_counts))
  for i, node in order {
    if @shortcut_to(node, child_counts[i]) is some(word) { shortcuts.offer(word, i) }
  }

  shortcuts
}

fn Draft.shortcut_count(self, order: [Size], child_counts: [Size]) -> Size {
  proved require @is_pruned()
    and has_no_short_exception(@list)
    and child_counts.size == order.size
    and every node in order { node < @nodes.size }

  var count = 0
  for i, node in order {
    count += Int(@shortcut_to(node, child_counts[i]) is not none)
  }

  count
}

// A shortcut leads to a short ending of one or two parts that has no wildcard.
fn Draft.shortcut_to(self, node: Size, child_count: Size) -> u64? {
  proved require @is_pruned() and has_no_short_exception(@list) and node < @nodes.size
  claim if result is some(word) {
    is_shortcut_to(@list, word, @names[node]) and word < 1 << (8 * max_shortcut_size)
  }

  parent = @nodes[node].parent
  marks = @nodes[node].marks.all
  label = @label(node)
  if node == root or marks.has_wildcard or label.size > max_shortcut_size { return none }
  if parent == root {
    // Most last parts have nothing under them, and the filter settles their hosts.
    if child_count == 0 { return none }
    proof a_shortcut_of_one_part(self, node)
    return first_word(label)
  }

  top = @label(parent)
  if @nodes[parent].parent != root or not marks.is_ending or marks.is_exception { return none }
  if label.size + 1 + top.size > max_shortcut_size { return none }
  proof a_shortcut_of_two_parts(self, node)
  word_of_two(label, top)
}

fn word_of_two(label: [u8], top: [u8]) -> u64 {
  proved require label.size > 0 and top.size > 0 and label.size + 1 + top.size <= max_shortcut_size
  claim result == word_of(joined(folded(label), folded(top)), 0)
  claim never panics

  proof joining_words(label, top)
  first_word(label) | (((first_word(top) << 8) | '.') << (8 * label.size))
}
