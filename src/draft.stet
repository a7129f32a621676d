// The tree while it's being built, before it's packed. It's a few flat lists, with no allocation
// for each node, since building takes far more memory than the packed tree does.

import ./entry { Entry, Listed }
import ./filter { Filter, min_sketched_size, sketch_of }
import ./host { part_start }
import ./label { has_prefix }
import ./nodes { Nodes, key_of }
import ./rules { Marks, Walk }
import ./shape { Shape }
import ./shortcuts { Shortcuts, max_shortcut_size }
import ./tree { Tree, root }
import ./words { first_word, scramble }

// The root is first, and each node comes after its parent. `slots` is a hash table of the others,
// by parent and label. The root is nobody's child, so it stands for none, there and in `Links`.
pub type Draft {
  nodes: List<DraftNode>,
  labels: List<u8>,
  slots: List<Size>,
  pub readonly list: ProofOnly<List<Listed>> = proof_only([]),
  names: ProofOnly<List<List<u8>>> = proof_only([[]]),
}

spec fn Draft.names_in(self, order: [Size]) -> List<List<u8>> {
  order.map(node => @names.get(node) else [])
}

type DraftNode {
  parent: Size = root,
  label_start: Size = 0,
  label_size: u8 = 0,
  marks: Marks = Marks {},
  sketch: u32? = none,
}

type Links { first_child: Size = root, next_sibling: Size = root }

pub fn Draft.new() -> Draft {
  Draft { nodes: [DraftNode {}], labels: [], slots: List.filled(8, root) }
}

pub fn Draft.add(edit self, entry: Entry) {
  name = entry.name.bytes
  var node: Size = root, end = name.size
  while end > 0 {
    start = part_start(name, end)
    is_sketched = node != root and name.size - start >= min_sketched_size
    node = @child(node, name[start..end])
    if is_sketched { @nodes[node].sketch = sketch_of(name, start) }
    end = start - 1
  }

  edit marks = @nodes[node].marks
  match entry.kind {
    :ending => marks.is_ending = true
    :wildcard => marks.has_wildcard = true
    :exception => marks.is_exception = true
  }
}

// Drops the redundant entries, and lays out the rest level by level.
pub fn Draft.pack(take self) -> Tree {
  @slots = []
  @drop_redundant_marks()
  (order, child_counts) = @level_order()
  names: ProofOnly<List<List<u8>>> = proof_only(@names_in(order))
  Tree(
    Shape(child_counts),
    @packed_nodes(order, child_counts),
    @filter(order),
    @shortcuts(order),
    @list,
    names,
  )
}

fn Draft.label(self, node: Size) -> [u8] {
  @labels[@nodes[node].label_start..][..@nodes[node].label_size]
}

// Adds the child if it's new.
fn Draft.child(edit self, parent: Size, label: [u8]) -> Size {
  if 3 * @nodes.size > 2 * @slots.size {
    @slots = List.filled(2 * @slots.size, root)
    for node in 1..@nodes.size { @slots[@slot_of(@nodes[node].parent, @label(node))] = node }
  }

  slot = @slot_of(parent, label)
  if @slots[slot] == root {
    @slots[slot] = @nodes.size
    @nodes.push(DraftNode { parent, label_start: @labels.size, label_size: u8(label.size) })
    @labels.extend(label)
  }

  @slots[slot]
}

// Returns the child's slot, or the empty one where it belongs.
fn Draft.slot_of(self, parent: Size, label: [u8]) -> Int {
  var hash = u64(parent) *% scramble
  for at in 0..label.size by 8 {
    hash = (hash.rotate_left(29) ^ label[at..].load_le64_padded()) *% scramble
  }

  var slot = Int(hash.mul_high(u64(@slots.size)))
  loop {
    node = @slots[slot]
    if node == root or (@nodes[node].parent == parent and @label(node) == label) { return slot }
    slot = (slot + 1) % @slots.size
  }
}

// Walks down to each node as a query would, and keeps the marks that matter there.
fn Draft.drop_redundant_marks(edit self) {
  // The only entry at the root is `*`, which every list has anyway.
  @nodes[root].marks = Marks {}

  var walks = List.filled(@nodes.size, Walk.new(root))
  for node in 1..@nodes.size {
    above = walks[@nodes[node].parent]
    walks[node] = above.step(node, @nodes[node].marks)
    @nodes[node].marks = above.needed(@nodes[node].marks)
  }
}

// Lists the nodes that lead to a mark, with siblings in order of their keys, and counts each one's
// children.
fn Draft.level_order(self) -> (List<Size>, List<Size>) {
  var links = List.filled(@nodes.size, Links {})
  for node in reverse 1..@nodes.size {
    if @nodes[node].marks == Marks {} and links[node].first_child == root { continue }
    parent = @nodes[node].parent
    links[node].next_sibling = links[parent].first_child
    links[parent].first_child = node
  }

  var order: List<Size> = [root], child_counts = List<Size>()
  while child_counts.size < order.size {
    first = order.size
    var child = links[order[child_counts.size]].first_child
    while child != root {
      order.push(child)
      child = links[child].next_sibling
    }

    order[first..].sort_by_int(node => key_of(@label(node)))
    child_counts.push(order.size - first)
  }

  (order, child_counts)
}

fn Draft.packed_nodes(self, order: [Size], child_counts: [Size]) -> Nodes {
  var nodes = Nodes.new(), first_child = 1
  for i, node in order {
    children = order[first_child..first_child + child_counts[i]]
    nodes.push(@label(node), @nodes[node].marks, children.any(child => has_prefix(@label(child))))
    first_child += children.size
  }

  nodes.finish()
  nodes
}

fn Draft.filter(self, order: [Size]) -> Filter {
  var filter = Filter(order.count(node => @nodes[node].sketch is not none))
  for node in order[1..] {
    DraftNode { parent, marks, sketch, .. } = @nodes[node]
    if sketch is some(name) { filter.add(name) }
    if parent == root and marks.has_wildcard { filter.add_wildcard(@label(node)) }
  }

  filter
}

fn Draft.shortcuts(self, order: [Size]) -> Shortcuts {
  var shortcuts = Shortcuts(order.count(node => @shortcut_to(node) is not none))
  for i, node in order {
    if @shortcut_to(node) is some(word) { shortcuts.offer(word, i) }
  }

  shortcuts
}

// A shortcut leads to a short ending of one or two parts that has no wildcard.
fn Draft.shortcut_to(self, node: Size) -> u64? {
  DraftNode { parent, marks, .. } = @nodes[node]
  label = @label(node)
  if node == root or marks.has_wildcard or label.size > max_shortcut_size { return none }
  if parent == root { return first_word(label) }

  top = @label(parent)
  if @nodes[parent].parent != root or not marks.is_ending { return none }
  if label.size + 1 + top.size > max_shortcut_size { return none }
  first_word(label) | (((first_word(top) << 8) | '.') << (8 * label.size))
}
