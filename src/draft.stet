// The tree while it's being built, before it's packed.

import ./entry { Entry }
import ./filter { Filter, min_sketched_size, sketch_of }
import ./label { has_prefix }
import ./nodes { Node, Nodes, key_of }
import ./rules { Marks, Walk }
import ./shape { Shape }
import ./shortcuts { Shortcuts, max_shortcut_size }
import ./tree { Tree }
import ./words { first_word }

// The root is first, and each node comes after its parent.
pub type Draft { nodes: List<DraftNode>, by_parent_and_label: Map<(Size, Text), Size> }

type DraftNode {
  label: Text,
  sketch: u64? = none,
  short_name: u64? = none,
  marks: Marks = Marks {},
  children: List<Size> = [],
}

pub fn Draft.new() -> Draft {
  Draft { nodes: [DraftNode { label: "" }], by_parent_and_label: Map() }
}

pub fn Draft.add(edit self, entry: Entry) {
  name = entry.labels.reversed().join(".")
  var node: Size = 0, start = name.size + 1
  for i, label in entry.labels {
    node = @child(node, label)
    start -= label.size + 1
    if i < 2 and name.size - start <= max_shortcut_size {
      @nodes[node].short_name = first_word(name[start..])
    }

    if i > 0 and name.size - start >= min_sketched_size {
      @nodes[node].sketch = sketch_of(name, start)
    }
  }

  edit marks = @nodes[node].marks
  match entry.kind {
    :ending => marks.is_ending = true
    :wildcard => marks.has_wildcard = true
    :exception => marks.is_exception = true
  }
}

// Drops the redundant entries, and lays out the rest level by level.
pub fn Draft.pack(take self) -> Tree {
  @drop_redundant_marks()
  @drop_bare_branches()

  var order: List<Size> = [0], done = 0
  while done < order.size {
    order.append(@nodes[order[done]].children.sorted_by(child => key_of(@nodes[child].label)))
    done += 1
  }

  var filter = Filter(order.size)
  for node in order {
    if @nodes[node].sketch is some(sketch) { filter.add(sketch) }
  }

  for top in @nodes[0].children {
    if @nodes[top].marks.has_wildcard { filter.add_wildcard(@nodes[top].label) }
  }

  // A shortcut leads to an ending of one or two parts that has no wildcard.
  var offers = List<(u64, Size)>()
  for i, node in order {
    marks = @nodes[node].marks
    is_top = i <= @nodes[0].children.size
    if @nodes[node].short_name is some(word)
        and not marks.has_wildcard
        and (is_top or marks.is_ending) {
      offers.push((word, i))
    }
  }

  var shortcuts = Shortcuts(offers.size)
  for (word, node) in offers { shortcuts.offer(word, node) }

  shape = Shape.new(order.map(node => Size(@nodes[node].children.size)))
  nodes = Nodes.new(order.map(node => Node {
    label: @nodes[node].label,
    marks: @nodes[node].marks,
    has_encoded_child: @nodes[node].children.any(child => has_prefix(@nodes[child].label)),
  }))

  Tree { shape, nodes, filter, shortcuts }
}

// Adds the child if it's new.
fn Draft.child(edit self, parent: Size, label: Str) -> Size {
  child = @by_parent_and_label.get_or_insert((parent, label), @nodes.size)
  if child == @nodes.size {
    @nodes.push(DraftNode { label })
    @nodes[parent].children.push(child)
  }

  child
}

// Walks down to each node as a query would, and keeps the marks that matter there.
fn Draft.drop_redundant_marks(edit self) {
  // The only entry at the root is `*`, which every list has anyway.
  @nodes[0].marks = Marks {}

  var walks = List.filled(@nodes.size, Walk.new(0))
  for parent in 0..@nodes.size {
    for child in copy @nodes[parent].children {
      marks = @nodes[child].marks
      walks[child] = walks[parent].step(child, marks)
      @nodes[child].marks = walks[parent].needed(marks)
    }
  }
}

// Unlinks the nodes that lead to no mark.
fn Draft.drop_bare_branches(edit self) {
  var leads_to_mark = List.filled(@nodes.size, false)
  for index in reverse 0..@nodes.size {
    edit node = @nodes[index]
    node.children.retain(child => leads_to_mark[child])
    leads_to_mark[index] = node.marks != Marks {} or not node.children.is_empty()
  }
}
