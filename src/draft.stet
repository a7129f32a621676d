// The tree while it's being built, before it's packed.

import ./entry { Entry }
import ./nodes { Node, Nodes, key_of }
import ./rules { Marks, Walk }
import ./shape { Shape }

// The root is first, and each node comes after its parent.
pub type Draft { nodes: List<DraftNode>, by_parent_and_label: Map<(Size, Text), Size> }

type DraftNode { label: Text, marks: Marks = Marks {}, children: List<Size> = [] }

pub fn Draft.new() -> Draft {
  Draft { nodes: [DraftNode { label: "" }], by_parent_and_label: Map() }
}

pub fn Draft.add(edit self, entry: Entry) {
  var node: Size = 0
  for label in entry.labels { node = @child(node, label) }

  edit marks = @nodes[node].marks
  match entry.kind {
    :ending => marks.is_ending = true
    :wildcard => marks.has_wildcard = true
    :exception => marks.is_exception = true
  }
}

// Drops the redundant entries, and lays out the rest level by level.
pub fn Draft.pack(take self) -> (Shape, Nodes) {
  @drop_redundant_marks()
  @drop_bare_branches()

  var order: List<Size> = [0], done = 0
  while done < order.size {
    order.append(@nodes[order[done]].children.sorted_by(child => key_of(@nodes[child].label)))
    done += 1
  }

  shape = Shape.new(order.map(node => Size(@nodes[node].children.size)))
  (
    shape,
    Nodes.new(order.map(node => Node { label: @nodes[node].label, marks: @nodes[node].marks })),
  )
}

// Adds the child if it's new.
fn Draft.child(edit self, parent: Size, label: Str) -> Size {
  child = @by_parent_and_label.get_or_insert((parent, label), @nodes.size)
  if child == @nodes.size {
    @nodes.push(DraftNode { label })
    @nodes[parent].children.push(child)
  }

  child
}

// Walks down to each node as a query would, and keeps the marks that matter there.
fn Draft.drop_redundant_marks(edit self) {
  // The only entry at the root is `*`, which every list has anyway.
  @nodes[0].marks = Marks {}

  var walks = List.filled(@nodes.size, Walk.new(0))
  for parent in 0..@nodes.size {
    for child in copy @nodes[parent].children {
      marks = @nodes[child].marks
      walks[child] = walks[parent].step(child, marks)
      @nodes[child].marks = walks[parent].needed(marks)
    }
  }
}

// Unlinks the nodes that lead to no mark.
fn Draft.drop_bare_branches(edit self) {
  var leads_to_mark = List.filled(@nodes.size, false)
  for index in reverse 0..@nodes.size {
    edit node = @nodes[index]
    node.children.retain(child => leads_to_mark[child])
    leads_to_mark[index] = node.marks != Marks {} or not node.children.is_empty()
  }
}
