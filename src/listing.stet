// Reads the entries that were kept back out of the tree.

part of tree

pub fn Tree.entries(self, section: Section?) -> List<Text> {
  // Children are numbered in the order of their parents, so each node's parent lands at its number.
  var parents: List<Size> = [root], entries = List<Text>()
  for node in 0..@nodes.count() {
    invariant parents.size == first_child(@shape.child_counts, node)
    invariant every child in 1..parents.size { parents[child] < child }

    proof children_come_later(self, node)
    children = @shape.children(node)
    parents.grow_by(children.end - children.first, node)

    both = BothMarks {
      all: @nodes.marks(node, :all_entries),
      registry: @nodes.marks(node, :registry_only),
    }

    marks = if section is some(wanted) { both.in_section(wanted) } else { both.all }
    if marks.is_ending { entries.push(@name(node, parents)) }
    if marks.has_wildcard {
      entries.push(if node == root { "*" } else { "*.{@name(node, parents)}" })
    }

    if marks.is_exception { entries.push("!{@name(node, parents)}") }
  }

  entries.sort()
  entries
}

fn Tree.name(self, node: Size, parents: [Size]) -> Text {
  proved require node < @nodes.count() and node < parents.size
  proved require every child in 1..parents.size { parents[child] < child }

  var labels = List<Text>(), at = node
  while at != root {
    decreases at

    labels.push(@nodes.label(at))
    at = parents[at]
  }

  labels.join(".")
}
