fn expect_children_in_level_order(child_counts: [Size]) {
  shape = Shape.new(child_counts)
  var first = 1
  for node, count in child_counts {
    expect shape.children(node) == Siblings { first, end: first + count }
    first += count
  }
}

test "child counts are written in unary" {
  // From the right: 110 for the root, 0, 1110, and a 0 for each of three leaves.
  expect Shape.new([2, 0, 3, 0, 0, 0]).words == [0b000_0111_0_011]
}

test "a lone root has no children" { expect_children_in_level_order([0]) }

test "each node finds its children" (root: u8, counts: List<u8>) {
  expect_children_in_level_order([Size(root)] + counts.map(count => Size(count)))
}

test "runs are found across words and samples" {
  count = each(0, 1, 2, 62, 63, 64, 65, 127, 128, 1000)
  gap = each(1, 3, 16, 17, 70)
  expect_children_in_level_order(List.filled_by(200, node => if node % gap == 0 {
    count
  } else {
    0
  }))
}

test "a shape takes two bits for each node, and half a byte for its samples" {
  node_count = 6400
  shape = Shape(List.filled_by(node_count, node => Int(node < node_count - 1)))
  expect 64 * shape.words.size == 2 * node_count
  expect 8 * shape.size_in_bytes() <= 6 * node_count + 200
}
