import ./label { max_label_size }

fn siblings_named(labels: [Text]) -> Nodes {
  Nodes.new(labels.sorted_by(label => key_of(label)).map(label => Node { label, marks: Marks {} }))
}

fn found_label(nodes: Nodes, part: Str) -> Text? {
  nodes.label(try nodes.find(Siblings { first: 0, end: nodes.count() }, part))
}

test "a label is found only whole, in either case" {
  nodes = siblings_named(["a", "co", "com", "blogspot", "elasticbeanstalk"])
  for part in ["a", "A", "cO", "COM", "BlogSpot", "elasticbeanstalK"] {
    expect found_label(nodes, part) == part.lower_ascii()
  }

  for part in ["b", "aa", "c", "om", "comm", "xom", "blogspo", "elasticbeanstalks"] {
    expect found_label(nodes, part) is none
  }
}

test "labels with the same key are told apart" {
  // These differ only in the bit that the hash takes for letter case.
  expect key_of("aa[") == key_of("aa\{")
  expect found_label(siblings_named(["aa["]), "aa\{") is none
  both = siblings_named(["aa[", "aa\{"])
  for label in ["aa[", "aa\{"] { expect found_label(both, label) == label }
}

test "a search stays among the siblings" {
  nodes = Nodes.new(["a", "b", "c"].map(label => Node { label, marks: Marks {} }))
  middle = Siblings { first: 1, end: 2 }
  expect nodes.find(middle, "b") == 1
  expect nodes.find(middle, "a") is none and nodes.find(middle, "c") is none
  expect nodes.find(Siblings { first: 3, end: 3 }, "c") is none
}

test "blocks of the longest labels read back, with their marks" (marks: Marks) {
  labels = List.filled_by(2 * nodes_per_block + 1, i => i.zero_pad(max_label_size))
  nodes = Nodes.new(labels.map(label => Node { label, marks }))
  for node, label in labels {
    expect nodes.label(node) == label and nodes.marks(node) == marks
  }
}

test "a search finds keys that are bunched far from where it starts" {
  is_low = each(true, false)
  all = List.filled_by(3000, i => "host{i}")
  bunched = all.filter(label => if is_low { key_of(label) < 6000 } else { key_of(label) > 59_000 })
  expect bunched.size > 4 * window

  nodes = siblings_named(bunched)
  for label in all {
    expect (found_label(nodes, label) == label) == bunched.has(label)
  }
}

test "a run of equal keys may be longer than a window" {
  labels = List.filled_by(128, i => "aa{i.to_radix(2, 7).replace("0", "[").replace("1", "\{")}")
  expect labels.all(label => key_of(label) == key_of(labels[0]))

  nodes = siblings_named(labels)
  for label in labels { expect found_label(nodes, label) == label }
}
