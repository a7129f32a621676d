import ./label { max_label_size }

fn nodes_of(
  labels: [Text],
  marks: BothMarks = BothMarks {},
  has_encoded_child: Bool = false,
) -> Nodes {
  var nodes = Nodes.new()
  for label in labels { nodes.push(label, marks, has_encoded_child) }
  nodes.finish()
  nodes
}

fn siblings_named(labels: [Text]) -> Nodes { nodes_of(labels.sorted_by(label => key_of(label))) }

fn found_label(nodes: Nodes, part: Str) -> Text? {
  nodes.label(try nodes.find(Siblings { first: 0, end: nodes.count() }, part, first_word(part)))
}

test "a label is found only whole, in either case" {
  nodes = siblings_named(["a", "co", "com", "blogspot", "elasticbeanstalk"])
  for part in ["a", "A", "cO", "COM", "BlogSpot", "elasticbeanstalK"] {
    expect found_label(nodes, part) == part.lower_ascii()
  }

  for part in ["b", "aa", "c", "om", "comm", "xom", "blogspo", "elasticbeanstalks"] {
    expect found_label(nodes, part) is none
  }
}

// Puts a head on the tail so that the label has this key. Few tails have a head that's fit for it.
fn label_with_key(key: u16, tail: Str) -> Text? {
  var label = concat([[0, 0], tail])
  label.store_le16(0, (key -% key_of_word(label, label.load_le64_padded())) *% unscramble)
  if label.all(byte => byte is 'a'..='z' | '0'..='9') { label.into_text() } else { none }
}

fn labels_with_one_key(prefix: Str, count: Int) -> List<Text> {
  var labels = List<Text>(), n = 0
  while labels.size < count {
    if label_with_key(7, "{prefix}{n.zero_pad(5)}") is some(label) { labels.push(label) }
    n += 1
  }

  labels
}

test "labels with the same key are told apart" {
  // The labels differ in their first, second or third word.
  labels = labels_with_one_key("x".repeat(each(0, 6, 14)), 2)
  expect key_of(labels[0]) == key_of(labels[1])
  expect found_label(siblings_named(labels[..1]), labels[1]) is none
  both = siblings_named(labels)
  for label in labels { expect found_label(both, label) == label }
}

test "a search stays among the siblings" {
  nodes = nodes_of(["a", "b", "c"])
  middle = Siblings { first: 1, end: 2 }
  expect nodes.find(middle, "b", first_word("b")) == 1
  expect nodes.find(middle, "a", first_word("a")) is none
    and nodes.find(middle, "c", first_word("c")) is none
  expect nodes.find(Siblings { first: 3, end: 3 }, "c", first_word("c")) is none
}

test "blocks of the longest labels read back, with their marks" (
  marks: BothMarks,
  has_encoded_child: Bool,
) {
  labels = List.filled_by(2 * nodes_per_block + 1, i => i.zero_pad(max_label_size))
  nodes = nodes_of(labels, marks, has_encoded_child)
  for node, label in labels {
    expect nodes.label(node) == label and nodes.marks(node, :all_entries) == marks.all
    expect nodes.marks(node, :registry_only) == marks.registry
    expect nodes.has_encoded_child(node) == has_encoded_child
  }
}

test "a search finds keys that are bunched far from where it starts" {
  is_low = each(true, false)
  all = List.filled_by(4000, i => "host{i}")
  bunched = all.filter(label => if is_low { key_of(label) < 6000 } else { key_of(label) > 59_000 })
  expect bunched.size > 4 * window

  nodes = siblings_named(bunched)
  for label in all {
    expect (found_label(nodes, label) == label) == bunched.has(label)
  }
}

test "a run of equal keys may be longer than a window" {
  labels = labels_with_one_key("", 2 * window + 1)
  expect labels.all(label => key_of(label) == key_of(labels[0]))

  nodes = siblings_named(labels)
  for label in labels { expect found_label(nodes, label) == label }
}
