import ./words { first_word }

test "an ending is found only by its whole name" {
  var shortcuts = Shortcuts(2)
  shortcuts.offer(first_word("com.br"), 65_535)
  shortcuts.offer(first_word("uk"), 1)
  expect shortcuts.find(first_word("COM.br")) == 65_535 and shortcuts.find(first_word("uk")) == 1
  for name in ["u", "uka", "com.b", "com.bra", "com.brazil"] {
    expect shortcuts.find(first_word(name)) is none
  }
}

test "an ending that doesn't fit gets no shortcut" {
  var shortcuts = Shortcuts(0)
  shortcuts.offer(first_word("far"), 65_536)
  for node in 1..20 { shortcuts.offer(first_word("n{node}"), node) }
  expect shortcuts.find(first_word("far")) is none
  for node in 1..20 {
    expect shortcuts.find(first_word("n{node}")) == if node <= bucket_size { node } else { none }
  }
}

test "the shortcuts take at most 11 bytes for each ending" {
  expect Shortcuts(10_000).size_in_bytes() <= 11 * 10_000
}
