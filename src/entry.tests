test "each kind of entry is read from right to left, in lower case" {
  expect Entry.parse("Co.UK") == Entry { kind: :ending, labels: ["uk", "co"] }
  expect Entry.parse("*.kobe.jp") == Entry { kind: :wildcard, labels: ["jp", "kobe"] }
  expect Entry.parse("!www.ck") == Entry { kind: :exception, labels: ["ck", "www"] }
  expect Entry.parse("*") == Entry { kind: :wildcard, labels: [] }
  expect Entry.parse("1.0xg") == Entry { kind: :ending, labels: ["0xg", "1"] }
}

test "a malformed entry is refused" {
  for text in ["", "!", "*.", ".uk", "uk.", "co..uk"] { expect Entry.parse(text) fails :empty_part }
  for text in ["a.*.uk", "*.*.uk", "*a.uk", "!*.uk", "uk.*"] {
    expect Entry.parse(text) fails :misplaced_wildcard
  }

  for text in ["co uk", "!!a.uk", "*.!a.uk", "a.uk/", "a.uk:80", "a\u{0}.uk"] {
    expect Entry.parse(text) fails :bad_character
  }

  for text in ["10.0.0.1", "*.0x7F", "a.0X"] { expect Entry.parse(text) fails :address }
  expect Entry.parse("!uk") fails :short_exception
}

test "a part may be as long as DNS allows" {
  expect Entry.parse("a".repeat(63)) succeeds
  expect Entry.parse("a".repeat(64)) fails :long_part
}
