test "each kind of entry is read, in lower case" {
  expect Entry.parse("Co.UK") == Entry { kind: :ending, name: "co.uk" }
  expect Entry.parse("*.kobe.jp") == Entry { kind: :wildcard, name: "kobe.jp" }
  expect Entry.parse("!www.ck") == Entry { kind: :exception, name: "www.ck" }
  expect Entry.parse("*") == Entry { kind: :wildcard, name: "" }
  expect Entry.parse("1.0xg") == Entry { kind: :ending, name: "1.0xg" }
}

test "a malformed entry is refused" {
  for text in ["", "!", "*.", ".uk", "uk.", "co..uk"] { expect Entry.parse(text) fails :empty_part }
  for text in ["a.*.uk", "*.*.uk", "*a.uk", "!*.uk", "uk.*"] {
    expect Entry.parse(text) fails :misplaced_wildcard
  }

  for text in ["co uk", "!!a.uk", "*.!a.uk", "a.uk/", "a.uk:80", "a\u{0}.uk"] {
    expect Entry.parse(text) fails :bad_character
  }

  for text in ["10.0.0.1", "*.0x7F", "a.0X"] { expect Entry.parse(text) fails :address }
  expect Entry.parse("!uk") fails :short_exception
}

test "an entry that would miss a URL's hosts is refused" {
  for text in ["co.uk\u{a0}org.uk", "co.uk\u{200b}", "co.uk\u{200d}", "\u{80}.uk", "b\u{fffd}.no"] {
    expect Entry.parse(text) fails :bad_character
  }

  for text in ["co。uk", "＊.ck", "*.ｃｋ", "!a\u{30a}l.no", "İzmir.tr", "βόλος.gr"] {
    expect Entry.parse(text) fails :unsafe_spelling
  }
}

test "punctuation is refused in any part of any kind of entry" {
  for text in ["a~b.uk", "*.c$k", "!www.ck,", "é+.uk", "a‐b.uk", "a‿b.uk"] {
    expect Entry.parse(text) fails :bad_character
  }
}

test "an entry that has punctuation and another problem is refused for the other" {
  expect Entry.parse(`"*.ck"`) fails :misplaced_wildcard
  expect Entry.parse("co,.") fails :empty_part
  expect Entry.parse("a,b.1") fails :address
  expect Entry.parse("!uk,") fails :short_exception
  expect Entry.parse("ｃｏ.uk,") fails :unsafe_spelling
  expect Entry.parse("é,.1") fails :address
  expect Entry.parse("{"a".repeat(63)},.uk") fails :long_part
}

test "so is one that has a symbol and another problem" {
  expect Entry.parse("☃..net") fails :empty_part
  expect Entry.parse("☃.1") fails :address
  expect Entry.parse("!☃") fails :short_exception
  expect Entry.parse("co.uk™") fails :unsafe_spelling
  expect Entry.parse("☃".repeat(64)) fails :long_part
}

test "one of a URL's delimiters is reported before any later problem" {
  for text in ["a/b.1", "co:.", "!uk#", "é@.*", "a!b..uk"] {
    expect Entry.parse(text) fails :bad_character
  }
}

test "an entry may have what a URL parser keeps, in either case" {
  expect Entry.parse(each("faß.de", "FAẞ.DE")).name == "xn--fa-hia.de"
  expect Entry.parse("ΒΌΛΟΣ.gr").name == "xn--nxasmq6b.gr"
  expect Entry.parse("\u{dc1}\u{dca}\u{200d}\u{dbb}\u{dd3}.lk").name == "xn--10cl1a0b660p.lk"
}

test "a part may be as long as DNS allows" {
  expect Entry.parse("a".repeat(63)) succeeds
  expect Entry.parse("a".repeat(64)) fails :long_part
  expect Entry.parse("é".repeat(57)) succeeds
  expect Entry.parse("é".repeat(58)) fails :long_part
}
