test "each kind of entry is read, in lower case" {
  expect Entry.parse("Co.UK") == Entry { kind: :ending, name: "co.uk" }
  expect Entry.parse("*.kobe.jp") == Entry { kind: :wildcard, name: "kobe.jp" }
  expect Entry.parse("!www.ck") == Entry { kind: :exception, name: "www.ck" }
  expect Entry.parse("*") == Entry { kind: :wildcard, name: "" }
  expect Entry.parse("1.0xg") == Entry { kind: :ending, name: "1.0xg" }
}

test "an entry may have what a URL parser keeps, in either case" {
  expect Entry.parse(each("faß.de", "FAẞ.DE")).name == "xn--fa-hia.de"
  expect Entry.parse("ΒΌΛΟΣ.gr").name == "xn--nxasmq6b.gr"
  expect Entry.parse("\u{dc1}\u{dca}\u{200d}\u{dbb}\u{dd3}.lk").name == "xn--10cl1a0b660p.lk"
}
