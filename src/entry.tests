test "each kind of entry is read, in lower case" {
  expect Entry.parse("Co.UK") == Entry { kind: :ending, name: "co.uk" }
  expect Entry.parse("*.kobe.jp") == Entry { kind: :wildcard, name: "kobe.jp" }
  expect Entry.parse("!www.ck") == Entry { kind: :exception, name: "www.ck" }
  expect Entry.parse("*") == Entry { kind: :wildcard, name: "" }
  expect Entry.parse("1.0xg") == Entry { kind: :ending, name: "1.0xg" }
}

fn flaw_of(text: Str) -> Flaw? {
  _ = Entry.parse(text) catch flaw { return flaw }
  none
}

test "flaws are looked for in the order of their table" {
  // There's an entry for each flaw, and all but the last have the next flaw too.
  entries: List<Text> = [
    ".*",
    "/*.uk",
    "{"a".repeat(64)}/.uk",
    "{"é".repeat(64)}\u{200b}.uk",
    "ｃ\u{200b}.uk",
    "ｃ.1",
    "!1",
    "!uk,",
    "uk,",
  ]
  expect entries.map(text => flaw_of(text)?.name else "none") == Flaw.all.map(flaw => flaw.name)
}

test "an earlier part's flaw is found before any of a later part's" {
  expect flaw_of("ｃ..uk") == :respelled
}

test "an entry may have what a URL parser keeps, in either case" {
  expect Entry.parse(each("faß.de", "FAẞ.DE")).name == "xn--fa-hia.de"
  expect Entry.parse("ΒΌΛΟΣ.gr").name == "xn--nxasmq6b.gr"
  expect Entry.parse("\u{dc1}\u{dca}\u{200d}\u{dbb}\u{dd3}.lk").name == "xn--10cl1a0b660p.lk"
}
