// Which entries are refused, for which reason, and how that's reported.

import boundary { BadEntry, Endings, Problem }

fn expect_refused(text: Str, problem: Problem) {
  expect Endings([text]) fails bad and bad == BadEntry { line: 1, text, problem }
}

test "a malformed entry is refused" {
  for text in ["", "!", "*.", ".uk", "uk.", "co..uk"] { expect_refused(text, :empty_part) }
  for text in ["a.*.uk", "*.*.uk", "*a.uk", "!*.uk", "uk.*"] {
    expect_refused(text, :misplaced_wildcard)
  }

  for text in ["co uk", "!!a.uk", "*.!a.uk", "a.uk/", "a.uk:80", "a\u{0}.uk"] {
    expect_refused(text, :bad_character)
  }

  for text in ["10.0.0.1", "*.0x7F", "a.0X"] { expect_refused(text, :address) }
  expect_refused("!uk", :short_exception)
}

test "an entry that would miss a URL's hosts is refused" {
  for text in ["co.uk\u{a0}org.uk", "co.uk\u{200b}", "co.uk\u{200d}", "\u{80}.uk", "b\u{fffd}.no"] {
    expect_refused(text, :bad_character)
  }

  for text in ["co。uk", "＊.ck", "*.ｃｋ", "!a\u{30a}l.no", "İzmir.tr", "βόλος.gr"] {
    expect_refused(text, :unsafe_spelling)
  }
}

test "punctuation is refused in any part of any kind of entry" {
  for text in ["a~b.uk", "*.c$k", "!www.ck,", "é+.uk", "a‐b.uk", "a‿b.uk"] {
    expect_refused(text, :bad_character)
  }
}

test "a part may be as long as DNS allows" {
  expect Endings(["a".repeat(63)]) succeeds
  expect_refused("a".repeat(64), :long_part)
  expect Endings(["é".repeat(57)]) succeeds
  expect_refused("é".repeat(58), :long_part)
}

// The second of each pair is what ICU's UTS 46 parser makes of the first.
test "an entry that a URL parser would respell is refused, and its ASCII form works" {
  (entry, parsed) = each(
    ("c\u{ad}o.uk", "co.uk"),
    ("co.uk\u{200b}", "co.uk"),
    ("co。uk", "co.uk"),
    ("ｃｏ.uk", "co.uk"),
    ("a\u{30a}lesund.no", "xn--lesund-hua.no"),
    ("İzmir.tr", "xn--izmir-7fd.tr"),
    ("βόλος.gr", "xn--nxasmm1c.gr"),
  )
  expect Endings([entry]) fails BadEntry { line: 1, .. }
  expect not Endings([parsed]).is_same_site("ann.{parsed}", "bob.{parsed}")
}

test "an entry with stray punctuation is refused" {
  entry = each("co.uk,", `"co.uk"`, "'co.uk'", "co.uk;", "co.uk,com.au", "“co.uk”", "co.uk、")
  expect Endings.parse(entry) fails BadEntry { line: 1, problem: :bad_character, .. }
  expect Endings([entry]) fails BadEntry { line: 1, problem: :bad_character, .. }
}

test "an entry with a stray symbol is refused, even if it doesn't show on screen" {
  entry = "co.uk{each("\u{fffc}", "\u{fffb}", "\u{2800}", "\u{e000}", "©")}"
  expect Endings.parse("uk\n{entry}") fails BadEntry { line: 2, problem: :bad_character, .. }
  expect Endings(["uk"], [entry]) fails BadEntry { line: 2, problem: :bad_character, .. }
}

test "an ending that really has a symbol is listed in its xn-- form" {
  expect Endings.parse("☃.net") fails BadEntry { problem: :bad_character, .. }
  expect Endings.parse("xn--n3h.net").split("ann.☃.net")?.ending == "☃.net"
}

test "an ending that really has punctuation is listed in its xn-- form" {
  endings = Endings(["_a-1.uk", "xn--qei.ws", "xn--collegi-xma.cat"])
  expect endings.site("www.ann.col·legi.cat") == "ann.col·legi.cat"
  expect Endings(["col·legi.cat"]) fails BadEntry { problem: :bad_character, .. }
}

test "an entry may have letters, marks and numbers of any script, and its comment anything" {
  expect Endings.parse(each("公司.cn", "भारत", "३.भारत", "co.uk // © 2023")).entries().size == 1
}

test "an entry that has a comma or a quote, and another problem, is refused for the other" {
  expect_refused(`"*.ck"`, :misplaced_wildcard)
  expect_refused("co,.", :empty_part)
  expect_refused("a,b.1", :address)
  expect_refused("!uk,", :short_exception)
  expect_refused("ｃｏ.uk,", :unsafe_spelling)
  expect_refused("é,.1", :address)
  expect_refused("{"a".repeat(63)},.uk", :long_part)
}

test "an entry that has a symbol and another problem is refused for the other" {
  expect_refused("☃..net", :empty_part)
  expect_refused("☃.1", :address)
  expect_refused("!☃", :short_exception)
  expect_refused("co.uk™", :unsafe_spelling)
  expect_refused("☃".repeat(64), :long_part)
}

test "one of a URL's delimiters is reported before any later problem" {
  for text in ["a/b.1", "co:.", "!uk#", "é@.*", "a!b..uk"] { expect_refused(text, :bad_character) }
}

test "a bad entry is reported with its line" {
  bad = BadEntry { line: 3, text: "co..uk", problem: :empty_part }
  expect Endings.parse("// First\n\nco..uk") fails BadEntry { line: 3, text: "co..uk", .. }
  expect Endings(["uk", ""]) fails BadEntry { line: 2, problem: :empty_part, .. }
  expect Endings.parse("com net") fails BadEntry { problem: :bad_character, .. }
  expect "{bad}" == `line 3: "co..uk" has an empty part`
}

test "punctuation is reported in an entry, and not in a comment before it" {
  expect Endings.parse("com\n// \"a\", b;\n(co.uk)") fails BadEntry {
    line: 3,
    problem: :bad_character,
    ..,
  }

  expect Endings(["com", "uk", "(co.uk)"]) fails BadEntry { line: 3, problem: :bad_character, .. }
}

test "a bad entry's place counts through the registry entries and on through the private ones" {
  expect Endings(["com", "io"], ["a.io,"]) fails BadEntry { line: 3, problem: :bad_character, .. }
  expect Endings(["com", "io,"], ["a.io,"]) fails BadEntry { line: 2, .. }
}

test "a bad entry prints its line, its text and its reason" {
  (text, reason) = each(
    ("co.uk,", "has a character that no ending can have"),
    ("!uk", "is an exception of one part, which would leave no ending"),
    ("10.0.0.1", "ends in a number, as only an IP address does"),
  )
  expect Endings.parse(text) fails bad and "{bad}" == "line 1: \"{text}\" {reason}"
}
