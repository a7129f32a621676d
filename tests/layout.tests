// However a list's text is laid out, no entry may be lost or put in the wrong section.

import boundary { BadEntry, Endings }
import ./markers { begin_icann, begin_private, end_icann, end_private, list_of }

test "a list may have a byte order mark and CR LF" {
  expect Endings.parse("\u{feff}co.uk\r\n\r\n  *.ck\r\n").site("a.b.co.uk") == "b.co.uk"
}

test "a comment ends at a lone CR" {
  expect not Endings.parse("// Britain\rco.uk\r").is_same_site("ann.co.uk", "bob.co.uk")
}

test "Unicode's line separator doesn't end a line" {
  expect Endings.parse("com // note\u{2028}co.uk").entries() == ["com"]
  expect Endings.parse("// note\u{2028}co.uk") fails BadEntry { problem: :no_entries, .. }
  expect Endings.parse("com\u{2028}co.uk") fails BadEntry { line: 1, problem: :bad_character, .. }
}

test "a no-break space or a joined file's byte order mark isn't part of an entry" {
  endings = Endings.parse(each("co.uk\u{a0}", "com\n\u{feff}co.uk"))
  expect not endings.is_same_site("ann.co.uk", "bob.co.uk")
}

test "an entry outside a private section is a registry's, in an ICANN section or not" {
  endings = Endings.parse(
    list_of(
      each(
        "BEGIN_ICANN uk co.uk END_ICANN BEGIN github.io END",
        "BEGIN_ICANN uk co.uk END_ICANN",
        "uk BEGIN_ICANN END_ICANN co.uk",
        "BEGIN github.io END BEGIN_ICANN uk END_ICANN BEGIN_ICANN co.uk END_ICANN",
      )
    )
  )
  expect endings.split("ann.co.uk")?.ending == "co.uk" and endings.origin("ann.co.uk") == :registry
}

test "a list may have several private sections, however it's laid out" {
  list = list_of("BEGIN a.io END b.io BEGIN c.io END")
    .replace("// ", each("// ", " \t// ", "\u{feff}\u{a0}// "))
    .replace("\n", each("\n", "\r\n", "\r", "  \r\n"))
  endings = Endings.parse(list)
  expect endings.entries(:registry) == ["b.io"] and endings.entries(:private) == ["a.io", "c.io"]
}

test "a marker after an entry is a comment" {
  expect Endings.parse("a.io {begin_private}\nb.io").entries(:registry) == ["a.io", "b.io"]
}

test "a line that's only like a marker is a comment" {
  marker = each(begin_private, end_private, begin_icann, end_icann)
  line = each(
    marker.lower_ascii(),
    marker.replace("// ", "//"),
    marker.replace("// ", "//  "),
    marker.replace("DOMAINS", "NAMES"),
    "/{marker}",
    "{marker}=",
    "{marker} // More",
  )
  expect Endings.parse("{line}\na.io").entries(:registry) == ["a.io"]
  expect Endings.parse("{begin_private}\n{line}\na.io\n{end_private}").entries(:private) == ["a.io"]
}

test "the entries between two mistyped markers are a registry's" {
  endings = Endings.parse(list_of("com BEGIN github.io END").replace("// ", "//"))
  expect endings.entries(:private).is_empty() and endings.origin("ann.github.io") == :registry
}

table LineEnd | text: Str {
  lf          | "\n"
  cr_lf       | "\r\n"
  cr          | "\r"
}

const spaces = spaces_within_a_line()

fn spaces_within_a_line() -> List<Char> {
  chars = List.filled_by(0x1_0000, code => u32(code)).filter_map(code => Char.of(code))
  chars.filter(char => char.is_space() and char is not '\n' | '\r')
}

fn padding(choices: [u8]) -> Text {
  choices.map(choice => "{spaces[Int(choice) % spaces.size]}").join("")
}

// Joining files can leave a byte order mark at the start of any line.
data Line {
  has_mark: Bool,
  before: List<u8>,
  has_entry: Bool,
  after: List<u8>,
  has_comment: Bool,
  end: LineEnd,
}

test "every line's entry is read, and a bad one is reported by its line" (lines: List<Line>) {
  var text = "", entries = List<Text>(), line_count = 0
  for i, line in lines {
    entry: Text = if line.has_entry { "entry{i}.uk" } else { "" }
    comment = if line.has_comment { "// comment.uk" } else { "" }
    mark = if line.has_mark { "\u{feff}" } else { "" }
    written = "{mark}{padding(line.before)}{entry}{padding(line.after)}{comment}{line.end.text}"

    // This would only finish the CR LF of the line before.
    if written == "\n" and text.ends_with("\r") { continue }
    text.add(written)
    line_count += 1
    if line.has_entry { entries.push(entry) }
  }

  if entries.is_empty() {
    expect Endings.parse(text) fails BadEntry { line: 1, problem: :no_entries, .. }
  } else {
    expect Endings.parse(text).entries() == entries.sorted()
  }

  expect Endings.parse("{text}co..uk") fails BadEntry { line, .. } and line == line_count + 1
}

test "each entry is in the section that the markers give it" (lines: List<Line>) {
  var text = "", registry = List<Text>(), private = List<Text>(), is_private = false
  for i, line in lines {
    var words: Text = "entry{i}.uk"
    if not line.has_entry {
      is_private = not is_private
      words = if is_private { begin_private } else { end_private }
    } else if is_private {
      private.push(words)
    } else {
      registry.push(words)
    }

    mark = if line.has_mark { "\u{feff}" } else { "" }
    text.add("{mark}{padding(line.before)}{words}{padding(line.after)}{line.end.text}")
  }

  if is_private {
    expect Endings.parse(text) fails BadEntry { line, problem: :bad_section, .. }
      and lines.find_last_where(it => not it.has_entry) == line - 1
    text.add(end_private)
  }

  if not lines.any(it => it.has_entry) {
    expect Endings.parse(text) fails BadEntry { line: 1, problem: :no_entries, .. }
    return
  }

  endings = Endings.parse(text)
  expect endings.entries(:registry) == registry.sorted()
  expect endings.entries(:private) == private.sorted()
}
