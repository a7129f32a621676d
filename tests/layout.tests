// However a list's text is laid out, no entry may be lost.

import boundary { BadEntry, Endings }

table LineEnd | text: Str {
  lf          | "\n"
  cr_lf       | "\r\n"
  cr          | "\r"
}

const spaces = spaces_within_a_line()

fn spaces_within_a_line() -> List<Char> {
  chars = List.filled_by(0x1_0000, code => u32(code)).filter_map(code => Char.of(code))
  chars.filter(char => char.is_space() and char is not '\n' | '\r')
}

fn padding(choices: [u8]) -> Text {
  choices.map(choice => "{spaces[Int(choice) % spaces.size]}").join("")
}

// Joining files can leave a byte order mark at the start of any line.
data Line {
  has_mark: Bool,
  before: List<u8>,
  has_entry: Bool,
  after: List<u8>,
  has_comment: Bool,
  end: LineEnd,
}

test "every line's entry is read, and a bad one is reported by its line" (lines: List<Line>) {
  var text = "", entries = List<Text>(), line_count = 0
  for i, line in lines {
    entry: Text = if line.has_entry { "entry{i}.uk" } else { "" }
    comment = if line.has_comment { "// comment.uk" } else { "" }
    mark = if line.has_mark { "\u{feff}" } else { "" }
    written = "{mark}{padding(line.before)}{entry}{padding(line.after)}{comment}{line.end.text}"

    // This would only finish the CR LF of the line before.
    if written == "\n" and text.ends_with("\r") { continue }
    text.add(written)
    line_count += 1
    if line.has_entry { entries.push(entry) }
  }

  if entries.is_empty() {
    expect Endings.parse(text) fails BadEntry { line: 1, problem: :no_entries, .. }
  } else {
    expect Endings.parse(text).entries() == entries.sorted()
  }

  expect Endings.parse("{text}co..uk") fails BadEntry { line, .. } and line == line_count + 1
}

test "each entry is in the section that the markers give it" (lines: List<Line>) {
  var text = "", registry = List<Text>(), private = List<Text>(), is_private = false
  for i, line in lines {
    var words: Text = "entry{i}.uk"
    if not line.has_entry {
      is_private = not is_private
      words = "// ==={if is_private { "BEGIN" } else { "END" }} PRIVATE DOMAINS==="
    } else if is_private {
      private.push(words)
    } else {
      registry.push(words)
    }

    mark = if line.has_mark { "\u{feff}" } else { "" }
    text.add("{mark}{padding(line.before)}{words}{padding(line.after)}{line.end.text}")
  }

  if is_private {
    expect Endings.parse(text) fails BadEntry { line, problem: :bad_section, .. }
      and lines.find_last_where(it => not it.has_entry) == line - 1
    text.add("// ===END PRIVATE DOMAINS===")
  }

  if not lines.any(it => it.has_entry) {
    expect Endings.parse(text) fails BadEntry { line: 1, problem: :no_entries, .. }
    return
  }

  endings = Endings.parse(text)
  expect endings.entries(:registry) == registry.sorted()
  expect endings.entries(:private) == private.sorted()
}
