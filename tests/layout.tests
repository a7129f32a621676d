// However a list's text is laid out, no entry may be lost.

import boundary { BadEntry, Endings }

table LineEnd | text: Str {
  lf          | "\n"
  cr_lf       | "\r\n"
  cr          | "\r"
}

table Padding | text: Str {
  nothing     | ""
  space       | " "
  tab         | "\t"
}

data Line { before: Padding, has_entry: Bool, after: Padding, has_comment: Bool, end: LineEnd }

test "every line's entry is read, and a bad one is reported by its line" (lines: List<Line>) {
  var text = "", entries = List<Text>(), line_count = 0
  for i, line in lines {
    entry: Text = if line.has_entry { "entry{i}.uk" } else { "" }
    comment = if line.has_comment { "// comment.uk" } else { "" }
    written = "{line.before.text}{entry}{line.after.text}{comment}{line.end.text}"

    // This would only finish the CR LF of the line before.
    if written == "\n" and text.ends_with("\r") { continue }
    text.add(written)
    line_count += 1
    if line.has_entry { entries.push(entry) }
  }

  expect Endings.parse(text).entries() == entries.sorted()
  expect Endings.parse("{text}co..uk") fails BadEntry { line, .. } and line == line_count + 1
}
