// A download may break off anywhere, and an ending that's lost joins its owners into one site.

import boundary { BadEntry, Endings }

const list = """
  // A notice comes first, as in the Public Suffix List.

  // ===BEGIN ICANN DOMAINS===
  uk
  co.uk
  // ===END ICANN DOMAINS===
  // ===BEGIN PRIVATE DOMAINS===
  github.io
  // ===END PRIVATE DOMAINS===
  """

test "a list that's cut among its registry entries is refused" {
  cut = list.cut_text("co.uk").0
  expect Endings.parse(cut) fails BadEntry { line: 3, problem: :bad_section, .. }
}

test "so is one that's cut before its first entry" {
  cut = each("", "// a comment", list.cut_text("// ===").0)
  expect Endings.parse(cut) fails BadEntry { line: 1, problem: :no_entries, .. }
  expect "{BadEntry { line: 1, text: "", problem: :no_entries }}"
    == "line 1: the list has no entries"
}

test "empty lists of entries are still accepted" {
  expect Endings([], []).site("shop.com") == "shop.com"
}

test "a cut between the sections leaves no private entries, which a caller can check" {
  cut = list.cut_text(each("// ===BEGIN PRIVATE", "PRIVATE")).0
  expect Endings.parse(cut).entries(:private).is_empty()
}

data Part { is_private: Bool, entry_count: Int where 0 <= it <= 3 }

test "wherever a list is cut, but between two sections, it's refused or has lost no entry" (
  parts: List<Part>,
) {
  line_end = each("\n", "\r\n", "\r")
  var text: Text = "// A notice{line_end}", entries = List<Text>(), gaps = List<(Int, Int)>()
  for i, part in parts.first_items(4) {
    name = if part.is_private { "PRIVATE" } else { "ICANN" }
    text.add("{line_end}// ===BEGIN {name} DOMAINS===")

    // A gap runs from the end of one section's last marker to the end of the next one's first.
    if not entries.is_empty() { gaps[gaps.size - 1].1 = text.size }
    for j in 0..part.entry_count {
      entries.push("e{i}{j}.uk")
      text.add("{line_end}e{i}{j}.uk")
    }

    text.add("{line_end}// ===END {name} DOMAINS===")
    gaps.push((text.size, text.size))
  }

  for size in 0..=text.size {
    if gaps.any(((start, end)) => start <= size < end) { continue }
    endings = Endings.parse(text[..size]) catch _ { continue }
    expect (text[..size], endings.entries()) == (text[..size], entries)
  }

  if not entries.is_empty() { expect Endings.parse(text) succeeds }
}
