// A download may break off anywhere, and an ending that's lost joins its owners into one site.

import boundary { BadEntry, Endings }

const list = """
  // A notice comes first, as in the Public Suffix List.

  // ===BEGIN ICANN DOMAINS===
  uk
  co.uk
  // ===END ICANN DOMAINS===
  // ===BEGIN PRIVATE DOMAINS===
  github.io
  // ===END PRIVATE DOMAINS===
  """

test "a list that's cut among its registry entries is refused" {
  cut = list.cut_text("co.uk").0
  expect Endings.parse(cut) fails BadEntry { line: 3, problem: :bad_section, .. }
}

test "so is one that's cut before its first entry" {
  expect Endings.parse(each("", list.cut_text("// ===").0)) fails BadEntry { line: 1, .. }
}
