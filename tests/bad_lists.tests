// Lists that are refused though each entry is good: those whose markers don't pair up, and those
// with no entry.

import boundary { BadEntry, Endings, Problem }
import ./markers { begin_icann, begin_private, end_icann, end_private, list_of }

fn refusal(words: Str) -> (Int, Problem)? {
  _ = Endings.parse(list_of(words)) catch bad { return (bad.line, bad.problem) }
  none
}

test refusal {
  "BEGIN END BEGIN END"      => (1, :no_entries)
  "BEGIN END BEGIN a.io END" => none
  "BEGIN github.io END"      => none
  "com END"                  => (2, :bad_section)
  "com BEGIN a.io"           => (2, :bad_section)
  "BEGIN a.io BEGIN END"     => (3, :bad_section)
  "BEGIN END END"            => (3, :bad_section)
  "BEGIN END BEGIN"          => (3, :bad_section)
  "BEGIN a..io"              => (2, :empty_part)
  "a..io END"                => (1, :empty_part)
  "END a..io"                => (1, :bad_section)
}

test "the ICANN markers pair up as the private ones do" {
  expect refusal("BEGIN_ICANN uk co.uk") == (1, :bad_section)
  expect refusal("BEGIN_ICANN uk BEGIN github.io END") == (3, :bad_section)
  expect refusal("BEGIN_ICANN uk BEGIN_ICANN END_ICANN") == (3, :bad_section)
  expect refusal("BEGIN a.io BEGIN_ICANN uk END_ICANN END") == (3, :bad_section)
  expect refusal("BEGIN_ICANN uk END") == (3, :bad_section)
  expect refusal("BEGIN github.io END_ICANN") == (3, :bad_section)
  expect refusal("uk END_ICANN") == (2, :bad_section)
  expect refusal("BEGIN_ICANN uk co.") == (3, :empty_part)
  expect refusal("BEGIN_ICANN END_ICANN") == (1, :no_entries)
  expect refusal("BEGIN_ICANN") == (1, :bad_section)
}

test "a bad marker is reported with its text" {
  marker = each(begin_private, end_private, begin_icann, end_icann)
  expect Endings.parse("com\r\n \t{marker} \r\n") fails BadEntry { line: 2, text, .. }
    and text == marker
}

test "a bad marker prints its line, its text and its reason" {
  expect Endings.parse("uk\n{end_icann}") fails bad
    and "{bad}"
      == "line 2: \"{end_icann}\" doesn't pair up, as each section's BEGIN and END have to"
}

test "a mistyped BEGIN leaves its END unpaired" {
  mistyped = begin_private.replace("// ", "//")
  list = "com\n{mistyped}\ngithub.io\n{end_private}"
  expect Endings.parse(list) fails BadEntry { line: 4, problem: :bad_section, .. }
}

// A download may break off anywhere, and an ending that's lost joins its owners into one site.
const download: Text = "// A notice comes first, as in the Public Suffix List.\n\n"
  + list_of("BEGIN_ICANN uk co.uk END_ICANN BEGIN github.io END")

test "a list that's cut among its registry entries is refused" {
  cut = download.cut_text("co.uk").0
  expect Endings.parse(cut) fails BadEntry { line: 3, problem: :bad_section, .. }
}

test "a list that's cut before its first entry is refused" {
  cut = each("", "// a comment", download.cut_text(begin_icann).0)
  expect Endings.parse(cut) fails BadEntry { line: 1, problem: :no_entries, .. }
  expect "{BadEntry { line: 1, text: "", problem: :no_entries }}"
    == "line 1: the list has no entries"
}

test "two empty lists of entries are accepted, unlike a text with no entry" {
  expect Endings([], []).site("shop.com") == "shop.com"
}

test "a cut between the sections leaves no private entries, which a caller can check" {
  cut = download.cut_text(each(begin_private, "PRIVATE")).0
  expect Endings.parse(cut).entries(:private).is_empty()
}

data Part { is_private: Bool, entry_count: Int where 0 <= it <= 3 }

test "wherever a list is cut, but between two sections, it's refused or has lost no entry" (
  parts: List<Part>,
) {
  line_end = each("\n", "\r\n", "\r")
  var text: Text = "// A notice{line_end}", entries = List<Text>(), gaps = List<(Int, Int)>()
  for i, part in parts.first_items(4) {
    (begin, end) = if part.is_private {
      (begin_private, end_private)
    } else {
      (begin_icann, end_icann)
    }

    text.add("{line_end}{begin}")

    // A gap runs from the end of one section's last marker to the end of the next one's first.
    if not entries.is_empty() { gaps[gaps.size - 1].1 = text.size }
    for j in 0..part.entry_count {
      entries.push("e{i}{j}.uk")
      text.add("{line_end}e{i}{j}.uk")
    }

    text.add("{line_end}{end}")
    gaps.push((text.size, text.size))
  }

  for size in 0..=text.size {
    if gaps.any(((from, to)) => from <= size < to) { continue }
    endings = Endings.parse(text[..size]) catch _ { continue }
    expect (text[..size], endings.entries()) == (text[..size], entries)
  }

  if not entries.is_empty() { expect Endings.parse(text) succeeds }
}
