// One entry of a list: `co.uk`, `*.ck` or `!www.ck`.

part proofs/entry

import ./characters { has_delimiter, has_forbidden_byte, has_stray_char }
import ./host
import ./label { Label, TooLong, max_label_size, part_spelling, spelling }
import ./names {
  first_part_size, folded, has_allowed_bytes, has_no_empty_part, is_nearest_start, is_part,
  parent_of,
}
import ./refusal { Problem }
import ./unchanged { has_hidden_char, is_respelled }

pub type Kind = ending | wildcard | exception
pub type Section = registry | private

// The name is spelled as the tree's labels are, and leaves out a wildcard's `*.` or an exception's
// `!`.
pub data Entry { kind: Kind, name: Text }

// An entry as claims see it, with its name in the spelling that's matched.
pub spec data Listed { section: Section, kind: Kind, name: List<u8> }

pub spec fn Entry.listed(self, section: Section) -> Listed {
  Listed { section, kind: @kind, name: folded(@name) }
}

// What an entry's text says.
pub spec fn listed_by(text: [u8], section: Section) -> Listed {
  if text == "*" { return Listed { section, kind: :wildcard, name: [] } }
  if text.starts_with("*.") {
    return Listed { section, kind: :wildcard, name: spelling(text[2..]) }
  }

  if text.starts_with("!") {
    return Listed { section, kind: :exception, name: spelling(text[1..]) }
  }

  Listed { section, kind: :ending, name: spelling(text) }
}

pub spec fn is_lower_ascii(name: [u8]) -> Bool {
  every i in 0..name.size { name[i] < 128 and name[i] is not 'A'..='Z' }
}

pub spec fn is_made_of_labels(name: [u8]) -> Bool {
  has_no_empty_part(name) and is_lower_ascii(name) and every start in 0..name.size {
    not is_nearest_start(name, start, start + max_label_size + 1)
  }
}

// What the builder relies on.
pub spec fn Entry.is_valid(self) -> Bool {
  (@name.is_empty() or is_made_of_labels(@name))
    and has_allowed_bytes(@name)
    and (@kind is not :exception or not parent_of(folded(@name)).is_empty())
}

// What can be wrong with an entry, in the order that it's looked for, and the problem that the
// caller is told of. The first that's found wins.
pub table Flaw    | problem: Problem {
  // `add_label` looks for these in each part in turn, from the left.
  empty_part      | :empty_part
  star            | :misplaced_wildcard
  delimiter       | :bad_character
  long_part       | :long_part
  hidden_char     | :bad_character
  respelled       | :unsafe_spelling

  // Then `Entry.parse` looks for these in the whole name.
  address         | :address
  short_exception | :short_exception
  stray_char      | :bad_character
}

pub fn Entry.parse(text: Str) -> Entry fails Flaw {
  claim if succeeds {
    result.is_valid()
      and every section: Section { result.listed(section) == listed_by(text, section) }
  }

  if text == "*" { return Entry { kind: :wildcard, name: "" } }

  (kind, written) = cut_kind(text)
  name = spell(written)
  last_start = host.part_start(name, name.size)
  if host.is_number(name[last_start..]) { fail :address }
  if kind is :exception and last_start == 0 { fail :short_exception }
  if has_forbidden_byte(name) or has_stray_char(written) { fail :stray_char }
  Entry { kind, name }
}

fn cut_kind(text: Str) -> (Kind, Str) {
  if text.strip_prefix("*.") is some(name) { return (:wildcard, name) }
  if text.strip_prefix("!") is some(name) { return (:exception, name) }
  (:ending, text)
}

fn spell(written: Str) -> Text fails Flaw {
  claim if succeeds {
    is_made_of_labels(result) and folded(result) == spelling(written)
  }

  var name = "", rest = written
  loop {
    invariant rest.is_empty() or folded(name) + spelling(rest) == spelling(written)
    decreases rest.size

    (part, after) = rest.cut('.')
    spec before = name.bytes
    add_label(edit name, part)
    proof adding_a_label(before, name)
    proof spelling_goes_on(before, name, rest, part.size)
    rest = after else return name
    name.push('.')
  }
}

fn add_label(edit name: Text, part: Str) fails Flaw {
  proved require not part.has('.')
  claim if succeeds { not part.is_empty() and has_one_more_label(old name, name) }
  claim if succeeds { folded(name.bytes[old name.size..]) == part_spelling(part) }

  if part.is_empty() { fail :empty_part }
  if part.has('*') { fail :star }
  if has_delimiter(part) { fail :delimiter }
  if part.bytes.ascii() is some(bytes) {
    if bytes.size > max_label_size { fail :long_part }
    for at, byte in bytes {
      invariant name.bytes == (old name).bytes + part.bytes[..at].map(it => it.lower_ascii())

      name.push(byte.lower_ascii())
    }

    return
  }

  label = Label(part) catch TooLong {} { fail :long_part }
  if has_hidden_char(part) { fail :hidden_char }

  // A URL parser keeps `ς`, which `Label` folds to `σ`.
  if is_respelled(part) or part.contains("ς") { fail :respelled }
  text = checked_text(label.bytes())
  name.add(text)
}

// That this passes rests on Unicode's case tables, which the prover can't read.
fn checked_text(label: [u8]) -> Str {
  claim result == label
    and is_lower_ascii(label)
    and not label.has('.')
    and not folded(label).has('.')

  is_plain = label.all(byte => ' ' < byte < 127 and byte is not '.' | 'A'..='Z')
  if is_plain and label.utf8() is some(text) { return text }
  panic("a label is one part, in printable lower-case ASCII")
}
