// One entry of a list: `co.uk`, `*.ck` or `!www.ck`.

import ./host
import ./label { Label, TooLong, max_label_size }

pub type Kind = ending | wildcard | exception

// The name is spelled as the tree's labels are, and leaves out a wildcard's `*.` or an exception's
// `!`.
pub data Entry { kind: Kind, name: Text }

// A bad entry is refused and not skipped, since a lost ending would join its owners into one site.
pub table Problem    | reason: Str {
  empty_part         | "has an empty part"
  long_part          | "has a part of more than 63 bytes, which DNS doesn't allow"
  bad_character      | "has a character that no ending can have"
  misplaced_wildcard | "has a * that isn't the whole first part of a wildcard"
  short_exception    | "is an exception of one part, which would leave no ending"
  address            | "ends in a number, as only an IP address does"
}

pub fn Entry.parse(text: Str) -> Entry fails Problem {
  if text == "*" { return Entry { kind: :wildcard, name: "" } }

  (kind, written) = cut_kind(text)
  var name = ""
  for part in written.split('.') {
    if not name.is_empty() { name.push('.') }
    add_label(edit name, part)
  }

  last_start = host.part_start(name, name.size)
  if host.is_number(name[last_start..]) { fail :address }
  if kind is :exception and last_start == 0 { fail :short_exception }
  Entry { kind, name }
}

fn cut_kind(text: Str) -> (Kind, Str) {
  if text.strip_prefix("*.") is some(name) { return (:wildcard, name) }
  if text.strip_prefix("!") is some(name) { return (:exception, name) }
  (:ending, text)
}

fn add_label(edit name: Text, part: Str) fails Problem {
  if part.is_empty() { fail :empty_part }
  if part.has('*') { fail :misplaced_wildcard }
  if part.has('!') or host.has_forbidden_byte(part) { fail :bad_character }
  if part.bytes.ascii() is some(bytes) and bytes.size <= max_label_size {
    for byte in bytes { name.push(byte.lower_ascii()) }
    return
  }

  label = Label(part) catch TooLong {} { fail :long_part }
  name.add(label.bytes().utf8() else panic("a label is ASCII"))
}
