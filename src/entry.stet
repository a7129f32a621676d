// One entry of a list: `co.uk`, `*.ck` or `!www.ck`.

import ./host
import ./label { Label, TooLong }

pub type Kind = ending | wildcard | exception

// The labels run from right to left, and leave out a wildcard's `*`.
pub data Entry { kind: Kind, labels: List<Text> }

// A bad entry is refused and not skipped, since a lost ending would join its owners into one site.
pub table Problem    | reason: Str {
  empty_part         | "has an empty part"
  long_part          | "has a part of more than 63 bytes, which DNS doesn't allow"
  bad_character      | "has a character that no ending can have"
  misplaced_wildcard | "has a * that isn't the whole first part of a wildcard"
  short_exception    | "is an exception of one part, which would leave no ending"
  address            | "ends in a number, as only an IP address does"
}

pub fn Entry.parse(text: Str) -> Entry fails Problem {
  if text == "*" { return Entry { kind: :wildcard, labels: [] } }

  (kind, name) = cut_kind(text)
  var labels = name.split('.').list().map(part => label_of(part))
  labels.reverse()
  if host.is_number(labels[0]) { fail :address }
  if kind is :exception and labels.size == 1 { fail :short_exception }
  Entry { kind, labels }
}

fn cut_kind(text: Str) -> (Kind, Str) {
  if text.strip_prefix("*.") is some(name) { return (:wildcard, name) }
  if text.strip_prefix("!") is some(name) { return (:exception, name) }
  (:ending, text)
}

fn label_of(part: Str) -> Text fails Problem {
  if part.is_empty() { fail :empty_part }
  if part.has('*') { fail :misplaced_wildcard }
  if part.has('!') or host.has_forbidden_byte(part) { fail :bad_character }
  label = Label(part) catch TooLong {} { fail :long_part }
  label.bytes().utf8() else panic("a label is ASCII")
}
