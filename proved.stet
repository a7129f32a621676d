// What would hurt a browser's users, proved of the public calls. These are about hosts in ASCII,
// which is how a URL parser gives them.

import ./boundary { Endings, Scope }
import ./src/label { ascii_is_spelled_by_folding }
import ./src/names {
  first_part_size, folded, has_allowed_bytes, has_no_empty_part, has_part_at, is_ascii,
  is_domain_name, is_start, is_under, without_final_dot,
}
import ./src/rules { in_scope, is_match }
import ./src/tree

// Say that `a` has a part at `owner`, just before a shared ending, and that no exception covers it.
// Then every host of its site has that same part before that same ending.
pub proof fn owners_stay_apart(
  endings: Endings,
  scope: Scope,
  a: Str,
  b: Str,
  owner: Size,
  ending: Size,
) {
  spec list = in_scope(endings.listed(), scope)
  spec name = without_final_dot(a)

  require is_ascii(a) and is_ascii(b) and is_domain_name(name)
  require ending < name.size and has_part_at(name, owner, ending - 1)
  require is_match(list, folded(name)[ending..])
  require every entry in list {
    entry.kind is not :exception or not is_under(folded(name), entry.name)
  }

  spec at = b.size - (a.size - owner)
  claim if endings.is_same_site(a, b, scope) {
    is_start(b, at) and a.bytes[owner..].equals_no_case_ascii(b.bytes[at..])
  }

  if not endings.is_same_site(a, b, scope) { return }
  a_name_is_under_its_last_parts(name, 0, ending)
  rules.the_longest_match_wins(list, folded(name), folded(name)[ending..])
  ascii_is_spelled_by_folding(name, 0)
  if endings.split(a, scope) is some(pieces) {
    ascii_is_spelled_by_folding(name, a.size - pieces.ending.size)
    if pieces.site is some(site) and endings.site(b, scope) is some(other) {
      alike_from_a_later_part(a, a.size - site.size, b, b.size - other.size, owner)
    }
  }
}

// Changing the case of a host's letters doesn't change whether it's split, or where.
pub proof fn case_makes_no_difference(endings: Endings, scope: Scope, a: Str, b: Str) {
  require is_ascii(a) and is_ascii(b) and a.bytes.equals_no_case_ascii(b)
  claim endings.split(a, scope)?.ending.size == endings.split(b, scope)?.ending.size

  (name, other) = (without_final_dot(a), without_final_dot(b))
  prove name.equals_no_case_ascii(other) and other.equals_no_case_ascii(name)
  if is_domain_name(name) { a_domain_name_in_any_case(name, other) }
  if endings.split(a, scope) is some(pieces) and endings.split(b, scope) is some(other_pieces) {
    names.folding_ignores_only_case(name, other)
    ascii_is_spelled_by_folding(name, 0)
    ascii_is_spelled_by_folding(other, 0)
  }
}

proof fn a_name_is_under_its_last_parts(name: [u8], from: Int, start: Int) {
  require has_no_empty_part(name) and has_allowed_bytes(name)
  require is_start(name, from) and is_start(name, start) and from <= start
  decreases start - from
  claim is_under(folded(name)[from..], folded(name)[start..])

  if from < start {
    end = from + first_part_size(name[from..])
    names.folding_a_part(name, from, end)
    a_name_is_under_its_last_parts(name, end + 1, start)
  }
}

proof fn alike_from_a_later_part(a: [u8], i: Int, b: [u8], j: Int, later: Int) {
  require is_start(a, i) and is_start(b, j) and a[i..].equals_no_case_ascii(b[j..])
  require is_start(a, later) and i <= later

  spec at = b.size - (a.size - later)
  claim is_start(b, at) and a[later..].equals_no_case_ascii(b[at..])
}

proof fn a_domain_name_in_any_case(a: [u8], b: [u8]) {
  require is_ascii(a) and is_domain_name(a) and a.equals_no_case_ascii(b)
  claim is_domain_name(b)
}
