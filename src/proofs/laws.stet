// The lemmas behind the laws in proved.stet.

part of proved

proof fn same_entries_answer_alike(
  a: Endings,
  a_scope: Scope,
  b: Endings,
  b_scope: Scope,
  host: Str,
) {
  spec a_list = in_scope(a.listed(), a_scope)
  spec b_list = in_scope(b.listed(), b_scope)

  require have_the_same_entries(a_list, b_list)

  claim a.split(host, a_scope) == b.split(host, b_scope)
  claim a.origin(host, a_scope) == b.origin(host, b_scope)

  name = spelling(without_final_dot(host))
  rules.only_the_entries_matter(a_list, b_list, name)
  rules.only_the_entries_matter(
    in_scope(a_list, :registry_only),
    in_scope(b_list, :registry_only),
    name,
  )
  same_endings_split_alike(a, a_scope, b, b_scope, host)
}

proof fn same_endings_split_alike(
  a: Endings,
  a_scope: Scope,
  b: Endings,
  b_scope: Scope,
  host: Str,
) {
  spec name = without_final_dot(host)

  require ending_of(in_scope(a.listed(), a_scope), spelling(name))
    == ending_of(in_scope(b.listed(), b_scope), spelling(name))

  claim a.split(host, a_scope) == b.split(host, b_scope)

  if a.split(host, a_scope) is some(pieces) and b.split(host, b_scope) is some(others) {
    tree.spellings_tell_starts_apart(
      name,
      host.size - pieces.ending.size,
      host.size - others.ending.size,
    )
  }
}

proof fn a_parent_in_the_site_has_that_site(endings: Endings, host: Str, parent: Str) {
  require is_ascii(host) and is_ascii(parent) and ends_in_parts(host, parent)
  require endings.site(host) is some(site) and parent.size >= site.size
  claim endings.site(parent) is not none and endings.is_same_site(host, parent)

  (name, other) = (without_final_dot(host), without_final_dot(parent))
  at = host.size - parent.size
  a_domain_name_in_any_case(name[at..], other)
  names.folding_ignores_only_case(name[at..], other)
  prove folded(other) == folded(name)[at..]
  ascii_is_spelled_by_folding(name, 0)
  ascii_is_spelled_by_folding(other, 0)
  if endings.split(host) is some(pieces) and endings.split(parent) is some(others) {
    ascii_is_spelled_by_folding(name, host.size - pieces.ending.size)
    ascii_is_spelled_by_folding(other, parent.size - others.ending.size)
    a_name_is_under_its_last_parts(name, 0, at)
    parts_before_the_site_change_nothing(
      in_scope(endings.listed(), :all_entries),
      folded(name),
      folded(other),
    )
    prove pieces.ending.size == others.ending.size
    prove pieces.site?.size == others.site?.size
  }
}

proof fn a_shared_domain_is_not_wild(endings: Endings, host: Str, domain: Str) {
  require is_ascii(host) and is_ascii(domain) and endings.cookie_reach(host, domain) is :shared

  spec parent = domain.trim_prefix(".")
  claim not is_wild(endings.listed(), spelling(without_final_dot(parent)))

  (name, other) = (without_final_dot(host), without_final_dot(parent))
  at = host.size - parent.size
  prove is_domain_name(name[at..])
  spelled_alike(name[at..], other)
  ascii_is_spelled_by_folding(name, 0)
  if at > 0 {
    a_name_is_under_its_last_parts(name, 0, at)
    no_wildcard_is_inside_a_site(endings.listed(), folded(name), folded(name)[at..])
  }
}

proof fn no_wildcard_is_inside_a_site(list: [Listed], name: [u8], parent: [u8]) {
  require is_under(name, parent) and name != parent and ending_of(list, name).size < parent.size
  decreases name.size
  claim not is_wild(list, parent)

  if parent_of(name) != parent { no_wildcard_is_inside_a_site(list, parent_of(name), parent) }
}

proof fn an_unlisted_part_keeps_the_site(endings: Endings, host: Str, parent: Str) {
  spec name = without_final_dot(host)
  spec other = without_final_dot(parent)

  require is_ascii(host) and is_ascii(parent) and is_domain_name(name) and parent_of(host) == parent
  require every entry in endings.listed() { entry.name != folded(name) }
  require endings.site(parent) is not none and not is_wild(endings.listed(), spelling(other))

  claim endings.site(host) == endings.site(parent)

  at = host.size - parent.size
  prove other == name[at..] and has_part_at(name, 0, at - 1)
  names.folding_a_part(name, 0, at - 1)
  names.joined_comes_apart(folded(name[..at - 1]), folded(name)[at..])
  prove ending_of(endings.listed(), spelling(name)) == ending_of(endings.listed(), spelling(other))
  if endings.split(host) is some(pieces) and endings.split(parent) is some(others) {
    ascii_is_spelled_by_folding(name, host.size - pieces.ending.size)
    ascii_is_spelled_by_folding(other, parent.size - others.ending.size)
    prove pieces.ending.size == others.ending.size
    prove pieces.site?.size == others.site?.size
  }
}

proof fn spelled_alike(a: [u8], b: [u8]) {
  require is_ascii(a) and is_domain_name(a) and is_ascii(b) and a.equals_no_case_ascii(b)
  claim spelling(a) == spelling(b)

  ascii_is_spelled_by_folding(a, 0)
  ascii_is_spelled_by_folding(b, 0)
}

proof fn parts_before_the_site_change_nothing(list: [Listed], name: [u8], parent: [u8]) {
  require is_under(name, parent) and ending_of(list, name).size < parent.size
  decreases name.size
  claim ending_of(list, parent) == ending_of(list, name)

  if name != parent {
    parts_before_the_site_change_nothing(list, parent_of(name), parent)
  }
}

proof fn a_name_is_under_its_last_parts(name: [u8], from: Int, start: Int) {
  require has_no_empty_part(name) and has_allowed_bytes(name)
  require is_start(name, from) and is_start(name, start) and from <= start
  decreases start - from
  claim is_under(folded(name)[from..], folded(name)[start..])

  if from < start {
    end = from + first_part_size(name[from..])
    a_name_is_under_its_last_parts(name, end + 1, start)
  }
}

proof fn alike_from_a_later_part(a: [u8], i: Int, b: [u8], j: Int, later: Int) {
  require is_start(a, i) and is_start(b, j) and a[i..].equals_no_case_ascii(b[j..])
  require is_start(a, later) and i <= later

  spec at = b.size - (a.size - later)
  claim is_start(b, at) and a[later..].equals_no_case_ascii(b[at..])
}

proof fn a_domain_name_in_any_case(a: [u8], b: [u8]) {
  require is_ascii(a) and is_domain_name(a) and a.equals_no_case_ascii(b)
  claim is_domain_name(b)
}
