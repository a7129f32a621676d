// What would hurt a browser's users, proved of the public calls. The first five are about hosts in
// ASCII, which is how a URL parser gives them.

part src/proofs/laws

import ./boundary { Endings, Scope }
import ./src/entry { Listed }
import ./src/label { ascii_is_spelled_by_folding, spelling }
import ./src/names {
  first_part_size, folded, has_allowed_bytes, has_no_empty_part, has_part_at, is_ascii,
  is_domain_name, is_start, is_under, without_final_dot, without_first_dot, ends_in_parts,
  parent_of,
}
import ./src/rules { ending_of, have_the_same_entries, in_scope, is_match, is_wild }
import ./src/tree

// Say that `a` has a part at `owner`, just before a shared ending, and that no exception covers it.
// Then every host of its site has that same part before that same ending.
pub proof fn owners_stay_apart(
  endings: Endings,
  scope: Scope,
  a: Str,
  b: Str,
  owner: Size,
  ending: Size,
) {
  spec list = in_scope(endings.listed(), scope)
  spec name = without_final_dot(a)

  require is_ascii(a) and is_ascii(b) and is_domain_name(name)
  require ending < name.size and has_part_at(name, owner, ending - 1)
  require is_match(list, folded(name)[ending..])
  require every entry in list {
    entry.kind is not :exception or not is_under(folded(name), entry.name)
  }

  spec at = b.size - (a.size - owner)
  claim if endings.is_same_site(a, b, scope) {
    is_start(b, at) and a.bytes[owner..].equals_no_case_ascii(b.bytes[at..])
  }

  if not endings.is_same_site(a, b, scope) { return }
  a_name_is_under_its_last_parts(name, 0, ending)
  rules.the_longest_match_wins(list, folded(name), folded(name)[ending..])
  ascii_is_spelled_by_folding(name, 0)
  if endings.split(a, scope) is some(pieces) {
    ascii_is_spelled_by_folding(name, a.size - pieces.ending.size)
    if pieces.site is some(site) and endings.site(b, scope) is some(other) {
      alike_from_a_later_part(a, a.size - site.size, b, b.size - other.size, owner)
    }
  }
}

// Changing the case of a host's letters doesn't change whether it's split, or where, or its origin.
pub proof fn case_makes_no_difference(endings: Endings, scope: Scope, a: Str, b: Str) {
  require is_ascii(a) and is_ascii(b) and a.bytes.equals_no_case_ascii(b)
  claim endings.split(a, scope)?.ending.size == endings.split(b, scope)?.ending.size
  claim endings.origin(a, scope) == endings.origin(b, scope)

  (name, other) = (without_final_dot(a), without_final_dot(b))
  prove name.equals_no_case_ascii(other) and other.equals_no_case_ascii(name)
  if is_domain_name(name) { a_domain_name_in_any_case(name, other) }
  if endings.split(a, scope) is some(pieces) and endings.split(b, scope) is some(other_pieces) {
    names.folding_ignores_only_case(name, other)
    ascii_is_spelled_by_folding(name, 0)
    ascii_is_spelled_by_folding(other, 0)
  }
}

// A cookie is only shared with a domain that has a site of its own, which is the host's. So that
// domain is no ending, and by `owners_stay_apart` it has the host's owner.
pub proof fn a_cookie_stays_in_its_site(endings: Endings, host: Str, domain: Str) {
  require is_ascii(host) and is_ascii(domain) and endings.cookie_reach(host, domain) is :shared

  spec name = domain.trim_prefix(".")
  claim endings.site(name) is not none and endings.is_same_site(host, name)

  a_parent_in_the_site_has_that_site(endings, host, name)
}

// A shared cookie also goes to each host that's one part longer than its domain. Unless an entry
// has that host's very name, it's in the sender's site.
pub proof fn a_cookie_reaches_its_own_hosts(endings: Endings, host: Str, domain: Str, under: Str) {
  spec name = without_final_dot(under)

  require is_ascii(host) and is_ascii(domain) and endings.cookie_reach(host, domain) is :shared
  require is_ascii(under) and is_domain_name(name) and parent_of(under) == without_first_dot(domain)
  require every entry in endings.listed() { entry.name != folded(name) }

  claim endings.is_same_site(host, under)

  parent = domain.trim_prefix(".")
  a_parent_in_the_site_has_that_site(endings, host, parent)
  a_shared_domain_is_not_wild(endings, host, domain)
  an_unlisted_part_keeps_the_site(endings, under, parent)
}

// Changing the case of either name's letters doesn't change what's said of a cookie.
pub proof fn case_changes_no_cookie(
  endings: Endings,
  host: Str,
  domain: Str,
  other_host: Str,
  other_domain: Str,
) {
  require is_ascii(host) and is_ascii(other_host) and host.bytes.equals_no_case_ascii(other_host)
  require is_ascii(domain)
    and is_ascii(other_domain)
    and domain.bytes.equals_no_case_ascii(other_domain)
  claim endings.cookie_reach(host, domain) == endings.cookie_reach(other_host, other_domain)

  case_makes_no_difference(endings, :all_entries, host, other_host)
  prove endings.site(host)?.size == endings.site(other_host)?.size
  if endings.site(host) is not none {
    spelled_alike(without_final_dot(host), without_final_dot(other_host))
  }

  prove without_first_dot(domain).equals_no_case_ascii(without_first_dot(other_domain))
}

// Whatever the private entries are, asking by registry entries alone is like taking them out.
pub proof fn private_entries_are_ignored(endings: Endings, without: Endings, a: Str, b: Str) {
  require without.listed() == endings.listed().filter(entry => entry.section is not :private)
  claim endings.split(a, :registry_only) == without.split(a)
  claim endings.origin(a, :registry_only) == without.origin(a)
  claim endings.is_same_site(a, b, :registry_only) == without.is_same_site(a, b)

  same_entries_answer_alike(endings, :registry_only, without, :all_entries, a)
  same_entries_answer_alike(endings, :registry_only, without, :all_entries, b)
}

// Two lists whose sections have the same entries, in any order, give the same answers.
pub proof fn order_makes_no_difference(
  endings: Endings,
  other: Endings,
  scope: Scope,
  a: Str,
  b: Str,
) {
  require have_the_same_entries(endings.listed(), other.listed())
  claim endings.split(a, scope) == other.split(a, scope)
  claim endings.origin(a, scope) == other.origin(a, scope)
  claim endings.is_same_site(a, b, scope) == other.is_same_site(a, b, scope)
  claim endings.cookie_reach(a, b) == other.cookie_reach(a, b)

  rules.only_the_entries_matter(endings.listed(), other.listed(), spelling(without_final_dot(a)))
  same_entries_answer_alike(endings, :all_entries, other, :all_entries, a)
  same_entries_answer_alike(endings, scope, other, scope, a)
  same_entries_answer_alike(endings, scope, other, scope, b)
}

// A caller who's told that an ending is a registry's is never given a site that wasn't registered.
pub proof fn a_registry_ending_is_the_registrys(endings: Endings, host: Str) {
  require endings.origin(host) == :registry
  claim endings.split(host) == endings.split(host, :registry_only)
  claim endings.origin(host, :registry_only) == :registry

  same_endings_split_alike(endings, :all_entries, endings, :registry_only, host)
}
