import boundary { Endings, Scope }
import random
import ./model
import ./pieces { expect_pieces }
import ./worlds {
  Sections, chain_count, chain_hosts, chain_sections, entries_for, small_hosts, small_sections,
}

fn expect_agreement(sections: Sections, hosts: [Text]) {
  endings = sections.endings()
  for scope in Scope.all {
    entries = sections.in_scope(scope)
    for host in hosts {
      split = endings.split(host, scope) else panic("{host} wasn't split")
      expect_pieces(split, host, model.ending_of(entries, host), model.site_of(entries, host))
    }
  }

  for host in hosts {
    expect endings.origin(host)?.name == model.origin_of(sections.registry, sections.private, host)
    expect endings.origin(host, :registry_only)?.name
      == model.origin_of(sections.registry, [], host)
    expect endings.cookie_reach(host, host).name
      == model.own_cookie_reach(sections.in_scope(:all_entries), host)
  }
}

test "every way to share the entries along one name between the sections agrees with the model" {
  set_time_limit(120s)
  for number in 0..chain_count { expect_agreement(chain_sections(number), chain_hosts) }
}

test "a small list agrees with the model" (seed: u32) {
  sections = small_sections(seed)
  expect_agreement(Sections { ..sections, private: [] }, small_hosts)
  expect_agreement(sections, small_hosts)
}

test "a wide tree agrees with the model" {
  var rng = random.new(1), known: List<Text> = ["com", "uk", "jp"]
  for _ in 0..500 {
    parent = known[rng.below(if rng.below(2) == 0 { 3 } else { known.size })]
    size = 1 + rng.below(if rng.below(4) == 0 { 63 } else { 9 })
    part = List.filled_by(size, _ => "abYZ-_09"[rng.below(8)]).utf8_lossy()
    known.push("{part}.{parent}")
  }

  entries = entries_for(known).filter(_ => rng.below(5) == 0)
  expect_agreement(
    Sections.dealt(entries, edit rng),
    known + known.map(name => "w.x.{name.upper_ascii()}"),
  )
}

test "hosts are the same site exactly when the model gives them one owner" (
  seed: u32,
  scope: Scope,
) {
  sections = small_sections(seed)
  entries = sections.in_scope(scope)
  endings = sections.endings()
  owners = small_hosts.map(host => model.site_of(entries, host) else "nobody at {host}")
  var rng = random.new(seed)
  for _ in 0..5 {
    i = rng.below(small_hosts.size)
    for j, other in small_hosts {
      expect endings.is_same_site(small_hosts[i], other.upper_ascii(), scope)
        == (owners[i] == owners[j])
    }
  }
}
