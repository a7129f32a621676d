import random
import ./model
import ./worlds { endings_of, entries_for, small_hosts, small_list }

fn expect_agreement(entries: [Text], hosts: [Text]) {
  endings = endings_of(entries)
  for host in hosts {
    split = endings.split(host) else panic("{host} wasn't split")
    expect split.ending == model.ending_of(entries, host)
    expect split.site == model.site_of(entries, host)
    if split.subdomain is some(subdomain) {
      expect split.site is some(site) and "{subdomain}.{site}" == host
    } else {
      expect (split.site else split.ending) == host
    }
  }
}

test "every list of entries along one name agrees with the model" {
  entries = entries_for(["c", "b.c", "a.b.c"])
  hosts: List<Text> = ["c", "b.c", "x.c", "a.b.c", "x.b.c", "y.x.c", "x.a.b.c", "y.x.a.b.c"]
  for chosen in 0..1 << entries.size {
    var list = List<Text>()
    for i, entry in entries {
      if ((chosen >> i) & 1) == 1 { list.push(entry) }
    }

    expect_agreement(list, hosts)
  }
}

test "a small list agrees with the model" (seed: u32) {
  expect_agreement(small_list(seed), small_hosts)
}

test "a wide tree agrees with the model" {
  var rng = random.new(1), known: List<Text> = ["com", "uk", "jp"]
  for _ in 0..500 {
    parent = known[rng.below(if rng.below(2) == 0 { 3 } else { known.size })]
    size = 1 + rng.below(if rng.below(4) == 0 { 63 } else { 9 })
    part = List.filled_by(size, _ => "abYZ-_09"[rng.below(8)]).utf8_lossy()
    known.push("{part}.{parent}")
  }

  entries = entries_for(known).filter(_ => rng.below(5) == 0)
  expect_agreement(entries, known + known.map(name => "w.x.{name.upper_ascii()}"))
}

test "hosts are the same site exactly when the model gives them one owner" (seed: u32) {
  entries = small_list(seed)
  endings = endings_of(entries)
  owners = small_hosts.map(host => model.site_of(entries, host) else "nobody at {host}")
  var rng = random.new(seed)
  for _ in 0..5 {
    i = rng.below(small_hosts.size)
    for j, other in small_hosts {
      expect endings.is_same_site(small_hosts[i], other.upper_ascii()) == (owners[i] == owners[j])
    }
  }
}
