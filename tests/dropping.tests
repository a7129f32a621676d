import boundary { Endings }
import ./model
import ./plain
import ./worlds {
  Sections, chain_count, chain_hosts, chain_sections, endings_of, small_hosts, small_sections,
}

fn kept(entries: Str) -> Text { Endings(entries.words().list()).entries().join(" ") }

test kept {
  "co.uk CO.UK co.uk"                     => "co.uk"
  "com * uk co.uk"                        => "* co.uk"
  "com uk co.uk"                          => "co.uk com uk"
  "*.ck co.ck a.co.ck"                    => "*.ck a.co.ck"
  "kobe.jp *.kobe.jp"                     => "*.kobe.jp kobe.jp"
  "*.ck !www.ck www.ck *.www.ck a.www.ck" => "!www.ck *.ck"
  "!www.com a.www.com"                    => "!www.com"
  "com !www.com a.www.com"                => "com"
  "* com"                                 => "*"
  "!a.b.c"                                => "!a.b.c"
  "!a.b.c b.c"                            => "b.c"
  "!b.c !a.b.c"                           => "!a.b.c !b.c"
  "c !b.c !a.b.c"                         => "!a.b.c c"
}

fn kept_by_section(registry: Str, private: Str) -> (Text, Text) {
  endings = Endings(registry.words().list(), private.words().list())
  (endings.entries(:registry).join(" "), endings.entries(:private).join(" "))
}

test kept_by_section {
  "*.ck a.b.ck", "!b.ck"                         => ("*.ck a.b.ck", "!b.ck")
  "a.uk", "*.uk"                                 => ("a.uk", "*.uk")
  "co.uk *.ck", "CO.UK a.ck"                     => ("*.ck co.uk", "")
  "b.c !a.b.c", "*.b.c !a.b.c"                   => ("!a.b.c b.c", "*.b.c")
  "x.a.b.c", "!b.c"                              => ("x.a.b.c", "!b.c")
  "c x.a.b.c", "!b.c"                            => ("c x.a.b.c", "!b.c")
  "c x.a.b.c", "!b.c !a.b.c"                     => ("c x.a.b.c", "!a.b.c")
  "uk co.uk *.ck", "CO.UK a.ck !shop.uk 公司.uk" => ("*.ck co.uk uk", "xn--55qx5d.uk")
  "com", "*"                                     => ("com", "*")
  "*", "com *"                                   => ("*", "")
}

test "every byte that an entry may have is listed as it was given, wherever it falls" {
  before = "a".repeat(each(0..10))
  for byte in u8(0)..128 {
    entry = "x.{before}{Char(byte)}z.uk"
    if plain.is_entry(entry) { expect kept(entry) == entry.lower_ascii() }
  }
}

test "a dropped entry takes no room" {
  padded = Endings(["org", "*.ck", "a.ck", "b.ck", "!www.org", "a.b.www.org"], ["c.ck", "!a.org"])
  expect padded.size_in_bytes() == Endings(["org", "*.ck"]).size_in_bytes()
}

fn model_answers(sections: Sections, hosts: [Text]) -> List<Text> {
  Sections { registry, private } = sections
  hosts.flat_map(host => [
    model.ending_of(registry + private, host),
    model.ending_of(registry, host),
    model.origin_of(registry, private, host),
    model.origin_of(registry, [], host),
  ])
}

fn kept_sections(sections: Sections) -> Sections {
  endings = sections.endings()
  Sections { registry: endings.entries(:registry), private: endings.entries(:private) }
}

fn expect_just_what_is_needed(sections: Sections, hosts: [Text]) {
  survivors = kept_sections(sections)
  Sections { registry, private } = survivors
  expect registry.all(entry => sections.registry.has(entry))
  expect private.all(entry => sections.private.has(entry) and not sections.registry.has(entry))
  expect sections.endings().entries() == (registry + private).sorted()

  answers = model_answers(sections, hosts)
  expect model_answers(survivors, hosts) == answers
  for host in hosts {
    expect model.own_cookie_reach(registry + private, host)
      == model.own_cookie_reach(sections.in_scope(:all_entries), host)
  }

  for entry in registry + private {
    fewer = Sections {
      registry: registry.filter(other => other != entry),
      private: private.filter(other => other != entry),
    }

    expect model_answers(fewer, hosts) != answers
  }
}

test "dropping changes no answer, and leaves nothing that could be dropped" (seed: u32) {
  sections = small_sections(seed)
  expect_just_what_is_needed(Sections { ..sections, private: [] }, small_hosts)
  expect_just_what_is_needed(sections, small_hosts)
}

test "dropping leaves just what's needed, in whichever sections the entries along one name are" {
  set_time_limit(120s)
  for number in 0..chain_count {
    expect_just_what_is_needed(chain_sections(number), chain_hosts)
  }
}

test "the order of entries makes no difference" (seed: u32) {
  sections = small_sections(seed)
  reversed = Sections {
    registry: sections.registry.reversed(),
    private: sections.private.reversed(),
  }

  expect kept_sections(reversed) == kept_sections(sections)
}

test "a private copy of a registry entry makes no difference" (seed: u32) {
  sections = small_sections(seed)
  copied = Sections { ..sections, private: sections.private + sections.registry }
  expect kept_sections(copied) == kept_sections(sections)
}
