// Compares the package with the plain version, on hosts of every size and spelling.

import boundary { Endings, Scope }
import random { Rng }
import ./pieces { expect_pieces }
import ./plain
import ./worlds { Sections, endings_of }

fn expect_plain_answers(entries: [Text], hosts: [Text]) {
  var rng = random.new(hosts.size)
  sections = Sections.dealt(entries, edit rng)
  endings = sections.endings()
  for scope in Scope.all {
    expect_plain_sites(endings, scope, sections.in_scope(scope), hosts)
  }

  (registry, private) = (spelled_entries(sections.registry), spelled_entries(sections.private))
  for host in hosts {
    expect (host, endings.origin(host)?.name else "none")
      == (host, plain.origin(registry, private, host) else "none")
    expect (host, endings.origin(host, :registry_only)?.name else "none")
      == (host, plain.origin(registry, [], host) else "none")
  }

  all = registry + private
  for i, host in hosts {
    domains = ends_of(host).map(end => respelled(edit rng, end)) + [host, ".{host}"]
    for domain in domains + hosts[..i].last_items(2) {
      expect (host, domain, endings.cookie_reach(host, domain).name)
        == (host, domain, plain.cookie_reach(all, host, domain))
    }
  }
}

// What follows each dot, with that dot, without it, and without the next character too.
fn ends_of(host: Str) -> List<Text> {
  var ends = List<Text>(), rest = host
  while rest.cut('.').1 is some(after) {
    ends.extend([".{after}", Text(after), Text(after.last_bytes(max(after.size - 1, 0)))])
    rest = after
  }

  ends
}

fn spelled_entries(entries: [Text]) -> List<Text> {
  entries.map(entry => {
    "{if entry.starts_with("!") { "!" } else { "" }}{plain.spelled(entry.trim_prefix("!"))}"
  })
}

fn expect_plain_sites(endings: Endings, scope: Scope, entries: [Text], hosts: [Text]) {
  spelled = spelled_entries(entries)
  owners = hosts.map(host => plain.owner(spelled, host))
  for i, host in hosts {
    for j in max(0, i - 8)..min(i + 8, hosts.size) {
      expect (host, hosts[j], endings.is_same_site(host, hosts[j], scope))
        == (host, hosts[j], owners[i] == owners[j])
    }

    expect (host, endings.split(host, scope) is not none) == (host, plain.is_domain_name(host))
    split = endings.split(host, scope) else continue
    count = plain.ending_parts(spelled, host) else panic("{host} has no plain ending")
    ending = plain.last_parts(host, count) else panic("{host} is shorter than its ending")
    expect_pieces(split, host, ending, plain.last_parts(host, count + 1))
  }
}

fn words_of(text: Str) -> List<Text> { text.words().map(word => Text(word)) }

// These are in the Public Suffix List.
const real_entries: List<Text> = words_of("""
  com uk co.uk blogspot.co.uk *.sch.uk blogspot.com s3.amazonaws.com *.compute.amazonaws.com
  s3.dualstack.ap-northeast-1.amazonaws.com github.io *.ck !www.ck jp *.kobe.jp !city.kobe.jp
  chiyoda.tokyo.jp 東京.jp 公司.香港 ålesund.no bø.telemark.no pvt.k12.ma.us
  naturalhistorymuseum.museum a.prod.fastly.net ישראל צהל.ישראל 0e.vc
  """)

test "real entries give the plain answers" {
  var hosts = List<Text>()
  for entry in real_entries {
    name = entry.trim_prefix("!").replace("*", "any")
    for spelling in [name, plain.spelled(name), name.upper_ascii(), "{name}."] {
      for prefix in ["", "x", "shop.", "www.shop."] { hosts.push("{prefix}{spelling}") }
    }
  }

  expect_plain_answers(real_entries, hosts)
}

test "every ASCII byte gives the plain answers, wherever it falls" {
  at = each(0, 3, 4, 7, 9, 12, 14, 16)
  host = "www.shop_.co.{each("`u`k", "_u-k")}"
  hosts = List.filled_by(128, byte => "{host[..at]}{Char(u8(byte))}{host[at + 1..]}")
  expect_plain_answers(["co._u-k", "shop_.co._u-k"], hosts.flat_map(changed => [
    changed,
    Text(host),
  ]))
}

test "hosts of every size give the plain answers" {
  ending = each("", ".a", ".co.uk", ".ck", ".ck.", "..uk", ".1", ":1.uk", ".é")
  var hosts = List<Text>()
  for size in 0..72 {
    part = "a".repeat(size)
    hosts.extend(["{part}{ending}", "b.{part}{ending}", "{part}.b{ending}"])
  }

  expect_plain_answers(["co.uk", "*.ck", "*.{"a".repeat(40)}.a"], hosts)
}

// A slip in how Punycode adapts its bias only shows at a few distances between characters.
test "a part is the same as its xn-- form, however far apart its characters are" {
  endings = endings_of([])
  for code in u32(0x100)..0xd000 {
    [char, next] = [code, code + 300].filter_map(it => Char.of(it)) else panic("a surrogate")
    for host in ["{char}{next}.cn", "abé{char}{next}.cn"] {
      is_name = plain.is_domain_name(host)
      expect (host, endings.is_same_site(host, plain.spelled(host))) == (host, is_name)
    }
  }
}

test "a host that isn't a domain name gives the plain answers in each spelling" {
  odd = each(odd_spellings + [":80", "..", ".1"])
  hosts: List<Text> = ["é.é{odd}", "É.É{odd}", "xn--9ca.é{odd}", plain.spelled("é.é{odd}"), "é.é"]
  expect_plain_answers([], hosts)
}

// Parts that are easily mistaken for each other, or that end near the edge of a word.
const tricky_parts: List<Text> = words_of("""
  a b co uk k s ſ é É xn--9ca xn--9ca- bücher xn--bcher-kva 公司 xn--55qx5d 1a 0xg a_b a~b abcdefg
  abcdefgh abcdefghi bbcdefghi abcdefghj abcdefghijklmnop abcdefghijklmnopq abcdefghiXklmnopq
  abcdefghijklmnopqrstuvwxyz
  """)

const odd_spellings: List<Text> = ["ａ", "e\u{301}", "。", "\u{200d}.", "\u{a0}", " ", "\u{fffd}"]

fn one_of(edit rng: Rng, texts: [Text]) -> Text { texts[rng.below(texts.size)] }

fn respelled(edit rng: Rng, name: Str) -> Text {
  match rng.below(16) {
    0 => name.upper_ascii()
    1 => plain.spelled(name)
    2 => name.replace("k", "\u{212a}")
    3 => "{name}{one_of(edit rng, [".", ".", "..", ".1", ".0x", ":80"])}"
    4 => "{one_of(edit rng, [".", "a..", "a b.", "*.", "x"])}{name}"
    5 => name.replace(one_of(edit rng, ["a", "é", "."]), one_of(edit rng, odd_spellings))
    else => name
  }
}

test "generated lists and hosts give the plain answers" (seed: u32) {
  var rng = random.new(seed)
  parts = rng.sample(tricky_parts.filter(part => plain.is_entry(part)), 2 + rng.below(6))
  var names = copy parts[..2], entries = List<Text>(), hosts = List<Text>()
  for _ in 0..12 {
    name = "{one_of(edit rng, parts)}.{one_of(edit rng, names)}"
    entries.push("{one_of(edit rng, ["", "", "", "*.", "!"])}{name}")
    names.push(name)
  }

  entries = rng.sample(entries + ["*.{names[0]}"], rng.below(13))
  for name in names {
    var host = name
    for _ in 0..4 {
      hosts.push(respelled(edit rng, host))
      host = "{one_of(edit rng, if rng.chance(0.7) { parts } else { tricky_parts })}.{host}"
    }
  }

  expect_plain_answers(entries, hosts)
}
