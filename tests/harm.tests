// What would hurt a browser's users, stated without the rule for which match wins.

import boundary { Endings }
import unicode
import ./plain
import ./worlds { endings_of, small_hosts, small_list, small_sections }

test "two owners under a listed ending or wildcard are never the same site" (seed: u32) {
  // An exception is how a list says that a name has one owner after all.
  entries = small_list(seed).filter(entry => not entry.starts_with("!"))
  endings = endings_of(entries)
  for entry in entries {
    ending = entry.replace("*", "any")
    expect not endings.is_same_site("www.ann.{ending}", "www.bob.{ending}")
    expect not endings.is_same_site("ann.{ending}", ending)
  }
}

test "no cookie that one owner shares can reach another" (seed: u32) {
  entries = small_list(seed).filter(entry => not entry.starts_with("!"))
  endings = endings_of(entries)
  for entry in entries {
    ending = entry.replace("*", "any")
    for domain in small_hosts + [ending] {
      if not ".bob.{ending}".ends_with(".{domain}") { continue }
      expect endings.cookie_reach("ann.{ending}", domain) == :refused
      expect endings.cookie_reach(ending, domain) != :shared
    }
  }
}

test "a shared cookie only reaches another owner by way of an entry further down" (seed: u32) {
  endings = small_sections(seed).endings()
  for host in small_hosts {
    var domain = host[..]
    loop {
      // No entry has this part, so it stands for all the hosts that the list doesn't single out.
      if endings.cookie_reach(host, domain) is :shared {
        expect (host, domain, endings.is_same_site(host, "any.{domain}")) == (host, domain, true)
      }

      domain = domain.cut('.').1 else break
    }
  }
}

test "owners in any script stay apart, and each is itself in any spelling" (a: Char, b: Char) {
  endings = Endings(["co.uk", "*.公司.cn"])
  ending = each("co.uk", "any.公司.cn", "é.XN--55QX5D.cn")
  (ann, bob) = ("é{a}.{ending}", "É{b}.{ending}")
  if not plain.is_domain_name(ann) or not plain.is_domain_name(bob) { return }
  expect endings.is_same_site("www.{ann}", "www.{bob}")
    == (plain.spelled(ann) == plain.spelled(bob))
  expect endings.is_same_site("www.{ann}", plain.spelled(ann).upper_ascii())
}

test "parts that only look alike, or that are too long for a label, have different owners" {
  long = "é".repeat(70)
  owners: List<Text> = [
    "straße",
    "strasse",
    "ı",
    "i",
    "İ",
    "é",
    "e",
    "xn--bcher-kva",
    long,
    "{long}é",
    "xn--{long}",
    "xn--{"a".repeat(70)}",
  ]
  (ann, bob) = (each(owners), each(owners))
  ending = each("co.uk", "公司.cn")
  expect Endings([ending]).is_same_site("{ann}.{ending}", "{bob}.{ending}") == (ann == bob)
}

test "whatever is pasted in with an entry, the list is refused or keeps its ending" {
  set_time_limit(120s)
  for code in u32(0)..0x11_0000 {
    mark = Char.of(code) else continue

    // These could make another real entry, which no builder could tell from a slip.
    if "LMN".has(unicode.category(mark).label[0]) or mark is '-' | '_' | '.' | '!' { continue }
    for list in ["{mark}co.uk", "co.uk{mark}", "{mark}co.uk{mark}", "co.uk{mark}公司.cn"] {
      endings = Endings.parse(list) catch _ { continue }
      expect (list, endings.is_same_site("ann.co.uk", "bob.co.uk")) == (list, false)
    }
  }
}

test "whatever ASCII punctuation is pasted in with a host, it has no site and joins no owners" {
  endings = Endings(["co.uk"])

  // These take the quick way, and each of the slower ones.
  before = each("", "www.", "é.", "long.".repeat(13))
  after = each("", ".")
  for byte in u8(0)..128 {
    if byte.is_letter() or byte.is_digit() or byte is '-' | '_' | '.' { continue }
    (ann, bob) = ("{before}ann.co.uk{after}", "{before}bob.co.uk{after}")
    for at in 0..=ann.size {
      if ann.first_bytes(at).size != at { continue }
      (host, other) = ("{ann[..at]}{Char(byte)}{ann[at..]}", "{bob[..at]}{Char(byte)}{bob[at..]}")
      expect (host, endings.site(host) is none, endings.origin(host) is none) == (host, true, true)
      expect_both_ways(endings, host, other, false)
      expect (host, endings.cookie_reach(host, host.cut('.').1 else "")) == (host, :refused)
    }
  }
}

// A host may only be split as a URL parser's form of it is. If it isn't, no other host is its site.
fn expect_refused_or_parsed(endings: Endings, name: Str) {
  host = "www.ann.{name}"
  expect (host, endings.split(host) is not none) == (host, plain.is_domain_name(host))
  for other in [unicode.fold_simple(host), host.upper_ascii()] {
    expect (host, endings.split(other) is none) == (host, endings.split(host) is none)
    expect_both_ways(endings, host, other, true)
  }

  parsed = plain.parsed(host.replace("ς", "σ"))
  if endings.site(host) is some(site) {
    expect (host, endings.site(parsed) else "") == (host, plain.parsed(site.replace("ς", "σ")))
    expect_both_ways(endings, host, parsed, true)
    expect (host, endings.cookie_reach(parsed, site)) == (host, :shared)
    return
  }

  expect (host, endings.cookie_reach(parsed, "ann.{name}")) == (host, :refused)

  for other in [parsed, plain.spelled(host), "ann.{name}", "www.bob.{name}"] {
    if endings.split(other) is not none or not other.starts_with("www.ann.") {
      expect_both_ways(endings, host, other, false)
    }
  }
}

fn expect_both_ways(endings: Endings, a: Str, b: Str, is_same: Bool) {
  expect (a, b, endings.is_same_site(a, b), endings.is_same_site(b, a)) == (a, b, is_same, is_same)
}

fn expect_refused_or_matched(entry: Str) {
  expect (entry, Endings([entry]) succeeds) == (entry, plain.is_entry(entry))

  endings = Endings([entry]) catch _ { return }
  ending = plain.parsed(entry)
  expect endings.site("www.ann.{ending}") == "ann.{ending}"
}

test "with any one character, an entry is refused or matches a URL parser's hosts" {
  set_time_limit(120s)
  for code in u32(0)..0x11_0000 {
    char = Char.of(code) else continue
    if unicode.category(char) is :unassigned | :private_use { continue }
    expect_refused_or_matched("a{char}b.uk")
  }
}

test "with any one character, a host is refused or gets the site of a URL parser's host" {
  set_time_limit(120s)
  endings = Endings(["ab.uk", "aab.uk", "áb.uk"])
  for code in u32(0)..0x11_0000 {
    char = Char.of(code) else continue
    is_unused = unicode.category(char) is :unassigned | :private_use
    if is_unused and not unicode.is_default_ignorable(char) { continue }
    expect_refused_or_parsed(endings, "a{char}b.uk")
  }
}

// These combine with each other, change places, or change with their case.
const restless_chars: List<Char> =
  "aAjJsßẞİıΣσςαιᾳΐǰé\u{301}\u{307}\u{30c}\u{323}\u{345}\u{200d}가\u{11a8}".char_list()

test "with characters that act on each other, an entry is refused or matches a URL parser's hosts" {
  first = each(restless_chars)
  for second in restless_chars {
    for third in restless_chars { expect_refused_or_matched("{first}{second}{third}.uk") }
  }
}

test "with characters that act on each other, a host is refused or gets a URL parser's site" {
  endings = Endings(["*.uk"])
  first = each(restless_chars)
  for second in restless_chars {
    for third in restless_chars {
      expect_refused_or_parsed(endings, "{first}{second}{third}.uk")
    }
  }
}

type Piece = dot | uk | co | upper | digit | colon | star | accent | kelvin | other(Char)

fn text_of(pieces: [Piece]) -> Text {
  pieces
    .map(piece => match piece {
      :dot => Text(".")
      :uk => ".uk"
      :co => ".co"
      :upper => "CO"
      :digit => "0"
      :colon => ":"
      :star => "*"
      :accent => "é"
      :kelvin => "\u{212a}"
      :other(char) => "{char}"
    })
    .join("")
}

test "any text is refused or cut at dots, and compares consistently" (
  a: List<Piece>,
  b: List<Piece>,
) {
  endings = Endings(["co.uk", "*.é.uk", "!co.é.uk"])
  (host, other) = (text_of(a), text_of(b))
  expect endings.is_same_site(host, host)
  expect endings.is_same_site(host, other) == endings.is_same_site(other, host)

  split = endings.split(host) else return
  expect ".{host}".ends_with(".{split.ending}")
  site = split.site else return
  expect ".{host}".ends_with(".{site}") and site.cut('.').1 == split.ending
  expect endings.is_same_site(host, site)
}

test "any text shares a cookie only within its site, whatever its case" (
  a: List<Piece>,
  b: List<Piece>,
) {
  endings = Endings(["co.uk", "*.é.uk", "!co.é.uk"])
  domain = text_of(b)
  host = "{text_of(a)}{each("", domain, ".{domain}")}"
  reach = endings.cookie_reach(host, domain)
  expect endings.cookie_reach(unicode.fold_simple(host), domain.upper_ascii()) == reach
  if reach is :refused { return }

  name = domain.trim_prefix(".")
  expect endings.is_same_site(host, name)
  is_wildcards_name = plain.spelled(name.trim_suffix(".")) == plain.spelled("é.uk")
  expect (endings.site(name) is none or is_wildcards_name) == (reach is :host_only)
}

test "any text is refused as a list, or its kept entries read back" (pieces: List<Piece>) {
  kept = (Endings.parse(text_of(pieces)) catch _ { return }).entries()
  expect endings_of(kept).entries() == kept
}

test "an entry is refused only if it's bad" (pieces: List<Piece>) {
  text = "{each("", "a", "*.a", "!a")}{text_of(pieces)}"
  expect (Endings([text]) succeeds) == plain.is_entry(text)
}
