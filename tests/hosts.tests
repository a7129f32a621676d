// Which hosts are domain names, and what's said of those that aren't, by example.

import boundary { Endings, Scope }
import ./worlds { sample_list }

test "what isn't a domain name isn't split" {
  host = each(
    "",
    ".",
    ".com",
    "a..com",
    "a..b.c.com",
    "a.com..",
    "10.0.0.1",
    "10.0.0.1.",
    "1.0x7f",
    "[::1]",
    "::ffff:1.2.3.4",
    "a.uk.com:80",
    "a.com/b.com",
    "me@a.com",
    "a.com\n",
    "a b.com",
  )
  expect Endings.parse(sample_list).split(host) is none
}

test "a certificate's wildcard name isn't a domain name" {
  endings = Endings(["com", "co.uk"])
  expect_no_domain_name(endings, each("*.co.uk", "*.shop.co.uk"))
  expect endings.cookie_reach("*.shop.co.uk", "shop.co.uk") == :refused
}

test "a host with stray punctuation in ASCII isn't a domain name" {
  expect_no_domain_name(
    Endings(["com", "co.uk"]),
    each("ann.co.uk,", "(example.com", "a+b.shop.com"),
  )
}

fn expect_no_domain_name(endings: Endings, host: Str) {
  for scope in Scope.all {
    expect endings.split(host, scope) is none and endings.site(host, scope) is none
    expect endings.origin(host, scope) is none
  }
}

test "a host with punctuation is only itself, for sites and for cookies" {
  endings = Endings(["com", "co.uk"])
  expect not endings.is_same_site("ann.co.uk,", each("bob.co.uk,", "ann.co.uk"))
  expect endings.is_same_site("ann.co.uk,", "ANN.co.uk,")
  expect endings.cookie_reach("ann.co.uk,", "co.uk,") == :refused
  expect endings.cookie_reach("ann.co.uk,", "ann.co.uk,") == :host_only
}

test "a host may have - and _, and punctuation and symbols outside ASCII" {
  endings = Endings(["com", "cat", "net"])
  expect endings.site("_dmarc.my-shop.com") == "my-shop.com"
  expect endings.site("www.col·legi.cat") == "col·legi.cat"
  expect endings.is_same_site("www.☃.net", "xn--n3h.net")
}

test "a curly quote that's left on a host counts as part of its name" {
  endings = Endings(["com", "co.uk"])
  expect endings.site("ann.co.uk”") == "co.uk”" and endings.origin("ann.co.uk”") == :unlisted
  expect endings.is_same_site("ann.co.uk”", "bob.co.uk”")
  expect endings.site("“example.com") == "“example.com"
  expect endings.origin("“example.com") == :registry
}

test "a host that a URL parser would respell isn't split" {
  host = each(
    "ann.ｃｏ.uk",
    "ｗww.ann.co.uk",
    "ann。co。uk",
    "1.2.3.４",
    "ann.co.uk\u{a0}",
    "ann.co.uk\u{200b}",
    "ann.c\u{ad}o.uk",
  )
  endings = Endings(["co.uk"])
  expect endings.split(host) is none and endings.site(host) is none
}

test "a host that a URL parser would respell is the same site only as itself" {
  endings = Endings(["co.uk"])
  expect endings.is_same_site("ann.ｃｏ.uk", "ANN.ＣＯ.uk")
  expect not endings.is_same_site("1.2.3.４", "9.9.3.４")

  // The last has the Punycode of the wide letters.
  other = each("bob.ｃｏ.uk", "www.ann.ｃｏ.uk", "ann.co.uk", "ann.xn--oi7cya.uk")
  expect not endings.is_same_site("ann.ｃｏ.uk", other)
  expect not endings.is_same_site(other, "ann.ｃｏ.uk")
}

test "an accent has to be part of its letter" {
  endings = Endings(["aéroport.ci"])
  expect endings.site("www.ann.AÉROPORT.ci") == "ann.AÉROPORT.ci"
  expect endings.split("www.ann.Ae\u{301}ROPORT.ci") is none
}

test "ordinary words in any script are split" {
  word = each(
    "भारत",
    "việt",
    "straße",
    "βόλος",
    "한국",
    "é".repeat(70),
    "বাংলা",
    "இந்தியா",
    "ที่นี่",
    "မြန်မာ",
    "\u{1ecd}\u{300}y\u{1ecd}\u{301}",       // Yoruba has no one character for these letters.
    "\u{dc1}\u{dca}\u{200d}\u{dbb}\u{dd3}",  // Sinhala and Persian need joiners.
    "\u{646}\u{627}\u{645}\u{647}\u{200c}\u{627}\u{6cc}",
  )
  expect Endings(["co.uk"]).site("www.{word}.co.uk") == "{word}.co.uk"
}
