// Where a host is split, and which hosts are one site, by example.

import boundary { Endings, Split }
import ./worlds { sample_list }

fn site_of(host: Str) -> Text? { try Endings.parse(sample_list).site(host) }

test "a host is split into its subdomain, site and ending" {
  endings = Endings.parse(sample_list)
  expect endings.split("a.b.shop.uk.com")
    == Split { subdomain: "a.b", site: "shop.uk.com", ending: "uk.com" }
  expect endings.split("shop.com") == Split { subdomain: none, site: "shop.com", ending: "com" }
  expect endings.split("uk.com") == Split { subdomain: none, site: none, ending: "uk.com" }
}

test "the ending with the most parts wins" {
  expect site_of("www.test.jp") == "test.jp"
  expect site_of("www.test.kyoto.jp") == "test.kyoto.jp"
  expect site_of("a.b.ide.kyoto.jp") == "b.ide.kyoto.jp"
  expect site_of("ide.kyoto.jp") is none
}

test "the end of an entry isn't an entry" {
  expect site_of("www.test.ak.us") == "ak.us"
  expect site_of("www.test.k12.ak.us") == "test.k12.ak.us"
}

test "a wildcard stands for exactly one part" {
  expect site_of("kobe.jp") == "kobe.jp"
  expect site_of("c.kobe.jp") is none
  expect site_of("a.b.c.kobe.jp") == "b.c.kobe.jp"
  expect site_of("a.b.test.ck") == "b.test.ck"
}

test "an exception beats every other match, even a longer one" {
  expect site_of("city.kobe.jp") == "city.kobe.jp"
  expect site_of("www.www.ck") == "www.ck"
  expect Endings(["a.b.c", "x.a.b.c", "*.b.c", "!b.c"]).site("w.x.a.b.c") == "b.c"
}

test "the longer of two exceptions wins" {
  expect Endings(["!b.c", "!a.b.c"]).site("x.a.b.c") == "a.b.c"
}

test "with no match, the last part is the ending" {
  expect site_of("a.b.example") == "b.example"
  expect site_of("localhost") is none
  expect Endings([]).site("a.b.c") == "b.c"
}

test "matches fall only on whole parts" {
  expect site_of("a.notuk.com") == "notuk.com"
  expect site_of("a.k.com") == "k.com"
  expect site_of("a.uk.company") == "uk.company"
  expect site_of("a.wwww.ck") == "a.wwww.ck"
}

test "case makes no difference, and the answer keeps the host's own" {
  expect site_of("WwW.Shop.UK.com") == "Shop.UK.com"
  expect Endings(["*.CK", "!WWW.Ck"]).site("a.www.ck") == "www.ck"
}

test "case makes no difference outside ASCII" {
  endings = Endings(["МСК.рф", "co.uk"])
  expect endings.site("www.Пример.мск.РФ") == "Пример.мск.РФ"
  expect endings.is_same_site("a.пример.мск.рф", "b.ПРИМЕР.МСК.РФ")
  expect not endings.is_same_site("пример.мск.рф", "другой.МСК.РФ")

  // The Kelvin sign is a capital k.
  expect endings.site("a.b.co.u\u{212a}") == "b.co.u\u{212a}"
}

test "a part matches in Unicode and in its xn-- form" {
  spellings = ["公司.香港", "xn--55qx5d.XN--J6W193G", "公司.xn--j6w193g"]
  endings = Endings([each(spellings)])
  ending = each(spellings)
  expect endings.entries() == ["xn--55qx5d.xn--j6w193g"]
  expect endings.site("www.食狮.{ending}") == "食狮.{ending}"
  expect endings.is_same_site("食狮.{ending}", "www.xn--85x722f.公司.香港")
  expect not endings.is_same_site("ann.{ending}", "bob.{ending}")
}

test "a host's parts may be of any length" {
  long = each("a", "é").repeat(300)
  expect site_of("www.{long}.com") == "{long}.com"
  expect site_of("www.a.{long}.ck") == "a.{long}.ck"
}

test "a part that's too long for DNS doesn't match its xn-- form" {
  endings = Endings(["com"])
  (long, encoded) = ("é".repeat(70), "xn--9c{"a".repeat(70)}")
  expect not endings.is_same_site("{long}.com", "{encoded}.com")
  expect endings.is_same_site("{long}.shop.com", "{encoded}.shop.com")
}

test "a final dot stays on the answer" {
  expect Endings.parse(sample_list).split("www.shop.uk.com.")
    == Split { subdomain: "www", site: "shop.uk.com.", ending: "uk.com." }
}

fn is_same_site(a: Str, b: Str) -> Bool { Endings.parse(sample_list).is_same_site(a, b) }

test is_same_site {
  "www.shop.com", "MAIL.Shop.com"        => true
  "shop.com", "a.b.shop.com"             => true
  "a.city.kobe.jp", "b.city.kobe.jp"     => true
  "ann.blogspot.com", "bob.blogspot.com" => false
  "ann.blogspot.com", "blogspot.com"     => false
  "shop.com", "myshop.com"               => false
  "shop.com", "shop.com."                => false
  "kobe.jp", "a.b.kobe.jp"               => false
  "kobe.jp", "b.kobe.jp"                 => false
  "localhost", "LOCALHOST"               => true
  "10.0.0.1", "10.0.0.1"                 => true
  "10.0.0.1", "192.168.0.1"              => false
  "[::1]", "[::1]"                       => true
  "ann.uk.com:80", "bob.uk.com:80"       => false
}

test "a final sigma is a sigma" {
  expect Endings(["co.uk"]).is_same_site("βόλος.co.uk", "ΒΌΛΟΣ.co.uk")
}

test "a part with a final sigma matches the xn-- form with σ, and not its own" {
  endings = Endings(["de", "gr"])
  expect endings.cookie_reach("www.βόλος.gr", "βόλοσ.gr") == :shared
  expect endings.cookie_reach("www.βόλος.gr", "xn--nxasmm1c.gr") == :refused
  expect endings.cookie_reach("www.xn--nxasmm1c.gr", "xn--nxasmm1c.gr") == :shared
  expect not endings.is_same_site("xn--nxasmm1c.gr", "βόλοσ.gr")
}

test "a capital ẞ is ß, and not ss" {
  endings = Endings(["de", "gr"])
  expect endings.is_same_site("STRAẞE.de", each("straße.de", "xn--strae-oqa.de"))
  expect not endings.is_same_site("STRAẞE.de", "strasse.de")
}
