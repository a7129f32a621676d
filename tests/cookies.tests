// Whether a host may set a cookie for a domain, by example.

import boundary { CookieReach, Endings }

fn reach(host: Str, domain: Str) -> CookieReach {
  Endings(["com", "io", "co.uk", "*.ck", "!www.ck"], ["github.io"]).cookie_reach(host, domain)
}

test "a host may name itself or a parent domain, but not an ending" {
  host = "a.www.shop.co.uk"
  expect reach(host, each(host, "www.shop.co.uk", "shop.co.uk", ".SHOP.co.uk")) == :shared
  expect reach(host, each("co.uk", ".co.uk", "uk")) == :refused
}

test "a domain that isn't the host's last parts is refused" {
  domain = each("mail.shop.co.uk", "a.www.shop.co.uk", "hop.co.uk", "shop.com")
  expect reach("www.shop.co.uk", domain) == :refused
  expect reach("myshop.co.uk", "shop.co.uk") == :refused
}

test "only one first dot is ignored, and only on a cookie's domain" {
  expect reach("www.shop.co.uk", "..shop.co.uk") == :refused
  expect reach(".shop.co.uk", each("shop.co.uk", ".shop.co.uk")) == :refused
}

test "an empty domain is refused" {
  expect reach(each("www.shop.co.uk", "shop.com.", ".", ""), each(".", "")) == :refused
}

test "a private ending counts for cookies" {
  expect reach("www.ann.github.io", "ann.github.io") == :shared
  expect reach("www.ann.github.io", each("github.io", "bob.github.io")) == :refused
  expect reach("github.io", ".GitHub.io") == :host_only
  expect reach("github.io", "io") == :refused
}

test "wildcards and exceptions count for cookies" {
  expect reach("a.www.ck", "www.ck") == :shared
  expect reach("a.b.ck", "a.b.ck") == :shared
  expect reach("a.b.ck", "b.ck") == :refused
}

test "a host with no site keeps a cookie to itself" {
  expect reach("localhost", "localhost") == :host_only
  expect reach("app.localhost", "localhost") == :refused
  expect reach("10.0.0.1", "10.0.0.1") == :host_only
  expect reach("10.0.0.1", "0.0.1") == :refused
  expect reach("[::a]", "[::A]") == :host_only
}

test "a part in Unicode matches its xn-- form" {
  expect reach("www.BÜCHER.com", "xn--bcher-kva.com") == :shared
  expect reach("www.xn--bcher-kva.com", "bücher.com") == :shared
  expect reach("公司.ck", "XN--55QX5D.ck") == :host_only
}

test "an oddly spelled name is never shared, and has no parent domains" {
  expect reach("ｗｗｗ.shop.com", each("shop.com", "www.shop.com")) == :refused
  expect reach("www.shop.com", "ｗｗｗ.shop.com") == :refused
  expect reach("ｗｗｗ.shop.com", "ＷＷＷ.shop.com") == :host_only
}

test "a final dot or a port makes another name" {
  expect reach("www.shop.com.", "shop.com.") == :shared
  expect reach("www.shop.com.", each("shop.com", "com.")) == :refused
  expect reach("www.shop.com", each("shop.com.", "shop.com:80")) == :refused
}

test "a cookie isn't widened past an ending, even to a parent that has a site" {
  endings = Endings(["com", "*.kobe.jp", "!city.kobe.jp"], ["s3.amazonaws.com"])
  bucket = each("ann.s3.amazonaws.com", "s3.amazonaws.com")
  expect endings.cookie_reach(bucket, "amazonaws.com") == :refused
  in_kobe = each("ann.port.kobe.jp", "port.kobe.jp", "city.kobe.jp")
  expect endings.cookie_reach(in_kobe, "kobe.jp") == :refused

  // That parent's own hosts may still name it.
  expect endings.cookie_reach("www.amazonaws.com", "amazonaws.com") == :shared

  // The hosts under this one are all other owners'.
  expect endings.cookie_reach("kobe.jp", "kobe.jp") == :host_only
}

test "a wildcard's own name keeps a cookie to itself, though it has a site" {
  endings = Endings(["uk", "*.sch.uk", "com"], ["*.compute.amazonaws.com"])
  expect endings.cookie_reach("sch.uk", each("sch.uk", ".SCH.uk")) == :host_only
  expect endings.cookie_reach("sch.uk", "uk") == :refused
  expect endings.site("sch.uk") == "sch.uk"
  expect endings.cookie_reach("www.oak.kent.sch.uk", "oak.kent.sch.uk") == :shared
  expect endings.cookie_reach("www.oak.kent.sch.uk", "sch.uk") == :refused
  expect endings.cookie_reach("compute.amazonaws.com", "compute.amazonaws.com") == :host_only
  expect endings.cookie_reach("compute.amazonaws.com", "amazonaws.com") == :shared
}

test "a wildcard's own name keeps a cookie to itself in each spelling" {
  names = ["公司.cn", "XN--55QX5D.cn"]
  dot = each("", ".")
  endings = Endings(["*.公司.cn"])
  expect endings.cookie_reach("{each(names)}{dot}", "{each(names)}{dot}") == :host_only
}

test "a written * keeps only a last part's cookie to itself" {
  endings = Endings(["*", "*.sch.uk"])
  expect endings.cookie_reach("shop.com", "shop.com") == :shared
  expect endings.cookie_reach("com", "com") == :host_only
}

test "a wildcard's own name has to name itself with the same final dot" {
  endings = Endings(["*", "*.sch.uk"])
  expect endings.cookie_reach("sch.uk.", ".SCH.uk.") == :host_only
  expect endings.cookie_reach("sch.uk", "sch.uk.") == :refused
}

test "a wildcard's own name is still shared if an exception matches it" {
  endings = each(
    Endings(["*.ck", "!www.ck"]),
    Endings(["*.ck", "!www.ck", "*.www.ck"]),
    Endings(["*.www.ck"], ["!www.ck"]),
    Endings(["*.a.www.ck"], ["!www.ck"]),
  )
  expect endings.cookie_reach(each("www.ck", "a.www.ck"), "www.ck") == :shared
  expect endings.cookie_reach("a.www.ck", "a.www.ck") == :shared
}
