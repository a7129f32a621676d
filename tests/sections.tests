// Registry entries and private ones, and the origins that they give, by example.

import boundary { Endings, Origin, Scope, Split }
import ./markers { list_of }

fn sample() -> Endings {
  Endings.parse(list_of("com io co.uk *.ck !www.ck BEGIN github.io *.cloud.co.uk lan END"))
}

test "a private ending counts unless the question is by registry entries alone" {
  endings = sample()
  expect endings.site("www.ann.github.io") == "ann.github.io"
  expect endings.split("www.ann.github.io", :registry_only)
    == Split { subdomain: "www.ann", site: "github.io", ending: "io" }
  expect not endings.is_same_site("ann.github.io", "bob.github.io")
  expect endings.is_same_site("ann.github.io", "bob.github.io", :registry_only)
  expect endings.site("x.cloud.co.uk") is none
  expect endings.site("x.cloud.co.uk", :registry_only) == "cloud.co.uk"
}

test "a registry's ending counts either way, and so does the last part" {
  scope = each(Scope.all)
  expect not sample().is_same_site("ann.co.uk", "bob.co.uk", scope)
  expect sample().site("www.report.pdf", scope) == "report.pdf"
}

test "a wildcard's own name has a site by registry entries alone, and a name just under it has none" {
  endings = Endings(["*", "*.sch.uk"])
  expect endings.site("sch.uk", :registry_only) == "sch.uk"
  expect endings.site("a.sch.uk", :registry_only) is none
}

test "a private exception overrides a registry's ending, but not by registry entries alone" {
  endings = Endings(["*.ck", "a.b.ck"], ["!b.ck"])
  expect endings.site("x.a.b.ck") == "b.ck"
  expect endings.site("x.a.b.ck", :registry_only) == "x.a.b.ck"
  expect endings.origin("x.a.b.ck") == :private
}

test "a registry's exception cancels a private ending under it" {
  endings = Endings(["*.ck", "!www.ck"], ["blog.www.ck"])
  expect endings.site("a.blog.www.ck") == "www.ck" and endings.origin("a.blog.www.ck") == :registry
  expect endings.is_same_site("a.blog.www.ck", "b.blog.www.ck")
  expect endings.cookie_reach("a.blog.www.ck", "www.ck") == :shared
  expect endings.entries(:private).is_empty()
}

test "a short private ending doesn't count by registry entries alone" {
  expect Endings([], ["uk.com"]).site("www.shop.uk.com", :registry_only) == "uk.com"
}

// By all entries, and then by registry entries alone.
fn origins(host: Str) -> (Origin?, Origin?) {
  (sample().origin(host), sample().origin(host, :registry_only))
}

test origins {
  "EXAMPLE.COM."    => (:registry, :registry)
  "com"             => (:registry, :registry)
  "a.ck"            => (:registry, :registry)
  "www.ck"          => (:registry, :registry)
  "cloud.co.uk"     => (:registry, :registry)
  "github.io"       => (:private, :registry)
  "ann.github.io"   => (:private, :registry)
  "a.x.cloud.co.uk" => (:private, :registry)
  "printer.lan"     => (:private, :unlisted)
  "report.pdf"      => (:unlisted, :unlisted)
  "ck"              => (:unlisted, :unlisted)
  "shop.uk"         => (:unlisted, :unlisted)
  "10.0.0.1"        => (none, none)
  "ann.ｃｏ.uk"     => (none, none)
}

test "a private entry that gives the registry's ending leaves its origin alone" {
  endings = Endings(["uk", "co.uk", "*.ck"], ["CO.UK", "a.ck", "!shop.uk", "公司.uk"])
  expect endings.origin("shop.uk") == :registry and endings.origin("ann.公司.uk") == :private

  wild = Endings(["a.uk"], ["*.uk"])
  expect wild.origin("x.a.uk") == :registry and wild.origin("x.b.uk") == :private
}

test "a written * matches every domain name" {
  expect Endings(["*", "com"]).origin("report.pdf") == :registry
  expect Endings(["com"], ["*"]).origin("localhost") == :private
}

test "a single list is all registry entries" {
  endings = Endings(["co.uk", "github.io"])
  expect endings.entries(:registry) == ["co.uk", "github.io"]
  expect endings.entries(:private).is_empty()
}

test "a private exception overrides a registry's ending of two parts" {
  expect Endings(["co.uk"], ["!co.uk"]).site("www.shop.co.uk") == "co.uk"
}
