// Registry entries and private ones, by example.

import boundary { BadEntry, Endings, Split }

fn sample() -> Endings {
  Endings(["com", "io", "co.uk", "*.ck", "!www.ck"], ["github.io", "*.cloud.co.uk", "lan"])
}

test "a private ending counts unless the question is by registry entries alone" {
  endings = sample()
  expect endings.site("www.ann.github.io") == "ann.github.io"
  expect endings.split("www.ann.github.io", :registry_only)
    == Split { subdomain: "www.ann", site: "github.io", ending: "io" }
  expect not endings.is_same_site("ann.github.io", "bob.github.io")
  expect endings.is_same_site("ann.github.io", "bob.github.io", :registry_only)
  expect endings.site("x.cloud.co.uk") is none
  expect endings.site("x.cloud.co.uk", :registry_only) == "cloud.co.uk"
}

test "a registry's ending counts either way, and so does the last part" {
  scope = each(boundary.Scope.all)
  expect not sample().is_same_site("ann.co.uk", "bob.co.uk", scope)
  expect sample().site("www.report.pdf", scope) == "report.pdf"
}

test "a private exception overrides a registry's ending, but not by registry entries alone" {
  endings = Endings(["*.ck", "a.b.ck"], ["!b.ck"])
  expect endings.site("x.a.b.ck") == "b.ck"
  expect endings.site("x.a.b.ck", :registry_only) == "x.a.b.ck"
}

test "a short private ending doesn't count by registry entries alone" {
  expect Endings([], ["uk.com"]).site("www.shop.uk.com", :registry_only) == "uk.com"
}

test "a bad entry's place counts through the registry entries and on through the private ones" {
  expect Endings(["com", "io"], ["a.io,"]) fails BadEntry { line: 3, problem: :bad_character, .. }
  expect Endings(["com", "io,"], ["a.io,"]) fails BadEntry { line: 2, .. }
}

test "a single list is all registry entries" {
  endings = Endings(["co.uk", "github.io"])
  expect endings.entries(:registry) == ["co.uk", "github.io"]
  expect endings.entries(:private).is_empty()
}

test "a private exception overrides a registry's ending of two parts" {
  expect Endings(["co.uk"], ["!co.uk"]).site("www.shop.co.uk") == "co.uk"
}
