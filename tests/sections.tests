// Registry entries and private ones, by example.

import boundary { BadEntry, Endings }

test "a bad entry's place counts through the registry entries and on through the private ones" {
  expect Endings(["com", "io"], ["a.io,"]) fails BadEntry { line: 3, problem: :bad_character, .. }
  expect Endings(["com", "io,"], ["a.io,"]) fails BadEntry { line: 2, .. }
}

test "a single list is all registry entries" {
  endings = Endings(["co.uk", "github.io"])
  expect endings.entries(:registry) == ["co.uk", "github.io"]
  expect endings.entries(:private).is_empty()
}

test "a private exception overrides a registry's ending of two parts" {
  expect Endings(["co.uk"], ["!co.uk"]).site("www.shop.co.uk") == "co.uk"
}
