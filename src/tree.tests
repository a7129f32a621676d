// The proofs would allow a filter that lets everything through, and no shortcuts at all.

import ./draft { Draft }
import ./entry { Entry }

fn tree_of(entries: [Str]) -> Tree {
  var draft = Draft.new()
  for text in entries { draft.add(Entry.parse(text), :registry) }
  draft.pack()
}

test "the filter settles a host that no entry matches" {
  tree = tree_of(["co.uk", "blogspot.com", "*.ck"])
  expect not tree.filter.may_match("example.com", 0) and not tree.filter.may_match("shop.org", 0)
}

test "short endings have shortcuts" {
  tree = tree_of(["co.uk", "blogspot.com", "*.ck"])
  expect tree.shortcut(:all_entries, "shop.co.uk", 5) is not none
    and tree.shortcut(:all_entries, "shop.com", 5) is not none
}

test "a last part with nothing under it has no shortcut" {
  expect tree_of(["org", "co.uk"]).shortcut(:all_entries, "shop.org", 5) is none
}
