// Runs lists and hosts that are far larger than real ones through the built code.

import boundary { Endings }

const sibling_count = 300_000
const deep_part_count = 200_000

fn check(holds: Bool, what: Str) {
  if not holds { panic("wrong: {what}") }
}

fn check_wide_list() {
  entries = List.filled_by(sibling_count, i => "customer{2 * i}.example")
  endings = Endings.parse(entries.join("\n"))
  check(endings.entries() == entries.sorted(), "the entries of a wide list")
  for i in 0..2 * sibling_count {
    name = "customer{i}.example"
    expected = if i % 2 == 0 { "www.{name}" } else { name }
    check(endings.site("www.{name}") == expected, name)
  }
}

fn check_deep_list() {
  deep = "a.".repeat(deep_part_count) + "example"
  endings = Endings.parse("*.{deep}\n!www.{deep}")
  check(endings.entries() == ["!www.{deep}", "*.{deep}"], "the entries of a deep list")
  check(endings.site("x.y.z.{deep}") == "y.z.{deep}", "a deep wildcard")
  check(endings.site("x.www.{deep}") == "www.{deep}", "a deep exception")
}

fn check_long_hosts() {
  endings = Endings(["co.uk"])
  for piece in ["a", "é", "a.b", "é.ü"] {
    long = piece.repeat(2_000_000)
    check(endings.is_same_site("{long}.shop.co.uk", "shop.co.uk"), "a long subdomain")
    check(not endings.is_same_site("{long}x.co.uk", "{long}y.co.uk"), "a long site")
    check(not endings.is_same_site("{long}:1", "{long}:2"), "long text that isn't a name")
  }
}

fn check_long_runs_of_marks() {
  endings = Endings(["co.uk"])
  long = "x" + "\u{301}".repeat(2_000_000)
  check(endings.site("www.{long}.co.uk") == "{long}.co.uk", "a long run of marks")

  // A URL parser would move the dot below to the front of the run.
  odd = "{long}\u{323}.co.uk"
  check(endings.split(odd) is none, "a long run of marks out of order")
  check(endings.is_same_site(odd, odd.upper_ascii()), "a long odd host and its capitals")
  check(not endings.is_same_site(odd, "www.{odd}"), "a long odd host and its subdomain")
}

fn main() {
  check_wide_list()
  check_deep_list()
  check_long_hosts()
  check_long_runs_of_marks()
}
