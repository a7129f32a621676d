// Runs lists and hosts that are far larger than real ones through the built code.

import boundary { Endings, Origin }
import /tests/markers { begin_icann, begin_private, end_icann, end_private }

const sibling_count = 300_000
const deep_part_count = 200_000

fn check(holds: Bool, what: Str) {
  if not holds { panic("wrong: {what}") }
}

fn check_wide_list() {
  entries = List.filled_by(sibling_count, i => "customer{2 * i}.example")
  endings = Endings.parse(entries.join("\n"))
  check(endings.entries() == entries.sorted(), "the entries of a wide list")
  for i in 0..2 * sibling_count {
    name = "customer{i}.example"
    expected = if i % 2 == 0 { "www.{name}" } else { name }
    check(endings.site("www.{name}") == expected, name)
  }
}

fn check_deep_list() {
  deep = "a.".repeat(deep_part_count) + "example"
  endings = Endings.parse("*.{deep}\n!www.{deep}")
  check(endings.entries() == ["!www.{deep}", "*.{deep}"], "the entries of a deep list")
  check(endings.site("x.y.z.{deep}") == "y.z.{deep}", "a deep wildcard")
  check(endings.site("x.www.{deep}") == "www.{deep}", "a deep exception")
  check(endings.cookie_reach("x.y.z.{deep}", "y.z.{deep}") == :shared, "a cookie for a deep site")
  check(endings.cookie_reach("x.y.z.{deep}", deep) == :refused, "a cookie past a deep wildcard")
  check(endings.cookie_reach(deep, deep) == :host_only, "a cookie for a deep wildcard's own name")
}

// Every other customer is a private ending, and every fourth is a registry's too.
fn check_wide_sections() {
  registry = List.filled_by(sibling_count / 2, i => "customer{4 * i}.example")
  private = List.filled_by(sibling_count, i => "customer{2 * i}.example")
  endings = Endings.parse("{in_private_section(private.join("\n"))}\n{registry.join("\n")}")
  check(endings.entries(:registry) == registry.sorted(), "the registry entries of a wide list")
  check(endings.entries(:private).size == sibling_count / 2, "the private entries of a wide list")
  for i in 0..2 * sibling_count {
    host = "www.customer{i}.example"
    origin: Origin = if i % 4 == 0 { :registry } else if i % 2 == 0 { :private } else { :unlisted }
    check(endings.origin(host) == origin, "the origin of {host}")
    check((endings.site(host, :registry_only) == host) == (i % 4 == 0), "the site of {host}")
  }
}

fn check_deep_sections() {
  deep = "a.".repeat(deep_part_count) + "example"
  endings = Endings.parse("*.{deep}\n{in_private_section("!a.example")}")
  check(endings.entries(:private) == ["!a.example"], "an exception far above a wildcard")
  check(endings.site("x.y.{deep}") == "a.example", "a deep wildcard that's overridden")
  check(endings.site("x.y.{deep}", :registry_only) == "x.y.{deep}", "a deep registry wildcard")
  check(endings.origin("y.{deep}") == :private, "a deep private origin")
  check(endings.origin("y.{deep}", :registry_only) == :registry, "a deep registry origin")
  check(endings.origin(deep, :registry_only) == :unlisted, "a deep name that isn't listed")
}

fn check_cut_wide_list() {
  entries = List.filled_by(sibling_count, i => "customer{i}.example").join("\n")
  cut = "{begin_icann}\n{entries}"
  check(is_refused(cut), "a wide list that's cut short")
  check(not is_refused("{cut}\n{end_icann}"), "a wide list that's whole")
  check(is_refused("{entries}\u{2800}"), "a stray symbol at the end of a wide list")
  check(is_refused("// No entry\n".repeat(sibling_count)), "a long list of comments")
}

fn is_refused(list: Str) -> Bool {
  _ = Endings.parse(list) catch _ { return true }
  false
}

fn in_private_section(lines: Str) -> Text { "{begin_private}\n{lines}\n{end_private}" }

fn check_long_hosts() {
  endings = Endings(["co.uk"])
  for piece in ["a", "é", "a.b", "é.ü"] {
    long = piece.repeat(2_000_000)
    check(endings.is_same_site("{long}.shop.co.uk", "shop.co.uk"), "a long subdomain")
    check(not endings.is_same_site("{long}x.co.uk", "{long}y.co.uk"), "a long site")
    check(not endings.is_same_site("{long}:1", "{long}:2"), "long text that isn't a name")
    check(endings.site("{long}.co.uk,") is none, "a long host with a comma")
    check(endings.origin("{long}.co.uk") == :registry, "the origin of a long host")
  }
}

// Comparing the domain with each of the host's parents in turn would take hours on these.
fn check_long_cookie_domains() {
  endings = Endings(["co.uk"])
  for (part, other_spelling) in [("a", "A"), ("é", "É"), ("é", "xn--9ca")] {
    host = "{part}.".repeat(2_000_000) + "shop.co.uk"
    parents = "{other_spelling}.".repeat(1_000_000)
    check(endings.cookie_reach(host, "{parents}shop.co.uk") == :shared, "a long parent")
    check(endings.cookie_reach(host, "{parents}shoe.co.uk") == :refused, "a long stranger")
    check(endings.cookie_reach("shop.co.uk", host) == :refused, "a long subdomain as a domain")
    check(endings.cookie_reach("{host}:1", ".{host}:1") == :host_only, "long text as its domain")
    check(endings.cookie_reach(host, ".".repeat(1_000_000)) == :refused, "a long run of dots")
  }
}

fn check_long_runs_of_marks() {
  endings = Endings(["co.uk"])
  long = "x" + "\u{301}".repeat(2_000_000)
  check(endings.site("www.{long}.co.uk") == "{long}.co.uk", "a long run of marks")

  // A URL parser would move the dot below to the front of the run.
  odd = "{long}\u{323}.co.uk"
  check(endings.split(odd) is none, "a long run of marks out of order")
  check(endings.is_same_site(odd, odd.upper_ascii()), "a long odd host and its capitals")
  check(not endings.is_same_site(odd, "www.{odd}"), "a long odd host and its subdomain")
}

fn main() {
  check_wide_list()
  check_deep_list()
  check_wide_sections()
  check_deep_sections()
  check_cut_wide_list()
  check_long_hosts()
  check_long_cookie_domains()
  check_long_runs_of_marks()
}
