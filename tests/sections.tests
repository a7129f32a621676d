// Registry entries and private ones, and the origins that they give, by example.

import boundary { BadEntry, Endings, Origin, Problem, Scope, Split }

const begin = "// ===BEGIN PRIVATE DOMAINS==="
const end = "// ===END PRIVATE DOMAINS==="
const begin_icann = "// ===BEGIN ICANN DOMAINS==="
const end_icann = "// ===END ICANN DOMAINS==="

table line_for(word: Str) -> Str {
  "BEGIN"       => begin
  "END"         => end
  "BEGIN_ICANN" => begin_icann
  "END_ICANN"   => end_icann
  else          => word
}

// Puts each word on a line.
fn list_of(words: Str) -> Text { words.words().map(word => line_for(word)).join("\n") }

fn sample() -> Endings {
  Endings.parse(list_of("com io co.uk *.ck !www.ck BEGIN github.io *.cloud.co.uk lan END"))
}

test "a private ending counts unless the question is by registry entries alone" {
  endings = sample()
  expect endings.site("www.ann.github.io") == "ann.github.io"
  expect endings.split("www.ann.github.io", :registry_only)
    == Split { subdomain: "www.ann", site: "github.io", ending: "io" }
  expect not endings.is_same_site("ann.github.io", "bob.github.io")
  expect endings.is_same_site("ann.github.io", "bob.github.io", :registry_only)
  expect endings.site("x.cloud.co.uk") is none
  expect endings.site("x.cloud.co.uk", :registry_only) == "cloud.co.uk"
}

test "a registry's ending counts either way, and so does the last part" {
  scope = each(Scope.all)
  expect not sample().is_same_site("ann.co.uk", "bob.co.uk", scope)
  expect sample().site("www.report.pdf", scope) == "report.pdf"
}

test "a wildcard's own name has a site by registry entries alone, and a name just under it has none" {
  endings = Endings(["*", "*.sch.uk"])
  expect endings.site("sch.uk", :registry_only) == "sch.uk"
  expect endings.site("a.sch.uk", :registry_only) is none
}

test "a private exception overrides a registry's ending, but not by registry entries alone" {
  endings = Endings(["*.ck", "a.b.ck"], ["!b.ck"])
  expect endings.site("x.a.b.ck") == "b.ck"
  expect endings.site("x.a.b.ck", :registry_only) == "x.a.b.ck"
  expect endings.origin("x.a.b.ck") == :private
}

test "a registry's exception cancels a private ending under it" {
  endings = Endings(["*.ck", "!www.ck"], ["blog.www.ck"])
  expect endings.site("a.blog.www.ck") == "www.ck" and endings.origin("a.blog.www.ck") == :registry
  expect endings.is_same_site("a.blog.www.ck", "b.blog.www.ck")
  expect endings.cookie_reach("a.blog.www.ck", "www.ck") == :shared
  expect endings.entries(:private).is_empty()
}

test "a short private ending doesn't count by registry entries alone" {
  expect Endings([], ["uk.com"]).site("www.shop.uk.com", :registry_only) == "uk.com"
}

// By all entries, and then by registry entries alone.
fn origins(host: Str) -> (Origin?, Origin?) {
  (sample().origin(host), sample().origin(host, :registry_only))
}

test origins {
  "EXAMPLE.COM."    => (:registry, :registry)
  "com"             => (:registry, :registry)
  "a.ck"            => (:registry, :registry)
  "www.ck"          => (:registry, :registry)
  "cloud.co.uk"     => (:registry, :registry)
  "github.io"       => (:private, :registry)
  "ann.github.io"   => (:private, :registry)
  "a.x.cloud.co.uk" => (:private, :registry)
  "printer.lan"     => (:private, :unlisted)
  "report.pdf"      => (:unlisted, :unlisted)
  "ck"              => (:unlisted, :unlisted)
  "shop.uk"         => (:unlisted, :unlisted)
  "10.0.0.1"        => (none, none)
  "ann.ｃｏ.uk"     => (none, none)
}

test "a private entry that gives the registry's ending leaves its origin alone" {
  endings = Endings(["uk", "co.uk", "*.ck"], ["CO.UK", "a.ck", "!shop.uk", "公司.uk"])
  expect endings.origin("shop.uk") == :registry and endings.origin("ann.公司.uk") == :private

  wild = Endings(["a.uk"], ["*.uk"])
  expect wild.origin("x.a.uk") == :registry and wild.origin("x.b.uk") == :private
}

test "a written * matches every domain name" {
  expect Endings(["*", "com"]).origin("report.pdf") == :registry
  expect Endings(["com"], ["*"]).origin("localhost") == :private
}

test "a single list is all registry entries" {
  endings = Endings(["co.uk", "github.io"])
  expect endings.entries(:registry) == ["co.uk", "github.io"]
  expect endings.entries(:private).is_empty()
}

test "a private exception overrides a registry's ending of two parts" {
  expect Endings(["co.uk"], ["!co.uk"]).site("www.shop.co.uk") == "co.uk"
}

fn refusal(words: Str) -> (Int, Problem)? {
  _ = Endings.parse(list_of(words)) catch bad { return (bad.line, bad.problem) }
  none
}

test refusal {
  "BEGIN END BEGIN END"      => (1, :no_entries)
  "BEGIN END BEGIN a.io END" => none
  "BEGIN github.io END"      => none
  "com END"                  => (2, :bad_section)
  "com BEGIN a.io"           => (2, :bad_section)
  "BEGIN a.io BEGIN END"     => (3, :bad_section)
  "BEGIN END END"            => (3, :bad_section)
  "BEGIN END BEGIN"          => (3, :bad_section)
  "BEGIN a..io"              => (2, :empty_part)
  "a..io END"                => (1, :empty_part)
  "END a..io"                => (1, :bad_section)
}

test "the ICANN markers pair up as the private ones do" {
  expect refusal("BEGIN_ICANN uk co.uk") == (1, :bad_section)
  expect refusal("BEGIN_ICANN uk BEGIN github.io END") == (3, :bad_section)
  expect refusal("BEGIN_ICANN uk BEGIN_ICANN END_ICANN") == (3, :bad_section)
  expect refusal("BEGIN a.io BEGIN_ICANN uk END_ICANN END") == (3, :bad_section)
  expect refusal("BEGIN_ICANN uk END") == (3, :bad_section)
  expect refusal("BEGIN github.io END_ICANN") == (3, :bad_section)
  expect refusal("uk END_ICANN") == (2, :bad_section)
  expect refusal("BEGIN_ICANN uk co.") == (3, :empty_part)
  expect refusal("BEGIN_ICANN END_ICANN") == (1, :no_entries)
  expect refusal("BEGIN_ICANN") == (1, :bad_section)
}

test "an entry outside a private section is a registry's, in an ICANN section or not" {
  endings = Endings.parse(
    list_of(
      each(
        "BEGIN_ICANN uk co.uk END_ICANN BEGIN github.io END",
        "BEGIN_ICANN uk co.uk END_ICANN",
        "uk BEGIN_ICANN END_ICANN co.uk",
        "BEGIN github.io END BEGIN_ICANN uk END_ICANN BEGIN_ICANN co.uk END_ICANN",
      )
    )
  )
  expect endings.split("ann.co.uk")?.ending == "co.uk" and endings.origin("ann.co.uk") == :registry
}

test "a bad marker is reported with its text" {
  marker = each(begin, end, begin_icann, end_icann)
  expect Endings.parse("com\r\n \t{marker} \r\n") fails BadEntry { line: 2, text, .. }
    and text == marker
}

test "a list may have several private sections, however it's laid out" {
  list = list_of("BEGIN a.io END b.io BEGIN c.io END")
    .replace("// ", each("// ", " \t// ", "\u{feff}\u{a0}// "))
    .replace("\n", each("\n", "\r\n", "\r", "  \r\n"))
  endings = Endings.parse(list)
  expect endings.entries(:registry) == ["b.io"] and endings.entries(:private) == ["a.io", "c.io"]
}

test "a marker after an entry is a comment" {
  expect Endings.parse("a.io {begin}\nb.io").entries(:registry) == ["a.io", "b.io"]
}

test "so is a line that's only like a marker" {
  marker = each(begin, end, begin_icann, end_icann)
  line = each(
    marker.lower_ascii(),
    marker.replace("// ", "//"),
    marker.replace("// ", "//  "),
    marker.replace("DOMAINS", "NAMES"),
    "/{marker}",
    "{marker}=",
    "{marker} // More",
  )
  expect Endings.parse("{line}\na.io").entries(:registry) == ["a.io"]
  expect Endings.parse("{begin}\n{line}\na.io\n{end}").entries(:private) == ["a.io"]
}

test "a mistyped BEGIN leaves its END unpaired" {
  expect Endings.parse("com\n{begin.replace("// ", "//")}\ngithub.io\n{end}") fails BadEntry {
    line: 4,
    problem: :bad_section,
    ..,
  }
}

test "the entries between two mistyped markers are a registry's" {
  endings = Endings.parse(list_of("com BEGIN github.io END").replace("// ", "//"))
  expect endings.entries(:private).is_empty() and endings.origin("ann.github.io") == :registry
}
