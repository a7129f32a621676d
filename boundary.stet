// Finds where a site's own name begins in a host name, given a list of shared endings such as the
// Public Suffix List.

pub module

must only panic explicitly

import ./src/entry { Listed, listed_by }
import ./src/host as hosts
import ./src/label { is_same_name, spelling }
import ./src/names {
  ends_in_parts, is_ascii, is_domain_name, is_nearest_start, is_start, without_final_dot,
  without_first_dot,
}
import ./src/reader { listed_in, read_entries, read_list }
import ./src/refusal
import ./src/rules { in_scope, is_wild, origin_of }
import ./src/tree { Tree, is_ending_start }

// A list of endings, as a tree that's read from a name's last part to its first.
pub type Endings { tree: Tree }

// The pieces of a host, in its own spelling. The comments show those of `www.example.co.uk`.
pub data Split {
  subdomain: Str?,  // `www`. It's none if nothing comes before the site.
  site: Str?,       // `example.co.uk`. It's none if the whole host is an ending.
  ending: Str,      // `co.uk`
}

// Whether the pieces are the host's, cut at dots, with the site one part longer than the ending.
spec fn Split.make_up(self, host: [u8]) -> Bool {
  site = @site else return @subdomain is none and @ending == host
  size = site.size - @ending.size - 1
  size > 0
    and is_nearest_start(site, 0, size)
    and site.bytes[size..] == ['.'] + @ending.bytes
    and host
      == if @subdomain is some(subdomain) {
        subdomain.bytes + ['.'] + site.bytes
      } else {
        site.bytes
      }
}

// An entry is `:registry`, as `co.uk` is, or `:private`, as `github.io` is.
pub type Section = entry.Section

// A query goes by `:all_entries`, or by `:registry_only`, as if the list had no private entries.
pub type Scope = rules.Scope

// An ending is `:unlisted` if no entry matches the host. It's `:registry` if a registry entry does,
// and registry entries alone give the same ending. Otherwise it's `:private`.
pub type Origin = rules.Origin

// How far a cookie may go: to its domain and the hosts under that, to its one host, or nowhere.
pub type CookieReach = shared | host_only | refused

// What's wrong with an entry, or with the list as a whole. Its `reason` says so in words.
pub type Problem = refusal.Problem

// Why a list was refused. It has the `line`, which counts from 1, that line's `text` and the
// `problem`. For `Endings.new`, the line is the entry's place, counting through the registry
// entries and on through the private ones.
pub type BadEntry = refusal.BadEntry

// For claims: every entry that the tree was built from, including those that were dropped.
internal spec fn Endings.listed(self) -> List<Listed> { @tree.list }

// Each entry is an ending (`co.uk`), a wildcard (`*.ck`) or an exception (`!www.ck`), in any order.
// `entries` are the registry entries.
pub fn Endings.new(entries: [Str], private: [Str] = []) -> Endings fails BadEntry {
  spec registry = entries.map(text => listed_by(text, :registry))
  claim if succeeds {
    result.listed() == registry + private.map(text => listed_by(text, :private))
  }

  Endings { tree: read_entries(entries, private).pack() }
}

// Reads the Public Suffix List's format: an entry on each line, blank lines and `//` comments.
// An entry is private if it's between the private section's markers. A list that leaves a section
// open or has no entry is refused, since it may have been cut short.
pub fn Endings.parse(list: Str) -> Endings fails BadEntry {
  claim if succeeds { result.listed() == listed_in(list, :registry) }
  claim if succeeds { not result.listed().is_empty() }

  Endings { tree: read_list(list).pack() }
}

// Returns none if the host isn't a domain name, as with an IP address, an empty part, a port, or a
// spelling that a URL parser would change, such as a wide letter or an invisible character.
// A final dot is allowed, and stays on the ending and the site.
pub inline fn Endings.split(self, host: Str, scope: Scope = :all_entries) -> Split? {
  from host
  spec name = without_final_dot(host)
  claim (result is not none) == is_domain_name(name)
  claim if result is some(pieces) { pieces.make_up(host) }

  // The ending is the one that the list's entries in this scope give, dropped or not.
  claim if result is some(pieces) {
    is_ending_start(in_scope(@listed(), scope), name, host.size - pieces.ending.size)
  }

  claim never panics
  claim never allocates
  claim terminates

  cuts = @tree.cuts(scope, host)
  if cuts.ending < 0 { return none }
  ending = host[cuts.ending..]
  if cuts.site < 0 { return Split { subdomain: none, site: none, ending } }

  // Slicing first lets the choice be made without a branch, which would be hard to predict.
  before = host[..max(cuts.site - 1, 0)]
  subdomain: Str? = if cuts.site == 0 { none } else { before }
  Split { subdomain, site: host[cuts.site..], ending }
}

// Returns the part of the host that one owner registered, or none if there's no such part.
pub inline fn Endings.site(self, host: Str, scope: Scope = :all_entries) -> Str? {
  from host
  claim result == @split(host, scope)?.site
  claim never panics
  claim never allocates
  claim terminates

  (try @split(host, scope)).site
}

// Whether two hosts have the same owner. A host with no site, such as a bare ending or an IP
// address, is the same site only as itself.
pub inline fn Endings.is_same_site(self, a: Str, b: Str, scope: Scope = :all_entries) -> Bool {
  claim result
    == if @site(a, scope) is some(site) {
      @site(b, scope) is some(other) and is_same_name(site, other)
    } else {
      is_same_name(a, b)
    }

  claim never panics
  claim never allocates
  claim terminates

  @tree.is_same_site(scope, a, b)
}

// Says where the host's ending comes from, or returns none if the host isn't a domain name.
pub fn Endings.origin(self, host: Str, scope: Scope = :all_entries) -> Origin? {
  spec name = without_final_dot(host)
  claim (result is not none) == is_domain_name(name)
  claim if result is some(origin) {
    origin == origin_of(in_scope(@listed(), scope), spelling(name))
  }

  claim scope is :all_entries or result is not some(:private)

  claim never panics
  claim never allocates
  claim terminates

  @tree.origin(scope, host)
}

// Says whether a host may set a cookie for a domain, going by all entries. It may name itself, or a
// parent domain as far up as its site. An ending or a wildcard's own name has other owners under
// it, so its cookie for itself isn't shared. One dot at the start of the domain is ignored.
pub fn Endings.cookie_reach(self, host: Str, domain: Str) -> CookieReach {
  spec bare = without_first_dot(domain)
  spec is_alone = @site(host) is none or is_wild(@listed(), spelling(without_final_dot(host)))
  claim (result is :host_only) == (bare.size > 0 and is_alone and is_same_name(host, bare))
  claim if result is :shared {
    @site(host) is some(site) and any at in 0..=host.size - site.size {
      is_start(host, at) and is_same_name(host[at..], bare)
    }
  }

  claim if is_ascii(host) and is_ascii(domain) {
    (result is :shared)
      == (@site(host) is some(site)
        and bare.size >= site.size
        and ends_in_parts(host, bare)
        and not (is_alone and bare.size == host.size))
  }

  claim never panics
  claim never allocates
  claim terminates

  name = domain.trim_prefix(".")
  if name.is_empty() { return :refused }
  cuts = @tree.cuts(:all_entries, host)
  if (cuts.site < 0 or cuts.is_wildcard_name) and is_same_name(host, name) { return :host_only }
  if cuts.site < 0 { return :refused }

  // A parent beyond the site has other owners under it, even if it isn't an ending itself.
  start = hosts.aligned_start(host, name) else return :refused
  if start <= cuts.site and is_same_name(host[start..], name) { :shared } else { :refused }
}

// Returns the entries that were kept, sorted, in lower case and in their `xn--` forms. With a
// section, it returns just that one's.
pub fn Endings.entries(self, section: Section? = none) -> List<Text> { @tree.entries(section) }

// The size of the tree's arrays, with its filter and shortcuts.
pub fn Endings.size_in_bytes(self) -> Int { @tree.size_in_bytes() }
