// Finds where a site's own name begins in a host name, given a list of shared endings such as the
// Public Suffix List.

pub module

import ./src/draft { Draft }
import ./src/entry { Entry }
import ./src/tree { Tree }

// A list of endings, as a tree that's read from a name's last part to its first.
pub type Endings { tree: Tree }

// The pieces of a host, in its own spelling. The comments show those of `www.example.co.uk`.
pub data Split {
  subdomain: Str?,  // `www`. It's none if nothing comes before the site.
  site: Str?,       // `example.co.uk`. It's none if the whole host is an ending.
  ending: Str,      // `co.uk`
}

pub type Problem = entry.Problem

// `line` counts from 1. For `Endings.new`, it's the entry's place in the list.
pub data BadEntry { line: Int, text: Text, problem: Problem }

BadEntry is Shown {
  fn text(self) -> Text { "line {@line}: \"{@text}\" {@problem.reason}" }
}

// Each entry is an ending (`co.uk`), a wildcard (`*.ck`) or an exception (`!www.ck`), in any order.
pub fn Endings.new(entries: [Str]) -> Endings fails BadEntry {
  var draft = Draft.new()
  for index, text in entries { draft.add(read_entry(text, index + 1)) }
  Endings { tree: draft.pack() }
}

// Reads the Public Suffix List's format: an entry on each line, blank lines and `//` comments.
pub fn Endings.parse(list: Str) -> Endings fails BadEntry {
  var draft = Draft.new()
  for index, line in list.trim_prefix("\u{feff}").split('\n') {
    text = line.cut_text("//").0.trim()
    if not text.is_empty() { draft.add(read_entry(text, index + 1)) }
  }

  Endings { tree: draft.pack() }
}

// Returns none if the host isn't a domain name, as with an IP address, an empty part or a port.
// A final dot is allowed, and stays on the ending and the site.
pub inline fn Endings.split(self, host: Str) -> Split? {
  from host
  claim never allocates
  claim terminates

  cuts = @tree.cuts(host)
  if cuts.ending < 0 { return none }
  ending = host[cuts.ending..]
  if cuts.site < 0 { return Split { subdomain: none, site: none, ending } }

  // Slicing first lets the choice be made without a branch, which would be hard to predict.
  before = host[..max(cuts.site - 1, 0)]
  subdomain: Str? = if cuts.site == 0 { none } else { before }
  Split { subdomain, site: host[cuts.site..], ending }
}

// Returns the part of the host that one owner registered, or none if there's no such part.
pub inline fn Endings.site(self, host: Str) -> Str? {
  from host
  claim never allocates
  claim terminates

  (try @split(host)).site
}

// Whether two hosts have the same owner. A host with no site, such as a bare ending or an IP
// address, is the same site only as itself.
pub inline fn Endings.is_same_site(self, a: Str, b: Str) -> Bool {
  claim never allocates
  claim terminates

  @tree.is_same_site(a, b)
}

// Returns the entries that were kept, sorted, in lower case and in their `xn--` forms.
pub fn Endings.entries(self) -> List<Text> {
  // Children are numbered in the order of their parents, so each node's parent lands at its number.
  var parents: List<Size> = [0], entries = List<Text>()
  for node in 0..@tree.nodes.count() {
    children = @tree.shape.children(node)
    parents.grow_by(children.end - children.first, node)

    marks = @tree.nodes.marks(node)
    if marks.is_ending { entries.push(@name(node, parents)) }
    if marks.has_wildcard { entries.push("*.{@name(node, parents)}") }
    if marks.is_exception { entries.push("!{@name(node, parents)}") }
  }

  entries.sort()
  entries
}

// The size of the tree's arrays, with its filter and shortcuts.
pub fn Endings.size_in_bytes(self) -> Int { @tree.size_in_bytes() }

fn read_entry(text: Str, line: Int) -> Entry fails BadEntry {
  Entry.parse(text) catch problem { fail BadEntry { line, text, problem } }
}

fn Endings.name(self, node: Size, parents: [Size]) -> Text {
  var labels = List<Text>(), at = node
  while at != 0 {
    labels.push(@tree.nodes.label(at))
    at = parents[at]
  }

  labels.join(".")
}
