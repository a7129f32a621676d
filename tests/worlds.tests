// Lists and hosts made of so few parts that they often overlap.

import boundary { Endings, Scope }
import random { Rng }

pub const sample_list = """
  // A few entries of each kind.
  com
  uk.com
  blogspot.com  // A comment may follow an entry.

  jp
  kyoto.jp
  ide.kyoto.jp
  *.kobe.jp
  !city.kobe.jp
  *.ck
  !www.ck
  k12.ak.us
  """

pub fn endings_of(entries: [Text], private: [Text] = []) -> Endings {
  Endings(entries.map(entry => entry[..]), private.map(entry => entry[..]))
}

// Every name of 1 to `max_parts` parts.
pub fn names(parts: [Str], max_parts: Int) -> List<Text> {
  var all = List<Text>(), level = parts.map(part => Text(part))
  for _ in 0..max_parts {
    all.extend(level)
    level = level.flat_map(name => parts.map(part => "{part}.{name}"))
  }

  all
}

// Every entry that can be written with these names.
pub fn entries_for(names: [Text]) -> List<Text> {
  exceptions = names.filter(name => name.has('.')).map(name => "!{name}")
  names + names.map(name => "*.{name}") + exceptions
}

// The hosts are a part longer than the entries' names, and one of their parts is in no entry.
pub const small_hosts: List<Text> = names(["a", "ba", "x"], 4)
const small_entries: List<Text> = entries_for(names(["a", "ba"], 3)) + ["*"]

pub fn small_list(seed: u32) -> List<Text> {
  var rng = random.new(seed)
  List.filled_by(rng.below(14), _ => small_entries[rng.below(small_entries.size)])
}

pub data Sections { registry: List<Text>, private: List<Text> }

pub fn Sections.endings(self) -> Endings { endings_of(@registry, @private) }

pub fn Sections.in_scope(self, scope: Scope) -> List<Text> {
  if scope is :all_entries { @registry + @private } else { @registry }
}

// Puts each entry in one section or the other.
pub fn Sections.dealt(entries: [Text], edit rng: Rng) -> Sections {
  var sections = Sections { registry: [], private: [] }
  for entry in entries {
    if rng.chance(0.6) { sections.registry.push(entry) } else { sections.private.push(entry) }
  }

  sections
}

pub fn small_sections(seed: u32) -> Sections {
  Sections { registry: small_list(seed), private: small_list(~seed) }
}

// One way to put each entry along one name in a section or in neither. Its digits in base 3 choose.
pub fn chain_sections(number: Int) -> Sections {
  var sections = Sections { registry: [], private: [] }, rest = number
  for entry in chain_entries {
    if rest % 3 == 1 { sections.registry.push(entry) }
    if rest % 3 == 2 { sections.private.push(entry) }
    rest /= 3
  }

  sections
}

const chain_entries: List<Text> = entries_for(["c", "b.c", "a.b.c"]) + ["*"]
pub const chain_count: Int = Int(3).pow(chain_entries.size)

pub const chain_hosts: List<Text> = [
  "x", "c", "b.c", "x.c", "a.b.c", "x.b.c", "y.x.c", "x.a.b.c", "y.x.a.b.c",
]
