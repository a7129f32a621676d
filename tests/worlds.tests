// Lists and hosts made of so few parts that they often overlap.

import boundary { Endings }
import random

pub fn endings_of(entries: [Text]) -> Endings { Endings(entries.map(entry => entry[..])) }

// Every name of 1 to `max_parts` parts.
pub fn names(parts: [Str], max_parts: Int) -> List<Text> {
  var all = List<Text>(), level = parts.map(part => Text(part))
  for _ in 0..max_parts {
    all.extend(level)
    level = level.flat_map(name => parts.map(part => "{part}.{name}"))
  }

  all
}

// Every entry that can be written with these names.
pub fn entries_for(names: [Text]) -> List<Text> {
  exceptions = names.filter(name => name.has('.')).map(name => "!{name}")
  names + names.map(name => "*.{name}") + exceptions
}

// The hosts are a part longer than the entries' names, and one of their parts is in no entry.
pub const small_hosts: List<Text> = names(["a", "ba", "x"], 4)
const small_entries: List<Text> = entries_for(names(["a", "ba"], 3)) + ["*"]

pub fn small_list(seed: u32) -> List<Text> {
  var rng = random.new(seed)
  List.filled_by(rng.below(14), _ => small_entries[rng.below(small_entries.size)])
}
