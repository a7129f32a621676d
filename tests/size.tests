// SPEC.md calls the tree tiny. Each limit here is at most a tenth above what the tree takes today.

import boundary { Endings }
import random { Rng }
import sim
import ./worlds { endings_of }

fn any_part(edit rng: Rng, min_size: Int, max_size: Int) -> Text {
  List.filled_by(rng.between(min_size, max_size), _ => u8(Int('a') + rng.below(26))).utf8_lossy()
}

// Like the Public Suffix List, it has 25 entries for each last part, and most have two parts.
fn lifelike_list(count: Int) -> List<Text> {
  var rng = random.new(1), entries = List<Text>()
  last_parts = List.filled_by(count / 25, _ => any_part(edit rng, 2, 4))
  for i in 0..count {
    parents = if i % 3 == 2 { entries[..] } else { last_parts[..] }
    entry = "{any_part(edit rng, 2, 12)}.{parents[rng.below(parents.size)]}"
    entries.push(entry)
  }

  entries
}

test "a list like the Public Suffix List takes at most 15 bytes for each entry" {
  expect endings_of(lifelike_list(8000)).size_in_bytes() <= 15 * 8000
}

// The real list also has 1,480 entries of one part, and all but about 320 have nothing under them.
test "a list of the Public Suffix List's whole size and shape fits in 145,000 bytes" {
  var rng = random.new(2)
  entries = lifelike_list(8026)
  last_parts = entries.map(entry => Text(entry.cut_last('.').1 else entry))
  lone_parts = List.filled_by(1160, _ => any_part(edit rng, 3, 10))
  endings = endings_of(entries[..5900] + last_parts + lone_parts, entries[5900..])
  expect endings.entries().size > 9400
  expect endings.size_in_bytes() <= 145_000
}

test "a short list takes at most 2,400 bytes" {
  expect Endings(["co.uk", "*.kobe.jp", "!city.kobe.jp"]).size_in_bytes() <= 2400
}

test "the size that's reported leaves out no array" {
  endings = endings_of(lifelike_list(each(0, 2000)))
  var copies = List<Endings>()
  in_place = sim.bytes_allocated(() => copies.reserve(16)) / 16
  in_lists = sim.bytes_allocated(() => copies.push(endings))

  // One table of 2 KB is stored in place, beside the lists' pointers and sizes.
  expect endings.size_in_bytes() == in_lists + 2048
  expect in_place <= 2048 + 280
}
