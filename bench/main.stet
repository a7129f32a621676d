// Times the builder and the queries on the list in the file that's named.

import boundary { Endings }
import io
import random
import extra/timing

// There are enough hosts that the processor can't learn their branches.
const host_count = 20_000

fn hosts_under(endings: [Text]) -> List<Text> {
  var rng = random.new(1)
  List.filled_by(host_count, _ => {
    subdomain = ["", "www.", "cdn.static."][rng.below(3)]
    name = List.filled_by(3 + rng.below(10), _ => u8(Int('a') + rng.below(26))).utf8_lossy()
    "{subdomain}{name}.{endings[rng.below(endings.size)]}"
  })
}

fn main() -> u8 {
  [list_path] = Env.args() else {
    Log.line("usage: bench LIST")
    return 2
  }

  list = io.read_text("{list_path}")
  start = Clock.monotonic()
  endings = Endings.parse(list)
  elapsed = Clock.monotonic() - start
  entries = endings.entries()
  Console.print("kept {entries.size} entries in {endings.size_in_bytes()} bytes, in {elapsed}")

  common = hosts_under(["com", "com", "com", "com", "org", "net", "de", "io", "co.uk", "com.br"])
  listed = hosts_under(entries.map(entry => entry.trim_prefix("!").replace("*", "any")) + ["com"])
  tiny =
    List.filled_by(host_count, i => "{Char(u8(Int('a') + i % 26))}.{["co", "io", "uk"][i % 3]}")
  long = common.map(host => "{"subdomain.".repeat(20)}{host}")
  foreign = hosts_under(["пример.рф", "公司.cn", "bücher.de"])
  marked = hosts_under(["भारत", "தமிழ்.com", "ที่นี่.com"])
  sites = common.map(host => Text(endings.site(host) else host))
  indexes = timing.inputs(List.filled_by(host_count - 1, i => i))
  report = timing.run((edit bench) => {
    bench.time("split, common endings", indexes, i => endings.split(common[i])?.ending.size)
    bench.time("split, any entry", indexes, i => endings.split(listed[i])?.ending.size)
    bench.time(
      "split, any entry, registry only",
      indexes,
      i => endings.split(listed[i], :registry_only)?.ending.size,
    )
    bench.time("split, tiny", indexes, i => endings.split(tiny[i])?.ending.size)
    bench.time("split, 200 bytes", indexes, i => endings.split(long[i])?.ending.size)
    bench.time("split, Unicode", indexes, i => endings.split(foreign[i])?.ending.size)
    bench.time("split, combining marks", indexes, i => endings.split(marked[i])?.ending.size)
    bench.time(
      "is_same_site, Unicode",
      indexes,
      i => endings.is_same_site(foreign[i], foreign[i + 1]),
    )
    bench.time(
      "build, three entries",
      indexes,
      _ => Endings.parse("co.uk\n*.ck\n!www.ck").size_in_bytes(),
    )
    bench.time("is_same_site", indexes, i => endings.is_same_site(common[i], common[i + 1]))
    bench.time("origin, common endings", indexes, i => endings.origin(common[i]))
    bench.time("cookie_reach, own site", indexes, i => endings.cookie_reach(common[i], sites[i]))
  })

  Console.print(report.text())
  0
}
