// A browser's work: builds the list in the file that's named, and answers 50 million queries.
// It prints a checksum of the answers, so that `stet profile` can compare two builds.

import boundary { Endings }
import io
import random { Rng }

const query_count = 50_000_000

// Each site has two hosts, which are this far apart in the list of hosts.
const site_count = 50_000

const common_endings: List<Text> =
  "com com com com com org net de co.uk com.br".words().map(word => Text(word))

fn any_part(edit rng: Rng, max_size: Int) -> Text {
  List.filled_by(rng.between(2, max_size), _ => u8(Int('a') + rng.below(26))).utf8_lossy()
}

fn any_site(edit rng: Rng, listed: [Text]) -> Text {
  name = any_part(edit rng, 16)
  common = common_endings[rng.below(common_endings.size)]
  match rng.below(600) {
    0..480 => "{name}.{common}"
    480..570 if listed.is_empty() => "{name}.{common}"
    480..570 => "{name}.{listed[rng.below(listed.size)]}"
    570..575 => "{name}.{common}".upper_ascii()
    575..580 => "{name}.{common}."
    580..585 => "{["bücher", "пример", "食狮"][rng.below(3)]}{name.first_bytes(3)}.{common}"
    585..590 => "xn--{name}-kva.{common}"
    590..595 => "{name}.internal"
    else => "192.168.{rng.below(256)}.{rng.below(256)}"
  }
}

fn any_host(edit rng: Rng, site: Str) -> Text {
  if site.starts_with("192.") { return site }
  loop {
    var host = Text(site)
    for _ in 0..[0, 0, 1, 1, 1, 2, 3, 4][rng.below(8)] { host = "{any_part(edit rng, 12)}.{host}" }
    if 8 <= host.size <= 60 and host.count(".") < 6 { return host }
  }
}

fn hosts_under(list: Str) -> List<Text> {
  no_endings = Endings([])
  names = list.lines().map(line => line.trim_prefix("!").replace("*", "any"))
  listed = names.filter(name => no_endings.split(name) is not none)
  var rng = random.new(1), hosts = List<Text>(), partners = List<Text>()
  while hosts.size < site_count {
    site = any_site(edit rng, listed)
    if site.size > 60 or site.count(".") >= 6 { continue }
    hosts.push(any_host(edit rng, site))
    partners.push(any_host(edit rng, site))
  }

  hosts.append(partners)
  hosts
}

fn answer_queries(endings: Endings, hosts: [Text]) -> Int {
  var rng = random.new(2), checksum = 0
  for _ in 0..query_count {
    draw = rng.next()
    first = Int(((draw >> 32) * 2 * site_count) >> 32)
    if (draw & 1) == 0 {
      split = endings.split(hosts[first]) else continue
      checksum += split.ending.size + (split.site?.size else 0)
    } else {
      distance = site_count + Int((draw >> 1) & 1) * Int((draw >> 2) & 0x7fff)
      checksum += Int(
        endings.is_same_site(hosts[first], hosts[(first + distance) % (2 * site_count)])
      )
    }
  }

  checksum
}

fn main() -> u8 {
  [list_path] = Env.args() else {
    Log.line("usage: browser LIST")
    return 2
  }

  list = io.read_text("{list_path}")
  hosts = hosts_under(list)
  start = Clock.monotonic()
  endings = Endings.parse(list)
  built = Clock.monotonic()
  Console.print("checksum {answer_queries(endings, hosts)}")
  Log.line(
    "{endings.size_in_bytes()} bytes built in {built - start}, queries in {Clock.monotonic() - built}"
  )
  0
}
